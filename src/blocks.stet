// A code's codewords are dealt out to blocks, each of which has its own error correction.
part rules/blocks, proofs/blocks

import ./formats { Level }
import ./layout { Version, codeword_count }
import ./reed_solomon

data Plan {
  block_count: Size,
  check_count: Size,   // in each block
  repair_limit: Size,  // in each block
}

// How many blocks there are and how many checks each has, at levels H, Q, M and L.
table block_counts(version: Version) -> [(Size, Size); 4] {
  1  => [(1, 17), (1, 13), (1, 10), (1, 7)]
  2  => [(1, 28), (1, 22), (1, 16), (1, 10)]
  3  => [(2, 22), (2, 18), (1, 26), (1, 15)]
  4  => [(4, 16), (2, 26), (2, 18), (1, 20)]
  5  => [(4, 22), (4, 18), (2, 24), (1, 26)]
  6  => [(4, 28), (4, 24), (4, 16), (2, 18)]
  7  => [(5, 26), (6, 18), (4, 18), (2, 20)]
  8  => [(6, 26), (6, 22), (4, 22), (2, 24)]
  9  => [(8, 24), (8, 20), (5, 22), (2, 30)]
  10 => [(8, 28), (8, 24), (5, 26), (4, 18)]
  11 => [(11, 24), (8, 28), (5, 30), (4, 20)]
  12 => [(11, 28), (10, 26), (8, 22), (4, 24)]
  13 => [(16, 22), (12, 24), (9, 22), (4, 26)]
  14 => [(16, 24), (16, 20), (9, 24), (4, 30)]
  15 => [(18, 24), (12, 30), (10, 24), (6, 22)]
  16 => [(16, 30), (17, 24), (10, 28), (6, 24)]
  17 => [(19, 28), (16, 28), (11, 28), (6, 28)]
  18 => [(21, 28), (18, 28), (13, 26), (6, 30)]
  19 => [(25, 26), (21, 26), (14, 26), (7, 28)]
  20 => [(25, 28), (20, 30), (16, 26), (8, 28)]
  21 => [(25, 30), (23, 28), (17, 26), (8, 28)]
  22 => [(34, 24), (23, 30), (17, 28), (9, 28)]
  23 => [(30, 30), (25, 30), (18, 28), (9, 30)]
  24 => [(32, 30), (27, 30), (20, 28), (10, 30)]
  25 => [(35, 30), (29, 30), (21, 28), (12, 26)]
}

// The standard lets the smallest codes repair less than half as many codewords as they have checks,
// so that heavy damage is unlikely to pass for another payload.
table repair_limit(version: Version, level: Level, check_count: Size) -> Size {
  1 | :low    | _ => 2
  1 | :medium | _ => 4
  2 | :low    | _ => 4
  _ | _       | _ => check_count / 2
}

fn plan_for(version: Version, level: Level) -> Plan {
  claim result.fits(shape_of(version, level))

  (block_count, check_count) = block_counts(version)[Int(level)]
  Plan { block_count, check_count, repair_limit: repair_limit(version, level, check_count) }
}

// A code's blocks, all of which have passed the error-correction check.
pub type Checked {
  pub readonly version: Version,
  pub readonly level: Level,
  pub readonly blocks: List<List<u8>>,
}
  claim are_intact(@blocks, @version, @level)

// Returns none if any block is beyond repair.
pub fn repair(codewords: [u8], version: Version, level: Level) -> Checked? {
  proved require codewords.size == codeword_count(version)
  spec given = blocks_in(codewords, version, level)

  // The blocks are those that the codewords hold, and none is repaired beyond its rating.
  claim if result is some(checked) {
    checked.version == version
      and checked.level == level
      and are_within_rating(checked.blocks, given, version, level)
  }

  // Intact blocks are never refused or changed.
  claim if are_intact(given, version, level) { result is some(checked) and checked.blocks == given }

  plan = plan_for(version, level)
  received = deal(codewords, version, level)
  var blocks = List<List<u8>>()
  for i in 0..plan.block_count {
    invariant blocks.size == i
    invariant every b in 0..i {
      reed_solomon.passes_check(blocks[b], plan.check_count)
        and reed_solomon.differs_by_at_most(blocks[b], received[b], plan.repair_limit)
        and if reed_solomon.passes_check(received[b], plan.check_count) { blocks[b] == received[b] }
    }

    blocks.push(try reed_solomon.repair(received[i], plan.check_count, plan.repair_limit))
  }

  Checked { version, level, blocks }
}

fn deal(codewords: [u8], version: Version, level: Level) -> List<List<u8>> {
  proved require codewords.size == codeword_count(version)
  spec shape = shape_of(version, level)
  claim result == blocks_in(codewords, version, level)

  plan = plan_for(version, level)
  var blocks = List.filled(plan.block_count, List<u8>())
  for at, codeword in codewords {
    invariant blocks.size == shape.block_count
    invariant every b in 0..blocks.size { blocks[b].size == shape.dealt(b, at) }
    invariant every b in 0..blocks.size {
      every i in 0..blocks[b].size { codewords.get(shape.position(b, i)) == blocks[b][i] }
    }

    proof owner_is_next(plan, shape, at)
    blocks[plan.owner(at, codewords.size)].push(codeword)
  }

  proof all_are_dealt(shape)
  prove every b in 0..blocks.size { blocks[b] == shape.block_in(codewords, b) }
  blocks
}

// The block that a codeword belongs to. The blocks take turns, first with their data and then with
// their checks. If the data doesn't divide evenly, the last blocks have one codeword more.
fn Plan.owner(self, at: Int, codeword_count: Int) -> Int {
  data_count = codeword_count - @block_count * @check_count
  even_count = data_count - data_count % @block_count
  if at < even_count { at % @block_count } else { (at - data_count).floor_mod(@block_count) }
}

// The data codewords, without the checks.
pub fn Checked.data(self) -> List<u8> {
  claim result == data_in(@blocks, @version, @level)

  check_count = plan_for(@version, @level).check_count
  var data = List<u8>()
  for block in @blocks { data.extend(block[..block.size - check_count]) }
  data
}

// All the codewords, in the order that they're drawn.
pub fn Checked.codewords(self) -> List<u8> {
  spec shape = shape_of(@version, @level)
  claim result.size == codeword_count(@version) and blocks_in(result, @version, @level) == @blocks

  plan = plan_for(@version, @level)
  count = @blocks.sum(block => block.size)
  proof sizes_add_up(shape, @blocks)
  var left = copy @blocks, codewords = List<u8>()
  for at in 0..count {
    invariant codewords.size == at and left.size == @blocks.size
    invariant every b in 0..left.size {
      0 <= shape.dealt(b, at) <= @blocks[b].size and left[b] == @blocks[b][shape.dealt(b, at)..]
    }

    invariant every b in 0..left.size {
      every i in 0..shape.dealt(b, at) { codewords.get(shape.position(b, i)) == @blocks[b][i] }
    }

    proof owner_is_next(plan, shape, at)
    codewords.push(left[plan.owner(at, count)].remove(0))
  }

  proof all_are_dealt(shape)
  prove every b in 0..@blocks.size { @blocks[b] == shape.block_in(codewords, b) }
  codewords
}
