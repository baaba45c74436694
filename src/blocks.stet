// A code's codewords are dealt out to blocks, each of which has its own error correction.
part rules/blocks, proofs/blocks

import ./formats { Level }
import ./layout { Version, codeword_count }
import ./reed_solomon

data Plan {
  block_count: Size,
  check_count: Size,   // in each block
  repair_limit: Size,  // in each block
}

// The standard lets the smallest codes repair less than half as many codewords as they have checks,
// so that heavy damage is unlikely to pass for another payload.
table plan_row(version: Version, level: Level) -> (Size, Size, Size) {
  1 | :low      => (1, 7, 2)
  1 | :medium   => (1, 10, 4)
  1 | :quartile => (1, 13, 6)
  1 | :high     => (1, 17, 8)
  2 | :low      => (1, 10, 4)
  2 | :medium   => (1, 16, 8)
  2 | :quartile => (1, 22, 11)
  2 | :high     => (1, 28, 14)
  3 | :low      => (1, 15, 7)
  3 | :medium   => (1, 26, 13)
  3 | :quartile => (2, 18, 9)
  3 | :high     => (2, 22, 11)
  4 | :low      => (1, 20, 10)
  4 | :medium   => (2, 18, 9)
  4 | :quartile => (2, 26, 13)
  4 | :high     => (4, 16, 8)
  5 | :low      => (1, 26, 13)
  5 | :medium   => (2, 24, 12)
  5 | :quartile => (4, 18, 9)
  5 | :high     => (4, 22, 11)
  6 | :low      => (2, 18, 9)
  6 | :medium   => (4, 16, 8)
  6 | :quartile => (4, 24, 12)
  6 | :high     => (4, 28, 14)
}

fn plan_for(version: Version, level: Level) -> Plan {
  claim result.fits(shape_of(version, level))

  (block_count, check_count, repair_limit) = plan_row(version, level)
  Plan { block_count, check_count, repair_limit }
}

// A code's blocks, all of which have passed the error-correction check.
pub type Checked {
  pub readonly version: Version,
  pub readonly level: Level,
  pub readonly blocks: List<List<u8>>,
}
  claim are_intact(@blocks, @version, @level)

// Returns none if any block is beyond repair.
pub fn repair(codewords: [u8], version: Version, level: Level) -> Checked? {
  proved require codewords.size == codeword_count(version)
  spec given = blocks_in(codewords, version, level)

  // The blocks are those that the codewords hold, and none is repaired beyond its rating.
  claim if result is some(checked) {
    checked.version == version
      and checked.level == level
      and are_within_rating(checked.blocks, given, version, level)
  }

  // Intact blocks are never refused or changed.
  claim if are_intact(given, version, level) { result is some(checked) and checked.blocks == given }

  plan = plan_for(version, level)
  received = deal(codewords, version, level)
  var blocks = List<List<u8>>()
  for i in 0..plan.block_count {
    invariant blocks.size == i
    invariant every b in 0..i {
      reed_solomon.passes_check(blocks[b], plan.check_count)
        and reed_solomon.differs_by_at_most(blocks[b], received[b], plan.repair_limit)
        and if reed_solomon.passes_check(received[b], plan.check_count) { blocks[b] == received[b] }
    }

    blocks.push(try reed_solomon.repair(received[i], plan.check_count, plan.repair_limit))
  }

  Checked { version, level, blocks }
}

fn deal(codewords: [u8], version: Version, level: Level) -> List<List<u8>> {
  proved require codewords.size == codeword_count(version)
  spec shape = shape_of(version, level)
  claim result == blocks_in(codewords, version, level)

  plan = plan_for(version, level)
  var blocks = List.filled(plan.block_count, List<u8>())
  for at, codeword in codewords {
    invariant blocks.size == shape.block_count
    invariant every b in 0..blocks.size { blocks[b].size == shape.dealt(b, at) }
    invariant every b in 0..blocks.size {
      every i in 0..blocks[b].size { codewords.get(shape.position(b, i)) == blocks[b][i] }
    }

    proof owner_is_next(plan, shape, at)
    blocks[plan.owner(at, codewords.size)].push(codeword)
  }

  proof all_are_dealt(shape)
  prove every b in 0..blocks.size { blocks[b] == shape.block_in(codewords, b) }
  blocks
}

// The block that a codeword belongs to. The blocks take turns, first with their data and then with
// their checks. If the data doesn't divide evenly, the last blocks have one codeword more.
fn Plan.owner(self, at: Int, codeword_count: Int) -> Int {
  data_count = codeword_count - @block_count * @check_count
  even_count = data_count - data_count % @block_count
  if at < even_count { at % @block_count } else { (at - data_count).floor_mod(@block_count) }
}

// The data codewords, without the checks.
pub fn Checked.data(self) -> List<u8> {
  claim result == data_in(@blocks, @version, @level)

  check_count = plan_for(@version, @level).check_count
  var data = List<u8>()
  for block in @blocks { data.extend(block[..block.size - check_count]) }
  data
}

// All the codewords, in the order that they're drawn.
pub fn Checked.codewords(self) -> List<u8> {
  spec shape = shape_of(@version, @level)
  claim result.size == codeword_count(@version) and blocks_in(result, @version, @level) == @blocks

  plan = plan_for(@version, @level)
  count = @blocks.sum(block => block.size)
  proof sizes_add_up(shape, @blocks)
  var left = copy @blocks, codewords = List<u8>()
  for at in 0..count {
    invariant codewords.size == at and left.size == @blocks.size
    invariant every b in 0..left.size {
      0 <= shape.dealt(b, at) <= @blocks[b].size and left[b] == @blocks[b][shape.dealt(b, at)..]
    }

    invariant every b in 0..left.size {
      every i in 0..shape.dealt(b, at) { codewords.get(shape.position(b, i)) == @blocks[b][i] }
    }

    proof owner_is_next(plan, shape, at)
    codewords.push(left[plan.owner(at, count)].remove(0))
  }

  proof all_are_dealt(shape)
  prove every b in 0..@blocks.size { @blocks[b] == shape.block_in(codewords, b) }
  codewords
}
