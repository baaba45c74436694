// A code's codewords are dealt out to blocks, each of which has its own error correction.
import ./formats { Level }
import ./layout { Version }
import ./reed_solomon

data Plan {
  block_count: Size,
  check_count: Size,   // in each block
  repair_limit: Size,  // in each block
}

// The standard lets the smallest codes repair less than half as many codewords as they have checks,
// so that heavy damage is unlikely to pass for another payload.
table plan_row(version: Version, level: Level) -> (Size, Size, Size) {
  1 | :low      => (1, 7, 2)
  1 | :medium   => (1, 10, 4)
  1 | :quartile => (1, 13, 6)
  1 | :high     => (1, 17, 8)
  2 | :low      => (1, 10, 4)
  2 | :medium   => (1, 16, 8)
  2 | :quartile => (1, 22, 11)
  2 | :high     => (1, 28, 14)
  3 | :low      => (1, 15, 7)
  3 | :medium   => (1, 26, 13)
  3 | :quartile => (2, 18, 9)
  3 | :high     => (2, 22, 11)
  4 | :low      => (1, 20, 10)
  4 | :medium   => (2, 18, 9)
  4 | :quartile => (2, 26, 13)
  4 | :high     => (4, 16, 8)
  5 | :low      => (1, 26, 13)
  5 | :medium   => (2, 24, 12)
  5 | :quartile => (4, 18, 9)
  5 | :high     => (4, 22, 11)
  6 | :low      => (2, 18, 9)
  6 | :medium   => (4, 16, 8)
  6 | :quartile => (4, 24, 12)
  6 | :high     => (4, 28, 14)
}

fn plan_for(version: Version, level: Level) -> Plan {
  (block_count, check_count, repair_limit) = plan_row(version, level)
  Plan { block_count, check_count, repair_limit }
}

// A code's blocks, all of which have passed the error-correction check.
pub type Checked { plan: Plan, blocks: List<List<u8>> }
  claim @blocks.size == @plan.block_count
  claim every block in @blocks { reed_solomon.passes_check(block, @plan.check_count) }

pub spec fn Checked.is_for(self, version: Version, level: Level) -> Bool {
  @plan == plan_for(version, level)
}

// Returns none if any block is beyond repair.
pub fn repair(codewords: [u8], version: Version, level: Level) -> Checked? {
  claim if result is some(checked) { checked.is_for(version, level) }

  plan = plan_for(version, level)
  var received = List.filled(plan.block_count, List<u8>())
  for at, codeword in codewords { received[plan.owner(at, codewords.size)].push(codeword) }

  var blocks = List<List<u8>>()
  for i in 0..plan.block_count {
    blocks.push(try reed_solomon.repair(received[i], plan.check_count, plan.repair_limit))
  }

  Checked { plan, blocks }
}

// The block that a codeword belongs to. The blocks take turns, first with their data and then with
// their checks. If the data doesn't divide evenly, the last blocks have one codeword more.
fn Plan.owner(self, at: Int, codeword_count: Int) -> Int {
  data_count = codeword_count - @block_count * @check_count
  even_count = data_count - data_count % @block_count
  if at < even_count { at % @block_count } else { (at - data_count).floor_mod(@block_count) }
}

// The data codewords, without the checks.
pub fn Checked.data(self) -> List<u8> {
  var data = List<u8>()
  for block in @blocks { data.extend(block[..block.size - @plan.check_count]) }
  data
}

// All the codewords, in the order that they're drawn.
pub fn Checked.codewords(self) -> List<u8> {
  count = @blocks.sum(block => block.size)
  var left = copy @blocks, codewords = List<u8>()
  for at in 0..count { codewords.push(left[@plan.owner(at, count)].remove(0)) }
  codewords
}
