import random

// "01234567" at version 1, level M: the worked example of ISO/IEC 18004. The last 10 are checks.
const example: List<u8> = [
  0x10, 0x20, 0x0c, 0x56, 0x61, 0x80, 0xec, 0x11, 0xec, 0x11, 0xec, 0x11, 0xec, 0x11, 0xec, 0x11,
  0xa5, 0x24, 0xd4, 0xc1, 0xed, 0x36, 0xc7, 0x87, 0x2c, 0x55,
]

fn damaged_example(count: Size, seed: u64) -> List<u8> {
  var block = copy example, rng = random.new(seed)
  for at in rng.sample(List.filled_by(block.size, i => i), count) {
    block[at] ^= u8(rng.between(1, 255))
  }

  block
}

type Repairable = Int where 0 <= it <= 5
type Detectable = Int where 1 <= it <= 10

test "the standard's example passes the check" { expect passes_check(example, 10) }

test "the check notices up to one wrong codeword for each check" (count: Detectable, seed: u64) {
  expect not passes_check(damaged_example(count, seed), 10)
}

test "the check uses its last root" {
  expect passes_check([1, 1], 1)
  expect not passes_check([1, 1], 2)
}

test "one wrong codeword is repaired for every two checks" (count: Repairable, seed: u64) {
  expect repair(damaged_example(count, seed), 10, 5) == example
}

test "damage beyond the limit is refused, even if it could be repaired" (seed: u64) {
  expect repair(damaged_example(4, seed), 10, 4) == example
  expect repair(damaged_example(5, seed), 10, 4) is none
  expect repair(damaged_example(6, seed), 10, 4) is none
}
