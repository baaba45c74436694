// Checks and repairs one block of codewords: its data, followed by its check codewords.
import ./galois_field

// The error-correction check. Read as a polynomial, an intact block has the first `check_count`
// powers of 2 as roots.
pub fn passes_check(block: [u8], check_count: Size) -> Bool {
  every i in 0..check_count { syndrome(block, i) == 0 }
}

fn syndrome(block: [u8], i: Int) -> u8 {
  galois_field.evaluate(block, galois_field.power_of_two(i))
}

// Whether the blocks have the same size, and differ in at most `limit` codewords.
pub spec fn differs_by_at_most(a: [u8], b: [u8], limit: Int) -> Bool {
  a.size == b.size and range_list(0, a.size).count(i => a.get(i) != b.get(i)) <= limit
}

fn is_within(a: [u8], b: [u8], limit: Int) -> Bool {
  claim result == differs_by_at_most(a, b, limit)

  if a.size != b.size { return false }
  var differences = 0
  for i in 0..a.size {
    if a[i] != b[i] { differences += 1 }
  }

  differences <= limit
}

// Returns the intact block that's at most `limit` codewords from `received`, if there is one.
pub fn repair(received: [u8], check_count: Size, limit: Size) -> List<u8>? {
  proved require check_count <= 255
  claim if result is some(block) {
    passes_check(block, check_count) and differs_by_at_most(block, received, limit)
  }

  // An intact block is never refused or changed.
  claim if passes_check(received, check_count) { result == received }

  block = try propose_repair(received, check_count)
  if passes_check(block, check_count) and is_within(block, received, limit) { block } else { none }
}

// Finds the wrong codewords by Chien's search, and their values by Forney's formula. With too much
// damage, the answer can be anything.
fn propose_repair(received: [u8], check_count: Size) -> List<u8>? {
  proved require check_count <= 255
  claim if passes_check(received, check_count) { result == received }
  claim never panics except [galois_field.divide]

  syndromes = List.filled_by(check_count, i => syndrome(received, i))
  locator = error_locator(syndromes)
  prove syndromes.size == check_count and locator.size > 0
  evaluator =
    List.filled_by(check_count, i => product_coefficient(locator, syndromes, i)).reversed()
  derivative = List
    .filled_by(locator.size - 1, i => if i % 2 == 0 { locator[i + 1] } else { u8(0) })
    .reversed()
  highest_first = locator.reversed()

  var block = copy received
  for at in 0..block.size {
    degree = block.size - 1 - at
    x = galois_field.power_of_two(-degree)
    if galois_field.evaluate(highest_first, x) != 0 { continue }
    slope = galois_field.evaluate(derivative, x)
    if slope == 0 { return none }  // No real set of errors gives a repeated root.
    error = galois_field.divide(galois_field.evaluate(evaluator, x), slope)
    block[at] ^= galois_field.multiply(galois_field.power_of_two(degree), error)
  }

  block
}

// The Berlekamp-Massey algorithm. Returns the polynomial whose roots say where the errors are, with
// its lowest coefficient first.
fn error_locator(syndromes: [u8]) -> List<u8> {
  claim if every value in syndromes { value == 0 } { result == [1] }
  claim result.size > 0

  var locator: List<u8> = [1], correction: List<u8> = [1], error_count = 0
  for step in 0..syndromes.size {
    correction.insert(0, 0)
    discrepancy = product_coefficient(locator, syndromes, step)
    if discrepancy == 0 { continue }

    var next = copy locator
    next.grow_to(max(locator.size, correction.size), 0)
    for i, coefficient in correction { next[i] ^= galois_field.multiply(discrepancy, coefficient) }
    if 2 * error_count <= step {
      correction = locator.map(coefficient => galois_field.divide(coefficient, discrepancy))
      error_count = step + 1 - error_count
    }

    locator = next
  }

  locator
}

// One coefficient of the product of two polynomials, whose lowest coefficients come first.
fn product_coefficient(a: [u8], b: [u8], degree: Int) -> u8 {
  require 0 <= degree < b.size
  claim if every coefficient in b { coefficient == 0 } { result == 0 }

  var sum: u8 = 0
  for i, coefficient in a.first_items(degree + 1) {
    sum ^= galois_field.multiply(coefficient, b[degree - i])
  }

  sum
}
