// Arithmetic in GF(256), the field of QR's error correction. Adding is `^`.

// The product of two polynomials over bits, modulo x^8 + x^4 + x^3 + x^2 + 1.
pub fn multiply(a: u8, b: u8) -> u8 {
  var product: u8 = 0, shifted = a
  for bit in 0..8 {
    if ((b >> bit) & 1) == 1 { product ^= shifted }
    shifted = if shifted >= 0x80 { (shifted <<% 1) ^ 0x1d } else { shifted <<% 1 }
  }

  product
}

// Every element but 0 is a power of 2, and the powers repeat after this many.
const period = 255
const powers: List<u8> = list_powers()

fn list_powers() -> List<u8> {
  var list: List<u8> = [1]
  for exponent in 1..period { list.push(multiply(list[exponent - 1], 2)) }
  list
}

pub fn power_of_two(exponent: Int) -> u8 { powers[exponent.floor_mod(period)] }

pub fn divide(a: u8, b: u8) -> u8 {
  require b != 0
  proved require b != 0

  exponent = powers.find(b) else panic("every element but 0 is a power of 2")
  multiply(a, power_of_two(-exponent))
}

// Evaluates a polynomial whose highest coefficient comes first.
pub fn evaluate(coefficients: [u8], x: u8) -> u8 {
  var value: u8 = 0
  for coefficient in coefficients { value = multiply(value, x) ^ coefficient }
  value
}

test power_of_two {
  0   => 1
  8   => 29
  25  => 3
  254 => 142
  -1  => 142
}

test "dividing undoes multiplying, for every pair" {
  for a in 0..256 {
    for b in 1..256 { expect divide(multiply(u8(a), u8(b)), u8(b)) == u8(a) }
  }
}
