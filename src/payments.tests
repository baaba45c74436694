import ./paying { crc_of, field, needed, sealed, written }

fn problems_in(payload: [u8]) -> List<Problem> {
  (check(payload) else panic("expected a payment")).problems
}

fn without(id: Int) -> Text { written(needed.filter(pair => pair.0 != id)) }

// Whether a payment is valid with this field in it. If it isn't, that has to be for its value.
fn allows(id: Id, value: Str) -> Bool {
  problems = problems_in(
    sealed(if id == 0 { field(id, value) + without(id) } else { without(id) + field(id, value) })
  )
  expect problems.is_empty() or problems == [Problem.bad_value(id)]
  problems.is_empty()
}

test allows {
  0, "01"               => true
  0, "02"               => false
  1, "11"               => true
  1, "12"               => true
  1, "13"               => false
  1, "111"              => false
  52, "0000"            => true
  52, "541"             => false
  52, "54111"           => false
  52, "54a1"            => false
  52, "５４１１"        => false
  53, "000"             => true
  53, "EUR"             => false
  53, "9780"            => false
  54, "1"               => true
  54, ".5"              => true
  54, "5."              => true
  54, "0.00000000001"   => true
  54, "0.000000000001"  => false
  54, "."               => false
  54, "0.00"            => false
  54, "1.2.3"           => false
  54, "12,50"           => false
  54, "-1"              => false
  54, "1e3"             => false
  54, "1 "              => false
  58, "AZ"              => true
  58, "pt"              => false
  58, "É"               => false
  58, "PRT"             => false
  62, "0503***"         => true
  62, "***"             => false
  62, "0500"            => false
  62, "0501a0601b0501c" => false
  62, "2603***0002xx"   => true
  61, "***"             => true
}

test "a name's limit counts characters" {
  (id, limit) = each((59, 25), (60, 15))
  letter = each("a", "é", "😀")
  expect allows(id, letter.repeat(limit)) and not allows(id, letter.repeat(limit + 1))
}

test "only a payload that begins with 0002 is a payment" {
  expect check(each("", "000", "000301x", " 000201", "https://pay.example.com")) is none
  expect problems_in("0002") == [Problem.no_whole_field(0)]
}

test "a broken field is the only problem, and is placed by its byte" {
  payment = check("000202" + "6003São" + "5909Shop") else panic("expected a payment")
  expect payment.fields.size == 2 and payment.problems == [Problem.no_whole_field(14)]
  valid = sealed(written(needed))
  expect problems_in("{valid}\n") == [Problem.no_whole_field(valid.size)]
}

test "each needed field is missed" {
  id = each(52, 53, 58, 59, 60)
  expect problems_in(sealed(without(id))) == [Problem.missing(id)]
  expect problems_in(written(needed)) == [Problem.missing(63)]
}

test "an account is any field from 02 to 51" {
  id = each(1..63)
  problems = problems_in(sealed(without(26) + field(id, "0001a")))
  expect problems.has(:no_account) == (id == 1 or id > 51)
}

test "any ID can be repeated, and then its values aren't judged" {
  id = each(0..100)
  expect problems_in(sealed(written(needed) + field(id, "?").repeat(2))) == [Problem.repeated(id)]
}

test "a checksum has to be last, and then right" {
  body = written(needed)
  expect problems_in(sealed(body) + field(70, "x")) == [Problem.checksum_not_last]
  right = crc_of("{body}6304")
  wrong = each(right.lower_ascii(), "{right}0", copy right[1..], "é", crc_of("{body}6305"))
  expect problems_in(body + field(63, wrong)) == [Problem.wrong_checksum(right)]
}

test "the checksum is the CRC of the bytes and 6304, in four capital digits" (bytes: List<u8>) {
  expect checksum_after(bytes) == crc_of(concat([bytes, "6304"]))
}

test "problems come with the account first, and then by rising ID" {
  expect problems_in("000202" + "9901x" + "630400007001x" + "5802pt" + "7001y") == [
    Problem.no_account,
    :bad_value(0),
    :missing(52),
    :missing(53),
    :bad_value(58),
    :missing(59),
    :missing(60),
    :checksum_not_last,
    :repeated(70),
    :bad_value(99),
  ]
}

test "a payment with one byte changed is never valid" (at: u8, byte: u8) {
  var payload = sealed(written(needed)).into_bytes()
  if replace(edit payload[Int(at) % payload.size], byte) == byte { return }
  expect check(payload)?.is_valid() != true
}
