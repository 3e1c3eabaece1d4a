const salt: Salt = [7; 16]

test "a text is found at the start, in the middle and at the end" {
  print = Fingerprint.of("hünter2", salt)
  expect print.is_in(each("hünter2", "hünter2 x", "mysql -phünter2 db", "x hünter2"))
  expect not print.is_in(each("", "hünter", "Hünter2", "2hünter"))
}

test "the same text has another digest under another salt" {
  expect Fingerprint.of("hunter2", salt).digest != Fingerprint.of("hunter2", [8; 16]).digest
}

// With two letters, many wrong places have the right sum.
fn spelled(bits: [Bool]) -> List<u8> {
  bits.map(bit => if bit { u8(0xfe) } else { u8('a') })
}

test "a search by fingerprint agrees with a search by text" (
  first: Bool,
  rest: List<Bool>,
  text: List<Bool>,
) {
  secret = spelled([first] + rest.first_items(4))
  expect Fingerprint.of(secret, salt).is_in(spelled(text)) == spelled(text).contains(secret)
}
