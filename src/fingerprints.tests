import codec
import ./events { Id }

const salt: Salt = [7; 16]

test "a text is found at the start, in the middle and at the end" {
  fingerprint = Fingerprint.of("hünter2", salt)
  expect fingerprint.is_in(each("hünter2", "hünter2 x", "mysql -phünter2 db", "x hünter2"))
  expect not fingerprint.is_in(each("", "hünter", "Hünter2", "2hünter"))
}

test "the same text has another digest under another salt" {
  expect Fingerprint.of("hunter2", salt).digest != Fingerprint.of("hunter2", [8; 16]).digest
}

// The claims share `digest_of` with the code, so they can't see a slip in it. This digest came from
// Python's hashlib.
test "the digest is the SHA-256 of the salt and the text" {
  expect codec.hex(Fingerprint.of("hunter2", salt).digest)
    == "c29e364d7fa88fc0b6e023f81ef53a2ce2985724a4614559b66c8ce6b8525668"
}

// With two letters, many wrong places have the right sum.
fn spelled(bits: [Bool]) -> List<u8> {
  bits.map(bit => if bit { u8(0xfe) } else { u8('a') })
}

test "a search by fingerprint agrees with a search by text" (
  first: Bool,
  rest: List<Bool>,
  text: List<Bool>,
) {
  secret = spelled([first] + rest.first_items(4))
  expect Fingerprint.of(secret, salt).is_in(spelled(text)) == spelled(text).contains(secret)
}

// Returns a command that begins while these are the fingerprints.
fn begun_under(fingerprints: [Fingerprint], text: Str) -> Command {
  id = Id { session: 7, number: 1 }
  Command { id, at: Moment.epoch(), folder: "/", text, last_allow: last_allow(fingerprints) }
}

test "allowing a text lets in the commands that begin later, and no others" {
  both = [Fingerprint.of("make", salt), Fingerprint.of("make deploy", salt)]
  one = after_allowing(both, "make")
  expect not is_kept_out(begun_under(one, "make test"), one)
  expect is_kept_out(begun_under(both, "make test"), one)
  expect is_kept_out(begun_under(one, "make deploy"), one)

  neither = after_allowing(one, "make deploy")
  expect not is_kept_out(begun_under(neither, "make deploy"), neither)
  expect not is_kept_out(begun_under(one, "make test"), neither)
  expect is_kept_out(begun_under(one, "make deploy"), neither)
}

test "only the exact text can be allowed, and that covers each of its fingerprints" {
  fingerprints = [Fingerprint.of("make", salt), Fingerprint.of("make", [8; 16])]
  expect after_allowing(fingerprints, each("Make", "mak", "make test", "ekam")) == fingerprints
  expect not after_allowing(fingerprints, "make").any(fingerprint => fingerprint.forgets("make"))
}
