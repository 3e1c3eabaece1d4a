// Recognizes a forgotten text without keeping it.
import json { Json }
import sha256 { Sha256 }
import ./events { AllowNumber, Command }

pub type Salt = [u8; 16]
type TextSize = Int where 1 <= it <= 1 << 48

pub data Fingerprint {
  size: TextSize,
  // The sum of the text's bytes, modulo 256. It spares a search nearly all of its hashing.
  byte_sum: u8,
  salt: Salt,
  digest: [u8; 32],
  // The `allow` that lifted it. It's kept after that, so that a late spool can't bring back an
  // earlier command.
  lifted_by: AllowNumber? = none,
}

pub Fingerprint is Json { is_saved = true }

pub fn Fingerprint.of(secret: [u8], salt: Salt) -> Fingerprint {
  require secret.size > 0

  Fingerprint {
    size: secret.size,
    byte_sum: u8(sum_of(secret) % 256),
    salt,
    digest: digest_of(secret, salt),
  }
}

fn sum_of(bytes: [u8]) -> Int {
  claim result == bytes.sum()

  bytes.sum(byte => Int(byte))
}

fn digest_of(bytes: [u8], salt: Salt) -> [u8; 32] {
  var hash = Sha256.new()
  hash.add(salt)
  hash.digest_with(bytes)
}

spec fn Fingerprint.is_of(self, bytes: [u8]) -> Bool {
  bytes.sum() % 256 == @byte_sum and digest_of(bytes, @salt) == @digest
}

// Returns whether the text that this was made from is anywhere in `text`.
pub fn Fingerprint.is_in(self, text: [u8]) -> Bool {
  claim result == any at in 0..text.size - @size + 1 { @is_of(text[at..at + @size]) }

  if text.size < @size { return false }

  var sum = sum_of(text[..@size - 1])
  for at in 0..text.size - @size + 1 {
    // The sum covers all of this window but its last byte.
    invariant sum == text[at..at + @size - 1].sum()

    sum += text[at + @size - 1]
    if sum % 256 == @byte_sum and digest_of(text[at..at + @size], @salt) == @digest { return true }
    sum -= text[at]
  }

  false
}

fn Fingerprint.applies_to(self, command: Command) -> Bool {
  lifted_by = @lifted_by else return true
  last_allow = command.last_allow else return true
  last_allow < lifted_by
}

// A text may have been quoted for the shell. A folder's name is saved with the command, so it has
// to be free of the text too, even as tab completion spells it.
pub fn is_forgotten(command: Command, forgotten: [Fingerprint]) -> Bool {
  if forgotten.is_empty() { return false }

  unquoted = command.text.bytes.filter(byte => byte is not '\\' | '\'' | '"')
  folder = if command.folder.ends_with("/") { command.folder } else { command.folder + "/" }
  forgotten.any(print => {
    print.applies_to(command)
      and (print.is_in(command.text)
        or (unquoted.size < command.text.size and print.is_in(unquoted))
        or print.is_in(folder))
  })
}

// Says whether this is of just that text, and hasn't been lifted.
pub fn Fingerprint.forgets(self, secret: [u8]) -> Bool {
  @lifted_by is none and @size == secret.size and @is_in(secret)
}

pub fn last_allow(prints: [Fingerprint]) -> AllowNumber? {
  prints.filter_map(print => print.lifted_by).max()
}

// Returns the fingerprints as they are once the text is allowed.
pub fn lift(prints: [Fingerprint], secret: [u8]) -> List<Fingerprint> {
  number = (last_allow(prints) else 0) + 1
  prints.map(print => {
    if print.forgets(secret) { Fingerprint { ..print, lifted_by: number } } else { print }
  })
}

// A fingerprint never misses its text, wherever in a command that is.
pub proof fn is_never_missed(secret: [u8], salt: Salt, text: [u8]) {
  require secret.size > 0, text.contains(secret)

  claim Fingerprint.of(secret, salt).is_in(text)
}

// Says whether `text` has other bytes with the secret's salted SHA-256. Nobody has ever found such
// a pair, but no proof can rule one out.
pub spec fn has_collision(text: [u8], secret: [u8], salt: Salt) -> Bool {
  any at in 0..text.size - secret.size + 1 {
    text[at..at + secret.size] != secret
      and digest_of(text[at..at + secret.size], salt) == digest_of(secret, salt)
  }
}

// A fingerprint matches nothing but its text, short of a collision.
pub proof fn is_never_mistaken(secret: [u8], salt: Salt, text: [u8]) {
  require secret.size > 0, not text.contains(secret), not has_collision(text, secret, salt)

  claim not Fingerprint.of(secret, salt).is_in(text)
}
