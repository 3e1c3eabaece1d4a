// Recognizes a forgotten text without keeping it.
import json { Json }
import sha256 { Sha256 }
import ./events { AllowNumber, Command }

// A blank text would match nearly every command.
pub type Secret = Text where not it.is_blank(), "can't be blank"

pub type Salt = [u8; 16]
type TextSize = Int where 1 <= it <= 1 << 48

pub data Fingerprint {
  size: TextSize,
  // The sum of the text's bytes, modulo 256. It spares a search nearly all of its hashing.
  byte_sum: u8,
  salt: Salt,
  digest: [u8; 32],
  // The number of the `allow` that allowed its text, under the name that saved files have for it.
  // The fingerprint is kept after that, so that a late spool can't bring back an earlier command.
  lifted_by: AllowNumber? = none,
}

pub Fingerprint is Json { is_saved = true }

pub fn Fingerprint.of(secret: [u8], salt: Salt) -> Fingerprint {
  require secret.size > 0

  Fingerprint {
    size: secret.size,
    byte_sum: u8(sum_of(secret) % 256),
    salt,
    digest: digest_of(secret, salt),
  }
}

fn sum_of(bytes: [u8]) -> Int {
  claim result == bytes.sum()

  bytes.sum(byte => Int(byte))
}

fn digest_of(bytes: [u8], salt: Salt) -> [u8; 32] {
  var hash = Sha256.new()
  hash.add(salt)
  hash.digest_with(bytes)
}

spec fn Fingerprint.is_of(self, bytes: [u8]) -> Bool {
  bytes.sum() % 256 == @byte_sum and digest_of(bytes, @salt) == @digest
}

// Returns whether the text that this was made from is anywhere in `text`.
pub fn Fingerprint.is_in(self, text: [u8]) -> Bool {
  claim result == any at in 0..text.size - @size + 1 { @is_of(text[at..at + @size]) }

  if text.size < @size { return false }

  var sum = sum_of(text[..@size - 1])
  for at in 0..text.size - @size + 1 {
    // The sum covers all of this window but its last byte.
    invariant sum == text[at..at + @size - 1].sum()

    sum += text[at + @size - 1]
    if sum % 256 == @byte_sum and digest_of(text[at..at + @size], @salt) == @digest { return true }
    sum -= text[at]
  }

  false
}

fn Fingerprint.applies_to(self, command: Command) -> Bool {
  allow = @lifted_by else return true
  last_allow = command.last_allow else return true
  last_allow < allow
}

// A text may have been quoted for the shell. A folder's name is saved with the command, so it has
// to be free of the text too, even as tab completion spells it.
pub fn is_kept_out(command: Command, fingerprints: [Fingerprint]) -> Bool {
  if fingerprints.is_empty() { return false }

  unquoted = command.text.bytes.filter(byte => byte is not '\\' | '\'' | '"')
  folder = if command.folder.ends_with("/") { command.folder } else { command.folder + "/" }
  fingerprints.any(fingerprint => {
    fingerprint.applies_to(command)
      and (fingerprint.is_in(command.text)
        or (unquoted.size < command.text.size and fingerprint.is_in(unquoted))
        or fingerprint.is_in(folder))
  })
}

// Says whether this is of just that text, and the text hasn't been allowed since.
pub fn Fingerprint.forgets(self, secret: [u8]) -> Bool {
  @lifted_by is none and @size == secret.size and @is_in(secret)
}

pub fn last_allow(fingerprints: [Fingerprint]) -> AllowNumber? {
  claim every fingerprint in fingerprints { (fingerprint.lifted_by else 0) <= (result else 0) }
  claim result is none or any fingerprint in fingerprints { fingerprint.lifted_by == result }

  fingerprints.filter_map(fingerprint => fingerprint.lifted_by).max()
}

// Returns the fingerprints as they are once the text is allowed.
pub fn after_allowing(fingerprints: [Fingerprint], secret: [u8]) -> List<Fingerprint> {
  // The text's own fingerprints get the next number, and nothing else changes.
  claim result.size == fingerprints.size
  claim every i in 0..fingerprints.size {
    if fingerprints[i].forgets(secret) {
      result[i].lifted_by == (last_allow(fingerprints) else 0) + 1
        and Fingerprint { ..result[i], lifted_by: none } == fingerprints[i]
    } else {
      result[i] == fingerprints[i]
    }
  }

  number = (last_allow(fingerprints) else 0) + 1
  fingerprints.map(fingerprint => {
    if fingerprint.forgets(secret) {
      Fingerprint { ..fingerprint, lifted_by: number }
    } else {
      fingerprint
    }
  })
}

// A fingerprint never misses its text, wherever in a command that is.
pub proof fn is_never_missed(secret: [u8], salt: Salt, text: [u8]) {
  require secret.size > 0, text.contains(secret)

  claim Fingerprint.of(secret, salt).is_in(text)
}

// Says whether `text` has other bytes with the secret's salted SHA-256. Nobody has ever found such
// a pair, but no proof can rule one out.
pub spec fn has_collision(text: [u8], secret: [u8], salt: Salt) -> Bool {
  any at in 0..text.size - secret.size + 1 {
    text[at..at + secret.size] != secret
      and digest_of(text[at..at + secret.size], salt) == digest_of(secret, salt)
  }
}

// A fingerprint matches nothing but its text, short of a collision.
pub proof fn is_never_mistaken(secret: [u8], salt: Salt, text: [u8]) {
  require secret.size > 0, not text.contains(secret), not has_collision(text, secret, salt)

  claim not Fingerprint.of(secret, salt).is_in(text)
}

// A text that's been forgotten can be allowed, and then it's no longer forgotten.
pub proof fn can_be_allowed(fingerprints: [Fingerprint], secret: [u8], salt: Salt) {
  require secret.size > 0

  claim Fingerprint.of(secret, salt).forgets(secret)
  claim every fingerprint in after_allowing(fingerprints, secret) {
    not fingerprint.forgets(secret)
  }
}

// Allowing one text leaves every other forgotten, short of a collision.
pub proof fn allows_no_other(fingerprints: [Fingerprint], secret: [u8], other: [u8], salt: Salt) {
  require other.size > 0, fingerprints.has(Fingerprint.of(other, salt))
  require secret != other, not has_collision(secret, other, salt)

  claim if after_allowing(fingerprints, secret) returns after {
    after.has(Fingerprint.of(other, salt))
  }
}

// Only a text that hasn't been allowed keeps a new command out.
pub proof fn new_command_gets_in(fingerprints: [Fingerprint], command: Command) {
  require command.last_allow == last_allow(fingerprints)
  require every fingerprint in fingerprints {
    if fingerprint.lifted_by is none { not is_kept_out(command, [fingerprint]) }
  }

  claim not is_kept_out(command, fingerprints)
}

// Allowing a text removes no command, and brings back none that began earlier.
pub proof fn allowing_spares_the_past(fingerprints: [Fingerprint], secret: [u8], command: Command) {
  claim if after_allowing(fingerprints, secret) returns after
      and is_kept_out(command, fingerprints) returns was_out
      and is_kept_out(command, after) returns is_out {
    if (command.last_allow else 0) <= (last_allow(fingerprints) else 0) {
      is_out == was_out
    } else {
      was_out or not is_out
    }
  }
}
