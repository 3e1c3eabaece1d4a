// The file `forgotten`, which has a fingerprint of each text that's ever been forgotten. Only the
// daemon writes it, and always as a whole.
import error
import io
import ./fingerprints { Fingerprint, Salt, Secret, after_allowing }
import ./home { Home }
import ./records

pub fn read(place: Home) -> List<Fingerprint> {
  file = io.open(place.forgotten()) catch io.Error { reason: :missing, .. } { return [] }
  var fingerprints = List<Fingerprint>()
  damaged = records.read_each<Fingerprint>(file, fingerprint => fingerprints.push(fingerprint))

  // To carry on without a line would let its text back in.
  if damaged > 0 { fail error.other("{place.forgotten().display()} is damaged") }
  fingerprints
}

pub fn forget(place: Home, secret: Secret) {
  claim if succeeds { io.save returned _ }

  // Forgetting one text never loses another's fingerprint.
  claim before io.save(_, saved, _) {
    last read returned earlier
      and every fingerprint in earlier { saved.contains(records.encode(fingerprint)) }
  }

  var fingerprints = read(place)
  if not fingerprints.any(fingerprint => fingerprint.forgets(secret)) {
    var salt: Salt = [0; 16]
    for edit byte in salt { byte = u8(Random.below(256)) }
    fingerprints.push(Fingerprint.of(secret, salt))
  }

  save(place, fingerprints)
}

// Returns false, and changes nothing, if the text isn't forgotten.
pub fn allow(place: Home, secret: Secret) -> Bool {
  claim if succeeds {
    last read returned fingerprints
      and result == fingerprints.any(fingerprint => fingerprint.forgets(secret))
  }

  claim if succeeds {
    if result { io.save returned _ } else { io.save never called }
  }

  claim before io.save(_, saved, _) {
    last read returned earlier and every fingerprint in after_allowing(earlier, secret) {
      saved.contains(records.encode(fingerprint))
    }
  }

  fingerprints = read(place)
  if not fingerprints.any(fingerprint => fingerprint.forgets(secret)) { return false }
  save(place, after_allowing(fingerprints, secret))
  true
}

fn save(place: Home, fingerprints: [Fingerprint]) {
  io.save(place.forgotten(), fingerprints.map(fingerprint => records.encode(fingerprint)).join(""))
}
