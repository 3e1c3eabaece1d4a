// The file `forgotten`, which has a fingerprint of each text that's ever been forgotten. Only the
// daemon writes it, and always as a whole.
import error
import io
import ./fingerprints { Fingerprint, Salt, Secret }
import ./home { Home }
import ./records

pub fn read(place: Home) -> List<Fingerprint> {
  file = io.open(place.forgotten()) catch io.Error { reason: :missing, .. } { return [] }
  var prints = List<Fingerprint>()
  damaged = records.read_each<Fingerprint>(file, print => prints.push(print))

  // To carry on without a line would let its text back in.
  if damaged > 0 { fail error.other("{place.forgotten().display()} is damaged") }
  prints
}

pub fn forget(place: Home, secret: Secret) {
  claim if succeeds { io.save returned _ }

  // Forgetting one text never lifts another.
  claim before io.save(_, saved, _) {
    last read returned earlier and every print in earlier { saved.contains(records.encode(print)) }
  }

  var prints = read(place)
  if not prints.any(print => print.forgets(secret)) {
    var salt: Salt = [0; 16]
    for edit byte in salt { byte = u8(Random.below(256)) }
    prints.push(Fingerprint.of(secret, salt))
  }

  save(place, prints)
}

// Returns false, and changes nothing, if the text isn't forgotten.
pub fn lift(place: Home, secret: Secret) -> Bool {
  claim if succeeds {
    last read returned prints and result == prints.any(print => print.forgets(secret))
  }

  claim if succeeds {
    if result { io.save returned _ } else { io.save never called }
  }

  claim before io.save(_, saved, _) {
    last read returned earlier and every print in fingerprints.lift(earlier, secret) {
      saved.contains(records.encode(print))
    }
  }

  prints = read(place)
  if not prints.any(print => print.forgets(secret)) { return false }
  save(place, fingerprints.lift(prints, secret))
  true
}

fn save(place: Home, prints: [Fingerprint]) {
  io.save(place.forgotten(), prints.map(print => records.encode(print)).join(""))
}
