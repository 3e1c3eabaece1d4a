// The format of the daemon's files. Each record is a line with a checksum and then some JSON, so
// that a line that was torn by a crash can't pass for a whole one.
import crc
import io
import json { Json }
import ./events { Event }
import ./fingerprints { Fingerprint }

pub fn encode<T: Json>(record: T) -> Text {
  body = json.encode(record)
  "{checksum(body)} {body}\n"
}

// Returns none if the line is damaged.
pub fn decode<T: Json>(line: [u8]) -> T? {
  text = try line.utf8()
  (sum, some(body)) = text.cut(' ') else return none
  if sum == checksum(body) { json.try_decode<T>(body) } else { none }
}

fn checksum(body: Str) -> Text { crc.crc32(0, body).hex(8) }

// Passes on each whole record, and returns the number of damaged lines.
pub fn read_each<T: Json>(file: io.File, handle: fn(take T)) -> Int {
  var damaged = 0
  file.each_line(line => {
    if decode<T>(line) is some(record) { handle(record) } else { damaged += 1 }
  })

  damaged
}

// Adds encoded records durably. If the last line was torn, they begin on a new one.
pub fn append(edit log: io.Appender, lines: Str) {
  claim if succeeds { log.added.ends_with(lines) and log.synced_size == log.size }

  is_torn = log.size > 0 and log.file.read_exact(log.size - 1, 1) != ['\n']
  if is_torn { log.add("\n") }
  log.add(lines)
  log.sync()
}

// Whatever is saved takes one line, and reads back the same.
pub proof fn event_reads_back(event: Event) {
  claim encode(event).bytes.strip_suffix("\n") is some(line)
    and not line.has('\n')
    and decode<Event>(line) == event
}

pub proof fn fingerprint_reads_back(fingerprint: Fingerprint) {
  claim encode(fingerprint).bytes.strip_suffix("\n") is some(line)
    and not line.has('\n')
    and decode<Fingerprint>(line) == fingerprint
}
