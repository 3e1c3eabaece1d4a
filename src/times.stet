// The times that a search's filters take.
import time

// Reads a time as `list` prints it, with or without the fraction, or as an age such as "90m".
pub fn parse(text: Str, now: Moment) -> Moment? {
  if text.has('T') and text.ends_with("Z") { return time.parse(text) }

  unit = try unit_for(try text.bytes.last())
  count = try text.bytes[..text.size - 1].parse_size_clamped()
  now - unit * count
}

table unit_for(letter: u8) -> Duration? {
  'm'  => 1m
  'h'  => 1h
  'd'  => 24h
  else => none
}
