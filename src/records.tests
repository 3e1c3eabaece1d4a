import ./events { Event }
import ./samples { started }

test "any command is one line, and reads back" (folder: Text, text: Text) {
  event = started(7, 1, 10, folder, text)
  (line, rest) = encode(event).bytes.cut('\n')
  expect rest is some(after) and after.is_empty()
  expect decode<Event>(line) == event
}

test "a line that's cut short or has a changed byte is damaged" {
  whole = encode(started(7, 1, 10, "/app", "make"))
  line = whole.trim_end().bytes
  for at in 0..line.size {
    expect decode<Event>(line[..at]) is none
    var changed = copy line
    changed[at] ^= 1
    expect decode<Event>(changed) is none
  }
}
