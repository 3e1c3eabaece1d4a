import random
import ./samples { Typed, events_of, finished, history_of, started }

fn summary(runs: [Run]) -> List<(Text, u8?)> {
  runs.map(run => (copy run.command.text, run.status))
}

test "a command that arrives twice is recorded once, and one that's run twice is recorded twice" {
  var merged = History.new()
  expect merged.add(started(7, 1, 10, "/", "make")) is :added
  expect merged.add(started(7, 1, 10, "/", "make")) is :repeated
  expect merged.add(started(7, 2, 10, "/", "make")) is :added
  expect merged.add(started(8, 1, 10, "/", "make")) is :added
  expect merged.commands.size == 3
}

test "the first report stands" {
  merged = history_of([
    started(7, 1, 10, "/", "make"),
    finished(7, 1, 2),
    started(7, 1, 99, "/app", "ls"),
    finished(7, 1, 0),
  ])
  expect summary(merged.latest_runs(none, 9)) == [("make", 2)]
}

test "a status may arrive before its command" {
  var merged = history_of([finished(7, 1, 2)])
  expect merged.latest_runs(none, 9).is_empty()
  expect merged.add(started(7, 1, 10, "/", "make")) is :added
  expect summary(merged.latest_runs(none, 9)) == [("make", 2)]
}

test "terminals are merged by time" {
  merged = history_of([
    started(7, 2, 30, "/", "c"),
    started(8, 1, 20, "/", "b"),
    started(7, 1, 10, "/", "a"),
  ])
  expect summary(merged.latest_runs(none, 2)) == [("b", none), ("c", none)]
  expect summary(merged.latest_runs(7, 2)) == [("a", none), ("c", none)]
}

test "repeats and reordering don't change the history" (typed: List<Typed>, seed: u32) {
  reported = events_of(typed)
  var arrived = reported + reported
  var rng = random.new(seed)
  rng.shuffle(edit arrived)

  runs = history_of(arrived).latest_runs(none, arrived.size)
  expect runs.size == typed.size
  expect runs == history_of(reported).latest_runs(none, arrived.size)
}

test "a session is summed up from its commands" {
  merged = history_of([
    started(7, 2, 30, "/b", "c"),
    started(8, 1, 20, "/", "b"),
    started(7, 1, 10, "/a", "a"),
  ])
  expect merged.sessions()
      .map(s => (s.session, s.commands, s.first.seconds(), s.last.seconds(), copy s.folder))
    == [(7, 2, 10, 30, "/b"), (8, 1, 20, 20, "/")]
}

test "a command is kept out if its text or its folder has a forgotten text" {
  var merged = History.new([Fingerprint.of("hunter2", [0; 16]), Fingerprint.of("acme", [1; 16])])
  expect merged.add(started(7, 1, 10, "/", "login hunter2")) is :kept_out
  expect merged.add(started(7, 2, 11, "/clients/acme", "ls")) is :kept_out
  expect merged.add(started(7, 3, 12, "/", "login hunter")) is :added
  expect summary(merged.latest_runs(none, 9)) == [("login hunter", none)]
}

// These are few, so that a drawn text is often in a drawn command by one spelling and not another.
table Piece    | text: Str {
  lower        | "a"
  upper        | "A"
  accented     | "é"
  slash        | "/"
  backslash    | `\`
  single_quote | "'"
  double_quote | `"`
}

fn spelled(pieces: [Piece]) -> Text { pieces.map(piece => piece.text).join("") }

fn is_kept(folder: Str, text: Str, secret: Str) -> Bool {
  var merged = History.new([Fingerprint.of(secret, [0; 16])])
  merged.add(started(7, 1, 10, folder, text)) is :added
}

test "a forgotten text keeps out just the commands that have it" (
  folder: List<Piece>,
  text: List<Piece>,
) {
  (name, written) = ("/{spelled(folder)}", spelled(text))
  places = [
    written,
    written.replace(`\`, "").replace("'", "").replace(`"`, ""),
    "{name.trim_suffix("/")}/",
  ]

  for first in Piece.all {
    for secret in [spelled([first])] + Piece.all.map(second => spelled([first, second])) {
      expect is_kept(name, written, secret) == not places.any(place => place.contains(secret))
    }
  }
}

// This is the harm, worded without the rule.
test "a password stays out, however each of its characters is quoted for the shell" (
  password: List<u8>,
  styles: [u8; 8],
) {
  var secret = "$", written = "login $"
  for index, byte in password {
    character = Char(byte)
    if character is '\\' | '\'' | '"' { continue }  // README.md gives this limit.
    secret.push_char(character)
    written.add(match styles[index % 8] % 4 {
      0 => "\\{character}"
      1 => "'{character}'"
      2 => "\"{character}\""
      else => "{character}"
    })
  }

  expect not is_kept("/", written, secret)
}
