import random
import ./events { Event }
import ./samples { Folder, Small, Typed, events_of, finished, history_of, started }

// Each of these is a folder, a text and a status, and they're all run in session 7.
fn session_of(runs: [(Str, Str, u8)]) -> History {
  var reported = List<Event>()
  for index, (folder, text, status) in runs {
    reported.push(started(7, index + 1, u32(index), folder, text))
    reported.push(finished(7, index + 1, status))
  }

  history_of(reported)
}

fn best(
  merged: History,
  prefix: Str = "",
  folder: Str? = none,
  session: Session? = none,
) -> List<Text> {
  suggest(merged, Query { prefix, folder, session, limit: 10 })
}

test "an empty history has nothing to offer" { expect best(History.new(), "", "/", 7) == [] }

test "texts that begin with the prefix are offered once each, and the latest first" {
  merged = session_of([("/", "git a", 0), ("/", "git b", 0), ("/", "tig", 0), ("/", "Git", 0)])
  expect best(merged, "git") == ["git b", "git a"]
  expect best(session_of([("/", "ls", 0), ("/", "ls", 0)])) == ["ls"]
}

test "this folder comes first, and then those above and below it" {
  merged = session_of([
    ("/app", "here", 0),
    ("/app/src", "below", 0),
    ("/", "above", 0),
    ("/apple", "beside", 0),
  ])
  expect best(merged, folder: "/app") == ["here", "above", "below", "beside"]
}

test "a command that has only failed comes last, but one that was interrupted doesn't" {
  merged = session_of([
    ("/x", "make", 0),
    ("/app", "man", 130),
    ("/app", "mak", 127),
    ("/app", "mak", 127),
  ])
  expect best(merged, "ma", "/app", 7) == ["man", "make", "mak"]
}

test "what came next before is offered first, even beside a far commoner command" {
  var runs: List<(Str, Str, u8)> = [("/", "git add", 0), ("/", "git commit", 0)]
  runs.grow_by(30, ("/", "git status", 0))
  runs.push(("/", "git add", 0))
  merged = session_of(runs)
  expect best(merged, "git", "/", 7)[0] == "git commit"
  expect best(merged, "git", "/", 8)[0] == "git status"
}

test "a sequence doesn't cross terminals or gaps, and ignores the clock" {
  merged = history_of([
    started(7, 1, 50, "/", "first"),
    started(7, 2, 10, "/", "next"),
    started(8, 2, 51, "/", "other terminal"),
    started(9, 1, 52, "/", "first"),
    started(9, 3, 53, "/", "after a gap"),
    started(6, 1, 55, "/", "older"),
    started(6, 2, 54, "/", "first"),
  ])
  expect best(merged, session: 6)[0] == "next"
}

test "a date far in the future counts as just one newer command" {
  merged = history_of([
    started(7, 1, 10, "/app", "old"),
    started(7, 2, 4_000_000_000, "/", "future"),
    started(7, 3, 20, "/app", "new"),
  ])
  expect best(merged, folder: "/app") == ["new", "old", "future"]
}

table Prefix | text: Str {
  nothing    | ""
  git        | "git"
  git_space  | "git "
  make       | "make"
}

data Question { prefix: Prefix, folder: Folder?, session: Small?, limit: u8 }

fn Question.query(self) -> Query {
  Query { prefix: @prefix.text, folder: @folder?.path, session: @session, limit: @limit % 7 }
}

test "repeats and reordering don't change the ranking" (
  typed: List<Typed>,
  question: Question,
  seed: u32,
) {
  reported = events_of(typed)
  var arrived = reported + reported
  var rng = random.new(seed)
  rng.shuffle(edit arrived)
  expect suggest(history_of(arrived), question.query())
    == suggest(history_of(reported), question.query())
}

// The model follows README.md's words, and shares no code with the ranking.
fn model_previous(typed: [Typed], session: Int?) -> Str? {
  typed.last_where(other => session == other.session)?.line.text
}

fn model_is_nearby(a: Folder, b: Folder) -> Bool {
  a != b and (a == :root or b == :root or (a != :apple and b != :apple))
}

fn model_ranking(typed: [Typed], question: Question) -> List<Text> {
  indexes = List.filled_by(typed.size, i => i)
  newest_first = indexes.sorted_by(i => (typed[i].second % 8, typed[i].session, i)).reversed()
  matches = indexes.filter(i => typed[i].line.text.starts_with(question.prefix.text))
  previous = model_previous(typed, question.session)
  in_sequence = matches.filter(
    i => previous is not none and model_previous(typed[..i], typed[i].session) == previous
  )

  var rows = List<(Bool, Int, Int, Text)>()
  for line in Set.of(matches.map(i => typed[i].line)) {
    runs = typed.filter(run => run.line == line)
    here = runs.count(run => question.folder == run.folder)
    is_nearby =
      runs.any(run => question.folder is some(folder) and model_is_nearby(folder, run.folder))
    worked = runs.count(run => run.ending == :worked)
    failed = runs.count(run => run.ending == :failed)
    age = newest_first.find_where(i => typed[i].line == line) else panic("it was run")

    var points = 600 * in_sequence.count(i => typed[i].line == line) / (in_sequence.size + 1)
    if here > 0 { points += 300 * here / (here + 1) } else if is_nearby { points += 75 }
    points += 10_000 / (50 + age)
    points += 200 * (worked + 1) / (worked + failed + 2)
    rows.push((failed > 0 and worked == 0, -points, age, line.text))
  }

  rows.sorted().first_items(question.limit % 7).map(row => copy row.3)
}

test "the ranking matches a plain model" (typed: List<Typed>, question: Question) {
  expect suggest(history_of(events_of(typed)), question.query()) == model_ranking(typed, question)
}
