// Events for tests. They're drawn from few values, so that ties and repeats are common.
import ./events { Command, Event, Exit, Id, Number, Session }
import ./history { History }

pub fn started(session: Session, number: Number, second: u32, folder: Str, text: Str) -> Event {
  :started(Command { id: Id { session, number }, at: Moment.from_seconds(second), folder, text })
}

pub fn finished(session: Session, number: Number, status: u8) -> Event {
  :finished(Exit { id: Id { session, number }, status })
}

pub fn history_of(all: [Event]) -> History {
  var merged = History.new()
  for event in all { _ = merged.add(event) }
  merged.sort()
  merged
}

pub table Folder | path: Str {
  root           | "/"
  app            | "/app"
  app_src        | "/app/src"
  apple          | "/apple"
}

pub table Line | text: Str {
  git_add      | "git add"
  git_commit   | "git commit"
  git          | "git"
  make         | "make"
  make_test    | "make test"
}

pub table Ending | status: u8? {
  running        | none
  worked         | 0
  failed         | 1
  interrupted    | 130
}

pub type Small = Int where 0 <= it <= 2

// Something that a user typed in one of three terminals. Its time is unrelated to its place in a
// list, as if the clock had been set back and forth.
pub data Typed { session: Small, second: u8, folder: Folder, line: Line, ending: Ending }

pub fn events_of(all: [Typed]) -> List<Event> {
  var reported = List<Event>(), counts = [0, 0, 0]
  for typed in all {
    counts[typed.session] += 1
    number = counts[typed.session]
    second = typed.second % 8
    reported.push(started(typed.session, number, second, typed.folder.path, typed.line.text))
    if typed.ending.status is some(status) {
      reported.push(finished(typed.session, number, status))
    }
  }

  reported
}
