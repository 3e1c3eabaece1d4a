// Keeps the history in memory, and every event that changed it in the journal.
import file_changes
import io
import ./events { Event, Exit }
import ./fingerprint_file
import ./fingerprints { Secret, is_kept_out }
import ./history { History }
import ./home { Home }
import ./records
import ./spool

// How long to wait for another program that has locked the journal.
const lock_wait = 1s

pub type Store {
  place: Home,
  pub readonly history: History,
  // How the journal was when it last matched the history. Every use of the journal takes this, and
  // only one that succeeds puts it back. So after a failure, the history is loaded again.
  bookmark: io.Bookmark?,
}
  claim @history.is_sorted()

// The caller has to hold the daemon's lock.
pub fn Store.open(place: Home) -> Store {
  io.sync_parent(place.folder)  // Whoever made the folder may have been killed before its sync.
  var store = Store { place, history: History.new(), bookmark: none }
  store.catch_up()
  store
}

// Brings the history up to date with the journal and the spool.
pub fn Store.catch_up(edit self) {
  @bookmark = @open_journal().into_bookmark()

  // The spool keeps its events until the next try, so a full disk needn't stop a question.
  {
    if spool.has_events(@place) { @drain_spool() }
  } catch e {
    Log.line("the spool has to wait: {e}")
  }
}

fn Store.drain_spool(edit self) {
  claim if succeeds { io.Appender.cut_to(_, 0) returned _ }
  claim before io.Appender.cut_to(_, _) { Store.record returned _ }
  claim before Store.record(_, arrived) {
    every records.decode<Event>(_) returned decoded {
      if decoded is some(event) { arrived.has(event) }
    }
  }

  spool.drain(copy @place, waiting => @record(waiting))
}

// When this returns, the events will survive a power failure.
pub fn Store.record(edit self, arrived: [Event]) {
  claim if succeeds {
    every event in arrived { @history.covers(event) }
  }

  claim if succeeds {
    last add_events returned lines and (lines.is_empty() or records.append(_, lines) returned _)
  }

  // What's only in memory is dropped, so that its next copy isn't taken for a repeat.
  claim if fails { @bookmark is none }

  var journal = @open_journal()
  lines = add_events(edit @history, arrived)
  if not lines.is_empty() { records.append(edit journal, lines) }
  @bookmark = journal.into_bookmark()
}

// Returns the journal's lines for the events that were new.
fn add_events(edit merged: History, arrived: [Event]) -> Text {
  claim merged.is_sorted()
  claim every event in arrived { merged.covers(event) }
  claim every History.add(_, event) returned verdict {
    if verdict is :added { result.contains(records.encode(event)) }
  }

  // A forgotten command gets no line.
  claim before records.encode<Event>(event) {
    if event is :started(command) { not is_kept_out(command, (old merged).fingerprints) }
  }

  var lines = ""
  for position, event in arrived {
    invariant every earlier in arrived[..position] { merged.covers(earlier) }

    if merged.add(event) is :added { lines.add(records.encode(event)) }
  }

  merged.sort()
  lines
}

// Returns how many commands were removed. Saving the fingerprint decides the matter: whatever fails
// after that, the next load removes them.
pub fn Store.forget(edit self, secret: Secret) -> Int {
  // Both files are cleared, and only once the fingerprint has been saved.
  claim if succeeds {
    Store.rewrite_journal returned _ and Store.drain_spool returned _
  }

  claim before Store.rewrite_journal(_) { fingerprint_file.forget(_, secret) returned _ }
  claim before Store.drain_spool(_) { fingerprint_file.forget(_, secret) returned _ }

  commands_before = @history.commands.size
  @bookmark = none
  fingerprint_file.forget(@place, secret)

  // The text may also be in a damaged line, so the journal is rewritten even if no command has it.
  @bookmark = @open_journal(always_rewrite: true).into_bookmark()
  removed = commands_before - @history.commands.size
  @drain_spool()
  removed
}

// Returns false if the text isn't forgotten.
pub fn Store.allow(edit self, secret: Secret) -> Bool {
  claim if succeeds and result { fingerprint_file.allow(_, secret) returned true }

  // The file may have changed, so the next request loads the history again.
  claim if fails { @bookmark is none }

  bookmark = @bookmark.take()
  is_allowed = fingerprint_file.allow(@place, secret)

  // The history only takes on other fingerprints by being loaded again.
  @bookmark = if is_allowed { @open_journal().into_bookmark() } else { bookmark }
  is_allowed
}

fn Store.open_journal(edit self, always_rewrite: Bool = false) -> io.Appender {
  var journal = io.open_appender(@place.journal(), @bookmark.take(), lock_wait)
  if journal.change is :same and not always_rewrite { return journal }

  // A rewrite that was killed leaves a hidden copy, whose commands may be forgotten later.
  _ = file_changes.remove_temps(@place.folder)

  has_forgotten_text = @load(journal.file)
  if has_forgotten_text or always_rewrite {
    @rewrite_journal()
    journal = io.open_appender(@place.journal(), wait: lock_wait)
  }

  // A daemon that was killed may have left lines that aren't on the disk yet. They have to be,
  // before another copy of one is thrown away as a repeat.
  journal.sync()
  journal
}

// Returns whether the journal has any command that's been forgotten.
fn Store.load(edit self, journal: io.File) -> Bool {
  claim if succeeds {
    last fingerprint_file.read returned fingerprints and @history.fingerprints == fingerprints
  }

  // Nothing that was read is left out, unless it's forgotten.
  claim if succeeds {
    every records.decode<Event>(_) returned decoded {
      if decoded is some(event) { @history.covers(event) }
    }
  }

  var loaded = History.new(fingerprint_file.read(@place)), has_forgotten_text = false
  @history = History.new()  // So that two aren't in memory at once.
  damaged = records.read_each<Event>(journal, event => {
    if loaded.add(event) is :kept_out { has_forgotten_text = true }
  })

  // A search finds the proof only if this is stated before the sort.
  prove every records.decode<Event>(_) returned decoded {
    if decoded is some(event) { loaded.covers(event) }
  }

  loaded.sort()
  @history = loaded

  if damaged > 0 {
    Log.line("damaged lines in the journal, which were skipped: {damaged}")
  }

  has_forgotten_text
}

fn Store.rewrite_journal(self) {
  claim if succeeds { io.save_with returned _ }

  io.save_with(@place.journal(), add => {
    for command in @history.commands { add(records.encode(Event.started(command))) }
    for id, status in @history.statuses { add(records.encode(Event.finished(Exit { id, status }))) }
  })
}
