// Keeps the history in memory, and every event that changed it in the journal.
import file_changes
import io
import ./events { Event, Exit }
import ./forgotten { Secret }
import ./history { History }
import ./home { Home }
import ./records
import ./spool

// How long to wait for another program that has locked the journal.
const lock_wait = 1s

pub type Store {
  place: Home,
  pub readonly history: History,
  // How the journal was when it last matched the history. Every use of the journal takes this, and
  // only one that succeeds puts it back. So after a failure, the history is loaded again.
  bookmark: io.Bookmark?,
}

// The caller has to hold the daemon's lock.
pub fn Store.open(place: Home) -> Store {
  io.sync_parent(place.folder)  // Whoever made the folder may have been killed before its sync.
  var store = Store { place, history: History.new(), bookmark: none }
  store.catch_up()
  store
}

// Brings the history up to date with the journal and the spool.
pub fn Store.catch_up(edit self) {
  @bookmark = @open_journal().into_bookmark()

  // The spool keeps its events until the next try, so a full disk needn't stop a question.
  {
    if spool.has_events(@place) { @drain_spool() }
  } catch e {
    Log.line("the spool has to wait: {e}")
  }
}

fn Store.drain_spool(edit self) {
  claim before io.Appender.cut_to(_, _) { Store.record returned _ }

  spool.drain(copy @place, waiting => @record(waiting))
}

// When this returns, the events will survive a power failure.
pub fn Store.record(edit self, arrived: [Event]) {
  var journal = @open_journal(), lines = ""
  for event in arrived {
    if @history.add(event) is :added { lines.add(records.encode(event)) }
  }

  if not lines.is_empty() { records.append(edit journal, lines) }
  @bookmark = journal.into_bookmark()
}

// Returns how many commands were removed. Saving the fingerprint decides the matter: whatever fails
// after that, the next load removes them.
pub fn Store.forget(edit self, secret: Secret) -> Int {
  commands_before = @history.commands.size
  @bookmark = none
  forgotten.add(@place, secret)

  // The text may also be in a damaged line, so the journal is rewritten even if no command has it.
  @bookmark = @open_journal(always_rewrite: true).into_bookmark()
  removed = commands_before - @history.commands.size
  @drain_spool()
  removed
}

fn Store.open_journal(edit self, always_rewrite: Bool = false) -> io.Appender {
  var journal = io.open_appender(@place.journal(), @bookmark.take(), lock_wait)
  if journal.change is :same { return journal }

  // A rewrite that was killed leaves a hidden copy, whose commands may be forgotten later.
  _ = file_changes.remove_temps(@place.folder)

  has_forgotten_text = @load(journal.file)
  if has_forgotten_text or always_rewrite {
    @rewrite_journal()
    journal = io.open_appender(@place.journal(), wait: lock_wait)
  }

  // A daemon that was killed may have left lines that aren't on the disk yet. They have to be,
  // before another copy of one is thrown away as a repeat.
  journal.sync()
  journal
}

// Returns whether the journal has any command that's been forgotten.
fn Store.load(edit self, journal: io.File) -> Bool {
  @history = History.new(forgotten.read(@place))
  var has_forgotten_text = false
  damaged = records.read_each<Event>(journal, event => {
    if @history.add(event) is :forgotten { has_forgotten_text = true }
  })

  if damaged > 0 {
    Log.line("damaged lines in the journal, which were skipped: {damaged}")
  }

  has_forgotten_text
}

fn Store.rewrite_journal(self) {
  io.save_with(@place.journal(), add => {
    for command in @history.commands { add(records.encode(Event.started(command))) }
    for id, status in @history.statuses { add(records.encode(Event.finished(Exit { id, status }))) }
  })
}
