// The file where a hook leaves an event that the daemon didn't confirm. The hooks and the daemon
// take turns at it, under a lock.
import io
import ./events { Event }
import ./fingerprint_file
import ./fingerprints { is_kept_out }
import ./home { Home }
import ./records

// The daemon can try again later, but a hook that gave up would lose its event.
const hook_lock_wait = forever
const daemon_lock_wait = 1s

// When this returns, the event will survive a power failure, unless it has a forgotten text.
pub fn leave(place: Home, event: Event) {
  claim if succeeds {
    (any records.append(_, lines) returned _ { lines == records.encode(event) })
      or (event is :started(command)
        and last fingerprint_file.read returned fingerprints
        and is_kept_out(command, fingerprints))
  }

  claim before fingerprint_file.read(_) { io.open_appender returned _ }
  claim before records.append(_, _) {
    if event is :started(command) {
      last fingerprint_file.read returned fingerprints and not is_kept_out(command, fingerprints)
    }
  }

  io.sync_parent(place.folder)  // Whoever made the folder may have been killed before its sync.
  var spool = io.open_appender(place.spool(), wait: hook_lock_wait)

  // This has to be inside the turn. The daemon drains the spool after it saves a fingerprint, so
  // either that fingerprint is read here or this line is drained.
  if event is :started(command) and is_kept_out(command, fingerprint_file.read(place)) { return }
  records.append(edit spool, records.encode(event))
}

pub fn has_events(place: Home) -> Bool { io.stat(place.spool()) is some(file) and file.size > 0 }

// Passes the events to `save`, and empties the spool only if that succeeds. After a crash between
// the two, the same events are passed again.
pub fn drain<E>(place: Home, save: fn([Event]) fails E) {
  var spool = io.open_appender(place.spool(), wait: daemon_lock_wait), waiting = List<Event>()
  damaged = records.read_each<Event>(spool.file, event => waiting.push(event))
  save(waiting)

  spool.cut_to(0)
  spool.sync()
  if damaged > 0 {
    Log.line("damaged lines in the spool, which were dropped: {damaged}")
  }
}
