// The side of the socket that the hooks and the user's commands are on.
import error
import json
import net
import streams
import system
import tasks
import ./events { AllowNumber, Event }
import ./fingerprint_file
import ./fingerprints
import ./home { Home }
import ./protocol { Reply, Request }
import ./spool

// How long a prompt waits for the daemon.
const hook_patience = 250ms

// Returns the number to mark a command with as it begins.
pub fn last_allow(place: Home) -> AllowNumber? {
  saved = fingerprint_file.read(place) catch unreadable {
    // A daemon that has the fingerprints in memory can go on recording without their file.
    reply = ask(place, :last_allow, hook_patience) catch _ { fail unreadable }
    :last_allow(number) = reply else fail unreadable
    return number
  }

  fingerprints.last_allow(saved)
}

// Hands an event to the daemon, or else leaves it in the spool. A daemon that was only slow gets it
// both ways.
pub fn report(place: Home, event: Event) {
  claim if succeeds {
    ask(place, :record(event), _) returned :recorded or spool.leave(place, event) returned _
  }

  is_recorded = (ask(place, :record(event), hook_patience) is :recorded) catch _ { false }
  if not is_recorded { spool.leave(place, event) }
}

// If this fails after it has connected, the daemon may still carry out the request.
pub fn ask(place: Home, request: Request, patience: Duration) -> Reply {
  claim before net.Conn.add(connection, _) { home.is_same_user(connection) returned true }
  claim if succeeds { home.is_same_user returned true }

  tasks.limit_waits(patience, () => {
    connection = net.connect_at(place.socket()) catch e {
      fail error.other("can't reach the daemon, which `histkeep serve` starts: {e}")
    }

    if not home.is_same_user(connection) { fail error.other("the daemon is another user's") }

    connection.add("{json.encode(request)}\n")
    var lines = streams.LineReader.new(system.no_limit)
    if not connection.next_line(edit lines) { fail error.other("the daemon didn't answer") }
    json.decode<Reply>(lines.line()) catch _ {
      fail error.other("the daemon's answer is unreadable")
    }
  })
}
