// Merges the events from every terminal into one history.
part forgetting_rules

import ./events { AllowNumber, Command, Event, Exit, Id, Session }
import ./fingerprints { Fingerprint, Salt, is_kept_out }

pub type History {
  pub readonly commands: List<Command> = [],
  // How many commands are in their places, oldest first. The rest wait for `sort`, since making
  // room for each late one in turn would take minutes for a long batch.
  settled: Size = 0,
  // A status is kept apart from its command, since it may arrive first.
  pub readonly statuses: Map<Id, u8> = Map(),
  // No command that matches one of these is let in, unless it began after that text was allowed.
  pub readonly fingerprints: List<Fingerprint>,
  ids: Set<Id> = Set(),
}
  // Each command is recorded once.
  claim every i in 0..@commands.size {
    every j in 0..i { @commands[j].id != @commands[i].id }
  }
  claim @settled <= @commands.size
  claim every i in 0..@commands.size {
    every j in 0..min(i, @settled) { is_earlier(@commands[j], @commands[i]) }
  }
  // `is_kept_out` builds lists, so a proof has to be told that it returns.
  claim every command in @commands {
    is_kept_out(command, @fingerprints) returns _ and not is_kept_out(command, @fingerprints)
  }
  claim every command in @commands { @ids.has(command.id) }
  claim every id in @ids {
    any command in @commands { command.id == id }
  }

pub type Verdict = added | repeated | kept_out

// A command, with its exit status if that's known.
pub data Run { command: Command, status: u8? }

// `first` and `last` are when commands began, and `folder` is where the last one did.
pub data SessionSummary {
  session: Session,
  commands: Size,
  first: Moment,
  last: Moment,
  folder: Text,
}

fn time_order(command: Command) -> (Moment, Int, Int) {
  (command.at, command.id.session, command.id.number)
}

fn is_earlier(a: Command, b: Command) -> Bool { time_order(a) < time_order(b) }

pub fn History.new(take fingerprints: List<Fingerprint> = []) -> History {
  History { fingerprints }
}

// Says whether this has the event, or an earlier report of it, or has to keep it out.
pub spec fn History.covers(self, event: Event) -> Bool {
  match event {
    :started(command) =>
      is_kept_out(command, @fingerprints) or @commands.any(other => other.id == command.id)
    :finished(exit) => @statuses.has(exit.id)
  }
}

// If two reports disagree, the first one stands.
pub fn History.add(edit self, event: Event) -> Verdict {
  // A command is recorded unless it's forgotten or there already. Nothing else is added, and
  // nothing is lost.
  claim if event is :started(command) {
    (result is :added)
      == (not is_kept_out(command, @fingerprints)
        and not (old @commands).any(other => other.id == command.id))
  }

  claim every command: Command {
    @commands.has(command)
      == ((old @commands).has(command) or (result is :added and event == :started(command)))
  }

  // A status goes to its own command, and every other command's is left alone.
  claim if event is :finished(exit) {
    @statuses.get(exit.id) == ((old @statuses).get(exit.id) else exit.status)
  }

  claim every id: Id {
    (event is :finished(exit) and exit.id == id) or @statuses.get(id) == (old @statuses).get(id)
  }

  // The verdict decides what's written to the journal, and whether that's cleared of a text.
  claim if event is :finished(exit) { (result is :added) == not (old @statuses).has(exit.id) }
  claim (result is :kept_out)
    == (event is :started(command) and is_kept_out(command, @fingerprints))

  claim @fingerprints == old @fingerprints

  match event {
    :started(command) => @add_command(command)
    :finished(exit) => @add_exit(exit)
  }
}

fn History.add_command(edit self, command: Command) -> Verdict {
  if is_kept_out(command, @fingerprints) { return :kept_out }
  if not @ids.add(command.id) { return :repeated }
  place = @commands[..@settled].partition_point(other => is_earlier(other, command))
  @settled = if place == @commands.size { place + 1 } else { place }
  @commands.push(command)
  :added
}

fn History.add_exit(edit self, exit: Exit) -> Verdict {
  if @statuses.has(exit.id) { return :repeated }
  @statuses[exit.id] = exit.status
  :added
}

// Says whether the commands are oldest first, in an order that doesn't depend on how they arrived.
pub fn History.is_sorted(self) -> Bool { @settled == @commands.size }

pub fn History.sort(edit self) {
  claim @is_sorted()
  claim every command: Command { @commands.has(command) == (old @commands).has(command) }
  claim every event: Event { @covers(event) == (old self).covers(event) }
  claim identical(@statuses, old @statuses) and @fingerprints == old @fingerprints

  @commands[@settled..].sort_by(command => time_order(command))
  @settled = @commands.size
}

// Says whether some command is exactly that text.
pub fn History.is_recorded(self, text: Str) -> Bool {
  // It never vouches for one that's been forgotten.
  claim result == any command in @commands {
    command.text == text and not is_kept_out(command, @fingerprints)
  }

  @commands.any(command => command.text == text)
}

// Returns the latest commands of one session or of all, oldest first.
pub fn History.latest_runs(self, session: Session?, limit: Size) -> List<Run> {
  proved require @is_sorted()

  var runs = List<Run>()
  for command in reverse @commands {
    if runs.size == limit { break }
    if session is none or session == command.id.session {
      runs.push(Run { command, status: @statuses.get(command.id) })
    }
  }

  runs.reverse()
  runs
}

// Returns the sessions in the order that they began.
pub fn History.sessions(self) -> List<SessionSummary> {
  proved require @is_sorted()

  var summaries = Map<Session, SessionSummary>()
  for Command { id, at, folder, .. } in @commands {
    (commands, first) = if summaries.get(id.session) is some(so_far) {
      (so_far.commands + 1, so_far.first)
    } else {
      (1, at)
    }

    summaries[id.session] = SessionSummary {
      session: id.session,
      commands,
      first,
      last: at,
      folder,
    }
  }

  summaries.values()
}

// The order of a sorted history doesn't depend on how its commands arrived.
pub proof fn same_commands_same_order(a: History, b: History) {
  require a.is_sorted(), b.is_sorted()
  require every command: Command { a.commands.has(command) == b.commands.has(command) }

  claim identical(a.commands, b.commands)

  same_members_sorted(a.commands, b.commands, (x, y) => is_earlier(x, y))
}
