// Merges the events from every terminal into one history.
import ./events { Command, Event, Exit, Id, Session }

pub type History {
  // Oldest first. The order doesn't depend on how the commands arrived.
  pub readonly commands: List<Command> = [],
  // A status is kept apart from its command, since it may arrive first.
  pub readonly statuses: Map<Id, u8> = Map(),
  ids: Set<Id> = Set(),
}
  // Each command is recorded once.
  claim every i in 0..@commands.size {
    every j in 0..i { @commands[j].id != @commands[i].id }
  }
  claim every i in 0..@commands.size {
    every j in 0..i { is_earlier(@commands[j], @commands[i]) }
  }
  claim every command in @commands { @ids.has(command.id) }
  claim every id in @ids {
    any command in @commands { command.id == id }
  }

// A command, with its exit status if that's known.
pub data Run { command: Command, status: u8? }

// `first` and `last` are when commands began, and `folder` is where the last one did.
pub data SessionSummary {
  session: Session,
  commands: Size,
  first: Moment,
  last: Moment,
  folder: Text,
}

fn is_earlier(a: Command, b: Command) -> Bool {
  (a.at, a.id.session, a.id.number) < (b.at, b.id.session, b.id.number)
}

pub fn History.new() -> History { History {} }

// Returns whether the event changed the history. If two reports disagree, the first one stands.
pub fn History.add(edit self, event: Event) -> Bool {
  // A command is recorded unless it's there already. Nothing else is added, and nothing is lost.
  claim if event is :started(command) {
    result == not (old @commands).any(other => other.id == command.id)
  }

  claim every command: Command {
    @commands.has(command)
      == ((old @commands).has(command) or (result and event == :started(command)))
  }

  match event {
    :started(command) => @add_command(command)
    :finished(exit) => @add_exit(exit)
  }
}

fn History.add_command(edit self, command: Command) -> Bool {
  if not @ids.add(command.id) { return false }
  @commands.insert(@commands.partition_point(other => is_earlier(other, command)), command)
  true
}

fn History.add_exit(edit self, exit: Exit) -> Bool {
  if @statuses.has(exit.id) { return false }
  @statuses[exit.id] = exit.status
  true
}

// Returns the latest commands of one session or of all, oldest first.
pub fn History.latest_runs(self, session: Session?, limit: Size) -> List<Run> {
  var runs = List<Run>()
  for command in reverse @commands {
    if runs.size == limit { break }
    if session is none or session == command.id.session {
      runs.push(Run { command, status: @statuses.get(command.id) })
    }
  }

  runs.reverse()
  runs
}

// Returns the sessions in the order that they began.
pub fn History.sessions(self) -> List<SessionSummary> {
  var summaries = Map<Session, SessionSummary>()
  for Command { id, at, folder, .. } in @commands {
    (commands, first) = if summaries.get(id.session) is some(so_far) {
      (so_far.commands + 1, so_far.first)
    } else {
      (1, at)
    }

    summaries[id.session] = SessionSummary {
      session: id.session,
      commands,
      first,
      last: at,
      folder,
    }
  }

  summaries.values()
}
