// The ranking as README.md words it, for the claims in ranking.stet. It's never run, and it mustn't
// call the code that it judges, or one slip would change both.
part of ranking

// This is the command with the terminal's highest number.
spec fn last_command(commands: [Command], session: Session?) -> Command? {
  commands.first_where(last => is_last_of(commands, session, last))
}

spec fn is_last_of(commands: [Command], session: Session?, last: Command) -> Bool {
  session == last.id.session and every other in commands {
    if session == other.id.session { other.id.number <= last.id.number }
  }
}

// Says whether `run` came straight after a run, in any terminal, of this terminal's last command.
spec fn is_in_sequence(commands: [Command], session: Session?, run: Command) -> Bool {
  last_command(commands, session) is some(last) and any previous in commands {
    previous.text == last.text
      and previous.id.session == run.id.session
      and previous.id.number == run.id.number - 1
  }
}

pub spec fn is_below(folder: [u8], above: [u8]) -> Bool {
  folder != above
    and if above == "/" { above.is_prefix_of(folder) } else { (above + "/").is_prefix_of(folder) }
}

spec fn is_nearby(folder: Str, asked: Str?) -> Bool {
  asked is some(here) and (is_below(folder, here) or is_below(here, folder))
}

// Counts the commands that have been run since `text` last was.
spec fn age_of(commands: [Command], text: Str) -> Int {
  claim result >= 0

  commands.size - 1 - (commands.find_last_where(run => run.text == text) else -1)
}

// What the rules count about one text.
spec data Counts { in_sequence: Int, here: Int, nearby: Int, successes: Int, failures: Int }

// Counts the runs of `text` among the first `end` commands.
spec fn counts_of(
  commands: [Command],
  outcomes: [Outcome],
  query: Query,
  text: Str,
  end: Int,
) -> Counts {
  require 0 <= end <= commands.size, outcomes.size == commands.size

  all = range_list(0, end)
  Counts {
    in_sequence: all.count(
      i => commands[i].text == text and is_in_sequence(commands, query.session, commands[i])
    ),
    here: all.count(i => commands[i].text == text and query.folder == commands[i].folder),
    nearby: all.count(
      i => commands[i].text == text and is_nearby(commands[i].folder, query.folder)
    ),
    successes: all.count(i => commands[i].text == text and outcomes[i] is :worked),
    failures: all.count(i => commands[i].text == text and outcomes[i] is :failed),
  }
}

// Counts the runs in sequence of all the texts that match, among the first `end` commands.
spec fn matches_in_sequence(commands: [Command], query: Query, end: Int) -> Int {
  require 0 <= end <= commands.size

  commands[..end].count(
    run => run.text.starts_with(query.prefix) and is_in_sequence(commands, query.session, run)
  )
}

// Says whether this describes the runs of `text` that pass, among the first `end` commands.
pub spec fn Passed.is_of(
  self,
  commands: [Command],
  outcomes: [Outcome],
  passes: fn(Command, Outcome) -> Bool,
  text: Str,
  end: Int,
) -> Bool {
  require 0 <= end <= commands.size, outcomes.size == commands.size

  @runs == range_list(0, end)
      .count(i => commands[i].text == text and passes(commands[i], outcomes[i]))
    and (@runs == 0
      or (@latest < end
        and commands[@latest].text == text
        and passes(commands[@latest], outcomes[@latest])))
    and every i in 0..end {
      if commands[i].text == text and passes(commands[i], outcomes[i]) {
        @runs > 0 and i <= @latest
      }
    }
}

spec fn points_for(counts: Counts, age: Int, all_in_sequence: Int) -> Int {
  opaque

  require counts.here >= 0,
    counts.successes >= 0,
    counts.failures >= 0,
    age >= 0,
    all_in_sequence >= 0

  sequence = 600 * counts.in_sequence / (all_in_sequence + 1)
  location = if counts.here > 0 {
    300 * counts.here / (counts.here + 1)
  } else if counts.nearby > 0 {
    75
  } else {
    0
  }

  recency = 10_000 / (50 + age)
  success = 200 * (counts.successes + 1) / (counts.successes + counts.failures + 2)
  sequence + location + recency + success
}

// All that decides a text's place.
spec data Standing { has_only_failed: Bool, points: Int, age: Int }

spec fn standing_of(commands: [Command], outcomes: [Outcome], query: Query, text: Str) -> Standing {
  opaque

  require outcomes.size == commands.size

  counts = counts_of(commands, outcomes, query, text, commands.size)
  age = age_of(commands, text)
  Standing {
    has_only_failed: counts.failures > 0 and counts.successes == 0,
    points: points_for(counts, age, matches_in_sequence(commands, query, commands.size)),
    age,
  }
}

spec fn Standing.beats(self, other: Standing) -> Bool {
  if @has_only_failed != other.has_only_failed { return other.has_only_failed }
  if @points != other.points { @points > other.points } else { @age < other.age }
}

pub spec fn outcomes_of(history: History) -> [Outcome] {
  history.commands.map(command => outcome_of(history.statuses.get(command.id)))
}

pub spec fn outcome_of(status: u8?) -> Outcome {
  code = status else return :unknown
  if code == 0 { :worked } else if code is 130 | 148 | 141 { :unknown } else { :failed }
}

pub spec fn comes_before(history: History, query: Query, first: Str, second: Str) -> Bool {
  outcomes = outcomes_of(history)
  standing_of(history.commands, outcomes, query, first)
    .beats(standing_of(history.commands, outcomes, query, second))
}
