// The ranking as README.md words it, for the claims in ranking.stet. It's never run, and it mustn't
// call the code that it judges, or one slip would change both.
part of ranking

// This is the command with the terminal's highest number.
spec fn last_command(commands: [Command], session: Session?) -> Command? {
  commands.first_where(last => is_last_of(commands, session, last))
}

spec fn is_last_of(commands: [Command], session: Session?, last: Command) -> Bool {
  session == last.id.session and every other in commands {
    if session == other.id.session { other.id.number <= last.id.number }
  }
}

// Says whether `run` came straight after a run, in any terminal, of this terminal's last command.
spec fn is_in_sequence(commands: [Command], session: Session?, run: Command) -> Bool {
  last_command(commands, session) is some(last) and any previous in commands {
    previous.text == last.text
      and previous.id.session == run.id.session
      and previous.id.number == run.id.number - 1
  }
}

spec fn is_below(folder: [u8], above: [u8]) -> Bool {
  folder != above
    and if above == "/" { above.is_prefix_of(folder) } else { (above + "/").is_prefix_of(folder) }
}

spec fn is_nearby(folder: Str, asked: Str?) -> Bool {
  asked is some(here) and (is_below(folder, here) or is_below(here, folder))
}

// Counts the commands that have been run since `text` last was.
spec fn age_of(commands: [Command], text: Str) -> Int {
  claim result >= 0

  commands.size - 1 - (commands.find_last_where(run => run.text == text) else -1)
}

// What the rules count about one text.
spec data Counts { in_sequence: Int, here: Int, nearby: Int, successes: Int, failures: Int }

// Counts the runs of `text` among the first `end` commands.
spec fn counts_of(
  commands: [Command],
  outcomes: [Outcome],
  query: Query,
  text: Str,
  end: Int,
) -> Counts {
  require 0 <= end <= commands.size, outcomes.size == commands.size

  all = range_list(0, end)
  Counts {
    in_sequence: all.count(
      i => commands[i].text == text and is_in_sequence(commands, query.session, commands[i])
    ),
    here: all.count(i => commands[i].text == text and query.folder == commands[i].folder),
    nearby: all.count(
      i => commands[i].text == text and is_nearby(commands[i].folder, query.folder)
    ),
    successes: all.count(i => commands[i].text == text and outcomes[i] is :worked),
    failures: all.count(i => commands[i].text == text and outcomes[i] is :failed),
  }
}

spec fn Tally.agrees_with(self, counts: Counts) -> Bool {
  @runs_in_sequence == counts.in_sequence
    and @runs_here == counts.here
    and @runs_nearby == counts.nearby
    and @successes == counts.successes
    and @failures == counts.failures
}
