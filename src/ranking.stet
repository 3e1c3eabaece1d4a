// Ranks the earlier commands that begin with what has been typed. It uses no clock and no floats,
// so the answer depends on nothing but the history and the query.
part ranking_rules

import ./events { Command, Id, Session }
import ./history { History }

pub data Query { prefix: Text, folder: Text?, session: Session?, limit: Size }

// A text's runs that passed a search's filters: how many did, and the latest one's position in the
// history. Only a search needs this, but it's counted here so that the history is read just once.
pub data Passed { runs: Size = 0, latest: Size = 0 }

pub type Outcome = worked | failed | unknown
type Closeness = same | nearby | elsewhere

// What the history says about one text.
type Tally {
  text: Str,
  age: Size = 0,  // how many commands have been run since it last was
  runs_here: Size = 0,
  runs_nearby: Size = 0,
  runs_in_sequence: Size = 0,  // how often it came straight after the terminal's last command
  successes: Size = 0,
  failures: Size = 0,
  passed: Passed = Passed {},  // This is for a search, and earns no points.
}

spec fn Tally.counts(self) -> Counts {
  Counts {
    in_sequence: @runs_in_sequence,
    here: @runs_here,
    nearby: @runs_nearby,
    successes: @successes,
    failures: @failures,
  }
}

spec fn Tally.standing(self, all_in_sequence: Int) -> Standing {
  require all_in_sequence >= 0

  Standing {
    has_only_failed: @has_only_failed(),
    points: points_for(@counts(), @age, all_in_sequence),
    age: @age,
  }
}

// Returns the best texts, best first.
pub fn suggest(history: History, query: Query) -> List<Text> uses nothing {
  proved require history.is_sorted()

  // Only commands that were run are offered, and only if they begin with what's been typed.
  claim every text in result {
    text.starts_with(query.prefix) and history.commands.any(command => command.text == text)
  }

  // None is offered twice.
  claim every i in 0..result.size {
    every j in 0..i { result[j] != result[i] }
  }

  // None is left out while there's room for it.
  claim result.size <= query.limit
  claim result.size == query.limit or every command in history.commands {
    if command.text.starts_with(query.prefix) { result.has(command.text) }
  }

  // They come in README.md's order, and any text that the limit cuts off would come after them all.
  claim every i in 0..result.size {
    every j in 0..i { comes_before(history, query, result[j], result[i]) }
  }

  claim every command in history.commands {
    if command.text.starts_with(query.prefix) and not result.has(command.text) {
      every text in result { comes_before(history, query, text, command.text) }
    }
  }

  // Only a search counts the runs that pass a filter, so this filter passes none.
  tallies = rank(history.commands, outcomes_in(history), query, passes: (_, _) => false)
  texts = tallies.first_items(query.limit).map(tally => copy tally.text)

  // Each tally is shown, or else comes after all that are.
  prove every i in texts.size..tallies.size {
    every j in 0..texts.size { comes_before(history, query, texts[j], tallies[i].text) }
  }

  // A command that was cut off has one of the later tallies.
  prove every command in history.commands {
    if command.text.starts_with(query.prefix) and not texts.has(command.text) {
      any i in texts.size..tallies.size { tallies[i].text == command.text }
    }
  }

  texts
}

// Returns the runs of each text that pass a filter, in the order that `suggest` gives the texts. It
// leaves out those that have none, and ignores the limit. The filter shares the ranking's pass over
// the history, since grouping the runs by their texts is most of the work.
pub fn rank_passed(
  history: History,
  query: Query,
  passes: pure fn(Command, Outcome) -> Bool,
) -> List<Passed> {
  proved require history.is_sorted()

  // Each one describes the runs of one text.
  claim every passed in result {
    passed.runs > 0
      and passed.latest < history.commands.size
      and passed.is_of(
        history.commands,
        outcomes_of(history),
        passes,
        history.commands[passed.latest].text,
        history.commands.size,
      )
  }

  // No text that has a run that passes is left out.
  claim every position, command in history.commands {
    if command.text.starts_with(query.prefix) and passes(command, outcomes_of(history)[position]) {
      any passed in result { history.commands[passed.latest].text == command.text }
    }
  }

  // They come in README.md's order, whatever the filter is.
  claim every i in 0..result.size {
    every j in 0..i {
      comes_before(
        history,
        query,
        history.commands[result[j].latest].text,
        history.commands[result[i].latest].text,
      )
    }
  }

  var tallies = rank(history.commands, outcomes_in(history), query, passes)

  // The result has no texts, so the claims find each one by its latest run.
  prove every tally in tallies {
    if tally.passed.runs > 0 { history.commands[tally.passed.latest].text == tally.text }
  }

  // A run that passes has a tally that's about to be kept, so its text isn't left out.
  prove every position, command in history.commands {
    if command.text.starts_with(query.prefix) and passes(command, outcomes_of(history)[position]) {
      any tally in tallies { tally.text == command.text and tally.passed.runs > 0 }
    }
  }

  tallies.retain(tally => tally.passed.runs > 0)

  // Dropping some tallies leaves the rest in order.
  prove every i in 0..tallies.size {
    every j in 0..i {
      comes_before(history, query, tallies[j].text, tallies[i].text)
    }
  }

  tallies.map(tally => tally.passed)
}

fn outcomes_in(history: History) -> List<Outcome> {
  claim result == outcomes_of(history)

  history.commands.map(command => outcome(history.statuses.get(command.id)))
}

// Returns a tally of each text that begins with the prefix, best first.
fn rank(
  commands: [Command],
  outcomes: [Outcome],
  query: Query,
  passes: pure fn(Command, Outcome) -> Bool,
) -> List<Tally> {
  proved require outcomes.size == commands.size

  claim every i in 0..result.size {
    every j in 0..i {
      standing_of(commands, outcomes, query, result[j].text)
        .beats(standing_of(commands, outcomes, query, result[i].text))
    }
  }

  var tallies = tally_matches(commands, outcomes, query, passes)
  all_in_sequence = tallies.sum(tally => tally.runs_in_sequence)

  // The sort goes by the tallies, and the claim by the rules, so the two have to agree.
  prove every tally in tallies {
    tally.standing(all_in_sequence) == standing_of(commands, outcomes, query, tally.text)
  }

  sort_best_first(edit tallies, all_in_sequence)
  tallies
}

fn sort_best_first(edit tallies: List<Tally>, all_in_sequence: Size) {
  // No two texts have the same age, so there are no ties.
  proved require every i in 0..tallies.size {
    every j in 0..i { tallies[j].age != tallies[i].age }
  }

  claim is_permutation(tallies, old tallies)
  claim every i in 0..tallies.size {
    every j in 0..i {
      tallies[j].standing(all_in_sequence).beats(tallies[i].standing(all_in_sequence))
    }
  }

  tallies.sort_by(tally => (tally.has_only_failed(), -tally.points(all_in_sequence), tally.age))

  // There are still no ties, so each tally beats the next, and doesn't only equal it.
  prove every i in 0..tallies.size {
    every j in 0..i { tallies[j].age != tallies[i].age }
  }

  // The sort's key begins with a Bool, whose order has to be spelled out to match `beats`.
  prove every i in 0..tallies.size {
    every j in 0..i { tallies[j].has_only_failed() <= tallies[i].has_only_failed() }
  }
}

// Goes through the history once, and adds each run that begins with the prefix to its text's tally.
fn tally_matches(
  commands: [Command],
  outcomes: [Outcome],
  query: Query,
  passes: pure fn(Command, Outcome) -> Bool,
) -> List<Tally> {
  proved require outcomes.size == commands.size

  // There's one tally for each text that matches, and no other.
  claim every tally in result {
    tally.text.starts_with(query.prefix) and commands.any(command => command.text == tally.text)
  }

  claim every command in commands {
    if command.text.starts_with(query.prefix) { result.any(tally => tally.text == command.text) }
  }

  claim every i in 0..result.size {
    every j in 0..i { result[j].text != result[i].text }
  }

  // Each has the age and the counts that the rules give.
  claim every tally in result { tally.age == age_of(commands, tally.text) }
  claim every tally in result {
    tally.counts() == counts_of(commands, outcomes, query, tally.text, commands.size)
  }

  claim result.sum(tally => tally.runs_in_sequence)
    == matches_in_sequence(commands, query, commands.size)

  // Each has the runs that a search asked for.
  claim every tally in result {
    tally.passed.is_of(commands, outcomes, passes, tally.text, commands.size)
  }

  precedents = runs_of_last_command(commands, query.session)
  var tallies = Map<Str, Tally>()
  for position, command in commands {
    // Each invariant is one of the claims, for the commands before `position`.
    // Only matching texts have tallies, and each is under its own text, so none comes twice.
    invariant every text, tally in tallies {
      tally.text == text
        and text.starts_with(query.prefix)
        and commands.any(other => other.text == text)
    }

    // No matching text has been missed.
    invariant every other in commands[..position] {
      if other.text.starts_with(query.prefix) { tallies.has(other.text) }
    }

    // An age already counts the commands that are still to come.
    invariant every text, tally in tallies {
      tally.age == age_of(commands[..position], text) + commands.size - position
    }

    // The counts are right so far.
    invariant every text, tally in tallies {
      tally.counts() == counts_of(commands, outcomes, query, text, position)
    }

    // So is their total in sequence, which the points are divided by.
    invariant tallies.values().sum(tally => tally.runs_in_sequence)
      == matches_in_sequence(commands, query, position)

    // So are the runs that passed the filter.
    invariant every text, tally in tallies {
      tally.passed.is_of(commands, outcomes, passes, text, position)
    }

    // The rules count afresh for each position, so these three steps say what one more command
    // changes. It changes nothing for any other text, either in what passed or in its counts.
    prove every text, tally in tallies {
      if text != command.text {
        tally.passed.is_of(commands, outcomes, passes, text, position + 1)
      }
    }

    prove every text, tally in tallies {
      if text != command.text {
        tally.counts() == counts_of(commands, outcomes, query, text, position + 1)
      }
    }

    // It adds one to the total just if it matches and is in sequence.
    prove matches_in_sequence(commands, query, position + 1)
      == matches_in_sequence(commands, query, position)
        + if command.text.starts_with(query.prefix)
            and precedents.has((command.id.session, command.id.number - 1)) {
              1
            } else {
              0
            }

    // The loop's work begins here, by finding the command's tally.
    if not command.text.starts_with(query.prefix) { continue }
    edit tally = tallies.get_or_insert(command.text, Tally { text: command.text })

    // The invariants don't cover a new tally, which is right because its text has had no run.
    prove tally.counts() == counts_of(commands, outcomes, query, command.text, position)
    prove tally.passed.is_of(commands, outcomes, passes, command.text, position)

    // The rest of the work adds this run to it.
    tally.age = commands.size - 1 - position
    is_next = precedents.has((command.id.session, command.id.number - 1))
    tally.count_run(is_next, closeness(command.folder, query.folder), outcomes[position])
    if passes(command, outcomes[position]) {
      tally.passed = Passed { runs: tally.passed.runs + 1, latest: position }
    }

    // This tally has caught up with the others, which restores the invariants.
    prove tally.counts() == counts_of(commands, outcomes, query, command.text, position + 1)
    prove tally.passed.is_of(commands, outcomes, passes, command.text, position + 1)
  }

  tallies.values()
}

fn Tally.count_run(edit self, is_next: Bool, place: Closeness, ending: Outcome) {
  claim @runs_in_sequence == old @runs_in_sequence + if is_next { 1 } else { 0 }
  claim @runs_here == old @runs_here + if place is :same { 1 } else { 0 }
  claim @runs_nearby == old @runs_nearby + if place is :nearby { 1 } else { 0 }
  claim @successes == old @successes + if ending is :worked { 1 } else { 0 }
  claim @failures == old @failures + if ending is :failed { 1 } else { 0 }

  if is_next { @runs_in_sequence += 1 }

  match place {
    :same => @runs_here += 1
    :nearby => @runs_nearby += 1
    :elsewhere => {}
  }

  match ending {
    :worked => @successes += 1
    :failed => @failures += 1
    :unknown => {}
  }
}

// Returns the session and number of each run, in any terminal, of this terminal's last command.
// A terminal's order comes from its numbers, which stay right when the clock is changed.
fn runs_of_last_command(commands: [Command], session: Session?) -> Set<(Int, Int)> {
  claim every run in commands {
    result.has((run.id.session, run.id.number - 1)) == is_in_sequence(commands, session, run)
  }

  var last: read Command? = none
  for position, command in commands {
    // No command of this terminal's so far has a higher number than `last`.
    invariant every other in commands[..position] {
      if session == other.id.session { other.id.number <= (last?.id.number else 0) }
    }

    if session == command.id.session and command.id.number > (last?.id.number else 0) {
      last = command
    }
  }

  // The claim speaks of the rules' last command, which is the one that was just found.
  prove last == last_command(commands, session)

  var runs = Set<(Int, Int)>()
  previous = last else return runs
  for position, command in commands {
    // The set has only runs of that command's text.
    invariant every key in runs {
      any other in commands {
        other.text == previous.text and other.id.session == key.0 and other.id.number == key.1
      }
    }

    // It has each of them so far.
    invariant every other in commands[..position] {
      if other.text == previous.text { runs.has((other.id.session, other.id.number)) }
    }

    if command.text == previous.text { runs.add((command.id.session, command.id.number)) }
  }

  runs
}

fn closeness(folder: Str, asked: Str?) -> Closeness {
  claim (result is :same) == (asked == folder)
  claim (result is :nearby) == is_nearby(folder, asked)

  here = asked else return :elsewhere
  if folder == here { return :same }
  if is_inside(folder, here) or is_inside(here, folder) { :nearby } else { :elsewhere }
}

pub fn is_inside(inner: Str, outer: Str) -> Bool {
  claim inner == outer or result == is_below(inner, outer)

  inner.strip_prefix(outer) is some(rest) and (rest.starts_with("/") or outer == "/")
}

table outcome(status: u8?) -> Outcome {
  none              => :unknown
  0                 => :worked
  // Ctrl-C, a closed pager and Ctrl-Z are how people leave a command, and say nothing against it.
  130 or 141 or 148 => :unknown
  else              => :failed
}

// These are mostly typing mistakes, so they come after everything else.
fn Tally.has_only_failed(self) -> Bool { @failures > 0 and @successes == 0 }

// Each part has a ceiling, so that a command that's run all day can't drown out the others.
fn Tally.points(self, all_in_sequence: Size) -> Int {
  claim result == points_for(@counts(), @age, all_in_sequence)

  sequence = 600 * @runs_in_sequence / (all_in_sequence + 1)
  nearby = if @runs_nearby > 0 { 75 } else { 0 }
  location = max(300 * @runs_here / (@runs_here + 1), nearby)
  recency = 200 * 50 / (50 + @age)
  success = 200 * (@successes + 1) / (@successes + @failures + 2)
  sequence + location + recency + success
}

// The ranking depends only on which commands and statuses there are, and not on how they arrived.
pub proof fn same_history_same_ranking(a: History, b: History, query: Query) {
  require a.is_sorted(), b.is_sorted()
  require every command: Command { a.commands.has(command) == b.commands.has(command) }
  require a.statuses == b.statuses

  claim suggest(a, query) == suggest(b, query)

  history.same_commands_same_order(a, b)
}
