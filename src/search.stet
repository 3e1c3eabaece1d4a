// Finds earlier commands by the words in them. It only chooses among the texts that the ranking
// has put in order, so nothing that's asked for can change that order.
import ./events { Command, Session }
import ./history { History, Run }
import ./ranking { Query }

// `folder` and `session` say where the user is, which decides only the order.
pub data Search {
  words: List<Text> = [],
  folder: Text? = none,
  session: Session? = none,
  limit: Size,
}

// A text that was found, with its latest run that counts and how many of its runs do.
pub data Hit { latest: Run, runs: Size }

// `latest` is a position among the history's commands.
type Tally { latest: Size, runs: Size }

// Returns a hit for each of the best texts, best first.
pub fn find(history: History, search: Search) -> List<Hit> uses nothing {
  proved require history.is_sorted()

  tallies = tally_runs(history, search)
  var hits = List<Hit>()
  for text in ranking.suggest(history, search.order()) {
    if hits.size == search.limit { break }
    tally = tallies.get(text) else continue
    command = history.commands[tally.latest]
    latest = Run { command, status: history.statuses.get(command.id) }
    hits.push(Hit { latest, runs: tally.runs })
  }

  hits
}

// Asks the ranking for every text, since a prefix would change their points.
fn Search.order(self) -> Query {
  Query { prefix: "", folder: @folder, session: @session, limit: Size.largest() }
}

fn tally_runs(history: History, search: Search) -> Map<Str, Tally> {
  var tallies = Map<Str, Tally>()
  for position, command in history.commands {
    if not is_match(command.text, search.words) { continue }

    edit tally = tallies.get_or_insert(command.text, Tally { latest: position, runs: 0 })
    tally.latest = position
    tally.runs += 1
  }

  tallies
}

fn is_match(text: Str, words: [Text]) -> Bool {
  // Otherwise each search would find itself.
  if text.contains("histkeep search") { return false }

  // A word with a capital can't be in the lowered text, and any other is there if it's in the text.
  lowered = text.lower_ascii()
  words.all(word => lowered.contains(word) or text.contains(word))
}
