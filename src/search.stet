// Finds earlier commands by the words in them. It only chooses among the texts that the ranking
// has put in order, so nothing that's asked for can change that order.
import ./events { Command, Session }
import ./folders
import ./history { History, Run }
import ./ranking { Outcome, Query }

// `folder` and `session` say where the user is, which decides only the order.
pub data Search {
  words: List<Text> = [],
  filters: Filters = Filters {},
  folder: Text? = none,
  session: Session? = none,
  limit: Size,
}

// A run counts only if it passes all of these that are given.
pub data Filters {
  within: Text? = none,  // a folder, as `folders.resolve` gives it
  outcome: Outcome? = none,
  since: Moment? = none,
  before: Moment? = none,
}

// A text that was found, with its latest run that counts and how many of its runs do.
pub data Hit { latest: Run, runs: Size }

// Returns a hit for each of the best texts, best first.
pub fn find(history: History, search: Search) -> List<Hit> uses nothing {
  proved require history.is_sorted()

  ranked = ranking.rank_passed(
    history,
    search.order(),
    (command, outcome) => search.filters.pass(command, outcome),
  )
  var hits = List<Hit>()
  for passed in ranked {
    if hits.size == search.limit { break }
    command = history.commands[passed.latest]
    if not is_match(command.text, search.words) { continue }

    latest = Run { command, status: history.statuses.get(command.id) }
    hits.push(Hit { latest, runs: passed.runs })
  }

  hits
}

// Asks the ranking for every text, since a prefix would change their points.
fn Search.order(self) -> Query {
  Query { prefix: "", folder: @folder, session: @session, limit: Size.largest() }
}

fn Filters.pass(self, command: Command, outcome: Outcome) -> Bool {
  if @outcome is some(wanted) and outcome != wanted { return false }
  if @since is some(since) and command.at < since { return false }
  if @before is some(before) and command.at >= before { return false }

  // Bash's $PWD keeps the two slashes of `cd //work`.
  within = @within else return true
  folder = folders.resolve(command.folder) else return false
  folder == within or ranking.is_inside(folder, within)
}

fn is_match(text: Str, words: [Text]) -> Bool {
  // Otherwise each search would find itself.
  if text.contains("histkeep search") { return false }

  // A word with a capital can't be in the lowered text, and any other is there if it's in the text.
  lowered = text.lower_ascii()
  words.all(word => lowered.contains(word) or text.contains(word))
}
