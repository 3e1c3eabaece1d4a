// Finds earlier commands by the words in them. It only chooses among the texts that the ranking
// has put in order, so nothing that's asked for can change that order.
part search_rules

import ./events { Command, Session }
import ./fingerprints
import ./folders
import ./history { History, Run }
import ./ranking { Outcome, Query }

// `folder` and `session` say where the user is, which decides only the order.
pub data Search {
  words: List<Text> = [],
  filters: Filters = Filters {},
  folder: Text? = none,
  session: Session? = none,
  limit: Size,
}

// A run counts only if it passes all of these that are given.
pub data Filters {
  within: Text? = none,  // a folder, as `folders.resolve` gives it
  outcome: Outcome? = none,
  since: Moment? = none,
  before: Moment? = none,
}

// A text that was found, with its latest run that counts and how many of its runs do.
pub data Hit { latest: Run, runs: Size }

// Returns a hit for each of the best texts, best first.
pub fn find(history: History, search: Search) -> List<Hit> uses nothing {
  proved require history.is_sorted()

  // Only commands that match are shown, each with its latest run that counts and the number that
  // do.
  claim every hit in result { matches(hit.text(), search.words) }
  claim every hit in result { is_accurate(history, search.filters, hit) }

  // None has been forgotten.
  claim every hit in result {
    not fingerprints.is_kept_out(hit.latest.command, history.fingerprints)
  }

  // None is shown twice.
  claim every i in 0..result.size {
    every j in 0..i { result[j].text() != result[i].text() }
  }

  // They come in the ranking's order.
  claim every i in 0..result.size {
    every j in 0..i {
      comes_before(history, search, result[j].text(), result[i].text())
    }
  }

  // A match is left out only if the limit is filled by better ones.
  claim result.size <= search.limit
  claim every position, command in history.commands {
    if is_wanted(history, search, position)
        and not any hit in result { hit.text() == command.text } {
      result.size == search.limit
        and every hit in result { comes_before(history, search, hit.text(), command.text) }
    }
  }

  ranked = ranking.rank_passed(
    history,
    search.order(),
    (command, outcome) => search.filters.pass(command, outcome),
  )
  var hits = List<Hit>()
  for at, passed in ranked {
    invariant hits.size <= search.limit
    invariant every hit in hits { matches(hit.text(), search.words) }
    invariant every hit in hits { is_accurate(history, search.filters, hit) }
    invariant every i in 0..hits.size {
      every j in 0..i {
        comes_before(history, search, hits[j].text(), hits[i].text())
      }
    }

    invariant every hit in hits {
      every k in at..ranked.size {
        comes_before(history, search, hit.text(), history.commands[ranked[k].latest].text)
      }
    }

    invariant every k in 0..at {
      text = history.commands[ranked[k].latest].text
      if matches(text, search.words) {
        any hit in hits { hit.text() == text }
      }
    }

    if hits.size == search.limit { break }
    command = history.commands[passed.latest]
    if not is_match(command.text, search.words) { continue }

    latest = Run { command, status: history.statuses.get(command.id) }
    hits.push(Hit { latest, runs: passed.runs })
  }

  hits
}

// Asks the ranking for every text, since a prefix would change their points.
fn Search.order(self) -> Query {
  Query { prefix: "", folder: @folder, session: @session, limit: Size.largest() }
}

fn Filters.pass(self, command: Command, outcome: Outcome) -> Bool {
  claim result == passes_all(self, command, outcome)

  if @outcome is some(wanted) and outcome != wanted { return false }
  if @since is some(since) and command.at < since { return false }
  if @before is some(before) and command.at >= before { return false }

  // Bash's $PWD keeps the two slashes of `cd //work`.
  within = @within else return true
  folder = folders.resolve(command.folder) else return false
  folder == within or ranking.is_inside(folder, within)
}

fn is_match(text: Str, words: [Text]) -> Bool {
  claim result == matches(text, words)

  // Otherwise each search would find itself.
  if text.contains("histkeep search") { return false }

  // A word with a capital can't be in the lowered text, and any other is there if it's in the text.
  lowered = text.lower_ascii()
  words.all(word => lowered.contains(word) or text.contains(word))
}

// Adding a word or a filter, or any other change to them, never reorders the texts that remain.
pub proof fn never_reorders(history: History, a: Search, b: Search) {
  require history.is_sorted(), a.folder == b.folder, a.session == b.session

  spec first = find(history, a)
  spec second = find(history, b)
  claim every i in 0..first.size {
    every j in 0..i {
      every k in 0..second.size {
        every l in 0..k {
          not (first[j].text() == second[k].text() and first[i].text() == second[l].text())
        }
      }
    }
  }
}
