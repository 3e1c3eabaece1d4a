// A search as README.md words it, for the claims in search.stet. It's never run, and it mustn't
// call the code that it judges, or one slip would change both.
part of search

spec fn has_word(text: [u8], word: [u8]) -> Bool {
  if any byte in word { 'A' <= byte <= 'Z' } {
    text.contains(word)
  } else {
    text.lower_ascii().contains(word)
  }
}

spec fn matches(text: Str, words: [Text]) -> Bool {
  not text.contains("histkeep search") and every word in words { has_word(text, word) }
}

// How a folder's name is worked out is only tested.
spec fn ran_within(command: Command, within: Str) -> Bool {
  folders.resolve(command.folder) is some(folder)
    and (folder == within or ranking.is_below(folder, within))
}

spec fn passes_all(filters: Filters, command: Command, outcome: Outcome) -> Bool {
  (filters.within is not some(within) or ran_within(command, within))
    and (filters.outcome is none or filters.outcome == outcome)
    and (filters.since is not some(since) or command.at >= since)
    and (filters.before is not some(before) or command.at < before)
}

// Says whether the run at a position in the history is one of `text`, and counts.
spec fn counts_for(history: History, filters: Filters, text: Str, position: Int) -> Bool {
  require 0 <= position < history.commands.size

  command = history.commands[position]
  command.text == text and passes_all(filters, command, ranking.outcomes_of(history)[position])
}

// Says whether the run at a position earns its text a line, if there's room.
spec fn is_wanted(history: History, search: Search, position: Int) -> Bool {
  require 0 <= position < history.commands.size

  text = history.commands[position].text
  matches(text, search.words) and counts_for(history, search.filters, text, position)
}

// Says whether a hit has its text's latest run that counts, and the number that do.
spec fn is_accurate(history: History, filters: Filters, hit: Hit) -> Bool {
  size = history.commands.size
  hit.runs == range_list(0, size).count(i => counts_for(history, filters, hit.text(), i))
    and hit.latest.status == history.statuses.get(hit.latest.command.id)
    and any last in 0..size {
      history.commands[last] == hit.latest.command
        and counts_for(history, filters, hit.text(), last)
        and every later in last + 1..size { not counts_for(history, filters, hit.text(), later) }
    }
}

spec fn Hit.text(self) -> Str { @latest.command.text }

// This is the order of `suggest` with no prefix, in which the limit plays no part.
spec fn comes_before(history: History, search: Search, first: Str, second: Str) -> Bool {
  query = Query {
    prefix: "",
    folder: search.folder,
    session: search.session,
    limit: Size.largest(),
  }

  ranking.comes_before(history, query, first, second)
}
