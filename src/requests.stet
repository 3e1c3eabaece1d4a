// The commands that need the daemon. Each sends it one request, and prints the reply.
import error
import system
import ./client
import ./command_line { ListOptions, SearchOptions, SuggestOptions, TextOptions, Time }
import ./folders
import ./home { Home }
import ./input
import ./output
import ./protocol { Listing, Reply, Request }
import ./ranking { Query }
import ./search { Filters, Search }
import ./times

// A key that asks for a suggestion or a search mustn't freeze the terminal for longer than this.
const key_patience = 3s

const word_separators = ascii_set(" \t\n")

pub fn suggest(given_prefix: Str?, options: SuggestOptions) {
  prefix: Text = given_prefix else if options.stdin { input.read_text() } else { "" }
  folder = folders.current(options.folder?.text())
  query = Query { prefix, folder, session: options.session, limit: options.limit }
  reply = ask(:suggest(query), key_patience)
  :suggestions(texts) = reply else fail refusal(reply)
  output.print_suggestions(texts, options.null)
}

pub fn search_for(given_words: [Text], options: SearchOptions) {
  filters = filters_of(options)
  var words = Set.of(given_words)
  if options.stdin {
    for word in input.read_text().split_in(word_separators) { words.add(word) }
  }

  wanted = Search {
    words: words.keys(),
    filters,
    folder: folders.current(options.folder?.text()),
    session: options.session,
    limit: options.limit,
  }

  reply = ask(:search(wanted), key_patience)
  :hits(hits) = reply else fail refusal(reply)
  output.print_hits(hits, options.null)
}

fn filters_of(options: SearchOptions) -> Filters {
  now = Clock.now()
  Filters {
    within: if options.within is some(path) {
      folders.absolute(path.text(), options.folder?.text())
        else fail error.other("a relative --in needs an absolute --folder or $PWD")
    } else {
      none
    },
    outcome: if options.worked { :worked } else if options.failed { :failed } else { none },
    since: options.since.map(text => moment_of(text, now)),
    before: options.before.map(text => moment_of(text, now)),
  }
}

fn moment_of(text: Time, now: Moment) -> Moment {
  times.parse(text, now) else panic("the command line was checked")
}

pub fn list(options: ListOptions) {
  reply = ask(:list(Listing { session: options.session, limit: options.limit }))
  :runs(runs) = reply else fail refusal(reply)
  output.print_runs(runs)
}

pub fn sessions() {
  reply = ask(:sessions)
  :sessions(summaries) = reply else fail refusal(reply)
  output.print_sessions(summaries)
}

pub fn forget(options: TextOptions) {
  reply = ask(:forget(input.secret(options.text, "forget", "nothing was forgotten")))
  :forgot(count) = reply else fail refusal(reply)
  Console.print(
    "Forgot {count.with_noun("command", "commands")}. That text won't be recorded again."
  )
}

pub fn allow(options: TextOptions) {
  reply = ask(:allow(input.secret(options.text, "allow", "nothing was allowed")))
  if reply is not :allowed { fail refusal(reply) }
  Console.print("That text will be recorded from now on.")
}

pub fn has() {
  reply = ask(:has(input.read_text()), key_patience)
  :has(is_recorded) = reply else fail refusal(reply)
  Console.print(if is_recorded { "yes" } else { "no" })
}

fn ask(request: Request, patience: Duration = forever) -> Reply {
  client.ask(Home.open(), request, patience)
}

fn refusal(reply: Reply) -> error.Error {
  :failed(reason) = reply else return error.other("the daemon answered another question")
  error.other(system.unquoted_line(reason))
}
