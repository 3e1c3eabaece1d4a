// The command line. `histkeep serve` is the daemon, and the other commands are its clients.
import cli
import error
import io
import shlex
import system
import ./client
import ./daemon
import ./events { Command, Exit, Id, Number, Session }
import ./folders
import ./home { Home }
import ./input
import ./output
import ./protocol { Listing, Reply, Request }
import ./ranking { Query }
import ./search { Filters, Search }
import ./times

// These two check who is at the other end, and nothing else talks to anyone.
claim never uses network except [client.ask, daemon.serve]

const bash_hook: [u8] = embed "hook.bash"

// A key that asks for a suggestion or a search mustn't freeze the terminal for longer than this.
const key_patience = 3s

const word_separators = ascii_set(" \t\n")

// Gathers the command history of every terminal, and suggests earlier commands.
type Action =
  | serve  // run the daemon
  | suggest(prefix: cli.AnyText?, SuggestOptions)  // print earlier commands, best first
  | search(words: List<Text>, SearchOptions)  // print the commands that have all the words
  | list(ListOptions)  // print the latest commands
  | sessions  // print a line for each terminal
  | forget(TextOptions)  // erase the commands that contain a text, which it can ask for
  | allow(TextOptions)  // record a forgotten text again from now on, which it can ask for
  | bash_hook  // print the prompt hooks for bash
  | new_session  // for a hook: print a number for a new terminal
  | start(StartOptions)  // for a hook: report the command that's on standard input
  | finish(FinishOptions)  // for a hook: report a command's exit status
  | has  // for a hook: print yes or no, for whether the command on standard input is recorded

data SuggestOptions {
  folder: cli.AnyText?,  // where you are, if it isn't $PWD
  session: Session?,     // the terminal, whose last command counts
  limit: Size = 10,      // how many to print
  null: Bool,            // print their exact bytes, with a NUL after each
  stdin: Bool,           // with no PREFIX, read it from standard input, which others can't see
}

data SearchOptions {
  within: cli.AnyText?,  // only runs in a folder or below it
  worked: Bool,          // only runs that succeeded
  failed: Bool,          // only runs that failed
  // only runs that began at or after a time, as `list` prints it or as 90m, 12h or 7d ago
  since: Time?,
  before: Time?,         // only runs that began before a time
  folder: cli.AnyText?,  // where you are, if it isn't $PWD
  session: Session?,     // the terminal, whose last command counts
  limit: Size = 10,      // how many to print
  null: Bool,            // print only the commands' exact bytes, with a NUL after each
  stdin: Bool,           // add the words on standard input, which others can't see
} where not (worked and failed), "--worked and --failed can't both be given"

type Time = Text
  where times.parse(it, Moment.epoch()) is not none,
    "has to be a time such as 2027-06-04T08:00:00Z, 90m, 12h or 7d"

data ListOptions {
  session: Session?,  // only this terminal's
  limit: Size = 50,   // how many to print
}

data TextOptions {
  text: Text?,  // the text, after -- if it begins with a dash
  stdin: Bool,  // read it from standard input, which is the same as giving no TEXT
} where not (stdin and text is not none), "--stdin and a text can't both be given"

data StartOptions {
  session: Session,      // the terminal
  number: Number,        // which of the terminal's commands it is, counting from 1
  folder: cli.AnyText?,  // where it's run, if it isn't $PWD
}

data FinishOptions {
  session: Session,  // the terminal
  number: Number,    // the number that it was started with
  status: u8,        // its exit status
}

Action is cli.Cli
TextOptions is cli.Cli { text as "TEXT" }

SearchOptions is cli.Cli {
  within as "--in FOLDER", since as "--since TIME", before as "--before TIME"
}

fn main() -> u8 {
  system.private_file_modes()
  action = read_action() catch e { return cli.report(e) }
  perform(action) catch e { return io.report(1, "histkeep: {e}") }
  0
}

// By itself, cli would take `-` or `-3` for the text to forget, and `-hunter2` for a call for help.
fn read_action() -> Action {
  arguments = Env.args().map(argument => copy Str(argument))
  if arguments is ["forget" | "allow", ..] {
    for argument in arguments[..arguments.find("--") else arguments.size] {
      if argument.starts_with("-") and argument is not "--stdin" | "--help" | "-h" {
        fail cli.invalid("histkeep", "unknown option. A text that begins with - has to follow --")
      }
    }
  }

  cli.read<Action>("histkeep")
}

fn perform(action: Action) {
  // A bad setting is reported before any input is asked for, and even if that would be blank.
  if action is not :bash_hook | :new_session { _ = home.find_folder() }

  match action {
    :serve => daemon.serve(Home.open())
    :suggest(prefix, options) => suggest(prefix?.text(), options)
    :search(words, options) => search_for(words, options)
    :list(options) => list(options)
    :sessions => sessions()
    :forget(options) => forget(options)
    :allow(options) => allow(options)
    :bash_hook => print_bash_hook()
    :new_session => Console.print("{Random.below(events.id_limit)}")
    :start(options) => start(options)
    :finish(options) => finish(options)
    :has => has()
  }
}

// Bash sets $_ to the path that it ran. Unlike this program's own path, that may be a link which
// outlasts an upgrade, or a wrapper.
fn print_bash_hook() {
  path = Env.get("_").map(given => copy Str(given)) else ""
  program = if path.ends_with("/histkeep") { shlex.quote(path) } else { "" }
  io.write_stdout(concat([system.raw_name_bytes("__histkeep_program={program}\n"), bash_hook]))
}

fn suggest(given_prefix: Str?, options: SuggestOptions) {
  prefix: Text = given_prefix else if options.stdin { input.read_text() } else { "" }
  folder = folders.current(options.folder?.text())
  query = Query { prefix, folder, session: options.session, limit: options.limit }
  reply = ask(:suggest(query), key_patience)
  :suggestions(texts) = reply else fail refusal(reply)
  output.print_suggestions(texts, options.null)
}

fn search_for(given_words: [Text], options: SearchOptions) {
  filters = filters_of(options)
  var words = Set.of(given_words)
  if options.stdin {
    for word in input.read_text().split_in(word_separators) { words.add(word) }
  }

  wanted = Search {
    words: words.keys(),
    filters,
    folder: folders.current(options.folder?.text()),
    session: options.session,
    limit: options.limit,
  }

  reply = ask(:search(wanted), key_patience)
  :hits(hits) = reply else fail refusal(reply)
  output.print_hits(hits, options.null)
}

fn filters_of(options: SearchOptions) -> Filters {
  now = Clock.now()
  Filters {
    within: if options.within is some(path) {
      folders.absolute(path.text(), options.folder?.text())
        else fail error.other("a relative --in needs an absolute --folder or $PWD")
    } else {
      none
    },
    outcome: if options.worked { :worked } else if options.failed { :failed } else { none },
    since: options.since.map(text => moment_of(text, now)),
    before: options.before.map(text => moment_of(text, now)),
  }
}

fn moment_of(text: Time, now: Moment) -> Moment {
  times.parse(text, now) else panic("the command line was checked")
}

fn list(options: ListOptions) {
  reply = ask(:list(Listing { session: options.session, limit: options.limit }))
  :runs(runs) = reply else fail refusal(reply)
  output.print_runs(runs)
}

fn sessions() {
  reply = ask(:sessions)
  :sessions(summaries) = reply else fail refusal(reply)
  output.print_sessions(summaries)
}

fn forget(options: TextOptions) {
  reply = ask(:forget(input.secret(options.text, "forget", "nothing was forgotten")))
  :forgot(count) = reply else fail refusal(reply)
  Console.print(
    "Forgot {count.with_noun("command", "commands")}. That text won't be recorded again."
  )
}

fn allow(options: TextOptions) {
  reply = ask(:allow(input.secret(options.text, "allow", "nothing was allowed")))
  if reply is not :allowed { fail refusal(reply) }
  Console.print("That text will be recorded from now on.")
}

// The text comes on standard input, since any user can see a process's arguments.
fn start(options: StartOptions) {
  // The input can take any time to come, so a command is marked with the `allow` from before that.
  claim before io.read_stdin(_) { client.last_allow returned _ }
  claim client.last_allow.calls.size <= 1
  claim before client.report(_, event) {
    event is :started(command) and client.last_allow returned command.last_allow
  }

  at = Clock.now()
  place = Home.open()
  last_allow = client.last_allow(place)
  text = input.read_text()
  if text.is_blank() { return }

  id = Id { session: options.session, number: options.number }
  folder =
    folders.current(options.folder?.text()) else fail error.other("it needs --folder or $PWD")
  client.report(place, :started(Command { id, at, folder, text, last_allow }))
}

fn finish(options: FinishOptions) {
  id = Id { session: options.session, number: options.number }
  client.report(Home.open(), :finished(Exit { id, status: options.status }))
}

fn has() {
  reply = ask(:has(input.read_text()), key_patience)
  :has(is_recorded) = reply else fail refusal(reply)
  Console.print(if is_recorded { "yes" } else { "no" })
}

fn ask(request: Request, patience: Duration = forever) -> Reply {
  client.ask(Home.open(), request, patience)
}

fn refusal(reply: Reply) -> error.Error {
  :failed(reason) = reply else return error.other("the daemon answered another question")
  error.other(system.unquoted_line(reason))
}
