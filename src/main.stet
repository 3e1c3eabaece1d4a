// The command line. `histkeep serve` is the daemon, and the other commands are its clients.
import cli
import error
import io
import printf
import system
import ./client
import ./daemon
import ./events { Command, Exit, Id, Number, Session }
import ./history { Run }
import ./home { Home }
import ./protocol { Listing, Reply, Request }

// Gathers the command history of every terminal, and suggests earlier commands.
type Action =
  | serve                  // run the daemon
  | list(ListOptions)      // print the latest commands
  | start(StartOptions)    // for a hook: report the command that's on standard input
  | finish(FinishOptions)  // for a hook: report a command's exit status

data ListOptions {
  session: Session?,  // only this terminal's
  limit: Size = 50,   // how many to print
}

data StartOptions {
  session: Session,     // the terminal
  number: Number,       // which of the terminal's commands it is, counting from 1
  folder: cli.AnyText,  // where it's run
}

data FinishOptions {
  session: Session,  // the terminal
  number: Number,    // the number that it was started with
  status: u8,        // its exit status
}

Action is cli.Cli

fn main() -> u8 {
  system.private_file_modes()
  action = cli.read<Action>("histkeep") catch e { return cli.report(e) }
  perform(action) catch e { return io.report(1, "histkeep: {e}") }
  0
}

fn perform(action: Action) {
  match action {
    :serve => daemon.serve(Home.open())
    :list(options) => list(options)
    :start(options) => start(options)
    :finish(options) => finish(options)
  }
}

fn list(options: ListOptions) {
  reply = ask(:list(Listing { session: options.session, limit: options.limit }))
  :runs(runs) = reply else fail refusal(reply)
  for run in runs { Console.print(describe_run(run)) }
}

// The text comes on standard input, since any user can see a process's arguments.
fn start(options: StartOptions) {
  at = Clock.now()
  text = read_text_input()
  if text.is_blank() { return }

  id = Id { session: options.session, number: options.number }
  client.report(Home.open(), :started(Command { id, at, folder: options.folder.text(), text }))
}

fn finish(options: FinishOptions) {
  id = Id { session: options.session, number: options.number }
  client.report(Home.open(), :finished(Exit { id, status: options.status }))
}

fn ask(request: Request) -> Reply { client.ask(Home.open(), request, forever) }

fn refusal(reply: Reply) -> error.Error {
  :failed(reason) = reply else return error.other("the daemon answered another question")
  error.other(system.unquoted_line(reason))
}

// Reads all of standard input, apart from one final newline.
fn read_text_input() -> Text {
  input = io.read_stdin()
  system.decode_file_name(input.strip_suffix("\n") else input)
}

fn describe_run(run: Run) -> Text {
  Command { id, at, folder, text } = run.command
  status = if run.status is some(code) { "{code}" } else { "-" }
  "{at}\t{id.session}\t{status}\t{printable(folder)}\t{printable(text)}"
}

// Keeps a text to one line, and stops it from controlling the terminal.
fn printable(text: Str) -> Text { printf.replace_control_chars(text) }
