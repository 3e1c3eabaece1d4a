// The commands and their options. The comments on these types are what --help prints.
import cli
import ./events { Number, Session }
import ./times

// Gathers the command history of every terminal, and suggests earlier commands.
pub type Action =
  | serve  // run the daemon
  | suggest(prefix: cli.AnyText?, SuggestOptions)  // print earlier commands, best first
  | search(words: List<Text>, SearchOptions)  // print the commands that have all the words
  | list(ListOptions)  // print the latest commands
  | sessions  // print a line for each terminal
  | forget(TextOptions)  // erase the commands that contain a text, which it can ask for
  | allow(TextOptions)  // record a forgotten text again from now on, which it can ask for
  | bash_hook  // print the prompt hooks for bash
  | new_session  // for a hook: print a number for a new terminal
  | start(StartOptions)  // for a hook: report the command that's on standard input
  | finish(FinishOptions)  // for a hook: report a command's exit status
  | has  // for a hook: print yes or no, for whether the command on standard input is recorded

pub data SuggestOptions {
  folder: cli.AnyText?,  // where you are, if it isn't $PWD
  session: Session?,     // the terminal, whose last command counts
  limit: Size = 10,      // how many to print
  null: Bool,            // print their exact bytes, with a NUL after each
  stdin: Bool,           // with no PREFIX, read it from standard input, which others can't see
}

pub data SearchOptions {
  within: cli.AnyText?,  // only runs in a folder or below it
  worked: Bool,          // only runs that succeeded
  failed: Bool,          // only runs that failed
  // only runs that began at or after a time, as `list` prints it or as 90m, 12h or 7d ago
  since: Time?,
  before: Time?,         // only runs that began before a time
  folder: cli.AnyText?,  // where you are, if it isn't $PWD
  session: Session?,     // the terminal, whose last command counts
  limit: Size = 10,      // how many to print
  null: Bool,            // print only the commands' exact bytes, with a NUL after each
  stdin: Bool,           // add the words on standard input, which others can't see
} where not (worked and failed), "--worked and --failed can't both be given"

pub type Time = Text
  where times.parse(it, Moment.epoch()) is not none,
    "has to be a time such as 2027-06-04T08:00:00Z, 90m, 12h or 7d"

pub data ListOptions {
  session: Session?,  // only this terminal's
  limit: Size = 50,   // how many to print
}

pub data TextOptions {
  text: Text?,  // the text, after -- if it begins with a dash
  stdin: Bool,  // read it from standard input, which is the same as giving no TEXT
} where not (stdin and text is not none), "--stdin and a text can't both be given"

pub data StartOptions {
  session: Session,      // the terminal
  number: Number,        // which of the terminal's commands it is, counting from 1
  folder: cli.AnyText?,  // where it's run, if it isn't $PWD
}

pub data FinishOptions {
  session: Session,  // the terminal
  number: Number,    // the number that it was started with
  status: u8,        // its exit status
}

pub Action is cli.Cli
pub TextOptions is cli.Cli { text as "TEXT" }

pub SearchOptions is cli.Cli {
  within as "--in FOLDER", since as "--since TIME", before as "--before TIME"
}

// By itself, cli would take `-` or `-3` for the text to forget, and `-hunter2` for a call for help.
pub fn read() -> Action {
  arguments = Env.args().map(argument => copy Str(argument))
  if arguments is ["forget" | "allow", ..] {
    for argument in arguments[..arguments.find("--") else arguments.size] {
      if argument.starts_with("-") and argument is not "--stdin" | "--help" | "-h" {
        fail cli.invalid("histkeep", "unknown option. A text that begins with - has to follow --")
      }
    }
  }

  cli.read<Action>("histkeep")
}
