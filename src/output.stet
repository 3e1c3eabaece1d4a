// Prints the daemon's answers. A line's fields have tabs between them.
import io
import printf
import system
import ./events { Command }
import ./history { Run, SessionSummary }
import ./search { Hit }

pub fn print_suggestions(texts: [Text], null: Bool) {
  print_commands(texts, null, text => text, text => printable(text))
}

pub fn print_hits(hits: [Hit], null: Bool) {
  print_commands(hits, null, hit => hit.latest.command.text, hit => describe_hit(hit))
}

pub fn print_runs(runs: [Run]) {
  for run in runs {
    Console.print("{run_details(run)}\t{printable(run.command.text)}")
  }
}

pub fn print_sessions(summaries: [SessionSummary]) {
  for SessionSummary { session, commands, first, last, folder } in summaries {
    Console.print("{session}\t{commands}\t{first}\t{last}\t{printable(folder)}")
  }
}

// Prints a line for each item, or for --null, just its command's exact bytes and a NUL.
fn print_commands<T>(items: [T], null: Bool, command_of: fn(T) -> Str, line_for: fn(T) -> Text) {
  io.with_stdout(
    add => for item in items {
      if null {
        add(system.raw_name_bytes("{command_of(item)}\0"))
      } else {
        add("{line_for(item)}\n")
      }
    }
  )
}

fn describe_hit(hit: Hit) -> Text {
  "{run_details(hit.latest)}\t{hit.runs}\t{printable(hit.latest.command.text)}"
}

fn run_details(run: Run) -> Text {
  Command { id, at, folder, .. } = run.command
  status = if run.status is some(code) { "{code}" } else { "-" }
  "{at}\t{id.session}\t{status}\t{printable(folder)}"
}

// Keeps a text to one line, and stops it from controlling the terminal.
fn printable(text: Str) -> Text { printf.replace_control_chars(text) }
