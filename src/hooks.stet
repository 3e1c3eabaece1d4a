// The commands by which a shell's prompt hooks are set up and report. They work without the daemon.
import error
import io
import shlex
import system
import ./client
import ./command_line { FinishOptions, StartOptions }
import ./events { Command, Exit, Id }
import ./folders
import ./home { Home }
import ./input

const bash_source: [u8] = embed "hook.bash"
const bash_hook: List<u8> = without_comments(bash_source)

// Each new shell would otherwise spend time on reading them. The first line stays, as a title.
fn without_comments(script: [u8]) -> List<u8> {
  var kept = List<u8>()
  for line in script.trim_end().split('\n') {
    if kept.is_empty() or not line.trim_start().starts_with("#") {
      kept.extend(concat([line, "\n"]))
    }
  }

  kept
}

// Bash sets $_ to the path that it ran. Unlike this program's own path, that may be a link which
// outlasts an upgrade, or a wrapper.
pub fn print_bash_hook() {
  path = Env.get("_").map(given => copy Str(given)) else ""
  program = if path.ends_with("/histkeep") { shlex.quote(path) } else { "" }
  io.write_stdout(concat([system.raw_name_bytes("__histkeep_program={program}\n"), bash_hook]))
}

pub fn print_new_session() { Console.print("{Random.below(events.id_limit)}") }

// The text comes on standard input, since any user can see a process's arguments.
pub fn start(options: StartOptions) {
  // The input can take any time to come, so a command is marked with the `allow` from before that.
  claim before io.read_stdin(_) { client.last_allow returned _ }
  claim client.last_allow.calls.size <= 1
  claim before client.report(_, event) {
    event is :started(command) and client.last_allow returned command.last_allow
  }

  at = Clock.now()
  place = Home.open()
  last_allow = client.last_allow(place)
  text = input.read_text()
  if text.is_blank() { return }

  id = Id { session: options.session, number: options.number }
  folder =
    folders.current(options.folder?.text()) else fail error.other("it needs --folder or $PWD")
  client.report(place, :started(Command { id, at, folder, text, last_allow }))
}

pub fn finish(options: FinishOptions) {
  id = Id { session: options.session, number: options.number }
  client.report(Home.open(), :finished(Exit { id, status: options.status }))
}
