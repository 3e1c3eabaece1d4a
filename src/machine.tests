// Steps for the tests that run the real main on a simulated machine.
import shlex
import sim
import server/scenarios {
  CommandResult, main_host, read_file, run_command, start, start_command, wait,
}
import ./main

// Programs run in /here, so a test can name the files as keep/journal and so on.
pub fn with_machine(scene: fn()) {
  scenarios.run(main.main, autostart: false, settings: ["HISTKEEP_DIR=/here/keep"], scene)
}

pub fn with_daemon(scene: fn()) {
  with_machine(() => {
    start_daemon()
    scene()
  })
}

// This first ends every process on the machine, and not just a daemon.
pub fn start_daemon() { start(["serve"]) }

// Starts a daemon beside the hooks that are running, and gives it time to listen.
pub fn start_daemon_beside_hooks() {
  _ = start_command("serve")
  wait(2s)
}

pub fn report_start(session: Int, number: Int, folder: Str, text: [u8]) -> CommandResult {
  run_command("start --session {session} --number {number} --folder {shlex.quote(folder)}", text)
}

pub fn report_finish(session: Int, number: Int, status: Int) -> CommandResult {
  run_command("finish --session {session} --number {number} --status {status}")
}

// Reports a command as a prompt hook would.
pub fn enter(session: Int, number: Int, folder: Str, text: [u8], status: Int = 0) {
  expect report_start(session, number, folder, text) == CommandResult {}
  expect report_finish(session, number, status) == CommandResult {}
  wait(1s)
}

// Returns the lines that a command prints, and expects it to succeed.
pub fn output_of(arguments: Str) -> List<Text> {
  result = run_command(arguments)
  expect result.exit_code == 0 and result.stderr == ""
  result.stdout.lines().map(line => copy line)
}

// Returns the history as lines such as "7 0 /app make", without their times.
pub fn listed(options: Str = "") -> List<Text> {
  output_of("list {options}").map(line => line.split('\t').list()[1..].join(" "))
}

// Forgets a text, and expects that to succeed. `erased` is the count that it has to print, as in
// "2 commands".
pub fn forget(text: Str, erased: Str? = none) {
  result = run_command("forget", text)
  expect result.exit_code == 0 and result.stderr == ""
  if erased is some(count) {
    expect result.stdout == "Forgot {count}. That text won't be recorded again.\n"
  }
}

// Returns what's in one of histkeep's files.
pub fn file_text(name: Str, may_be_missing: Bool = false) -> Text {
  read_file("keep/{name}") else if may_be_missing { "" } else { panic("the file is missing") }
}

// A hook succeeds silently, except to say why it has been waiting for over 10 s.
pub fn is_accepted(result: CommandResult) -> Bool {
  result.exit_code == 0
    and result.stdout == ""
    and result.stderr.lines()
      .all(line => line.starts_with("waiting for the lock on /here/keep/spool"))
}

// Runs the test again for each of the work's file operations, and calls `meanwhile` with its number
// while the work is paused just before it. The second result is none if the work ended first.
pub fn pause_during<A, B>(
  max_operations: Int,
  work: concurrent fn() -> A,
  meanwhile: concurrent fn(Int) -> B,
) -> (A, B?) {
  operation = each(1..=max_operations)
  (result, interruption) =
    sim.pause_at_file_operation(operation, 1m, work, _ => meanwhile(operation))
  if operation == 1 { expect interruption is not none }
  if operation == max_operations { expect interruption is none }  // So no operation was left out.
  (result, interruption)
}

// Kills every process just before each of the work's file operations in turn.
pub fn kill_during(max_operations: Int, work: concurrent fn()) {
  _ = pause_during(max_operations, work, _ => main_host().kill())
}
