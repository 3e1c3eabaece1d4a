// Several terminals at once. A long simulation gets few orders, so short ones try each pair
// closely, and seeds shuffle the crowd.
import random
import sim
import tasks
import server/scenarios {
  CommandResult, count_files_containing, power_loss, run_command, set_disk_fault, wait,
}
import ./machine {
  file_text, is_accepted, listed, pause_during, report_finish, report_start, start_daemon,
  start_daemon_beside_hooks, with_daemon, with_machine,
}

with scenarios

// Each terminal has its own text and status, so that a mix-up shows.
fn start_job(session: Int) {
  expect is_accepted(report_start(session, 1, "/", "job {session}"))
}

fn finish_job(session: Int) { expect is_accepted(report_finish(session, 1, 100 + session)) }

fn check_each_job_is_recorded_once(terminals: Size) {
  expect listed().sorted()
    == List.filled_by(terminals, session => "{session} {100 + session} / job {session}")
  expect file_text("journal").count("job ") == terminals
}

fn race_terminals(terminals: Size) {
  with_daemon(() => {
    _ = simulate(only: [], () => tasks.map_index(2 * terminals, i => {
      start_job(i / 2)
      finish_job(i / 2)
    }))

    check_each_job_is_recorded_once(terminals)
  })
}

test "ten terminals can report at once, and each of them twice" { race_terminals(10) }
test "two terminals can report at once, and each of them twice" { race_terminals(2) }
test "a terminal's reports can race with their own repeats" { race_terminals(1) }

// A forget gives up if hooks keep it from the spool for a second, and has to be run again.
fn forget_until_done(text: Str) {
  for _ in 0..10 {
    result = run_command("forget {text}")
    if result.exit_code == 0 { return }
    expect result
      == CommandResult { exit_code: 1, stderr: "histkeep: \"/here/keep/spool\": it's busy\n" }
  }

  panic("the spool is still busy")
}

// The disk is slow enough that some hooks give up on the daemon, and use the spool.
test "ten terminals report in a shuffled order, while others ask and forget" (seed: sim.Seed) {
  with_daemon(() => {
    var rng = random.new(seed)
    delays = List.filled_by(44, _ => 1ms * rng.below(1000))
    set_disk_fault(:slow(1ms * (1 + rng.below(100))))
    _ = tasks.map_index(delays.size, i => {
      wait(delays[i])
      match i {
        0..=19 => start_job(i % 10)
        20..=39 => finish_job(i % 10)
        40 | 41 => expect is_accepted(report_start(i, 1, "/", "login hunter2"))
        42 => _ = listed()
        else => forget_until_done("hunter2")
      }
    })

    set_disk_fault(:ok)
    power_loss()
    expect count_files_containing("hunter2") == 0
    start_daemon()
    check_each_job_is_recorded_once(10)
  })
}

test "a hook that stalls at any point, while the daemon empties the spool, loses nothing" {
  with_machine(() => {
    start_job(0)
    _ = pause_during(40, () => start_job(1), _ => start_daemon_beside_hooks())
    for session in 0..2 { finish_job(session) }
    start_daemon()
    check_each_job_is_recorded_once(2)
  })
}
