import tasks
import server/scenarios {
  CommandResult, becomes_true, checkpoint, kill, main_host, power_loss, run_command, set_disk_fault,
  start_command, wait, write_file,
}
import ./machine {
  enter, file_text, is_accepted, listed, report_finish, report_start, start_daemon,
  start_daemon_beside_hooks, with_daemon, with_machine,
}

with scenarios

test "commands wait in the spool until the daemon starts, even through a power failure" {
  with_machine(() => {
    enter(7, 1, "/app", "make", 2)
    power_loss()
    start_daemon()
    expect listed() == ["7 2 /app make"]
    expect file_text("spool") == ""
  })
}

test "a command and its status may come by different ways" {
  with_daemon(() => {
    expect report_start(7, 1, "/", "make") == CommandResult {}
    kill()
    expect report_finish(7, 1, 2) == CommandResult {}
    expect report_start(7, 2, "/", "ls") == CommandResult {}
    start_daemon()
    expect report_finish(7, 2, 0) == CommandResult {}
    expect listed() == ["7 2 / make", "7 0 / ls"]
  })
}

test "a spool that turns up later is taken in without a question, and only once" {
  with_machine(() => {
    enter(7, 1, "/", "early")
    late = file_text("spool")
    write_file("keep/spool", "")
    start_daemon()
    enter(8, 1, "/", "later")

    for _ in 0..2 {
      write_file("keep/spool", late)
      wait(11s)
      expect file_text("spool") == ""
      expect listed() == ["7 0 / early", "8 0 / later"]
    }
  })
}

test "a slow daemon gets a command by both socket and spool, and records it once" {
  with_daemon(() => {
    set_disk_fault(:slow(1s))
    expect report_start(7, 1, "/", "make") == CommandResult {}
    set_disk_fault(:ok)
    expect file_text("spool").count("make") == 1 and file_text("journal").count("make") == 1

    expect listed() == ["7 - / make"]
    expect file_text("spool") == "" and file_text("journal").count("make") == 1
  })
}

test "a hook that was killed as it wrote doesn't spoil the next one's line" {
  with_machine(() => {
    enter(7, 1, "/", "make")
    write_file("keep/spool", file_text("spool") + "0a1b torn")
    since = checkpoint()
    enter(7, 2, "/", "ls")
    start_daemon()
    expect listed() == ["7 0 / make", "7 0 / ls"]
    expect since.was_logged("damaged lines in the spool, which were dropped: 1")
  })
}

test "hooks that queue for the spool on a slow disk lose nothing" {
  with_machine(() => {
    set_disk_fault(:slow(2s))
    results = tasks.map_index(10, session => report_start(session, 1, "/", "make"))
    set_disk_fault(:ok)
    expect results.all(is_accepted)
    start_daemon()
    expect listed().size == 10
  })
}

test "two copies of a command that race with the daemon's start are recorded once" {
  with_machine(() => {
    (results, _) = simulate(
      only: [],
      () => tasks.all(
        () => tasks.map_index(2, _ => report_start(7, 1, "/", "make")),
        () => start_command("serve"),
      ),
    )
    expect results.all(is_accepted)
    expect becomes_true(1m, () => run_command("list").exit_code == 0)  // It may still be starting.
    expect listed() == ["7 - / make"]
  })
}

// Each terminal reports a command while `meanwhile` runs. A hook that fails, as when it's killed,
// promises nothing.
fn check_reports_under_faults(
  terminals: Size,
  meanwhile: concurrent fn(),
  is_daemon_beside_hooks: Bool = false,
) {
  (results, _) = simulate(
    () => tasks.all(
      () => tasks.map_index(terminals, session => report_start(session, 1, "/", "make")),
      meanwhile,
    )
  )

  // A start doesn't wait long for such a daemon to end, and the simulation may have held it back.
  if is_daemon_beside_hooks { main_host().kill() }
  start_daemon()
  enter(9, 1, "/", "after")
  power_loss()
  start_daemon()

  lines = listed()
  expect lines.has("8 0 / before") and lines.has("9 0 / after")
  for session, result in results {
    copies = lines.count(line => line == "{session} - / make")
    expect copies == 1 or (copies == 0 and result.exit_code != 0)
  }

  expect lines.size == 2 + lines.count(line => line.ends_with("make"))
}

test "whatever fails while the daemon runs, no command is lost or recorded twice" {
  with_daemon(() => {
    enter(8, 1, "/", "before")
    check_reports_under_faults(2, () => {})
  })
}

test "whatever fails while the daemon starts, no command is lost or recorded twice" {
  with_machine(() => {
    enter(8, 1, "/", "before")
    check_reports_under_faults(2, start_daemon)
  })
}

test "whatever fails while a new daemon and the hooks share the spool, each command is kept once" {
  with_machine(() => {
    enter(8, 1, "/", "before")
    check_reports_under_faults(2, start_daemon_beside_hooks, is_daemon_beside_hooks: true)
  })
}
