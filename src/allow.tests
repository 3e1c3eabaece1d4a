// Allowing a text that was forgotten.
import tasks
import server/scenarios {
  CommandResult, checkpoint, count_files_containing, count_writes_containing, day, kill, move_clock,
  power_loss, read_file, run_command, set_disk_fault, start_command, wait, write_file,
}
import ./machine {
  enter, file_text, forget, is_accepted, kill_during, listed, output_of, report_start, start_daemon,
  with_daemon, with_machine,
}

with scenarios

fn allowed() -> CommandResult {
  CommandResult { stdout: "That text will be recorded from now on.\n" }
}

fn not_forgotten() -> CommandResult {
  CommandResult { exit_code: 1, stderr: "histkeep: that text isn't forgotten\n" }
}

fn allow(text: Str) { expect run_command("allow", text) == allowed() }

test "an allowed text is recorded, suggested and found, even if the daemon was down" {
  with_daemon(() => {
    enter(1, 1, "/work", "make test")
    enter(1, 2, "/work", "ls")
    forget("make")
    expect run_command("allow make") == allowed()
    enter(1, 3, "/work", "make install")
    expect listed() == ["1 0 /work ls", "1 0 /work make install"]
    expect output_of("suggest make") == ["make install"]
    expect run_command("search make --null") == CommandResult { stdout: "make install\0" }

    kill()
    enter(1, 4, "/work", "make docs")
    for _ in 0..2 {
      start_daemon()
      expect listed() == ["1 0 /work ls", "1 0 /work make install", "1 0 /work make docs"]
    }
  })
}

test "a command that also has another forgotten text is still left out" {
  with_daemon(() => {
    for text in ["make", "make deploy", "hunter2"] { forget(text) }
    allow("make")
    if each(false, true) { kill() }
    enter(1, 1, "/work", "make test")
    enter(1, 2, "/work", "make deploy prod")
    enter(1, 3, "/work", "make PASS=hunter2")
    start_daemon()
    expect listed() == ["1 0 /work make test"]
    expect count_writes_containing("deploy") == 0 and count_writes_containing("hunter2") == 0
  })
}

test "only the exact text can be allowed, only once, and only with the daemon running" {
  with_daemon(() => {
    expect run_command("allow make") == not_forgotten()
    expect read_file("keep/forgotten") is none

    forget("make")
    saved = read_file("keep/forgotten")
    for text in ["Make", "mak", "'make test'"] {
      expect run_command("allow {text}") == not_forgotten()
    }

    blank = CommandResult { exit_code: 1, stderr: "histkeep: the text to allow can't be blank\n" }
    expect run_command("allow ' '") == blank and run_command("allow", "\n") == blank
    kill()
    result = run_command("allow make")
    expect result.exit_code == 1 and result.stderr.contains("can't reach the daemon")

    start_daemon()
    enter(1, 1, "/work", "make test")
    expect listed() == [] and read_file("keep/forgotten") == saved
    expect run_command("allow make") == allowed()
    expect run_command("allow make") == not_forgotten()
  })
}

test "one allow is enough, and the text can be forgotten and allowed again" {
  with_daemon(() => {
    for _ in 0..2 { forget("make") }
    expect run_command("allow", "make\n") == allowed()
    enter(1, 1, "/work", "make test")
    forget("make", erased: "1 command")
    enter(1, 2, "/work", "make all")
    expect listed() == []

    allow("make")
    enter(1, 3, "/work", "make docs")
    expect listed() == ["1 0 /work make docs"]
  })
}

test "a text is allowed in a folder's name and without its quotes" {
  with_daemon(() => {
    for text in ["/work/acme/", `pa$$word`] { forget(text) }
    for text in ["/work/acme/", `pa$$word`] { allow(text) }
    enter(1, 1, "/work/acme/src", "ls")
    enter(1, 2, "/work", `echo pa\$\$word`)
    expect listed() == ["1 0 /work/acme/src ls", `1 0 /work echo pa\$\$word`]
  })
}

test "at a terminal, the text to allow is asked for, and isn't shown, logged or saved" {
  with_daemon(() => {
    since = checkpoint()
    forget("hunter2")
    process = start_command("allow", has_terminal: true)
    wait(1s)
    process.type_text("hunter2\r")
    expect process.wait_for_exit(5s) == 0
    expect process.terminal_output().contains("Text to allow: ")
    expect not process.terminal_output().contains("hunter2")
    expect run_command("allow hunter2") == not_forgotten()
    expect count_writes_containing("hunter2") == 0 and not since.was_logged("hunter2")
  })
}

test "a text that an earlier build forgot can be allowed" {
  fingerprint = `60ed1f98 {"size":7,"byte_sum":200,"salt":"Yn8nHHXu08PS/H+hLGH1dw==","digest":"YYtZM6oVgyjWZrHrg9gO3eUzeVaMJgEEx2zZCMEhfpA="}`

  with_daemon(() => {
    kill()
    write_file("keep/forgotten", "{fingerprint}\n")
    start_daemon()
    allow("hunter2")
    enter(1, 1, "/work", "login hunter2")
    expect listed() == ["1 0 /work login hunter2"]
  })
}

test "a running daemon goes on recording while the fingerprints are damaged" {
  with_daemon(() => {
    for text in ["make", "hunter2"] { forget(text) }
    is_allowed = each(false, true)
    if is_allowed { allow("make") }
    write_file("keep/forgotten", "damaged\n")
    enter(1, 1, "/work", "ls")
    enter(1, 2, "/work", "make")
    enter(1, 3, "/work", "login hunter2")
    expect listed().join(", ")
      == if is_allowed { "1 0 /work ls, 1 0 /work make" } else { "1 0 /work ls" }
    expect run_command("allow hunter2")
      == CommandResult { exit_code: 1, stderr: "histkeep: \"/here/keep/forgotten\" is damaged\n" }
  })
}

test "no late spool or journal brings a forgotten command back, however the clock is set" {
  with_machine(() => {
    enter(1, 1, "/work", "login hunter2")
    enter(1, 2, "/work", "ls")
    late = file_text("spool")
    start_daemon()
    forget("hunter2")

    move_clock(day * each(-1, 0, 1))
    allow("hunter2")
    move_clock(day * each(-1, 0, 1))
    write_file(each("keep/spool", "keep/journal"), late)
    enter(1, 3, "/work", "echo hunter2")
    if each(false, true) { start_daemon() }
    expect listed().sorted() == ["1 0 /work echo hunter2", "1 0 /work ls"]
    expect count_files_containing("login") == 0
  })
}

test "a command from after one allow stays forgotten after the next" {
  with_daemon(() => {
    forget("make")
    allow("make")
    kill()
    enter(1, 1, "/work", "make test")
    late = file_text("spool")
    start_daemon()
    forget("make")
    allow("make")
    write_file("keep/spool", late)
    expect listed() == [] and count_files_containing("make") == 0
  })
}

// Every other test reads what the same build wrote, and so can't see a change of format.
test "files that were written after an allow are read" {
  lines: [Str] = [
    `af81f351 {"started":{"id":{"session":1,"number":1},"at":"2027-01-07T08:13:17.835850Z","folder":"/work","text":"make old"}}`,
    `6da88745 {"started":{"id":{"session":1,"number":2},"at":"2027-01-07T08:13:18.848090Z","folder":"/work","text":"make new","last_allow":1}}`,
  ]
  fingerprint = `f6fd18c2 {"size":4,"byte_sum":158,"salt":"pDUIYUzjIFj7HsU9CXUMKw==","digest":"Pym03PecVsJlrotgJTthw6hAjrFejFhsl681JtG+G/g=","lifted_by":1}`

  with_daemon(() => {
    kill()
    write_file("keep/spool", lines.join("\n") + "\n")
    write_file("keep/forgotten", "{fingerprint}\n")
    start_daemon()
    expect listed() == ["1 - /work make new"]
  })
}

fn forget_two_texts() {
  enter(1, 1, "/work", "make old")
  enter(1, 2, "/work", "ls")
  for text in ["make", "hunter2"] { forget(text) }
}

// The first try may have taken effect.
fn allow_again(text: Str) {
  expect [allowed(), not_forgotten()].has(run_command("allow", text))
}

fn check_only_make_is_allowed() {
  enter(1, 3, "/work", "make new")
  enter(1, 4, "/work", "login hunter2")
  power_loss()
  start_daemon()
  expect listed("--session 1") == ["1 0 /work ls", "1 0 /work make new"]
}

test "an allow that didn't finish says so, and can be run again" {
  with_daemon(() => {
    forget_two_texts()
    since = checkpoint()
    set_disk_fault(each(:full, :error))
    expect run_command("allow make").exit_code == 1
    expect since.was_logged("a request failed") and not since.was_logged("make")
    set_disk_fault(:ok)
    allow("make")
    check_only_make_is_allowed()
  })
}

test "an allow that was killed at any point can be run again, and then outlasts a power failure" {
  with_daemon(() => {
    forget_two_texts()
    kill_during(100, () => _ = run_command("allow make"))
    start_daemon()
    allow_again("make")
    if each(false, true) { power_loss() }
    check_only_make_is_allowed()
  })
}

test "a command that's recorded after a killed allow outlasts a power failure" {
  with_daemon(() => {
    forget_two_texts()
    kill_during(100, () => _ = run_command("allow make"))
    start_daemon()
    enter(1, 3, "/work", "make new")
    recorded = listed()
    power_loss()
    start_daemon()
    expect listed() == recorded
  })
}

test "whatever fails, a text is allowed once that's reported, and nothing else changes" {
  with_daemon(() => {
    forget_two_texts()
    (allowing, innocent) = simulate(
      () => tasks.all(() => run_command("allow make"), () => report_start(2, 1, "/", "pwd"))
    )

    if allowing != allowed() {
      if run_command("list").exit_code != 0 { start_daemon() }
      allow_again("make")
    }

    check_only_make_is_allowed()
    lines = listed("--session 2")
    expect lines == ["2 - / pwd"] or (innocent.exit_code != 0 and lines == [])
  })
}

test "of two terminals that allow a text at once, one succeeds, and a third's forget stands" {
  with_daemon(() => {
    forget("make")
    (results, _) = simulate(
      only: [],
      () => tasks.all(
        () => tasks.map_index(2, _ => run_command("allow make")),
        () => forget("hunter2"),
      ),
    )

    expect results.has(allowed()) and results.has(not_forgotten())
    enter(1, 2, "/work", "ls")
    check_only_make_is_allowed()
  })
}

test "a command that began before an allow stays out, though the daemon only gets it afterwards" {
  with_daemon(() => {
    forget_two_texts()
    set_disk_fault(:slow(1s))
    (allowing, hook) =
      tasks.all(() => run_command("allow make"), () => report_start(2, 1, "/", "make late"))
    set_disk_fault(:ok)
    expect allowing == allowed() and is_accepted(hook)
    check_only_make_is_allowed()
    expect listed("--session 2") == [] and count_writes_containing("make late") == 0
  })
}

test "a hook that's still reading its command doesn't get past a forget and an allow" {
  with_daemon(() => {
    hook = start_command("start --session 1 --number 1 --folder /work")
    hook.type_text("make slow")
    wait(1s)
    forget("make")
    allow("make")
    hook.close_input()
    expect hook.wait_for_exit(5s) == 0

    enter(1, 2, "/work", "make new")
    expect listed() == ["1 0 /work make new"] and count_writes_containing("make slow") == 0
  })
}
