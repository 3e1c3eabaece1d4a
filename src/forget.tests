// Forgetting a text.
import tasks
import server/scenarios {
  CommandResult, checkpoint, count_files_containing, count_writes_containing, kill, power_loss,
  run_command, set_disk_fault, start_command, wait, write_file,
}
import ./fingerprints { Fingerprint }
import ./records
import ./machine {
  enter, file_text, forget, is_accepted, kill_during, listed, output_of, pause_during, report_start,
  start_daemon, start_daemon_beside_hooks, with_daemon, with_machine,
}

with scenarios

test "forgetting removes the commands with that text from every file, and no others" {
  with_daemon(() => {
    since = checkpoint()
    enter(7, 1, "/", "mysql -phunter2")
    enter(7, 2, "/", "echo hunter", 3)
    enter(8, 1, "/home/hunter2", "ls")
    expect count_files_containing("hunter2") > 0

    forget("hunter2", erased: "2 commands")
    expect count_files_containing("hunter2") == 0
    expect output_of("suggest") == ["echo hunter"]

    enter(7, 3, "/", "make")
    power_loss()
    start_daemon()
    expect listed() == ["7 3 / echo hunter", "7 0 / make"]
    expect not since.log_lines().any(line => line.contains("hunter2"))
  })
}

test "a late spool doesn't bring the text back, even in a command that was never seen" {
  with_machine(() => {
    enter(7, 1, "/", "login hunter2")
    seen = file_text("spool")
    enter(7, 2, "/", "curl -u me:hunter2")
    enter(7, 3, "/", "make")
    late = file_text("spool")
    write_file("keep/spool", seen)
    start_daemon()
    forget("hunter2", erased: "1 command")

    is_restarted = each(false, true)
    if is_restarted { kill() }
    write_file("keep/spool", late)
    if is_restarted { start_daemon() }
    expect listed() == ["7 0 / make"]
    expect count_files_containing("hunter2") == 0
  })
}

test "a forgotten text is never written again, whether or not the daemon is running" {
  with_daemon(() => {
    forget("hunter2")
    enter(7, 1, "/", "login hunter2")
    kill()
    enter(7, 2, "/", "login hunter2")
    start_daemon()
    expect listed() == [] and count_writes_containing("hunter2") == 0
  })
}

test "the text also goes from damaged lines, and from a journal that's put back" {
  with_daemon(() => {
    enter(7, 1, "/", "login hunter2")
    backup = file_text("journal")
    write_file("keep/journal", backup.replace("login", "logjn"))
    write_file("keep/spool", "0a1b torn hunter2")
    forget("hunter2")
    expect count_files_containing("hunter2") == 0

    write_file("keep/journal", backup)
    expect listed() == [] and count_files_containing("hunter2") == 0
  })
}

test "the text can come on standard input, and can't be blank" {
  with_daemon(() => {
    enter(7, 1, "/", "echo 'one\ntwo'")
    enter(7, 2, "/", "echo one")
    expect run_command("forget ' '").exit_code == 1
    expect run_command("forget", "\n").exit_code == 1
    expect run_command("forget", "one\ntwo\n").exit_code == 0
    expect listed() == ["7 0 / echo one"]
  })
}

test "an option isn't taken for the text" {
  with_daemon(() => {
    enter(7, 1, "/", "login hunter2")
    enter(7, 2, "/", "git hash-object --stdin")
    enter(7, 3, "/", "mysql -pswordfish")
    for arguments in ["forget -", "forget -pswordfish", "forget --stdin login", "allow -x"] {
      expect run_command(arguments).exit_code == 2
    }

    expect listed().size == 3
    forgot = CommandResult { stdout: "Forgot 1 command. That text won't be recorded again.\n" }
    expect run_command("forget --stdin", "hunter2\n") == forgot
    expect run_command("forget -- -pswordfish") == forgot
    expect listed() == ["7 0 / git hash-object --stdin"]
    expect run_command("allow --stdin", "hunter2\n").exit_code == 0
  })
}

test "at a terminal, the text is asked for and isn't shown" {
  with_daemon(() => {
    enter(7, 1, "/", "login hunter2")
    process = start_command(each("forget", "forget --stdin"), has_terminal: true)
    wait(1s)
    process.type_text("hunter2\r")
    expect process.wait_for_exit(5s) == 0
    expect not process.terminal_output().contains("hunter2") and listed() == []
  })
}

test "Ctrl-C at the prompt of forget or allow changes nothing" {
  with_daemon(() => {
    enter(7, 1, "/", "login hunter2")
    forget("make")
    saved = file_text("forgotten")
    for (action, text, message) in [
      ("forget", "hunter2", "histkeep: nothing was forgotten"),
      ("allow", "make", "histkeep: nothing was allowed"),
    ] {
      process = start_command(action, has_terminal: true)
      wait(1s)
      process.type_text("{text}\u{3}")
      expect process.wait_for_exit(5s) == 1
      expect process.terminal_output().contains(message)
      expect not process.terminal_output().contains(text)
    }

    expect listed() == ["7 0 / login hunter2"] and file_text("forgotten") == saved
  })
}

test "a forget that didn't finish says so" {
  with_daemon(() => {
    enter(7, 1, "/", "login hunter2")
    since = checkpoint()
    set_disk_fault(each(:full, :error))
    expect run_command("forget hunter2").exit_code == 1
    expect since.was_logged("a request failed") and not since.was_logged("hunter2")
    set_disk_fault(:ok)
    kill()
    expect run_command("forget hunter2").exit_code == 1
  })
}

test "nothing is recorded while the fingerprints are damaged" {
  with_daemon(() => {
    forget("hunter2")
    kill()
    write_file("keep/forgotten", file_text("forgotten").replace("size", "sjze"))
    refusal = CommandResult {
      exit_code: 1,
      stderr: "histkeep: \"/here/keep/forgotten\" is damaged\n",
    }

    expect run_command("serve") == refusal
    expect report_start(7, 1, "/", "login hunter2") == refusal
  })
}

test "a forget that was killed leaves no copy of the journal for the next one to miss" {
  with_daemon(() => {
    enter(7, 1, "/", "login hunter2")
    enter(7, 2, "/", "make", 2)
    kill_during(150, () => _ = run_command("forget swordfish"))
    start_daemon()
    expect count_files_containing("hunter2") == 1
    forget("hunter2")
    power_loss()
    expect count_files_containing("hunter2") == 0
    start_daemon()
    expect listed() == ["7 2 / make"]
  })
}

test "each text has one line with its own salt, which still works once another's is removed" {
  with_daemon(() => {
    for text in ["hunter", "hunter2", "hunter2"] { forget(text) }
    kill()
    saved = file_text("forgotten")
    [first, second] = saved.lines() else panic("there aren't two lines")
    expect records.decode<Fingerprint>(first)?.salt != records.decode<Fingerprint>(second)?.salt

    write_file("keep/forgotten", "{second}\n")
    start_daemon()
    enter(7, 1, "/", "login hunter2")
    enter(7, 2, "/", "echo hunter")
    expect listed() == ["7 0 / echo hunter"]
  })
}

test "whatever fails, a text is gone once that's reported, and other commands stay" {
  with_daemon(() => {
    enter(7, 1, "/", "login hunter2")
    enter(7, 2, "/", "make")
    (forgetting, _, innocent) = simulate(
      () => tasks.all(
        () => run_command("forget hunter2"),
        () => report_start(8, 1, "/", "echo hunter2"),
        () => report_start(9, 1, "/", "ls"),
      )
    )

    if forgetting.exit_code != 0 {
      start_daemon()
      forget("hunter2")
    }

    expect count_files_containing("hunter2") == 0

    power_loss()
    expect count_files_containing("hunter2") == 0
    start_daemon()
    enter(7, 1, "/", "login hunter2")
    lines = listed()
    expect lines == ["7 0 / make", "9 - / ls"]
      or (innocent.exit_code != 0 and lines == ["7 0 / make"])
  })
}

test "a hook that stalls at any point can't write a text after it's been forgotten" {
  with_machine(() => {
    enter(7, 1, "/", "make")
    (hook, forgetting) = pause_during(
      40,
      () => report_start(7, 2, "/", "login hunter2"),
      operation => {
        start_daemon_beside_hooks()
        result = run_command("forget hunter2")
        if operation == 1 { expect result.exit_code == 0 }
        result
      },
    )

    expect is_accepted(hook)
    if forgetting?.exit_code == 0 { expect count_files_containing("hunter2") == 0 }

    // A hook that stalls during its turn at the spool makes the first try fail.
    start_daemon()
    forget("hunter2")
    expect count_files_containing("hunter2") == 0 and listed() == ["7 0 / make"]
  })
}

test "hooks that report at any point of a forget lose nothing, and leave no copy of the text" {
  with_daemon(() => {
    enter(7, 1, "/", "login hunter2")
    enter(7, 2, "/", "make", 2)
    (forgetting, hooks) = pause_during(
      150,
      () => run_command("forget hunter2"),
      _ => [report_start(8, 1, "/", "echo hunter2"), report_start(9, 1, "/", "ls")],
    )

    expect forgetting.exit_code == 0
    if hooks is some(results) {
      expect results.all(is_accepted)
      power_loss()
      expect count_files_containing("hunter2") == 0
      start_daemon()
      expect listed() == ["7 2 / make", "9 - / ls"]
    }
  })
}

test "a text is forgotten however the command quoted it" {
  with_daemon(() => {
    enter(7, 1, "/", `echo pa\$\$word`)
    enter(7, 2, "/", `echo 'pa$$word'`)
    enter(7, 3, "/", `echo pa'$$'word`)
    enter(7, 4, "/", "echo password")
    forget(`pa$$word`, erased: "3 commands")
    expect listed() == ["7 0 / echo password"]

    kill()
    enter(7, 5, "/", `login "pa\$\$word"`)
    expect count_files_containing("login") == 0
    start_daemon()
    expect listed() == ["7 0 / echo password"] and count_writes_containing("login") == 0
  })
}

test "a text that has a quote or a backslash is found only as it's spelled" {
  with_daemon(() => {
    enter(7, 1, "/", `echo "it's"`)
    enter(7, 2, "/", "echo its")
    enter(7, 3, "/", `printf 'a\n'`)
    enter(7, 4, "/", "make run")
    forget("it's", erased: "1 command")
    expect listed() == ["7 0 / echo its", `7 0 / printf 'a\n'`, "7 0 / make run"]
    forget(`\n`, erased: "1 command")
    expect listed() == ["7 0 / echo its", "7 0 / make run"]
  })
}

test "a folder is forgotten by its name with a slash at the end" {
  with_daemon(() => {
    enter(7, 1, "/work/acme", "make")
    enter(7, 2, "/work/acme/src", "ls")
    enter(7, 3, "/work/acmeville", "ls")
    enter(7, 4, "/work", "ls")
    forget("/work/acme/", erased: "2 commands")
    expect listed() == ["7 0 /work/acmeville ls", "7 0 /work ls"]

    enter(7, 5, "/work/acme", "pwd")
    expect listed() == ["7 0 /work/acmeville ls", "7 0 /work ls"]
  })
}

test "the root folder doesn't get a second slash" {
  with_daemon(() => {
    enter(7, 1, "/", "ls")
    forget("//", erased: "0 commands")
    expect listed() == ["7 0 / ls"]
  })
}

// The build that wrote these files matched one spelling, so forgetting `my secret` erased nothing.
test "a command that an earlier build's forget missed is erased at the next start" {
  journal: [Str] = [
    `7eb9bf60 {"started":{"id":{"session":7,"number":1},"at":"2027-01-07T04:55:04.369085Z","folder":"/app","text":"echo my\\ secret"}}`,
    `7f5c75f6 {"started":{"id":{"session":7,"number":2},"at":"2027-01-07T04:55:04.377964Z","folder":"/app","text":"ls"}}`,
    `c87a87e8 {"finished":{"id":{"session":7,"number":1},"status":0}}`,
    `d907ed91 {"finished":{"id":{"session":7,"number":2},"status":0}}`,
  ]
  fingerprint = `c9c41eca {"size":9,"byte_sum":140,"salt":"yyDDw9HCaF7Y8TqqAjYoiw==","digest":"C86boouTJo7tcK6zPBxcWt/+iv0i38WUJDsDtFpWggE="}`

  with_daemon(() => {
    kill()
    write_file("keep/journal", journal.join("\n") + "\n")
    write_file("keep/forgotten", "{fingerprint}\n")
    start_daemon()
    expect count_files_containing("secret") == 0
    expect listed() == ["7 0 /app ls"]
  })
}
