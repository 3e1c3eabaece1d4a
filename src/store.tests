import server/scenarios {
  checkpoint, count_files_containing, kill, power_loss, program_is_running, remove_file,
  run_command, set_disk_fault, write_file,
}
import ./machine {
  enter, file_text, forget, kill_during, listed, output_of, report_start, start_daemon, with_daemon,
  with_machine,
}

with scenarios

test "what was reported outlasts a power failure, and is written once" {
  with_daemon(() => {
    enter(7, 1, "/app", "make", 2)
    power_loss()
    start_daemon()
    expect listed() == ["7 2 /app make"]

    enter(7, 1, "/app", "make", 2)
    expect file_text("journal").count("make") == 1
  })
}

test "a damaged or torn line costs no other command, and is left in the journal" {
  with_daemon(() => {
    enter(7, 1, "/", "first")
    enter(7, 2, "/", "second")
    kill()
    write_file("keep/journal", file_text("journal").replace("first", "fjrst") + "0a1b torn")

    since = checkpoint()
    start_daemon()
    enter(7, 3, "/", "third")
    start_daemon()
    expect listed() == ["7 0 / second", "7 0 / third"]
    expect since.was_logged("damaged lines in the journal, which were skipped: 2")
    expect file_text("journal").contains("fjrst")
  })
}

test "a command that couldn't be saved isn't taken for a repeat when it comes again" {
  with_daemon(() => {
    set_disk_fault(each(:full, :error))
    expect report_start(7, 1, "/", "make").exit_code == 1
    set_disk_fault(:ok)

    enter(7, 1, "/", "make")
    power_loss()
    start_daemon()
    expect listed() == ["7 0 / make"]
  })
}

test "questions are answered while the disk is full" {
  with_daemon(() => {
    enter(7, 1, "/", "make")
    set_disk_fault(:full)
    expect report_start(7, 2, "/", "ls").exit_code == 1
    expect listed() == ["7 0 / make"]
  })
}

test "a running daemon drops the commands of a journal that's removed, and starts a new one" {
  with_daemon(() => {
    enter(7, 1, "/", "make")
    remove_file("keep/journal")
    expect listed() == []
    enter(7, 2, "/", "ls")
    start_daemon()
    expect listed() == ["7 0 / ls"]
  })
}

test "removing the journal leaves what's in the spool, and what's forgotten" {
  with_daemon(() => {
    enter(7, 1, "/", "one")
    forget("hunter2")
    kill()
    enter(7, 2, "/", "two")
    remove_file("keep/journal")
    is_spool_removed = each(false, true)
    if is_spool_removed { remove_file("keep/spool") }

    start_daemon()
    enter(7, 3, "/", "login hunter2")
    if is_spool_removed { expect listed() == [] } else { expect listed() == ["7 0 / two"] }
  })
}

// Nothing else is written before the power fails, since its sync would hide a missing one.
test "what a killed daemon left is made durable before a repeat of it is confirmed" {
  with_daemon(() => {
    kill_during(30, () => _ = report_start(7, 1, "/", "make"))
    start_daemon()
    expect report_start(7, 1, "/", "make").exit_code == 0
    power_loss()
    start_daemon()
    expect listed() == ["7 - / make"]
  })
}

test "a folder whose maker was killed is made durable before a command is kept in it" {
  with_machine(() => {
    kill_during(50, () => _ = report_start(7, 1, "/", "make"))
    if each(false, true) { start_daemon() }
    expect report_start(7, 1, "/", "make").exit_code == 0
    power_loss()
    start_daemon()
    expect listed() == ["7 - / make"]
  })
}

// Every other test reads what the same build wrote, and so can't see a change of format.
test "files from an earlier build are read, and their forgotten text stays out" {
  journal: [Str] = [
    `2b3c8961 {"started":{"id":{"session":7,"number":1},"at":"2027-01-06T16:20:09.475402Z","folder":"/app","text":"make \"é\""}}`,
    `cbfe5386 {"finished":{"id":{"session":7,"number":1},"status":2}}`,
  ]
  fingerprint = `60ed1f98 {"size":7,"byte_sum":200,"salt":"Yn8nHHXu08PS/H+hLGH1dw==","digest":"YYtZM6oVgyjWZrHrg9gO3eUzeVaMJgEEx2zZCMEhfpA="}`

  with_daemon(() => {
    kill()
    write_file("keep/journal", journal.join("\n") + "\n")
    write_file("keep/forgotten", "{fingerprint}\n")
    start_daemon()
    enter(7, 2, "/", "login hunter2")
    expect output_of("list") == ["2027-01-06T16:20:09.475402Z\t7\t2\t/app\tmake \"é\""]
  })
}

type Word = crimson | emerald | sapphire

type Step =
  | run(Word)
  | run_into_lost_spool(Word)  // The spool is taken away, and may come back later.
  | bring_back_spools
  | forget(Word)
  | allow(Word)
  | stop
  | cut_power
  | restart

type Steps = List<Step> where it.size <= 12

// The model is a list of what was run, a set of what's lost for good, and the forgotten words.
fn check_steps(steps: [Step]) {
  with_daemon(() => {
    var ran = List<Text>(), lost = Set<Text>(), secrets = List<Word>(), old_spools = ""
    for index, step in steps + [:bring_back_spools, :restart] {
      match step {
        :run(word) => {
          enter(7, index + 1, "/", "{index.zero_pad(2)} {word.name}")
          ran.push("{index.zero_pad(2)} {word.name}")
        }
        :run_into_lost_spool(word) => {
          if program_is_running() { kill() }
          before = file_text("spool", may_be_missing: true)
          enter(7, index + 1, "/", "{index.zero_pad(2)} {word.name}")
          ran.push("{index.zero_pad(2)} {word.name}")
          old_spools.add(file_text("spool"))
          write_file("keep/spool", before)
        }
        :bring_back_spools =>
          write_file("keep/spool", file_text("spool", may_be_missing: true) + old_spools)
        :forget(word) => {
          start_daemon()
          forget(word.name)
          secrets.push(word)
        }
        :allow(word) => {
          start_daemon()
          expect run_command("allow {word.name}").exit_code == if secrets.has(word) { 0 } else { 1 }
          secrets.retain(other => other != word)
        }
        :stop => if program_is_running() { kill() }
        :cut_power => power_loss()
        :restart => start_daemon()
      }

      lost.extend(ran.filter(text => secrets.any(word => text.contains(word.name))))
    }

    expect listed() == ran.filter(text => not lost.has(text)).map(text => "7 0 / {text}")
    for word in secrets { expect count_files_containing(word.name) == 0 }
    for text in lost { expect count_files_containing(text) == 0 }
  })
}

test "any mix of spools, restarts and forgetting leaves each other command once" (steps: Steps) {
  check_steps(steps)
}

// A drawn `allow` is seldom of a word that's forgotten, unless they all begin so.
test "allowing keeps each new command once, and brings no old one back" (
  first: Word,
  steps: Steps,
) {
  check_steps(
    Word.all.map(word => Step.run_into_lost_spool(word))
      + Word.all.map(word => Step.forget(word))
      + [Step.allow(first)]
      + steps
  )
}
