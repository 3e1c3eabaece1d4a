// What a user sees of each command.
import file_details
import shlex
import server/scenarios {
  CommandResult, day, main_host, move_clock, read_file, run_command, set_disk_fault, start_command,
}
import ./machine {
  enter, forget, listed, output_of, report_finish, report_start, start_daemon, with_daemon,
  with_machine,
}

with scenarios

test "the commands of several terminals are listed in the order that they were run" {
  with_daemon(() => {
    enter(7, 1, "/app", "make\n", 2)
    enter(8, 1, "/my notes", "ls -l")
    expect report_start(7, 2, "/app", "vi main.c") == CommandResult {}

    expect listed() == ["7 2 /app make", "8 0 /my notes ls -l", "7 - /app vi main.c"]
    expect listed("--session 8") == ["8 0 /my notes ls -l"]
    expect listed("--limit 1") == ["7 - /app vi main.c"]
    expect output_of("list")[0].starts_with("2027-03-01T09:00:")
  })
}

test "list shows the latest 50, and succeeds with nothing to show" {
  with_daemon(() => {
    for number in 1..=52 { enter(1, number, "/", "job {number}") }
    expect listed() == List.filled_by(50, index => "1 0 / job {index + 3}")
    expect run_command("list --limit 0") == CommandResult {}
    expect run_command("list --session 2") == CommandResult {}
  })
}

test "a blank command isn't recorded, and a listed one can't control the terminal" {
  with_daemon(() => {
    enter(7, 1, "/", " \n")
    enter(7, 2, "/", concat(["a\nb\t", [0x1b, 0xff]]))
    expect listed() == ["7 0 / a�b���"]
  })
}

test "a number that's out of range is refused" {
  with_daemon(() => {
    expect report_start(-1, 1, "/", "ls").exit_code == 2
    expect report_start(7, 0, "/", "ls").exit_code == 2
    expect report_finish(7, 1, 256).exit_code == 2
  })
}

type Meaning = wrong | help | text(Text)

// Says what the arguments of forget or allow mean, if standard input has "piped".
fn meaning_of(arguments: [Str]) -> Meaning {
  end = arguments.find("--") else arguments.size
  options = arguments[..end].filter(word => word.starts_with("-"))
  var texts = arguments[..end].filter(word => not word.starts_with("-"))
  if end < arguments.size { texts.extend(arguments[end + 1..]) }

  if options.any(word => word is not "--stdin" | "--help" | "-h") { return :wrong }
  if options.has("--help") or options.has("-h") { return :help }
  match texts {
    [] => :text("piped")
    [text] if options.is_empty() => :text(text)
    else => :wrong
  }
}

fn check_meaning(action: Str, arguments: [Str]) {
  line = "{action} {arguments.map(word => shlex.quote(word)).join(" ")}"
  meaning = meaning_of(arguments)

  // Only the exact text can be allowed, which shows what each command took.
  if meaning is :text(text) {
    if action == "allow" { forget(text) }
    expect run_command(line, "piped").exit_code == 0
    if action == "forget" { expect run_command("allow", text).exit_code == 0 }
    return
  }

  saved = read_file("keep/forgotten")
  result = run_command(line, "piped")
  expect result.exit_code == if meaning is :help { 0 } else { 2 }
  expect read_file("keep/forgotten") == saved and not result.stderr.contains("secret")
}

test "forget and allow act on just the text that's meant, or else change nothing" {
  words: [Str] = [
    "word", "help", "a-b", "--", "--stdin", "--help", "-h", "-", "-3", "-.5", "- secret",
    "-psecret", "-hsecret", "-hh", "--secret", "--stdin=secret", "---",
  ]

  action = each("forget", "allow")
  first = words[each(0..words.size)]
  with_daemon(() => {
    check_meaning(action, [first])
    for second in words { check_meaning(action, [first, second]) }
    check_meaning(action, ["--stdin", "--", first])
    check_meaning(action, ["--", "--", first])
  })
}

test "a second daemon leaves the first one alone" {
  with_daemon(() => {
    expect run_command("serve")
      == CommandResult { exit_code: 1, stderr: "histkeep: a daemon is already running\n" }
    expect listed() == []
  })
}

test "a question fails if there's no daemon" {
  with_machine(() => {
    result = run_command("list")
    expect result.exit_code == 1 and result.stderr.contains("can't reach the daemon")
  })
}

test "a folder that others can enter is refused" {
  with_daemon(() => {
    main_host().run_function(() => file_details.chmod("keep", 0o750) catch e { panic("{e}") })
    expect report_start(7, 1, "/", "ls") == CommandResult {
      exit_code: 1,
      stderr: "histkeep: \"/here/keep\" has to belong to you, with mode 700\n",
    }
  })
}

fn enter_a_day() {
  enter(7, 1, "/app", "git add .")
  enter(7, 2, "/app", "git commit")
  enter(7, 3, "/app", "git status")
  enter(8, 1, "/notes", "git pull")
  enter(8, 2, "/notes", "git psuh", 1)
  enter(8, 3, "/app", "git add .")
}

test "suggestions depend on the prefix, the folder and the terminal" {
  with_daemon(() => {
    enter_a_day()
    expect output_of("suggest 'git p'") == ["git pull", "git psuh"]
    expect output_of("PWD=/notes suggest --limit 1") == ["git pull"]
    expect output_of("PWD=/notes suggest --limit 1 --folder /app") == ["git add ."]
    expect output_of("suggest git --limit 1 --folder /app --session 8") == ["git commit"]
    expect output_of("suggest -- --nothing") == []
  })
}

test "the ranking is the same after a restart and a year" {
  with_daemon(() => {
    enter_a_day()
    ranked = output_of("suggest --folder /app --session 8")
    expect ranked.size == 5
    move_clock(day * 365)
    start_daemon()
    expect output_of("suggest --folder /app --session 8") == ranked
  })
}

test "--null gives a command back byte for byte" {
  with_daemon(() => {
    text = concat(["echo 'é\n", [0xff], "'"])
    enter(7, 1, "/", text)
    process = start_command("suggest --null")
    expect process.wait_for_exit(1s) == 0
    expect process.stdout_bytes() == concat([text, [0]])
    expect output_of("suggest") == ["echo 'é��'"]
  })
}

test "has knows a command by its exact bytes, until it's forgotten" {
  with_daemon(() => {
    text = concat(["login\n", [0xff]])
    enter(7, 1, "/", text)
    expect run_command("has", concat([text, "\n"])) == CommandResult { stdout: "yes\n" }
    expect run_command("has", "login") == CommandResult { stdout: "no\n" }
    forget("login")
    expect run_command("has", text) == CommandResult { stdout: "no\n" }
  })
}

test "each terminal is a session" {
  with_daemon(() => {
    enter_a_day()
    rows = output_of("sessions").map(line => line.split('\t').map(cell => copy cell))
    expect rows.map(row => "{row[0]} {row[1]} {row[4]}") == ["7 3 /app", "8 3 /app"]
  })
}

test "sessions are in the order that they began, and leave out forgotten commands" {
  with_daemon(() => {
    enter(9, 1, "/a", "ls")
    enter(4, 1, "/b", "login hunter2")
    enter(9, 2, "/c", "pwd")
    enter(9, 3, "/d", "echo hunter2")
    times = output_of("list").map(line => copy line.cut('\t').0)
    [ls, login, pwd, echo] = times else panic("there aren't four commands")
    expect output_of("sessions") == ["9\t3\t{ls}\t{echo}\t/d", "4\t1\t{login}\t{login}\t/b"]

    forget("hunter2")
    expect output_of("sessions") == ["9\t2\t{ls}\t{pwd}\t/c"]
  })
}

test "a folder is the same with a slash at its end" {
  with_daemon(() => {
    enter(7, 1, "/app/", "here")
    enter(7, 2, "/", "above")
    expect listed() == ["7 0 /app here", "7 0 / above"]
    expect output_of("suggest --folder /app/") == ["here", "above"]
  })
}

test "a folder and a prefix can be kept off the command line" {
  with_daemon(() => {
    expect run_command("PWD=/app/ start --session 7 --number 1", "git add") == CommandResult {}
    enter(7, 2, "/", "gitk")
    expect listed() == ["7 - /app git add", "7 0 / gitk"]
    expect run_command("suggest --stdin", "git \n") == CommandResult { stdout: "git add\n" }
    expect run_command("start --session 7 --number 3", "ls")
      == CommandResult { exit_code: 1, stderr: "histkeep: it needs --folder or $PWD\n" }
  })
}

test "a folder's name can't control the terminal" {
  with_daemon(() => {
    enter(7, 1, "/a\u{1b}b", "ls")
    expect listed() == ["7 0 /a�b ls"]
    expect output_of("sessions")[0].ends_with("\t/a�b")
  })
}

test "a daemon that hangs holds up a hook for 250 ms, and a suggestion or a search for 3 s" {
  with_daemon(() => {
    set_disk_fault(:stalled("keep/journal"))
    hook_began = Clock.monotonic()
    expect report_start(7, 1, "/", "make") == CommandResult {}
    expect 250ms <= Clock.monotonic() - hook_began < 350ms

    question_began = Clock.monotonic()
    expect run_command(each("suggest", "search", "has")).exit_code == 1
    expect 3s <= Clock.monotonic() - question_began < 3.1s

    set_disk_fault(:ok)
    expect listed() == ["7 - / make"]
  })
}
