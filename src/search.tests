import server/scenarios {
  CommandResult, checkpoint, count_files_containing, count_writes_containing, kill, move_clock,
  read_file, run_command, start_command, wait,
}
import ./samples { Ending, Folder, Line, Small, Typed, events_of, history_of }
import ./machine {
  enter, forget, listed, output_of, report_start, start_daemon, with_daemon, with_machine,
}

with scenarios

fn with_eight_runs(scene: fn()) {
  with_daemon(() => {
    enter(1, 1, "/work/api", "docker compose logs -f api")
    enter(1, 2, "/work/api", "make test", 2)
    enter(1, 3, "/work/api/src", "make test")
    enter(1, 4, "/work/apiary", "sudo docker logs API", 1)
    enter(1, 5, "/work/web", "docker compose logs -f web", 130)
    enter(1, 6, "/work/web", "make test")
    expect report_start(1, 7, "/work/web", "grep -r 'a.*b' .") == CommandResult {}
    wait(1s)
    enter(1, 8, "/work/web", "histkeep search logs")
    scene()
  })
}

// Returns a search's lines as in "6 (3), 1". Each is the number of the line of `list` that has the
// same fields, and then the count, unless that's 1.
fn found(arguments: Str, folder: Str = "/tmp") -> Text {
  runs = output_of("list")
  output_of("search --folder {folder} {arguments}")
    .map(line => {
      var fields = line.split('\t').list()
      count = fields.remove(4)
      index = runs.find(fields.join("\t")) else panic("`list` doesn't have that run")
      if count == "1" { "{index + 1}" } else { "{index + 1} ({count})" }
    })
    .join(", ")
}

test "each text that has all the words gets a line, best first" {
  with_eight_runs(() => {
    expect found("logs docker") == "1, 5, 4"
    expect found("logs docker", folder: "/work/web") == "5, 1, 4"
    expect found("logs --limit 1") == "1"
    expect found("logs --limit 0") == ""
    expect found("") == "6 (3), 1, 7, 5, 4"
    expect output_of("search grep")[0].ends_with("\t1\t-\t/work/web\t1\tgrep -r 'a.*b' .")
  })
}

test "words are literal, and only a word with a capital heeds case" {
  with_eight_runs(() => {
    expect found("api") == "1, 4"
    expect found("API") == "4"
    expect found("'docker logs'") == "4"
    expect found("'a.*b'") == "7"
    expect found("-- -f") == "1, 5"
    expect found("'' make") == "6 (3)"
    for word in ["Docker", "'d.*r'", "work", "histkeep"] { expect found(word) == "" }
  })
}

test "only the letters A to Z have a case" {
  expect is_match("ÉTÉ", ["ÉtÉ"]) and not is_match("ÉTÉ", ["été"]) and not is_match("é", ["É"])
  expect not is_match("API", ["Api"]) and not is_match("[", ["\{"])
}

test "a search is still listed and suggested, and a mistyped option isn't taken for a word" {
  with_eight_runs(() => {
    expect listed()[7] == "1 0 /work/web histkeep search logs"
    expect output_of("suggest hist") == ["histkeep search logs"]
    expect run_command("search --limt").exit_code == 2
  })
}

test "standard input adds words, which are split at spaces, tabs and newlines alone" {
  with_eight_runs(() => {
    expect run_command("search --null --stdin api", " logs\t\tdocker \n\n-f\n")
      == CommandResult { stdout: "docker compose logs -f api\0" }
    expect run_command("search --null --stdin make") == CommandResult { stdout: "make test\0" }
    expect run_command("search --null make", "logs") == CommandResult { stdout: "make test\0" }
    expect run_command("search --stdin", "make\rtest") == CommandResult {}
  })
}

test "a search needs the daemon, and finds a long command that waited in the spool" {
  with_eight_runs(() => {
    kill()
    expect run_command("search logs").exit_code == 1
    enter(1, 9, "/work/web", "for x in a b\ndo ping $x\ndone")
    start_daemon()
    expect run_command("search --folder /tmp --stdin --null", "ping\tfor")
      == CommandResult { stdout: "for x in a b\ndo ping $x\ndone\0" }
    expect found("ping for") == "9"
  })
}

test "a word and a command can have any bytes" {
  with_daemon(() => {
    text = concat(["echo '\u{1b}", [0xff], "'"])
    enter(7, 1, "/a\tb", text)
    enter(7, 2, "/", concat(["echo ", [0xfe]]))
    expect run_command("search --stdin", [0xff]).stdout.ends_with("\t7\t0\t/a�b\t1\techo '��'\n")

    process = start_command("search --null \"'\"")
    expect process.wait_for_exit(1s) == 0
    expect process.stdout_bytes() == concat([text, [0]])
  })
}

test "a search shows nothing that's forgotten, and leaves no trace" {
  with_eight_runs(() => {
    since = checkpoint()
    forget("API")
    journal = read_file("keep/journal")
    expect found("api") == "1"
    expect run_command("search --folder /tmp --stdin", "API hunter2") == CommandResult {}
    for word in ["API", "hunter2"] {
      expect count_files_containing(word) == 0 and not since.was_logged(word)
    }

    expect count_writes_containing("hunter2") == 0
    expect listed().size == 7 and read_file("keep/journal") == journal
  })
}

test "a run that was interrupted or has no status neither worked nor failed" {
  with_eight_runs(() => {
    expect found("--failed") == "2, 4"
    expect found("logs --worked") == "1"
    expect found("--worked") == "6 (2), 1"
  })
}

test "--in takes a folder and those below it, and one run has to pass every filter" {
  with_eight_runs(() => {
    expect found("make --in /work/api/") == "3 (2)"
    expect found("make --in /work/api/ --failed") == "2"
    expect found("make --in /work/web --failed") == ""
    expect found("--in /work/ap") == ""
    expect found("--in /") == found("")
  })
}

test "a relative --in starts from where I am" {
  with_eight_runs(() => {
    expect found("--in ../api", folder: "/work/web") == "3 (2), 1"
    expect found("--in .//src/", folder: "/work/web/../api") == "3"
    expect output_of("PWD=/work/api/src search --null --in .") == ["make test\0"]
    expect output_of("PWD=/work/api search --null --folder src --in .") == ["make test\0"]
    expect output_of("search --null --in /work/api/src") == ["make test\0"]
    expect run_command("search --in .") == CommandResult {
      exit_code: 1,
      stderr: "histkeep: a relative --in needs an absolute --folder or $PWD\n",
    }
  })
}

test "--in finds a run whose own folder has an extra slash" {
  with_daemon(() => {
    enter(7, 1, "//work", "make")
    enter(7, 2, "work", "ls")
    expect found("--in .", folder: "//work") == "1"
    expect found("--in /work") == "1"
  })
}

test "--since includes its time, and --before doesn't" {
  with_eight_runs(() => {
    (third, _) = output_of("list")[2].cut('\t')
    expect found("make --since {third}") == "6 (2)"
    expect found("make --before {third}") == "2"
    expect found("make --since {third} --before {third}") == ""
    expect found("make --since {third} --failed") == ""
    expect found("make --since 1h") == "6 (3)"
    expect found("make --before 1h") == ""

    move_clock(2h)
    expect found("make --since 1h") == ""
    expect found("make --since 1d --before 90m") == "6 (3)"
  })
}

test "an age can reach back before any date" {
  with_eight_runs(() => {
    age = each("999999d", "99999999999999999999999d")
    expect found("make --since {age}") == "6 (3)"
    expect found("make --before {age}") == ""
  })
}

test "an unreadable time, or --worked with --failed, is a wrong command line" {
  with_machine(() => {
    for options in ["--since yesterday", "--since 5", "--before 5", "--worked --failed"] {
      expect run_command("search {options}").exit_code == 2
    }
  })
}

// Among the texts that begin with "git", the sequence would be worth 300 points and not 100.
test "words don't change the points for a sequence" {
  with_daemon(() => {
    for index, text in ["git old", "a", "b", "c", "histkeep search"] {
      enter(index, 1, "/", "cd")
      enter(index, 2, "/elsewhere", text)
    }

    enter(7, 1, "/app", "git here")
    enter(7, 2, "/", "cd")
    expect output_of("suggest git --folder /app --session 7") == ["git old", "git here"]
    expect found("git --session 7", folder: "/app") == "11, 2"
    expect found("git --session 7", folder: "/tmp") == "2, 11"
    expect found("git", folder: "/tmp") == "11, 2"
  })
}

// Each word has the samples' lines that it's in, which were worked out by hand.
table Word | text: Str | lines: List<Line> {
  git      | "git"     | [:git_add, :git_commit, :git]
  m        | "m"       | [:git_commit, :make, :make_test]
  t        | "t"       | [:git_add, :git_commit, :git, :make_test]
  spaced   | "t a"     | [:git_add]
  capital  | "Make"    | []
}

data Question {
  words: [Word?; 2],
  within: Folder?,
  worked: Bool?,
  since: Second?,
  before: Second?,
  folder: Folder?,
  session: Small?,
  limit: u8,
}

type Second = Int where 0 <= it <= 8

fn Question.search(self) -> Search {
  Search {
    words: @words.filter_map(word => word?.text).map(text => copy text),
    filters: Filters {
      within: @within?.path,
      outcome: @worked.map(worked => if worked { Outcome.worked } else { Outcome.failed }),
      since: @since.map(second => Moment.from_seconds(second)),
      before: @before.map(second => Moment.from_seconds(second)),
    },
    folder: @folder?.path,
    session: @session,
    limit: @limit % 7,
  }
}

// The model follows README.md's words, and takes only its order from the program.
fn model_counts(run: Typed, question: Question) -> Bool {
  is_within = match question.within {
    none | some(:root) => true
    some(:app) => run.folder is :app | :app_src
    some(folder) => run.folder == folder
  }

  ended_so = match question.worked {
    none => true
    some(worked) => run.ending == if worked { Ending.worked } else { Ending.failed }
  }

  is_within
    and ended_so
    and (question.since else 0) <= run.second % 8 < (question.before else 8)
    and question.words.all(given => given is not some(word) or word.lines.has(run.line))
}

fn model_hits(typed: [Typed], question: Question) -> List<Hit> {
  query = Query { prefix: "", folder: question.folder?.path, session: question.session, limit: 99 }
  var hits = List<Hit>()
  for text in ranking.suggest(history_of(events_of(typed)), query) {
    runs = List
      .filled_by(typed.size, i => i)
      .filter(i => typed[i].line.text == text and model_counts(typed[i], question))
    last = runs.max_by(i => (typed[i].second % 8, typed[i].session, i)) else continue
    run = typed[last]
    number = typed[..last + 1].count(other => other.session == run.session)
    command = Command {
      id: events.Id { session: run.session, number },
      at: Moment.from_seconds(run.second % 8),
      folder: run.folder.path,
      text,
    }

    hits.push(Hit { latest: Run { command, status: run.ending.status }, runs: runs.size })
  }

  hits.truncate(question.limit % 7)
  hits
}

test "a search matches a plain model" (typed: List<Typed>, question: Question) {
  expect find(history_of(events_of(typed)), question.search()) == model_hits(typed, question)
}
