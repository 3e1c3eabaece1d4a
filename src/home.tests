// Where the history is kept, and that no other user can read it or add to it.
import file_details
import net
import sockets { Credentials, Sockets }
import server/scenarios {
  CommandResult, count_files_containing, count_writes_containing, main_host, read_file, run_command,
  start_command, wait,
}
import ./machine {
  enter, file_text, output_of, report_start, start_daemon, with_daemon, with_machine,
}
import ./main

with scenarios

// Each command is here once, under what it needs.
const needing_daemon: List<Text> = [
  "suggest", "search", "list", "sessions", "forget make", "allow make", "has",
]

const needing_folder: List<Text> = needing_daemon
  + ["start --session 7 --number 2 --folder /", "finish --session 7 --number 2 --status 0", "serve"]

const needing_nothing: List<Text> = ["bash-hook", "new-session"]

fn first_word(line: Str) -> Text { line.trim().cut(' ').0 }

test "the tests' lists have every command that --help does" {
  with_machine(() => {
    commands =
      output_of("--help").filter(line => line.starts_with("  ") and not line.contains("--help"))
    expect commands.map(line => first_word(line)).sorted()
      == (needing_folder + needing_nothing).map(line => first_word(line)).sorted()
  })
}

fn folder_refusal() -> CommandResult {
  CommandResult {
    exit_code: 1,
    stderr: "histkeep: \"/here/keep\" has to belong to you, with mode 700\n",
  }
}

test "every command refuses a folder that belongs to another user" {
  with_daemon(() => {
    enter(7, 1, "/", "make")
    main_host().run_function(() => file_details.chown("keep", 1000, none) catch e { panic("{e}") })
    for command in needing_folder { expect run_command(command, "private") == folder_refusal() }
    expect count_writes_containing("private") == 0
  })
}

test "every command refuses a folder that gives others any access" {
  with_daemon(() => {
    mode = 0o700 | (1 << each(0..6))
    main_host().run_function(() => file_details.chmod("keep", mode) catch e { panic("{e}") })
    for command in needing_folder { expect run_command(command, "private") == folder_refusal() }
  })
}

// Reports that this user is at the other end of every socket, or with none, that it can't tell.
type StrangePeers { user: Int? }

StrangePeers is Sockets {
  forward open,
    pair,
    set_option,
    get_option,
    bind,
    listen,
    connect,
    peer_address,
    local_address,
    original_destination,
    peer_namespaces,
    set_permissions,
    send_descriptors,
    receive_descriptors,
    inherited,
    inherited_input,
    interfaces

  fn peer_credentials(self, _connection: net.Conn) -> Sockets.peer_credentials {
    user = @user else return :unknown
    :known(Credentials { process: 99, user, group: 0 })
  }
}

// The program "visited" is the real main, but whoever it talks to seems to be `peer`. The program
// "main" sees nothing amiss, so it plays a stranger who makes no check of their own.
fn with_stranger(peer: Int?, scene: fn()) {
  scenarios.run(
    main.main,
    autostart: false,
    settings: ["HISTKEEP_DIR=/here/keep"],
    other_programs: _ => with Sockets = StrangePeers { user: peer } { main.main() },
    scene,
  )
}

fn run_visited(arguments: Str, input: Str = "") -> CommandResult {
  run_command("HISTKEEP_DIR=/here/keep {arguments}", input, "visited")
}

test "the daemon tells another user nothing, and takes nothing from them" {
  with_stranger(each(some(1000), none), () => {
    enter(7, 1, "/", "make")
    _ = start_command("HISTKEEP_DIR=/here/keep serve", program: "visited")
    wait(1s)
    journal = read_file("keep/journal")
    expect journal?.count("make") == 1

    for question in needing_daemon {
      expect run_command(question)
        == CommandResult { exit_code: 1, stderr: "histkeep: the connection was lost\n" }
    }

    // The hook falls back on the spool, which the folder's mode would deny to a real stranger.
    expect report_start(8, 1, "/", "planted") == CommandResult {}
    expect file_text("spool").count("planted") == 1
    expect read_file("keep/journal") == journal and read_file("keep/forgotten") is none
  })
}

test "a client sends nothing to another user's daemon" {
  with_stranger(each(some(1000), none), () => {
    start_daemon()
    enter(7, 1, "/", "make")
    journal = read_file("keep/journal")

    for question in needing_daemon {
      expect run_visited(question)
        == CommandResult { exit_code: 1, stderr: "histkeep: the daemon is another user's\n" }
    }

    expect run_visited("start --session 7 --number 2 --folder /", "private") == CommandResult {}
    wait(1s)
    expect file_text("spool").count("private") == 1
    expect read_file("keep/journal") == journal and read_file("keep/forgotten") is none
  })
}

test "the folder comes from the first variable that's set" {
  scenarios.run(main.main, autostart: false, () => {
    (variables, folder) = each(
      ("HISTKEEP_DIR=/keep XDG_STATE_HOME=/state HOME=/ann", "/keep"),
      ("XDG_STATE_HOME=/state HOME=/ann", "/state/histkeep"),
      ("HOME=/ann", "/ann/.local/state/histkeep"),
      ("HISTKEEP_DIR= XDG_STATE_HOME= HOME=/ann", "/ann/.local/state/histkeep"),
    )
    expect run_command("{variables} start --session 7 --number 1 --folder /", "make")
      == CommandResult {}
    expect read_file("{folder}/spool")?.count("make") == 1
  })
}

fn relative_refusal(name: Str) -> CommandResult {
  CommandResult { exit_code: 1, stderr: "histkeep: {name} has to be an absolute path\n" }
}

// Returns how many files and folders the machine has.
fn count_names() -> Int {
  main_host().edit_disk(disk => disk.files.size + disk.folders.size)
}

test "every command that needs the folder refuses a relative one, and creates nothing" {
  scenarios.run(main.main, autostart: false, () => {
    (name, value) = each(("HISTKEEP_DIR", "keep"), ("HISTKEEP_DIR", "'~/keep'"), ("HOME", "h"))
    names_before = count_names()

    // With no input, `start` has nothing to record and `forget` has no text, but they still say so.
    for command in needing_folder + ["forget", "allow"] {
      for input in ["echo hunter2", ""] {
        expect run_command("{name}={value} {command}", input) == relative_refusal(name)
      }
    }

    for command in needing_nothing {
      expect run_command("{name}={value} {command}").exit_code == 0
    }

    expect count_names() == names_before
  })
}

test "has gives no answer from a folder that's refused" {
  with_daemon(() => {
    enter(7, 1, "/", "make")
    expect run_command("has", "make\n") == CommandResult { stdout: "yes\n" }
    main_host().run_function(() => file_details.chmod("keep", 0o750) catch e { panic("{e}") })
    expect run_command("has", "make\n") == folder_refusal()

    names_before = count_names()
    expect run_command("HISTKEEP_DIR=rel has", "make\n") == relative_refusal("HISTKEEP_DIR")
    expect count_names() == names_before
  })
}

// Returns the word that sets a variable, and its value if that isn't empty.
fn each_setting(name: Str, absolute: Str) -> (Text, Text?) {
  value = each(none, some(""), some(absolute), some("rel"), some("~/rel"), some(" {absolute}"))
    else return ("", none)
  ("{name}='{value}'", if value.is_empty() { none } else { value })
}

test "under any mix of settings, a command goes to one absolute folder or nowhere" {
  scenarios.run(main.main, autostart: false, () => {
    (own_word, own) = each_setting("HISTKEEP_DIR", "/keep")
    (state_word, state) = each_setting("XDG_STATE_HOME", "/state")
    (home_word, home) = each_setting("HOME", "/ann")
    names_before = count_names()
    result = run_command(
      "{own_word} {state_word} {home_word} start --session 7 --number 1 --folder /",
      "make",
    )

    folder: Text? = match (own, state, home) {
      (some("/keep"), _, _) => "/keep"
      (none, some("/state"), _) => "/state/histkeep"
      (none, _, some("/ann")) => "/ann/.local/state/histkeep"
      else => none
    }

    if folder is some(path) {
      expect result == CommandResult {}
      expect read_file("{path}/spool")?.count("make") == 1 and count_files_containing("make") == 1
    } else {
      expect result.exit_code == 1 and count_names() == names_before
      expect result.stderr.starts_with(
        if own is none { "histkeep: HOME" } else { "histkeep: HISTKEEP_DIR" }
      )
    }
  })
}
