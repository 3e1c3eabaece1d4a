// `histkeep serve` is the daemon, and the other commands are its clients.
import cli
import io
import system
import ./client
import ./command_line { Action }
import ./daemon
import ./home { Home }
import ./hooks
import ./requests

// These two check who is at the other end, and nothing else talks to anyone.
claim never uses network except [client.ask, daemon.serve]

fn main() -> u8 {
  system.private_file_modes()
  action = command_line.read() catch e { return cli.report(e) }
  perform(action) catch e { return io.report(1, "histkeep: {e}") }
  0
}

fn perform(action: Action) {
  // A bad setting is reported before any input is asked for, and even if that would be blank.
  if action is not :bash_hook | :new_session { _ = home.find_folder() }

  match action {
    :serve => daemon.serve(Home.open())
    :suggest(prefix, options) => requests.suggest(prefix?.text(), options)
    :search(words, options) => requests.search_for(words, options)
    :list(options) => requests.list(options)
    :sessions => requests.sessions()
    :forget(options) => requests.forget(options)
    :allow(options) => requests.allow(options)
    :bash_hook => hooks.print_bash_hook()
    :new_session => hooks.print_new_session()
    :start(options) => hooks.start(options)
    :finish(options) => hooks.finish(options)
    :has => requests.has()
  }
}
