// The private folder that holds the socket and all of the daemon's files.
import error
import file_details
import io
import net
import settings
import sockets { Sockets }
import unix { Process }

pub type Home { pub readonly folder: Path }
  // Where the history is kept never depends on the working folder.
  claim @folder.display().starts_with("/")

// Returns the folder that the settings name, without touching the disk.
pub fn find_folder() -> Path {
  if settings.path("HISTKEEP_DIR") is some(folder) {
    if not is_absolute(folder) { fail error.other("HISTKEEP_DIR has to be an absolute path") }
    return folder
  }

  // The XDG convention is to ignore a relative path.
  if settings.path("XDG_STATE_HOME/histkeep") is some(folder) and is_absolute(folder) {
    return folder
  }

  folder =
    settings.path("HOME/.local/state/histkeep") else fail settings.invalid("HOME", "it isn't set")
  if not is_absolute(folder) { fail error.other("HOME has to be an absolute path") }
  folder
}

fn is_absolute(path: Path) -> Bool { path.display().starts_with("/") }

// Makes the folder if it's missing, and refuses one that another user could get into.
pub fn Home.open() -> Home {
  claim if succeeds {
    any file_details.metadata(path, _) returned found {
      path == result.folder
        and found is some(details)
        and details.mode % 0o100 == 0
        and last Process.user returned user
        and details.user == user
    }
  }

  folder = find_folder()
  if not io.exists(folder) { io.make_private_folders(folder) }

  details = file_details.metadata(folder, true) else fail io.error(folder, :missing)
  if details.user != Process.user() or (details.mode & 0o077) != 0 {
    fail error.other("{folder.display()} has to belong to you, with mode 700")
  }

  Home { folder }
}

pub fn Home.socket(self) -> Path { "{@folder}/socket" }
pub fn Home.lock(self) -> Path { "{@folder}/lock" }
pub fn Home.journal(self) -> Path { "{@folder}/journal" }
pub fn Home.spool(self) -> Path { "{@folder}/spool" }
pub fn Home.forgotten(self) -> Path { "{@folder}/forgotten" }

// Both ends of a connection ask this before they send or believe anything.
pub fn is_same_user(connection: net.Conn) -> Bool {
  claim if result {
    last Sockets.peer_credentials(connection) returned :known(peer)
      and last Process.user returned user
      and peer.user == user
  }

  Sockets.peer_credentials(connection) is :known(peer) and peer.user == Process.user()
}
