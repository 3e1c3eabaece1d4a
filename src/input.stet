// Reads the texts that are kept off the command line, where any user could see them.
import error
import io
import system
import terminal
import unix { Terminal }
import ./fingerprints { Secret }

// Reads all of standard input, apart from one final newline.
pub fn read_text() -> Text {
  bytes = io.read_stdin()
  system.decode_file_name(bytes.strip_suffix("\n") else bytes)
}

// Returns the text to forget or allow, as `verb` says. If none was given, it's asked for, which
// keeps it out of the shell's own history.
pub fn secret(given: Str?, verb: LogLine, if_canceled: LogLine) -> Secret {
  text: Text = given else ask_unseen("Text to {verb}: ", if_canceled)
  Secret.of(text) else fail error.other("the text to {verb} can't be blank")
}

fn ask_unseen(prompt: LogLine, if_canceled: LogLine) -> Text {
  if not Terminal.is_terminal(:input) { return read_text() }
  typed = terminal.read_secret(prompt) else fail error.other(if_canceled)
  system.decode_file_name(typed)
}
