// Reads the command's two inputs: the widths, and a speech or a script.
import io
import ./endings
import ./failure { Failure }
import ./font { Font }
import ./messages

pub fn read_font(path: Path) -> Font {
  font.parse(read_text(path, "the widths")) catch font.BadLine(bad) {
    fail Failure.bad_input([messages.bad_widths(bad)])
  }
}

// Reads the speech or the script. The claims on main's `run` name this call, since a call of
// `read_text` could as well be the one that read the widths.
pub fn read_dialogue(path: Path?, is_script: Bool) -> Text {
  read_text(path, if is_script { "the script" } else { "the speech" })
}

// Reads a file, or standard input if there's none, without the byte-order mark that some editors
// add, and with a line feed for each line ending.
fn read_text(path: Path?, what: Str) -> Text {
  // So whatever reads the text has only line feeds to split at and to count.
  claim if succeeds { not result.has('\r') }

  bytes = io.reader_or_stdin(path).read_all() catch e {
    fail Failure.unreadable("can't read {what}: {e}")
  }

  text = bytes.utf8() else fail Failure.bad_input(["{what} must be UTF-8 text"])
  endings.to_line_feeds(text.trim_prefix("\u{feff}"))
}
