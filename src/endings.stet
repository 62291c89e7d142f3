// A line may end in LF, CRLF or a CR alone. Each input goes through `to_line_feeds` as it's read,
// so the rest of the program only has to know of LF.
part proofs/endings

pub fn to_line_feeds(text: Str) -> Text {
  claim not result.has('\r')

  text.replace("\r\n", "\n").replace("\r", "\n")
}

pub data Line { number: Int, text: Str }

// Splits a text at its line feeds, and numbers the lines from 1.
pub fn lines_of(text: Str) -> List<Line> {
  claim result.map(line => line.text.bytes) == text.bytes.parts('\n')
  claim every at, line in result { line.number == at + 1 }

  // Str's `lines` would drop a U+FEFF at the start. The byte-order mark is gone by now, so that one
  // is a character like any other.
  var lines = List<Line>()
  for line in text.split('\n') { lines.push(Line { number: lines.size + 1, text: line }) }
  lines
}

// Whichever ending a file has, it's read as the same text.
pub proof fn ending_changes_nothing(text: Str, lines: [List<u8>], ending: [u8]) {
  require ending == "\n" or ending == "\r\n" or ending == "\r"
  require every line in lines { not line.has('\r') and not line.has('\n') }
  require text.bytes == lines.join(ending)
  claim to_line_feeds(text).bytes == lines.join("\n")

  replace_joints(lines, ending, "\n")
  nothing_to_replace(lines.join("\n"), "\r\n", 0)
  nothing_to_replace(lines.join("\r"), "\r\n", 1)
}
