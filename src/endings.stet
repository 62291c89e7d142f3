// A line may end in LF, CRLF or a CR alone. The rest of the program only has to know of LF.
part proofs/endings

pub fn to_line_feeds(text: Str) -> Text {
  claim not result.has('\r')

  text.replace("\r\n", "\n").replace("\r", "\n")
}

// Whichever ending a file has, it's read as the same text.
pub proof fn ending_changes_nothing(text: Str, lines: [List<u8>], ending: [u8]) {
  require ending == "\n" or ending == "\r\n" or ending == "\r"
  require every line in lines { not line.has('\r') and not line.has('\n') }
  require text.bytes == lines.join(ending)
  claim to_line_feeds(text).bytes == lines.join("\n")

  replace_joints(lines, ending, "\n")
  nothing_to_replace(lines.join("\n"), "\r\n", 0)
  nothing_to_replace(lines.join("\r"), "\r\n", 1)
}
