import random { Rng }
import ./ruler { Ruler, Word }

// A ruler for words of these widths, with the same space between each two.
pub fn ruler_of(widths: [Size], space: Size) -> Ruler {
  Ruler(widths.map(width => Word { width, space_after: space }))
}

// Ends each line with LF, CRLF or a CR alone.
pub fn with_mixed_endings(lines: [Text], edit rng: Rng) -> Text {
  var text = ""
  for line in lines {
    text.add(line)

    // An LF straight after a CR would be part of the same ending.
    text.add(["\r", "\r\n", "\n"][rng.below(if text.ends_with("\r") { 2 } else { 3 })])
  }

  text
}
