import random { Rng }
import ./ruler { Ruler, Word }

// A ruler for words of these widths, with the same space between each two.
pub fn ruler_of(widths: [Size], space: Size) -> Ruler {
  Ruler(widths.map(width => Word { width, space_after: space }))
}

// Ends each line with LF, CRLF or a CR alone.
pub fn with_mixed_endings(lines: [Text], edit rng: Rng) -> Text {
  var text = ""
  for line in lines {
    text.add(line)

    // An LF straight after a CR would be part of the same ending.
    text.add(["\r", "\r\n", "\n"][rng.below(if text.ends_with("\r") { 2 } else { 3 })])
  }

  text
}

pub data PrintedSize { width: Int, height: Int }

// Reads the balloon's size, in thousandths, from what's printed for one speech.
pub fn printed_size(output: Str) -> PrintedSize {
  (_, some(size)) = output.cut_text("\nballoon: ") else panic("no size was printed")
  [width, height] = size.words().filter_map(word => word.to_float()) else panic("two sizes")
  PrintedSize { width: thousandths(width), height: thousandths(height) }
}

fn thousandths(units: F64) -> Int {
  (units * 1000.0).round().to_int() else panic("it's a length")
}
