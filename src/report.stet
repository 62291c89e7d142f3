// What the letterer sees: the lines, centered, and then the balloon's size.
import unicode
import ./dialogue { spells }
import ./fitting { Layout }
import ./lengths
import ./markup { chars_of, words_in }
import ./oval { Oval }
import ./ruler { Ruler, are_breaks, line_width, line_widths }
import ./shape { bulges, has_bulge }

part proofs/report

// One printed line. If its width is shown, that comes after the margin.
pub data Row { indent: Size, line: Text, margin: Size, width: Text? }

// Each row spells the words between two breaks, and has their measured width if that's asked for.
pub spec fn are_rows(
  rows: [Row],
  words: [dialogue.Word],
  word_widths: [ruler.Word],
  breaks: [Int],
  show_widths: Bool,
) -> Bool {
  rows.size == breaks.size - 1 and every at, row in rows {
    (start, end) = (breaks[at], breaks[at + 1])
    0 <= start < end <= words.size and spells(row.line, words[start..end]) and match row.width {
      some(width) => show_widths and is_shown(width, line_width(word_widths, start, end))
      none => not show_widths
    }
  }
}

pub spec fn is_shown(digits: Str, length: Int) -> Bool {
  Int.min_value() <= length <= Int.max_value() and digits == lengths.show(length)
}

pub spec fn row_bytes(row: Row) -> [u8] {
  beside = if row.width is some(width) {
    repeated_byte(' ', row.margin + 3) + width.bytes
  } else {
    []
  }

  repeated_byte(' ', row.indent) + row.line.bytes + beside + ['\n']
}

pub spec fn size_bytes(balloon: Oval, tapers: Bool) -> [u8] {
  size = "\nballoon: {lengths.show(balloon.width)} wide, {lengths.show(balloon.height)} high"
  size + if tapers { "\n" } else { " (too brief to taper)\n" }
}

// The report is the layout's rows, a blank line and the balloon's size, with nothing else. The size
// has a remark exactly when those rows don't taper.
pub spec fn shows(
  report: [u8],
  words: [dialogue.Word],
  word_widths: [ruler.Word],
  layout: Layout,
  show_widths: Bool,
) -> Bool {
  tapers = bulges(line_widths(word_widths, layout.breaks))
  any rows: List<Row> {
    are_rows(rows, words, word_widths, layout.breaks, show_widths)
      and report == rows.flat_map(row => row_bytes(row)) + size_bytes(layout.balloon, tapers)
  }
}

// Read from the top down, the rows give every word once, whole, in order and with its emphasis.
pub proof fn rows_read_back(
  rows: [Row],
  words: [dialogue.Word],
  word_widths: [ruler.Word],
  breaks: [Int],
  show_widths: Bool,
) {
  require are_rows(rows, words, word_widths, breaks, show_widths), are_breaks(word_widths, breaks)
  require words.size == word_widths.size, dialogue.are_unbroken(words)
  claim rows.flat_map(row => words_in(chars_of(row.line))) == words

  top_rows_read_back(rows, words, word_widths, breaks, show_widths, rows.size)
}

pub fn text(words: [dialogue.Word], ruler: Ruler, layout: Layout, show_widths: Bool) -> Text {
  proved require words.size == ruler.words.size and are_breaks(ruler.words, layout.breaks)
  claim shows(result, words, ruler.words, layout, show_widths)

  rows = centered_rows(words, ruler, layout.breaks, show_widths)
  var report = ""
  for at, row in rows {
    invariant report.bytes == rows[..at].flat_map(done => row_bytes(done))

    report.add(row.text())
  }

  report + size_text(layout.balloon, has_bulge(ruler.widths(layout.breaks)))
}

fn size_text(balloon: Oval, tapers: Bool) -> Text {
  claim result.bytes == size_bytes(balloon, tapers)

  remark = if tapers { "" } else { " (too brief to taper)" }
  "\nballoon: {lengths.show(balloon.width)} wide, {lengths.show(balloon.height)} high{remark}\n"
}

fn centered_rows(
  words: [dialogue.Word],
  ruler: Ruler,
  breaks: [Int],
  show_widths: Bool,
) -> List<Row> {
  proved require words.size == ruler.words.size and are_breaks(ruler.words, breaks)
  claim are_rows(result, words, ruler.words, breaks, show_widths)

  lines = List.filled_by(breaks.size - 1, row => {
    dialogue.write_line(words[breaks[row]..breaks[row + 1]])
  })

  columns = lines.map(line => unicode.display_width(line)).max() else panic("a layout has a line")

  var rows = List<Row>()
  for at, line in lines {
    spare = columns - unicode.display_width(line)
    width: Text? = if show_widths {
      lengths.show(ruler.width(breaks[at], breaks[at + 1]))
    } else {
      none
    }

    rows.push(Row { indent: spare / 2, line, margin: spare - spare / 2, width })
  }

  rows
}

fn Row.text(self) -> Text {
  claim result.bytes == row_bytes(self)

  centered = " ".repeat(@indent) + @line
  if @width is some(width) {
    "{centered}{" ".repeat(@margin + 3)}{width}\n"
  } else {
    "{centered}\n"
  }
}
