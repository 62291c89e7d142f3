// Reads a script into its headings and speeches. The dialogue is left as it was typed.
import ./brackets { Brackets }

const blanks = ascii_set(" \t")

pub data Speech {
  label: Text,
  brackets: Brackets,
  dialogue: Text,
  line_numbers: LineNumbers,  // Where each line of the dialogue is in the script.
}

pub type LineNumbers = List<Int> where it.size > 0

pub type Mistake = stray_indent | no_label | no_colon | unclosed | in_brackets(brackets.Mistake)

pub fn Mistake.message(self) -> Str {
  match self {
    :stray_indent => "this line is indented, but there's no speech for it to go on with"
    :no_label => "a speech has to begin with a label, as in MARA: GET DOWN!"
    :no_colon => "expected a colon after the label and any brackets, as in MARA [3:2]: GET DOWN!"
    :unclosed => "these brackets are never closed"
    :in_brackets(mistake) => mistake.message
  }
}

pub data BadLine { line_number: Int, mistake: Mistake }

// A malformed line is an entry too, so that one run can report every mistake in order.
pub type Entry = heading(Text) | speech(Speech) | malformed(BadLine)

data Line { number: Int, text: Str }

// A line, and the indented lines that go on with it.
data Passage { first: Line, rest: List<Line> }

pub fn parse(text: Str) -> List<Entry> {
  passages_of(lines_of(text)).map(passage => entry_of(passage))
}

// The lines that aren't skipped.
fn lines_of(text: Str) -> List<Line> {
  var lines = List<Line>()

  // Str's `lines` would drop a U+FEFF at the start, but the caller has taken off the byte-order
  // mark.
  for index, bytes in text.bytes.lines() {
    line = bytes.utf8() else panic("a line break is never inside a character")
    if line.trim_end_chars(blanks).is_empty() or line.starts_with("//") { continue }
    lines.push(Line { number: index + 1, text: line })
  }

  lines
}

fn Line.is_heading(self) -> Bool { @text.starts_with("#") }

fn Line.is_indented(self) -> Bool { @text.starts_with(" ") or @text.starts_with("\t") }

fn passages_of(lines: [Line]) -> List<Passage> {
  var passages = List<Passage>()
  for line in lines {
    if line.is_indented() and edit passages.last() is some(above) and not above.first.is_heading() {
      above.rest.push(line)
    } else {
      passages.push(Passage { first: line, rest: [] })
    }
  }

  passages
}

fn entry_of(passage: Passage) -> Entry {
  if passage.first.is_heading() { return :heading(passage.first.text) }

  speech = speech_of(passage) catch mistake {
    return :malformed(BadLine { line_number: passage.first.number, mistake })
  }

  :speech(speech)
}

fn speech_of(passage: Passage) -> Speech fails Mistake {
  if passage.first.is_indented() { fail Mistake.stray_indent }

  opening = opening_of(passage.first.text)
  listed = if opening.bracketed is some(text) {
    brackets.parse(text) catch mistake { fail Mistake.in_brackets(mistake) }
  } else {
    Brackets {}
  }

  Speech {
    label: opening.label,
    brackets: listed,
    dialogue: ([opening.dialogue] + passage.rest.map(line => line.text)).join("\n"),
    line_numbers: [passage.first.number] + passage.rest.map(line => line.number),
  }
}

// The parts of the line that starts a speech.
data Opening { label: Str, bracketed: Str?, dialogue: Str }

fn opening_of(line: Str) -> Opening {
  label_end = line.bytes.find_in(ascii_set("[:")) else fail Mistake.no_colon
  label = line[..label_end].trim_end_chars(blanks)
  if label.is_empty() { fail Mistake.no_label }

  rest = line[label_end + 1..]
  if line[label_end] == ':' { return Opening { label, bracketed: none, dialogue: rest } }

  (bracketed, some(after)) = rest.cut(']') else fail Mistake.unclosed
  dialogue = after.trim_start_chars(" ").strip_prefix(":") else fail Mistake.no_colon
  Opening { label, bracketed, dialogue }
}
