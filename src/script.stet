// Reads a script into its headings and speeches. The dialogue is left as it was typed.
import ./brackets { Brackets }
import ./endings

const blanks = ascii_set(" \t")

pub data Speech {
  label: Text,
  brackets: Brackets,
  dialogue: Text,
  line_numbers: LineNumbers,  // Where each line of the dialogue is in the script.
}

pub type LineNumbers = List<Int> where it.size > 0

pub type Mistake =
  | stray_indent
  | after_comment
  | indented_comment
  | hash_digit
  | no_label
  | no_colon
  | unclosed
  | in_brackets(brackets.Mistake)

pub fn Mistake.message(self) -> Str {
  match self {
    :stray_indent => "this line is indented, but there's no speech for it to go on with"
    :after_comment => "this line is indented, but the comment above it has a colon, so there's no speech for it to go on with"
    :indented_comment => "an indented // could be a comment or dialogue (remove the indent, or join the line to the one above)"
    :hash_digit =>
      "a line can't begin with # and then a digit (write a heading as # 1, or a label as FAN #1)"
    :no_label => "a speech has to begin with a label, as in MARA: GET DOWN!"
    :no_colon => "expected a colon after the label and any brackets, as in MARA [3:2]: GET DOWN!"
    :unclosed => "these brackets are never closed"
    :in_brackets(mistake) => mistake.message
  }
}

pub data BadLine { line_number: Int, mistake: Mistake }

// A malformed line is an entry too, so that one run can report every mistake in order.
pub type Entry = heading(Text) | speech(Speech) | malformed(BadLine)

data Line { number: Int, text: Str }

// A line, and the indented lines that go on with it.
data Passage { first: Line, rest: List<Line> }

// All that a speech may go on past: only spaces and tabs, or a comment with no colon.
spec fn is_skipped(line: [u8]) -> Bool {
  (every byte in line { byte is ' ' | '\t' }) or (line.starts_with("//") and not line.has(':'))
}

// The line begins with `//`, indented or not.
spec fn looks_like_comment(line: [u8]) -> Bool {
  line.trim_start_chars(ascii_set(" \t")).starts_with("//")
}

// Every line is in one passage, in order. One that looks like a comment always starts a passage.
// Any other indented line does only if there's none above it since the last heading.
spec fn are_passages(passages: [Passage], lines: [Line]) -> Bool {
  passages.flat_map(passage => [passage.first] + passage.rest) == lines
    and every at, passage in passages {
      (every line in passage.rest {
        line.is_indented() and not looks_like_comment(line.text) and not passage.first.is_heading()
      })
        and (at == 0
          or passages[at - 1].first.is_heading()
          or not passage.first.is_indented()
          or looks_like_comment(passage.first.text))
    }
}

// A label may hold anything but a `[`, though a colon only with a digit directly on both sides.
spec fn may_be_in_label(line: [u8], at: Int) -> Bool {
  match line.get(at) {
    some(':') => line.get(at - 1) is some('0'..='9') and line.get(at + 1) is some('0'..='9')
    some('[') | none => false
    else => true
  }
}

// The line is just a whole label, any brackets, a colon and the dialogue.
spec fn is_opening(line: [u8], opening: Opening) -> Bool {
  label_end =
    range_list(0, line.size).find_where(at => not may_be_in_label(line, at)) else return false
  rest = line[label_end..]
  opening.label.size > 0
    and opening.label == line[..label_end].trim_end_chars(ascii_set(" \t"))
    and match opening.bracketed {
      none => rest == ":" + opening.dialogue.bytes
      some(items) => rest.starts_with("[")
        and rest[1..].cut(']') is (inside, some(after))
        and inside == items.bytes
        and after.trim_start_chars(ascii_set(" ")) == ":" + opening.dialogue.bytes
    }
}

// A heading is kept as it's written. A speech has its own label and brackets, and all the rest of
// its passage for dialogue. It never starts with a comment.
spec fn is_entry(entry: Entry, passage: Passage) -> Bool {
  first = passage.first
  match entry {
    :heading(text) => first.is_heading() and text == first.text
    :malformed(_) => not first.is_heading()
    :speech(speech) => not first.is_heading() and not first.is_indented() and any opening: Opening {
      not looks_like_comment(first.text)
        and is_opening(first.text, opening)
        and speech.label == opening.label
        and are_listed(speech.brackets, opening.bracketed)
        and speech.dialogue
          == ([opening.dialogue.bytes] + passage.rest.map(line => line.text.bytes)).join("\n")
    }
  }
}

// Each passage has its entry, in order, unless it's just a comment.
spec fn are_entries(entries: [Entry], passages: [Passage]) -> Bool {
  kept =
    passages.filter(passage => passage.rest.size > 0 or not passage.first.text.starts_with("//"))
  entries.size == kept.size and every at, entry in entries { is_entry(entry, kept[at]) }
}

spec fn are_listed(listed: Brackets, bracketed: Str?) -> Bool {
  items = bracketed else return listed.ratios.is_empty() and listed.room is none
  brackets.parse(items) returns parsed and parsed == listed
}

pub fn parse(text: Str) -> List<Entry> {
  claim any passages: List<Passage> {
    are_passages(passages, lines_of(text)) and are_entries(result, passages)
  }

  var passages = passages_of(lines_of(text))
  passages.retain(passage => passage.has_entry())
  passages.map(passage => entry_of(passage))
}

// The lines that aren't skipped.
fn lines_of(text: Str) -> List<Line> {
  claim result.map(line => line.text.bytes)
    == text.bytes.parts('\n').filter(line => not is_skipped(line))

  var lines = List<Line>()
  for line in endings.lines_of(text) {
    if line.text.trim_end_chars(blanks).is_empty() { continue }

    // A comment with a colon may be the first line of a speech that was cut.
    if line.text.starts_with("//") and not line.text.has(':') { continue }
    lines.push(Line { number: line.number, text: line.text })
  }

  lines
}

fn Line.is_heading(self) -> Bool { @text.starts_with("#") and not @starts_with_hash_digit() }

// A line that begins with #1 could be meant as a heading or as a speech.
fn Line.starts_with_hash_digit(self) -> Bool { @text.bytes is ['#', '0'..='9', ..] }

fn Line.is_comment(self) -> Bool { @text.starts_with("//") }

fn Line.is_indented(self) -> Bool { @text.starts_with(" ") or @text.starts_with("\t") }

fn Line.is_indented_comment(self) -> Bool {
  @is_indented() and @text.trim_start_chars(blanks).starts_with("//")
}

fn passages_of(lines: [Line]) -> List<Passage> {
  claim are_passages(result, lines)

  var passages = List<Passage>()
  for at, line in lines {
    invariant are_passages(passages, lines[..at])

    goes_on = line.is_indented() and not line.is_indented_comment()
    prove goes_on == (line.is_indented() and not looks_like_comment(line.text))
    if goes_on and edit passages.last() is some(above) and not above.first.is_heading() {
      above.rest.push(line)
    } else {
      passages.push(Passage { first: line, rest: [] })
    }
  }

  passages
}

// Once a comment has ended the speech above, it only matters if indented lines follow it.
fn Passage.has_entry(self) -> Bool { @rest.size > 0 or not @first.is_comment() }

fn entry_of(passage: Passage) -> Entry {
  require passage.has_entry()
  claim is_entry(result, passage)

  if passage.first.is_heading() { return :heading(passage.first.text) }
  if passage.first.is_comment() {
    return :malformed(BadLine { line_number: passage.rest[0].number, mistake: :after_comment })
  }

  speech = speech_of(passage) catch mistake {
    return :malformed(BadLine { line_number: passage.first.number, mistake })
  }

  :speech(speech)
}

fn speech_of(passage: Passage) -> Speech fails Mistake {
  if passage.first.is_indented_comment() { fail Mistake.indented_comment }
  if passage.first.is_indented() { fail Mistake.stray_indent }
  if passage.first.starts_with_hash_digit() { fail Mistake.hash_digit }

  opening = opening_of(passage.first.text)
  listed = if opening.bracketed is some(text) {
    brackets.parse(text) catch mistake { fail Mistake.in_brackets(mistake) }
  } else {
    Brackets {}
  }

  Speech {
    label: opening.label,
    brackets: listed,
    dialogue: ([opening.dialogue] + passage.rest.map(line => line.text)).join("\n"),
    line_numbers: [passage.first.number] + passage.rest.map(line => line.number),
  }
}

// The parts of the line that starts a speech.
data Opening { label: Str, bracketed: Str?, dialogue: Str }

fn opening_of(line: Str) -> Opening {
  claim if succeeds { is_opening(line, result) }

  label_end = label_end_in(line) else fail Mistake.no_colon
  label = line[..label_end].trim_end_chars(blanks)
  if label.is_empty() { fail Mistake.no_label }

  rest = line[label_end + 1..]
  if line[label_end] == ':' { return Opening { label, bracketed: none, dialogue: rest } }

  (bracketed, some(after)) = rest.cut(']') else fail Mistake.unclosed
  dialogue = after.trim_start_chars(" ").strip_prefix(":") else fail Mistake.no_colon
  Opening { label, bracketed, dialogue }
}

// The first `[`, or colon that isn't between two digits as in 10:30.
fn label_end_in(line: [u8]) -> Int? {
  claim result == range_list(0, line.size).find_where(at => not may_be_in_label(line, at))

  for at, byte in line {
    if byte == '[' or (byte == ':' and not is_between_digits(line, at)) { return at }
  }

  none
}

fn is_between_digits(line: [u8], at: Int) -> Bool {
  0 < at < line.size - 1 and line[at - 1].is_digit() and line[at + 1].is_digit()
}
