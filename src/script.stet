// Reads a script into its headings and speeches. The dialogue is left as it was typed.
import ./brackets { Brackets }
import ./endings { Line }

part passages, proofs/script

const blanks = ascii_set(" \t")

pub data Speech {
  label: Text,
  brackets: Brackets,
  dialogue: Text,
  line_numbers: LineNumbers,  // Where each line of the dialogue is in the script.
}

pub type LineNumbers = List<Int> where it.size > 0

pub type Mistake =
  | stray_indent
  | after_comment
  | indented_comment
  | hash_digit
  | no_label
  | no_colon
  | unclosed
  | in_brackets(brackets.Mistake)

pub fn Mistake.message(self) -> Str {
  match self {
    :stray_indent => "this line is indented, but there's no speech for it to go on with"
    :after_comment => "this line is indented, but the comment above it has a colon, so there's no speech for it to go on with"
    :indented_comment => "an indented // could be a comment or dialogue (remove the indent, or join the line to the one above)"
    :hash_digit =>
      "a line can't begin with # and then a digit (write a heading as # 1, or a label as FAN #1)"
    :no_label => "a speech has to begin with a label, as in MARA: GET DOWN!"
    :no_colon => "expected a colon after the label and any brackets, as in MARA [3:2]: GET DOWN!"
    :unclosed => "these brackets are never closed"
    :in_brackets(mistake) => mistake.message
  }
}

pub data BadLine { line_number: Int, mistake: Mistake }

// A malformed line is an entry too, so that one run can report every mistake in order.
pub type Entry = heading(Text) | speech(Speech) | malformed(BadLine)

// What a line is. It's skipped if it's blank or a comment with no colon, and an opening is one that
// has to start a speech.
type Kind = skipped | comment_with_colon | heading | indented | opening | malformed(Mistake)

// README.md's list, in its order. No other code looks at how a line begins.
fn kind_of(line: Str) -> Kind {
  claim is_kind(result, line)

  unindented = line.trim_start_chars(blanks)
  if unindented.is_empty() { return :skipped }
  if line.starts_with("//") {
    return if line.has(':') { :comment_with_colon } else { :skipped }
  }

  if line.bytes is ['#', '0'..='9', ..] { return :malformed(:hash_digit) }
  if line.starts_with("#") { return :heading }
  if unindented.starts_with("//") { return :malformed(:indented_comment) }
  if unindented.size < line.size { return :indented }
  :opening
}

pub fn parse(text: Str) -> List<Entry> {
  claim any passages: List<Passage> {
    are_passages(passages, unskipped(endings.lines_of(text))) and are_entries(result, passages)
  }

  lines = endings.lines_of(text)
  var entries = List<Entry>()

  // A comment with a colon may be a speech that was cut, so the indented lines below it mustn't go
  // to the speech above.
  var is_cut_off = false
  spec var passages: List<Passage> = []
  for at, line in lines {
    invariant are_passages(passages, unskipped(lines[..at])) and are_entries(entries, passages)
    invariant is_cut_off == ends_in_comment(passages) and passages.size <= at

    spec before = entries
    kind = kind_of(line.text)
    match kind {
      :skipped => continue
      :comment_with_colon => {}
      :heading => entries.push(:heading(line.text))
      :indented if is_cut_off => entries.push(refused(line, :after_comment))
      :indented => go_on(edit entries, line)
      :opening => entries.push(opened_by(line))
      :malformed(mistake) => entries.push(refused(line, mistake))
    }

    is_cut_off = kind is :comment_with_colon
    proof passages_grow(passages, unskipped(lines[..at]), line)
    proof entries_grow(before, entries, passages, line, kind)
    spec passages = with_line(passages, line)
  }

  entries
}

// Adds an indented line to the speech above it. Below a malformed line, it isn't read.
fn go_on(edit entries: List<Entry>, line: Line) {
  claim has_gone_on(old entries, entries, line)

  if entries.last() is none | some(:heading(_)) {
    entries.push(refused(line, :stray_indent))
  } else if edit entries[entries.size - 1] is :speech(speech) {
    speech.dialogue.push('\n')
    speech.dialogue.add(line.text)
    speech.line_numbers.push(line.number)
  }
}

fn refused(line: Line, mistake: Mistake) -> Entry {
  :malformed(BadLine { line_number: line.number, mistake })
}

// The speech that a line starts, with just that line's dialogue so far.
fn opened_by(line: Line) -> Entry {
  proved require is_kind(:opening, line.text)
  claim is_entry(result, Passage { first: line, rest: [] })

  opening = opening_of(line.text) catch mistake { return refused(line, mistake) }
  listed = if opening.bracketed is some(text) {
    brackets.parse(text) catch mistake { return refused(line, :in_brackets(mistake)) }
  } else {
    Brackets {}
  }

  :speech(Speech {
    label: opening.label,
    brackets: listed,
    dialogue: opening.dialogue,
    line_numbers: [line.number],
  })
}

// The parts of the line that starts a speech.
data Opening { label: Str, bracketed: Str?, dialogue: Str }

fn opening_of(line: Str) -> Opening {
  claim if succeeds { is_opening(line, result) }

  label_end = label_end_in(line) else fail Mistake.no_colon
  label = line[..label_end].trim_end_chars(blanks)
  if label.is_empty() { fail Mistake.no_label }

  rest = line[label_end + 1..]
  if line[label_end] == ':' { return Opening { label, bracketed: none, dialogue: rest } }

  (bracketed, some(after)) = rest.cut(']') else fail Mistake.unclosed
  dialogue = after.trim_start_chars(" ").strip_prefix(":") else fail Mistake.no_colon
  Opening { label, bracketed, dialogue }
}

// The first `[`, or colon that isn't between two digits as in 10:30.
fn label_end_in(line: [u8]) -> Int? {
  claim result == range_list(0, line.size).find_where(at => not may_be_in_label(line, at))

  for at, byte in line {
    if byte == '[' or (byte == ':' and not is_between_digits(line, at)) { return at }
  }

  none
}

fn is_between_digits(line: [u8], at: Int) -> Bool {
  0 < at < line.size - 1 and line[at - 1].is_digit() and line[at + 1].is_digit()
}
