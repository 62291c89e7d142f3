// What a script means, by the rules in README.md. Nothing here runs, and nothing here calls the
// reader in script.stet, which is proved against it.
part of script

// A line, and the indented lines that go on with it.
spec data Passage { first: Line, rest: List<Line> }

// All that a speech may go on past: only spaces and tabs, or a comment with no colon.
spec fn is_skipped(line: [u8]) -> Bool {
  (every byte in line { byte is ' ' | '\t' }) or (line.starts_with("//") and not line.has(':'))
}

spec fn unskipped(lines: [Line]) -> [Line] { lines.filter(line => not is_skipped(line.text)) }

spec fn is_heading(line: [u8]) -> Bool {
  line.get(0) is some('#') and line.get(1) is not some('0'..='9')
}

spec fn is_indented(line: [u8]) -> Bool { line.get(0) is some(' ' | '\t') }

// The line begins with `//`, indented or not.
spec fn looks_like_comment(line: [u8]) -> Bool {
  line.trim_start_chars(ascii_set(" \t")).starts_with("//")
}

// Every line is in one passage, in order. One that looks like a comment always starts a passage.
// Any other indented line does only if there's none above it since the last heading.
spec fn are_passages(passages: [Passage], lines: [Line]) -> Bool {
  passages.flat_map(passage => [passage.first] + passage.rest) == lines
    and every at, passage in passages {
      (every line in passage.rest {
        is_indented(line.text)
          and not looks_like_comment(line.text)
          and not is_heading(passage.first.text)
      })
        and (at == 0
          or is_heading(passages[at - 1].first.text)
          or not is_indented(passage.first.text)
          or looks_like_comment(passage.first.text))
    }
}

// A label may hold anything but a `[`, though a colon only with a digit directly on both sides.
spec fn may_be_in_label(line: [u8], at: Int) -> Bool {
  match line.get(at) {
    some(':') => line.get(at - 1) is some('0'..='9') and line.get(at + 1) is some('0'..='9')
    some('[') | none => false
    else => true
  }
}

// The line is just a whole label, any brackets, a colon and the dialogue.
spec fn is_opening(line: [u8], opening: Opening) -> Bool {
  label_end =
    range_list(0, line.size).find_where(at => not may_be_in_label(line, at)) else return false
  rest = line[label_end..]
  opening.label.size > 0
    and opening.label == line[..label_end].trim_end_chars(ascii_set(" \t"))
    and match opening.bracketed {
      none => rest == ":" + opening.dialogue.bytes
      some(items) => rest.starts_with("[")
        and rest[1..].cut(']') is (inside, some(after))
        and inside == items.bytes
        and after.trim_start_chars(ascii_set(" ")) == ":" + opening.dialogue.bytes
    }
}

spec fn are_listed(listed: Brackets, bracketed: Str?) -> Bool {
  items = bracketed else return listed.ratios.is_empty() and listed.room is none
  brackets.parse(items) returns parsed and parsed == listed
}

// A heading is kept as it's written. A speech has its own label and brackets, and all the rest of
// its passage for dialogue. It never starts with a comment.
spec fn is_entry(entry: Entry, passage: Passage) -> Bool {
  first = passage.first.text
  match entry {
    :heading(text) => is_heading(first) and text == first
    :malformed(_) => not is_heading(first)
    :speech(speech) => not is_heading(first) and not is_indented(first) and any opening: Opening {
      not looks_like_comment(first)
        and is_opening(first, opening)
        and speech.label == opening.label
        and are_listed(speech.brackets, opening.bracketed)
        and speech.dialogue
          == ([opening.dialogue.bytes] + passage.rest.map(line => line.text.bytes)).join("\n")
    }
  }
}

spec fn is_just_comment(passage: Passage) -> Bool {
  passage.rest.size == 0 and passage.first.text.starts_with("//")
}

// Each passage has its entry, in order, unless it's just a comment.
spec fn are_entries(entries: [Entry], passages: [Passage]) -> Bool {
  kept = passages.filter(passage => not is_just_comment(passage))
  entries.size == kept.size and every at, entry in entries { is_entry(entry, kept[at]) }
}
