// Reads and writes dialogue. *Asterisks* mark emphasis, and \* and \\ are those characters
// themselves.
import ./font { Face, Glyph }
import ./markup {
  chars_of, ends_in_emphasis, ends_in_escape, ends_in_mark, glyphs_in, has_slip, is_gap,
  is_well_marked, words_in,
}

part proofs/dialogue

pub type Word = List<Glyph> where it.size > 0

pub table Mistake | message: Str {
  unclosed        | `this emphasis is never closed (write \* for an asterisk)`
  doubled         | `emphasis takes single asterisks, as in *NOW* (write \* for an asterisk)`
  bad_escape      | `a backslash has to be followed by * or by another backslash`
}

pub data BadMarkup { line_number: Int, mistake: Mistake }

// Splits a speech at its spaces, tabs and line breaks. Emphasis may begin or end inside a word, and
// may run over several.
pub fn parse(text: Str) -> List<Word> {
  claim never panics
  claim succeeds == is_well_marked(chars_of(text))
  claim if succeeds { result == words_in(chars_of(text)) and are_unbroken(result) }

  glyphs = read_marks(text.char_list())
  var words = List<Word>()
  runs = glyphs.split_where(glyph => glyph.char is ' ' | '\t' | '\n' | '\u{c}')
  for at, run in runs {
    invariant words == runs[..at].filter(word => word.size > 0)

    if not run.is_empty() { words.push(copy run) }
  }

  words
}

fn read_marks(chars: [Char]) -> List<Glyph> {
  claim succeeds == is_well_marked(chars)
  claim if succeeds { result == glyphs_in(chars) }

  var glyphs = List<Glyph>(), line_number = 1, is_escaped = false, follows_mark = false
  var open_since: Int? = none  // The line on which the current emphasis began.
  for at, char in chars {
    invariant glyphs == glyphs_in(chars[..at]) and not has_slip(chars[..at])
    invariant is_escaped == ends_in_escape(chars[..at])
      and follows_mark == ends_in_mark(chars[..at])
    invariant (open_since is not none) == ends_in_emphasis(chars[..at])

    if is_escaped and char is not '*' | '\\' {
      fail BadMarkup { line_number, mistake: :bad_escape }
    }

    is_mark = char == '*' and not is_escaped
    is_escaped = char == '\\' and not is_escaped
    if is_mark {
      // Two marks would cancel out, and **NOW** would quietly be measured in regular type.
      if follows_mark { fail BadMarkup { line_number, mistake: :doubled } }
      open_since = if open_since is none { line_number } else { none }
    } else if not is_escaped {
      glyphs.push(Glyph { char, face: if open_since is none { :regular } else { :emphasized } })
    }

    follows_mark = is_mark
    if char == '\n' { line_number += 1 }
  }

  if is_escaped { fail BadMarkup { line_number, mistake: :bad_escape } }
  if open_since is some(opened) { fail BadMarkup { line_number: opened, mistake: :unclosed } }

  glyphs
}

// README.md's rule: a space is emphasized if the characters on both sides of it are.
pub spec fn proper_space(left: [Glyph], right: [Glyph]) -> Glyph {
  match (left.last()?.face, right.first()?.face) {
    (some(:emphasized), some(:emphasized)) => Glyph { char: ' ', face: :emphasized }
    else => Glyph { char: ' ', face: :regular }
  }
}

// All that's lettered for these words on one line: their glyphs, and one space between each two.
pub spec fn spaced(words: [Word]) -> [Glyph] {
  last = words.last() else return []
  if words.size == 1 { return last }
  spaced(words[..words.size - 1]) + [proper_space(words[words.size - 2], last)] + last
}

pub fn space_between(left: Word, right: Word) -> Glyph {
  claim result == proper_space(left, right)

  is_emphasized = left[left.size - 1].face == :emphasized and right[0].face == :emphasized
  Glyph { char: ' ', face: if is_emphasized { :emphasized } else { :regular } }
}

// No word has a space, a tab or a line break inside it.
pub spec fn are_unbroken(words: [Word]) -> Bool {
  every word in words {
    every glyph in word { not is_gap(glyph) }
  }
}

// The line opens and closes its own emphasis, and has just these words and the spaces between them.
pub spec fn spells(line: Str, words: [Word]) -> Bool {
  is_well_marked(chars_of(line)) and glyphs_in(chars_of(line)) == spaced(words)
}

// Whoever reads such a line gets the same words back, each whole and with its emphasis.
pub proof fn line_reads_back(line: Str, words: [Word]) {
  require spells(line, words), are_unbroken(words)
  claim words_in(chars_of(line)) == words

  if words.size > 0 { spaces_part_words(words) }
}

// Writes words as one line, which opens and closes its own emphasis.
pub fn write_line(words: [Word]) -> Text {
  claim spells(result, words)

  var line = "", face = Face.regular
  for at, word in words {
    // The line so far reads back as the words so far, though its last emphasis may still be open.
    invariant is_written(chars_of(line), face, spaced(words[..at]))

    if at > 0 {
      write_glyph(edit line, edit face, space_between(words[at - 1], word))
    }

    spec before = glyphs_in(chars_of(line))
    for done, glyph in word {
      invariant is_written(chars_of(line), face, before + word[..done])

      write_glyph(edit line, edit face, glyph)
    }
  }

  if face == :emphasized { write_char(edit line, '*') }

  line
}

fn write_glyph(edit line: Text, edit face: Face, glyph: Glyph) {
  proved require is_written(chars_of(line), face, glyphs_in(chars_of(line)))
  claim is_written(chars_of(line), face, glyphs_in(chars_of(old line)) + [glyph])

  if glyph.face != face { write_char(edit line, '*') }
  if glyph.char is '*' | '\\' { write_char(edit line, '\\') }
  write_char(edit line, glyph.char)
  face = glyph.face
}

fn write_char(edit line: Text, char: Char) {
  claim chars_of(line) == chars_of(old line) + [char]

  line.push_char(char)
}
