// What marked-up text means, by the rules in README.md. Nothing here runs. The reader and the
// writer in dialogue.stet are both proved against it.
import ./font { Glyph }

pub spec fn chars_of(text: Str) -> [Char] { text.chars.remaining() }

// The last character is a backslash that escapes whatever comes next.
pub spec fn ends_in_escape(chars: [Char]) -> Bool {
  last = chars.last() else return false
  last == '\\' and not ends_in_escape(chars[..chars.size - 1])
}

// The last character is an asterisk that opens or closes an emphasis.
pub spec fn ends_in_mark(chars: [Char]) -> Bool {
  last = chars.last() else return false
  last == '*' and not ends_in_escape(chars[..chars.size - 1])
}

// There's an odd number of marks.
pub spec fn ends_in_emphasis(chars: [Char]) -> Bool {
  if chars.is_empty() { return false }
  ends_in_emphasis(chars[..chars.size - 1]) != ends_in_mark(chars)
}

// Somewhere, a mark follows a mark, or a backslash escapes what it may not.
pub spec fn has_slip(chars: [Char]) -> Bool {
  last = chars.last() else return false
  before = chars[..chars.size - 1]
  has_slip(before)
    or (ends_in_mark(before) and last == '*')
    or (ends_in_escape(before) and last != '*' and last != '\\')
}

pub spec fn is_well_marked(chars: [Char]) -> Bool {
  not (has_slip(chars) or ends_in_escape(chars) or ends_in_emphasis(chars))
}

// Every character but the marks and the escapes, each in its face.
pub spec fn glyphs_in(chars: [Char]) -> [Glyph] {
  char = chars.last() else return []
  earlier = glyphs_in(chars[..chars.size - 1])
  if ends_in_mark(chars) or ends_in_escape(chars) { return earlier }
  earlier + [Glyph { char, face: if ends_in_emphasis(chars) { :emphasized } else { :regular } }]
}

// A space, a tab, a line feed or a form feed.
pub spec fn is_gap(glyph: Glyph) -> Bool { glyph.char is ' ' | '\t' | '\n' | '\u{c}' }

pub spec fn words_in(chars: [Char]) -> [List<Glyph>] {
  glyphs_in(chars).split_where(glyph => is_gap(glyph)).filter(word => word.size > 0)
}
