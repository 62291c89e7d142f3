// The letterer's character widths. Each line of their file has a character, its regular width and,
// if it has one, its emphasized width.
import unicode
import ./endings
import ./lengths { Length, max_units }

pub type Face = regular | emphasized

// One character in one face.
pub data Glyph { char: Char, face: Face }

pub type Font { widths: Map<Glyph, Length> }

pub table Mistake | message: Str {
  bad_columns     | "expected a character, its regular width and its emphasized width"
  bad_character   | "expected one character, the word space, or a code such as U+00A0"
  bad_width       | "a width is a number from 0 to {max_units}, with at most three decimal places"
  repeated        | "this character is already listed"
}

pub data BadLine { line_number: Int, mistake: Mistake }

pub fn Font.width(self, glyph: Glyph) -> Length? { @widths.get(glyph) }

// The width that a row of the file gives this glyph: the second column for regular type, and the
// third for emphasized.
spec fn width_in(columns: [Str], glyph: Glyph) -> Length? {
  name = try columns.first()
  if char_named(name) != glyph.char { return none }
  lengths.parse(try columns.get(if glyph.face == :regular { 1 } else { 2 }))
}

// The font has every width that the rows give, and no other.
spec fn has_just(font: Font, rows: [Row]) -> Bool {
  every glyph: Glyph {
    (every row in rows {
      if width_in(row.columns, glyph) is some(width) { font.width(glyph) == width }
    })
      and (font.width(glyph) is none
        or any row in rows { width_in(row.columns, glyph) is not none })
  }
}

// A line that isn't blank or a comment.
type Row { line_number: Int, columns: List<Str> }

fn rows_of(text: Str) -> List<Row> {
  var rows = List<Row>()
  for line in endings.lines_of(text) {
    if line.text.is_blank() or line.text.trim().starts_with("//") { continue }
    rows.push(Row { line_number: line.number, columns: line.text.words().list() })
  }

  rows
}

pub fn parse(text: Str) -> Font {
  claim if succeeds { has_just(result, rows_of(text)) }

  rows = rows_of(text)
  var font = Font { widths: Map() }
  for row in rows {
    font.add_row(row.columns) catch mistake {
      fail BadLine { line_number: row.line_number, mistake }
    }
  }

  font
}

// So a character that has no regular width hasn't been listed.
spec fn has_regular_faces(font: Font) -> Bool {
  every glyph: Glyph {
    font.width(glyph) is none or font.width(Glyph { ..glyph, face: :regular }) is not none
  }
}

fn Font.add_row(edit self, columns: [Str]) {
  proved require has_regular_faces(self)
  claim if succeeds { has_regular_faces(self) }
  claim if succeeds {
    every glyph: Glyph {
      match width_in(columns, glyph) {
        some(width) => (old self).width(glyph) is none and @width(glyph) == width
        none => @width(glyph) == (old self).width(glyph)
      }
    }
  }

  if not (2 <= columns.size <= 3) { fail Mistake.bad_columns }
  char = char_named(columns[0]) else fail Mistake.bad_character
  if @widths.has(Glyph { char, face: :regular }) { fail Mistake.repeated }

  for at, column in columns[1..] {
    @widths[Glyph { char, face: Face.all[at] }] = lengths.parse(column) else fail Mistake.bad_width
  }
}

fn char_named(name: Str) -> Char? {
  if name == "space" { return ' ' }
  if name.char_list() is [char] { return char }

  digits = try name.strip_prefix("U+")
  Char.of(try u32.of(try digits.parse_digits(16)))
}

// How a widths file would list this character. One that can't be seen by itself goes by its code.
pub fn name_of(char: Char) -> Text {
  if char == ' ' { return "space" }

  is_visible =
    unicode.is_letter(char) or unicode.is_digit(char) or unicode.is_punctuation_or_symbol(char)
  if is_visible { "{char}" } else { "U+{Int(char).hex(4).upper_ascii()}" }
}
