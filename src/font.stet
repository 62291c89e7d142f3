// The letterer's character widths. Each line of their file has a character, its regular width and,
// if it has one, its emphasized width.
import unicode
import ./lengths { Length }

pub type Face = regular | emphasized

// One character in one face.
pub data Glyph { char: Char, face: Face }

pub type Font { widths: Map<Glyph, Length> }

pub table Mistake | message: Str {
  bad_columns     | "expected a character, its regular width and its emphasized width"
  bad_character   | "expected one character, the word space, or a code such as U+00A0"
  bad_width       | "a width is a number from 0 to 1000000, with at most three decimal places"
  repeated        | "this character is already listed"
}

pub data BadLine { line_number: Int, mistake: Mistake }

pub fn Font.width(self, glyph: Glyph) -> Length? { @widths.get(glyph) }

pub fn parse(text: Str) -> Font {
  var font = Font { widths: Map() }
  for index, line in text.lines() {
    if line.is_blank() or line.trim().starts_with("//") { continue }
    font.add_row(line.words().list()) catch mistake {
      fail BadLine { line_number: index + 1, mistake }
    }
  }

  font
}

fn Font.add_row(edit self, columns: [Str]) {
  if not (2 <= columns.size <= 3) { fail Mistake.bad_columns }
  char = char_named(columns[0]) else fail Mistake.bad_character
  if @widths.has(Glyph { char, face: :regular }) { fail Mistake.repeated }

  for at, column in columns[1..] {
    @widths[Glyph { char, face: Face.all[at] }] = lengths.parse(column) else fail Mistake.bad_width
  }
}

fn char_named(name: Str) -> Char? {
  if name == "space" { return ' ' }
  if name.char_list() is [char] { return char }

  digits = try name.strip_prefix("U+")
  Char.of(try u32.of(try digits.parse_digits(16)))
}

// How a widths file would list this character. One that can't be seen by itself goes by its code.
pub fn name_of(char: Char) -> Text {
  if char == ' ' { return "space" }

  is_visible =
    unicode.is_letter(char) or unicode.is_digit(char) or unicode.is_punctuation_or_symbol(char)
  if is_visible { "{char}" } else { "U+{Int(char).hex(4).upper_ascii()}" }
}
