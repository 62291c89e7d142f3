fn widths_of(font: Font, char: Char) -> List<Length?> {
  Face.all.map(face => font.width(Glyph { char, face }))
}

test "a file lists each character's widths" {
  font = parse("// My hand\r\nA 6.5 7\r\n\r\n  space\t2 2.25\nU+00A0 1 0\n# 3 4\n/ 5 6\né 8")
  expect widths_of(font, 'A') == [6500, 7000] and widths_of(font, ' ') == [2000, 2250]
  expect widths_of(font, '\u{a0}') == [1000, 0]
  expect widths_of(font, '#') == [3000, 4000] and widths_of(font, '/') == [5000, 6000]
}

test "a width that's left out isn't borrowed from another face or case" {
  font = parse("é 8")
  expect widths_of(font, 'é') == [8000, none] and widths_of(font, 'É') == [none, none]
}

test "a mistake is reported with its line" {
  expect parse(each("A", "A 1 2 3", " 1")) fails BadLine { line_number: 1, mistake: :bad_columns }
  expect parse(each("AB 1 2", "U+ 1 2", "U+D800 1 2", "U+100000041 1 2")) fails BadLine {
    line_number: 1,
    mistake: :bad_character,
  }

  expect parse(each("A -1 2", "A 1 wide", "A 1.0001 2", "A 1 1000001")) fails BadLine {
    line_number: 1,
    mistake: :bad_width,
  }

  expect parse("A 1 2\n\nU+41 1 2") fails BadLine { line_number: 3, mistake: :repeated }
}

test "an invisible character is named by its code" {
  expect [' ', 'A', '’', '\u{a0}', '\u{301}', '\u{1b}'].map(char => name_of(char))
    == ["space", "A", "’", "U+00A0", "U+0301", "U+001B"]
}

test "a character's name can be pasted into the file" (char: Char) {
  expect widths_of(parse("{name_of(char)} 1 2"), char) == [1000, 2000]
}

test "any character that doesn't part columns can be listed as itself, on any row" {
  above = each("", "space 3 4\n", "// My hand\r\n")
  for code in 0..0x1_0100 {
    char = Char.of(u32(code)) else continue
    if char is ' ' | '\t' | '\n' | '\r' | '\u{c}' { continue }
    expect widths_of(parse("{above}{char} 1 2"), char) == [1000, 2000]
  }
}
