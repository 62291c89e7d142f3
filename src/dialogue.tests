import ./endings { to_line_feeds }

// Shows the words with their emphasized letters as capitals.
fn sketch(text: Str) -> List<Text> {
  parse(to_line_feeds(text)).map(
    word => word
      .map(glyph => {
        if glyph.face == :emphasized { "{glyph.char}".upper_ascii() } else { "{glyph.char}" }
      })
      .join("")
  )
}

test "words are split at spaces, tabs and line breaks, but not at hyphens or no-break spaces" {
  expect sketch(" a  b\tc\r\n\nd-e f\u{a0}g\n") == ["a", "b", "c", "d-e", "f\u{a0}g"]
  expect sketch(each("", " \n", "* *")).is_empty()
}

test "emphasis can cover part of a word, or several words and lines" {
  expect sketch("go *now*, un*believ*able") == ["go", "NOW,", "unBELIEVable"]
  expect sketch("a *b c\nd * e") == ["a", "B", "C", "D", "e"]
}

test "a backslash makes an asterisk or a backslash an ordinary character" {
  expect sketch(`\*sigh\* *a\** b\\ \\*c*`) == ["*sigh*", "A*", `b\`, `\C`]
}

test "bad markup is reported with its line" {
  expect parse("*a*\nb *c\nd") fails BadMarkup { line_number: 2, mistake: :unclosed }
  expect parse("**a**") fails BadMarkup { line_number: 1, mistake: :doubled }
  expect parse(each(`a\b`, `a\ b`, `a\`)) fails BadMarkup { line_number: 1, mistake: :bad_escape }
  expect parse(to_line_feeds("a\r\n\nb\\\nc")) fails BadMarkup {
    line_number: 3,
    mistake: :bad_escape,
  }

  expect parse("*a\n b**\n") fails BadMarkup { line_number: 2, mistake: :doubled }
}

test "a zero-width no-break space is a character, even at the start of a line" {
  expect sketch("\u{feff}a\n\u{feff}b") == ["\u{feff}a", "\u{feff}b"]
}

test "each written line carries its own marks" {
  words = parse(`i *said* *get out*, \*now\*`)
  expect write_line(words[..3]) == "i *said get*"
  expect write_line(words[3..]) == `*out*, \*now\*`
}

table Sample | char: Char {
  letter     | 'a'
  accented   | 'é'
  asterisk   | '*'
  backslash  | '\\'
}

test "a written line reads back as the same words" (samples: List<List<(Sample, Face)>>) {
  words = samples.filter_map(word => {
    Word.of(word.map(((sample, face)) => Glyph { char: sample.char, face }))
  })

  expect parse(write_line(words)) == words
}

test "any text is either refused or can be written out again" (text: Text) {
  words = parse(text) catch BadMarkup(_) { return }
  expect parse(write_line(words)) == words
}
