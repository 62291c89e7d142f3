import ./font as fonts

fn mistakes_in(lines: [Text]) -> BadScript? {
  hand = fonts.parse("A 1 2\nB 3\nspace 1 1") catch _ { panic("the widths have no mistake") }
  _ = proofread(script.parse(lines.join("\n")), hand) catch bad { return bad }
  none
}

fn only(line_number: Int, mistake: Mistake) -> BadScript {
  BadScript { bad_lines: [BadLine { line_number, mistake }], missing: [] }
}

test "labels and headings have no marks and need no widths" {
  expect mistakes_in([`# *Page \1`, `**Zoë\: *A`, "  A* B"]) is none
}

test "a mistake in the marks is on its own line, whatever was skipped above it" {
  (line, mistake) = each(
    (" *A", dialogue.Mistake.unclosed),
    (" **A**", dialogue.Mistake.doubled),
    (` \A`, dialogue.Mistake.bad_escape),
    (` A\`, dialogue.Mistake.bad_escape),
  )
  lines: List<Text> = ["#", "X: A", "// *", " A\u{c}A", "", line]
  expect mistakes_in(lines) == only(6, :bad_markup(mistake))
  expect mistakes_in(lines + ["", " A"]) == only(6, :bad_markup(mistake))
}

test "emphasis can't run into the next speech" {
  expect mistakes_in(["X: *A", "Y: A*"])?.bad_lines
    == [1, 2].map(line_number => BadLine { line_number, mistake: :bad_markup(:unclosed) })
}

test "each speech needs a word and may have 500, and is refused where it starts" {
  longest = "X:" + "\n A".repeat(500)
  expect mistakes_in([longest, longest]) is none
  expect mistakes_in(["Y: A", longest, " Z"]) == only(2, :too_many_words(501))
  expect mistakes_in(["Y: A", "X:", " * *"]) == only(2, :refused(:no_words))
}

test "a speech or a malformed line gets one message, and none of its widths is listed" {
  expect mistakes_in(["X: " + "Z ".repeat(501), " **", ` \`]) == only(2, :bad_markup(:doubled))
  expect mistakes_in(["X []: *Z", " **"]) == only(1, :malformed(:in_brackets(:empty_item)))
}

test "the widths that the other speeches lack are listed once each, as they first appear" {
  expect mistakes_in(["X: Z *B*", "X: *Q C", "X: C Z B *Z*"]) == BadScript {
    bad_lines: [BadLine { line_number: 2, mistake: :bad_markup(:unclosed) }],
    missing: [
      Glyph { char: 'Z', face: :regular },
      Glyph { char: 'B', face: :emphasized },
      Glyph { char: 'C', face: :regular },
      Glyph { char: 'Z', face: :emphasized },
    ],
  }
}
