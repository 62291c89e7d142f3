import ./font as fonts

fn sizes(speech: Str, widths: Str) -> List<(Int, Int)> {
  measure(dialogue.parse(speech), fonts.parse(widths)).map(word => (word.width, word.space_after))
}

test "each character is measured in its own face" {
  expect sizes("AB *AB* A*B*", "A 1 2\nB 10 20\nspace 0.1 0.2")
    == [(11_000, 100), (22_000, 100), (21_000, 0)]
}

test "a space is emphasized only between two emphasized characters" {
  expect sizes("*A A* *A* A", "A 1 2\nspace 0.1 0.2")
    == [(2000, 200), (2000, 200), (2000, 100), (1000, 0)]
}

test "one word needs no width for a space" { expect sizes("A", "A 1") == [(1000, 0)] }

test "all missing widths are reported, once each" {
  _ = sizes("AB *A* B", "A 1") catch MissingWidths(missing) {
    expect missing.glyphs == [
      Glyph { char: 'B', face: :regular },
      Glyph { char: ' ', face: :regular },
      Glyph { char: 'A', face: :emphasized },
    ]
    return
  }

  panic("the speech was measured")
}
