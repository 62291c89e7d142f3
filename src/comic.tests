import ./font as fonts

// A letter O is a square of 12, whose smallest balloon at 4:3 is 20 by 15.
fn lettered(text: Str) -> Text {
  hand = fonts.parse("O 12") catch _ { panic("the widths have no mistake") }
  style = Style { line_height: 12_000, padding: 0, ratio: Ratio { across: 4, down: 3 } }
  letter(text, hand, style, false)
}

const wide = "O\n\nballoon: 20 wide, 15 high (too brief to taper)\n"
const tall = "O\n\nballoon: 15 wide, 20 high (too brief to taper)\n"

test "headings and speeches come out in order, with a blank line between each two" {
  expect lettered("# 1\n#B \nA: O\n\n\nA:O\n# 3") == "# 1\n\n#B \n\nA:\n{wide}\nA:\n{wide}\n# 3\n"
}

test "the style's ratio applies only where none is listed" {
  expect lettered("A [3:4]: O\nB: O\nC [max 20x20]: O") == "A:\n{tall}\nB:\n{wide}\nC:\n{wide}"
  expect lettered("A [3:4, max 20x15]: O") fails Misfits { .. }
}

test "a script needs a speech" {
  expect lettered(each("", "\n", "# PAGE 1\n// A: O\n")) fails NoSpeeches {}
  expect lettered("# PAGE 1\nA O") fails BadScript { .. }
}

test "speeches that don't fit are all reported, but only if there's no other mistake" {
  text = "A [max 1x1]: O\nB: O\nC [4:3, 3:4, max 19x19]:\n O\n"
  expect lettered(text + each("D: Z", "D:", "D", "D: *O")) fails BadScript { .. }
  _ = lettered(text) catch Misfits(misfits) {
    expect misfits.speeches.map(misfit => (misfit.line_number, misfit.attempts.size))
      == [(1, 1), (3, 2)]
    return
  }

  panic("the script was lettered")
}
