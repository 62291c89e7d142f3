fn style_of(line_height: Positive, padding: Length, across: Positive, down: Positive) -> Style {
  Style { line_height, padding, ratio: Ratio { across, down } }
}

test "a balloon has the preferred proportions, with its width rounded up" {
  expect style_of(1, 0, 3, 2).balloon(100) == Oval { width: 150, height: 100 }
  expect style_of(1, 0, 3, 2).balloon(101) == Oval { width: 152, height: 101 }
  expect style_of(1, 0, 1, 3).balloon(100) == Oval { width: 34, height: 100 }
}

test "a corner may touch the oval" {
  // A box of 800 by 600 has a diagonal of 1000.
  circle = Oval { width: 1000, height: 1000 }
  expect allowances(circle, style_of(600, 0, 1, 1), 1) == [800]
  expect allowances(circle, style_of(300, 0, 1, 1), 2) == [800, 800]
  expect allowances(circle, style_of(200, 0, 1, 1), 4) == [600, 916, 916, 600]
  expect allowances(circle, style_of(200, 0, 1, 1), 5) == [0, 800, 979, 800, 0]
}

test "the padding comes off all four sides" {
  balloon = Oval { width: 2100, height: 1100 }
  expect allowances(balloon, style_of(600, 50, 2, 1), 1) == [1600]
  expect allowances(balloon, style_of(501, 50, 2, 1), 2) is none
  expect allowances(Oval { width: 100, height: 1000 }, style_of(1, 50, 1, 10), 1) is none
}

test "the largest balloon of any style can be measured" (style: Style) {
  balloon = style.balloon(style.max_height())
  if allowances(balloon, style, 3) is some(widths) {
    expect widths[0] == widths[2] <= widths[1] <= balloon.width
  }
}

test "a ratio is two numbers, or one" {
  expect Ratio.read("3:2") == Ratio { across: 3000, down: 2000 }
  expect Ratio.read("1.618") == Ratio { across: 1618, down: 1000 }
  expect Ratio.read(each("", "3:", ":2", "0:1", "1:0", "-3:2", "3:2:1")) is none
}
