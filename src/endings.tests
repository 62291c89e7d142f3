test "lines are numbered from 1, and keep a U+FEFF at the start" {
  expect lines_of(to_line_feeds("\u{feff}A\r\n\rB\n")) == [
    Line { number: 1, text: "\u{feff}A" },
    Line { number: 2, text: "" },
    Line { number: 3, text: "B" },
    Line { number: 4, text: "" },
  ]
}
