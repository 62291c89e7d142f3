part of ruler

pub proof fn more_words_are_wider(words: [Word], start: Int, end: Int, from: Int, to: Int) {
  require 0 <= from <= start < end <= to <= words.size
  claim line_width(words, start, end) <= line_width(words, from, to)
}

pub proof fn one_more_line(words: [Word], breaks: [Int], end: Int) {
  require breaks.size >= 1
  claim line_widths(words, breaks + [end])
    == line_widths(words, breaks) + [line_width(words, breaks[breaks.size - 1], end)]
}

pub proof fn breaks_ascend(words: [Word], breaks: [Int], upper: Int, lower: Int) {
  require are_top_breaks(words, breaks), 0 <= upper <= lower < breaks.size
  claim breaks[upper] + (lower - upper) <= breaks[lower]
  decreases lower - upper

  if upper < lower { breaks_ascend(words, breaks, upper, lower - 1) }
}
