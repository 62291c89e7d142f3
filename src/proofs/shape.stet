part of shape

pub proof fn trend_follows(widths: [Int], trend: Trend, last_width: Size, width: Size) {
  require widths.size >= 1, last_width == widths[widths.size - 1], has_trend(widths, trend)
  claim match trend.after(last_width, width) {
    some(next) => has_trend(widths + [width], next)
    none => not never_dips(widths + [width])
  }
}

proof fn never_falls(widths: [Int], from: Int, to: Int) {
  require 0 <= from <= to < widths.size
  require every row in from + 1..to + 1 { widths[row] >= widths[row - 1] }
  claim widths[from] <= widths[to]
  decreases to - from

  if from < to { never_falls(widths, from, to - 1) }
}

proof fn never_rises(widths: [Int], from: Int, to: Int) {
  require 0 <= from <= to < widths.size
  require every row in from + 1..to + 1 { widths[row] <= widths[row - 1] }
  claim widths[from] >= widths[to]
  decreases to - from

  if from < to { never_rises(widths, from, to - 1) }
}

proof fn rise_and_fall_bulge(widths: [Int], rise: Int, fall: Int) {
  require never_dips(widths), 1 <= rise < widths.size, 1 <= fall < widths.size
  require widths[rise] > widths[rise - 1], widths[fall] < widths[fall - 1]
  claim bulges(widths)

  never_falls(widths, 0, rise - 1)
  never_rises(widths, fall, widths.size - 1)
}

pub proof fn tapered_means_bulging(widths: [Int], trend: Trend) {
  require has_trend(widths, trend)
  claim (trend == :tapered) == bulges(widths)

  prove every rise in 1..widths.size {
    every fall in 1..widths.size {
      if widths[rise] > widths[rise - 1] and widths[fall] < widths[fall - 1] { bulges(widths) }
    }
  } by {
    if widths[rise] > widths[rise - 1] and widths[fall] < widths[fall - 1] {
      rise_and_fall_bulge(widths, rise, fall)
    }
  }
}
