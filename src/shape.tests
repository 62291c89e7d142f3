fn trend_of_lines(widths: [Int]) -> Trend? {
  var trend = Trend.level
  for row in 1..widths.size { trend = try trend.after(widths[row - 1], widths[row]) }
  trend
}

test "a taper widens and then narrows, and may pause on the way" {
  expect trend_of_lines([1, 3, 2]) == :tapered
  expect trend_of_lines([1, 1, 3, 3, 2, 2]) == :tapered
}

test "a block or a wedge isn't a taper" {
  expect trend_of_lines([2]) == :level and trend_of_lines([2, 2, 2]) == :level
  expect trend_of_lines([1, 2, 2]) == :widened
  expect trend_of_lines([2, 2, 1]) == :narrowed
}

test "a dip is refused, even one with a flat bottom" {
  expect trend_of_lines([2, 1, 2]) is none
  expect trend_of_lines([1, 3, 2, 2, 3, 1]) is none
}

test "a bulge is a line that's wider than both ends, so it takes three lines" {
  expect has_bulge([1, 3, 2]) and has_bulge([2, 2, 3, 3, 1])
  expect not has_bulge([2]) and not has_bulge([1, 2]) and not has_bulge([2, 1])
  expect not has_bulge([1, 2, 2]) and not has_bulge([2, 2, 1]) and not has_bulge([1, 2, 3])
}
