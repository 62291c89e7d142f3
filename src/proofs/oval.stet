part of oval

proof fn smaller_box_fits(width: Int, height: Int, x: Int, y: Int, less_x: Int, less_y: Int) {
  claim if encloses(width, height, x, y) and 0 <= less_x <= x and squared(less_y) <= squared(y) {
    encloses(width, height, less_x, less_y)
  }
}

proof fn box_is_no_higher(width: Int, height: Int, x: Int, y: Int) {
  require encloses(width, height, x, y)
  claim -height <= y <= height
}

proof fn wider_ellipse_encloses(width: Int, height: Int, wider: Int, x: Int, y: Int) {
  require encloses(width, height, x, y), width <= wider
  claim encloses(wider, height, x, y)

  spare = squared(height) - squared(y)
  prove spare * squared(width) <= spare * squared(wider)
}

proof fn larger_ellipse_encloses(width: Int, height: Int, wider: Int, higher: Int, x: Int, y: Int) {
  require encloses(width, height, x, y), width <= wider, height <= higher
  claim encloses(wider, higher, x, y)

  wider_ellipse_encloses(width, height, wider, x, y)
  wider_ellipse_encloses(height, wider, higher, y, x)
}

proof fn narrower_line_fits(
  balloon: Oval,
  style: Style,
  count: Int,
  row: Int,
  wide: Int,
  less: Int,
) {
  claim if 0 <= less <= wide and holds_line(balloon, style, count, row, wide) {
    holds_line(balloon, style, count, row, less)
  }

  width = balloon.width - 2 * style.padding
  height = balloon.height - 2 * style.padding
  top = (count - 2 * row) * style.line_height
  bottom = (count - 2 * row - 2) * style.line_height
  smaller_box_fits(width, height, wide, top, less, top)
  smaller_box_fits(width, height, wide, bottom, less, bottom)
}

// A stack fits exactly when each of its lines is within its allowance.
pub proof fn allowances_decide(allowances: [Length], balloon: Oval, style: Style, widths: [Int]) {
  require are_allowances(allowances, balloon, style, widths.size),
    every width in widths { width >= 0 }
  claim holds_stack(balloon, style, widths)
    == every row in 0..widths.size { widths[row] <= allowances[row] }

  prove every row in 0..widths.size {
    holds_line(balloon, style, widths.size, row, widths[row]) == (widths[row] <= allowances[row])
  } by {
    narrower_line_fits(balloon, style, widths.size, row, allowances[row], widths[row])
    narrower_line_fits(balloon, style, widths.size, row, widths[row], allowances[row] + 1)
  }
}

// A stack that fits is no higher than the padded oval.
pub proof fn crowded_holds_nothing(balloon: Oval, style: Style, widths: [Int]) {
  require widths.size >= 1, holds_stack(balloon, style, widths)
  claim not is_too_crowded(balloon, style, widths.size)

  margin = 2 * style.padding
  box_is_no_higher(
    balloon.width - margin,
    balloon.height - margin,
    widths[0],
    widths.size * style.line_height,
  )
}

pub proof fn higher_balloon_holds(small: Oval, large: Oval, style: Style, widths: [Int]) {
  require has_proportions(small, style.ratio), has_proportions(large, style.ratio)
  require small.height <= large.height, holds_stack(small, style, widths)
  claim holds_stack(large, style, widths)

  larger_balloon_holds(small, large, style, widths)
}

pub proof fn larger_balloon_holds(small: Oval, large: Oval, style: Style, widths: [Int]) {
  require small.width <= large.width, small.height <= large.height
  require holds_stack(small, style, widths)
  claim holds_stack(large, style, widths)

  margin = 2 * style.padding
  (width, height) = (small.width - margin, small.height - margin)
  (wider, higher) = (large.width - margin, large.height - margin)
  prove every row in 0..widths.size { holds_line(large, style, widths.size, row, widths[row]) } by {
    top = (widths.size - 2 * row) * style.line_height
    bottom = (widths.size - 2 * row - 2) * style.line_height
    larger_ellipse_encloses(width, height, wider, higher, widths[row], top)
    larger_ellipse_encloses(width, height, wider, higher, widths[row], bottom)
  }
}

pub proof fn lines_are_no_wider(balloon: Oval, style: Style, widths: [Int]) {
  require holds_stack(balloon, style, widths)
  claim every row in 0..widths.size { widths[row] + 2 * style.padding <= balloon.width } by {
    margin = 2 * style.padding
    top = (widths.size - 2 * row) * style.line_height
    box_is_no_higher(balloon.height - margin, balloon.width - margin, top, widths[row])
  }
}
