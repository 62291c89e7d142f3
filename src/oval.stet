// The geometry of a balloon: how wide each line of a centered stack may be.
import ./lengths { Length, max_length, max_units }

part proofs/oval

pub type Positive = Int where 1 <= it <= max_length

// The proportions of an oval, as in 3:2.
pub data Ratio { across: Positive, down: Positive }

pub Ratio is Shown {
  fn text(self) -> Text { "{lengths.show(@across)}:{lengths.show(@down)}" }
}

// Reads 3:2, or 1.5 for 1.5:1. Both parts are kept in thousandths, as lengths are.
pub Ratio is FromText {
  misfit = "has to be two numbers such as 3:2, or one such as 1.5, each from 0.001 to {max_units} with at most 3 decimal places"

  fn read(text: Str) -> Ratio? {
    (across, down) = text.cut(':')
    Ratio {
      across: try Positive.of(try lengths.parse(across)),
      down: try Positive.of(try lengths.parse(down else "1")),
    }
  }
}

// Sizes are given in whole steps. Every length is whole thousandths, so a step of 1 rounds nothing.
pub data Style { line_height: Positive, padding: Length, ratio: Ratio, step: Positive = 1 }

// An ellipse, by its full width and height.
pub data Oval { width: Length, height: Length }

// Whether an ellipse has the corners of a centered box in or on it. This is
// (box_width / width)² + (box_height / height)² <= 1, without the divisions.
pub spec fn encloses(width: Int, height: Int, box_width: Int, box_height: Int) -> Bool {
  width > 0
    and height > 0
    and squared(box_width * height) + squared(box_height * width) <= squared(width * height)
}

pub spec fn squared(number: Int) -> Int { number * number }

// Whether all four corners of one line of a centered stack are inside the padded oval. Its top edge
// is `line_count / 2 - row` lines above the center, and its bottom edge is one line lower.
pub spec fn holds_line(balloon: Oval, style: Style, line_count: Int, row: Int, width: Int) -> Bool {
  top = line_count - 2 * row
  inner_width = balloon.width - 2 * style.padding
  inner_height = balloon.height - 2 * style.padding
  encloses(inner_width, inner_height, width, top * style.line_height)
    and encloses(inner_width, inner_height, width, (top - 2) * style.line_height)
}

// Whether the padded oval holds a centered stack of lines with these widths.
pub spec fn holds_stack(balloon: Oval, style: Style, widths: [Int]) -> Bool {
  every row in 0..widths.size { holds_line(balloon, style, widths.size, row, widths[row]) }
}

// Whether an oval is as wide as the ratio asks, to the next whole thousandth.
pub spec fn has_proportions(oval: Oval, ratio: Ratio) -> Bool {
  (oval.width - 1) * ratio.down < oval.height * ratio.across <= oval.width * ratio.down
}

// The greatest height at which neither of the balloon's dimensions is too large for a Length.
pub fn Style.max_height(self) -> Length {
  claim every oval: Oval {
    if has_proportions(oval, @ratio) { oval.height <= result }
  }

  min(max_length, max_length * @ratio.down / @ratio.across)
}

// The balloon of this height. Its width is rounded up, so that the size we print is the one we
// test.
pub fn Style.balloon(self, height: Length) -> Oval {
  require height <= @max_height()
  claim result.height == height and has_proportions(result, @ratio)

  Oval { width: (height * @ratio.across).ceil_div(@ratio.down), height }
}

// The padded oval is empty, or isn't as high as this many lines.
pub spec fn is_too_crowded(balloon: Oval, style: Style, line_count: Int) -> Bool {
  balloon.width <= 2 * style.padding
    or balloon.height < 2 * style.padding + line_count * style.line_height
}

// A row's allowance is the greatest width that its line may have. The oval holds that width there,
// and one thousandth more would be too much.
pub spec fn are_allowances(
  allowances: [Length],
  balloon: Oval,
  style: Style,
  line_count: Int,
) -> Bool {
  allowances.size == line_count and every row in 0..line_count {
    holds_line(balloon, style, line_count, row, allowances[row])
      and not holds_line(balloon, style, line_count, row, allowances[row] + 1)
  }
}

// Returns the allowance of each line of a stack, from the top down, or none if the balloon can't
// hold that many lines.
pub fn allowances(balloon: Oval, style: Style, line_count: Int) -> List<Length>? {
  require line_count >= 1
  claim (result is none) == is_too_crowded(balloon, style, line_count)
  claim if result is some(widths) { are_allowances(widths, balloon, style, line_count) }

  width = balloon.width - 2 * style.padding
  height = balloon.height - 2 * style.padding
  if width <= 0 or i128(line_count) * style.line_height > height { return none }

  List.filled_by(line_count, row => allowance(balloon, style, line_count, row))
}

fn allowance(balloon: Oval, style: Style, line_count: Int, row: Int) -> Length {
  require 0 <= row < line_count
  proved require not is_too_crowded(balloon, style, line_count)
  claim holds_line(balloon, style, line_count, row, result)
  claim not holds_line(balloon, style, line_count, row, result + 1)

  // The edge that's farther from the center allows less width.
  top = line_count - 2 * row
  far_edge = max(top, 2 - top) * style.line_height
  width = balloon.width - 2 * style.padding
  height = balloon.height - 2 * style.padding
  widest = widest_box(width, height, far_edge)
  proof smaller_box_fits(width, height, widest, far_edge, widest, top * style.line_height)
  proof smaller_box_fits(width, height, widest, far_edge, widest, (top - 2) * style.line_height)
  widest
}

// The width of the widest centered box of this height that fits in an ellipse.
fn widest_box(width: Positive, height: Positive, box_height: Length) -> Length {
  require box_height <= height
  claim encloses(width, height, result, box_height)
  claim not encloses(width, height, result + 1, box_height)

  square = i128(width * width) * (height * height - box_height * box_height) / (height * height)
  Int(square).isqrt()
}
