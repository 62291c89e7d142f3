// The geometry of a balloon: how wide each line of a centered stack may be.
import ./lengths { Length, max_length }

pub type Positive = Int where 1 <= it <= max_length

// The proportions of an oval, as in 3:2.
pub data Ratio { across: Positive, down: Positive }

pub Ratio is Shown {
  fn text(self) -> Text { "{lengths.show(@across)}:{lengths.show(@down)}" }
}

// Reads 3:2, or 1.5 for 1.5:1. Both parts are kept in thousandths, as lengths are.
pub Ratio is FromText {
  misfit = "has to be two numbers above 0, such as 3:2, or one such as 1.5"

  fn read(text: Str) -> Ratio? {
    (across, down) = text.cut(':')
    Ratio {
      across: try Positive.of(try lengths.parse(across)),
      down: try Positive.of(try lengths.parse(down else "1")),
    }
  }
}

pub data Style { line_height: Positive, padding: Length, ratio: Ratio }

// An ellipse, by its full width and height.
pub data Oval { width: Length, height: Length }

// Whether the corners of a centered box are in or on the ellipse that's left when the padding is
// taken off each side of the balloon.
pub spec fn holds_box(balloon: Oval, padding: Int, box_width: Int, box_height: Int) -> Bool {
  width = balloon.width - 2 * padding
  height = balloon.height - 2 * padding

  // This is (box_width / width)² + (box_height / height)² <= 1, without the divisions.
  width > 0
    and height > 0
    and (box_width * height) * (box_width * height) + (box_height * width) * (box_height * width)
      <= (width * height) * (width * height)
}

// Whether all four corners of one line of a centered stack are inside the padded oval. Its top edge
// is `line_count / 2 - row` lines above the center, and its bottom edge is one line lower.
pub spec fn holds_line(balloon: Oval, style: Style, line_count: Int, row: Int, width: Int) -> Bool {
  top = line_count - 2 * row
  holds_box(balloon, style.padding, width, top * style.line_height)
    and holds_box(balloon, style.padding, width, (top - 2) * style.line_height)
}

// The greatest height at which neither of the balloon's dimensions is too large for a Length.
pub fn Style.max_height(self) -> Length {
  min(max_length, max_length * @ratio.down / @ratio.across)
}

// The balloon of this height. Its width is rounded up, so that the size we print is the one we
// test.
pub fn Style.balloon(self, height: Length) -> Oval {
  require height <= @max_height()

  Oval { width: (height * @ratio.across).ceil_div(@ratio.down), height }
}

// Returns the greatest width that each line of a stack may have, from the top down, or none if the
// balloon has no room for that many lines.
pub fn rooms(balloon: Oval, style: Style, line_count: Int) -> List<Length>? {
  require line_count >= 1

  width = balloon.width - 2 * style.padding
  height = balloon.height - 2 * style.padding
  if width <= 0 or i128(line_count) * style.line_height > height { return none }

  List.filled_by(line_count, row => {
    // The edge that's farther from the center has less room.
    lines_spanned = max(line_count - 2 * row, 2 * row + 2 - line_count)
    widest_box(width, height, lines_spanned * style.line_height)
  })
}

// The width of the widest centered box of this height that fits in an ellipse.
fn widest_box(width: Positive, height: Positive, box_height: Length) -> Length {
  require box_height <= height

  square = i128(width * width) * (height * height - box_height * box_height) / (height * height)
  Int(square).isqrt()
}
