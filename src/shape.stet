// The silhouette of a stack of lines, judged by their measured widths from the top down.

part proofs/shape

// No line is wider than the one above it once some line has been narrower than the one above it.
pub spec fn never_dips(widths: [Int]) -> Bool {
  every upper in 1..widths.size {
    every lower in upper + 1..widths.size {
      not (widths[upper] < widths[upper - 1] and widths[lower] > widths[lower - 1])
    }
  }
}

// Some line is wider than both the top line and the bottom line.
pub spec fn bulges(widths: [Int]) -> Bool {
  any row in 0..widths.size {
    widths[row] > widths[0] and widths[row] > widths[widths.size - 1]
  }
}

pub fn has_bulge(widths: [Int]) -> Bool {
  claim result == bulges(widths)

  widths.any(width => width > widths[0] and width > widths[widths.size - 1])
}

// What the lines so far have done, which is all that matters to the lines below them.
pub type Trend =
  | level     // They're all equally wide.
  | widened   // They've widened, and never narrowed.
  | narrowed  // They've narrowed, and never widened.
  | tapered   // They've widened, and then narrowed.

pub spec fn has_trend(widths: [Int], trend: Trend) -> Bool {
  has_widened = any row in 1..widths.size { widths[row] > widths[row - 1] }
  has_narrowed = any row in 1..widths.size { widths[row] < widths[row - 1] }
  never_dips(widths)
    and has_widened == (trend is :widened | :tapered)
    and has_narrowed == (trend is :narrowed | :tapered)
}

// The trend once a line of this width is put below the last, or none if that would make a dip.
pub fn Trend.after(self, last_width: Int, width: Int) -> Trend? {
  if width == last_width { return self }

  match self {
    :level => if width > last_width { :widened } else { :narrowed }
    :widened => if width > last_width { :widened } else { :tapered }
    :narrowed | :tapered => if width > last_width { none } else { self }
  }
}
