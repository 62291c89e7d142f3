// A slow and obvious fitter that tries every way to break a speech. It's written from the words of
// SPEC.md and README.md, and calls none of the program's functions.
import ./fitting { Layout }
import ./oval { Oval, Style }
import ./ruler { Word }

type Candidate { breaks: List<Int>, widths: List<Int> }

pub fn smallest_layout(words: [Word], style: Style) -> Layout {
  smooth = all_candidates(words).filter(candidate => rises_then_falls(candidate.widths))
  tapered = smooth.filter(candidate => is_short_long_short(candidate.widths))
  allowed = if tapered.is_empty() { smooth } else { tapered }

  height = allowed.map(candidate => least_height(candidate.widths, style)).min()
    else panic("one line never dips")
  balloon = balloon_of(height, style)
  best = allowed.filter(candidate => holds(balloon, style, candidate.widths)).min_by(each_one => {
    (each_one.widths.size, slack(balloon, style, each_one.widths), each_one.breaks[..])
  }) else panic("some candidate has the least height")

  Layout { breaks: best.breaks, balloon }
}

// Each bit of `choice` says whether to break after one word.
fn all_candidates(words: [Word]) -> List<Candidate> {
  List.filled_by(1 << (words.size - 1), choice => {
    var candidate = Candidate { breaks: [0], widths: [] }, width = 0
    for at, word in words {
      width += word.width
      if at == words.size - 1 or ((choice >> at) & 1) == 1 {
        candidate.breaks.push(at + 1)
        candidate.widths.push(width)
        width = 0
      } else {
        width += word.space_after
      }
    }

    candidate
  })
}

fn rises_then_falls(widths: [Int]) -> Bool {
  peak = widths.find_max_by(width => width) else panic("there's a line")
  widths[..peak + 1].is_sorted() and widths[peak..].reversed().is_sorted()
}

fn is_short_long_short(widths: [Int]) -> Bool {
  widths.first() != widths.max() and widths.last() != widths.max()
}

fn balloon_of(height: Int, style: Style) -> Oval {
  Oval { width: (height * style.ratio.across + style.ratio.down - 1) / style.ratio.down, height }
}

fn least_height(widths: [Int], style: Style) -> Int {
  least_where(height => holds(balloon_of(height, style), style, widths))
}

fn holds(balloon: Oval, style: Style, widths: [Int]) -> Bool {
  every row, width in widths { holds_row(balloon, style, widths.size, row, width) }
}

// Coordinates are doubled, so that the corners fall on whole numbers.
fn holds_row(balloon: Oval, style: Style, line_count: Int, row: Int, x: Int) -> Bool {
  a = i128(balloon.width - 2 * style.padding)
  b = i128(balloon.height - 2 * style.padding)
  top = line_count * style.line_height - 2 * row * style.line_height
  bottom = top - 2 * style.line_height
  a > 0 and b > 0 and [top, bottom].all(y => b * b * x * x + a * a * y * y <= a * a * b * b)
}

fn slack(balloon: Oval, style: Style, widths: [Int]) -> Int {
  var total = 0
  for row, width in widths {
    room = least_where(x => not holds_row(balloon, style, widths.size, row, x)) - 1
    total += (room - width) * (room - width)
  }

  total
}

// The least number from 0 to ten million that passes a test which all greater ones pass too.
fn least_where(passes: fn(Int) -> Bool) -> Int {
  var low = 0, high = 10_000_000
  while low < high {
    middle = (low + high) / 2
    if passes(middle) { high = middle } else { low = middle + 1 }
  }

  low
}
