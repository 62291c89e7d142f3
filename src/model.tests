// Slow and obvious fitters that try every way to break a speech. They're written from the words of
// SPEC.md and README.md, and call none of the program's functions.
import ./fitting { Layout }
import ./oval { Oval, Style }
import ./ruler { Word }

type Candidate { breaks: List<Int>, widths: List<Int> }

pub fn smallest_layout(words: [Word], style: Style) -> Layout {
  smooth = all_candidates(words).filter(candidate => rises_then_falls(candidate.widths))
  could_taper = smooth.any(candidate => is_short_long_short(candidate.widths))
  allowed = smooth.filter(candidate => {
    candidate.widths.size < 3 or is_short_long_short(candidate.widths) or not could_taper
  })

  height = allowed.map(candidate => least_height(candidate.widths, style)).min()
    else panic("one line never dips")
  balloon = balloon_of(height, style)
  best = allowed.filter(candidate => holds(balloon, style, candidate.widths)).min_by(each_one => {
    (each_one.widths.size, slack(balloon, style, each_one.widths), each_one.breaks[..])
  }) else panic("some candidate has the least height")

  Layout { breaks: best.breaks, balloon }
}

// Each bit of `choice` says whether to break after one word.
fn all_candidates(words: [Word]) -> List<Candidate> {
  List.filled_by(1 << (words.size - 1), choice => {
    var candidate = Candidate { breaks: [0], widths: [] }, width = 0
    for at, word in words {
      width += word.width
      if at == words.size - 1 or ((choice >> at) & 1) == 1 {
        candidate.breaks.push(at + 1)
        candidate.widths.push(width)
        width = 0
      } else {
        width += word.space_after
      }
    }

    candidate
  })
}

// What README.md settles ties by, in its order.
pub data Ranking { line_count: Int, slack: Int, breaks: List<Int> }

// Ranks all the layouts that keep the silhouette in the balloon of this height, best first. Few fit
// a balloon that's about the smallest, so this can take a speech that's too long for the above.
pub fn rankings(words: [Word], style: Style, height: Int) -> List<Ranking> {
  balloon = balloon_of(height, style)
  var fitting = List<Candidate>()
  for line_count in 1..words.size + 1 {
    allowances = List.filled_by(line_count, row => allowance_of(balloon, style, line_count, row))
    if allowances.all(allowance => allowance >= 0) {
      fitting.append(ways_to_finish(Candidate { breaks: [0], widths: [] }, words, allowances))
    }
  }

  fitting
    .filter(each_one => {
      each_one.widths.size < 3 or is_short_long_short(each_one.widths) or has_no_way_to_taper(words)
    })
    .map(each_one => Ranking {
      line_count: each_one.widths.size,
      slack: slack(balloon, style, each_one.widths),
      breaks: each_one.breaks,
    })
    .sorted_by(ranking => (ranking.line_count, ranking.slack, ranking.breaks[..]))
}

// Every way to put the rest of the words below these top lines with no dip, on a line for each
// allowance.
fn ways_to_finish(top: Candidate, words: [Word], allowances: [Int]) -> List<Candidate> {
  start = top.breaks[top.breaks.size - 1]
  if allowances.is_empty() {
    return if start == words.size { [top] } else { [] }
  }

  if start == words.size { return [] }

  // The rest can't fit if it's wider than all the allowances, even with the widest space at each
  // break.
  widest_space = words.map(word => word.space_after).max() else 0
  if width_of(words[start..]) > allowances.sum() + (allowances.size - 1) * widest_space {
    return []
  }

  var ways = List<Candidate>()
  for end in start + 1..words.size + 1 {
    width = width_of(words[start..end])
    if width > allowances[0] { break }
    longer = Candidate { breaks: top.breaks + [end], widths: top.widths + [width] }
    if rises_then_falls(longer.widths) {
      ways.append(ways_to_finish(longer, words, allowances[1..]))
    }
  }

  ways
}

pub fn width_of(line: [Word]) -> Int {
  line.sum(word => word.width) + line[..line.size - 1].sum(word => word.space_after)
}

fn has_no_way_to_taper(words: [Word]) -> Bool {
  if words.size < 3 { return true }
  between = width_of(words[1..words.size - 1])
  words[0].width >= between or words[words.size - 1].width >= between
}

fn rises_then_falls(widths: [Int]) -> Bool {
  peak = widths.find_max_by(width => width) else panic("there's a line")
  widths[..peak + 1].is_sorted() and widths[peak..].reversed().is_sorted()
}

pub fn is_short_long_short(widths: [Int]) -> Bool {
  widths.first() != widths.max() and widths.last() != widths.max()
}

pub fn balloon_of(height: Int, style: Style) -> Oval {
  Oval { width: (height * style.ratio.across + style.ratio.down - 1) / style.ratio.down, height }
}

fn least_height(widths: [Int], style: Style) -> Int {
  least_where(height => holds(balloon_of(height, style), style, widths))
}

fn holds(balloon: Oval, style: Style, widths: [Int]) -> Bool {
  every row, width in widths { holds_row(balloon, style, widths.size, row, width) }
}

// Coordinates are doubled, so that the corners fall on whole numbers.
fn holds_row(balloon: Oval, style: Style, line_count: Int, row: Int, x: Int) -> Bool {
  a = i128(balloon.width - 2 * style.padding)
  b = i128(balloon.height - 2 * style.padding)
  top = line_count * style.line_height - 2 * row * style.line_height
  bottom = top - 2 * style.line_height
  a > 0 and b > 0 and [top, bottom].all(y => b * b * x * x + a * a * y * y <= a * a * b * b)
}

fn slack(balloon: Oval, style: Style, widths: [Int]) -> Int {
  var total = 0
  for row, width in widths {
    allowance = allowance_of(balloon, style, widths.size, row)
    total += (allowance - width) * (allowance - width)
  }

  total
}

// This is -1 if the row can't hold even a line of no width.
fn allowance_of(balloon: Oval, style: Style, line_count: Int, row: Int) -> Int {
  least_where(x => not holds_row(balloon, style, line_count, row, x)) - 1
}

// The least number from 0 to ten million that passes a test which all greater ones pass too.
fn least_where(passes: fn(Int) -> Bool) -> Int {
  var low = 0, high = 10_000_000
  while low < high {
    middle = (low + high) / 2
    if passes(middle) { high = middle } else { low = middle + 1 }
  }

  low
}
