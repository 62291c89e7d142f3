// Finds the best line breaks for a stack whose lines each have an allowance, which is the
// greatest width that they may have.
import ./lengths { Length, max_length }
import ./oval { squared }
import ./ruler {
  Ruler, Word, are_breaks, are_top_breaks, line_width, line_widths, more_words_are_wider,
  one_more_line,
}
import ./shape { Trend, bulges, has_trend, never_dips, tapered_means_bulging, trend_follows }

part outlook, proofs/breaking, proofs/outlook

// The breaks put some words on every line, stay within the allowances and keep the silhouette.
pub spec fn solves(words: [Word], allowances: [Length], must_taper: Bool, breaks: [Int]) -> Bool {
  widths = line_widths(words, breaks)
  are_breaks(words, breaks)
    and widths.size == allowances.size
    and (every row in 0..allowances.size { widths[row] <= allowances[row] })
    and never_dips(widths)
    and (bulges(widths) or not must_taper)
}

// The sum of the squares of the allowance that each line leaves unused.
pub spec fn slack_of(words: [Word], allowances: [Length], breaks: [Int]) -> Int {
  range_list(0, breaks.size - 1).sum(row => {
    squared((allowances.get(row) else 0) - line_width(words, breaks[row], breaks[row + 1]))
  })
}

// The breaks have less slack than the rival's. Or they have as much, and are the same or come
// earlier where they first differ.
pub spec fn is_no_worse(words: [Word], allowances: [Length], breaks: [Int], rival: [Int]) -> Bool {
  slack = slack_of(words, allowances, breaks)
  rival_slack = slack_of(words, allowances, rival)
  slack < rival_slack or (slack == rival_slack and breaks <= rival)
}

// Two drafts with as many lines and the same edge can be finished in exactly the same ways.
data Edge { end: Int, last_width: Int, trend: Trend }

// The top lines of a layout. Its slack is the sum of the squares of the allowance that they leave
// unused.
type Draft { breaks: List<Int>, edge: Edge, slack: i128 }

// Of all the solutions, returns the one with the least slack, and then the earliest breaks.
pub fn best_breaks(ruler: Ruler, allowances: [Length], must_taper: Bool) -> List<Int>? {
  require allowances.size >= 1
  claim if result is some(breaks) { solves(ruler.words, allowances, must_taper, breaks) }
  claim every rival: List<Int> {
    if solves(ruler.words, allowances, must_taper, rival) {
      result is some(breaks) and is_no_worse(ruler.words, allowances, breaks, rival)
    }
  }

  earliest = earliest_breaks(ruler, allowances)
  prove every rival: List<Int> {
    if solves(ruler.words, allowances, must_taper, rival) { earliest[0] <= 0 }
  } by {
    never_earlier(ruler.words, allowances, must_taper, rival, earliest, 0)
  }

  if earliest[0] > 0 or is_hopeless(ruler, allowances, must_taper, earliest) { return none }

  blank = Draft { breaks: [0], edge: Edge { end: 0, last_width: 0, trend: :level }, slack: 0 }
  var drafts: List<Draft> = [blank]
  for row, allowance in allowances {
    // Each draft is the top of a real layout, and each solution has a draft that keeps up with it.
    invariant are_sound(ruler.words, allowances, row, drafts) and are_in_order(drafts)
    invariant every rival: List<Int> {
      if solves(ruler.words, allowances, must_taper, rival) {
        keeps_up(ruler.words, allowances, row, drafts, rival)
      }
    }

    longer = add_line(ruler, drafts, allowance, earliest[row + 1])
    proof stay_sound(ruler.words, allowances, row, drafts, longer)
    prove every rival: List<Int> {
      if solves(ruler.words, allowances, must_taper, rival) {
        keeps_up(ruler.words, allowances, row + 1, longer, rival)
      }
    } by {
      still_keeps_up(ruler.words, allowances, must_taper, rival, earliest, row, drafts, longer)
    }

    drafts = longer
  }

  prove every rival: List<Int> {
    if solves(ruler.words, allowances, must_taper, rival) {
      any draft in drafts {
        is_finished(ruler.words, must_taper, draft.edge)
          and is_no_worse(ruler.words, allowances, draft.breaks, rival)
      }
    }
  } by {
    some_draft_finishes(ruler.words, allowances, must_taper, rival, drafts)
  }

  best = try drafts.find_where(draft => {
    draft.edge.end == ruler.words.size and (draft.edge.trend == :tapered or not must_taper)
  })

  proof first_to_finish_is_best(ruler.words, allowances, must_taper, drafts, best)
  drafts[best].breaks
}

// Fills the lines from the bottom up, as full as they'll go. If a break came any earlier than it
// does here, the lines below it couldn't hold the rest of the words, whatever their shape.
fn earliest_breaks(ruler: Ruler, allowances: [Length]) -> List<Int> {
  claim are_earliest(ruler.words, allowances, 0, result)

  var earliest = List.filled(allowances.size + 1, ruler.words.size)
  for row in reverse 0..allowances.size {
    earliest[row] = earliest_start(ruler, earliest[row + 1], allowances[row])
  }

  earliest
}

fn earliest_start(ruler: Ruler, end: Int, allowance: Length) -> Int {
  require 0 <= end <= ruler.words.size
  claim 0 <= result <= end and (result == 0 or line_width(ruler.words, result - 1, end) > allowance)

  var start = end
  while start > 0 and ruler.width(start - 1, end) <= allowance { start -= 1 }
  start
}

// Puts each possible line below each draft, and keeps the best draft for each edge. Drafts come and
// go in order of preference, so the first to reach an edge is its best.
fn add_line(ruler: Ruler, drafts: [Draft], allowance: Length, earliest_end: Int) -> List<Draft> {
  proved require are_in_order(drafts) and are_in_range(ruler.words, drafts)
  claim never panics
  claim are_in_order(result) and are_in_range(ruler.words, result)
  claim every next in result { comes_from(ruler.words, allowance, drafts, next) }
  claim every next in result { is_best_way(ruler.words, allowance, drafts, next) }
  claim every draft in drafts {
    every end in earliest_end..ruler.words.size + 1 {
      if edge_below(ruler.words, allowance, draft.edge, end) is some(edge) {
        has_edge(result, edge)
      }
    }
  }

  var reached = Set<Edge>(), longer = List<Draft>()
  for at, draft in drafts {
    invariant are_in_range(ruler.words, longer)
    invariant every next in longer { comes_from(ruler.words, allowance, drafts, next) }

    // No later draft could do better, so a kept one never has to be replaced.
    invariant every next in longer { is_best_way(ruler.words, allowance, drafts, next) }
    invariant every edge in reached { has_edge(longer, edge) }
    invariant every done in 0..at {
      is_explored(
        ruler.words,
        allowance,
        drafts[done].edge,
        earliest_end,
        ruler.words.size + 1,
        reached,
      )
    }

    for end in max(draft.edge.end + 1, earliest_end)..ruler.words.size + 1 {
      invariant every next in longer { comes_from(ruler.words, allowance, drafts, next) }
      invariant every next in longer { is_best_way(ruler.words, allowance, drafts, next) }
      invariant every edge in reached { has_edge(longer, edge) }
      invariant every done in 0..at {
        is_explored(
          ruler.words,
          allowance,
          drafts[done].edge,
          earliest_end,
          ruler.words.size + 1,
          reached,
        )
      }

      invariant is_explored(ruler.words, allowance, draft.edge, earliest_end, end, reached)

      width = ruler.width(draft.edge.end, end)
      if width > allowance {
        prove every later in end..ruler.words.size + 1 {
          line_width(ruler.words, draft.edge.end, later) > allowance
        }

        break
      }

      edge = draft.edge.after(end, width) else continue
      if reached.has(edge) { continue }

      reached.add(edge)
      slack = draft.slack + i128(allowance - width) * (allowance - width)
      longer.push(Draft { breaks: draft.breaks + [end], edge, slack })
      proof first_way_is_best(ruler.words, allowance, drafts, at, longer[longer.size - 1])
    }
  }

  sort_best_first(edit longer)
  longer
}

fn sort_best_first(edit drafts: List<Draft>) {
  proved require every draft in drafts { draft.breaks.size == drafts[0].breaks.size }
  claim are_in_order(drafts) and is_permutation(drafts, old drafts)

  drafts.sort_by(draft => (draft.slack, draft.breaks[..]))
}

// The edge after one more line, or none if that line would make a dip.
fn Edge.after(self, end: Int, width: Int) -> Edge? {
  is_top_line = @end == 0
  trend = if is_top_line { Trend.level } else { try @trend.after(@last_width, width) }
  Edge { end, last_width: width, trend }
}
