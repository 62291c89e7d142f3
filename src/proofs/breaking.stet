// Why the search misses nothing: after each row, some draft has the same edge as the top lines of
// any given solution, which these lemmas call the rival, and is no worse than those lines.
part of breaking

// These top lines are within their allowances, have no dip, and end at this edge.
spec fn leads_to(words: [Word], allowances: [Length], breaks: [Int], edge: Edge) -> Bool {
  widths = line_widths(words, breaks)
  are_top_breaks(words, breaks)
    and widths.size <= allowances.size
    and (every row in 0..widths.size { widths[row] <= allowances[row] })
    and edge.end == breaks[breaks.size - 1]
    and (widths.size == 0
      or (edge.last_width == widths[widths.size - 1] and has_trend(widths, edge.trend)))
}

spec fn are_sound(words: [Word], allowances: [Length], rows: Int, drafts: [Draft]) -> Bool {
  every draft in drafts {
    draft.breaks.size == rows + 1
      and leads_to(words, allowances, draft.breaks, draft.edge)
      and draft.slack == slack_of(words, allowances, draft.breaks)
  }
}

// So another line can be measured and added to each without an overflow.
spec fn are_in_range(words: [Word], drafts: [Draft]) -> Bool {
  every draft in drafts {
    0 <= draft.edge.end <= words.size
      and 0 <= draft.slack <= draft.breaks.size * squared(max_length)
  }
}

spec fn precedes(slack: Int, breaks: [Int], other_slack: Int, other_breaks: [Int]) -> Bool {
  slack < other_slack or (slack == other_slack and breaks <= other_breaks)
}

// The drafts all have as many lines, and the best comes first.
spec fn are_in_order(drafts: [Draft]) -> Bool {
  every first in 0..drafts.size {
    every second in first..drafts.size {
      (better, worse) = (drafts[first], drafts[second])
      better.breaks.size == worse.breaks.size
        and precedes(better.slack, better.breaks, worse.slack, worse.breaks)
    }
  }
}

spec fn keeps_up(
  words: [Word],
  allowances: [Length],
  rows: Int,
  drafts: [Draft],
  rival: [Int],
) -> Bool {
  0 <= rows < rival.size
    and any draft in drafts { stands_for(words, allowances, draft, rival[..rows + 1]) }
}

spec fn stands_for(words: [Word], allowances: [Length], draft: Draft, top: [Int]) -> Bool {
  leads_to(words, allowances, top, draft.edge) and is_no_worse(words, allowances, draft.breaks, top)
}

// The edge below this one if the next line stops at `end`, or none if that line isn't allowed.
spec fn edge_below(words: [Word], allowance: Length, edge: Edge, end: Int) -> Edge? {
  width = line_width(words, edge.end, end)
  if 0 <= edge.end < end <= min(words.size, Int.max_value()) and width <= allowance {
    edge.after(end, width)
  } else {
    none
  }
}

spec fn comes_from(words: [Word], allowance: Length, drafts: [Draft], next: Draft) -> Bool {
  any draft in drafts { is_below(words, allowance, draft, next) }
}

spec fn is_below(words: [Word], allowance: Length, draft: Draft, next: Draft) -> Bool {
  next.breaks == draft.breaks + [next.edge.end]
    and edge_below(words, allowance, draft.edge, next.edge.end) == next.edge
    and next.slack == draft.slack + squared(allowance - next.edge.last_width)
}

// None of the drafts leads to the same edge in a better way.
spec fn is_best_way(words: [Word], allowance: Length, drafts: [Draft], next: Draft) -> Bool {
  every draft in drafts {
    if edge_below(words, allowance, draft.edge, next.edge.end) == next.edge {
      slack = draft.slack + squared(allowance - next.edge.last_width)
      precedes(next.slack, next.breaks, slack, draft.breaks + [next.edge.end])
    }
  }
}

spec fn has_edge(drafts: [Draft], edge: Edge) -> Bool {
  any draft in drafts { draft.edge == edge }
}

spec fn is_explored(
  words: [Word],
  allowance: Length,
  edge: Edge,
  from: Int,
  to: Int,
  reached: Set<Edge>,
) -> Bool {
  every end in from..to {
    if edge_below(words, allowance, edge, end) is some(below) { reached.has(below) }
  }
}

spec fn is_finished(words: [Word], must_taper: Bool, edge: Edge) -> Bool {
  edge.end == words.size and (edge.trend == :tapered or not must_taper)
}

// From this row down, no line could begin a word earlier.
spec fn are_earliest(words: [Word], allowances: [Length], from: Int, earliest: [Int]) -> Bool {
  earliest.size == allowances.size + 1
    and earliest[allowances.size] == words.size
    and every row in max(from, 0)..allowances.size {
      0 <= earliest[row] <= earliest[row + 1] <= words.size
        and (earliest[row] == 0
          or line_width(words, earliest[row] - 1, earliest[row + 1]) > allowances[row])
    }
}

proof fn never_earlier(
  words: [Word],
  allowances: [Length],
  must_taper: Bool,
  rival: [Int],
  earliest: [Int],
  row: Int,
) {
  require solves(words, allowances, must_taper, rival), are_earliest(words, allowances, 0, earliest)
  require 0 <= row <= allowances.size
  claim earliest[row] <= rival[row]
  decreases allowances.size - row

  if row < allowances.size {
    never_earlier(words, allowances, must_taper, rival, earliest, row + 1)
    if rival[row] < earliest[row] {
      more_words_are_wider(words, earliest[row] - 1, earliest[row + 1], rival[row], rival[row + 1])
    }
  }
}

proof fn next_line(words: [Word], allowances: [Length], breaks: [Int], edge: Edge, end: Int) {
  require leads_to(words, allowances, breaks, edge), breaks.size <= allowances.size
  require edge.end < end <= min(words.size, Int.max_value()),
    line_width(words, edge.end, end) <= allowances[breaks.size - 1]
  claim match edge_below(words, allowances[breaks.size - 1], edge, end) {
    some(below) => leads_to(words, allowances, breaks + [end], below)
    none => not never_dips(line_widths(words, breaks + [end]))
  }

  // The lines above keep their widths.
  one_more_line(words, breaks, end)

  // The trend and the last width are all that we need to know of the lines above.
  if breaks.size > 1 {
    width = line_width(words, edge.end, end)
    trend_follows(line_widths(words, breaks), edge.trend, edge.last_width, width)
  }
}

proof fn slack_grows(words: [Word], allowances: [Length], breaks: [Int], end: Int) {
  require 1 <= breaks.size <= allowances.size
  claim slack_of(words, allowances, breaks + [end])
    == slack_of(words, allowances, breaks)
      + squared(allowances[breaks.size - 1] - line_width(words, breaks[breaks.size - 1], end))
}

// Two ways to one edge end in the same line, so the lines above it decide between them.
proof fn first_way_is_best(
  words: [Word],
  allowance: Length,
  drafts: [Draft],
  at: Int,
  next: Draft,
) {
  require are_in_order(drafts), 0 <= at < drafts.size, is_below(words, allowance, drafts[at], next)
  require every done in 0..at {
    edge_below(words, allowance, drafts[done].edge, next.edge.end) != next.edge
  }

  claim is_best_way(words, allowance, drafts, next)
}

proof fn stay_sound(
  words: [Word],
  allowances: [Length],
  row: Int,
  drafts: [Draft],
  longer: [Draft],
) {
  require 0 <= row < allowances.size, are_sound(words, allowances, row, drafts)
  require every next in longer { comes_from(words, allowances[row], drafts, next) }
  claim are_sound(words, allowances, row + 1, longer)

  prove every next in longer {
    next.breaks.size == row + 2
      and leads_to(words, allowances, next.breaks, next.edge)
      and next.slack == slack_of(words, allowances, next.breaks)
  } by {
    if drafts.first_where(draft => is_below(words, allowances[row], draft, next)) is some(above) {
      next_line(words, allowances, above.breaks, above.edge, next.edge.end)
      slack_grows(words, allowances, above.breaks, next.edge.end)
    }
  }
}

proof fn top_never_dips(words: [Word], breaks: [Int], count: Int) {
  require 1 <= count <= breaks.size, never_dips(line_widths(words, breaks))
  claim never_dips(line_widths(words, breaks[..count]))
}

proof fn still_keeps_up(
  words: [Word],
  allowances: [Length],
  must_taper: Bool,
  rival: List<Int>,
  earliest: [Int],
  row: Int,
  drafts: [Draft],
  longer: [Draft],
) {
  require solves(words, allowances, must_taper, rival), are_earliest(words, allowances, 0, earliest)
  require 0 <= row < allowances.size,
    keeps_up(words, allowances, row, drafts, rival),
    words.size <= Int.max_value()
  require every draft in drafts {
    every end in earliest[row + 1]..words.size + 1 {
      if edge_below(words, allowances[row], draft.edge, end) is some(edge) {
        has_edge(longer, edge)
      }
    }
  }

  require are_sound(words, allowances, row, drafts), are_sound(words, allowances, row + 1, longer)
  require every next in longer { is_best_way(words, allowances[row], drafts, next) }
  claim keeps_up(words, allowances, row + 1, longer, rival)

  never_earlier(words, allowances, must_taper, rival, earliest, row + 1)
  top_never_dips(words, rival, row + 2)
  (top, end) = (rival[..row + 1], rival[row + 1])
  prove rival[..row + 2] == top + [end]
  if drafts.first_where(draft => stands_for(words, allowances, draft, top)) is some(above) {
    next_line(words, allowances, top, above.edge, end)
    slack_grows(words, allowances, top, end)
    if longer.first_where(next => edge_below(words, allowances[row], above.edge, end) == next.edge)
        is some(next) {
      prove precedes(above.slack, above.breaks, slack_of(words, allowances, top), top)
      added = squared(allowances[row] - line_width(words, rival[row], end))
      prove precedes(next.slack, next.breaks, above.slack + added, above.breaks + [end])
      order_is_transitive(next.breaks, above.breaks + [end], top + [end])
    }
  }
}

proof fn some_draft_finishes(
  words: [Word],
  allowances: [Length],
  must_taper: Bool,
  rival: [Int],
  drafts: [Draft],
) {
  require solves(words, allowances, must_taper, rival),
    keeps_up(words, allowances, allowances.size, drafts, rival)
  claim any draft in drafts {
    is_finished(words, must_taper, draft.edge)
      and is_no_worse(words, allowances, draft.breaks, rival)
  }

  if drafts.first_where(draft => stands_for(words, allowances, draft, rival)) is some(last) {
    tapered_means_bulging(line_widths(words, rival), last.edge.trend)
  }
}

proof fn first_to_finish_is_best(
  words: [Word],
  allowances: [Length],
  must_taper: Bool,
  drafts: [Draft],
  best: Int,
) {
  require are_sound(words, allowances, allowances.size, drafts),
    are_in_order(drafts),
    0 <= best < drafts.size
  require every at in 0..best { not is_finished(words, must_taper, drafts[at].edge) }
  claim every rival: List<Int> {
    every at in 0..drafts.size {
      if is_finished(words, must_taper, drafts[at].edge)
          and is_no_worse(words, allowances, drafts[at].breaks, rival) {
        is_no_worse(words, allowances, drafts[best].breaks, rival)
      }
    }
  } by {
    if is_finished(words, must_taper, drafts[at].edge)
        and is_no_worse(words, allowances, drafts[at].breaks, rival) {
      prove precedes(drafts[best].slack, drafts[best].breaks, drafts[at].slack, drafts[at].breaks)
    }
  }
}

proof fn order_is_transitive(first: [Int], second: [Int], third: [Int]) {
  claim if first <= second and second <= third { first <= third }
}
