// Finds the best line breaks for a stack whose lines each have a known room.
import ./lengths { Length, max_length }
import ./oval { squared }
import ./ruler {
  Ruler, Word, are_breaks, are_top_breaks, line_width, line_widths, more_words_are_wider,
  one_more_line,
}
import ./shape { Trend, bulges, has_trend, never_dips, tapered_means_bulging, trend_follows }

part outlook, proofs/breaking, proofs/outlook

// The breaks put some words on every line, stay within the rooms and keep the silhouette.
pub spec fn solves(words: [Word], rooms: [Length], must_taper: Bool, breaks: [Int]) -> Bool {
  widths = line_widths(words, breaks)
  are_breaks(words, breaks)
    and widths.size == rooms.size
    and (every row in 0..rooms.size { widths[row] <= rooms[row] })
    and never_dips(widths)
    and (bulges(widths) or not must_taper)
}

// The sum of the squares of the room that each line leaves unused.
pub spec fn slack_of(words: [Word], rooms: [Length], breaks: [Int]) -> Int {
  range_list(0, breaks.size - 1).sum(row => {
    squared((rooms.get(row) else 0) - line_width(words, breaks[row], breaks[row + 1]))
  })
}

// The breaks have less slack than the rival's. Or they have as much, and are the same or come
// earlier where they first differ.
pub spec fn is_no_worse(words: [Word], rooms: [Length], breaks: [Int], rival: [Int]) -> Bool {
  slack = slack_of(words, rooms, breaks)
  rival_slack = slack_of(words, rooms, rival)
  slack < rival_slack or (slack == rival_slack and breaks <= rival)
}

// Two drafts with as many lines and the same edge can be finished in exactly the same ways.
data Edge { end: Int, last_width: Int, trend: Trend }

// The top lines of a layout. Its slack is the sum of the squares of the room that they leave
// unused.
type Draft { breaks: List<Int>, edge: Edge, slack: i128 }

// Of all the solutions, returns the one with the least slack, and then the earliest breaks.
pub fn best_breaks(ruler: Ruler, rooms: [Length], must_taper: Bool) -> List<Int>? {
  require rooms.size >= 1
  claim if result is some(breaks) { solves(ruler.words, rooms, must_taper, breaks) }
  claim every rival: List<Int> {
    if solves(ruler.words, rooms, must_taper, rival) {
      result is some(breaks) and is_no_worse(ruler.words, rooms, breaks, rival)
    }
  }

  earliest = earliest_breaks(ruler, rooms)
  prove every rival: List<Int> {
    if solves(ruler.words, rooms, must_taper, rival) { earliest[0] <= 0 }
  } by {
    never_earlier(ruler.words, rooms, must_taper, rival, earliest, 0)
  }

  if earliest[0] > 0 or is_hopeless(ruler, rooms, must_taper, earliest) { return none }

  blank = Draft { breaks: [0], edge: Edge { end: 0, last_width: 0, trend: :level }, slack: 0 }
  var drafts: List<Draft> = [blank]
  for row, room in rooms {
    // Each draft is the top of a real layout, and each solution has a draft that keeps up with it.
    invariant are_sound(ruler.words, rooms, row, drafts) and are_in_order(drafts)
    invariant every rival: List<Int> {
      if solves(ruler.words, rooms, must_taper, rival) {
        keeps_up(ruler.words, rooms, row, drafts, rival)
      }
    }

    longer = add_line(ruler, drafts, room, earliest[row + 1])
    proof stay_sound(ruler.words, rooms, row, drafts, longer)
    prove every rival: List<Int> {
      if solves(ruler.words, rooms, must_taper, rival) {
        keeps_up(ruler.words, rooms, row + 1, longer, rival)
      }
    } by {
      still_keeps_up(ruler.words, rooms, must_taper, rival, earliest, row, drafts, longer)
    }

    drafts = longer
  }

  prove every rival: List<Int> {
    if solves(ruler.words, rooms, must_taper, rival) {
      any draft in drafts {
        is_finished(ruler.words, must_taper, draft.edge)
          and is_no_worse(ruler.words, rooms, draft.breaks, rival)
      }
    }
  } by {
    some_draft_finishes(ruler.words, rooms, must_taper, rival, drafts)
  }

  best = try drafts.find_where(draft => {
    draft.edge.end == ruler.words.size and (draft.edge.trend == :tapered or not must_taper)
  })

  proof first_to_finish_is_best(ruler.words, rooms, must_taper, drafts, best)
  drafts[best].breaks
}

// Fills the lines from the bottom up, as full as they'll go. If a break came any earlier than it
// does here, the lines below it couldn't hold the rest of the words, whatever their shape.
fn earliest_breaks(ruler: Ruler, rooms: [Length]) -> List<Int> {
  claim are_earliest(ruler.words, rooms, 0, result)

  var earliest = List.filled(rooms.size + 1, ruler.words.size)
  for row in reverse 0..rooms.size {
    earliest[row] = earliest_start(ruler, earliest[row + 1], rooms[row])
  }

  earliest
}

fn earliest_start(ruler: Ruler, end: Int, room: Length) -> Int {
  require 0 <= end <= ruler.words.size
  claim 0 <= result <= end and (result == 0 or line_width(ruler.words, result - 1, end) > room)

  var start = end
  while start > 0 and ruler.width(start - 1, end) <= room { start -= 1 }
  start
}

// Puts each possible line below each draft, and keeps the best draft for each edge. Drafts come and
// go in order of preference, so the first to reach an edge is its best.
fn add_line(ruler: Ruler, drafts: [Draft], room: Length, earliest_end: Int) -> List<Draft> {
  proved require are_in_order(drafts) and are_in_range(ruler.words, drafts)
  claim never panics
  claim are_in_order(result) and are_in_range(ruler.words, result)
  claim every next in result { comes_from(ruler.words, room, drafts, next) }
  claim every next in result { is_best_way(ruler.words, room, drafts, next) }
  claim every draft in drafts {
    every end in earliest_end..ruler.words.size + 1 {
      if edge_below(ruler.words, room, draft.edge, end) is some(edge) { has_edge(result, edge) }
    }
  }

  var reached = Set<Edge>(), longer = List<Draft>()
  for at, draft in drafts {
    invariant are_in_range(ruler.words, longer)
    invariant every next in longer { comes_from(ruler.words, room, drafts, next) }

    // No later draft could do better, so a kept one never has to be replaced.
    invariant every next in longer { is_best_way(ruler.words, room, drafts, next) }
    invariant every edge in reached { has_edge(longer, edge) }
    invariant every done in 0..at {
      is_explored(ruler.words, room, drafts[done].edge, earliest_end, ruler.words.size + 1, reached)
    }

    for end in max(draft.edge.end + 1, earliest_end)..ruler.words.size + 1 {
      invariant every next in longer { comes_from(ruler.words, room, drafts, next) }
      invariant every next in longer { is_best_way(ruler.words, room, drafts, next) }
      invariant every edge in reached { has_edge(longer, edge) }
      invariant every done in 0..at {
        is_explored(
          ruler.words,
          room,
          drafts[done].edge,
          earliest_end,
          ruler.words.size + 1,
          reached,
        )
      }

      invariant is_explored(ruler.words, room, draft.edge, earliest_end, end, reached)

      width = ruler.width(draft.edge.end, end)
      if width > room {
        prove every later in end..ruler.words.size + 1 {
          line_width(ruler.words, draft.edge.end, later) > room
        }

        break
      }

      edge = draft.edge.after(end, width) else continue
      if reached.has(edge) { continue }

      reached.add(edge)
      slack = draft.slack + i128(room - width) * (room - width)
      longer.push(Draft { breaks: draft.breaks + [end], edge, slack })
      proof first_way_is_best(ruler.words, room, drafts, at, longer[longer.size - 1])
    }
  }

  sort_best_first(edit longer)
  longer
}

fn sort_best_first(edit drafts: List<Draft>) {
  proved require every draft in drafts { draft.breaks.size == drafts[0].breaks.size }
  claim are_in_order(drafts) and is_permutation(drafts, old drafts)

  drafts.sort_by(draft => (draft.slack, draft.breaks[..]))
}

// The edge after one more line, or none if that line would make a dip.
fn Edge.after(self, end: Int, width: Int) -> Edge? {
  is_top_line = @end == 0
  trend = if is_top_line { Trend.level } else { try @trend.after(@last_width, width) }
  Edge { end, last_width: width, trend }
}
