// Finds the best line breaks for a stack whose lines each have a known room.
import ./lengths { Length }
import ./ruler { Ruler }
import ./shape { Trend }

// Two drafts with as many lines and the same edge can be finished in exactly the same ways.
data Edge { end: Int, last_width: Int, trend: Trend }

// The top lines of a layout. Its slack is the sum of the squares of the room that they leave
// unused.
type Draft { breaks: List<Int>, edge: Edge, slack: i128 }

// Returns breaks that put some words on every line, stay within the rooms and keep the silhouette,
// or none if there are no such breaks. It prefers the least slack, and then the earliest breaks.
pub fn best_breaks(ruler: Ruler, rooms: [Length], must_taper: Bool) -> List<Int>? {
  earliest = earliest_breaks(ruler, rooms)
  if earliest[0] > 0 { return none }

  blank = Draft { breaks: [0], edge: Edge { end: 0, last_width: 0, trend: :level }, slack: 0 }
  var drafts: List<Draft> = [blank]
  for row, room in rooms { drafts = add_line(ruler, drafts, room, earliest[row + 1]) }

  best = try drafts.first_where(draft => {
    draft.edge.end == ruler.words.size and (draft.edge.trend == :tapered or not must_taper)
  })

  best.breaks
}

// Fills the lines from the bottom up, as full as they'll go. If a break came any earlier than it
// does here, the lines below it couldn't hold the rest of the words, whatever their shape.
fn earliest_breaks(ruler: Ruler, rooms: [Length]) -> List<Int> {
  var earliest = List.filled(rooms.size + 1, ruler.words.size)
  for row in reverse 0..rooms.size {
    earliest[row] = earliest_start(ruler, earliest[row + 1], rooms[row])
  }

  earliest
}

fn earliest_start(ruler: Ruler, end: Int, room: Length) -> Int {
  var start = end
  while start > 0 and ruler.width(start - 1, end) <= room { start -= 1 }
  start
}

// Puts each possible line below each draft, and keeps the best draft for each edge. Drafts come and
// go in order of preference, so the first to reach an edge is its best.
fn add_line(ruler: Ruler, drafts: [Draft], room: Length, earliest_end: Int) -> List<Draft> {
  var reached = Set<Edge>(), longer = List<Draft>()
  for draft in drafts {
    for end in max(draft.edge.end + 1, earliest_end)..ruler.words.size + 1 {
      width = ruler.width(draft.edge.end, end)
      if width > room { break }

      edge = draft.edge.after(end, width) else continue
      if reached.has(edge) { continue }

      reached.add(edge)
      slack = draft.slack + i128(room - width) * (room - width)
      longer.push(Draft { breaks: draft.breaks + [end], edge, slack })
    }
  }

  longer.sort_by(draft => (draft.slack, draft.breaks[..]))
  longer
}

// The edge after one more line, or none if that line would make a dip.
fn Edge.after(self, end: Int, width: Int) -> Edge? {
  is_top_line = @end == 0
  trend = if is_top_line { Trend.level } else { try @trend.after(@last_width, width) }
  Edge { end, last_width: width, trend }
}
