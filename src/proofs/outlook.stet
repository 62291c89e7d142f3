// Why no allowances that have a solution are called hopeless: after each row, the outlook covers
// the edge of that solution's top lines.
part of breaking

spec fn foresees(
  words: [Word],
  allowances: [Length],
  rows: Int,
  outlook: Outlook,
  rival: [Int],
) -> Bool {
  0 <= rows < rival.size and any edge: Edge {
    outlook.covers(edge) and leads_to(words, allowances, rival[..rows + 1], edge)
  }
}

// It covers each edge below this one that ends in the range.
spec fn Outlook.follows(
  self,
  words: [Word],
  allowance: Length,
  edge: Edge,
  from: Int,
  to: Int,
) -> Bool {
  every end in from..to {
    if edge_below(words, allowance, edge, end) is some(below) { @covers(below) }
  }
}

proof fn still_foresees(
  words: [Word],
  allowances: [Length],
  must_taper: Bool,
  rival: List<Int>,
  earliest: [Int],
  row: Int,
  outlook: Outlook,
  next: Outlook,
) {
  require solves(words, allowances, must_taper, rival), are_earliest(words, allowances, 0, earliest)
  require 0 <= row < allowances.size, words.size <= Int.max_value()
  require foresees(words, allowances, row, outlook, rival)
  require every edge: Edge {
    if outlook.covers(edge) {
      next.follows(words, allowances[row], edge, earliest[row + 1], words.size + 1)
    }
  }

  claim foresees(words, allowances, row + 1, next, rival)

  never_earlier(words, allowances, must_taper, rival, earliest, row + 1)
  (top, end) = (rival[..row + 1], rival[row + 1])
  prove every edge: Edge {
    if outlook.covers(edge) and leads_to(words, allowances, top, edge) {
      edge_below(words, allowances[row], edge, end) is some(below)
        and next.covers(below)
        and leads_to(words, allowances, rival[..row + 2], below)
    }
  } by {
    if outlook.covers(edge) and leads_to(words, allowances, top, edge) {
      next_line(words, allowances, top, edge, end)
    }
  }
}

proof fn foreseen_edge_finishes(
  words: [Word],
  allowances: [Length],
  must_taper: Bool,
  rival: [Int],
  outlook: Outlook,
) {
  require solves(words, allowances, must_taper, rival),
    foresees(words, allowances, allowances.size, outlook, rival)
  claim any edge: Edge {
    outlook.covers(edge) and is_finished(words, must_taper, edge)
  }

  prove every edge: Edge {
    if leads_to(words, allowances, rival, edge) { is_finished(words, must_taper, edge) }
  } by {
    if leads_to(words, allowances, rival, edge) {
      tapered_means_bulging(line_widths(words, rival), edge.trend)
    }
  }
}
