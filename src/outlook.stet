// Tells cheaply that a stack's allowances have no solution, which is so for most that are tried.
// The full search keeps a draft for every edge. This only keeps the range of last widths for each
// end and trend, which is enough to tell whether the next line could be narrower, as wide or wider.
part of breaking

data Span { least: Int, most: Int }

// The edges that some number of top lines can have: a span for each end, and then for each trend.
type Outlook { spans: List<[Span?; 4]> }

fn Outlook.new(ruler: Ruler) -> Outlook {
  claim result.spans.size == ruler.words.size + 1

  Outlook { spans: List.filled(ruler.words.size + 1, [none; 4]) }
}

spec fn Outlook.covers(self, edge: Edge) -> Bool {
  0 <= edge.end < @spans.size
    and @spans[edge.end][Int(edge.trend)] is some(span)
    and span.least <= edge.last_width <= span.most
}

fn Outlook.add(edit self, edge: Edge) {
  proved require 0 <= edge.end < @spans.size
  claim @spans.size == (old self).spans.size and @covers(edge)
  claim every other: Edge {
    if (old self).covers(other) { @covers(other) }
  }

  width = edge.last_width
  edit span = @spans[edge.end][Int(edge.trend)]
  span = Span { least: min(span?.least else width, width), most: max(span?.most else width, width) }
}

fn is_hopeless(ruler: Ruler, allowances: [Length], must_taper: Bool, earliest: [Int]) -> Bool {
  proved require are_earliest(ruler.words, allowances, 0, earliest)
  claim every rival: List<Int> {
    if solves(ruler.words, allowances, must_taper, rival) { not result }
  }

  var outlook = Outlook(ruler)
  outlook.add(Edge { end: 0, last_width: 0, trend: :level })
  for row, allowance in allowances {
    invariant every rival: List<Int> {
      if solves(ruler.words, allowances, must_taper, rival) {
        foresees(ruler.words, allowances, row, outlook, rival)
      }
    }

    if outlook.spans.all(spans => spans.all(span => span is none)) { return true }

    next = outlook.below(ruler, allowance, earliest[row + 1])
    prove every rival: List<Int> {
      if solves(ruler.words, allowances, must_taper, rival) {
        foresees(ruler.words, allowances, row + 1, next, rival)
      }
    } by {
      still_foresees(ruler.words, allowances, must_taper, rival, earliest, row, outlook, next)
    }

    outlook = next
  }

  prove every rival: List<Int> {
    if solves(ruler.words, allowances, must_taper, rival) {
      any edge: Edge {
        outlook.covers(edge) and is_finished(ruler.words, must_taper, edge)
      }
    }
  } by {
    foreseen_edge_finishes(ruler.words, allowances, must_taper, rival, outlook)
  }

  finished = outlook.spans[ruler.words.size]
  if must_taper { finished[Int(Trend.tapered)] is none } else { finished.all(span => span is none) }
}

// The outlook after one more line.
fn Outlook.below(self, ruler: Ruler, allowance: Length, earliest_end: Int) -> Outlook {
  proved require @spans.size == ruler.words.size + 1
  claim result.spans.size == @spans.size
  claim every edge: Edge {
    if @covers(edge) {
      result.follows(ruler.words, allowance, edge, earliest_end, @spans.size)
    }
  }

  var next = Outlook(ruler)
  for start, spans in @spans {
    for at, trend in Trend.all {
      invariant every edge: Edge {
        if @covers(edge) and (edge.end < start or (edge.end == start and Int(edge.trend) < at)) {
          next.follows(ruler.words, allowance, edge, earliest_end, @spans.size)
        }
      }

      span = spans[at] else continue
      next.add_lines(ruler, allowance, earliest_end, start, trend, span)
    }
  }

  next
}

// Adds each line that may begin at `start`, below lines with this trend and span.
fn Outlook.add_lines(
  edit self,
  ruler: Ruler,
  allowance: Length,
  earliest_end: Int,
  start: Size,
  trend: Trend,
  span: Span,
) {
  proved require @spans.size == ruler.words.size + 1
  claim @spans.size == (old self).spans.size
  claim every other: Edge {
    if (old self).covers(other) { @covers(other) }
  }

  claim every edge: Edge {
    if edge.end == start and edge.trend == trend and span.least <= edge.last_width <= span.most {
      @follows(ruler.words, allowance, edge, earliest_end, @spans.size)
    }
  }

  for end in max(start + 1, earliest_end)..ruler.words.size + 1 {
    invariant every edge: Edge {
      if edge.end == start and edge.trend == trend and span.least <= edge.last_width <= span.most {
        @follows(ruler.words, allowance, edge, earliest_end, end)
      }
    }

    width = ruler.width(start, end)
    if width > allowance {
      prove every later in end..ruler.words.size + 1 {
        line_width(ruler.words, start, later) > allowance
      }

      break
    }

    if start == 0 {
      @add(Edge { end, last_width: width, trend: :level })
      continue
    }

    if span.least <= width <= span.most { @add(Edge { end, last_width: width, trend }) }
    if width > span.least and trend.after(span.least, width) is some(wider) {
      @add(Edge { end, last_width: width, trend: wider })
    }

    if width < span.most and trend.after(span.most, width) is some(narrower) {
      @add(Edge { end, last_width: width, trend: narrower })
    }
  }
}
