// Gives a speech's smallest balloon in whole steps. The search doesn't know of the step, so no
// break moves.
import ./fitting { Layout, is_allowed, is_best, is_too_small }
import ./lengths { Length, max_length }
import ./oval { Oval, Positive, Style, has_proportions, holds_stack }
import ./ruler { Ruler, Word, line_widths }

// The size is a whole number of steps, and covers the need with less than one step to spare.
pub spec fn is_rounded_up(size: Int, need: Int, step: Positive) -> Bool {
  size % step == 0 and need <= size < need + step
}

pub spec fn is_rounding(balloon: Oval, need: Oval, step: Positive) -> Bool {
  is_rounded_up(balloon.width, need.width, step)
    and is_rounded_up(balloon.height, need.height, step)
}

// The breaks are allowed in some balloon of the style's proportions, which rounds up to the
// layout's. It needn't be the smallest.
pub spec fn is_candidate(words: [Word], style: Style, layout: Layout) -> Bool {
  any need: Oval {
    is_allowed(words, style, layout.breaks, need)
      and has_proportions(need, style.ratio)
      and is_rounding(layout.balloon, need, style.step)
  }
}

// The layout is the best one, with its balloon rounded up.
pub spec fn is_rounded_best(words: [Word], style: Style, layout: Layout) -> Bool {
  any best: Layout {
    is_best(words, style, best)
      and layout.breaks == best.breaks
      and is_rounding(layout.balloon, best.balloon, style.step)
  }
}

// No allowed balloon is within the size limit once it's rounded, since every Oval is within it.
pub spec fn is_over_limit(words: [Word], style: Style) -> Bool {
  every layout: Layout { not is_candidate(words, style, layout) }
}

// Though rounding shifts the proportions, every corner is still inside the padded oval.
pub proof fn rounded_balloon_holds(words: [Word], style: Style, layout: Layout) {
  require is_rounded_best(words, style, layout)
  claim is_allowed(words, style, layout.breaks, layout.balloon)

  widths = line_widths(words, layout.breaks)
  prove every need: Oval {
    if holds_stack(need, style, widths) and is_rounding(layout.balloon, need, style.step) {
      holds_stack(layout.balloon, style, widths)
    }
  } by {
    if holds_stack(need, style, widths) and is_rounding(layout.balloon, need, style.step) {
      oval.larger_balloon_holds(need, layout.balloon, style, widths)
    }
  }
}

// The layout that's rounded is the best one with no step.
pub proof fn step_moves_no_break(words: [Word], style: Style, best: Layout) {
  claim is_best(words, style, best) == is_best(words, Style { ..style, step: 1 }, best)
}

// With no step, the rules above are those for exact sizes.
pub proof fn no_step_changes_nothing(words: [Word], style: Style, layout: Layout) {
  require style.step == 1
  claim is_rounded_best(words, style, layout) == is_best(words, style, layout)
  claim is_over_limit(words, style) == is_too_small(words, style, max_length)
  claim is_candidate(words, style, layout)
    == (is_allowed(words, style, layout.breaks, layout.balloon)
      and has_proportions(layout.balloon, style.ratio))
}

// Returns none if the balloon is over the size limit, before it's rounded or after.
pub fn fit(ruler: Ruler, style: Style) -> Layout? {
  claim never panics
  claim terminates
  claim match result {
    some(layout) => is_rounded_best(ruler.words, style, layout)
    none => is_over_limit(ruler.words, style)
  }

  best = try fitting.fit(ruler, style)
  Layout { ..best, balloon: try round_up(best.balloon, style.step) }
}

fn round_up(need: Oval, step: Positive) -> Oval? {
  Oval {
    width: try Length.of(need.width.round_up(step)),
    height: try Length.of(need.height.round_up(step)),
  }
}
