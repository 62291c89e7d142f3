// Finds the smallest balloon for a speech, and the breaks that go in it.
import ./breaking
import ./lengths { Length, max_length }
import ./oval { Oval, Style, has_proportions, holds_stack }
import ./ruler {
  Ruler, Word, are_breaks, breaks_ascend, more_words_are_wider, cannot_taper, line_width,
  line_widths,
}
import ./shape { bulges, never_dips }

part proofs/fitting

pub data Layout { breaks: List<Int>, balloon: Oval }

// The breaks keep the words whole and in order, keep the silhouette, and fit in the padded oval.
// Only three lines or more have to taper, and only if the speech has some way to.
pub spec fn is_allowed(words: [Word], style: Style, breaks: [Int], balloon: Oval) -> Bool {
  widths = line_widths(words, breaks)
  are_breaks(words, breaks)
    and never_dips(widths)
    and (widths.size <= 2 or bulges(widths) or cannot_taper(words))
    and holds_stack(balloon, style, widths)
}

// No breaks at all are allowed in a balloon of the style's proportions that's this high or lower.
pub spec fn is_too_small(words: [Word], style: Style, height: Int) -> Bool {
  every balloon: Oval {
    every breaks: List<Int> {
      if has_proportions(balloon, style.ratio) and balloon.height <= height {
        not is_allowed(words, style, breaks, balloon)
      }
    }
  }
}

// README.md's order of ties. No allowed breaks have fewer lines than these, and those with as many
// are no better, judged by the allowance that the oval has for each line.
pub spec fn wins_ties(words: [Word], style: Style, breaks: [Int], balloon: Oval) -> Bool {
  any allowances: List<Length> {
    oval.are_allowances(allowances, balloon, style, breaks.size - 1) and every rival: List<Int> {
      if is_allowed(words, style, rival, balloon) {
        breaks.size < rival.size
          or (breaks.size == rival.size and breaking.is_no_worse(words, allowances, breaks, rival))
      }
    }
  }
}

// The layout is allowed, no lower balloon would do, and it wins any tie.
pub spec fn is_best(words: [Word], style: Style, layout: Layout) -> Bool {
  is_allowed(words, style, layout.breaks, layout.balloon)
    and has_proportions(layout.balloon, style.ratio)
    and is_too_small(words, style, layout.balloon.height - 1)
    and wins_ties(words, style, layout.breaks, layout.balloon)
}

// `cannot_taper` never excuses a speech that has some way to taper.
pub proof fn excused_speech_never_tapers(words: [Word], breaks: [Int]) {
  require are_breaks(words, breaks), cannot_taper(words)
  claim not bulges(line_widths(words, breaks))

  widths = line_widths(words, breaks)
  prove every row in 0..widths.size { widths[row] <= max(widths[0], widths[widths.size - 1]) } by {
    if 0 < row < widths.size - 1 { inner_line_is_no_wider(words, breaks, row) }
  }
}

// Nor is any other speech made to taper when it has no way to.
pub proof fn other_speech_can_taper(words: [Word]) {
  require not cannot_taper(words)
  claim any breaks: List<Int> {
    are_breaks(words, breaks)
      and never_dips(line_widths(words, breaks))
      and bulges(line_widths(words, breaks))
  }

  breaks = [0, 1, words.size - 1, words.size]
  widths = line_widths(words, breaks)
  prove widths[1] > widths[0] and widths[1] > widths[2]
  prove are_breaks(words, breaks) and never_dips(widths) and bulges(widths)
}

// Whatever the formula for the oval says, the text is never wider or higher than the padding
// leaves.
pub proof fn text_never_spills(words: [Word], style: Style, breaks: [Int], balloon: Oval) {
  require is_allowed(words, style, breaks, balloon)
  claim (breaks.size - 1) * style.line_height + 2 * style.padding <= balloon.height
  claim every width in line_widths(words, breaks) { width + 2 * style.padding <= balloon.width }

  oval.crowded_holds_nothing(balloon, style, line_widths(words, breaks))
  oval.lines_are_no_wider(balloon, style, line_widths(words, breaks))
}

// Returns none if even the largest balloon is too small.
pub fn fit(ruler: Ruler, style: Style) -> Layout? {
  claim never panics
  claim terminates
  claim match result {
    some(layout) => is_best(ruler.words, style, layout)
    none => is_too_small(ruler.words, style, max_length)
  }

  // Breaks that fit one balloon fit every larger one, so we can search by height.
  var too_small = 0, enough = style.max_height() + 1
  var best: Layout? = none
  while enough - too_small > 1 {
    invariant is_too_small(ruler.words, style, too_small)
    invariant match best {
      some(layout) => is_allowed(ruler.words, style, layout.breaks, layout.balloon)
        and has_proportions(layout.balloon, style.ratio)
        and layout.balloon.height == enough
        and wins_ties(ruler.words, style, layout.breaks, layout.balloon)
      none => enough == style.max_height() + 1
    }

    // A roomy balloon is slow to search, so we double up from below before we start halving.
    height = min(2 * too_small + 1, (too_small + enough) / 2)
    balloon = style.balloon(height)
    if breaks_within(ruler, style, balloon) is some(breaks) {
      best = Layout { breaks, balloon }
      enough = height
    } else {
      proof lower_is_too_small(ruler.words, style, balloon)
      too_small = height
    }
  }

  best
}

// Returns the best breaks with the fewest lines that fit this balloon, or none if no breaks do.
fn breaks_within(ruler: Ruler, style: Style, balloon: Oval) -> List<Int>? {
  claim match result {
    some(breaks) => is_allowed(ruler.words, style, breaks, balloon)
      and wins_ties(ruler.words, style, breaks, balloon)
    none => every rival: List<Int> { not is_allowed(ruler.words, style, rival, balloon) }
  }

  proof line_counts_are_limited(ruler.words, style, balloon)
  for line_count in 1..ruler.words.size + 1 {
    invariant every rival: List<Int> {
      if is_allowed(ruler.words, style, rival, balloon) { rival.size > line_count }
    }

    allowances = try oval.allowances(balloon, style, line_count)
    must_taper = line_count >= 3 and ruler.can_taper()
    proof solutions_are_allowed(ruler.words, style, balloon, allowances, must_taper)
    if breaking.best_breaks(ruler, allowances, must_taper) is some(breaks) { return breaks }
  }

  none
}
