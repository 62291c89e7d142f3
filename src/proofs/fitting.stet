part of fitting

proof fn inner_line_is_no_wider(words: [Word], breaks: [Int], row: Int) {
  require are_breaks(words, breaks), cannot_taper(words), 0 < row < breaks.size - 2
  claim line_width(words, breaks[row], breaks[row + 1])
    <= max(line_width(words, 0, breaks[1]), line_width(words, breaks[breaks.size - 2], words.size))

  more_words_are_wider(words, breaks[row], breaks[row + 1], 1, words.size - 1)
}

// Allowed breaks have no more lines than there are words, or than the balloon is high.
proof fn line_counts_are_limited(words: [Word], style: Style, balloon: Oval) {
  claim every breaks: List<Int> {
    if is_allowed(words, style, breaks, balloon) {
      breaks.size - 1 <= words.size and not oval.is_too_crowded(balloon, style, breaks.size - 1)
    }
  } by {
    breaks_ascend(words, breaks, 0, breaks.size - 1)
    oval.crowded_holds_nothing(balloon, style, line_widths(words, breaks))
  }
}

proof fn solutions_are_allowed(
  words: [Word],
  style: Style,
  balloon: Oval,
  allowances: [Length],
  must_taper: Bool,
) {
  require oval.are_allowances(allowances, balloon, style, allowances.size)
  require must_taper == (allowances.size >= 3 and not cannot_taper(words))
  claim every breaks: List<Int> {
    if breaks.size == allowances.size + 1 {
      breaking.solves(words, allowances, must_taper, breaks)
        == is_allowed(words, style, breaks, balloon)
    }
  } by {
    oval.allowances_decide(allowances, balloon, style, line_widths(words, breaks))
  }
}

proof fn lower_is_too_small(words: [Word], style: Style, balloon: Oval) {
  require has_proportions(balloon, style.ratio)
  require every breaks: List<Int> { not is_allowed(words, style, breaks, balloon) }
  claim is_too_small(words, style, balloon.height)

  prove every lower: Oval {
    every breaks: List<Int> {
      if has_proportions(lower, style.ratio) and lower.height <= balloon.height {
        not is_allowed(words, style, breaks, lower)
      }
    }
  } by {
    if has_proportions(lower, style.ratio)
        and lower.height <= balloon.height
        and is_allowed(words, style, breaks, lower) {
      oval.higher_balloon_holds(lower, balloon, style, line_widths(words, breaks))
    }
  }
}
