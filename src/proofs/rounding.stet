part of rounding

// Rounding keeps the order of sizes, so the smallest balloon is still the smallest.
pub proof fn best_is_least(words: [Word], style: Style, layout: Layout, rival: Layout) {
  require is_rounded_best(words, style, layout), is_candidate(words, style, rival)
  claim layout.balloon.width <= rival.balloon.width
  claim layout.balloon.height <= rival.balloon.height
}
