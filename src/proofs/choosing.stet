part of choosing

// The layout is preferred to every attempt that fits, and is none if none does.
spec fn leads(best: Layout?, attempts: [Attempt], room: Room?) -> Bool {
  layout = best else return every attempt in attempts {
    if attempt.layout is some(rival) { not stays_in(rival.balloon, room) }
  }

  stays_in(layout.balloon, room) and any at in 0..attempts.size {
    attempts[at].layout == layout and every rival_at, attempt in attempts {
      if attempt.layout is some(rival) and stays_in(rival.balloon, room) {
        is_preferred(layout.balloon, at, rival.balloon, rival_at)
      }
    }
  }
}

// Wherever there's a way to letter the speech, that ratio's attempt is no wider and no higher,
// since rounding keeps the order of sizes.
proof fn attempts_are_least(attempts: [Attempt], words: [Word], style: Style, ratios: [Ratio]) {
  require are_attempts(attempts, words, style, ratios)
  claim every at, ratio in ratios {
    every rival: Layout {
      if is_candidate(words, Style { ..style, ratio }, rival) {
        attempts[at].layout is some(layout)
          and layout.balloon.width <= rival.balloon.width
          and layout.balloon.height <= rival.balloon.height
      }
    }
  }
}
