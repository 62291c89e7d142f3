part of choosing

// The layout is preferred to every attempt that fits, and is none if none does.
spec fn leads(best: Layout?, attempts: [Attempt], room: Room?) -> Bool {
  layout = best else return every attempt in attempts {
    if attempt.layout is some(rival) { not stays_in(rival.balloon, room) }
  }

  stays_in(layout.balloon, room) and any at in 0..attempts.size {
    attempts[at].layout == layout and every rival_at, attempt in attempts {
      if attempt.layout is some(rival) and stays_in(rival.balloon, room) {
        is_preferred(layout.balloon, at, rival.balloon, rival_at)
      }
    }
  }
}
