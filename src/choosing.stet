// Tries each ratio of a speech, and chooses the balloon of least area that fits its room. Each
// is judged by the size that would be printed, which is in whole steps.
import ./brackets { Room }
import ./fitting { Layout }
import ./oval { Oval, Ratio, Style }
import ./rounding { is_candidate, is_over_limit, is_rounded_best }
import ./ruler { Ruler, Word }

part proofs/choosing

// The smallest balloon at one ratio, or none if that's over the size limit.
pub data Attempt { ratio: Ratio, layout: Layout? }

pub data NoFit { attempts: List<Attempt> }

pub spec fn stays_in(balloon: Oval, room: Room?) -> Bool {
  if room is some(limit) {
    balloon.width <= limit.width and balloon.height <= limit.height
  } else {
    true
  }
}

// A way to letter the speech in its room at this ratio, whether or not it's the smallest.
pub spec fn is_option(
  words: [Word],
  style: Style,
  ratio: Ratio,
  room: Room?,
  layout: Layout,
) -> Bool {
  is_candidate(words, Style { ..style, ratio }, layout) and stays_in(layout.balloon, room)
}

// One balloon has less area than the other, or as much and a ratio that's listed no later.
pub spec fn is_preferred(balloon: Oval, at: Int, rival: Oval, rival_at: Int) -> Bool {
  (area, rival_area) = (balloon.width * balloon.height, rival.width * rival.height)
  area < rival_area or (area == rival_area and at <= rival_at)
}

// The layout is the best at the ratio in this place. It stays in the room, and is preferred to
// every other way to letter the speech there.
pub spec fn is_winner(
  words: [Word],
  style: Style,
  ratios: [Ratio],
  room: Room?,
  at: Int,
  layout: Layout,
) -> Bool {
  0 <= at < ratios.size
    and is_rounded_best(words, Style { ..style, ratio: ratios[at] }, layout)
    and stays_in(layout.balloon, room)
    and every rival_at, ratio in ratios {
      every rival: Layout {
        if is_option(words, style, ratio, room, rival) {
          is_preferred(layout.balloon, at, rival.balloon, rival_at)
        }
      }
    }
}

pub spec fn has_no_option(words: [Word], style: Style, ratios: [Ratio], room: Room?) -> Bool {
  every ratio in ratios {
    every layout: Layout { not is_option(words, style, ratio, room, layout) }
  }
}

pub spec fn are_attempts(
  attempts: [Attempt],
  words: [Word],
  style: Style,
  ratios: [Ratio],
) -> Bool {
  attempts.size == ratios.size and every at, attempt in attempts {
    attempt.ratio == ratios[at] and match attempt.layout {
      some(layout) => is_rounded_best(words, Style { ..style, ratio: ratios[at] }, layout)
      none => is_over_limit(words, Style { ..style, ratio: ratios[at] })
    }
  }
}

// Returns the winning layout. If there's none, it fails with what each ratio needs.
pub fn choose(ruler: Ruler, style: Style, ratios: [Ratio], room: Room?) -> Layout fails NoFit {
  claim terminates
  claim if succeeds {
    any at: Int { is_winner(ruler.words, style, ratios, room, at, result) }
  }

  claim if fails NoFit(no_fit) {
    has_no_option(ruler.words, style, ratios, room)
      and are_attempts(no_fit.attempts, ruler.words, style, ratios)
  }

  attempts = try_each(ruler, style, ratios)
  proof attempts_are_least(attempts, ruler.words, style, ratios)
  winner(attempts, room) else fail NoFit { attempts }
}

fn try_each(ruler: Ruler, style: Style, ratios: [Ratio]) -> List<Attempt> {
  claim are_attempts(result, ruler.words, style, ratios)

  ratios.map(ratio => Attempt { ratio, layout: rounding.fit(ruler, Style { ..style, ratio }) })
}

// Returns none if no attempt fits. The first of those with the least area wins.
fn winner(attempts: [Attempt], room: Room?) -> Layout? {
  claim leads(result, attempts, room)

  var best: Layout? = none
  for attempt in attempts {
    layout = attempt.layout else continue
    if not is_within(layout.balloon, room) { continue }
    if best is some(earlier) and area_of(earlier.balloon) <= area_of(layout.balloon) { continue }
    best = layout
  }

  best
}

fn is_within(balloon: Oval, room: Room?) -> Bool {
  limit = room else return true
  balloon.width <= limit.width and balloon.height <= limit.height
}

fn area_of(balloon: Oval) -> Int { balloon.width * balloon.height }
