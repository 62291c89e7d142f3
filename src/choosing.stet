// Tries each ratio of a speech, and chooses the balloon of least area that fits its room.
import ./brackets { Room }
import ./fitting { Layout }
import ./oval { Oval, Ratio, Style }
import ./ruler { Ruler }

// The smallest balloon at one ratio, or none if that's over the size limit.
pub data Attempt { ratio: Ratio, layout: Layout? }

pub fn try_each(ruler: Ruler, style: Style, ratios: [Ratio]) -> List<Attempt> {
  ratios.map(ratio => Attempt { ratio, layout: fitting.fit(ruler, Style { ..style, ratio }) })
}

// Returns none if no attempt fits. The first of those with the least area wins.
pub fn winner(attempts: [Attempt], room: Room?) -> Layout? {
  var best: Layout? = none
  for attempt in attempts {
    layout = attempt.layout else continue
    if not is_within(layout.balloon, room) { continue }
    if best is some(earlier) and area_of(earlier.balloon) <= area_of(layout.balloon) { continue }
    best = layout
  }

  best
}

fn is_within(balloon: Oval, room: Room?) -> Bool {
  limit = room else return true
  balloon.width <= limit.width and balloon.height <= limit.height
}

fn area_of(balloon: Oval) -> Int { balloon.width * balloon.height }
