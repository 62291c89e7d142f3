// Finds the smallest balloon for a speech, and the breaks that go in it.
import ./breaking
import ./oval { Oval, Style }
import ./ruler { Ruler }

pub data Layout { breaks: List<Int>, balloon: Oval }

// Returns none if even the largest balloon is too small.
pub fn fit(ruler: Ruler, style: Style) -> Layout? {
  // Breaks that fit one balloon fit every larger one, so we can search by height.
  var too_small = 0, enough = style.max_height() + 1
  var best: Layout? = none
  while enough - too_small > 1 {
    // A roomy balloon is slow to search, so we double up from below before we start halving.
    height = min(2 * too_small + 1, (too_small + enough) / 2)
    balloon = style.balloon(height)
    if breaks_within(ruler, style, balloon) is some(breaks) {
      best = Layout { breaks, balloon }
      enough = height
    } else {
      too_small = height
    }
  }

  best
}

// Returns the best breaks with the fewest lines that fit this balloon, or none if no breaks do.
fn breaks_within(ruler: Ruler, style: Style, balloon: Oval) -> List<Int>? {
  must_taper = ruler.can_taper()
  for line_count in 1..ruler.words.size + 1 {
    rooms = try oval.rooms(balloon, style, line_count)
    if breaking.best_breaks(ruler, rooms, must_taper) is some(breaks) { return breaks }
  }

  none
}
