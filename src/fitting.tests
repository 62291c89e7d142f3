import random
import ./helpers { ruler_of }
import ./lengths { max_length }
import ./model
import ./oval { Ratio }
import ./ruler { Word }

const round = Style { line_height: 200, padding: 0, ratio: Ratio { across: 1, down: 1 } }

test "one word gets the circle through its corners, plus the padding" {
  style = Style { ..round, line_height: 600, padding: 50 }
  expect fit(ruler_of([800], 0), style)
    == Layout { breaks: [0, 1], balloon: Oval { width: 1100, height: 1100 } }
}

test "three lines or more taper if they can, even if a wedge would be smaller" {
  // A line for each word would need a height of only 1132.
  layout = fit(ruler_of([800, 700, 600, 100], 300), round) else panic("it fits")
  expect layout.breaks == [0, 1, 3, 4] and layout.balloon.height == 1613
}

test "one line or two may beat a taper, whichever line is wider" {
  expect fit(ruler_of([10, 20, 10], 5), round)?.breaks == [0, 3]
  expect fit(ruler_of([100, 250, 200], 10), round)?.breaks == [0, 2, 3]
  expect fit(ruler_of([200, 250, 100], 10), round)?.breaks == [0, 1, 3]
}

test "a speech that can't taper gets the smallest balloon with no dip" {
  expect fit(ruler_of([800, 700, 600], 300), round)?.breaks == [0, 1, 2, 3]
  expect fit(ruler_of([800, 100, 700], 50), round)?.breaks == [0, 1, 3]
}

test "two lines beat three that need the same balloon" {
  // Two lines need a box of 600 by 400, and three need one of 400 by 600.
  ruler = ruler_of([100, 450, 400], 50)
  balloon = Oval { width: 722, height: 722 }
  expect fit(ruler, round) == Layout { breaks: [0, 2, 3], balloon }
  expect model.rankings(ruler.words, round, 722).map(ranking => ranking.line_count) == [2, 3]
}

test "a speech that's too large for any balloon has no layout" {
  expect fit(ruler_of([max_length], 0), round) is none
  expect fit(Ruler([Word { width: 73_000_000 * max_length, space_after: 0 }]), round) is none
  expect fit(ruler_of([1], 0), Style { ..round, padding: max_length }) is none
  expect fit(ruler_of([max_length - 1], 0), round)?.balloon.width == max_length
}

// Few sizes make for many ties, and for words and spaces with no width.
type Tiny = Int where 0 <= it <= 5
type FewWords = List<(Tiny, Tiny)> where 1 <= it.size <= 9

test "matches the model where ties are common" (
  sizes: FewWords,
  line_height: Tiny,
  padding: Tiny,
  across: Tiny,
  down: Tiny,
) {
  words = sizes.map(((width, space_after)) => Word { width, space_after })
  ratio = Ratio { across: across + 1, down: down + 1 }
  style = Style { line_height: line_height + 1, padding, ratio }
  expect fit(Ruler(words), style) == model.smallest_layout(words, style)
}

test "matches the model on speeches of lifelike sizes" {
  var rng = random.new(each(0..200))
  words = List.filled_by(4 + rng.below(9), _ => {
    Word { width: 2000 + rng.below(50_000), space_after: 2500 + 300 * rng.below(2) }
  })

  ratio = Ratio { across: 2 + rng.below(5), down: 2 + rng.below(2) }
  style = Style { line_height: 7000 + rng.below(6000), padding: rng.below(6000), ratio }
  expect fit(Ruler(words), style) == model.smallest_layout(words, style)
}

test "the model for long speeches agrees with the one that tries every set of breaks" (
  sizes: FewWords,
  line_height: Tiny,
) {
  words = sizes.map(((width, space_after)) => Word { width, space_after })
  style = Style { ..round, line_height: line_height + 1 }
  layout = model.smallest_layout(words, style)
  expect model.rankings(words, style, layout.balloon.height)[0].breaks == layout.breaks
  expect model.rankings(words, style, layout.balloon.height - 1).is_empty()
}

// Which of README.md's rules chose between the two best layouts.
type TieRule = fewest_lines | least_slack | earliest_breaks

// Checks a layout against all that fit its balloon or the next lower one, and returns the rule that
// settled the tie, if there was one.
fn check_against_rankings(words: [Word], style: Style) -> TieRule? {
  layout = fit(Ruler(words), style) else panic("it fits")
  rankings = model.rankings(words, style, layout.balloon.height)
  expect layout.breaks == rankings[0].breaks
  expect layout.balloon == model.balloon_of(layout.balloon.height, style)
  expect model.rankings(words, style, layout.balloon.height - 1).is_empty()

  // A layout with more lines only lost by that rule if it would have won by the others.
  best = rankings[0]
  if rankings.any(rival => rival.slack < best.slack) { return :fewest_lines }
  next = try rankings.get(1)
  if next.line_count > best.line_count { return none }
  if next.slack == best.slack { :earliest_breaks } else { :least_slack }
}

test "a full balloon of lifelike words matches the model" (seed: u64) {
  var rng = random.new(seed)
  words = List.filled_by(25 + rng.below(16), _ => {
    Word { width: 2000 + rng.below(50_000), space_after: 2500 + 300 * rng.below(2) }
  })

  ratio = Ratio { across: 2 + rng.below(5), down: 2 + rng.below(2) }
  style = Style { line_height: 7000 + rng.below(6000), padding: rng.below(6000), ratio }
  _ = check_against_rankings(words, style)
}

test "each rule for ties settles some full balloons as the model does" {
  var rng = random.new(1), rules = List<TieRule?>()
  for _ in 0..600 {
    words =
      List.filled_by(25 + rng.below(16), _ => Word { width: 2 + rng.below(3), space_after: 1 })
    ratio = Ratio { across: 2 + rng.below(5), down: 2 + rng.below(2) }
    style = Style { line_height: 1 + rng.below(3), padding: rng.below(3), ratio }
    rules.push(check_against_rankings(words, style))
  }

  expect every rule in TieRule.all { rules.count(used => used == rule) >= 5 }
}
