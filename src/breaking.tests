import random
import ./helpers { ruler_of }

test "lines stay within their allowances" {
  ruler = ruler_of([2, 2, 2, 2, 2], 1)
  expect best_breaks(ruler, [2, 8, 2], true) == [0, 1, 4, 5]
  expect best_breaks(ruler, [2, 7, 2], true) is none
}

test "every line gets a word" {
  expect best_breaks(ruler_of([1, 2, 1], 1), [9, 9, 9, 9], false) is none
}

test "breaks that fit are refused if they dip" {
  expect best_breaks(ruler_of([1, 5, 3, 5, 1], 1), [5, 5, 5, 5, 5], false) is none
  expect best_breaks(ruler_of([1, 5, 5, 5, 1], 1), [5, 5, 5, 5, 5], true) == [0, 1, 2, 3, 4, 5]
}

test "a wedge will do only if the speech needn't taper" {
  ruler = ruler_of([5, 4, 3], 1)
  expect best_breaks(ruler, [5, 5, 5], false) == [0, 1, 2, 3]
  expect best_breaks(ruler, [5, 5, 5], true) is none
}

test "the unused allowance is shared evenly, and the earlier break wins a tie" {
  expect best_breaks(ruler_of([1, 1, 1, 1, 1, 1, 1], 0), [4, 5, 4], true) == [0, 2, 5, 7]
  expect best_breaks(ruler_of([1, 1, 1, 1, 1, 1], 0), [3, 4, 3], true) == [0, 1, 4, 6]
}

// The claim on `is_hopeless` would let it always say false, which would only make the search slow.
test "the full search is only run on allowances that have a solution" (seed: u64) {
  var rng = random.new(seed)
  for _ in 0..50 {
    ruler = ruler_of(List.filled_by(1 + rng.below(16), _ => rng.below(7)), rng.below(3))
    allowances = List.filled_by<Length>(1 + rng.below(8), _ => rng.below(40))
    must_taper = rng.below(2) == 0
    expect is_hopeless(ruler, allowances, must_taper, earliest_breaks(ruler, allowances))
      == (best_breaks(ruler, allowances, must_taper) is none)
  }
}
