import ./helpers { ruler_of }
import ./lengths { Length, max_length }
import ./oval { Positive }

const square = Ratio { across: 1, down: 1 }

fn sized(width: Length, height: Length) -> Attempt {
  Attempt { ratio: square, layout: Layout { breaks: [0, 1], balloon: Oval { width, height } } }
}

fn room(width: Positive, height: Positive) -> Room { Room { width, height } }

test "each ratio gives its own smallest balloon, or none if that's over the limit" {
  ratios = [Ratio { across: 4, down: 3 }, Ratio { across: max_length, down: 1 }, square]
  style = Style { line_height: 12_000, padding: 0, ratio: Ratio { across: 9, down: 1 } }
  attempts = try_each(ruler_of([12_000], 0), style, ratios)
  expect attempts.map(attempt => attempt.ratio) == ratios
  expect attempts.map(attempt => attempt.layout?.balloon)
    == [Oval { width: 20_000, height: 15_000 }, none, Oval { width: 16_971, height: 16_971 }]
}

test "the least area wins, and then the first listed" {
  attempts = [sized(5, 5), sized(12, 2), sized(4, 6), sized(1, 30)]
  expect winner(attempts, none) == attempts[1].layout
  expect winner(attempts.reversed(), none) == attempts[2].layout
}

test "a balloon may fill its room, but not be a thousandth wider or higher" {
  attempts = [sized(30, 10), sized(10, 31), sized(20, 20)]
  expect winner(attempts, room(30, 31)) == attempts[0].layout
  expect winner(attempts, room(29, 31)) == attempts[1].layout
  expect winner(attempts, room(29, 30)) == attempts[2].layout
  expect winner(attempts, each(room(19, 30), room(29, 19))) is none
}

test "a ratio that's over the limit doesn't stop another from winning" {
  over = Attempt { ratio: square, layout: none }
  largest = sized(max_length, max_length)
  expect winner([over, largest, over, largest], none) == largest.layout
  expect winner([over], none) is none
}
