import ./helpers { ruler_of }
import ./lengths { max_length }
import ./oval { Ratio }

fn sized(width: Length, height: Length) -> Oval { Oval { width, height } }

test "the width and the height are each rounded up, unless they're whole steps already" {
  expect round_up(sized(71_009, 47_339), 500) == sized(71_500, 47_500)
  expect round_up(sized(71_009, 47_339), 1000) == sized(72_000, 48_000)
  expect round_up(sized(12_000, 12_001), 4000) == sized(12_000, 16_000)
  expect round_up(sized(12_001, 11_999), 4000) == sized(16_000, 12_000)
}

test "a step of a thousandth changes nothing" (need: Oval) { expect round_up(need, 1) == need }

test "a size may be rounded up to the limit, but not past it" {
  expect round_up(sized(1, max_length), max_length) == sized(max_length, max_length)
  expect round_up(each(sized(max_length, 1), sized(1, max_length)), 3) is none
}

test "the breaks stay, though fewer lines would fit the rounded balloon" {
  style = Style { line_height: 300, padding: 0, ratio: Ratio { across: 1, down: 1 } }
  ruler = ruler_of([800, 800], 100)
  expect fit(ruler, style) == Layout { breaks: [0, 1, 2], balloon: sized(1000, 1000) }
  expect fit(ruler, Style { ..style, step: 5000 })
    == Layout { breaks: [0, 1, 2], balloon: sized(5000, 5000) }
}
