// Draws whole scripts, and works out from README.md what should be printed for them, given what
// each dialogue prints alone. This calls none of the program's functions.
import random { Rng }
import ./helpers { PrintedSize, printed_size, with_mixed_endings }
import ./jobs { decimal }

pub type Draft {
  lines: List<Text> = [],
  pub readonly blocks: List<Text> = [],   // What's printed for each heading and speech.
  pub readonly mistakes: List<Int> = [],  // The lines that are reported before any search.
  pub readonly misfits: List<Int> = [],   // The lines of the speeches that no ratio fits.
}

// `alone` gives what a dialogue prints by itself, with these further options.
pub fn draw(edit rng: Rng, alone: fn(Str, Str) -> Text) -> Draft {
  var draft = Draft {}
  has_mistakes = rng.below(4) == 0
  for _ in 0..1 + rng.below(4) {
    if rng.below(3) == 0 {
      heading = one_of(["#", "# PAGE *1 ", "#A [x]: é"], edit rng)
      _ = draft.add_line(heading, edit rng)
      draft.blocks.push("{heading}\n")
    }

    if rng.below(4) == 0 { draft.add_cut_speech(edit rng) }
    draft.add_speech(edit rng, alone)
    if has_mistakes { draft.add_mistake(edit rng) }
  }

  draft
}

pub fn Draft.text(self, edit rng: Rng) -> Text {
  ended = with_mixed_endings(@lines, edit rng)
  if rng.below(2) == 0 { ended } else { ended.trim_suffix("\n").trim_suffix("\r") }
}

// Returns the line's number. Some lines that are skipped may come before it.
fn Draft.add_line(edit self, line: Str, edit rng: Rng) -> Int {
  while rng.below(4) == 0 { @lines.push(one_of(["", " \t", "//", "// A *B"], edit rng)) }
  @lines.push(line)
  @lines.size
}

fn Draft.add_cut_speech(edit self, edit rng: Rng) {
  _ = @add_line(one_of(["// A: *B", "//:", "//A [2]:", "// AT 3:00"], edit rng), edit rng)
}

type Outcome { output: Text, size: PrintedSize }

fn Draft.add_speech(edit self, edit rng: Rng, alone: fn(Str, Str) -> Text) {
  phrases: List<Text> = ["NO!", "*GET* DOWN!", "AT 3:00", "I TOLD *YOU NEVER*", "UNBELIEVABLE!"]
  said = List.filled_by(1 + rng.below(3), _ => one_of(phrases, edit rng))
  var items = List.filled_by(rng.below(4), _ => {
    one_of(["1", "3:2", "2:3", "1.5", "2:1", "3:1", "0.5"], edit rng)
  })

  options: List<Text> = if items.is_empty() { [""] } else { items.map(ratio => " -r {ratio}") }
  var outcomes = options.map(option => {
    output = alone(said.join("\n"), option)
    Outcome { output, size: printed_size(output) }
  })

  if rng.below(2) == 0 {
    // The room is about one ratio's size, so that a thousandth decides.
    near = outcomes[rng.below(outcomes.size)].size
    width = near.width + [-1, 0, 0, 0, 30_000][rng.below(5)]
    height = near.height + [-1, 0, 0, 0, 30_000][rng.below(5)]
    items.insert(rng.below(items.size + 1), "max {decimal(width)}x{decimal(height)}")
    outcomes.retain(outcome => outcome.size.width <= width and outcome.size.height <= height)
  }

  label = one_of(["MARA", "1. Zoë (off)", "/*]#", "SIGN (10:30 PM)", "0:09:59"], edit rng)
  opening = label + one_of(["", " ", "\t "], edit rng) + bracketed(items, edit rng)
  start = @add_line("{opening}:{one_of(["", " "], edit rng)}{said[0]}", edit rng)
  for phrase in said[1..] {
    _ = @add_line(one_of([" ", "\t"], edit rng) + phrase, edit rng)
  }

  // The sort is stable, so the first listed wins a tie.
  match outcomes.sorted_by(outcome => outcome.size.width * outcome.size.height).first() {
    some(best) => @blocks.push("{label}:\n{best.output}")
    none => @misfits.push(start)
  }
}

fn Draft.add_mistake(edit self, edit rng: Rng) {
  if rng.below(3) == 0 {
    _ = @add_line("A: OH", edit rng)
    @mistakes.push(@add_line(one_of([" *NO", " **NO**", ` NO\`], edit rng), edit rng))
  } else if rng.below(3) == 0 {
    if rng.below(2) == 0 { _ = @add_line("# PAGE 2", edit rng) } else { @add_cut_speech(edit rng) }
    @mistakes.push(@add_line(" A: OH", edit rng))
  } else {
    @mistakes.push(
      @add_line(
        one_of(
          [
            "OH", "AT 9:00 OH", "#1 A: OH", "#2", " // OH", "\t //:", ": OH", "A [: OH",
            "A [0]: OH", "A:",
          ],
          edit rng,
        ),
        edit rng,
      )
    )
  }
}

fn bracketed(items: [Text], edit rng: Rng) -> Text {
  if items.is_empty() { return "" }
  space = one_of(["", " ", "  "], edit rng)
  "[{space}{items.join("{space},{space}")}{space}]{space}"
}

fn one_of(choices: [Text], edit rng: Rng) -> Text { choices[rng.below(choices.size)] }
