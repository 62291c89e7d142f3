// Draws whole jobs for the command, and works out from README.md what it should print for them.
// This calls none of the program's functions.
import random { Rng }
import ./model
import ./oval { Ratio, Style }
import ./ruler { Word }

// Each character as it's typed in a speech, as it's listed in the widths, and as a terminal shows
// it.
table Character  | typed: Str | listed: Str | columns: Int {
  space          | " "        | "space"     | 1
  narrow         | "I"        | "I"         | 1
  small          | "i"        | "i"         | 1
  accented       | "é"        | "é"         | 1
  ideograph      | "字"       | "字"        | 2
  hyphen         | "-"        | "-"         | 1
  slash          | "/"        | "/"         | 1
  asterisk       | `\*`       | "*"         | 2
  backslash      | `\\`       | `\`         | 2
  no_break_space | "\u{a0}"   | "U+00A0"    | 1
  accent         | "\u{301}"  | "U+0301"    | 0
}

type Letter { character: Character, is_bold: Bool }

pub type Job {
  words: List<List<Letter>>,
  widths: Map<Letter, Int>,
  style: Style,
  shows_widths: Bool,
}

// A job of up to 40 words, whose widths are all given.
pub fn draw(edit rng: Rng) -> Job {
  var is_bold = false
  word_count = 1 + rng.below(if rng.below(3) == 0 { 5 } else { 40 })
  words = List.filled_by(word_count, _ => {
    List.filled_by(1 + rng.below(6), _ => {
      if rng.below(4) == 0 { is_bold = not is_bold }
      Letter { character: Character.all[1 + rng.below(Character.all.size - 1)], is_bold }
    })
  })

  // Every length is a multiple of the grain. A coarse one makes for ties.
  grain = [1, 100, 1000][rng.below(3)]
  var widths = Map<Letter, Int>()
  for character in Character.all {
    for face in [false, true] {
      least = if character == :accent { 0 } else { 2000 }
      widths[Letter { character, is_bold: face }] = least + grain * rng.below(7000 / grain)
    }
  }

  style = Style {
    line_height: 4000 + grain * rng.below(10_000 / grain),
    padding: grain * rng.below(6000 / grain),
    ratio: Ratio {
      across: 1000 + grain * rng.below(5000 / grain),
      down: 1000 + grain * rng.below(2000 / grain),
    },
  }

  Job { words, widths, style, shows_widths: rng.below(2) == 0 }
}

// Leaves out some characters, and the emphasized widths of some others.
pub fn Job.lose_widths(edit self, edit rng: Rng) {
  for character in Character.all {
    roll = rng.below(6)
    if roll <= 1 { _ = @widths.swap_remove(Letter { character, is_bold: true }) }
    if roll == 0 {
      _ = @widths.swap_remove(Letter { character, is_bold: false })
    }
  }
}

// Asks for a step: a fine or a coarse one, or one that divides this height, or just fails to.
pub fn Job.add_step(edit self, height: Int, edit rng: Rng) {
  steps = [1 + rng.below(1000), 500 * (1 + rng.below(100)), height.gcd(360), height - 1, height]
  @style.step = steps[rng.below(steps.size)]
}

// The default step of a thousandth may be given or left out.
pub fn Job.options(self, edit rng: Rng) -> Text {
  ratio = "{decimal(@style.ratio.across)}:{decimal(@style.ratio.down)}"
  step = if @style.step == 1 and rng.below(4) > 0 { "" } else { " --step {decimal(@style.step)}" }
  flag = if @shows_widths { " --show-widths" } else { "" }
  "-l {decimal(@style.line_height)} -p {decimal(@style.padding)} -r {ratio}{step}{flag}"
}

pub fn Job.widths_file(self, edit rng: Rng) -> Text {
  var rows: List<Text> = ["// I 1 1", ""]
  for character in Character.all {
    given = [false, true].filter_map(is_bold => @widths.get(Letter { character, is_bold }))
    if given.is_empty() { continue }
    columns = ["{character.listed}"] + given.map(width => decimal(width))
    rows.push(columns.join([" ", "\t", "   "][rng.below(3)]))
  }

  rng.shuffle(edit rows)
  rows.join(["\n", "\r\n", "\r"][rng.below(3)])
}

// Types the speech in one of the many ways that mean the same. A mark may come on either side of a
// gap or stand alone in it, and an emphasis may run on over a line break or close and open again.
pub fn Job.speech_file(self, edit rng: Rng) -> Text {
  gaps = [" ", " ", " ", "  ", "\t", "\n", "\r\n", "\r", " \n\n"]
  var speech: Text = ["", "\u{feff}", "\n "][rng.below(3)], is_open = false
  for word in @words {
    for letter in word {
      if letter.is_bold != is_open { speech.add("*") }
      is_open = letter.is_bold
      speech.add(letter.character.typed)
    }

    for _ in 0..1 + rng.below(2) {
      if rng.below(3) == 0 {
        speech.add("*")
        is_open = not is_open
      }

      speech.add(gaps[rng.below(gaps.size)])
    }
  }

  if is_open { speech + "*" } else if rng.below(2) == 0 { speech } else { speech.trim_end() }
}

// How a refusal should name each width that the speech needs and the job doesn't give.
pub fn Job.missing(self) -> List<Text> {
  var names = List<Text>()
  for letter in spaced(@words).filter(letter => not @widths.has(letter)) {
    face = if letter.is_bold { "emphasized" } else { "regular" }
    _ = names.push_unique("{letter.character.listed} ({face})")
  }

  names
}

// What should be printed if the smallest balloon is this high before any rounding, or none if it
// isn't.
pub fn Job.output(self, height: Int) -> Text? {
  word_widths = List.filled_by(@words.size, at => {
    space = @words.get(at + 1).map(next => space_between(@words[at], next))
    Word { width: @width_of(@words[at]), space_after: space.map(one => @width_of([one])) else 0 }
  })

  if not model.rankings(word_widths, @style, height - 1).is_empty() { return none }
  rankings = model.rankings(word_widths, @style, height)
  breaks = (try rankings.first()).breaks
  lines = List.filled_by(breaks.size - 1, row => spaced(@words[breaks[row]..breaks[row + 1]]))
  widest = try lines.map(line => columns_of(line)).max()

  var output = ""
  for line in lines {
    spare = widest - columns_of(line)
    output.add(" ".repeat(spare / 2) + marked(line))
    if @shows_widths {
      output.add(" ".repeat(spare - spare / 2 + 3) + decimal(@width_of(line)))
    }

    output.add("\n")
  }

  width = model.balloon_of(height, @style).width
  tapers = model.is_short_long_short(lines.map(line => @width_of(line)))
  remark = if tapers { "" } else { " (too brief to taper)" }
  output + "\nballoon: {@size_of(width)} wide, {@size_of(height)} high{remark}\n"
}

fn Job.size_of(self, need: Int) -> Text {
  step = @style.step
  decimal(if need % step == 0 { need } else { need - need % step + step })
}

fn Job.width_of(self, letters: [Letter]) -> Int {
  letters.sum(letter => @widths.get(letter) else panic("the width is given"))
}

fn space_between(left: [Letter], right: [Letter]) -> Letter {
  Letter { character: :space, is_bold: left.last()?.is_bold == true and right[0].is_bold }
}

fn spaced(words: [List<Letter>]) -> List<Letter> {
  var letters = List<Letter>()
  for word in words {
    if not letters.is_empty() { letters.push(space_between(letters, word)) }
    letters.extend(word)
  }

  letters
}

fn marked(line: [Letter]) -> Text {
  var text = ""
  for run in line.chunks_by(letter => letter.is_bold) {
    typed = run.map(letter => letter.character.typed).join("")
    text.add(if run[0].is_bold { "*{typed}*" } else { typed })
  }

  text
}

fn columns_of(line: [Letter]) -> Int {
  bold_runs = line.chunks_by(letter => letter.is_bold).count(run => run[0].is_bold)
  line.sum(letter => letter.character.columns) + 2 * bold_runs
}

pub fn decimal(thousandths: Int) -> Text {
  fraction = (thousandths % 1000).zero_pad(3).trim_end_chars("0")
  if fraction == "" { "{thousandths / 1000}" } else { "{thousandths / 1000}.{fraction}" }
}
