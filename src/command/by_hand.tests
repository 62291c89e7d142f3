// Reads what the command prints as a letterer would, and checks it with plain geometry.
import server/scenarios { run_command, write_file }
import ./harness { with_tool }

// In the generated speeches, a word is some letters I or W, and each letter may be emphasized.
type Letter { is_wide: Bool, is_emphasized: Bool }
type Spelling = List<Letter> where 1 <= it.size <= 6
type Speech = List<Spelling> where 1 <= it.size <= 30

// Marks up a speech one word at a time, so every word closes its own emphasis.
fn marked_up(speech: Speech) -> Text {
  speech
    .map(word => {
      word
        .map(letter => {
          text = if letter.is_wide { "W" } else { "I" }
          if letter.is_emphasized { "*{text}*" } else { "{text}" }
        })
        .join("")
        .replace("**", "")
    })
    .join(" ")
}

// Reads a printed line as a letterer would, and returns its words and its width.
fn letter_by_hand(line: Str) -> (List<List<Letter>>, F64) {
  var words: List<List<Letter>> = [[]], width = 0.0, is_emphasized = false
  for char in line.trim().chars {
    if char == '*' {
      is_emphasized = not is_emphasized
    } else if char == ' ' {
      words.push([])
      width += if is_emphasized { 2.5 } else { 2.0 }
    } else {
      words[words.size - 1].push(Letter { is_wide: char == 'W', is_emphasized })
      width += (if char == 'W' { 7.0 } else { 3.0 }) * (if is_emphasized { 1.5 } else { 1.0 })
    }
  }

  (words, width)
}

test "the printed lines are the speech, and fit the printed balloon" (speech: Speech)
    with scenarios {
  with_tool(() => {
    write_file("two", "I 3 4.5\nW 7 10.5\nspace 2 2.5")
    lines = run_command("-w two -l 9 -p 4 -r 5:3", input: marked_up(speech)).stdout
      .lines()
      .map(line => "{line}")
    lettered = lines[..lines.size - 2].map(line => letter_by_hand(line))
    expect lettered.flat_map(line => line.0) == speech

    widths = lettered.map(line => line.1)
    peak = widths.find_max_by(width => width) else panic("there's a line")
    expect every row in 0..peak { widths[row] <= widths[row + 1] }
    expect every row in peak + 1..widths.size { widths[row] <= widths[row - 1] }
    footer = lines[lines.size - 1]
    expect footer.contains("too brief") != (peak > 0 and widths[widths.size - 1] < widths[peak])

    [across, down] = footer.words().filter_map(word => word.to_float()) else panic("two sizes")
    reaches = List.filled_by(widths.size, row => {
      y = 9.0 * ((F64(row) - F64(widths.size - 1) / 2.0).abs() + 0.5)
      (widths[row] / (across - 8.0)).powi(2) + (2.0 * y / (down - 8.0)).powi(2)
    })

    // Some corner all but touches the padded oval. The 1e-12 is for this test's own floats.
    expect reaches.all(reach => reach <= 1.0 + 1e-12) and reaches.any(reach => reach > 0.999)
  })
}
