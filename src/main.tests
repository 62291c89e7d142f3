// These tests run the real main on a simulated machine.
import random
import server/scenarios { CommandResult, run_command, write_file }
import ./jobs { Job }

const sample_widths: Str = embed "../examples/widths.txt"
const usual = "--widths hand --line-height 9 --padding 4"

fn with_tool(scene: fn()) {
  scenarios.run(main, autostart: false, files: [("hand", sample_widths)], scene)
}

fn printed(lines: Str, size: Str) -> CommandResult {
  CommandResult { stdout: "{lines}\n\nballoon: {size}\n" }
}

fn refusal(exit_code: u8, message: Str) -> CommandResult {
  CommandResult { exit_code, stderr: "balloon: {message}\n" }
}

test "emphasizing one word moves the breaks" with scenarios {
  plain = """
      I TOLD YOU
    NEVER TO OPEN
    THAT DOOR, AND
    NOW WE ARE ALL
     IN TROUBLE!

    balloon: 93.984 wide, 62.656 high

    """
  emphatic = """
        I TOLD YOU
     *NEVER* TO OPEN
    THAT DOOR, AND NOW
      WE ARE ALL IN
         TROUBLE!

    balloon: 98.708 wide, 65.805 high

    """
  with_tool(() => {
    speech = "I TOLD YOU NEVER TO OPEN THAT DOOR, AND NOW WE ARE ALL IN TROUBLE!"
    expect run_command(usual, input: speech) == CommandResult { stdout: plain }
    expect run_command(usual, input: speech.replace("NEVER", "*NEVER*"))
      == CommandResult { stdout: emphatic }
  })
}

test "shape goes by measured width, and not by the count of letters" with scenarios {
  expected = """
    IT-ILL   21
    *WOW*    25
     III     6.6

    balloon: 42.206 wide, 42.206 high

    """
  with_tool(() => {
    expect run_command("{usual} -r 1:1 --show-widths", input: "IT-ILL *WOW* III")
      == CommandResult { stdout: expected }
    expect run_command("{usual} --show-widths", input: "IT-ILL *WOW* III") == printed(
      " IT-ILL     21\n*WOW* III   34.2",
      "53.243 wide, 35.495 high (too brief to taper)",
    )
  })
}

test "a short speech stays on one or two lines if that's smaller" with scenarios {
  with_tool(() => {
    expect run_command("{usual} -r 3:2", input: "I LOVE YOU.\n")
      == printed("I LOVE\n YOU.", "47.171 wide, 31.447 high (too brief to taper)")
    expect run_command("{usual} -r 5:1", input: "I LOVE YOU.\n")
      == printed("I LOVE YOU.", "93.45 wide, 18.69 high (too brief to taper)")
  })
}

test "the remark follows the printed lines, which emphasis may change" with scenarios {
  with_tool(() => {
    expect run_command("{usual} -r 3:2", input: "WE HAVE TO GO.\n")
      == printed("  WE\nHAVE TO\n  GO.", "54.365 wide, 36.243 high")
    expect run_command("{usual} -r 3:2", input: "WE HAVE TO *GO.*\n")
      == printed("WE HAVE\nTO *GO.*", "54.716 wide, 36.477 high (too brief to taper)")
  })
}

test "a wedge of three lines is ruled out if the speech could taper" with scenarios {
  with_tool(() => {
    expect run_command("{usual} -r 3:2", input: "I THOUGHT YOU WERE DEAD!\n")
      == printed("   I\nTHOUGHT\nYOU WERE\n DEAD!", "70.415 wide, 46.943 high")
  })
}

test "two lines win a tie with a taper, and get the remark" with scenarios {
  with_tool(() => {
    write_file("abc", "A 1\nB 7\nC 6\nspace 1\n")
    expect run_command("-w abc -l 2 -p 0 -r 3:2 --show-widths", input: "A B C\n")
      == printed("A B   9\n C    6", "10.817 wide, 7.211 high (too brief to taper)")
  })
}

test "the options and both files decide the size" with scenarios {
  with_tool(() => {
    // At 2:1, a line of 16 by 6 touches an oval of 20 by 10.
    write_file("blocks", "\u{feff}A 1 16\r\n")
    write_file("speech", "\u{feff}*A*\r\n")
    expect run_command("speech -w blocks -l 6 -p 0 -r 2:1").stdout
      .contains("balloon: 20 wide, 10 high (too brief to taper)\n")
    expect run_command("- -w blocks -l 12 -p 1.25 -r 1", input: "*A*").stdout
      .contains("balloon: 22.5 wide, 22.5 high (too brief to taper)\n")
  })
}

test "a mistake in the speech or the widths exits with 1" with scenarios {
  with_tool(() => {
    expect run_command(usual, input: "Hi *é* i\u{1b}")
      == refusal(1, "no width was given for i (regular), é (emphasized), U+001B (regular)")
    expect run_command(usual, input: " \n") == refusal(1, "the speech has no words")
    expect run_command(usual, input: "OH\n*NO") == refusal(
      1,
      `line 2 of the speech: this emphasis is never closed (write \* for an asterisk)`,
    )
    expect run_command("-w hand -l 1000000 -p 0", input: "OH")
      == refusal(1, "the balloon would be more than 1000000 units wide or high")

    write_file("twice", "A 1 2\nA 1 2")
    expect run_command("-w twice -l 9 -p 4", input: "A")
      == refusal(1, "line 2 of the widths: this character is already listed")
    write_file("latin1", [0xe9, ' ', '1'])
    expect run_command("-w latin1 -l 9 -p 4", input: "A")
      == refusal(1, "the widths must be UTF-8 text")
  })
}

test "a speech may have 500 words, and no more" with scenarios {
  options = "-w narrow -l 10 -p 0 -r 100:1"
  longest = "I ".repeat(499) + "I"
  with_tool(() => {
    write_file("narrow", "space 1\nI 1\n")
    expect run_command(options, input: "{longest}\n")
      == printed(longest, "1413.6 wide, 14.136 high (too brief to taper)")
    expect run_command(options, input: "{longest} I\n")
      == refusal(1, "the speech has 501 words, and the limit is 500")
  })
}

test "the limit counts words as they're read" with scenarios {
  options = "-w narrow -l 10 -p 0 -r 100:1"
  longest = "I ".repeat(499) + "I\u{a0}I"
  with_tool(() => {
    write_file("narrow", "space 1\nI 1\nU+00A0 1\n")

    // A no-break space joins two words, and a mark that stands alone isn't one.
    result = run_command(options, input: "{longest} * *\n\n")
    expect result.exit_code == 0 and result.stdout.starts_with("{longest}\n\n")
    expect run_command(options, input: "I\tI\r\nI\u{c}".repeat(400))
      == refusal(1, "the speech has 1200 words, and the limit is 500")
  })
}

test "too many words are reported after bad marks, and before missing widths" with scenarios {
  options = "-w narrow -l 10 -p 0 -r 100:1"
  with_tool(() => {
    write_file("narrow", "space 1\nI 1\n")
    expect run_command(options, input: "I ".repeat(501) + "\n*Z") == refusal(
      1,
      `line 2 of the speech: this emphasis is never closed (write \* for an asterisk)`,
    )
    expect run_command(options, input: "I ".repeat(500) + "Z\n")
      == refusal(1, "the speech has 501 words, and the limit is 500")
    expect run_command(options, input: "I ".repeat(499) + "Z\n")
      == refusal(1, "no width was given for Z (regular)")
  })
}

test "a row for U+FEFF after the byte-order mark gives no other character a width" with scenarios {
  with_tool(() => {
    write_file("marked", "\u{feff}\u{feff} 1 2\n")
    expect run_command("-w marked -l 9 -p 4", input: "1")
      == refusal(1, "no width was given for 1 (regular)")
  })
}

test "a long list of missing widths isn't cut short" with scenarios {
  ideographs =
    List.filled_by(2000, at => "{Char.of(u32(0x4e00 + at)) else panic("it's a character")}")
  names = ideographs.map(ideograph => "{ideograph} (emphasized)")
  with_tool(() => {
    expect run_command(usual, input: "*{ideographs.join("")}*")
      == refusal(1, "no width was given for {names.join(", ")}")
  })
}

test "a file that can't be read exits with 2" with scenarios {
  with_tool(() => {
    expect run_command("{usual} x")
      == refusal(2, `can't read the speech: "x": no such file or folder`)
    expect run_command("-w x -l 9 -p 4")
      == refusal(2, `can't read the widths: "x": no such file or folder`)
  })
}

test "a missing or impossible option exits with 2" with scenarios {
  options = each("-l 9", "-p 4", "-l 0 -p 4", "-l 9 -p -1", "-l 9 -p 1000001", "-l 9 -p 4 -r 3:0")
  with_tool(() => {
    result = run_command("-w hand {options}", input: "OH")
    expect result.exit_code == 2 and result.stdout == ""
  })
}

test "a ratio with a fourth decimal place is told the limit" with scenarios {
  with_tool(() => {
    expect run_command("{usual} -r 1.3333", input: "OH") == refusal(
      2,
      "--ratio has to be two numbers such as 3:2, or one such as 1.5, each from 0.001 to 1000000"
        + " with at most 3 decimal places (see --help)",
    )
  })
}

test "wherever a number is refused, the message names the limit that it broke" with scenarios {
  (number, limit) = each(("1.0001", "decimal places"), ("1000000.001", "1000000"))
  options = each(
    "-w hand -l {number} -p 4",
    "-w hand -l 9 -p {number}",
    "{usual} -r {number}",
    "{usual} -r {number}:2",
    "{usual} -r 3:{number}",
    "-w regular -l 9 -p 4",
    "-w emphasized -l 9 -p 4",
  )
  with_tool(() => {
    write_file("regular", "A {number} 1")
    write_file("emphasized", "A 1 {number}")
    result = run_command(options, input: "A")
    expect result.exit_code != 0 and result.stdout == ""
    expect result.stderr.contains(limit)
  })
}

// In the generated speeches, a word is some letters I or W, and each letter may be emphasized.
type Letter { is_wide: Bool, is_emphasized: Bool }
type Spelling = List<Letter> where 1 <= it.size <= 6
type Speech = List<Spelling> where 1 <= it.size <= 30

// Marks up a speech one word at a time, so every word closes its own emphasis.
fn marked_up(speech: Speech) -> Text {
  speech
    .map(word => {
      word
        .map(letter => {
          text = if letter.is_wide { "W" } else { "I" }
          if letter.is_emphasized { "*{text}*" } else { "{text}" }
        })
        .join("")
        .replace("**", "")
    })
    .join(" ")
}

// Reads a printed line as a letterer would, and returns its words and its width.
fn letter_by_hand(line: Str) -> (List<List<Letter>>, F64) {
  var words: List<List<Letter>> = [[]], width = 0.0, is_emphasized = false
  for char in line.trim().chars {
    if char == '*' {
      is_emphasized = not is_emphasized
    } else if char == ' ' {
      words.push([])
      width += if is_emphasized { 2.5 } else { 2.0 }
    } else {
      words[words.size - 1].push(Letter { is_wide: char == 'W', is_emphasized })
      width += (if char == 'W' { 7.0 } else { 3.0 }) * (if is_emphasized { 1.5 } else { 1.0 })
    }
  }

  (words, width)
}

test "the printed lines are the speech, and fit the printed balloon" (speech: Speech)
    with scenarios {
  with_tool(() => {
    write_file("two", "I 3 4.5\nW 7 10.5\nspace 2 2.5")
    lines = run_command("-w two -l 9 -p 4 -r 5:3", input: marked_up(speech)).stdout
      .lines()
      .map(line => "{line}")
    lettered = lines[..lines.size - 2].map(line => letter_by_hand(line))
    expect lettered.flat_map(line => line.0) == speech

    widths = lettered.map(line => line.1)
    peak = widths.find_max_by(width => width) else panic("there's a line")
    expect every row in 0..peak { widths[row] <= widths[row + 1] }
    expect every row in peak + 1..widths.size { widths[row] <= widths[row - 1] }
    footer = lines[lines.size - 1]
    expect footer.contains("too brief") != (peak > 0 and widths[widths.size - 1] < widths[peak])

    [across, down] = footer.words().filter_map(word => word.to_float()) else panic("two sizes")
    reaches = List.filled_by(widths.size, row => {
      y = 9.0 * ((F64(row) - F64(widths.size - 1) / 2.0).abs() + 0.5)
      (widths[row] / (across - 8.0)).powi(2) + (2.0 * y / (down - 8.0)).powi(2)
    })

    // Some corner all but touches the padded oval. The 1e-12 is for this test's own floats.
    expect reaches.all(reach => reach <= 1.0 + 1e-12) and reaches.any(reach => reach > 0.999)
  })
}

// Runs a job, with its speech in a file or on standard input.
fn run_job(job: Job, edit rng: random.Rng) -> CommandResult {
  write_file("drawn", job.widths_file(edit rng))
  speech = job.speech_file(edit rng)
  if rng.below(2) == 0 {
    return run_command("-w drawn {job.options()}", input: speech)
  }

  write_file("speech", speech)
  run_command("speech -w drawn {job.options()}")
}

// The last number in the output, in thousandths.
fn printed_height(stdout: Str) -> Int {
  numbers = stdout.words().filter_map(word => word.to_float())
  height = numbers.last() else panic("no size was printed")
  (height * 1000.0).round().to_int() else panic("it's a length")
}

test "a drawn job prints exactly what the model does" (seed: u64) with scenarios {
  var rng = random.new(seed)
  with_tool(
    () => for _ in 0..3 {
      job = jobs.draw(edit rng)
      result = run_job(job, edit rng)
      expect result.exit_code == 0 and result.stderr == ""
      expect job.output(printed_height(result.stdout)) == result.stdout
    }
  )
}

test "a drawn job is refused with just the widths that it lacks" (seed: u64) with scenarios {
  var rng = random.new(seed)
  with_tool(
    () => for _ in 0..3 {
      var job = jobs.draw(edit rng)
      job.lose_widths(edit rng)
      result = run_job(job, edit rng)
      if job.missing().is_empty() {
        expect job.output(printed_height(result.stdout)) == result.stdout
      } else {
        expect result == refusal(1, "no width was given for {job.missing().join(", ")}")
      }
    }
  )
}
