// These tests run the real main on a simulated machine.
import random
import server/scenarios { CommandResult, run_command, write_file }
import ./command/harness { printed, refusal, usual, with_tool }
import ./drafts
import ./helpers { printed_size }
import ./jobs { Job }

test "the options and both files decide the size" with scenarios {
  with_tool(() => {
    // At 2:1, a line of 16 by 6 touches an oval of 20 by 10.
    write_file("blocks", "\u{feff}A 1 16\r\n")
    write_file("speech", "\u{feff}*A*\r\n")
    expect run_command("speech -w blocks -l 6 -p 0 -r 2:1").stdout
      .contains("balloon: 20 wide, 10 high (too brief to taper)\n")
    expect run_command("- -w blocks -l 12 -p 1.25 -r 1", input: "*A*").stdout
      .contains("balloon: 22.5 wide, 22.5 high (too brief to taper)\n")
  })
}

test "a file that can't be read exits with 2" with scenarios {
  with_tool(() => {
    expect run_command("{usual} x")
      == refusal(2, [`can't read the speech: "x": no such file or folder`])
    expect run_command("-w x -l 9 -p 4")
      == refusal(2, [`can't read the widths: "x": no such file or folder`])
  })
}

test "a missing or impossible option exits with 2" with scenarios {
  options = each("-l 9", "-p 4", "-l 0 -p 4", "-l 9 -p -1", "-l 9 -p 1000001", "-l 9 -p 4 -r 3:0")
  with_tool(() => {
    result = run_command("-w hand {options}", input: "OH")
    expect result.exit_code == 2 and result.stdout == ""
  })
}

test "a ratio with a fourth decimal place is told the limit" with scenarios {
  with_tool(() => {
    expect run_command("{usual} -r 1.3333", input: "OH") == refusal(2, [
      "--ratio has to be two numbers such as 3:2, or one such as 1.5, each from 0.001 to 1000000"
        + " with at most 3 decimal places (see --help)",
    ])
  })
}

test "wherever a number is refused, the message names the limit that it broke" with scenarios {
  (number, limit) = each(("1.0001", "decimal places"), ("1000000.001", "1000000"))
  options = each(
    "-w hand -l {number} -p 4",
    "-w hand -l 9 -p {number}",
    "{usual} -r {number}",
    "{usual} -r {number}:2",
    "{usual} -r 3:{number}",
    "-w regular -l 9 -p 4",
    "-w emphasized -l 9 -p 4",
    "--script {usual} ratio",
    "--script {usual} room",
  )
  with_tool(() => {
    write_file("regular", "A {number} 1")
    write_file("emphasized", "A 1 {number}")
    write_file("ratio", "A [{number}]: A")
    write_file("room", "A [max 9x{number}]: A")
    result = run_command(options, input: "A")
    expect result.exit_code != 0 and result.stdout == ""
    expect result.stderr.contains(limit)
  })
}

test "a script has to be readable, be UTF-8 and have a speech" with scenarios {
  with_tool(() => {
    expect run_command("--script {usual} x")
      == refusal(2, [`can't read the script: "x": no such file or folder`])
    write_file("latin1", [0xe9, ':', 'A'])
    expect run_command("--script {usual} latin1") == refusal(1, ["the script must be UTF-8 text"])
    expect run_command("--script {usual}", input: "# PAGE 1\n")
      == refusal(1, ["the script has no speeches"])
  })
}

test "a step is above 0 and at most 1000000, with up to three decimal places" with scenarios {
  with_tool(() => {
    expect run_command("{usual} --step {each("0", "-1", "1000000.001")}", input: "NO!\n")
      == refusal(2, ["--step: must be above 0 and at most 1000000 (see --help)"])
    expect run_command("{usual} --step {each("0.0625", "half")}", input: "NO!\n")
      == refusal(2, ["--step has to be a number with at most 3 decimal places (see --help)"])
    expect run_command("{usual} --step 0.001", input: "NO!\n") == run_command(usual, input: "NO!\n")
    expect run_command("{usual} --step 1000000", input: "NO!\n")
      == printed("NO!", "1000000 wide, 1000000 high (too brief to taper)")
    expect run_command("--help").stdout.contains("--step LENGTH")
  })
}

// In the generated speeches, a word is some letters I or W, and each letter may be emphasized.
type Letter { is_wide: Bool, is_emphasized: Bool }
type Spelling = List<Letter> where 1 <= it.size <= 6
type Speech = List<Spelling> where 1 <= it.size <= 30

// Marks up a speech one word at a time, so every word closes its own emphasis.
fn marked_up(speech: Speech) -> Text {
  speech
    .map(word => {
      word
        .map(letter => {
          text = if letter.is_wide { "W" } else { "I" }
          if letter.is_emphasized { "*{text}*" } else { "{text}" }
        })
        .join("")
        .replace("**", "")
    })
    .join(" ")
}

// Reads a printed line as a letterer would, and returns its words and its width.
fn letter_by_hand(line: Str) -> (List<List<Letter>>, F64) {
  var words: List<List<Letter>> = [[]], width = 0.0, is_emphasized = false
  for char in line.trim().chars {
    if char == '*' {
      is_emphasized = not is_emphasized
    } else if char == ' ' {
      words.push([])
      width += if is_emphasized { 2.5 } else { 2.0 }
    } else {
      words[words.size - 1].push(Letter { is_wide: char == 'W', is_emphasized })
      width += (if char == 'W' { 7.0 } else { 3.0 }) * (if is_emphasized { 1.5 } else { 1.0 })
    }
  }

  (words, width)
}

test "the printed lines are the speech, and fit the printed balloon" (speech: Speech)
    with scenarios {
  with_tool(() => {
    write_file("two", "I 3 4.5\nW 7 10.5\nspace 2 2.5")
    lines = run_command("-w two -l 9 -p 4 -r 5:3", input: marked_up(speech)).stdout
      .lines()
      .map(line => "{line}")
    lettered = lines[..lines.size - 2].map(line => letter_by_hand(line))
    expect lettered.flat_map(line => line.0) == speech

    widths = lettered.map(line => line.1)
    peak = widths.find_max_by(width => width) else panic("there's a line")
    expect every row in 0..peak { widths[row] <= widths[row + 1] }
    expect every row in peak + 1..widths.size { widths[row] <= widths[row - 1] }
    footer = lines[lines.size - 1]
    expect footer.contains("too brief") != (peak > 0 and widths[widths.size - 1] < widths[peak])

    [across, down] = footer.words().filter_map(word => word.to_float()) else panic("two sizes")
    reaches = List.filled_by(widths.size, row => {
      y = 9.0 * ((F64(row) - F64(widths.size - 1) / 2.0).abs() + 0.5)
      (widths[row] / (across - 8.0)).powi(2) + (2.0 * y / (down - 8.0)).powi(2)
    })

    // Some corner all but touches the padded oval. The 1e-12 is for this test's own floats.
    expect reaches.all(reach => reach <= 1.0 + 1e-12) and reaches.any(reach => reach > 0.999)
  })
}

// Runs a job, with its speech in a file or on standard input.
fn run_job(job: Job, edit rng: random.Rng) -> CommandResult {
  write_file("drawn", job.widths_file(edit rng))
  speech = job.speech_file(edit rng)
  if rng.below(2) == 0 {
    return run_command("-w drawn {job.options()}", input: speech)
  }

  write_file("speech", speech)
  run_command("speech -w drawn {job.options()}")
}

test "a drawn job prints exactly what the model does" (seed: u64) with scenarios {
  var rng = random.new(seed)
  with_tool(
    () => for _ in 0..3 {
      job = jobs.draw(edit rng)
      result = run_job(job, edit rng)
      expect result.exit_code == 0 and result.stderr == ""
      expect job.output(printed_size(result.stdout).height) == result.stdout
    }
  )
}

test "with a step, a drawn job prints exactly what the model does" (seed: u64) with scenarios {
  var rng = random.new(seed)
  with_tool(() => {
    var job = jobs.draw(edit rng)
    height = printed_size(run_job(job, edit rng).stdout).height
    job.add_step(height, edit rng)
    result = run_job(job, edit rng)
    expect result.exit_code == 0 and result.stderr == ""
    expect job.output(height) == result.stdout
  })
}

test "a drawn job is refused with just the widths that it lacks" (seed: u64) with scenarios {
  var rng = random.new(seed)
  with_tool(
    () => for _ in 0..3 {
      var job = jobs.draw(edit rng)
      job.lose_widths(edit rng)
      result = run_job(job, edit rng)
      if job.missing().is_empty() {
        expect job.output(printed_size(result.stdout).height) == result.stdout
      } else {
        expect result == refusal(1, ["no width was given for {job.missing().join(", ")}"])
      }
    }
  )
}

// The N of each message's "line N of the script".
fn reported_lines(stderr: Str) -> List<Int?> {
  stderr.lines()
    .map(message => message.trim_prefix("balloon: line ").cut_text(" of the script: ").0.to_int())
}

// Runs a drawn script, and each of its speeches alone, with these options among others.
fn check_drawn_script(given: Str, edit rng: random.Rng) {
  options = given + ["", " --show-widths"][rng.below(2)]
  ratio = ["", " -r 5:4"][rng.below(2)]
  with_tool(() => {
    draft = drafts.draw(edit rng, (said, listed) => {
      run_command("{options}{if listed == "" { ratio } else { listed }}", input: said).stdout
    })

    result = run_command("--script {options}{ratio}", input: draft.text(edit rng))
    bad_lines = if draft.mistakes.is_empty() { draft.misfits } else { draft.mistakes }
    if bad_lines.is_empty() {
      expect result == CommandResult { stdout: draft.blocks.join("\n") }
    } else {
      expect result.exit_code == 1 and result.stdout == ""
      expect reported_lines(result.stderr) == bad_lines.map(line => some(line))
    }
  })
}

test "a drawn script prints what its speeches do alone, or names its bad lines" (seed: u64)
    with scenarios {
  var rng = random.new(seed)
  check_drawn_script(usual, edit rng)
}

test "with a step, a drawn script still prints what its speeches do alone" (seed: u64)
    with scenarios {
  var rng = random.new(seed)
  step = ["0.007", "0.5", "1", "2.25", "10", "40"][rng.below(6)]
  check_drawn_script("{usual} --step {step}", edit rng)
}
