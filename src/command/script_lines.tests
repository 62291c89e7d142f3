// What the command takes each line of a script for, and how it reports the mistakes.
import random
import server/scenarios { CommandResult, run_command, write_file }
import ./harness { block, refusal, run_script, sample_widths, unclosed, usual, with_tool }

const no_colon = "expected a colon after the label and any brackets, as in MARA [3:2]: GET DOWN!"

const bad_ratio = "expected a ratio such as 3:2 or 1.5, or a room such as max 80x40, with numbers"
  + " from 0.001 to 1000000 and at most 3 decimal places"

const after_comment = "this line is indented, but the comment above it has a colon, so there's no"
  + " speech for it to go on with"

const hash_digit =
  "a line can't begin with # and then a digit (write a heading as # 1, or a label as FAN #1)"

const indented_comment = "an indented // could be a comment or dialogue (remove the indent, or join"
  + " the line to the one above)"

test "the rest of a speech that's commented out doesn't go to the speaker above" with scenarios {
  with_tool(() => {
    expect run_script("MARA: HI\n// JOE: I WILL\n  KILL YOU!\n")
      == refusal(1, ["line 3 of the script: {after_comment}"])
  })
}

test "a note may stand inside a speech, and a whole speech may be commented out" with scenarios {
  text = "MARA: GET\n// louder\n  DOWN!\n// JOE: I WILL\n//   KILL YOU!\nJOE: NOT\n  NOW!\n"
  blocks = [
    block("MARA:\n GET\nDOWN!", "48.531 wide, 32.354 high (too brief to taper)"),
    block("JOE:\nNOT\nNOW!", "45.284 wide, 30.189 high (too brief to taper)"),
  ]
  with_tool(() => {
    expect run_script(text) == CommandResult { stdout: blocks.join("\n") }
  })
}

test "an indented comment is refused in a script, but not in the widths" with scenarios {
  with_tool(() => {
    expect run_script("MARA: HI\n  // CUT THIS\n")
      == refusal(1, ["line 2 of the script: {indented_comment}"])

    write_file("square", "  // My hand\nO 12\n\t// O: 6\n")
    expect run_command("--script -w square -l 12 -p 0 -r 4:3", input: "A: O")
      == CommandResult { stdout: block("A:\nO", "20 wide, 15 high (too brief to taper)") }
  })
}

test "a script whose only speech is commented out has none" with scenarios {
  with_tool(() => {
    expect run_script("# PAGE 1\n// JOE: NO!\n") == refusal(1, ["the script has no speeches"])
  })
}

test "a speaker called #1 FAN isn't printed as a heading" with scenarios {
  with_tool(() => {
    expect run_script("MARA: HI\n#1 FAN: YES!\n")
      == refusal(1, ["line 2 of the script: {hash_digit}"])
    expect run_script("MARA: HI\r\r\n#1 FAN: YES!\n")
      == refusal(1, ["line 3 of the script: {hash_digit}"])
  })
}

test "elsewhere, # and // keep their meaning in headings, labels and dialogue" with scenarios {
  text = "#PAGE 1\n# 2: ROOF\nFAN #1: WE ARE\n  #1!\nROBOT: // ALL\n  CLEAR //\n"
  blocks = [
    "#PAGE 1\n",
    "# 2: ROOF\n",
    block("FAN #1:\n  WE\nARE #1!", "49.832 wide, 33.221 high (too brief to taper)"),
    block("ROBOT:\n   //\nALL CLEAR\n   //", "52.868 wide, 35.245 high"),
  ]
  with_tool(() => {
    expect run_script(text) == CommandResult { stdout: blocks.join("\n") }
  })
}

test "#BLESSED is a heading, [1,5] is two ratios and an indented label is dialogue" with scenarios {
  blocks = [
    "#BLESSED\n",
    block("MARA:\nHE SAID JOE: NO!", "103.685 wide, 20.737 high (too brief to taper)"),
  ]
  with_tool(() => {
    expect run_script("#BLESSED\nMARA [1,5]: HE SAID\n  JOE: NO!\n")
      == CommandResult { stdout: blocks.join("\n") }
  })
}

test "a time of day doesn't cut a label short" with scenarios {
  text = "CAPTION (10:30 PM): LATER\nCLOCK 1:02:03 [2:1]:5 TO GO!\nCAP 2: 10:30 PM\nCAP 3:LATER\n"
    + "CAP:10:45\n"
  blocks = [
    block("CAPTION (10:30 PM):\nLATER", "37.317 wide, 24.878 high (too brief to taper)"),
    block("CLOCK 1:02:03:\n5 TO GO!", "49.5 wide, 24.75 high (too brief to taper)"),
    block("CAP 2:\n10:30\n PM", "44.441 wide, 29.627 high (too brief to taper)"),
    block("CAP 3:\nLATER", "37.317 wide, 24.878 high (too brief to taper)"),
    block("CAP:\n10:45", "33.758 wide, 22.505 high (too brief to taper)"),
  ]
  with_tool(() => {
    expect run_script(text) == CommandResult { stdout: blocks.join("\n") }
  })
}

test "a time of day doesn't hide a forgotten indent" with scenarios {
  with_tool(() => {
    expect run_script("MARA: MEET ME\n{each("AT 10:30 SHARP!", "GUARD 2:10 MINUTES!")}\n")
      == refusal(1, ["line 2 of the script: {no_colon}"])
  })
}

test "indented lines in a row with no speech above get one message, at the first" with scenarios {
  with_tool(() => {
    expect run_command("--script {usual}", input: "# PAGE 1\n  NO!\n  NO!\nJOE: NO!\n")
      == refusal(1, [
        "line 2 of the script: this line is indented, but there's no speech for it to go on with",
      ])
  })
}

test "a script's mistakes are reported in order, ahead of what doesn't fit" with scenarios {
  options = "--script {usual}"
  with_tool(() => {
    expect run_command(options, input: "MARA: GET DOWN!\nJOE: *GET DOWN!\nMARA: NOW!*\n")
      == refusal(1, ["line 2 of the script: {unclosed}", "line 3 of the script: {unclosed}"])
    expect run_command(
      options,
      input: "# PAGE 1\nMARA: GET DOWN!\nJOE [2:1, max 5x5]: NOW?\nAND STAY DOWN!\n",
    ) == refusal(1, ["line 4 of the script: {no_colon}"])
    expect run_command(options, input: " A\nB: é\nC:\nD:{" I".repeat(501)}") == refusal(1, [
      "line 1 of the script: this line is indented, but there's no speech for it to go on with",
      "line 3 of the script: the speech has no words",
      "line 4 of the script: the speech has 501 words, and the limit is 500",
      "no width was given for é (regular)",
    ])

    write_file("hand", sample_widths.replace("Z 5.1 6.1\n", ""))
    expect run_command(options, input: "MARA: GET DOWN!\nJOE [3:0]: NOW?\nMARA: *ZAP* IT!\n")
      == refusal(1, ["line 2 of the script: {bad_ratio}", "no width was given for Z (emphasized)"])
  })
}

test "each malformed line ends a speech, hides its own dialogue and is reported in order"
    with scenarios {
  text = "A: *OH\n //\n NO* é\nB:\n#1\n **\nC: OH\n// D:\n **\n é\nAT 1:00\n **\nE: z"
  with_tool(() => {
    expect run_script(text) == refusal(1, [
      "line 1 of the script: {unclosed}",
      "line 2 of the script: {indented_comment}",
      "line 4 of the script: the speech has no words",
      "line 5 of the script: {hash_digit}",
      "line 9 of the script: {after_comment}",
      "line 11 of the script: {no_colon}",
      "no width was given for z (regular)",
    ])
  })
}

test "any jumble of a script's signs is either lettered or refused" (seed: u64) with scenarios {
  var rng = random.new(seed)
  signs = ["A: ", "\nA:", "\n ", "\n", "\r", "A", "é", "*", `\`, "#", "//", "[", "]", ":", ",", "2"]
  with_tool(
    () => for _ in 0..10 {
      text = List.filled_by(rng.below(12), _ => signs[rng.below(signs.size)]).join("")
      result = run_command("--script {usual}", input: "A:A{text}")
      if result.exit_code == 0 {
        expect result.stdout.starts_with("A:\n") and result.stderr == ""
      } else {
        expect result.exit_code == 1 and result.stdout == "" and result.stderr != ""
      }
    }
  )
}
