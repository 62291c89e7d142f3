// What the command prints for a script, and how it fits each speech to its room.
import server/scenarios { CommandResult, run_command, write_file }
import ./harness { block, refusal, usual, with_tool }

const sample_page: Str = embed "../../examples/page.txt"

test "a script is lettered in one run, from a file or standard input" with scenarios {
  stdout = """
    # PAGE 1

    1. MARA:
      I TOLD
    YOU *NEVER*
      TO OPEN
       THAT!

    balloon: 71.009 wide, 47.339 high

    2. Joe (off):
    UNBELIEVABLE!

    balloon: 77.583 wide, 25.861 high (too brief to taper)

    """
  with_tool(() => {
    write_file("issue", "\u{feff}{sample_page}")
    expect run_command("--script {usual}", input: sample_page) == CommandResult { stdout }
    expect run_command("--script {usual} issue") == CommandResult { stdout }
  })
}

test "a script takes --ratio and --show-widths, and may have CRLF" with scenarios {
  text = "# Page *2\r\n\r\nMARA :\r\n\tONE RULE: *DON'T\r\n// a note in the middle\r\n\r\n"
    + "  TOUCH* IT.\r\n# Panel 2\r\nMARA [2]:GET DOWN!\r\nMARA: GET DOWN!\r\n# END"
  stdout = """
    # Page *2

    MARA:
      ONE     16.6
     RULE:    21.8
    *DON'T*   28.9
    *TOUCH*   32.3
      IT.     9.1

    balloon: 55.965 wide, 55.965 high

    # Panel 2

    MARA:
    GET DOWN!   45.3

    balloon: 58.11 wide, 29.055 high (too brief to taper)

    MARA:
     GET    15.4
    DOWN!   27.3

    balloon: 40.7 wide, 40.7 high (too brief to taper)

    # END

    """
  with_tool(() => {
    expect run_command("--script {usual} -r 1:1 --show-widths", input: text)
      == CommandResult { stdout }
  })
}

test "the least area that fits the room wins, to a thousandth" with scenarios {
  cases = [
    ("3:2, 1:1, 2:1", "44.125 wide, 44.125 high"),
    ("max 58.131x38.754, 1:1, 2:1, 3:2", "58.131 wide, 38.754 high"),
    ("1:1, 3:2, 2:1, max 100x38.753", "73.974 wide, 36.987 high"),
    ("max 60x60", "58.131 wide, 38.754 high"),
  ]
  text = cases.map(((items, _)) => "JOE [{items}]: DON'T TOUCH THAT!\n").join("")
  stdout = cases.map(((_, size)) => block("JOE:\nDON'T\nTOUCH\nTHAT!", size)).join("\n")
  with_tool(() => {
    expect run_command("--script {usual}", input: text) == CommandResult { stdout }
  })
}

test "of two ratios with the same area, the first listed wins" with scenarios {
  stdout = "A:\nO\n\nballoon: 20 wide, 15 high (too brief to taper)\n\n"
    + "B:\nO\n\nballoon: 15 wide, 20 high (too brief to taper)\n"
  with_tool(() => {
    write_file("square", "O 12\n")
    expect run_command(
      "--script -w square -l 12 -p 0",
      input: "A [4:3, 3:4]: O\nB [ 3:4 ,4:3 ] : O\n",
    ) == CommandResult { stdout }
  })
}

test "a speech that no ratio fits is told what each needs" with scenarios {
  text = "MARA: GET DOWN!\nJOE [3:2, 3:1, max 70x40]: UNBELIEVABLE!\n"
  too_wide = "line 2 of the script: no ratio fits in 70x40: 3:2 needs 69.81 wide, 46.54 high;"
    + " 3:1 needs 77.583 wide, 25.861 high"
  with_tool(() => {
    expect run_command("--script {usual}", input: text) == refusal(1, [too_wide])
    expect run_command("--script {usual}", input: "{text}JOE [1000000]:\n NO!") == refusal(1, [
      too_wide,
      "line 3 of the script: no ratio fits: 1000000:1 is over the limit of 1000000 units wide or high",
    ])
  })
}
