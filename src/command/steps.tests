// What --step does to a speech and to a script.
import server/scenarios { CommandResult, run_command, write_file }
import ./harness { block, printed, refusal, usual, with_tool }

test "a step rounds the size up, and leaves the lines, their widths and the remark" with scenarios {
  speech = "I TOLD YOU *NEVER* TO OPEN THAT!\n"
  with_tool(() => {
    expect run_command("{usual} --step 0.5", input: speech)
      == printed("  I TOLD\nYOU *NEVER*\n  TO OPEN\n   THAT!", "71.5 wide, 47.5 high")
    expect run_command("{usual} --show-widths --step 1", input: speech) == printed(
      "  I TOLD      25.4\nYOU *NEVER*   50.1\n  TO OPEN     34.9\n   THAT!      23.3",
      "72 wide, 48 high",
    )
    expect run_command("{usual} --ratio 3:1 --step 2.25", input: "UNBELIEVABLE!\n")
      == printed("UNBELIEVABLE!", "78.75 wide, 27 high (too brief to taper)")
  })
}

test "a size that's already in whole steps stays as it is" with scenarios {
  with_tool(() => {
    write_file("oh", "O 6\n")
    expect run_command("-w oh -l 8 -p 1 -r 1:1 --step 4", input: "O\n")
      == printed("O", "12 wide, 12 high (too brief to taper)")
  })
}

test "a balloon that's rounded up past the size limit is too large" with scenarios {
  options = "-w hand -l 700000 -p 0 -r 1:1"
  with_tool(() => {
    expect run_command("{options} --step 400000", input: "O")
      == printed("O", "800000 wide, 800000 high (too brief to taper)")
    expect run_command("{options} --step 600000", input: "O")
      == refusal(1, ["the balloon would be more than 1000000 units wide or high"])
    expect run_command("--script {options} --step 600000", input: "A: O") == refusal(1, [
      "line 1 of the script: no ratio fits: 1:1 is over the limit of 1000000 units wide or high",
    ])
  })
}

test "one step serves for every balloon of a script" with scenarios {
  text =
    "# PAGE 1\n1. MARA: I TOLD YOU *NEVER*\n  TO OPEN THAT!\n2. Joe (off) [3:1]: UNBELIEVABLE!\n"
  stdout = """
    # PAGE 1

    1. MARA:
      I TOLD
    YOU *NEVER*
      TO OPEN
       THAT!

    balloon: 71.5 wide, 47.5 high

    2. Joe (off):
    UNBELIEVABLE!

    balloon: 78 wide, 26 high (too brief to taper)

    """
  with_tool(() => {
    expect run_command("--script {usual} --step 0.5", input: text) == CommandResult { stdout }
  })
}

test "it's the rounded balloon that has to fit the room" with scenarios {
  // With no step, 3:1 needs 77.583 by 25.861, and has the lesser area.
  options = "--script {usual} --step 1"
  with_tool(() => {
    expect run_command(options, input: "JOE [3:2, 3:1, max 78x47]: UNBELIEVABLE!")
      == printed("JOE:\nUNBELIEVABLE!", "78 wide, 26 high (too brief to taper)")
    expect run_command(options, input: "JOE [3:2, 3:1, max 77.9x47]: UNBELIEVABLE!")
      == printed("JOE:\nUNBELIEVABLE!", "70 wide, 47 high (too brief to taper)")
    expect run_command(options, input: "JOE [3:2, 3:1, max 77.9x46.9]: UNBELIEVABLE!")
      == refusal(1, [
        "line 1 of the script: no ratio fits in 77.9x46.9: 3:2 needs 70 wide, 47 high;"
          + " 3:1 needs 78 wide, 26 high",
      ])
  })
}

test "each speech of a script has its own room for its rounded balloon" with scenarios {
  text = "JOE [3:2, 3:1, max 78x47]: UNBELIEVABLE!\nJOE [3:2, 3:1, max 77.9x47]: UNBELIEVABLE!\n"
  blocks = [
    block("JOE:\nUNBELIEVABLE!", "78 wide, 26 high (too brief to taper)"),
    block("JOE:\nUNBELIEVABLE!", "70 wide, 47 high (too brief to taper)"),
  ]
  with_tool(() => {
    expect run_command("--script {usual} --step 1", input: text)
      == CommandResult { stdout: blocks.join("\n") }
  })
}

test "the least rounded area wins, and then the first listed" with scenarios {
  // With no step, 1:1 needs 16.971 by 16.971, which has less area than 20 by 15.
  (items, step, size) = each(
    ("1:1, 4:3", "5", "20 wide, 15 high"),
    ("4:3, 1:1", "1", "17 wide, 17 high"),
    ("4:3, 1:1", "3", "21 wide, 15 high"),
    ("4:3, 1:1", "6", "18 wide, 18 high"),
    ("4:3, 3:4", "3", "21 wide, 15 high"),
    ("3:4, 4:3", "3", "15 wide, 21 high"),
  )
  with_tool(() => {
    write_file("square", "O 12\n")
    expect run_command("--script -w square -l 12 -p 0 --step {step}", input: "A [{items}]: O")
      == printed("A:\nO", "{size} (too brief to taper)")
  })
}
