// The lines and the size that the command prints for one speech.
import server/scenarios { CommandResult, run_command, write_file }
import ./harness { printed, sample_widths, usual, with_tool }

test "emphasizing one word moves the breaks" with scenarios {
  plain = """
      I TOLD YOU
    NEVER TO OPEN
    THAT DOOR, AND
    NOW WE ARE ALL
     IN TROUBLE!

    balloon: 93.984 wide, 62.656 high

    """
  emphatic = """
        I TOLD YOU
     *NEVER* TO OPEN
    THAT DOOR, AND NOW
      WE ARE ALL IN
         TROUBLE!

    balloon: 98.708 wide, 65.805 high

    """
  with_tool(() => {
    speech = "I TOLD YOU NEVER TO OPEN THAT DOOR, AND NOW WE ARE ALL IN TROUBLE!"
    expect run_command(usual, input: speech) == CommandResult { stdout: plain }
    expect run_command(usual, input: speech.replace("NEVER", "*NEVER*"))
      == CommandResult { stdout: emphatic }
  })
}

test "shape goes by measured width, and not by the count of letters" with scenarios {
  expected = """
    IT-ILL   21
    *WOW*    25
     III     6.6

    balloon: 42.206 wide, 42.206 high

    """
  with_tool(() => {
    expect run_command("{usual} -r 1:1 --show-widths", input: "IT-ILL *WOW* III")
      == CommandResult { stdout: expected }
    expect run_command("{usual} --show-widths", input: "IT-ILL *WOW* III") == printed(
      " IT-ILL     21\n*WOW* III   34.2",
      "53.243 wide, 35.495 high (too brief to taper)",
    )
  })
}

test "escapes and emphasis inside a word are measured without their marks" with scenarios {
  stdout = """
    \\*SIGH\\* THIS IS   55.3
    UN*BELIEV*ABLE,    65.2
          JOE!         17.6

    balloon: 78.023 wide, 52.015 high

    """
  with_tool(() => {
    write_file("speech", "\u{feff}" + `\*SIGH\* THIS IS UN*BELIEV*ABLE, JOE!` + "\n")
    expect run_command("{usual} --show-widths speech") == CommandResult { stdout }
  })
}

test "a no-break space keeps two words on one line" with scenarios {
  with_tool(() => {
    write_file("hand", "  // My hand\n{sample_widths}U+00A0 2.6 2.9\n")
    expect run_command("{usual} -r 1:2 --show-widths", input: "CALL DR.\u{a0}NO NOW!\n")
      == printed(" CALL    19.4\nDR.\u{a0}NO   27.1\n NOW!    21.8", "35.383 wide, 70.765 high")
  })
}

test "a short speech stays on one or two lines if that's smaller" with scenarios {
  with_tool(() => {
    expect run_command("{usual} -r 3:2", input: "I LOVE YOU.\n")
      == printed("I LOVE\n YOU.", "47.171 wide, 31.447 high (too brief to taper)")
    expect run_command("{usual} -r 5:1", input: "I LOVE YOU.\n")
      == printed("I LOVE YOU.", "93.45 wide, 18.69 high (too brief to taper)")
  })
}

test "the remark follows the printed lines, which emphasis may change" with scenarios {
  with_tool(() => {
    expect run_command("{usual} -r 3:2", input: "WE HAVE TO GO.\n")
      == printed("  WE\nHAVE TO\n  GO.", "54.365 wide, 36.243 high")
    expect run_command("{usual} -r 3:2", input: "WE HAVE TO *GO.*\n")
      == printed("WE HAVE\nTO *GO.*", "54.716 wide, 36.477 high (too brief to taper)")
  })
}

test "a wedge of three lines is ruled out if the speech could taper" with scenarios {
  with_tool(() => {
    expect run_command("{usual} -r 3:2", input: "I THOUGHT YOU WERE DEAD!\n")
      == printed("   I\nTHOUGHT\nYOU WERE\n DEAD!", "70.415 wide, 46.943 high")
  })
}

test "a wedge of three lines gets the remark if the speech can't taper" with scenarios {
  with_tool(() => {
    expect run_command("{usual} -r 1:2", input: "WHERE WERE YOU?\n")
      == printed("WHERE\nWERE\nYOU?", "38.343 wide, 76.685 high (too brief to taper)")
  })
}

test "two lines win a tie with a taper, and get the remark" with scenarios {
  with_tool(() => {
    write_file("abc", "A 1\nB 7\nC 6\nspace 1\n")
    expect run_command("-w abc -l 2 -p 0 -r 3:2 --show-widths", input: "A B C\n")
      == printed("A B   9\n C    6", "10.817 wide, 7.211 high (too brief to taper)")
  })
}
