// These tests run the real main on a simulated machine.
import server/scenarios { CommandResult, run_command, write_file }

const sample_widths: Str = embed "../examples/widths.txt"
const usual = "--widths hand --line-height 9 --padding 4"

fn with_tool(scene: fn()) {
  scenarios.run(main, autostart: false, files: [("hand", sample_widths)], scene)
}

fn refusal(exit_code: u8, message: Str) -> CommandResult {
  CommandResult { exit_code, stderr: "balloon: {message}\n" }
}

test "emphasizing one word moves the breaks" with scenarios {
  plain = """
      I TOLD YOU
    NEVER TO OPEN
    THAT DOOR, AND
    NOW WE ARE ALL
     IN TROUBLE!

    balloon: 93.984 wide, 62.656 high

    """
  emphatic = """
        I TOLD YOU
     *NEVER* TO OPEN
    THAT DOOR, AND NOW
      WE ARE ALL IN
         TROUBLE!

    balloon: 98.708 wide, 65.805 high

    """
  with_tool(() => {
    speech = "I TOLD YOU NEVER TO OPEN THAT DOOR, AND NOW WE ARE ALL IN TROUBLE!"
    expect run_command(usual, input: speech) == CommandResult { stdout: plain }
    expect run_command(usual, input: speech.replace("NEVER", "*NEVER*"))
      == CommandResult { stdout: emphatic }
  })
}

test "shape goes by measured width, and not by the count of letters" with scenarios {
  expected = """
    IT-ILL   21
    *WOW*    25
     III     6.6

    balloon: 56.856 wide, 37.904 high

    """
  with_tool(() => {
    expect run_command("{usual} --show-widths", input: "IT-ILL *WOW* III")
      == CommandResult { stdout: expected }
  })
}

test "the options and both files decide the size" with scenarios {
  with_tool(() => {
    // At 2:1, a line of 16 by 6 touches an oval of 20 by 10.
    write_file("blocks", "\u{feff}A 1 16\r\n")
    write_file("speech", "\u{feff}*A*\r\n")
    expect run_command("speech -w blocks -l 6 -p 0 -r 2:1").stdout
      .contains("balloon: 20 wide, 10 high (too brief to taper)\n")
    expect run_command("- -w blocks -l 12 -p 1.25 -r 1", input: "*A*").stdout
      .contains("balloon: 22.5 wide, 22.5 high (too brief to taper)\n")
  })
}

test "a mistake in the speech or the widths exits with 1" with scenarios {
  with_tool(() => {
    expect run_command(usual, input: "Hi *é* i\u{1b}")
      == refusal(1, "no width was given for i (regular), é (emphasized), U+001B (regular)")
    expect run_command(usual, input: " \n") == refusal(1, "the speech has no words")
    expect run_command(usual, input: "OH\n*NO") == refusal(
      1,
      `line 2 of the speech: this emphasis is never closed (write \* for an asterisk)`,
    )
    expect run_command("-w hand -l 1000000 -p 0", input: "OH")
      == refusal(1, "the balloon would be more than 1000000 units wide or high")

    write_file("twice", "A 1 2\nA 1 2")
    expect run_command("-w twice -l 9 -p 4", input: "A")
      == refusal(1, "line 2 of the widths: this character is already listed")
    write_file("latin1", [0xe9, ' ', '1'])
    expect run_command("-w latin1 -l 9 -p 4", input: "A")
      == refusal(1, "the widths must be UTF-8 text")
  })
}

test "a file that can't be read exits with 2" with scenarios {
  with_tool(() => {
    expect run_command("{usual} x")
      == refusal(2, `can't read the speech: "x": no such file or folder`)
    expect run_command("-w x -l 9 -p 4")
      == refusal(2, `can't read the widths: "x": no such file or folder`)
  })
}

test "a missing or impossible option exits with 2" with scenarios {
  options = each("-l 9", "-p 4", "-l 0 -p 4", "-l 9 -p -1", "-l 9 -p 1000001", "-l 9 -p 4 -r 3:0")
  with_tool(() => {
    result = run_command("-w hand {options}", input: "OH")
    expect result.exit_code == 2 and result.stdout == ""
  })
}
