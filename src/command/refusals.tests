// How the command refuses one speech, or the widths.
import server/scenarios { run_command, write_file }
import ./harness { printed, refusal, unclosed, usual, with_tool }

test "a mistake in the speech or the widths exits with 1" with scenarios {
  with_tool(() => {
    expect run_command(usual, input: "Hi *é* i\u{1b}")
      == refusal(1, ["no width was given for i (regular), é (emphasized), U+001B (regular)"])
    expect run_command(usual, input: " \n") == refusal(1, ["the speech has no words"])
    expect run_command(usual, input: "OH\n*NO") == refusal(1, ["line 2 of the speech: {unclosed}"])
    expect run_command("-w hand -l 1000000 -p 0", input: "OH")
      == refusal(1, ["the balloon would be more than 1000000 units wide or high"])

    write_file("twice", "A 1 2\nA 1 2")
    expect run_command("-w twice -l 9 -p 4", input: "A")
      == refusal(1, ["line 2 of the widths: this character is already listed"])
    write_file("latin1", [0xe9, ' ', '1'])
    expect run_command("-w latin1 -l 9 -p 4", input: "A")
      == refusal(1, ["the widths must be UTF-8 text"])
  })
}

test "a speech may have 500 words, and no more" with scenarios {
  options = "-w narrow -l 10 -p 0 -r 100:1"
  longest = "I ".repeat(499) + "I"
  with_tool(() => {
    write_file("narrow", "space 1\nI 1\n")
    expect run_command(options, input: "{longest}\n")
      == printed(longest, "1413.6 wide, 14.136 high (too brief to taper)")
    expect run_command(options, input: "{longest} I\n")
      == refusal(1, ["the speech has 501 words, and the limit is 500"])
  })
}

test "the limit counts words as they're read" with scenarios {
  options = "-w narrow -l 10 -p 0 -r 100:1"
  longest = "I ".repeat(499) + "I\u{a0}I"
  with_tool(() => {
    write_file("narrow", "space 1\nI 1\nU+00A0 1\n")

    // A no-break space joins two words, and a mark that stands alone isn't one.
    result = run_command(options, input: "{longest} * *\n\n")
    expect result.exit_code == 0 and result.stdout.starts_with("{longest}\n\n")
    expect run_command(options, input: "I\tI\r\nI\u{c}".repeat(400))
      == refusal(1, ["the speech has 1200 words, and the limit is 500"])
  })
}

test "too many words are reported after bad marks, and before missing widths" with scenarios {
  options = "-w narrow -l 10 -p 0 -r 100:1"
  with_tool(() => {
    write_file("narrow", "space 1\nI 1\n")
    expect run_command(options, input: "I ".repeat(501) + "\n*Z")
      == refusal(1, ["line 2 of the speech: {unclosed}"])
    expect run_command(options, input: "I ".repeat(500) + "Z\n")
      == refusal(1, ["the speech has 501 words, and the limit is 500"])
    expect run_command(options, input: "I ".repeat(499) + "Z\n")
      == refusal(1, ["no width was given for Z (regular)"])
  })
}

test "a missing space and a missing face are listed where they first appear" with scenarios {
  with_tool(() => {
    write_file("hand", "H 5.6\nO 5.9 7\n")
    expect run_command(usual, input: "OH *OH* NO\n")
      == refusal(1, ["no width was given for space (regular), H (emphasized), N (regular)"])
  })
}

test "a long list of missing widths isn't cut short" with scenarios {
  ideographs =
    List.filled_by(2000, at => "{Char.of(u32(0x4e00 + at)) else panic("it's a character")}")
  names = ideographs.map(ideograph => "{ideograph} (emphasized)")
  with_tool(() => {
    expect run_command(usual, input: "*{ideographs.join("")}*")
      == refusal(1, ["no width was given for {names.join(", ")}"])
  })
}

test "a row for U+FEFF after the byte-order mark gives no other character a width" with scenarios {
  with_tool(() => {
    write_file("marked", "\u{feff}\u{feff} 1 2\n")
    expect run_command("-w marked -l 9 -p 4", input: "1")
      == refusal(1, ["no width was given for 1 (regular)"])
  })
}

test "a character can't be listed again by its code" with scenarios {
  with_tool(() => {
    write_file("hand", "A 5.6\r\rU+0041 6\r")
    expect run_command(usual, input: "A\n")
      == refusal(1, ["line 3 of the widths: this character is already listed"])
  })
}
