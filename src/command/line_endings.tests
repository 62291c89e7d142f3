// LF, CRLF and a CR alone mean the same in every input.
import random
import server/scenarios { CommandResult, run_command, write_file }
import ../helpers { with_mixed_endings }
import ./harness { block, refusal, run_script, unclosed, usual, with_tool }

test "a script's line may end in a carriage return alone" with scenarios {
  page = "# PAGE 1\rMARA: GET\r  DOWN!\n// NOTE\rJOE: NO!\r\nMARA: NOW!\r"
  no = block("JOE:\nNO!", "29.796 wide, 19.864 high (too brief to taper)")
  blocks = [
    "# PAGE 1\n",
    block("MARA:\n GET\nDOWN!", "48.531 wide, 32.354 high (too brief to taper)"),
    no,
    block("MARA:\nNOW!", "34.955 wide, 23.303 high (too brief to taper)"),
  ]
  with_tool(() => {
    expect run_script(each("MARA: HI\rJOE: NO!\r", "MARA: HI\n// NOTE\rJOE: NO!\n"))
      == CommandResult {
        stdout: block("MARA:\nHI", "26.799 wide, 17.866 high (too brief to taper)") + "\n{no}",
      }

    expect run_script(page) == CommandResult { stdout: blocks.join("\n") }
  })
}

test "messages count LF, CRLF and a CR alone as one line each, in every input" with scenarios {
  ends = "\r\r\n\n\r"
  with_tool(() => {
    expect run_script("A: OH{ends} *NO") == refusal(1, ["line 5 of the script: {unclosed}"])
    expect run_command(usual, input: "OH{ends}*NO")
      == refusal(1, ["line 5 of the speech: {unclosed}"])
    write_file("hand", "A 1 2{ends}A 1 2")
    expect run_command(usual, input: "A")
      == refusal(1, ["line 5 of the widths: this character is already listed"])
  })
}

test "how the lines end changes no answer and no message" (seed: u64) with scenarios {
  var rng = random.new(seed)
  inputs: List<(Text, List<Text>)> = [
    ("--script {usual} drawn", ["A: OH", "B [2]:NO", " OH", " *NO", "# 1", "//", "//:", "OH", ""]),
    ("{usual} drawn", ["OH", "OH NO ", "*NO", "NO*", `NO\`, "é", ""]),
    ("-w drawn -l 9 -p 4", ["A 1", "A 1 2", "B 3 4 ", "C", "5 6", " // A", ""]),
  ]
  with_tool(
    () => for (options, choices) in inputs {
      lines = List.filled_by(rng.below(6), _ => choices[rng.below(choices.size)])
      write_file("drawn", lines.join("\n"))
      expected = run_command(options, input: "A")
      for text in [lines.join("\r\n"), lines.join("\r"), with_mixed_endings(lines, edit rng)] {
        write_file("drawn", text)
        expect run_command(options, input: "A") == expected
      }
    }
  )
}
