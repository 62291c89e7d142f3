// What README.md says to watch out for. The comma in brackets is in script_lines.tests.
import server/scenarios { run_command, write_file }
import ./harness { printed, run_script, usual, with_tool }

test "censored words are read as emphasis, unless their asterisks are escaped" with scenarios {
  with_tool(() => {
    expect run_command(usual, input: "SH*T! F*CK!")
      == printed("SH*T!*\n*F*CK!", "43.989 wide, 29.326 high (too brief to taper)")
    expect run_command(usual, input: `SH\*T! F\*CK!`)
      == printed("SH\\*T!\nF\\*CK!", "45.015 wide, 30.01 high (too brief to taper)")
  })
}

test "a blank cell in the widths shifts the columns" with scenarios {
  with_tool(() => {
    write_file("hand", "A\t\t6.7\n \t3\t4\n")
    expect run_command("{usual} --show-widths", input: "A3").stdout.starts_with("A3   10.7\n")
  })
}

test "a byte-order mark in the middle of a script hides a heading or a comment" with scenarios {
  label = "\u{feff}" + each("# PAGE 2", "// NOTE")
  with_tool(() => {
    expect run_script("A: HI\n{label}: ROOF\n").stdout.contains("{label}:\nROOF\n\nballoon: ")
    expect run_script("A: HI\n{label}\n").stderr.contains("line 2 of the script: expected a colon")
  })
}
