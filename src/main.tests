// How the command takes its options and files. Its other tests are in src/command/, by subject.
import server/scenarios { run_command, write_file }
import ./command/harness { printed, refusal, usual, with_tool }
import ./lengths { max_units }

test "the options and both files decide the size" with scenarios {
  with_tool(() => {
    // At 2:1, a line of 16 by 6 touches an oval of 20 by 10.
    write_file("blocks", "\u{feff}A 1 16\r\n")
    write_file("speech", "\u{feff}*A*\r\n")
    expect run_command("speech -w blocks -l 6 -p 0 -r 2:1").stdout
      .contains("balloon: 20 wide, 10 high (too brief to taper)\n")
    expect run_command("- -w blocks -l 12 -p 1.25 -r 1", input: "*A*").stdout
      .contains("balloon: 22.5 wide, 22.5 high (too brief to taper)\n")
  })
}

test "a file that can't be read exits with 2" with scenarios {
  with_tool(() => {
    expect run_command("{usual} x")
      == refusal(2, [`can't read the speech: "x": no such file or folder`])
    expect run_command("-w x -l 9 -p 4")
      == refusal(2, [`can't read the widths: "x": no such file or folder`])
  })
}

test "a missing or impossible option exits with 2" with scenarios {
  options = each("-l 9", "-p 4", "-l 0 -p 4", "-l 9 -p -1", "-l 9 -p 1000001", "-l 9 -p 4 -r 3:0")
  with_tool(() => {
    result = run_command("-w hand {options}", input: "OH")
    expect result.exit_code == 2 and result.stdout == ""
  })
}

test "a ratio with a fourth decimal place is told the limit" with scenarios {
  with_tool(() => {
    expect run_command("{usual} -r 1.3333", input: "OH") == refusal(2, [
      "--ratio has to be two numbers such as 3:2, or one such as 1.5, each from 0.001 to 1000000"
        + " with at most 3 decimal places (see --help)",
    ])
  })
}

test "wherever a number is refused, the message names the limit that it broke" with scenarios {
  (number, limit) = each(("1.0001", "decimal places"), ("1000000.001", "1000000"))
  options = each(
    "-w hand -l {number} -p 4",
    "-w hand -l 9 -p {number}",
    "{usual} -r {number}",
    "{usual} -r {number}:2",
    "{usual} -r 3:{number}",
    "-w regular -l 9 -p 4",
    "-w emphasized -l 9 -p 4",
    "--script {usual} ratio",
    "--script {usual} room",
  )
  with_tool(() => {
    write_file("regular", "A {number} 1")
    write_file("emphasized", "A 1 {number}")
    write_file("ratio", "A [{number}]: A")
    write_file("room", "A [max 9x{number}]: A")
    result = run_command(options, input: "A")
    expect result.exit_code != 0 and result.stdout == ""
    expect result.stderr.contains(limit)
  })
}

test "the limit that's written out for a length option is max_units" with scenarios {
  with_tool(() => {
    expect run_command("-w hand -l {max_units}.001 -p 4")
      == refusal(2, ["--line-height: must be above 0 and at most {max_units} (see --help)"])
    expect run_command("-w hand -l 9 -p {max_units}.001")
      == refusal(2, ["--padding: must be from 0 to {max_units} (see --help)"])
  })
}

test "a script has to be readable, be UTF-8 and have a speech" with scenarios {
  with_tool(() => {
    expect run_command("--script {usual} x")
      == refusal(2, [`can't read the script: "x": no such file or folder`])
    write_file("latin1", [0xe9, ':', 'A'])
    expect run_command("--script {usual} latin1") == refusal(1, ["the script must be UTF-8 text"])
    expect run_command("--script {usual}", input: "# PAGE 1\n")
      == refusal(1, ["the script has no speeches"])
  })
}

test "a step is above 0 and at most 1000000, with up to three decimal places" with scenarios {
  with_tool(() => {
    expect run_command("{usual} --step {each("0", "-1", "1000000.001")}", input: "NO!\n")
      == refusal(2, ["--step: must be above 0 and at most 1000000 (see --help)"])
    expect run_command("{usual} --step {each("0.0625", "half")}", input: "NO!\n")
      == refusal(2, ["--step has to be a number with at most 3 decimal places (see --help)"])
    expect run_command("{usual} --step 0.001", input: "NO!\n") == run_command(usual, input: "NO!\n")
    expect run_command("{usual} --step 1000000", input: "NO!\n")
      == printed("NO!", "1000000 wide, 1000000 high (too brief to taper)")
    expect run_command("--help").stdout.contains("--step LENGTH")
  })
}
