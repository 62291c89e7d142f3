// What the tests of the whole command share. They run the real main on a simulated machine, and
// each file in this folder has one subject.
import server/scenarios { CommandResult, run_command, write_file }
import ../main

pub const sample_widths: Str = embed "../../examples/widths.txt"
pub const usual = "--widths hand --line-height 9 --padding 4"

// The message for an asterisk that has no partner, which is the handiest mistake to make in a test.
pub const unclosed = `this emphasis is never closed (write \* for an asterisk)`

// The machine starts with the sample widths in the file `hand`.
pub fn with_tool(scene: fn()) {
  scenarios.run(main.main, autostart: false, files: [("hand", sample_widths)], scene)
}

// Runs a script with widths for / and # too, so that no missing width hides a misread line.
pub fn run_script(text: Str) -> CommandResult {
  write_file("hand", sample_widths + "/ 3 3.6\n# 5.5 6.6\n")
  run_command("--script {usual}", input: text)
}

// What's printed for one speech. In a script, its label is the first of the lines.
pub fn block(lines: Str, size: Str) -> Text { "{lines}\n\nballoon: {size}\n" }

pub fn printed(lines: Str, size: Str) -> CommandResult {
  CommandResult { stdout: block(lines, size) }
}

pub fn refusal(exit_code: u8, messages: [Text]) -> CommandResult {
  CommandResult { exit_code, stderr: messages.map(message => "balloon: {message}\n").join("") }
}
