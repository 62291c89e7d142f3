// Why a run printed no balloon, and the exit code that says so.
import io
import system

// Bad input has a message for each mistake, since a script's are all reported at once.
pub type Failure = bad_input(List<Text>) | unreadable(Text) | output_lost(Text)

// Prints the messages, and returns the exit code.
pub fn Failure.report(self) -> u8 {
  match self {
    :bad_input(messages) => {
      for message in messages { _ = complain(1, message) }
      1
    }
    :unreadable(message) => complain(2, message)
    :output_lost(message) => complain(3, message)
  }
}

fn complain(exit_code: u8, message: Str) -> u8 {
  io.report(exit_code, "balloon: {system.unquoted_line(message)}")
}
