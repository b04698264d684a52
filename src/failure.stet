// How a command goes wrong.
import io
import system

// Each case holds the message for the user.
pub type Failure = bad_game(Text) | cannot_run(Text)

// Prints the message, and returns the exit code.
pub fn Failure.report(self) -> u8 {
  match self {
    :bad_game(message) => io.report(1, "morpion: {system.unquoted_line(message)}")
    :cannot_run(message) => io.report(2, "morpion: {system.unquoted_line(message)}")
  }
}
