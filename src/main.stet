// morpion show RECORD
import cli
import io
import system
import ./diagram
import ./game { Game }
import ./record { Record }

// Hunts for long games of Morpion Solitaire.
data Options { command: Command }

type Command =
  | show(record: cli.File)  // replay a saved record, and draw it

Options is cli.Cli { command as "COMMAND" }

// Each case holds the message for the user.
type Failure = bad_record(Text) | cannot_run(Text)

fn show(path: Path) {
  contents = io.read(path) catch e { fail Failure.cannot_run("{e}") }
  played = (Record.decode(contents).replay()) catch e {
    fail Failure.bad_record("{path.display()}: {e}")
  }

  print_game(played)
}

fn print_game(played: Game) {
  Console.print(diagram.draw(played))
  touching = if played.puzzle.lines_may_touch { "touching" } else { "disjoint" }
  moves = played.length().with_noun("move", "moves")
  Console.print("{moves}, with {touching} lines of {played.puzzle.line_length} dots")

  left = played.legal_moves().size
  if left > 0 {
    Console.print("The game could go on: it has {left.with_noun("move", "moves")} open.")
  }
}

fn run(command: Command) {
  match command {
    :show(file) => show(file.path())
  }
}

fn main() -> u8 {
  options = cli.read<Options>("morpion") catch e { return cli.report(e) }
  run(options.command) catch failure {
    return match failure {
      :bad_record(message) => io.report(1, "morpion: {system.unquoted_line(message)}")
      :cannot_run(message) => io.report(2, "morpion: {system.unquoted_line(message)}")
    }
  }

  0
}
