// morpion hunt [OPTIONS]
// morpion show RECORD
// morpion moves RECORD
import cli
import io
import ./failure { Failure }
import ./game { Game }
import ./opening { Opening, parse_game }
import ./options { HuntOptions }
import ./output { count_moves, print_game, print_moves }
import ./puzzle { Puzzle }
import ./record { Record }
import ./session { run_hunt }
import ./signals { with_stop_signals }
import ./try_file

// Nothing can write a file without first looking at what's in it.
claim never uses files except [files.read, record.offer, try_file.check, try_file.save]

// Hunts for long games of Morpion Solitaire.
data Options { command: Command }

type Command =
  | hunt(HuntOptions)        // search for a long game, and draw the best one
  | show(record: cli.File)   // replay a saved record, and draw it
  | moves(record: cli.File)  // replay a saved record, and list its moves

Options is cli.Cli { command as "COMMAND" }

fn read_puzzle(options: HuntOptions) -> Puzzle {
  file = options.start else {
    return Puzzle(puzzle.greek_cross(options.line), options.line, not options.disjoint) catch _ {
      fail Failure.cannot_run(
        "the cross for lines of {options.line} is too large, so give a --start"
      )
    }
  }

  drawing = io.read_text(file.path()) catch e { fail Failure.cannot_run("{e}") }
  Puzzle(puzzle.parse_dots(drawing), options.line, not options.disjoint) catch e {
    fail Failure.cannot_run("{file.path().display()}: {e}")
  }
}

// Returns the whole game that the hunt is given, which has no moves unless there's an --opening.
fn read_given_game(options: HuntOptions) -> Game {
  chosen = read_puzzle(options)
  path = options.opening?.path() else return Game(chosen)
  contents = io.read(path) catch e { fail Failure.cannot_run("{e}") }
  parse_game(chosen, contents) catch e { fail Failure.bad_game("{path.display()}: {e}") }
}

fn keep_moves(given: Game, keep: Size?) -> Opening {
  count = keep else given.length()
  if count > given.length() {
    fail Failure.cannot_run("--keep is {count}, but the game has {count_moves(given.length())}")
  }

  Opening.of(given, count) catch e { fail Failure.cannot_run("{e}") }
}

fn read_record(path: Path) -> Game {
  contents = io.read(path) catch e { fail Failure.cannot_run("{e}") }
  (Record.decode(contents).replay()) catch e { fail Failure.bad_game("{path.display()}: {e}") }
}

fn run(command: Command) -> u8 {
  match command {
    :hunt(options) => {
      given = read_given_game(options)
      opening = keep_moves(given, options.keep)
      return with_stop_signals(signals => run_hunt(given, opening, options, signals))
    }
    :show(file) => print_game(read_record(file.path()))
    :moves(file) => print_moves(read_record(file.path()))
  }

  0
}

fn main() -> u8 {
  options = cli.read<Options>("morpion") catch e { return cli.report(e) }
  run(options.command) catch failure { failure.report() }
}
