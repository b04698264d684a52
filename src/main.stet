// morpion hunt [OPTIONS]
// morpion show RECORD
import cli
import cores
import io
import system
import ./diagram
import ./game { Game }
import ./hunt { Hunt, Plan, PlayoutLimit, SearchCount }
import ./puzzle { LineLength, Puzzle }
import ./record { Record }
import ./search { Iterations, LevelCount }

const default_time = 10s

// Hunts for long games of Morpion Solitaire.
data Options { command: Command }

type Command =
  | hunt(HuntOptions)       // search for a long game, and draw the best one
  | show(record: cli.File)  // replay a saved record, and draw it

data HuntOptions {
  start: cli.File?,  // a drawing of the starting dots, with o for a dot; a cross if there's none
  line: LineLength = 5,  // the number of dots on a line
  disjoint: Bool,  // don't let lines that run the same way share an endpoint
  time: Duration?,  // stop after this long, as in 90s or 2h; 10s unless --playouts is given
  playouts: PlayoutLimit?,  // stop each search after N random games
  levels: LevelCount = 4,  // how deeply the search is nested
  iterations: Iterations = 100,  // how many times each level runs the one below
  searches: SearchCount?,  // run N independent searches; one for each core by default
  seed: Int?,  // repeat the random choices of an earlier hunt
}

Options is cli.Cli { command as "COMMAND" }
HuntOptions is cli.Cli

// Each case holds the message for the user.
type Failure = bad_record(Text) | cannot_run(Text)

fn read_puzzle(options: HuntOptions) -> Puzzle {
  file = options.start else {
    return Puzzle(puzzle.greek_cross(options.line), options.line, not options.disjoint) catch _ {
      fail Failure.cannot_run(
        "the cross for lines of {options.line} is too large, so give a --start"
      )
    }
  }

  drawing = io.read_text(file.path()) catch e { fail Failure.cannot_run("{e}") }
  Puzzle(puzzle.parse_dots(drawing), options.line, not options.disjoint) catch e {
    fail Failure.cannot_run("{file.path().display()}: {e}")
  }
}

fn plan_hunt(options: HuntOptions) -> Plan {
  Plan {
    levels: options.levels,
    iterations: options.iterations,
    searches: options.searches else cores.count(),
    seed: options.seed else Random.below(1_000_000_000),
    max_playouts: options.playouts,
  }
}

fn run_hunt(options: HuntOptions) {
  plan = plan_hunt(options)
  time_limit = options.time else if options.playouts is none { default_time } else { forever }
  var hunt = Hunt(read_puzzle(options), plan), best_length: Size? = none
  io.print_error("hunting with --seed {plan.seed} --searches {plan.searches}")

  started = Clock.monotonic()
  loop {
    hunt.run_round()
    elapsed = Clock.monotonic() - started
    if hunt.best_length() != best_length {
      best_length = hunt.best_length()
      report_progress(elapsed, "found a game of {hunt.best_length().with_noun("move", "moves")}")
    }

    if hunt.is_finished() or elapsed >= time_limit {
      report_progress(elapsed, "stopped after {hunt.playout_count().with_commas()} playouts")
      break
    }
  }

  print_game(hunt.best_game())
}

fn report_progress(elapsed: Duration, message: Str) {
  io.print_error("{elapsed.float_seconds().to_fixed(1).pad_start(7)}s  {message}")
}

fn show(path: Path) {
  contents = io.read(path) catch e { fail Failure.cannot_run("{e}") }
  played = (Record.decode(contents).replay()) catch e {
    fail Failure.bad_record("{path.display()}: {e}")
  }

  print_game(played)
}

fn print_game(played: Game) {
  Console.print(diagram.draw(played))
  touching = if played.puzzle.lines_may_touch { "touching" } else { "disjoint" }
  moves = played.length().with_noun("move", "moves")
  Console.print("{moves}, with {touching} lines of {played.puzzle.line_length} dots")

  left = played.legal_moves().size
  if left > 0 {
    Console.print("The game could go on: it has {left.with_noun("move", "moves")} open.")
  }
}

fn run(command: Command) {
  match command {
    :hunt(options) => run_hunt(options)
    :show(file) => show(file.path())
  }
}

fn main() -> u8 {
  options = cli.read<Options>("morpion") catch e { return cli.report(e) }
  run(options.command) catch failure {
    return match failure {
      :bad_record(message) => io.report(1, "morpion: {system.unquoted_line(message)}")
      :cannot_run(message) => io.report(2, "morpion: {system.unquoted_line(message)}")
    }
  }

  0
}
