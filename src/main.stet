// morpion hunt [OPTIONS]
// morpion show RECORD
// morpion moves RECORD
import cli
import cores
import io
import sockets { SignalQueue }
import tasks
import unix { SignalKind }
import ./failure { Failure }
import ./game { Game }
import ./hunt { Hunt }
import ./opening { Opening, parse_game }
import ./options { HuntOptions }
import ./output { count_moves, print_game, print_moves, report_progress }
import ./puzzle { Puzzle }
import ./record { Record }
import ./saving { check_try_file, keep_record, keep_try, time_to_stop }
import ./try_file

// SIGHUP comes when the terminal is closed. Under nohup, it stays ignored.
const stop_signals: List<SignalKind> = [:int, :term, :hup]

// Nothing can write a file without first looking at what's in it.
claim never uses files except [files.read, record.offer, try_file.check, try_file.save]

// Hunts for long games of Morpion Solitaire.
data Options { command: Command }

type Command =
  | hunt(HuntOptions)        // search for a long game, and draw the best one
  | show(record: cli.File)   // replay a saved record, and draw it
  | moves(record: cli.File)  // replay a saved record, and list its moves

Options is cli.Cli { command as "COMMAND" }

fn read_puzzle(options: HuntOptions) -> Puzzle {
  file = options.start else {
    return Puzzle(puzzle.greek_cross(options.line), options.line, not options.disjoint) catch _ {
      fail Failure.cannot_run(
        "the cross for lines of {options.line} is too large, so give a --start"
      )
    }
  }

  drawing = io.read_text(file.path()) catch e { fail Failure.cannot_run("{e}") }
  Puzzle(puzzle.parse_dots(drawing), options.line, not options.disjoint) catch e {
    fail Failure.cannot_run("{file.path().display()}: {e}")
  }
}

// Returns the whole game that the hunt is given, which has no moves unless there's an --opening.
fn read_given_game(options: HuntOptions) -> Game {
  chosen = read_puzzle(options)
  path = options.opening?.path() else return Game(chosen)
  contents = io.read(path) catch e { fail Failure.cannot_run("{e}") }
  parse_game(chosen, contents) catch e { fail Failure.bad_game("{path.display()}: {e}") }
}

fn keep_moves(given: Game, keep: Size?) -> Opening {
  count = keep else given.length()
  if count > given.length() {
    fail Failure.cannot_run("--keep is {count}, but the game has {count_moves(given.length())}")
  }

  Opening.of(given, count) catch e { fail Failure.cannot_run("{e}") }
}

// A signal ends the hunt early, just as its time limit would. Returns the exit code.
fn run_hunt(given: Game, start: Opening, options: HuntOptions, signals: SignalQueue) -> u8 {
  // The given game is never lost to a shorter one, and a hunt that succeeds has offered it.
  claim before print_game(drawn) { drawn.length() >= given.length() }
  claim before keep_record(_, offered) { offered.length() >= given.length() }
  claim if succeeds {
    keep_record(options.record, _) returned _ and print_game called
  }

  // A try is only written once the record has been accepted, and it begins with the kept moves.
  claim before try_file.save(_, tried) {
    keep_record returned _ and start.kept.moves.is_prefix_of(tried.moves)
  }

  // It's no shorter than any game that the search has reported, and exit code 0 means it's written.
  claim before try_file.save(_, tried) {
    every Hunt.best_length(_) returned length { length <= tried.length() }
  }

  claim if succeeds and result == 0 and options.found is not none { try_file.save returned _ }

  check_try_file(options)

  // Even if the game is empty, this finds out whether the record can be used, before time is spent.
  var best = keep_record(options.record, given)

  // A link to the record can only be recognized once that exists.
  if options.record is not none { check_try_file(options) }

  if options.opening is not none and start.board.moves.is_empty() {
    io.print_error("the kept moves leave no move on the paper, so there's nothing to search")
    return end_hunt(best, start.kept, options.found)
  }

  if best.length() > 0 {
    io.print_error("the record to beat is {count_moves(best.length())}")
  }

  plan = options.plan()
  io.print_error("hunting with --seed {plan.seed} --searches {plan.searches}")

  var hunt = Hunt(start, plan), found = copy start.kept
  started = Clock.monotonic()
  loop {
    // Only a longer game ever takes the place of the best one.
    invariant best.length() >= given.length()

    hunt.run_awhile(cores.count())
    elapsed = Clock.monotonic() - started
    is_signaled = signals.next(wait: 0s) is not none or tasks.is_canceled()
    is_over = hunt.is_finished() or elapsed >= options.time_limit() or is_signaled
    if is_over { hunt.stop() }

    if hunt.best_length() > found.length() {
      found = hunt.best_game()
      report_progress(elapsed, "found a game of {count_moves(found.length())}")
    }

    is_better = found.length() > best.length()
    if is_better { best = found }

    // The file may have changed since the last save, so a hunt always ends with one.
    if is_better or is_over {
      best = keep_record(options.record, best) catch failure {
        hunt.stop()
        if hunt.best_length() > found.length() { found = hunt.best_game() }

        // The game couldn't be saved, so these may be its only copies.
        _ = end_hunt(best, found, options.found)
        fail failure
      }
    }

    if is_over {
      report_progress(elapsed, "stopped after {hunt.playout_count().with_noun("playout")}")
      break
    }
  }

  end_hunt(best, found, options.found)
}

// The try is written first, since a print can get stuck. If that goes wrong, this returns an exit
// code and doesn't fail, since a hunt that fails after a signal dies by that signal.
fn end_hunt(best: Game, found: Game, file: cli.File?) -> u8 {
  keep_try(file, found) catch failure {
    print_game(best)
    return failure.report()
  }

  print_game(best)
  0
}

fn read_record(path: Path) -> Game {
  contents = io.read(path) catch e { fail Failure.cannot_run("{e}") }
  (Record.decode(contents).replay()) catch e { fail Failure.bad_game("{path.display()}: {e}") }
}

// `until_signal` ends work that's stuck in a wait or a print. The queue is for a script's `&`,
// which starts a program with SIGINT ignored, so that `until_signal` wouldn't hear it.
fn with_stop_signals<E>(work: fn(SignalQueue) -> u8 fails E) -> u8 {
  (exit_code, _) = sockets.until_signal(
    stop_signals,
    time_to_stop,
    () => sockets.receive_signals(stop_signals, work),
  )

  exit_code
}

fn run(command: Command) -> u8 {
  match command {
    :hunt(options) => {
      given = read_given_game(options)
      start = keep_moves(given, options.keep)
      return with_stop_signals(signals => run_hunt(given, start, options, signals))
    }
    :show(file) => print_game(read_record(file.path()))
    :moves(file) => print_moves(read_record(file.path()))
  }

  0
}

fn main() -> u8 {
  options = cli.read<Options>("morpion") catch e { return cli.report(e) }
  run(options.command) catch failure { failure.report() }
}
