// morpion hunt [OPTIONS]
// morpion show RECORD
// morpion moves RECORD
import cli
import cores
import io
import sockets { SignalQueue }
import system
import tasks
import unix { SignalKind }
import ./diagram
import ./game { Game, Move }
import ./hunt { Hunt, Plan, PlayoutLimit, SearchCount }
import ./listing
import ./opening { Opening }
import ./puzzle { LineLength, Puzzle }
import ./record { Record }
import ./search { Iterations, LevelCount }
import ./try_file

const default_time = 10s

// SIGHUP comes when the terminal is closed. Under nohup, it stays ignored.
const stop_signals: List<SignalKind> = [:int, :term, :hup]

// After a signal, a save gives up in 5 s, so these leave time to write a try and then to draw.
const time_for_try = 4s
const time_to_stop = 10s

// Nothing can write a file without first looking at what's in it.
claim never uses files except [files.read, record.offer, try_file.check, try_file.save]

// Hunts for long games of Morpion Solitaire.
data Options { command: Command }

type Command =
  | hunt(HuntOptions)        // search for a long game, and draw the best one
  | show(record: cli.File)   // replay a saved record, and draw it
  | moves(record: cli.File)  // replay a saved record, and list its moves

data HuntOptions {
  start: cli.File?,  // a drawing of the starting dots, with o for a dot; a cross if there's none
  line: LineLength = 5,  // the number of dots on a line
  disjoint: Bool,  // don't let lines that run the same way share an endpoint
  opening: cli.File?,  // hunt on from this game: a record, or a list as `moves` prints it
  keep: Size?,  // keep only the first N moves of that game; all of them by default
  record: cli.File?,  // keep the longest game in this file, from one hunt to the next
  found: cli.File?,  // list this hunt's own longest game in this file, even if it beats nothing
  time: Duration?,  // stop after this long, as in 90s or 2h; 10s unless --playouts is given
  playouts: PlayoutLimit?,  // stop each search after N random games
  levels: LevelCount = 4,  // how deeply the search is nested
  iterations: Iterations = 100,  // how many times each level runs the one below
  searches: SearchCount?,  // run N independent searches; one for each core by default
  seed: Int?,  // repeat the random choices of an earlier hunt
} where keep is none or opening is not none, "--keep needs an --opening"

Options is cli.Cli { command as "COMMAND" }
HuntOptions is cli.Cli

// Each case holds the message for the user.
type Failure = bad_game(Text) | cannot_run(Text)

fn read_puzzle(options: HuntOptions) -> Puzzle {
  file = options.start else {
    return Puzzle(puzzle.greek_cross(options.line), options.line, not options.disjoint) catch _ {
      fail Failure.cannot_run(
        "the cross for lines of {options.line} is too large, so give a --start"
      )
    }
  }

  drawing = io.read_text(file.path()) catch e { fail Failure.cannot_run("{e}") }
  Puzzle(puzzle.parse_dots(drawing), options.line, not options.disjoint) catch e {
    fail Failure.cannot_run("{file.path().display()}: {e}")
  }
}

// Returns the whole game that the hunt is given, which has no moves unless there's an --opening.
fn read_given_game(options: HuntOptions) -> Game {
  chosen = read_puzzle(options)
  path = options.opening?.path() else return Game(chosen)
  contents = io.read(path) catch e { fail Failure.cannot_run("{e}") }
  parse_game(chosen, contents) catch e { fail Failure.bad_game("{path.display()}: {e}") }
}

fn parse_game(chosen: Puzzle, contents: [u8]) -> Game {
  claim if succeeds { identical(result.puzzle, chosen) }

  // What `moves` prints reads back as the same game.
  claim every moves: List<Move> {
    if listing.is_list_of(contents, chosen, moves) { succeeds and result.moves == moves }
  }

  prove every moves: List<Move> {
    if listing.is_list_of(contents, chosen, moves) { contents.size == 0 or contents[0] == '1' }
  } by {
    listing.list_begins_with_one(moves, chosen.line_length)
  }

  if record.looks_like_record(contents) {
    Record.decode(contents).replay_for(chosen)
  } else {
    listing.read(chosen, record.without_mark(contents))
  }
}

fn keep_moves(given: Game, keep: Size?) -> Opening {
  count = keep else given.length()
  if count > given.length() {
    fail Failure.cannot_run("--keep is {count}, but the game has {count_moves(given.length())}")
  }

  Opening.of(given, count) catch e { fail Failure.cannot_run("{e}") }
}

fn plan_hunt(options: HuntOptions) -> Plan {
  Plan {
    levels: options.levels,
    iterations: options.iterations,
    searches: options.searches else cores.count(),
    seed: options.seed else Random.below(1_000_000_000),
    max_playouts: options.playouts,
  }
}

// A signal ends the hunt early, just as its time limit would. Returns the exit code.
fn run_hunt(given: Game, start: Opening, options: HuntOptions, signals: SignalQueue) -> u8 {
  // The given game is never lost to a shorter one, and a hunt that succeeds has offered it.
  claim before print_game(drawn) { drawn.length() >= given.length() }
  claim before keep_record(_, offered) { offered.length() >= given.length() }
  claim if succeeds {
    keep_record(options.record, _) returned _ and print_game called
  }

  // A try is only written once the record has been accepted, and it begins with the kept moves.
  claim before try_file.save(_, tried) {
    keep_record returned _ and start.kept.moves.is_prefix_of(tried.moves)
  }

  // It's no shorter than any game that the search has reported, and exit code 0 means it's written.
  claim before try_file.save(_, tried) {
    every Hunt.best_length(_) returned length { length <= tried.length() }
  }

  claim if succeeds and result == 0 and options.found is not none { try_file.save returned _ }

  check_try_file(options)

  // Even if the game is empty, this finds out whether the record can be used, before time is spent.
  var best = keep_record(options.record, given)

  // A link to the record can only be recognized once that exists.
  if options.record is not none { check_try_file(options) }

  if options.opening is not none and start.board.moves.is_empty() {
    io.print_error("the kept moves leave no move on the paper, so there's nothing to search")
    return end_hunt(best, start.kept, options.found)
  }

  if best.length() > 0 {
    io.print_error("the record to beat is {count_moves(best.length())}")
  }

  plan = plan_hunt(options)
  time_limit = options.time else if options.playouts is none { default_time } else { forever }
  io.print_error("hunting with --seed {plan.seed} --searches {plan.searches}")

  var hunt = Hunt(start, plan), found = copy start.kept
  started = Clock.monotonic()
  loop {
    // Only a longer game ever takes the place of the best one.
    invariant best.length() >= given.length()

    hunt.run_awhile(cores.count())
    elapsed = Clock.monotonic() - started
    is_signaled = signals.next(wait: 0s) is not none or tasks.is_canceled()
    is_over = hunt.is_finished() or elapsed >= time_limit or is_signaled
    if is_over { hunt.stop() }

    if hunt.best_length() > found.length() {
      found = hunt.best_game()
      report_progress(elapsed, "found a game of {count_moves(found.length())}")
    }

    is_better = found.length() > best.length()
    if is_better { best = found }

    // The file may have changed since the last save, so a hunt always ends with one.
    if is_better or is_over {
      best = keep_record(options.record, best) catch failure {
        hunt.stop()
        if hunt.best_length() > found.length() { found = hunt.best_game() }

        // The game couldn't be saved, so these may be its only copies.
        _ = end_hunt(best, found, options.found)
        fail failure
      }
    }

    if is_over {
      report_progress(elapsed, "stopped after {hunt.playout_count().with_noun("playout")}")
      break
    }
  }

  end_hunt(best, found, options.found)
}

// The try is written first, since a print can get stuck. If that goes wrong, this returns an exit
// code and doesn't fail, since a hunt that fails after a signal dies by that signal.
fn end_hunt(best: Game, found: Game, file: cli.File?) -> u8 {
  keep_try(file, found) catch failure {
    print_game(best)
    return report(failure)
  }

  print_game(best)
  0
}

fn check_try_file(options: HuntOptions) {
  path = options.found?.path() else return
  with_try_file(path, () => {
    refuse_same_file(path, options.record, "--record")
    refuse_same_file(path, options.start, "--start")
    try_file.check(path)
  })
}

// Neither file has to exist yet.
fn refuse_same_file(path: Path, file: cli.File?, option: Str) {
  other = file?.path() else return

  // A file that's there may have no path to compare, as with a pipe from `<(…)`.
  is_same = if io.exists(other) {
    io.is_same_file(path, other)
  } else {
    io.is_within(path, other) and io.is_within(other, path)
  }

  if is_same {
    fail Failure.cannot_run("{path.display()}: --found and {option} can't be the same file")
  }
}

fn keep_try(file: cli.File?, found: Game) {
  path = file?.path() else return
  with_try_file(path, () => try_file.save(path, found))
}

fn with_try_file(path: Path, work: concurrent fn() fails Failure | try_file.Refusal | io.Error) {
  // After a signal, a stuck record may have used up all the time that cleanups share.
  (if tasks.is_canceled() {
    tasks.uncanceled(time_for_try, () => cores.without_blocking(work))
  } else {
    as_cleanup(() => cores.without_blocking(work))
  }) catch e {
    fail Failure.cannot_run(match e {
      Failure(failure) => fail failure
      try_file.Refusal(refusal) =>
        "{path.display()}: {refusal.message}, so --found can't replace it"
      io.Error(problem) => "{problem}"
      cores.Interrupted(_) => "{path.display()}: gave up waiting to save it"
    })
  }
}

// Returns the longer of this game and the saved one, if there's a record file.
fn keep_record(file: cli.File?, found: Game) -> Game {
  claim if succeeds { result.length() >= found.length() }

  path = file?.path() else return found

  // A save goes on after a signal, but gives up if a lock or the disk holds it up for too long.
  as_cleanup(() => cores.without_blocking(() => record.offer(path, found))) catch e {
    match e {
      record.RecordError(problem) => fail Failure.bad_game("{path.display()}: {problem}")
      io.Error(problem) => fail Failure.cannot_run("{problem}")
      cores.Interrupted(_) =>
        fail Failure.cannot_run("{path.display()}: gave up waiting to save it")
    }
  }
}

fn count_moves(count: Int) -> Text { count.with_noun("move", "moves") }

fn report_progress(elapsed: Duration, message: Str) {
  io.print_error("{elapsed.float_seconds().to_fixed(1).pad_start(7)}s  {message}")
}

fn read_record(path: Path) -> Game {
  contents = io.read(path) catch e { fail Failure.cannot_run("{e}") }
  (Record.decode(contents).replay()) catch e { fail Failure.bad_game("{path.display()}: {e}") }
}

fn print_moves(played: Game) {
  claim io.printed() == listing.list_text(played.moves, played.puzzle.line_length)

  for index, line in listing.write(played) {
    invariant io.printed() == listing.list_text(played.moves[..index], played.puzzle.line_length)

    Console.print(line)
  }
}

fn print_game(played: Game) {
  Console.print(diagram.draw(played))
  touching = if played.puzzle.lines_may_touch { "touching" } else { "disjoint" }
  moves = count_moves(played.length())
  Console.print("{moves}, with {touching} lines of {played.puzzle.line_length} dots")

  left = played.legal_moves().size
  if left > 0 {
    Console.print("The game could go on: it has {count_moves(left)} open.")
  }
}

// `until_signal` ends work that's stuck in a wait or a print. The queue is for a script's `&`,
// which starts a program with SIGINT ignored, so that `until_signal` wouldn't hear it.
fn with_stop_signals<E>(work: fn(SignalQueue) -> u8 fails E) -> u8 {
  (exit_code, _) = sockets.until_signal(
    stop_signals,
    time_to_stop,
    () => sockets.receive_signals(stop_signals, work),
  )

  exit_code
}

fn run(command: Command) -> u8 {
  match command {
    :hunt(options) => {
      given = read_given_game(options)
      start = keep_moves(given, options.keep)
      return with_stop_signals(signals => run_hunt(given, start, options, signals))
    }
    :show(file) => print_game(read_record(file.path()))
    :moves(file) => print_moves(read_record(file.path()))
  }

  0
}

// Returns the exit code.
fn report(failure: Failure) -> u8 {
  match failure {
    :bad_game(message) => io.report(1, "morpion: {system.unquoted_line(message)}")
    :cannot_run(message) => io.report(2, "morpion: {system.unquoted_line(message)}")
  }
}

fn main() -> u8 {
  options = cli.read<Options>("morpion") catch e { return cli.report(e) }
  run(options.command) catch failure { report(failure) }
}
