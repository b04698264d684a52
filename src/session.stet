// One run of `morpion hunt`, which prepares its files, searches, and then hands over its games.
import cli
import cores
import io
import sockets { SignalQueue }
import ./failure { Failure }
import ./game { Game }
import ./hunt { Hunt, Plan }
import ./opening { Opening }
import ./options { HuntOptions }
import ./output { count_moves, print_game, report_progress }
import ./saving { check_try_file, keep_record, keep_try }
import ./signals { is_signaled }
import ./try_file

type Games {
  best: Game,  // The longest that the hunt knows of, which it saves and draws.
  own: Game,   // The longest that its own search played, which is its try.
}

// Returns the exit code.
pub fn run_hunt(given: Game, opening: Opening, options: HuntOptions, signals: SignalQueue) -> u8 {
  // The given game is never lost to a shorter one, and a hunt that succeeds has offered it.
  claim before print_game(drawn) { drawn.length() >= given.length() }
  claim before keep_record(_, offered) { offered.length() >= given.length() }
  claim if succeeds {
    keep_record(options.record, _) returned _ and print_game called
  }

  // A try is only written once the record has been accepted, and it begins with the kept moves.
  claim before try_file.save(_, tried) {
    keep_record returned _ and opening.kept.moves.is_prefix_of(tried.moves)
  }

  // It's no shorter than any game that the search has reported, and exit code 0 means it's written.
  claim before try_file.save(_, tried) {
    every Hunt.best_length(_) returned length { length <= tried.length() }
  }

  claim if succeeds and result == 0 and options.found is not none { try_file.save returned _ }

  var games = Games { best: prepare_files(given, options), own: opening.kept }
  save_failure = search(edit games, opening, options, signals)

  // If the record couldn't be saved, the try and the diagram may be the game's only copies.
  exit_code = hand_over(games, options.found)
  if save_failure is some(failure) { fail failure }
  exit_code
}

// Finds out whether the files can be used, before any time is spent. Returns the game to beat.
fn prepare_files(given: Game, options: HuntOptions) -> Game {
  check_try_file(options)
  best = keep_record(options.record, given)

  // A link to the record can only be recognized once that exists.
  if options.record is not none { check_try_file(options) }
  best
}

// Searches until the hunt is over, or until a game can't be saved, and then it returns the reason.
fn search(
  edit games: Games,
  opening: Opening,
  options: HuntOptions,
  signals: SignalQueue,
) -> Failure? {
  if options.opening is not none and opening.board.moves.is_empty() {
    io.print_error("the kept moves leave no move on the paper, so there's nothing to search")
    return none
  }

  plan = options.plan()
  report_start(games.best, plan)
  var hunt = Hunt(opening, plan)
  started = Clock.monotonic()
  loop {
    // Only a longer game ever takes the place of the best one.
    invariant games.best.length() >= (old games).best.length()

    hunt.run_awhile(cores.count())
    elapsed = Clock.monotonic() - started
    is_over = is_signaled(signals) or hunt.is_finished() or elapsed >= options.time_limit()
    if games.take_longer(edit hunt, is_over) {
      report_progress(elapsed, "found a game of {count_moves(games.own.length())}")
    }

    games.save_best(options.record, is_over) catch failure {
      _ = games.take_longer(edit hunt, is_over: true)
      return failure
    }

    if is_over {
      report_progress(elapsed, "stopped after {hunt.playout_count().with_noun("playout")}")
      return none
    }
  }
}

// Takes the search's best game if it's longer than the last one, and returns whether it was.
fn Games.take_longer(edit self, edit hunt: Hunt, is_over: Bool) -> Bool {
  if is_over { hunt.stop() }
  is_longer = hunt.best_length() > @own.length()
  if is_longer { @own = hunt.best_game() }
  is_longer
}

// The file may have changed since the last save, so a hunt always ends with one.
fn Games.save_best(edit self, record_file: cli.File?, is_over: Bool) {
  is_beaten = @own.length() > @best.length()
  if is_beaten { @best = @own }
  if is_beaten or is_over { @best = keep_record(record_file, @best) }
}

// The try is written first, since a print can get stuck. If that goes wrong, this returns an exit
// code and doesn't fail, since a hunt that fails after a signal dies by that signal.
fn hand_over(games: Games, found_file: cli.File?) -> u8 {
  keep_try(found_file, games.own) catch failure {
    print_game(games.best)
    return failure.report()
  }

  print_game(games.best)
  0
}

fn report_start(to_beat: Game, plan: Plan) {
  if to_beat.length() > 0 {
    io.print_error("the record to beat is {count_moves(to_beat.length())}")
  }

  io.print_error("hunting with --seed {plan.seed} --searches {plan.searches}")
}
