import ./board { Board }
import ./helpers { cross, drawn, random_game }
import ./puzzle { Puzzle }

const plan = Plan { levels: 2, iterations: 5, searches: 3, seed: 9, max_playouts: 12 }

test "a hunt reports the best of its searches, each of which has its own random numbers" {
  var hunt = Hunt(Opening(cross(5)), plan)
  while not hunt.is_finished() { hunt.run_awhile(2) }

  lengths = List.filled_by(3, index => {
    var alone = Search(Board(cross(5)), 2, 5, random.stream(9, index))
    for _ in 0..12 { _ = alone.step() }
    alone.best_moves.size
  })

  expect Set.of(lengths).size > 1
  expect hunt.playout_count() == 36
  expect hunt.best_length() == lengths.max() and hunt.best_game().length() == lengths.max()
}

test "a hunt's game begins with the kept moves, and its length counts them" {
  (given, count) = (random_game(cross(5), 1, 15), each(0, 1, 15))
  var hunt = Hunt(Opening.of(given, count), plan)
  while not hunt.is_finished() { hunt.run_awhile(2) }

  best = hunt.best_game()
  expect best.moves[..count] == given.moves[..count] and best.legal_moves().is_empty()
  expect hunt.best_length() == best.length()
}

test "a run ends even if there are no moves and no limit" {
  var hunt = Hunt(Opening(drawn("o", 5)), Plan { ..plan, iterations: 1000, max_playouts: none })
  hunt.run_awhile(1)
  expect not hunt.is_finished() and hunt.best_length() == 0
}

// Many searches of the small cross reach the same length, by different games.
const tying = Plan { levels: 1, iterations: 30, searches: 4, seed: 0, max_playouts: 30 }

const small_round = 4000

// Returns each longer game in turn, as a hunt would if its searches waited for each other after
// every round.
fn games_in_step(puzzle: Puzzle, seed: Int) -> List<List<LineId>> {
  var searches =
    List.filled_by(4, index => Search(Board(puzzle), 1, 30, random.stream(seed, index)))
  var games: List<List<LineId>> = [[]]
  while searches.any(search => search.playout_count < 30) {
    for edit search in searches {
      var work = 0
      while work < small_round / 4 and search.playout_count < 30 { work += search.step() }
    }

    leader = searches.max_by(search => search.best_moves.size) else panic("there are four")
    if leader.best_moves.size > games[games.size - 1].size { games.push(leader.best_moves) }
  }

  games
}

// Does what a core would, to any one of the searches that are ready.
fn Hunt.run_one(edit self, index: Int, work: Int) {
  var runner = @agenda.ready.remove(index)
  done = runner.run(work)
  @agenda.put_back(runner, done)
  @weigh_finds(@open_round())
}

test "however the searches race, a hunt only reports games that they'd report in step" (seed: Int) {
  puzzle = cross(4, false)
  expected = games_in_step(puzzle, seed)
  var hunt = Hunt(Opening(puzzle), Plan { ..tying, seed }, small_round), rng = random.new(seed)
  while not hunt.is_finished() {
    // The last to run is at the back, so this lets one get far ahead.
    count = hunt.agenda.ready.size
    hunt.run_one(if rng.chance(0.8) { count - 1 } else { rng.below(count) }, rng.between(1, 2000))
    expect expected.has(hunt.best.moves)
  }

  expect hunt.best.moves == expected.last()
}

test "a game only waits if the hunt can be repeated, and not once it's stopped" {
  max_playouts: PlayoutLimit? = each(none, 30)
  var hunt = Hunt(Opening(cross(5)), Plan { ..tying, max_playouts }, small_round)
  hunt.run_one(3, 1)
  expect (hunt.best_length() > 0) == (max_playouts is none)
  hunt.stop()
  expect hunt.best_length() >= 20
}

test "a game counts as soon as every search has finished its round" {
  var hunt = Hunt(Opening(cross(5)), tying, small_round)
  for _ in 0..4 {
    expect hunt.best_length() == 0
    hunt.run_one(0, small_round)
  }

  expect hunt.best_length() >= 20
}
