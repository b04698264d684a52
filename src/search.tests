import ./helpers { cross, drawn }
import ./opening { Opening }

// The algorithm as it was published, by recursion. It adds each playout's length to `lengths`.
fn plain_search(
  edit player: Player,
  height: Int,
  iterations: Int,
  take policy: Policy,
  edit lengths: List<Int>,
) -> Playout {
  var best = Playout {}
  if height == 0 {
    player.play(policy, edit best)
    lengths.push(best.length)
    return best
  }

  for _ in 0..iterations {
    found = plain_search(edit player, height - 1, iterations, policy, edit lengths)
    if found.length >= best.length { best = found }
    var lesson = Lesson()
    lesson.study(best)
    policy.adapt(edit lesson)
  }

  best
}

fn next_game(take player: Player) -> List<LineId> {
  var playout = Playout {}
  player.play(Policy.uniform(), edit playout)
  playout.moves()
}

test "it plays the same games as the recursive algorithm, and then starts again" {
  (levels, iterations) = each((1, 20), (2, 5), (3, 3), (3, 1))
  puzzle = cross(4)
  var player = Player(Board(puzzle), random.new(7)), lengths = List<Int>()
  for _ in 0..2 {
    _ = plain_search(edit player, levels, iterations, Policy.uniform(), edit lengths)
  }

  var search = Search(Board(puzzle), LevelCount(levels), Iterations(iterations), random.new(7))
  for count in 1..=lengths.size {
    _ = search.step()
    expect search.best_moves.size == lengths[..count].max()
  }

  // The players draw one random number for each move, so any difference would show here.
  expect next_game(search.player) == next_game(player)
}

// With one iteration a level never adapts, so every playout is uniformly random.
test "learning beats as many unbiased playouts" {
  var learning = Search(Board(cross(5)), 2, 25, random.new(1))
  var blind = Search(Board(cross(5)), 1, 1, random.new(1))
  for _ in 0..625 {
    _ = learning.step()
    _ = blind.step()
  }

  best = Opening(cross(5)).continued(learning.best_moves)
  expect best.length() > blind.best_moves.size and best.legal_moves().is_empty()
}

test "a puzzle with no moves has an empty game" {
  var search = Search(Board(drawn("o.o", 5)), 2, 2, random.new(1))
  for _ in 0..5 { _ = search.step() }
  expect Opening(drawn("o.o", 5)).continued(search.best_moves).length() == 0
}
