import ./helpers { cross, drawn }

const plan = Plan {
  levels: 2,
  iterations: 5,
  searches: 3,
  seed: 9,
  max_playouts: 12,
  width: :bytes64,
}

test "a hunt reports the best of its searches, each of which has its own random numbers" {
  var hunt = Hunt(cross(5), plan)
  while not hunt.is_finished() { hunt.run_round() }

  lengths = List.filled_by(3, index => {
    var alone = Search(cross(5), 2, 5, random.stream(9, index), :bytes32)
    for _ in 0..12 { _ = alone.step() }
    alone.best_length()
  })

  expect Set.of(lengths).size > 1
  expect hunt.playout_count() == 36
  expect hunt.best_length() == lengths.max() and hunt.best_game().length() == lengths.max()
}

test "a round ends even if there are no moves and no limit" {
  var hunt = Hunt(drawn("o", 5), Plan { ..plan, iterations: 1000, max_playouts: none })
  hunt.run_round()
  expect not hunt.is_finished() and hunt.best_length() == 0
}
