import random
import ./helpers { cross, drawn }
import ./playout { Playout }
import ./puzzle { Puzzle }

// Returns how many turns a sprint plays from the opening, and how many moves are legal then.
fn sprint_from_opening(puzzle: Puzzle, seed: Int) -> (Size, Size) {
  board = Board(puzzle)
  var sprinter = Sprinter(board) else panic("the lines are too long")
  var draws = Draws(random.new(seed)), playout = Playout {}, turns = List.filled(200, Turn {})
  draws.top_up()
  playout.make_room(200 * max_options)
  playout.begin_turn(board.moves)
  sprinter.run(
    Policy.uniform(),
    draws,
    edit turns,
    edit playout.options,
    0,
    board.moves.size,
    proof_only([]),
    edit playout.played,
  )
}

// The comparisons with the plain version would pass even if every sprint gave up at once.
test "sprints finish most games on the cross by themselves" {
  puzzle = cross(5, each(true, false))
  expect List.filled_by(20, seed => sprint_from_opening(puzzle, seed)).count(end => end.1 == 0)
    >= 18
}

test "a sprint leaves a dot beside the edge to the plain loop" {
  expect sprint_from_opening(drawn("oo.oo{" ".repeat(58)}o", 5), 1) == (0, 1)
  expect sprint_from_opening(drawn("oo.oo", 5), 1) == (1, 0)
}

test "a sprint stops before its list would overflow" {
  (turn_count, move_count) = sprint_from_opening(drawn("oo\noo", 3), each(1, 2, 3))
  expect 0 < turn_count < 200 and 16 < move_count <= max_options
}

expect Sprinter(Board(cross(6))) is none
