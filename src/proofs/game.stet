// Lemmas about the rules.
part of game

pub proof fn extend_legal(puzzle: Puzzle, moves: [Move], move: Move) {
  claim is_legal(puzzle, moves + [move])
    == (is_legal(puzzle, moves) and allows(puzzle, moves, move))
}

// Two lines that shared a segment would both have reserved the point where it starts.
proof fn clash_means_reserved(puzzle: Puzzle, a: Line, b: Line) {
  claim are_apart(puzzle, a, b)
    or any step in 0..reserved_count(puzzle) { reserves(puzzle, a, b.point(step), b.direction) }
}

pub proof fn prefix_is_legal(puzzle: Puzzle, moves: [Move], length: Int) {
  require 0 <= length <= moves.size
  claim if is_legal(puzzle, moves) { is_legal(puzzle, moves[..length]) }
}

pub proof fn one_more_dot(puzzle: Puzzle, moves: [Move], move: Move) {
  claim every point: Point {
    is_dot(puzzle, moves + [move], moves.size + 1, point)
      == (is_dot(puzzle, moves, moves.size, point) or point == move.dot)
  }
}

pub proof fn overlap_clashes(puzzle: Puzzle, a: Line, b: Line, steps: Int) {
  require a.direction == b.direction, 0 <= steps < reserved_count(puzzle)
  require a.point(steps) == b.point(0) or a.point(0) == b.point(steps)
  claim not are_apart(puzzle, a, b)

  if puzzle.lines_may_touch {
    prove a.point(steps + 1) == b.point(1) or a.point(1) == b.point(steps + 1)
  }
}
