// Lemmas about the rules.
part of game

pub proof fn extend_legal(puzzle: Puzzle, moves: [Move], move: Move) {
  claim is_legal(puzzle, moves + [move])
    == (is_legal(puzzle, moves) and allows(puzzle, moves, move))
}

proof fn clash_means_reserved(puzzle: Puzzle, a: Line, b: Line) {
  claim are_apart(puzzle, a, b)
    or any step in 0..reserved_count(puzzle) { reserves(puzzle, a, b.point(step), b.direction) }
}

pub proof fn prefix_is_legal(puzzle: Puzzle, moves: [Move], length: Int) {
  require 0 <= length <= moves.size
  claim if is_legal(puzzle, moves) { is_legal(puzzle, moves[..length]) }
}
