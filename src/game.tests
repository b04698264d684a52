import ./helpers { cross, drawn, move_at }

test "the traditional cross has 28 opening moves" {
  expect Game(cross(5, each(true, false))).legal_moves().size == 28
}

test "a move adds its dot, wherever that is on the line" {
  var game = Game(drawn("oo.o", 4))
  move = move_at((2, 0), (0, 0), :east)
  expect game.legal_moves() == Set.of([move])
  game.play(move)
  expect game.moves == [move] and game.dots.size == 4 and game.legal_moves().is_empty()
}

test "a line needs exactly one new dot" {
  var game = Game(drawn("oooo..o", 4))
  expect game.play(move_at((3, 0), (0, 0), :east)) fails :dot_not_new
  expect game.play(move_at((9, 9), (0, 0), :east)) fails :dot_off_line
  expect game.play(move_at((4, 0), (2, 0), :east)) fails :gap
  expect game.moves.is_empty() and game.dots == game.puzzle.start
}

test "lines never share a segment" {
  var game = Game(drawn("ooo.o", 4, each(true, false)))
  game.play(move_at((3, 0), (0, 0), :east))
  expect game.play(move_at((5, 0), (2, 0), :east)) fails :clash
}

test "lines that run the same way share an endpoint only if they may touch" {
  lines_may_touch = each(true, false)
  (left, right) = (move_at((1, 0), (0, 0), :east), move_at((5, 0), (3, 0), :east))
  (first, second) = each((left, right), (right, left))
  var game = Game(drawn("o.ooo.o", 4, lines_may_touch))
  game.play(first)
  expect game.refusal(second) == if lines_may_touch { none } else { :clash }
}

test "lines in different directions may always meet" {
  var game = Game(drawn("ooo\n...o\n...o\n...o", 4, false))
  game.play(move_at((3, 0), (0, 0), :east))
  expect game.refusal(move_at((3, 4), (3, 1), :south)) is none
  expect game.refusal(move_at((3, -1), (3, -1), :south)) is none
}

test "diagonals go both ways" {
  expect Game(drawn("o.o\n.o.", 3)).legal_moves().filter(move => move.dot.y == 2).size == 2
  expect Game(drawn(".o\no.", 3)).legal_moves()
    == Set.of([move_at((2, -1), (0, 1), :northeast), move_at((-1, 2), (-1, 2), :northeast)])
}

test "a line far from the dots is refused" {
  far = each(i32.min_value(), i32.max_value())
  move = move_at((far, far), (far, far), each(Direction.all))
  expect Game(cross(5)).refusal(move) == :gap
}
