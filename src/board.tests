import random
import ./game { Game }
import ./helpers { cross, drawn, random_patch }

// Plays at random on a Board and a Game together, and compares their moves at every turn.
fn check_against_scratch(puzzle: Puzzle, seed: Int, max_length: Size) {
  var board = Board(puzzle), plain = Game(puzzle), rng = random.new(seed)
  for _ in 0..=max_length {
    expected = Set.of(helpers.moves_on_paper(plain, board))
    expect board.moves.size == expected.size
    expect Set.of(board.moves.map(id => board.describe(id))) == expected

    id = rng.choice(board.moves) else return
    plain.play(board.describe(id))
    before = copy board.moves
    kept = board.play(id)
    survivors = before.filter(move => board.moves.has(move))
    expect board.moves[..survivors.size] == survivors
    if before.size <= 64 {
      for index, move in before { expect ((kept >> index) & 1 == 1) == survivors.has(move) }
    }
  }
}

test "the move list is the one from scratch, through whole games on the cross" {
  check_against_scratch(cross(each(4, 5, 6), each(true, false)), each(1, 2), 200)
}

type ShortLine = Int where 2 <= it <= 6
type Corner = top_left | top_right | bottom_left | bottom_right | middle

test "the move list is the one from scratch, on any patch of dots" (
  line_length: ShortLine,
  lines_may_touch: Bool,
  corner: Corner,
  seed: Int,
) {
  set_time_limit(120s)
  (left, top) = match corner {
    :top_left => (0, 0)
    :top_right => (58, 0)
    :bottom_left => (0, 58)
    :bottom_right => (58, 58)
    :middle => (29, 29)
  }

  var rng = random.new(seed)
  dots = random_patch(left, top, 6, 7 * line_length, edit rng)
  check_against_scratch(Puzzle(dots, line_length, lines_may_touch), seed, 40)
}

test "no line wraps from the bottom of the paper to the top" {
  drawing =
    each(" o\n  o{"\n".repeat(62)}o", "  o\n o{"\n".repeat(62)}   o", "o\no{"\n".repeat(62)}o")
  check_against_scratch(drawn(drawing, each(3, 4)), 1, 3)
}

test "a line can span the paper" {
  puzzle = drawn("oo.{"o".repeat(61)}", 64, each(true, false))
  expect Board(puzzle).moves.size == 1
  check_against_scratch(puzzle, 1, 2)
}

test "restoring a board undoes its moves" {
  start = Board(cross(5))
  var board = copy start
  for _ in 0..10 { _ = board.play(board.moves[0]) }
  board.restore(start)
  expect board.masks == start.masks and board.moves == start.moves
}

type Side = Int where 1 <= it <= 64

test "the starting dots are in the middle of the paper" (width: Side, height: Side) {
  corners: List<Point> = [Point { x: 0, y: 0 }, Point { x: width - 1, y: height - 1 }]
  margin = Board(Puzzle(corners, 5, true)).margin
  expect margin.x == (64 - width) / 2 and margin.y == (64 - height) / 2
}
