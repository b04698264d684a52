// These compare whole playouts with the plain rules, whichever updater played each turn.
import random
import ./helpers { cross, drawn, random_game, random_patch }
import ./opening { Opening }
import ./puzzle { Puzzle }

// Compares the options of the first `close_turns` turns, of every 500th, and of the end, with the
// moves from scratch.
fn check_against_scratch(opening: Opening, seed: Int, close_turns: Size = 200) {
  board = opening.board
  var player = Player(board, random.new(seed)), playout = Playout {}, plain = copy opening.kept

  // The game that's checked reuses the space of another.
  for _ in 0..2 { player.play(Policy.uniform(), edit playout) }

  for turn in 0..playout.length {
    if turn < close_turns or turn % 500 == 0 {
      lines = playout.options_at(turn).map(id => board.line(id))
      expected = helpers.moves_on_paper(plain, board).map(move => move.line)
      expect lines.size == expected.size and Set.of(lines) == Set.of(expected)
    }

    plain.play(helpers.move_on(plain, board.line(playout.move_at(turn))))
  }

  expect helpers.moves_on_paper(plain, board).is_empty()
}

test "a playout's options are those from scratch, on the cross" {
  check_against_scratch(Opening(cross(each(4, 5, 6), each(true, false))), 1)
}

test "a playout's options are those from scratch, after an opening or a whole game" {
  given = random_game(cross(each(4, 5, 6), each(true, false)), 1, 200)
  count = each(1, given.length() / 2, given.length() - 1, given.length())
  check_against_scratch(Opening.of(given, count), 1)
}

// A sprint gives up on these, because its list overflows or it reaches the edge.
test "a playout's options are those from scratch, with short lines" {
  set_time_limit(120s)
  check_against_scratch(Opening(each(drawn("o", 2, false), drawn("oo\noo", 3))), 1, 60)
}

type SprintLine = Int where 4 <= it <= 5
type Offset = Int where 0 <= it <= 58

// A sprint can't play near the top or the left, or on the shorter part of a wrapped diagonal, so
// the patch may be anywhere.
test "a playout's options are those from scratch, on a patch anywhere on the paper" (
  line_length: SprintLine,
  lines_may_touch: Bool,
  left: Offset,
  top: Offset,
  seed: Int,
) {
  set_time_limit(120s)
  var rng = random.new(seed)
  dots = random_patch(left, top, 6, 7 * line_length, edit rng)
  check_against_scratch(Opening(Puzzle(dots, line_length, lines_may_touch)), seed)
}
