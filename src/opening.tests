import ./game { Direction }
import ./helpers { cross, drawn, move_at, moves_on_paper, random_game }

type ShortLine = Int where 3 <= it <= 6

test "an opening has the kept moves, and then the moves from scratch" (
  line_length: ShortLine,
  lines_may_touch: Bool,
  count: u8,
  seed: Int,
) {
  given = random_game(cross(line_length, lines_may_touch), seed, 10)
  kept_count = Int(count) % (given.length() + 1)
  opening = Opening.of(given, kept_count)
  expect opening.kept.moves == given.moves[..kept_count]

  (board, expected) = (opening.board, moves_on_paper(opening.kept, opening.board))
  expect board.moves.size == expected.size
  expect Set.of(board.moves.map(id => board.describe(id))) == Set.of(expected)
}

// One dot is at 31,31 on the paper, so it has 31 points before it and 32 after.
test "kept moves may reach each edge of the paper, and only later ones may pass it" {
  (across, down) = (each(-1, 0, 1), each(-1, 0, 1))
  if (across, down) == (0, 0) { return }

  var given = Game(drawn("o", 2))
  for step in 1..=34 {
    dot = (step * across, step * down)
    (x, y) = min(dot, (dot.0 - across, dot.1 - down))
    direction: Direction = match across * down {
      1 => :southeast
      -1 => :northeast
      else => if down == 0 { :east } else { :south }
    }

    given.play(move_at(dot, (i32(x), i32(y)), direction))
  }

  room = if min(across, down) < 0 { 31 } else { 32 }
  expect Opening.of(given, room).kept.moves == given.moves[..room]
  expect Opening.of(given, each(room + 1, 34)) fails OffPaper { number: room + 1 }
}
