import random
import ./board { Board }
import ./helpers { cross, drawn, move_at, random_game }
import ./opening { Opening }
import ./search { Search }

test "it draws lines in all four directions" {
  var game = Game(drawn("oo\noo", 3))
  game.play(move_at((2, 0), (0, 0), :east))
  game.play(move_at((0, 2), (0, 0), :south))
  game.play(move_at((2, 2), (0, 0), :southeast))
  game.play(move_at((2, -1), (0, 1), :northeast))
  expected = """
             4
           /
     o---o---1
     | X
     o   o
     |     \\
     2       3

    """
  expect draw(game) == expected
}

test "a game with no moves is just its starting dots" {
  expect draw(Game(drawn("o.o\n.o", 5))) == " o       o\n\n     o\n"
}

test "labels widen from the thousandth move" {
  var game = Game(drawn("o", 2))
  for x in 0..1000 { game.play(move_at((x + 1, 0), (i32(x), 0), :east)) }
  expect draw(game).starts_with("  o----1----2--") and draw(game).ends_with("-998--999-1000\n")
}

// Reads the labels and the segments back out of the text.
fn check_drawing(game: Game) {
  left = game.dots.map(dot => dot.x).min() else panic("there are dots")
  top = game.dots.map(dot => dot.y).min() else panic("there are dots")
  label_width = if game.length() < 1000 { 3 } else { 4 }
  pitch = label_width + 1

  var labels = Map<Point, Text>(), segments = Set<(Point, Direction)>()
  for row, line in draw(game).lines() {
    text = line.pad_end(line.size.round_up(pitch))
    for column in 0..text.size by pitch {
      point = Point { x: left + column / pitch, y: top + row / 2 }
      (cell, gap) = (text[column..column + label_width], text[column + label_width])
      if row % 2 == 0 {
        label = cell.trim_chars(ascii_set(" -"))
        if label != "" { labels[point] = label }
        if gap == '-' { segments.add((point, :east)) }

        // A label's padding has dashes on just the sides that a line leaves by.
        from_left = column > 0 and text[column - 1] == '-'
        (before, after) = cell.cut_text(if label == "" { cell } else { label })
        expect gap is ' ' | '-' and (label != "" or (cell.is_blank() and gap == ' '))
        expect before.bytes.all(pad => (pad == '-') == from_left)
        expect (after else "").bytes.all(pad => pad == gap)
      } else {
        below = Point { x: point.x, y: point.y + 1 }
        if cell[label_width / 2] == '|' { segments.add((point, :south)) }
        if gap is '\\' | 'X' { segments.add((point, :southeast)) }
        if gap is '/' | 'X' { segments.add((below, :northeast)) }
        expect gap is ' ' | '\\' | '/' | 'X'
        expect cell.trim() == if segments.has((point, :south)) { "|" } else { "" }
      }
    }
  }

  segments_per_line = game.puzzle.line_length - 1
  expect labels.size == game.dots.size and segments.size == segments_per_line * game.length()
  for dot in game.puzzle.start { expect labels.get(dot) == "o" }
  for index, move in game.moves {
    expect labels.get(move.dot) == "{index + 1}"
    for step in 0..segments_per_line {
      expect segments.has((move.line.point(step), move.line.direction))
    }
  }
}

type ShortLine = Int where 2 <= it <= 6

test "it shows every dot and every segment, and nothing else" (
  line_length: ShortLine,
  seed: Int,
  lines_may_touch: Bool,
) {
  check_drawing(random_game(cross(line_length, lines_may_touch), seed, 12))
}

test "it shows every dot and every segment when the labels fill their space, and once they've widened" {
  puzzle = drawn("oo\noo", 3)
  var hunt = Search(Board(puzzle), 1, 1, random.new(1))
  _ = hunt.step()
  check_drawing(Opening(puzzle).continued(hunt.best_moves[..each(999, 1000, 1500)]))
}
