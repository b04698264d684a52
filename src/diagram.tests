import ./helpers { cross, drawn, move_at, random_game }

test "it draws lines in all four directions" {
  var game = Game(drawn("oo\noo", 3))
  game.play(move_at((2, 0), (0, 0), :east))
  game.play(move_at((0, 2), (0, 0), :south))
  game.play(move_at((2, 2), (0, 0), :southeast))
  game.play(move_at((2, -1), (0, 1), :northeast))
  expected = """
             4
           /
     o---o---1
     | X
     o   o
     |     \\
     2       3

    """
  expect draw(game) == expected
}

test "a game with no moves is just its starting dots" {
  expect draw(Game(drawn("o.o\n.o", 5))) == " o       o\n\n     o\n"
}

test "labels widen from the thousandth move" {
  var game = Game(drawn("o", 2))
  for x in 0..1000 { game.play(move_at((x + 1, 0), (i32(x), 0), :east)) }
  expect draw(game).starts_with("  o----1----2--") and draw(game).ends_with("-998--999-1000\n")
}

// Reads the labels and the segments back out of the text.
test "it shows every dot and every segment, and nothing else" (seed: Int, lines_may_touch: Bool) {
  game = random_game(cross(4, lines_may_touch), seed, 12)
  left = game.dots.map(dot => dot.x).min() else panic("there are dots")
  top = game.dots.map(dot => dot.y).min() else panic("there are dots")
  rows = draw(game).lines().map(row => row.pad_end(100))

  var labels = Map<Point, Text>(), segments = Set<(Point, Direction)>()
  for row, text in rows {
    for column in 0..100 by 4 {
      point = Point { x: left + column / 4, y: top + row / 2 }
      if row % 2 == 0 {
        label = text[column..column + 3].trim_chars(ascii_set(" -"))
        if label != "" { labels[point] = label }
        if text[column + 3] == '-' { segments.add((point, :east)) }
      } else {
        below = Point { x: point.x, y: point.y + 1 }
        if text[column + 1] == '|' { segments.add((point, :south)) }
        if text[column + 3] is '\\' | 'X' { segments.add((point, :southeast)) }
        if text[column + 3] is '/' | 'X' { segments.add((below, :northeast)) }
      }
    }
  }

  expect labels.size == game.dots.size and segments.size == 3 * game.length()
  for dot in game.puzzle.start { expect labels.get(dot) == "o" }
  for index, move in game.moves {
    expect labels.get(move.dot) == "{index + 1}"
    for step in 0..3 {
      expect segments.has((move.line.point(step), move.line.direction))
    }
  }
}
