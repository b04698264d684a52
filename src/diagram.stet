// Draws a game as text. A starting dot is an o, and each other dot is the number of its move.
import ./game { Direction, Game }
import ./puzzle { Point }

// Points are on every other row, and there's one column between their labels. Those gaps hold the
// lines.
type Canvas { rows: List<List<u8>>, top_left: Point, label_width: Size }

pub fn draw(game: Game) -> Text {
  var canvas = Canvas.around(game, max(3, "{game.length()}".size))
  for move in game.moves {
    for step in 0..game.puzzle.line_length - 1 {
      canvas.draw_segment(move.line.point(step), move.line.direction)
    }
  }

  for dot in game.puzzle.start { canvas.draw_label(dot, "o") }
  for index, move in game.moves { canvas.draw_label(move.dot, "{index + 1}") }
  canvas.rows.map(row => "{row.trim_end().utf8_lossy()}\n").join("")
}

// Every game has a starting dot at x = 0 and one at y = 0, so its bounds grow from there.
fn Canvas.around(game: Game, label_width: Size) -> Canvas {
  var left = 0, right = 0, top = 0, bottom = 0
  for dot in game.dots {
    (left, right) = (min(left, dot.x), max(right, dot.x))
    (top, bottom) = (min(top, dot.y), max(bottom, dot.y))
  }

  (columns, rows) = (right - left + 1, bottom - top + 1)
  blank_row = List<u8>.filled(columns * (label_width + 1), ' ')
  Canvas {
    rows: List.filled(2 * rows - 1, blank_row),
    top_left: Point { x: left, y: top },
    label_width,
  }
}

// Returns the row of a point's label, and the column of its middle.
fn Canvas.locate(self, point: Point) -> (Int, Int) {
  (2 * (point.y - @top_left.y), (point.x - @top_left.x) * (@label_width + 1) + @label_width / 2)
}

fn Canvas.draw_segment(edit self, from: Point, direction: Direction) {
  (row, column) = @locate(from)
  gap_column = column - @label_width / 2 + @label_width
  match direction {
    :east => @rows[row][column..=column + @label_width + 1].fill('-')
    :south => @rows[row + 1][column] = '|'
    :southeast => draw_diagonal(edit @rows[row + 1][gap_column], '\\')
    :northeast => draw_diagonal(edit @rows[row - 1][gap_column], '/')
  }
}

fn draw_diagonal(edit cell: u8, symbol: u8) {
  cell = if cell == ' ' { symbol } else { 'X' }
}

fn Canvas.draw_label(edit self, point: Point, label: Str) {
  (row, column) = @locate(point)
  start = column - label.size / 2
  @rows[row][start..start + label.size].copy_from(label.bytes)
}
