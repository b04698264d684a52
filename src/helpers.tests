// Puzzles and moves that several modules' tests use.
import ./game { Direction, Line, Move }
import ./puzzle { LineLength, Point, Puzzle }

pub fn drawn(drawing: Str, line_length: LineLength, lines_may_touch: Bool = true) -> Puzzle {
  Puzzle(puzzle.parse_dots(drawing), line_length, lines_may_touch)
}

pub fn cross(line_length: LineLength, lines_may_touch: Bool = true) -> Puzzle {
  Puzzle(puzzle.greek_cross(line_length), line_length, lines_may_touch)
}

pub fn move_at(dot: (Int, Int), from: (i32, i32), direction: Direction) -> Move {
  Move { dot: Point { x: dot.0, y: dot.1 }, line: Line { x: from.0, y: from.1, direction } }
}
