// The rules of the game, written plainly, on paper with no edge. Nothing is printed or saved unless
// it has been played here, whatever the search believes.
import ./puzzle { Point, Puzzle }

pub type Direction = east | south | southeast | northeast

// A line starts at x and y, and has as many dots as the puzzle says.
pub data Line { x: i32, y: i32, direction: Direction }

pub data Move { dot: Point, line: Line }

pub table Refusal | message: LogLine {
  dot_not_new     | "its dot is already there"
  dot_off_line    | "its dot isn't on its line"
  gap             | "its line passes through an empty point"
  clash           | "its line runs into an earlier one"
}

// Returns the point that's this many steps along the line.
pub fn Line.point(self, steps: i32) -> Point {
  (x, y) = (Int(@x), Int(@y))
  match @direction {
    :east => Point { x: x + steps, y }
    :south => Point { x, y: y + steps }
    :southeast => Point { x: x + steps, y: y + steps }
    :northeast => Point { x: x + steps, y: y - steps }
  }
}

pub type Game {
  pub readonly puzzle: Puzzle,
  pub readonly moves: List<Move>,
  pub readonly dots: Set<Point>,

  // A line reserves each of its points for its own direction. If lines may touch, it leaves its
  // last point free, for the next line to start from.
  reserved: Set<(Point, Direction)>,
}

pub fn Game.new(take puzzle: Puzzle) -> Game {
  Game { dots: puzzle.start, puzzle, moves: [], reserved: Set() }
}

pub fn Game.length(self) -> Size { @moves.size }

// Returns why a move can't be played, or none if it can.
pub fn Game.refusal(self, move: Move) -> Refusal? {
  if @dots.has(move.dot) { return :dot_not_new }

  var is_dot_on_line = false
  for step in 0..@puzzle.line_length {
    point = move.line.point(i32(step))
    if point == move.dot { is_dot_on_line = true } else if not @dots.has(point) { return :gap }
  }

  if not is_dot_on_line { return :dot_off_line }

  for step in 0..reserved_count(@puzzle) {
    if @reserved.has((move.line.point(i32(step)), move.line.direction)) { return :clash }
  }

  none
}

pub fn Game.play(edit self, move: Move) {
  if @refusal(move) is some(refusal) { fail refusal }

  for step in 0..reserved_count(@puzzle) {
    @reserved.add((move.line.point(i32(step)), move.line.direction))
  }

  @dots.add(move.dot)
  @moves.push(move)
}

// Finds the legal moves from scratch. Every line has a dot at its first or second point, so it's
// enough to try the lines that start at a dot or one step before it.
pub fn Game.legal_moves(self) -> Set<Move> {
  var moves = Set<Move>()
  for dot in @dots {
    for direction in Direction.all {
      from_dot = Line { x: i32(dot.x), y: i32(dot.y), direction }
      before = from_dot.point(-1)
      for line in [from_dot, Line { x: i32(before.x), y: i32(before.y), direction }] {
        if @first_gap(line) is some(gap) and @refusal(Move { dot: gap, line }) is none {
          moves.add(Move { dot: gap, line })
        }
      }
    }
  }

  moves
}

fn Game.first_gap(self, line: Line) -> Point? {
  for step in 0..@puzzle.line_length {
    point = line.point(i32(step))
    if not @dots.has(point) { return point }
  }

  none
}

fn reserved_count(puzzle: Puzzle) -> Int {
  if puzzle.lines_may_touch { puzzle.line_length - 1 } else { puzzle.line_length }
}
