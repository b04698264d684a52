// The rules of the game, written plainly, on paper with no edge. Nothing is printed or saved unless
// it has been played here, whatever the search believes.
import ./puzzle { LineLength, Point, Puzzle }

pub type Direction = east | south | southeast | northeast

// A line starts at x and y, and has as many dots as the puzzle says.
pub data Line { x: i32, y: i32, direction: Direction }

pub data Move { dot: Point, line: Line }

pub table Refusal | message: LogLine {
  dot_not_new     | "its dot is already there"
  dot_off_line    | "its dot isn't on its line"
  gap             | "its line passes through an empty point"
  clash           | "its line runs into an earlier one"
}

// Returns the point that's this many steps along the line.
pub fn Line.point(self, steps: Int) -> Point {
  (x, y) = (Int(@x), Int(@y))
  match @direction {
    :east => Point { x: x + steps, y }
    :south => Point { x, y: y + steps }
    :southeast => Point { x: x + steps, y: y + steps }
    :northeast => Point { x: x + steps, y: y - steps }
  }
}

pub type Game {
  pub readonly puzzle: Puzzle,
  pub readonly moves: List<Move>,
  pub readonly dots: Set<Point>,

  // A line reserves each of its points for its own direction. If lines may touch, it leaves its
  // last point free, for the next line to start from.
  reserved: Set<(Point, Direction)>,
}
  claim is_legal(@puzzle, @moves)
  claim @dots.size == @puzzle.start.size + @moves.size
  claim every point: Point {
    @dots.has(point) == is_dot(@puzzle, @moves, @moves.size, point)
  }
  claim every move in @moves {
    every step in 0..reserved_count(@puzzle) {
      @reserved.has((move.line.point(step), move.line.direction))
    }
  }

// The rules as a player would state them, with no record of dots or reserved points to trust.
pub spec fn is_legal(puzzle: Puzzle, moves: [Move]) -> Bool {
  (every turn in 0..moves.size { adds_one_dot(puzzle, moves, turn, moves[turn]) })
    and every turn in 0..moves.size {
      every earlier in 0..turn { are_apart(puzzle, moves[earlier].line, moves[turn].line) }
    }
}

// Whether the point has a dot once this many moves have been played.
spec fn is_dot(puzzle: Puzzle, moves: [Move], turn: Int, point: Point) -> Bool {
  puzzle.start.has(point) or any earlier, move in moves { earlier < turn and move.dot == point }
}

spec fn adds_one_dot(puzzle: Puzzle, moves: [Move], turn: Int, move: Move) -> Bool {
  not is_dot(puzzle, moves, turn, move.dot)
    and (any step in 0..puzzle.line_length { move.line.point(step) == move.dot })
    and every step in 0..puzzle.line_length {
      move.line.point(step) == move.dot or is_dot(puzzle, moves, turn, move.line.point(step))
    }
}

spec fn are_apart(puzzle: Puzzle, a: Line, b: Line) -> Bool {
  not share_segment(a, b, puzzle.line_length)
    and (puzzle.lines_may_touch
      or a.direction != b.direction
      or not share_dot(a, b, puzzle.line_length))
}

// This compares the segments' ends, in either order, and ignores the lines' directions.
spec fn share_segment(a: Line, b: Line, line_length: LineLength) -> Bool {
  any i in 0..line_length - 1 {
    any j in 0..line_length - 1 {
      (a.point(i) == b.point(j) and a.point(i + 1) == b.point(j + 1))
        or (a.point(i) == b.point(j + 1) and a.point(i + 1) == b.point(j))
    }
  }
}

spec fn share_dot(a: Line, b: Line, line_length: Int) -> Bool {
  any i in 0..line_length {
    any j in 0..line_length { a.point(i) == b.point(j) }
  }
}

pub fn Game.new(take puzzle: Puzzle) -> Game {
  Game { dots: puzzle.start, puzzle, moves: [], reserved: Set() }
}

pub fn Game.length(self) -> Size { @moves.size }

// Returns why a move can't be played, or none if it can.
pub fn Game.refusal(self, move: Move) -> Refusal? {
  if @dots.has(move.dot) { return :dot_not_new }

  var is_dot_on_line = false
  for step in 0..@puzzle.line_length {
    point = move.line.point(step)
    if point == move.dot { is_dot_on_line = true } else if not @dots.has(point) { return :gap }
  }

  if not is_dot_on_line { return :dot_off_line }

  for step in 0..reserved_count(@puzzle) {
    if @reserved.has((move.line.point(step), move.line.direction)) { return :clash }
  }

  none
}

pub fn Game.play(edit self, move: Move) {
  claim @puzzle == old @puzzle
  claim @moves == if succeeds { old @moves + [move] } else { old @moves }

  if @refusal(move) is some(refusal) { fail refusal }

  // Two lines that shared a segment would both have reserved the point where it starts.
  prove every earlier in @moves { are_apart(@puzzle, earlier.line, move.line) }
  proof extend_legal(@puzzle, @moves, move)

  for step in 0..reserved_count(@puzzle) {
    @reserved.add((move.line.point(step), move.line.direction))
  }

  @dots.add(move.dot)
  @moves.push(move)
}

// Finds the legal moves from scratch. Every line has a dot at its first or second point, so it's
// enough to try the lines that start at a dot or one step before it.
pub fn Game.legal_moves(self) -> Set<Move> {
  var moves = Set<Move>()
  for dot in @dots {
    for direction in Direction.all {
      from_dot = Line { x: i32(dot.x), y: i32(dot.y), direction }
      before = from_dot.point(-1)
      for line in [from_dot, Line { x: i32(before.x), y: i32(before.y), direction }] {
        if @first_gap(line) is some(gap) and @refusal(Move { dot: gap, line }) is none {
          moves.add(Move { dot: gap, line })
        }
      }
    }
  }

  moves
}

fn Game.first_gap(self, line: Line) -> Point? {
  for step in 0..@puzzle.line_length {
    point = line.point(step)
    if not @dots.has(point) { return point }
  }

  none
}

fn reserved_count(puzzle: Puzzle) -> Int {
  if puzzle.lines_may_touch { puzzle.line_length - 1 } else { puzzle.line_length }
}

proof fn extend_legal(puzzle: Puzzle, moves: [Move], move: Move) {
  require is_legal(puzzle, moves), adds_one_dot(puzzle, moves, moves.size, move)
  require every earlier in moves { are_apart(puzzle, earlier.line, move.line) }
  claim is_legal(puzzle, moves + [move])
}
