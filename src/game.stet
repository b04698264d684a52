// The rules of the game, written plainly, on paper with no edge. Nothing is printed or saved unless
// it has been played here, whatever the search believes.
part proofs/game

import ./puzzle { LineLength, Point, Puzzle, paper_side }

pub type Direction = east | south | southeast | northeast

// A line starts at x and y, and has as many dots as the puzzle says.
pub data Line { x: i32, y: i32, direction: Direction }

pub data Move { dot: Point, line: Line }

pub table Refusal | message: LogLine {
  dot_not_new     | "its dot is already there"
  dot_off_line    | "its dot isn't on its line"
  gap             | "its line passes through an empty point"
  clash           | "its line runs into an earlier one"
}

// How far one step goes to the right, and down.
pub spec fn Direction.across(self) -> Int {
  if self is :south { 0 } else { 1 }
}

pub spec fn Direction.down(self) -> Int {
  match self {
    :east => 0
    :south | :southeast => 1
    :northeast => -1
  }
}

// A step goes to one of a point's eight neighbors, and each neighbor is reached in just one
// direction, forward or back. So every straight run of points is a Line, and only one.
pub proof fn directions_are_complete(across: Int, down: Int) {
  claim Direction.all.count(way => {
    (way.across() == across and way.down() == down)
      or (way.across() == -across and way.down() == -down)
  }) == if max(across.abs(), down.abs()) == 1 { 1 } else { 0 }
}

// Returns the point that's this many steps along the line.
pub fn Line.point(self, steps: Int) -> Point {
  require -1 <= steps < paper_side
  claim never panics
  claim result.x == @x + steps * @direction.across() and result.y == @y + steps * @direction.down()

  (x, y) = (Int(@x), Int(@y))
  match @direction {
    :east => Point { x: x + steps, y }
    :south => Point { x, y: y + steps }
    :southeast => Point { x: x + steps, y: y + steps }
    :northeast => Point { x: x + steps, y: y - steps }
  }
}

pub type Game {
  pub readonly puzzle: Puzzle,
  pub readonly moves: List<Move>,
  pub readonly dots: Set<Point>,

  // A line reserves each of its points for its own direction. If lines may touch, it leaves its
  // last point free, for the next line to start from.
  reserved: Set<(Point, Direction)>,
}
  claim @puzzle.has_valid_start()
  claim is_legal(@puzzle, @moves)
  claim @dots.size == @puzzle.start.size + @moves.size
  claim every point: Point {
    @dots.has(point) == is_dot(@puzzle, @moves, @moves.size, point)
  }
  claim every move in @moves {
    every step in 0..reserved_count(@puzzle) {
      @reserved.has((move.line.point(step), move.line.direction))
    }
  }
  claim every point: Point {
    every direction: Direction {
      if @reserved.has((point, direction)) {
        any move in @moves { reserves(@puzzle, move.line, point, direction) }
      }
    }
  }

// The rules as a player would state them, with no record of dots or reserved points to trust.
pub spec fn is_legal(puzzle: Puzzle, moves: [Move]) -> Bool {
  (every turn in 0..moves.size { adds_one_dot(puzzle, moves, turn, moves[turn]) })
    and every turn in 0..moves.size {
      every earlier in 0..turn { are_apart(puzzle, moves[earlier].line, moves[turn].line) }
    }
}

// Whether the rules allow this move after those.
pub spec fn allows(puzzle: Puzzle, moves: [Move], move: Move) -> Bool {
  adds_one_dot(puzzle, moves, moves.size, move)
    and every earlier in moves { are_apart(puzzle, earlier.line, move.line) }
}

// Whether the point has a dot once this many moves have been played.
pub spec fn is_dot(puzzle: Puzzle, moves: [Move], turn: Int, point: Point) -> Bool {
  puzzle.start.has(point) or any earlier, move in moves { earlier < turn and move.dot == point }
}

pub spec fn adds_one_dot(puzzle: Puzzle, moves: [Move], turn: Int, move: Move) -> Bool {
  not is_dot(puzzle, moves, turn, move.dot)
    and (any step in 0..puzzle.line_length { move.line.point(step) == move.dot })
    and every step in 0..puzzle.line_length {
      move.line.point(step) == move.dot or is_dot(puzzle, moves, turn, move.line.point(step))
    }
}

pub spec fn are_apart(puzzle: Puzzle, a: Line, b: Line) -> Bool {
  not share_segment(a, b, puzzle.line_length)
    and (puzzle.lines_may_touch
      or a.direction != b.direction
      or not share_dot(a, b, puzzle.line_length))
}

// This compares the segments' ends, in either order, and ignores the lines' directions.
spec fn share_segment(a: Line, b: Line, line_length: LineLength) -> Bool {
  any i in 0..line_length - 1 {
    any j in 0..line_length - 1 {
      (a.point(i) == b.point(j) and a.point(i + 1) == b.point(j + 1))
        or (a.point(i) == b.point(j + 1) and a.point(i + 1) == b.point(j))
    }
  }
}

spec fn share_dot(a: Line, b: Line, line_length: LineLength) -> Bool {
  any i in 0..line_length {
    any j in 0..line_length { a.point(i) == b.point(j) }
  }
}

spec fn reserves(puzzle: Puzzle, line: Line, point: Point, direction: Direction) -> Bool {
  line.direction == direction
    and any step in 0..reserved_count(puzzle) { line.point(step) == point }
}

pub fn Game.new(take puzzle: Puzzle) -> Game {
  require puzzle.has_valid_start()

  Game { dots: puzzle.start, puzzle, moves: [], reserved: Set() }
}

// Returns the same game for an equal puzzle, which may have its starting dots in another order.
pub fn Game.with_puzzle(take self, take puzzle: Puzzle) -> Game {
  proved require puzzle == @puzzle
  claim identical(result.puzzle, puzzle) and result.moves == @moves

  Game { ..self, puzzle }
}

pub fn Game.length(self) -> Size { @moves.size }

// Returns why a move can't be played, or none if it can.
pub fn Game.refusal(self, move: Move) -> Refusal? {
  claim (result is none) == allows(@puzzle, @moves, move)

  if @dots.has(move.dot) { return :dot_not_new }

  var is_dot_on_line = false
  for step in 0..@puzzle.line_length {
    invariant is_dot_on_line == any passed in 0..step { move.line.point(passed) == move.dot }
    invariant every passed in 0..step {
      move.line.point(passed) == move.dot or @dots.has(move.line.point(passed))
    }

    point = move.line.point(step)
    if point == move.dot { is_dot_on_line = true } else if not @dots.has(point) { return :gap }
  }

  if not is_dot_on_line { return :dot_off_line }

  prove adds_one_dot(@puzzle, @moves, @moves.size, move)
  for step in 0..reserved_count(@puzzle) {
    if @reserved.has((move.line.point(step), move.line.direction)) { return :clash }
  }

  // Two lines that shared a segment would both have reserved the point where it starts.
  prove every earlier in @moves { are_apart(@puzzle, earlier.line, move.line) } by {
    clash_means_reserved(@puzzle, earlier.line, move.line)
  }

  none
}

pub fn Game.play(edit self, move: Move) {
  claim identical(@puzzle, old @puzzle)
  claim @moves == if succeeds { old @moves + [move] } else { old @moves }

  // Every legal move is accepted, and no other.
  claim succeeds == is_legal(@puzzle, old @moves + [move])

  proof extend_legal(@puzzle, @moves, move)
  if @refusal(move) is some(refusal) { fail refusal }

  for step in 0..reserved_count(@puzzle) {
    @reserved.add((move.line.point(step), move.line.direction))
  }

  @dots.add(move.dot)
  @moves.push(move)
}

// Finds the legal moves from scratch. Every line has a dot at its first or second point, so it's
// enough to try the lines that start at a dot or one step before it.
pub fn Game.legal_moves(self) -> Set<Move> {
  claim every move: Move { result.has(move) == allows(@puzzle, @moves, move) }

  // A legal line has only one empty point, so the loop can't miss it.
  prove every move: Move {
    if allows(@puzzle, @moves, move) {
      @dots.has(move.line.point(0)) or @dots.has(move.line.point(1))
    }
  }

  var moves = Set<Move>()
  for dot in @dots {
    invariant every move: Move {
      if moves.has(move) { allows(@puzzle, @moves, move) }
    }

    invariant every move: Move {
      if allows(@puzzle, @moves, move) and not moves.has(move) {
        _rest.has(move.line.point(0)) or _rest.has(move.line.point(1))
      }
    }

    for direction in Direction.all {
      from_dot = Line { x: i32(dot.x), y: i32(dot.y), direction }
      before = from_dot.point(-1)
      if @move_on(from_dot) is some(move) { moves.add(move) }
      if @move_on(Line { x: i32(before.x), y: i32(before.y), direction }) is some(move) {
        moves.add(move)
      }
    }
  }

  moves
}

// Returns the legal move that draws this line, if there is one.
fn Game.move_on(self, line: Line) -> Move? {
  claim every move: Move {
    (result == move) == (move.line == line and allows(@puzzle, @moves, move))
  }

  for step in 0..@puzzle.line_length {
    move = Move { dot: line.point(step), line }
    if not @dots.has(move.dot) {
      return if @refusal(move) is none { move } else { none }
    }
  }

  none
}

fn reserved_count(puzzle: Puzzle) -> Int {
  if puzzle.lines_may_touch { puzzle.line_length - 1 } else { puzzle.line_length }
}
