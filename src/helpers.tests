// Puzzles and moves that several modules' tests use.
import random { Rng }
import ./board { Board }
import ./game { Direction, Game, Line, Move }
import ./puzzle { LineLength, Point, Puzzle }

pub fn drawn(drawing: Str, line_length: LineLength = 5, lines_may_touch: Bool = true) -> Puzzle {
  Puzzle(puzzle.parse_dots(drawing), line_length, lines_may_touch)
}

pub fn cross(line_length: LineLength, lines_may_touch: Bool = true) -> Puzzle {
  Puzzle(puzzle.greek_cross(line_length), line_length, lines_may_touch)
}

// Scatters dots over a square of the paper, where some may land on the same point. Two more in
// opposite corners stop the patch from being centered, so its lines can meet the edges.
pub fn random_patch(left: Int, top: Int, side: Int, dot_count: Int, edit rng: Rng) -> List<Point> {
  var dots: List<Point> = [Point { x: 0, y: 0 }, Point { x: 63, y: 63 }]
  for _ in 0..dot_count {
    dots.push(Point { x: left + rng.below(side), y: top + rng.below(side) })
  }

  dots
}

pub fn move_at(dot: (Int, Int), from: (i32, i32), direction: Direction) -> Move {
  Move { dot: Point { x: dot.0, y: dot.1 }, line: Line { x: from.0, y: from.1, direction } }
}

// Plays moves at random, until there are none left or the game is long enough.
pub fn random_game(puzzle: Puzzle, seed: Int, max_length: Size) -> Game {
  var game = Game(puzzle), rng = random.new(seed)
  while game.length() < max_length and rng.choice(game.legal_moves().keys()) is some(move) {
    game.play(move)
  }

  game
}

// Returns the moves from scratch whose lines fit on the board's paper.
pub fn moves_on_paper(game: Game, board: Board) -> List<Move> {
  game.legal_moves().keys().filter(move => {
    [move.line.point(0), move.line.point(game.puzzle.line_length - 1)].all(end => {
      0 <= end.x + board.margin.x < 64 and 0 <= end.y + board.margin.y < 64
    })
  })
}

// Returns the move that puts a dot in the line's first gap.
pub fn move_on(game: Game, line: Line) -> Move {
  points = List.filled_by(game.puzzle.line_length, step => line.point(step))
  Move { dot: points.first_where(point => not game.dots.has(point)) else panic("no gap"), line }
}
