// Puzzles and moves that several modules' tests use.
import random
import ./game { Direction, Game, Line, Move }
import ./puzzle { LineLength, Point, Puzzle }

pub fn drawn(drawing: Str, line_length: LineLength, lines_may_touch: Bool = true) -> Puzzle {
  Puzzle(puzzle.parse_dots(drawing), line_length, lines_may_touch)
}

pub fn cross(line_length: LineLength, lines_may_touch: Bool = true) -> Puzzle {
  Puzzle(puzzle.greek_cross(line_length), line_length, lines_may_touch)
}

pub fn move_at(dot: (Int, Int), from: (i32, i32), direction: Direction) -> Move {
  Move { dot: Point { x: dot.0, y: dot.1 }, line: Line { x: from.0, y: from.1, direction } }
}

// Plays moves at random, until there are none left or the game is long enough.
pub fn random_game(puzzle: Puzzle, seed: Int, max_length: Size) -> Game {
  var game = Game(puzzle), rng = random.new(seed)
  while game.length() < max_length and rng.choice(game.legal_moves().keys()) is some(move) {
    game.play(move)
  }

  game
}
