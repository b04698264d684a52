// The position that every game of a hunt starts from: the starting dots, and then the kept moves.
import ./board { Board, LineId }
import ./game { Game }
import ./puzzle { Puzzle, paper_side }

// The same position twice, as the plain rules have it and as the search does.
pub type Opening { pub readonly kept: Game, pub readonly board: Board }

pub data OffPaper { number: Int }

pub OffPaper is Shown {
  fn text(self) -> LogLine {
    "move {@number} leaves the {paper_side} by {paper_side} paper, so it can't be kept"
  }
}

// The bare dots.
pub fn Opening.new(puzzle: Puzzle) -> Opening {
  Opening { kept: Game(puzzle), board: Board(puzzle) }
}

// Keeps a game's first moves. The paper stays where the starting dots put it.
pub fn Opening.of(given: Game, count: Size) -> Opening {
  require count <= given.length()

  var opening = Opening(given.puzzle)
  for index, move in given.moves[..count] {
    // The board lists every legal move that's on the paper.
    id = opening.board.find(move.line) else fail OffPaper { number: index + 1 }
    opening.play(id)
  }

  opening
}

// Returns the whole game that a search's moves make, after checking each against the plain rules.
pub fn Opening.continued(self, moves: [LineId]) -> Game {
  var position = copy self
  for id in moves {
    if not position.board.moves.has(id) { panic("the search made a move that wasn't open") }
    position.play(id)
  }

  position.kept
}

fn Opening.play(edit self, id: LineId) {
  proved require @board.moves.has(id)

  @kept.play(@board.describe(id)) catch _ { panic("the board listed an illegal move") }
  _ = @board.play(id)
}
