// The position that every game of a hunt starts from: the starting dots, and then the kept moves.
import ./board { Board, LineId }
import ./game { Game, Move }
import ./listing
import ./puzzle { Puzzle, paper_side }
import ./record { Record }

// The same position twice, as the plain rules have it and as the search does.
pub type Opening { pub readonly kept: Game, pub readonly board: Board }
  claim identical(@board.sheet.puzzle, @kept.puzzle) and @board.played == @kept.moves

pub data OffPaper { number: Int }

pub OffPaper is Shown {
  fn text(self) -> LogLine {
    "move {@number} leaves the {paper_side} by {paper_side} paper, so it can't be kept"
  }
}

// The bare dots.
pub fn Opening.new(puzzle: Puzzle) -> Opening {
  claim identical(result.kept.puzzle, puzzle) and result.kept.moves.is_empty()

  Opening { kept: Game(puzzle), board: Board(puzzle) }
}

// Keeps a game's first moves. The paper stays where the starting dots put it.
pub fn Opening.of(given: Game, count: Size) -> Opening {
  require count <= given.length()
  claim if succeeds {
    result.kept.moves == given.moves[..count] and identical(result.kept.puzzle, given.puzzle)
  }

  // It's refused just if a kept move leaves the paper that the bare dots have.
  claim if Board(given.puzzle) returns bare {
    (if succeeds { identical(result.board.sheet, bare.sheet) })
      and succeeds == every move in given.moves[..count] { bare.sheet.has_room(move.line) }
  }

  var opening = Opening(given.puzzle)
  spec laid = opening.board.sheet
  for index, move in given.moves[..count] {
    invariant opening.kept.moves == given.moves[..index] and identical(opening.board.sheet, laid)
    invariant every earlier in given.moves[..index] { laid.has_room(earlier.line) }

    proof game.prefix_is_legal(given.puzzle, given.moves, index + 1)
    proof game.extend_legal(given.puzzle, given.moves[..index], move)

    // The board lists every legal move that's on the paper.
    id = opening.board.find(move.line) else fail OffPaper { number: index + 1 }
    opening.play(id)
  }

  opening
}

// Returns the whole game that a search's moves make, after checking each against the plain rules.
pub fn Opening.continued(self, moves: [LineId]) -> Game {
  claim @kept.moves.is_prefix_of(result.moves) and result.length() == @kept.length() + moves.size

  var position = copy self
  for id in moves {
    if not position.board.moves.has(id) { panic("the search made a move that wasn't open") }
    position.play(id)
  }

  position.kept
}

fn Opening.play(edit self, id: LineId) {
  proved require @board.moves.has(id)
  claim identical(@board.sheet, old @board.sheet)
    and @board.sheet.follows(old @kept.moves, id, @kept.moves)

  @kept.play(@board.describe(id)) catch _ { panic("the board listed an illegal move") }
  _ = @board.play(id)
}

// Reads the file that's given as an opening, which is a record or a list of moves.
pub fn parse_game(chosen: Puzzle, contents: [u8]) -> Game {
  claim if succeeds { identical(result.puzzle, chosen) }

  // What `moves` prints reads back as the same game.
  claim every moves: List<Move> {
    if listing.is_list_of(contents, chosen, moves) { succeeds and result.moves == moves }
  }

  prove every moves: List<Move> {
    if listing.is_list_of(contents, chosen, moves) { contents.size == 0 or contents[0] == '1' }
  } by {
    listing.list_begins_with_one(moves, chosen.line_length)
  }

  if record.looks_like_record(contents) {
    // The order of the starting dots decides which game a seed gives, so the file's can't count.
    Record.decode(contents).replay_for(chosen).with_puzzle(chosen)
  } else {
    listing.read(chosen, contents)
  }
}
