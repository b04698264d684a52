// A game as it's saved in a file. A file is only believed once its moves have been replayed.
import json { Json }
import ./game { Game, Move, Refusal }
import ./puzzle { Puzzle }

pub data Record { length: Size, puzzle: Puzzle, moves: List<Move> }

pub Record is Json { is_saved = true }

pub type RecordError =
  | unreadable(json.Error)
  | wrong_length(stated: Size, listed: Size)
  | illegal_move(number: Int, Refusal)

pub RecordError is Shown {
  fn text(self) -> LogLine {
    match self {
      :unreadable(cause) => "it isn't a record: {cause}"
      :wrong_length(stated, listed) => "it states a length of {stated}, but lists {listed}"
      :illegal_move(number, refusal) => "move {number} is illegal: {refusal.message}"
    }
  }
}

pub fn Record.of(played: Game) -> Record {
  Record { length: played.length(), puzzle: played.puzzle, moves: played.moves }
}

pub fn Record.encode(self) -> List<u8> { concat([json.encode(self), "\n"]) }

pub fn Record.decode(contents: [u8]) -> Record {
  json.decode_saved<Record>(contents) catch cause { fail RecordError.unreadable(cause) }
}

pub fn Record.replay(self) -> Game {
  claim if succeeds { result.puzzle == @puzzle and result.moves == @moves }
  claim if succeeds { @moves.size == @length and game.is_legal(@puzzle, @moves) }

  if @moves.size != @length { fail RecordError.wrong_length(@length, @moves.size) }

  var replayed = Game(@puzzle)
  for index, move in @moves {
    replayed.play(move) catch refusal { fail RecordError.illegal_move(index + 1, refusal) }
  }

  replayed
}
