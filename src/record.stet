// A game as it's saved in a file. A file is only believed once its moves have been replayed.
import io
import json { Json }
import ./encoding { without_mark }
import ./game { Game, Move, Refusal }
import ./puzzle { Puzzle }

pub data Record { length: Size, puzzle: Puzzle, moves: List<Move> }

pub Record is Json { is_saved = true }

pub type RecordError =
  | unreadable(json.Error)
  | no_dots
  | blank_margin
  | wrong_length(stated: Size, listed: Size)
  | illegal_move(number: Int, Refusal)
  | other_puzzle

pub RecordError is Shown {
  fn text(self) -> LogLine {
    match self {
      :unreadable(cause) => "it isn't a record: {cause}"
      :no_dots => "it has no starting dots"
      :blank_margin => "its starting dots' smallest x and smallest y must both be 0"
      :wrong_length(stated, listed) => "it states a length of {stated}, but lists {listed}"
      :illegal_move(number, refusal) => "move {number} is illegal: {refusal.message}"
      :other_puzzle => "it's the record for other starting dots or rules"
    }
  }
}

pub fn Record.of(played: Game) -> Record {
  claim result.puzzle == played.puzzle and result.moves == played.moves
  claim result.length == result.moves.size and game.is_legal(result.puzzle, result.moves)

  Record { length: played.length(), puzzle: played.puzzle, moves: played.moves }
}

// Whether a file with these contents holds this record.
spec fn holds(contents: [u8], record: Record) -> Bool {
  is_utf8(json.unmarked(contents)) and json.means_as_saved(json.unmarked(contents), record)
}

// Whether the record has starting dots, counts from their top left, and replays legally to the
// length that it states.
spec fn Record.is_valid(self) -> Bool {
  @puzzle.has_valid_start() and @length == @moves.size and game.is_legal(@puzzle, @moves)
}

// Equal records may have their starting dots in different orders.
proof fn order_is_ignored(a: Record, b: Record) {
  claim if a == b and b.is_valid() { a.is_valid() }
}

// Tells a record, even a damaged one, from a list of moves.
pub fn looks_like_record(contents: [u8]) -> Bool {
  without_mark(contents).trim_start().starts_with("\{")
}

pub fn Record.encode(self) -> List<u8> {
  claim holds(result, self)

  concat([json.encode(self), "\n"])
}

pub fn Record.decode(contents: [u8]) -> Record {
  claim if succeeds { holds(contents, result) }
  claim every record: Record {
    if holds(contents, record) { succeeds and result == record }
  }

  json.decode_saved<Record>(contents) catch cause { fail RecordError.unreadable(cause) }
}

pub fn Record.replay(self) -> Game {
  claim if succeeds { identical(result.puzzle, @puzzle) and result.moves == @moves }
  claim succeeds == @is_valid()

  @replay_for(@puzzle)
}

// Replays the record if it's valid, and for this puzzle. The game keeps the record's order of
// starting dots, so saving it again doesn't shuffle them.
pub fn Record.replay_for(self, puzzle: Puzzle) -> Game {
  claim if succeeds { identical(result.puzzle, @puzzle) and result.moves == @moves }
  claim succeeds == (@puzzle == puzzle and @is_valid())

  // A bad start comes first, since with a margin, the same dots would pass for other ones.
  if @puzzle.start.is_empty() { fail RecordError.no_dots }
  if not @puzzle.has_valid_start() { fail RecordError.blank_margin }
  if @puzzle != puzzle { fail RecordError.other_puzzle }
  if @moves.size != @length { fail RecordError.wrong_length(@length, @moves.size) }

  var replayed = Game(@puzzle)
  for index, move in @moves {
    invariant identical(replayed.puzzle, @puzzle) and replayed.moves == @moves[..index]

    proof game.prefix_is_legal(@puzzle, @moves, index + 1)
    replayed.play(move) catch refusal { fail RecordError.illegal_move(index + 1, refusal) }
  }

  replayed
}

// Returns the game that should hold the record. On a tie, that's the one that already does. A
// record that can't be replayed or compared is an error, since replacing it might lose a longer
// game.
pub fn longer_game(saved: Record?, offered: Game) -> Game {
  claim succeeds == match saved {
    some(holder) => holder.is_valid() and holder.puzzle == offered.puzzle
    none => true
  }

  claim if succeeds {
    result.moves == offered.moves or (saved is some(holder) and result.moves == holder.moves)
  }

  claim if succeeds {
    result.puzzle == offered.puzzle and result.moves.size >= offered.moves.size
  }

  claim if succeeds and saved is some(holder) {
    result.puzzle == holder.puzzle
      and result.moves.size >= holder.length
      and (result.moves == holder.moves or result.moves.size > holder.moves.size)
  }

  holder = saved else return offered
  held = holder.replay_for(offered.puzzle)
  if offered.length() > held.length() { offered } else { held }
}

// Saves a game if it beats the record in the file, and returns the game that the file then holds.
// The file is read again under a lock each time, because another hunt may have improved it.
pub fn offer(path: Path, offered: Game) -> Game {
  claim never uses files except [io.update]
  claim io.update.calls.size == 1
  claim before io.update(updated, _, _, _) { updated == path }
  claim if succeeds { result.length() >= offered.length() }

  var best = copy offered
  io.update(path, contents => {
    // What's written is a valid record of the game that's returned, no shorter than the new one.
    claim if succeeds {
      any written: Record {
        holds(result, written)
          and written.is_valid()
          and written.moves == best.moves
          and written.puzzle == offered.puzzle
          and written.length >= offered.moves.size
      }
    }

    // It only replaces a valid record of the same puzzle, and then with that game or a longer one.
    claim if succeeds and contents is some(bytes) {
      any holder: Record {
        holds(bytes, holder)
          and holder.is_valid()
          and holder.puzzle == offered.puzzle
          and (best.moves == holder.moves or best.moves.size > holder.length)
      }
    }

    // Nothing else stops a game from being saved.
    claim if contents is none { succeeds }
    claim every holder: Record {
      if contents is some(bytes)
          and holds(bytes, holder)
          and holder.is_valid()
          and holder.puzzle == offered.puzzle {
        succeeds
      }
    }

    saved = if contents is some(bytes) { some(Record.decode(bytes)) } else { none }
    prove every holder: Record {
      if saved is some(decoded) and decoded == holder and holder.is_valid() { decoded.is_valid() }
    } by {
      if saved is some(decoded) { order_is_ignored(decoded, holder) }
    }

    best = longer_game(saved, offered)
    Record.of(best).encode()
  })

  best
}
