// A game, with the choice that it had at each turn, so that learning needn't replay it.
part proofs/playout

import ./board { Board, LineId }
import ./game { Move }
import ./sheet { Sheet }

// Vector code may read or write this many options from the start of any turn's.
pub const spare_options = 96

// One step is room for most games, so the lists leave no smaller blocks behind them in the heap.
const turns_to_add = 192
const options_to_add = 2000

pub data Turn {
  end: u32 = 0,     // Where the turn's options end.
  chosen: u16 = 0,  // Which of them was played.
  kept: u64 = 0,    // Which of them stayed legal, if there were at most 64.
}

// Only the turns after the opening are here, so kept moves cost nothing to play or to learn from.
// The lists are longer than the game, and are written over by the next one.
pub data Playout {
  options: List<LineId> = [],  // Each turn's legal moves, one turn after another.
  turns: List<Turn> = [],
  length: Size = 0,
  played: ProofOnly<List<Move>> = proof_only([]),  // The whole game, as the plain rules have it.
}

// Whether the game is the opening's moves, and then these turns.
pub spec fn Playout.is_true_to(self, opening: Board) -> Bool {
  @length <= @turns.size
    and records(opening.sheet, @options, @turns[..@length], @played)
    and @played.size == opening.played.size + @length
    and opening.played.is_prefix_of(@played)
}

// Whether each turn's options are the list from scratch, and the one that was chosen was played.
// The turns are the game's last ones.
pub spec fn records(sheet: Sheet, options: [LineId], turns: [Turn], played: [Move]) -> Bool {
  opaque

  claim if result { end_of(turns) <= options.size and turns.size <= played.size }

  turns.size <= played.size and end_of(turns) <= options.size and every number, turn in turns {
    (start, at) = (end_of(turns[..number]), played.size - turns.size + number)
    start + turn.chosen < turn.end <= end_of(turns)
      and sheet.lists(options[start..turn.end], played[..at])
      and played[at].line == sheet.line(options[start + turn.chosen])
  }
}

// Whether this has the same game, and differs only in the space after it.
pub spec fn Playout.has_game_of(self, other: Playout) -> Bool {
  @length == other.length
    and @played == other.played
    and other.turns.is_prefix_of(@turns)
    and other.options.size <= @options.size
    and @length <= other.turns.size
    and every at in 0..min(end_of(other.turns[..@length]), other.options.size) {
      @options[at] == other.options[at]
    }
}

pub spec fn end_of(turns: [Turn]) -> Int {
  if turns.last() is some(turn) { turn.end } else { 0 }
}

// A measure of the time that the game took to play.
pub fn Playout.work(self) -> Size { @start(@length) }

// Where a turn's options start.
pub fn Playout.start(self, turn: Size) -> Size {
  if turn == 0 { 0 } else { @turns[turn - 1].end }
}

pub fn Playout.options_at(self, turn: Size) -> [LineId] { @options[@start(turn)..@start(turn + 1)] }

pub fn Playout.move_at(self, turn: Size) -> LineId { @options[@start(turn) + @turns[turn].chosen] }

pub fn Playout.moves(self) -> List<LineId> {
  claim result.size == @length <= @turns.size
  claim every turn, id in result { id == @options[end_of(@turns[..turn]) + @turns[turn].chosen] }

  List.filled_by(@length, turn => @move_at(turn))
}

pub inline fn Playout.begin_turn(edit self, options: [LineId]) {
  proved require @length <= @turns.size
  claim @has_game_of(old self) and @length < @turns.size
  claim @work() + options.size <= @options.size
    and @options[@work()..@work() + options.size] == options

  start = @work()
  @make_room(start + options.size)
  @options[start..start + options.size].copy_from(options)
}

pub inline fn Playout.end_turn(edit self, option_count: Size, chosen: Size, kept: u64) {
  @turns[@length] = Turn { end: u32(@work() + option_count), chosen: u16(chosen), kept }
  @length += 1
}

// Makes room for one more turn, and for options up to `end`.
pub inline fn Playout.make_room(edit self, end: Size) {
  proved require @length <= @turns.size
  claim @has_game_of(old self) and @length < @turns.size
  claim (old @options).is_prefix_of(@options)

  if @turns.size == @length { @turns.grow_by(turns_to_add, Turn {}) }
  if @options.size < end + spare_options { @options.grow_to(end + options_to_add, 0) }
}
