// A game, with the choice that it had at each turn, so that learning needn't replay it.
import ./board { LineId }

pub data Turn {
  end: u32,     // Where the turn's options end.
  chosen: u16,  // Which of them was played.
}

pub data Playout {
  options: List<LineId> = [],  // Each turn's legal moves, one turn after another.
  turns: List<Turn> = [],
}

pub fn Playout.length(self) -> Size { @turns.size }

// A measure of the time that the game took to play.
pub fn Playout.work(self) -> Size { @start(@length()) }

pub fn Playout.options_at(self, turn: Size) -> [LineId] { @options[@start(turn)..@start(turn + 1)] }

pub fn Playout.move_at(self, turn: Size) -> LineId { @options[@start(turn) + @turns[turn].chosen] }

pub fn Playout.moves(self) -> List<LineId> { List.filled_by(@length(), turn => @move_at(turn)) }

pub fn Playout.clear(edit self) {
  @options.clear()
  @turns.clear()
}

pub inline fn Playout.add_turn(edit self, options: [LineId], chosen: Size) {
  @options.extend(options)
  @turns.push(Turn { end: u32(@options.size), chosen: u16(chosen) })
}

fn Playout.start(self, turn: Size) -> Size {
  if turn == 0 { 0 } else { @turns[turn - 1].end }
}
