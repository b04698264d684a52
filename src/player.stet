// Random games that are biased by a policy.
import random { Rng }
import ./board { Board }
import ./playout { Playout }
import ./policy { Policy }

// The space that playing works in, which is kept so that it needn't allocate.
pub type Player { pub readonly opening: Board, board: Board, rng: Rng, running_totals: List<F64> }

pub fn Player.new(take opening: Board, rng: Rng) -> Player {
  Player { board: opening, opening, rng, running_totals: [] }
}

// Plays until no move remains, and overwrites `playout` with that game.
pub simd fn Player.play(edit self, policy: Policy, edit playout: Playout) {
  @board.restore(@opening)
  playout.length = 0
  while not @board.moves.is_empty() {
    @running_totals.grow_to(@board.moves.size, 0.0)
    var total = 0.0
    for index, id in @board.moves {
      total += policy.weight(id)
      @running_totals[index] = total
    }

    target = @rng.float() * total
    var chosen = 0
    while @running_totals[chosen] < target { chosen += 1 }

    option_count = @board.moves.size
    playout.begin_turn(@board.moves)
    playout.end_turn(option_count, chosen, kept: @board.play(@board.moves[chosen]))
  }
}
