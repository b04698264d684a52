// Random games that are biased by a policy, and how a policy learns from a good one.
import random { Rng }
import ./board { Board, LineId, line_count }

// Weights are held within these, so that no sum or quotient of them can overflow or reach 0.
const min_weight = 1e-100
const max_weight = 1e100

// This makes the learning rate 1.
const played_factor = F64(1).exp()

// A legal move is chosen in proportion to its weight. The usual description keeps the logarithms,
// but this way a playout never has to call exp.
pub type Policy { weights: Box<[F64; line_count]> }

// A finished game, with the choice that it had at each turn, so that learning needn't replay it.
pub type Playout {
  pub readonly moves: List<LineId> = [],
  options: List<LineId> = [],  // Each turn's legal moves, one turn after another.
  turn_ends: List<Size> = [],  // Where each turn's options end.
}

// The space that playing and learning work in, which is kept so that they needn't allocate.
pub type Player {
  pub readonly opening: Board,
  board: Board,
  rng: Rng,
  running_totals: Box<[F64; line_count]>,
  scale_sums: Box<[F64; line_count]>,  // All zeros between calls.
  seen: Box<[LineId; line_count + 1]>,
  factors: Box<[F64; line_count]>,
}

pub fn Policy.uniform() -> Policy { Policy { weights: Box.of([1.0; line_count]) } }

pub fn Policy.copy_from(edit self, other: Policy) { @weights[..].copy_from(other.weights[..]) }

pub fn Playout.new() -> Playout { Playout {} }

pub fn Playout.length(self) -> Size { @moves.size }

// A measure of the time that the game took to play.
pub fn Playout.work(self) -> Size { @options.size }

pub fn Player.new(take opening: Board, rng: Rng) -> Player {
  Player {
    board: opening,
    opening,
    rng,
    running_totals: Box.of([0.0; line_count]),
    scale_sums: Box.of([0.0; line_count]),
    seen: Box.of([LineId(0); line_count + 1]),
    factors: Box.of([0.0; line_count]),
  }
}

// Plays until no move remains, and overwrites `playout` with that game.
pub simd fn Player.play(edit self, policy: Policy, edit playout: Playout) {
  @board.restore(@opening)
  playout.moves.clear()
  playout.options.clear()
  playout.turn_ends.clear()
  while not @board.moves.is_empty() {
    var total = 0.0
    for index, id in @board.moves {
      total += policy.weights[Int(id)]
      @running_totals[index] = total
    }

    target = @rng.float() * total
    var chosen = 0
    while @running_totals[chosen] < target { chosen += 1 }

    playout.moves.push(@board.moves[chosen])
    playout.options.extend(@board.moves)
    playout.turn_ends.push(playout.options.size)
    @board.play(@board.moves[chosen])
  }
}

// Moves the policy toward a game. At each turn, the logarithm of the played move's weight goes up
// by 1, and that of each legal move goes down by its chance under the policy as it was.
pub simd fn Player.adapt(edit self, edit policy: Policy, toward: Playout) {
  // A move's chances over all its turns add up to its weight times the sum of those turns' scales.
  var start = 0, seen_count = 0
  for end in toward.turn_ends {
    options = toward.options[start..end]
    var total = 0.0
    for id in options { total += policy.weights[Int(id)] }
    scale = 1.0 / total
    for id in options {
      // This lists each move the first time that it comes up, without a branch.
      @seen[seen_count] = id
      seen_count += Int(@scale_sums[Int(id)] == 0.0)
      @scale_sums[Int(id)] += scale
    }

    start = end
  }

  seen = @seen[..seen_count]
  edit factors = @factors[..seen_count]
  for index, id in seen {
    factors[index] = -policy.weights[Int(id)] * replace(edit @scale_sums[Int(id)], 0.0)
  }

  // As a loop of its own, this is vectorized.
  for edit factor in factors { factor = factor.exp() }

  for id in toward.moves { policy.weights[Int(id)] *= played_factor }
  for index, id in seen {
    edit weight = policy.weights[Int(id)]
    weight = (weight * factors[index]).clamp(min_weight, max_weight)
  }
}
