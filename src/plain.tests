// Playing and learning as they were first written, one number at a time. A seed has to give the
// same games in every release and on every processor, so the fast code must match this to the bit.
import random { Rng }
import ./board { Board, LineId, line_count }

pub data PlainPolicy { weights: List<F64> = List.filled(line_count, 1.0) }

pub data PlainPlayout { moves: List<LineId> = [], options: List<List<LineId>> = [] }

pub data PlainPlayer { opening: Board, rng: Rng }

pub fn PlainPlayer.new(opening: Board, seed: Int) -> PlainPlayer {
  PlainPlayer { opening, rng: random.new(seed) }
}

pub fn PlainPlayer.play(edit self, policy: PlainPolicy) -> PlainPlayout {
  var board = copy @opening, playout = PlainPlayout {}
  while not board.moves.is_empty() {
    target = @rng.float() * policy.total(board.moves)
    var chosen = 0, running_total = policy.weights[Int(board.moves[0])]
    while running_total < target {
      chosen += 1
      running_total += policy.weights[Int(board.moves[chosen])]
    }

    playout.moves.push(board.moves[chosen])
    playout.options.push(board.moves)
    _ = board.play(board.moves[chosen])
  }

  playout
}

pub fn PlainPolicy.adapt(edit self, toward: PlainPlayout) {
  var scale_sums = Map<LineId, F64>()
  for options in toward.options {
    scale = 1.0 / @total(options)
    for id in options { scale_sums.get_or_insert(id, 0.0) += scale }
  }

  played = Set.of(toward.moves)
  for id, scale_sum in scale_sums {
    edit weight = @weights[Int(id)]
    factor = (-weight * scale_sum).exp()
    if played.has(id) { weight *= F64(1).exp() }
    weight = (weight * factor).clamp(1e-100, 1e100)
  }
}

fn PlainPolicy.total(self, options: [LineId]) -> F64 {
  var total = 0.0
  for id in options { total += @weights[Int(id)] }
  total
}
