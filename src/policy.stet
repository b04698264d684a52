// The weights that bias a random game, and how they learn from a good one.
import ./board { LineId, line_count }
import ./playout { Playout }

// Weights are held within these, so that no sum or quotient of them can overflow or reach 0.
const min_weight = 1e-100
const max_weight = 1e100

// This makes the learning rate 1.
const played_factor = F64(1).exp()

// A search only meets a small part of the paper's lines, so a line gets a slot for its weight when
// it's first learned about. Until then it shares slot 0, whose weight stays 1.
type Slot = u16

// A legal move is chosen in proportion to its weight. The usual description keeps the logarithms,
// but this way a playout never has to call exp.
pub type Policy {
  slots: Box<[Slot; line_count]>,
  weights: List<F64>,

  // The space that learning works in, which is kept so that it needn't allocate.
  scale_sums: List<F64>,  // One for each slot, and all zeros between calls.
  seen: List<Slot>,
  factors: List<F64>,
}

// The weights that a policy once had. A slot that it gained later had a weight of 1.
pub type Snapshot { weights: List<F64> }

pub fn Snapshot.uniform() -> Snapshot { Snapshot { weights: [] } }

pub fn Policy.uniform() -> Policy {
  Policy {
    slots: Box.of([Slot(0); line_count]),
    weights: [1.0],
    scale_sums: [0.0],
    seen: [0],
    factors: [],
  }
}

pub inline fn Policy.weight(self, id: LineId) -> F64 { @weights[Int(@slots[Int(id)])] }

pub fn Policy.save_to(self, edit snapshot: Snapshot) {
  snapshot.weights.clear()
  snapshot.weights.extend(@weights)
}

// The snapshot has to be uniform, or one of this policy's own.
pub fn Policy.restore(edit self, snapshot: Snapshot) {
  @weights[..snapshot.weights.size].copy_from(snapshot.weights)
  @weights[snapshot.weights.size..].fill(1.0)
}

inline fn Policy.own_slot(edit self, id: LineId) -> Slot {
  if @slots[Int(id)] == 0 { @add_slot(id) }
  @slots[Int(id)]
}

fn Policy.add_slot(edit self, id: LineId) {
  @slots[Int(id)] = Slot(@weights.size)
  @weights.push(1.0)
  @scale_sums.push(0.0)
  @seen.push(0)
}

// Moves the policy toward a game. At each turn, the logarithm of the played move's weight goes up
// by 1, and that of each legal move goes down by its chance under the policy as it was.
pub simd fn Policy.adapt(edit self, toward: Playout) {
  // A move's chances over all its turns add up to its weight times the sum of those turns' scales.
  var seen_count = 0
  for turn in 0..toward.length() {
    options = toward.options_at(turn)
    var total = 0.0
    for id in options {
      slot = @own_slot(id)
      total += @weights[Int(slot)]
    }

    scale = 1.0 / total
    for id in options {
      // This lists each move the first time that it comes up, without a branch.
      slot = @slots[Int(id)]
      @seen[seen_count] = slot
      seen_count += Int(@scale_sums[Int(slot)] == 0.0)
      @scale_sums[Int(slot)] += scale
    }
  }

  @factors.grow_to(seen_count, 0.0)
  seen = @seen[..seen_count]
  edit factors = @factors[..seen_count]
  for index, slot in seen {
    factors[index] = -@weights[Int(slot)] * replace(edit @scale_sums[Int(slot)], 0.0)
  }

  // As a loop of its own, this is vectorized.
  for edit factor in factors { factor = factor.exp() }

  for turn in 0..toward.length() {
    @weights[Int(@slots[Int(toward.move_at(turn))])] *= played_factor
  }

  for index, slot in seen {
    edit weight = @weights[Int(slot)]
    weight = (weight * factors[index]).clamp(min_weight, max_weight)
  }
}
