// The weights that bias a random game, and how they learn from a good one.
import masks
import ./board { LineId, line_count }
import ./keys { Key, key_of }
import ./lesson { Lesson, move_padding, played_flag }

// Weights are held within these, so that no sum or quotient of them can overflow or reach 0.
const min_weight = 1e-100
const max_weight = 1e100

// This makes the learning rate 1.
const played_factor = F64(1).exp()

// The spare keys let a row be read from any line.
pub type KeyTable = [Key; line_count + 8]

// A legal move is chosen in proportion to its weight. The usual description keeps the logarithms,
// but this way a playout never has to call exp.
pub type Policy {
  weights: Box<[F64; line_count]>,
  pub readonly keys: Box<KeyTable>,  // These follow the weights.

  // A search only meets a small part of the paper's lines, and the rest keep a weight of 1.
  met: List<LineId>,
  met_bits: [u64; line_count / 64],
}
  claim has_every_key(@keys)

pub spec fn has_every_key(table: KeyTable) -> Bool {
  every id in 0..line_count { keys.stands_for(table[id], LineId(id)) }
}

// The weights that a policy once had, for the lines that it had met by then.
pub type Snapshot { weights: List<F64> }

pub fn Snapshot.uniform() -> Snapshot { Snapshot { weights: [] } }

pub fn Policy.uniform() -> Policy {
  var table = Box.of([Key(0); line_count + 8])
  for id in 0..line_count { table[id] = key_of(LineId(id), 1.0) }
  Policy {
    weights: Box.of([1.0; line_count]),
    keys: table,
    met: [],
    met_bits: [0; line_count / 64],
  }
}

inline fn Policy.weight(self, id: LineId) -> F64 { @weights[Int(id)] }

// Returns which of the options a draw from 0 to 1 picks. `running_totals` is scratch space.
pub inline fn Policy.choose(
  self,
  options: [LineId],
  draw: F64,
  edit running_totals: [F64],
) -> Size {
  var total = 0.0
  for index, id in options {
    total += @weight(id)
    running_totals[index] = total
  }

  var chosen = 0
  while running_totals[chosen] < draw * total { chosen += 1 }
  chosen
}

pub fn Policy.save_to(self, edit snapshot: Snapshot) {
  snapshot.weights.grow_to(@met.size, 1.0)
  for index, id in @met { snapshot.weights[index] = @weight(id) }
}

// The snapshot has to be uniform, or one of this policy's own.
pub simd fn Policy.restore(edit self, snapshot: Snapshot) {
  for index in 0..@met.size {
    @set_weight(@met[index], snapshot.weights.get(index) else 1.0)
  }
}

inline fn Policy.set_weight(edit self, id: LineId, weight: F64) {
  @weights[Int(id)] = weight
  @keys[Int(id)] = key_of(id, weight)
}

inline fn Policy.meet(edit self, id: LineId) {
  (word, bit) = (Int(id) >> 6, u64(1) << (Int(id) & 63))
  if @met_bits[word] & bit == 0 {
    @met_bits[word] |= bit
    @met.push(id)
  }
}

const lanes = move_padding

// Some moves' new weights are `scaled * exp(exponent)`.
type Updates { scaled: [F64; lanes] = [0.0; lanes], exponents: [F64; lanes] = [0.0; lanes] }

// Moves the policy toward a game. At each turn, the logarithm of the played move's weight goes up
// by 1, and that of each legal move goes down by its chance under the policy as it was.
pub simd fn Policy.adapt(edit self, edit toward: Lesson) {
  toward.add_up(@weights)

  // Reading, exp and writing are each slow to finish, so a pass does them for different moves.
  var updates = Updates {}, weights = [0.0; lanes], has_new_move = false
  for at in 0..toward.move_count + 2 * lanes by lanes {
    if at >= 2 * lanes {
      @set_weights(toward.moves[at - 2 * lanes..at - lanes], weights)
    }

    if lanes <= at < toward.move_count + lanes {
      // In a helper, this would get a slower version of exp.
      for k in 0..lanes { weights[k] = updates.exponents[k].exp() }
      for k in 0..lanes {
        weights[k] = (updates.scaled[k] * weights[k]).clamp(min_weight, max_weight)
      }
    }

    if at < toward.move_count { has_new_move |= @read_updates(toward, at, edit updates) }
  }

  if has_new_move {
    for move in toward.moves[..toward.move_count] { @meet(line_of(move)) }
  }
}

// Returns whether any of these moves may not have been met before.
inline fn Policy.read_updates(self, lesson: Lesson, at: Size, edit updates: Updates) -> Bool {
  (moves, places) = (lesson.moves[at..at + lanes], lesson.last_places[at..at + lanes])
  sums = lesson.sums_at<lanes>(places)
  var weights = [0.0; lanes]
  for k in 0..lanes { weights[k] = @weight(line_of(moves[k])) }

  // A move's chances over all its turns add up to its weight times the sum of those turns' scales.
  for k in 0..lanes { updates.exponents[k] = -weights[k] * sums[k] }
  played = masks.bitmask_x16(k => moves[k] >= played_flag)
  for k in 0..lanes {
    updates.scaled[k] = if (played >> k) & 1 != 0 { weights[k] * played_factor } else { weights[k] }
  }

  masks.bitmask_x16(k => weights[k] == 1.0 and places[k] != 0) != 0
}

inline fn Policy.set_weights(edit self, moves: [u32], weights: [F64; lanes]) {
  var row = [Key(0); lanes]
  for k in 0..lanes { row[k] = key_of(line_of(moves[k]), weights[k]) }
  for k in 0..lanes { @weights[Int(keys.id_of(row[k]))] = weights[k] }
  for k in 0..lanes { @keys[Int(keys.id_of(row[k]))] = row[k] }
}

inline fn line_of(move: u32) -> LineId { LineId(move & (line_count - 1)) }
