// A key packs a move into one vector lane: its weight as an F32, with its id in the lowest bits.
// Keys can be added up as floats, and compared as integers. They're only good for an estimate, so
// a choice that's made from them has to leave a margin.
import ./board { LineId, line_count }

pub type Key = u32

const id_bits = u32(line_count - 1)

// A lighter weight is raised to this, which keeps clear of the slow subnormal numbers.
const lightest = 1e-37

// This covers the error in the sum of 32 weights that were raised.
pub const absolute_margin = F32(1e-30)

// A lane with no move in it is 0, so no key is.
pub spec fn stands_for(key: Key, id: LineId) -> Bool { key != 0 and id_of(key) == id }

// A weight that's too large for an F32 becomes a NaN, which no estimate accepts.
pub inline fn key_of(id: LineId, weight: F64) -> Key {
  claim stands_for(result, id)

  raised = F32(max(weight, lightest))
  prove raised >= 9e-38 or raised.is_nan()
  (raised.bits() & ~id_bits) | u32(id)
}

pub inline fn id_of(key: Key) -> LineId { LineId(key & id_bits) }

// If some keys' share of the total is outside these, their exact share is on that side of the draw.
pub data Bounds { low: F32 = 0.0, high: F32 = 0.0 }

// The id moves a weight by under 1 part in 512, which moves a share p by under p * (1 - p) / 255.
// Rounding the sums and the draw adds less than 1e-6.
pub inline fn margin_at(draw: F32) -> F32 { draw * (1.0 - draw) * (1.0 / 240.0) + 2e-6 }
