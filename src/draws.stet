// The numbers that `Rng.float` would give, made in batches so that a playout only has to read one.
import random { Rng }
import ./keys { Bounds }

const batch_size = 256

pub type Draws {
  rng: Rng,
  bits: [u64; batch_size] = [0; batch_size],
  lows: [F32; batch_size] = [0.0; batch_size],
  highs: [F32; batch_size] = [0.0; batch_size],
  used: Size = batch_size,
} where used <= batch_size

pub fn Draws.new(rng: Rng) -> Draws { Draws { rng } }

pub inline fn Draws.next(edit self) -> F64 {
  @top_up()
  @used += 1
  to_float(@bits[@used - 1])
}

// Makes sure that at least one is ready.
pub inline fn Draws.top_up(edit self) {
  if @used == batch_size { @refill() }
}

pub inline fn Draws.ready_count(self) -> Size { batch_size - @used }

pub inline fn Draws.peek(self, ahead: Size) -> F64 { to_float(@bits[@used + ahead]) }

pub inline fn Draws.peek_bounds(self, ahead: Size) -> Bounds {
  Bounds { low: @lows[@used + ahead], high: @highs[@used + ahead] }
}

pub inline fn Draws.skip(edit self, count: Size) { @used += count }

inline fn to_float(bits: u64) -> F64 { F64(bits >> 11) / F64(1 << 53) }

simd fn Draws.refill(edit self) {
  var rng = copy @rng
  for edit bits in @bits { bits = rng.next() }
  (@rng, @used) = (rng, 0)

  for index in 0..batch_size {
    draw = F32(i32(@bits[index] >> 40)) / F32(1 << 24)
    @lows[index] = draw - keys.margin_at(draw)
    @highs[index] = draw + keys.margin_at(draw)
  }
}
