test "the draws are the generator's floats, and lie between their bounds" (seed: Int) {
  var draws = Draws(random.new(seed)), rng = random.new(seed)
  for _ in 0..batch_size + 10 {
    draws.top_up()
    bounds = draws.peek_bounds(0)
    draw = draws.next()
    expect draw == rng.float() and F64(bounds.low) < draw < F64(bounds.high)
  }
}
