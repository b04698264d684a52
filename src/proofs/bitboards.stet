// Lemmas about words and lists.
part of bitboards

pub spec fn is_full(dots: u64, start: Int, length: Int) -> Bool {
  every bit in start..start + length { has_bit(dots, bit) }
}

pub proof fn one_bit_longer(dots: u64, start: Int, length: Int) {
  require length >= 0
  claim is_full(dots, start, length + 1)
    == (is_full(dots, start, length) and has_bit(dots, start + length))
  claim lacks_one(dots, start, length + 1)
    == if has_bit(dots, start + length) {
      lacks_one(dots, start, length)
    } else {
      is_full(dots, start, length)
    }
}

pub proof fn first_gap(dots: u64, start: Bit, length: LineLength) {
  require start + length <= 64, lacks_one(dots, start, length)
  claim is_only_gap(dots, start, length, start + (~dots >> start).trailing_zeros())
  claim is_only_gap(dots, start, length, (~dots & (u64.max_value() <<% start)).trailing_zeros())
}

pub proof fn tracks_cross(track: Track, bit: Bit, x: Bit, y: Bit) {
  claim (x_at(track, bit) == x and y_at(track, bit) == y)
    == (track == track_through(x, y, track / 64) and bit == bit_through(x, y, track / 64))
}

// Whether these are the starts of the lines of this length that lack no dot, and just one.
pub spec fn has_counted(dots: u64, length: Int, full: u64, one_short: u64) -> Bool {
  opaque

  every start in 0..64 {
    has_bit(full, start) == is_full(dots, start, length)
      and has_bit(one_short, start) == lacks_one(dots, start, length)
  }
}

pub proof fn count_next(dots: u64, length: Bit, full: u64, one_short: u64) {
  spec has_dot = dots >> length

  require has_counted(dots, length, full, one_short)

  claim has_counted(dots, length + 1, full & has_dot, (one_short & has_dot) | (full & ~has_dot))

  prove every start in 0..64 {
    has_bit(full & has_dot, start) == is_full(dots, start, length + 1)
      and has_bit((one_short & has_dot) | (full & ~has_dot), start)
        == lacks_one(dots, start, length + 1)
  } by {
    one_bit_longer(dots, start, length)
  }
}

pub proof fn blank_lacks_more(start: Int, length: LineLength) {
  claim not lacks_one(0, start, length)
}

// A new dot fills the open lines through it, and makes no difference to lines that miss it.
pub proof fn dot_changes_its_lines(dots: u64, start: Int, length: LineLength, added: Bit) {
  require not has_bit(dots, added)
  claim if start <= added < start + length {
    not (lacks_one(dots, start, length) and lacks_one(with_bit(dots, added), start, length))
  } else {
    lacks_one(dots, start, length) == lacks_one(with_bit(dots, added), start, length)
  }
}

pub spec fn dot_count(dots: u64, start: Bit, length: Bit) -> Int {
  ((dots >> start) & ((u64(1) << length) - 1)).count_ones()
}

pub proof fn gaps_by_count(dots: u64, start: Bit, length: Bit) {
  require length <= 5
  decreases length
  claim 0 <= dot_count(dots, start, length) <= length
  claim is_full(dots, start, length) == (dot_count(dots, start, length) == length)
  claim lacks_one(dots, start, length) == (dot_count(dots, start, length) == length - 1)

  if length > 0 {
    gaps_by_count(dots, start, length - 1)
    one_bit_longer(dots, start, length - 1)
    prove dot_count(dots, start, length)
      == dot_count(dots, start, length - 1) + Int(has_bit(dots, start + length - 1)) by bits
  }
}

pub proof fn join_without_repeats(first: [LineId], second: [LineId]) {
  require has_no_repeats(first), has_no_repeats(second), every id in first { not second.has(id) }
  claim has_no_repeats(first + second)
}
