// Lemmas about single words.
part of bitboards

pub proof fn bitwise(a: u64, b: u64) {
  claim every bit in 0..64 { has_bit(a & b, bit) == (has_bit(a, bit) and has_bit(b, bit)) } by bits
  claim every bit in 0..64 {
    has_bit(a & ~b, bit) == (has_bit(a, bit) and not has_bit(b, bit))
  } by bits

  claim every bit in 0..64 { has_bit(a | b, bit) == (has_bit(a, bit) or has_bit(b, bit)) } by bits
}

pub proof fn one_more_bit(word: u64, added: Bit) {
  claim every bit in 0..64 {
    has_bit(with_bit(word, added), bit) == (has_bit(word, bit) or bit == added)
  }
}

pub proof fn lowest_bit(word: u64) {
  require word != 0
  claim word.trailing_zeros() < 64 and has_bit(word, word.trailing_zeros())
  claim every bit in 0..64 {
    has_bit(word & (word - 1), bit) == (has_bit(word, bit) and bit != word.trailing_zeros())
  }
}

pub spec fn is_full(dots: u64, start: Int, length: Int) -> Bool {
  every bit in start..start + length { has_bit(dots, bit) }
}

pub proof fn one_bit_longer(dots: u64, start: Int, length: Int) {
  require length >= 0
  claim is_full(dots, start, length + 1)
    == (is_full(dots, start, length) and has_bit(dots, start + length))
  claim lacks_one(dots, start, length + 1)
    == if has_bit(dots, start + length) {
      lacks_one(dots, start, length)
    } else {
      is_full(dots, start, length)
    }
}

pub proof fn first_gap(dots: u64, start: Bit, length: LineLength) {
  require start + length <= 64, lacks_one(dots, start, length)
  claim is_only_gap(dots, start, length, start + (~dots >> start).trailing_zeros())
  claim is_only_gap(dots, start, length, (~dots & (u64.max_value() <<% start)).trailing_zeros())
}

pub proof fn tracks_cross(track: Track, bit: Bit, x: Bit, y: Bit) {
  claim (x_at(track, bit) == x and y_at(track, bit) == y)
    == (track == track_through(x, y, track / 64) and bit == bit_through(x, y, track / 64))
}

// Whether these are the starts of the lines of this length that lack no dot, and just one.
pub spec fn has_counted(dots: u64, length: Int, full: u64, one_short: u64) -> Bool {
  opaque

  every start in 0..64 {
    has_bit(full, start) == is_full(dots, start, length)
      and has_bit(one_short, start) == lacks_one(dots, start, length)
  }
}

pub proof fn count_next(dots: u64, length: Bit, full: u64, one_short: u64) {
  spec has_dot = dots >> length

  require has_counted(dots, length, full, one_short)

  claim has_counted(dots, length + 1, full & has_dot, (one_short & has_dot) | (full & ~has_dot))

  prove every start in 0..64 {
    has_bit(full & has_dot, start) == (has_bit(full, start) and has_bit(dots, start + length))
  } by bits

  prove every start in 0..64 {
    has_bit((one_short & has_dot) | (full & ~has_dot), start)
      == if has_bit(dots, start + length) {
        has_bit(one_short, start)
      } else {
        has_bit(full, start)
      }
  } by bits

  prove every start in 0..64 {
    has_bit(full & has_dot, start) == is_full(dots, start, length + 1)
      and has_bit((one_short & has_dot) | (full & ~has_dot), start)
        == lacks_one(dots, start, length + 1)
  } by {
    one_bit_longer(dots, start, length)
  }
}

pub proof fn blank_lacks_more(start: Int, length: LineLength) {
  claim not lacks_one(0, start, length)

  prove not has_bit(0, start) and not has_bit(0, start + 1)
}

// A new dot fills the open lines through it, and makes no difference to lines that miss it.
pub proof fn dot_changes_its_lines(dots: u64, start: Int, length: LineLength, added: Bit) {
  require not has_bit(dots, added)
  claim if start <= added < start + length {
    not (lacks_one(dots, start, length) and lacks_one(with_bit(dots, added), start, length))
  } else {
    lacks_one(dots, start, length) == lacks_one(with_bit(dots, added), start, length)
  }

  one_more_bit(dots, added)
  unfold lacks_one(dots, start, length)
  unfold lacks_one(with_bit(dots, added), start, length)
  if not start <= added < start + length {
    prove every gap in start..start + length {
      is_only_gap(dots, start, length, gap)
        == is_only_gap(with_bit(dots, added), start, length, gap)
    }
  }
}

pub spec fn dot_count(dots: u64, start: Bit, length: Bit) -> Int {
  ((dots >> start) & ((u64(1) << length) - 1)).count_ones()
}

pub proof fn gaps_by_count(dots: u64, start: Bit, length: Bit) {
  require length <= 5
  decreases length
  claim 0 <= dot_count(dots, start, length) <= length
  claim is_full(dots, start, length) == (dot_count(dots, start, length) == length)
  claim lacks_one(dots, start, length) == (dot_count(dots, start, length) == length - 1)

  if length > 0 {
    gaps_by_count(dots, start, length - 1)
    one_bit_longer(dots, start, length - 1)
    prove dot_count(dots, start, length)
      == dot_count(dots, start, length - 1) + Int(has_bit(dots, start + length - 1)) by bits
  }
}

pub proof fn join_without_repeats(first: [LineId], second: [LineId]) {
  require has_no_repeats(first), has_no_repeats(second), every id in first { not second.has(id) }
  claim has_no_repeats(first + second)
}
