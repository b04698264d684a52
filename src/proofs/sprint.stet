// Lemmas about a sprint's turn.
part of sprint

spec fn first_gap(dots: Words, id: LineId) -> Int {
  (~dots[Int(id) / 64] & (u64.max_value() <<% (Int(id) % 64))).trailing_zeros()
}

spec fn without_dot(dots: u64, first: Bit) -> u64 { dots & ~(u64(1 << reach) <<% first) }

// Whether the line that starts `k` bits after `first` runs through the new dot, and is open.
spec fn opens(dots: u64, allowed: u64, first: Int, k: Int, length: LineLength) -> Bool {
  k <= reach < k + length and has_bit(allowed, first + k) and lacks_one(dots, first + k, length)
}

proof fn window_finds_opened(starts: u8, dots: u64, allowed: u64, first: Bit, length: LineLength) {
  spec window = (dots >> first) & 511

  require first + reach < 64, length <= reach + 1, is_window_entry(starts, window, length)

  claim dots | (u64(1 << reach) <<% first) == with_bit(dots, first + reach)
  claim u64(starts) & (allowed >> first) < 256
  claim every k in 0..8 {
    has_bit(u64(starts) & (allowed >> first), k)
      == opens(with_bit(dots, first + reach), allowed, first, k, length)
  }

  prove every k in 0..8 {
    has_bit(u64(starts) & (allowed >> first), k)
      == (has_bit(starts, k) and has_bit(allowed, first + k))
  } by bits

  prove every k in 0..5 {
    dot_count(with_bit(window, reach), k, length)
      == dot_count(with_bit(dots, first + reach), first + k, length)
  } by bits

  prove every k in 0..5 {
    lacks_one(with_bit(window, reach), k, length)
      == lacks_one(with_bit(dots, first + reach), first + k, length)
  } by {
    bitboards.gaps_by_count(with_bit(window, reach), k, length)
    bitboards.gaps_by_count(with_bit(dots, first + reach), first + k, length)
  }
}

// Whether the selection is the open lines through the dot, in this direction and the next.
spec fn selects_opened(
  part: Selection,
  direction: Int,
  dot: Crossing,
  dots: Words,
  allowed: Words,
  length: LineLength,
) -> Bool {
  opaque

  part.is_distinct() and every id: LineId {
    part.has(id)
      == (direction <= Int(id) / 4096 <= direction + 1
        and runs_through(id, length, dot.x(), dot.y())
        and is_open(dots, allowed, length, id))
  }
}

proof fn pair_selects_opened(
  part: Selection,
  direction: Int,
  table: KeyTable,
  dot: Crossing,
  dots: Words,
  allowed: Words,
  length: LineLength,
) {
  require has_every_key(table),
    dot.is_at(dot.x(), dot.y()),
    0 <= direction <= 2,
    length <= reach + 1
  require every half in 0..2 {
    every k in 0..8 {
      part.row[8 * half + k] == table[dot.first_line(direction + half) + k]
        and has_bit(part.lanes, 8 * half + k) == opens(
          dots[dot.track(direction + half)],
          allowed[dot.track(direction + half)],
          dot.first_bit(direction + half),
          k,
          length,
        )
    }
  }

  claim selects_opened(part, direction, dot, dots, allowed, length)

  prove every lane in 0..16 {
    if has_bit(part.lanes, lane) {
      part.row[lane] != 0
        and id_of(part.row[lane]) == dot.first_line(direction + lane / 8) + lane % 8
        and Int(id_of(part.row[lane])) / 4096 == direction + lane / 8
        and runs_through(id_of(part.row[lane]), length, dot.x(), dot.y())
        and is_open(dots, allowed, length, id_of(part.row[lane]))
    }
  } by {
    prove part.row[8 * (lane / 8) + lane % 8]
      == table[dot.first_line(direction + lane / 8) + lane % 8]
  }

  prove every id: LineId {
    if direction <= Int(id) / 4096 <= direction + 1
        and runs_through(id, length, dot.x(), dot.y())
        and is_open(dots, allowed, length, id) {
      part.has(id)
    }
  } by {
    spec (half, k) = (Int(id) / 4096 - direction, Int(id) - dot.first_line(Int(id) / 4096))
    prove 0 <= k < 8
    prove has_bit(part.lanes, 8 * half + k) and id_of(part.row[8 * half + k]) == id
  }
}

spec fn survives(id: LineId, played: LineId, dot: Crossing, sheet: Sheet) -> Bool {
  not is_near(played, id, sheet.clash_distance())
    and not runs_through(id, sheet.puzzle.line_length, dot.x(), dot.y())
}

spec fn selects_survivors(part: Selection, played: LineId, dot: Crossing, sheet: Sheet) -> Bool {
  every k in 0..16 {
    if part.row[k] == 0 or Int(id_of(part.row[k])) % 64 + sheet.puzzle.line_length <= 64 {
      has_bit(part.lanes, k)
        == (part.row[k] != 0 and survives(id_of(part.row[k]), played, dot, sheet))
    }
  }
}

proof fn direction_of_key(key: Key) { claim Int((key >> 12) & 7) & 3 == Int(id_of(key)) / 4096 }

proof fn clashes_are_a_range(key: Key, played: LineId, distance: u32, length: LineLength) {
  require distance < length <= reach + 1,
    Int(played) % 64 + length <= 64,
    Int(id_of(key)) % 64 + length <= 64
  claim ((key <<% id_shift) -% ((u32(played) << id_shift) -% (distance << id_shift))
      > (2 * distance) << id_shift)
    == not is_near(played, id_of(key), distance)
}

proof fn lines_through_are_a_range(key: Key, dot: Crossing, length: LineLength) {
  spec id = id_of(key)
  spec field = u32(dot.field(Int(id) / 4096))

  require dot.is_at(dot.x(), dot.y()), length <= reach + 1

  claim ((field -% (key -% reach)) <<% field_shift > (length - 1) << field_shift)
    == not runs_through(id, length, dot.x(), dot.y())

  prove (field -% (key -% reach)) <<% field_shift
    == ((Int(field) % 4096 + reach + 4096 - Int(id) % 4096) % 4096) << field_shift by bits
}
