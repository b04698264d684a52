// Lemmas about a sprint's turn.
part of sprint

spec fn first_gap(dots: Words, id: LineId) -> Int {
  (~dots[Int(id) / 64] & (u64.max_value() <<% (Int(id) % 64))).trailing_zeros()
}

spec fn without_dot(dots: u64, first: Bit) -> u64 { dots & ~(u64(1 << reach) <<% first) }

// Whether the line that starts `k` bits after `first` runs through the new dot, and is open.
spec fn opens(dots: u64, allowed: u64, first: Int, k: Int, length: LineLength) -> Bool {
  k <= reach < k + length and has_bit(allowed, first + k) and lacks_one(dots, first + k, length)
}

proof fn window_finds_opened(starts: u8, dots: u64, allowed: u64, first: Bit, length: LineLength) {
  spec window = (dots >> first) & 511

  require first + reach < 64, length <= reach + 1, is_window_entry(starts, window, length)

  claim dots | (u64(1 << reach) <<% first) == with_bit(dots, first + reach)
  claim u64(starts) & (allowed >> first) < 256
  claim every k in 0..8 {
    has_bit(u64(starts) & (allowed >> first), k)
      == opens(with_bit(dots, first + reach), allowed, first, k, length)
  }

  prove every k in 0..5 {
    dot_count(with_bit(window, reach), k, length)
      == dot_count(with_bit(dots, first + reach), first + k, length)
  } by bits

  prove every k in 0..5 {
    lacks_one(with_bit(window, reach), k, length)
      == lacks_one(with_bit(dots, first + reach), first + k, length)
  } by {
    bitboards.gaps_by_count(with_bit(window, reach), k, length)
    bitboards.gaps_by_count(with_bit(dots, first + reach), first + k, length)
  }
}

// Whether the selection is the open lines through the dot, in this direction and the next.
spec fn selects_opened(
  part: Selection,
  direction: Int,
  dot: Crossing,
  dots: Words,
  allowed: Words,
  length: LineLength,
) -> Bool {
  opaque

  part.is_distinct() and every id: LineId {
    part.has(id)
      == (direction <= Int(id) / 4096 <= direction + 1
        and runs_through(id, length, dot.x(), dot.y())
        and is_open(dots, allowed, length, id))
  }
}

proof fn pair_selects_opened(
  part: Selection,
  direction: Int,
  table: KeyTable,
  dot: Crossing,
  dots: Words,
  allowed: Words,
  length: LineLength,
) {
  require has_every_key(table),
    dot.is_at(dot.x(), dot.y()),
    0 <= direction <= 2,
    length <= reach + 1
  require every half in 0..2 {
    every k in 0..8 {
      part.row[8 * half + k] == table[dot.first_line(direction + half) + k]
        and has_bit(part.lanes, 8 * half + k) == opens(
          dots[dot.track(direction + half)],
          allowed[dot.track(direction + half)],
          dot.first_bit(direction + half),
          k,
          length,
        )
    }
  }

  claim selects_opened(part, direction, dot, dots, allowed, length)

  prove every lane in 0..16 {
    if has_bit(part.lanes, lane) {
      part.row[lane] != 0
        and id_of(part.row[lane]) == dot.first_line(direction + lane / 8) + lane % 8
        and Int(id_of(part.row[lane])) / 4096 == direction + lane / 8
        and runs_through(id_of(part.row[lane]), length, dot.x(), dot.y())
        and is_open(dots, allowed, length, id_of(part.row[lane]))
    }
  } by {
    prove part.row[8 * (lane / 8) + lane % 8]
      == table[dot.first_line(direction + lane / 8) + lane % 8]
  }

  prove every id: LineId {
    if direction <= Int(id) / 4096 <= direction + 1
        and runs_through(id, length, dot.x(), dot.y())
        and is_open(dots, allowed, length, id) {
      part.has(id)
    }
  }
}

spec fn survives(id: LineId, played: LineId, dot: Crossing, sheet: Sheet) -> Bool {
  not is_near(played, id, sheet.clash_distance())
    and not runs_through(id, sheet.puzzle.line_length, dot.x(), dot.y())
}

spec fn selects_survivors(part: Selection, played: LineId, dot: Crossing, sheet: Sheet) -> Bool {
  every k in 0..16 {
    if part.row[k] == 0 or Int(id_of(part.row[k])) % 64 + sheet.puzzle.line_length <= 64 {
      has_bit(part.lanes, k)
        == (part.row[k] != 0 and survives(id_of(part.row[k]), played, dot, sheet))
    }
  }
}

proof fn direction_of_key(key: Key) { claim Int((key >> 12) & 7) & 3 == Int(id_of(key)) / 4096 }

proof fn clashes_are_a_range(key: Key, played: LineId, distance: u32, length: LineLength) {
  require distance < length <= reach + 1,
    Int(played) % 64 + length <= 64,
    Int(id_of(key)) % 64 + length <= 64
  claim ((key <<% id_shift) -% ((u32(played) << id_shift) -% (distance << id_shift))
      > (2 * distance) << id_shift)
    == not is_near(played, id_of(key), distance)
}

proof fn lines_through_are_a_range(key: Key, dot: Crossing, length: LineLength) {
  spec id = id_of(key)
  spec field = u32(dot.field(Int(id) / 4096))

  require dot.is_at(dot.x(), dot.y()), length <= reach + 1

  claim ((field -% (key -% reach)) <<% field_shift > (length - 1) << field_shift)
    == not runs_through(id, length, dot.x(), dot.y())

  prove (field -% (key -% reach)) <<% field_shift
    == ((Int(field) % 4096 + reach + 4096 - Int(id) % 4096) % 4096) << field_shift by bits
}

// Whether the rows have these moves. The second row isn't kept up while the first has them all.
spec fn mirror(front: Row, back: Row, ids: [LineId]) -> Bool {
  opaque

  ids.size <= max_options and mirrors(front, ids, 0) and (ids.size <= 16 or mirrors(back, ids, 16))
}

spec fn mirrors(row: Row, ids: [LineId], from: Int) -> Bool {
  every k in 0..16 {
    if ids.get(from + k) is some(id) { stands_for(row[k], id) } else { row[k] == 0 }
  }
}

spec fn MoveList.stands_for(self, ids: [LineId]) -> Bool {
  @count == ids.size and mirror(@front, @back, ids) and (@count == 0 or @guess != 0)
}

// No move is listed twice, so only one lane has the guess.
proof fn right_guess(front: Row, back: Row, ids: [LineId], guess: Key, guessed: u32, passed: u32) {
  require mirror(front, back, ids), has_no_repeats(ids), guess != 0, passed + 1 == guessed
  require every k in 0..32 {
    has_bit(guessed, k)
      == if k < 16 { front[k] == guess } else { ids.size > 16 and back[k - 16] == guess }
  }

  claim passed.count_ones() < ids.size and ids[passed.count_ones()] == id_of(guess)

  unfold mirror(front, back, ids)
  spec lane = guessed.trailing_zeros()
  prove lane < 32 and has_bit(guessed, lane) by bits

  prove every k in 0..32 { has_bit(guessed, k) == (k == lane) }
  prove passed.count_ones() == lane by bits
}

proof fn selection_has_a_key(part: Selection) {
  require part.is_distinct()
  claim part.count() == 0 or any k in 0..16 { has_bit(part.lanes, k) and part.row[k] != 0 }
}

// Whether the two selections are the listed moves that survive a turn.
spec fn select_survivors(
  kept: Selection,
  later: Selection,
  ids: [LineId],
  played: LineId,
  dot: Crossing,
  sheet: Sheet,
) -> Bool {
  opaque

  kept.is_distinct() and later.is_distinct() and every id: LineId {
    (kept.has(id) or later.has(id)) == (ids.has(id) and survives(id, played, dot, sheet))
      and not (kept.has(id) and later.has(id))
  }
}

proof fn rows_select_survivors(
  kept: Selection,
  later: Selection,
  ids: [LineId],
  played: LineId,
  dot: Crossing,
  sheet: Sheet,
) {
  require mirror(kept.row, later.row, ids), has_no_repeats(ids)
  require every id in ids { Int(id) % 64 + sheet.puzzle.line_length <= 64 }
  require selects_survivors(kept, played, dot, sheet)
  require if ids.size > 16 {
    selects_survivors(later, played, dot, sheet)
  } else {
    later.lanes == 0
  }

  claim select_survivors(kept, later, ids, played, dot, sheet)
    and kept.is_distinct()
    and later.is_distinct()

  unfold mirror(kept.row, later.row, ids)
}

// Whether this listed move's dot and line are all that differ between two positions.
spec fn is_turn(
  sheet: Sheet,
  id: LineId,
  dot: Crossing,
  dots: Words,
  allowed: Words,
  next_dots: Words,
  next_allowed: Words,
) -> Bool {
  is_blank_at(dots, dot.x(), dot.y())
    and adds_dot(dots, next_dots, dot.x(), dot.y())
    and bars_clashes(allowed, next_allowed, id, sheet.clash_distance())
}

proof fn turn_changes_line(
  sheet: Sheet,
  id: LineId,
  dot: Crossing,
  dots: Words,
  allowed: Words,
  next_dots: Words,
  next_allowed: Words,
  other: LineId,
) {
  spec length = sheet.puzzle.line_length
  spec (was_open, is_open_now) =
    (is_open(dots, allowed, length, other), is_open(next_dots, next_allowed, length, other))

  require is_turn(sheet, id, dot, dots, allowed, next_dots, next_allowed)

  claim runs_through(other, length, dot.x(), dot.y())
    or is_open_now == (was_open and survives(other, id, dot, sheet))

  if Int(other) / 64 == track_through(dot.x(), dot.y(), Int(other) / 4096) {
    bitboards.dot_changes_its_lines(
      dots[Int(other) / 64],
      Int(other) % 64,
      length,
      bit_through(dot.x(), dot.y(), Int(other) / 4096),
    )
  }
}

spec fn NextList.keys(self) -> [Key] {
  @kept.keys() + @later.keys() + @straight.keys() + @diagonal.keys()
}

// Whether no key is missing, and there's a guess unless the list is empty.
spec fn NextList.is_sound(self) -> Bool {
  not @keys().has(0) and (@keys().size == 0 or @guess != 0)
}

// Whether this selects the list's survivors, and its guess is as heavy as any key that it selects.
spec fn NextList.follows(
  self,
  list: MoveList,
  played: LineId,
  dot: Crossing,
  sheet: Sheet,
) -> Bool {
  @kept.row == list.front
    and @later.row == list.back
    and selects_survivors(@kept, played, dot, sheet)
    and (if list.count > 16 {
      selects_survivors(@later, played, dot, sheet)
    } else {
      @later.lanes == 0
    })
    and is_at_most(@kept, @guess)
    and is_at_most(@later, @guess)
    and is_at_most(@straight, @guess)
    and is_at_most(@diagonal, @guess)
}

spec fn is_at_most(part: Selection, limit: Key) -> Bool {
  every k in 0..16 {
    if has_bit(part.lanes, k) { part.row[k] <= limit }
  }
}

// The survivors and the opened lines make up the next list.
proof fn next_list(
  sheet: Sheet,
  id: LineId,
  dot: Crossing,
  dots: Words,
  allowed: Words,
  next_dots: Words,
  next_allowed: Words,
  ids: [LineId],
  list: MoveList,
  next: NextList,
) {
  spec length = sheet.puzzle.line_length
  spec (kept, later, straight, diagonal) = (next.kept, next.later, next.straight, next.diagonal)

  require is_turn(sheet, id, dot, dots, allowed, next_dots, next_allowed),
    lists_open(ids, dots, allowed, length)
  require every listed in ids { Int(listed) % 64 + length <= 64 }
  require list.stands_for(ids), next.follows(list, id, dot, sheet)
  require selects_opened(straight, 0, dot, next_dots, next_allowed, length)
  require selects_opened(diagonal, 2, dot, next_dots, next_allowed, length)

  claim next.is_sound() and lists_open(ids_of(next.keys()), next_dots, next_allowed, length)

  rows_select_survivors(kept, later, ids, id, dot, sheet)
  prove every other: LineId {
    is_open(next_dots, next_allowed, length, other)
      == (kept.has(other) or later.has(other) or straight.has(other) or diagonal.has(other))
  } by {
    turn_changes_line(sheet, id, dot, dots, allowed, next_dots, next_allowed, other)
  }

  join_selections(kept, later, straight, diagonal)
  selection_has_a_key(kept)
  selection_has_a_key(later)
  selection_has_a_key(straight)
  selection_has_a_key(diagonal)
}

proof fn join_selections(a: Selection, b: Selection, c: Selection, d: Selection) {
  spec joined = a.keys() + b.keys() + c.keys() + d.keys()

  require a.is_distinct(), b.is_distinct(), c.is_distinct(), d.is_distinct()
  require every id: LineId {
    Int(a.has(id)) + Int(b.has(id)) + Int(c.has(id)) + Int(d.has(id)) <= 1
  }

  claim not joined.has(0) and has_no_repeats(ids_of(joined))
  claim every id: LineId {
    ids_of(joined).has(id) == (a.has(id) or b.has(id) or c.has(id) or d.has(id))
  }

  rows.keys_list_selection(a)
  rows.keys_list_selection(b)
  rows.keys_list_selection(c)
  rows.keys_list_selection(d)
  spec (a_ids, b_ids, c_ids, d_ids) =
    (ids_of(a.keys()), ids_of(b.keys()), ids_of(c.keys()), ids_of(d.keys()))
  prove ids_of(joined) == a_ids + b_ids + c_ids + d_ids
  bitboards.join_without_repeats(a_ids, b_ids)
  bitboards.join_without_repeats(a_ids + b_ids, c_ids)
  bitboards.join_without_repeats(a_ids + b_ids + c_ids, d_ids)
}

proof fn rows_mirror_keys(front: Row, back: Row, next: [Key]) {
  require next.size <= max_options, not next.has(0)
  require rows.holds(front, next, 0), next.size <= 16 or rows.holds(back, next, 16)
  claim mirror(front, back, ids_of(next))
}

// What it takes to play a listed move.
proof fn listed_move(
  sheet: Sheet,
  dots: Words,
  allowed: Words,
  played: [Move],
  ids: [LineId],
  id: LineId,
) {
  spec (length, gap) = (sheet.puzzle.line_length, first_gap(dots, id))

  require sheet.shows(dots, allowed, played), lists_open(ids, dots, allowed, length), ids.has(id)

  claim every listed in ids { Int(listed) % 64 + length <= 64 }
  claim has_line(allowed, id)
    and Int(id) % 64 + length <= 64
    and bitboards.is_only_gap(dots[Int(id) / 64], Int(id) % 64, length, gap)
  claim gap < 64 and is_blank_at(dots, x_at(Int(id) / 64, gap), y_at(Int(id) / 64, gap))

  sheets.allowed_lines_fit(sheet, dots, allowed, played)
  bitboards.first_gap(dots[Int(id) / 64], Int(id) % 64, length)
  sheets.gap_is_blank(sheet, dots, allowed, played, Int(id) / 64, gap)
}

// The turn is one that the rules allow, and the list after it is the one from scratch.
proof fn turn_is_recorded(
  after: Sprinter,
  dots: Words,
  allowed: Words,
  options_before: [LineId],
  options: [LineId],
  recorded: [Turn],
  played: [Move],
  turn: Turn,
  id: LineId,
  next_count: Size,
) {
  spec sheet = after.sheet
  spec (start, gap) = (end_of(recorded), first_gap(dots, id))
  spec (length, next_played) = (sheet.puzzle.line_length, played + [sheet.move(id, gap)])

  require records(sheet, options_before, recorded, played), sheet.shows(dots, allowed, played)
  require start + turn.chosen < turn.end, turn.end + next_count <= options.size
  require every at in 0..start { options[at] == options_before[at] }
  require sheet.lists(options[start..turn.end], played), options[start + turn.chosen] == id
  require gap < 64,
    has_line(allowed, id),
    bitboards.is_only_gap(dots[Int(id) / 64], Int(id) % 64, length, gap)
  require adds_dot(dots, after.dots, x_at(Int(id) / 64, gap), y_at(Int(id) / 64, gap)),
    bars_clashes(allowed, after.allowed, id, sheet.clash_distance())
  require lists_open(options[turn.end..turn.end + next_count], after.dots, after.allowed, length)

  claim after.is_up_to_date(options, recorded + [turn], next_played, next_count)

  sheets.play_keeps_picture(sheet, played, id, gap, dots, allowed, after.dots, after.allowed)
  sheets.lists_agree(
    sheet,
    after.dots,
    after.allowed,
    next_played,
    options[turn.end..turn.end + next_count],
  )

  // Writing the next list leaves the earlier turns as they were recorded.
  playout.later_options_are_free(sheet, options_before, options, recorded, played)
}

proof fn removing_undoes_adding(dots: Words, added: Words, removed: Words, dot: Crossing) {
  require dot.is_at(dot.x(), dot.y()),
    is_blank_at(dots, dot.x(), dot.y()),
    adds_dot(dots, added, dot.x(), dot.y())
  require every track in 0..track_count {
    removed[track]
      == if track == dot.track(track / 64) {
        without_dot(added[track], dot.first_bit(track / 64))
      } else {
        added[track]
      }
  }

  claim removed == dots

  prove every track in 0..track_count { removed[track] == dots[track] } by {
    bit_comes_off(dots[track], dot.first_bit(track / 64))
  }
}

proof fn bit_comes_off(word: u64, first: Bit) {
  claim if first + reach < 64 and not has_bit(word, first + reach) {
    without_dot(with_bit(word, first + reach), first) == word
  }
}
