// Lemmas that tie the bitboards to the plain rules.
part of sheet

// A line that fits on the paper takes up a run of its track's bits.
pub proof fn line_follows_track(sheet: Sheet, id: LineId) {
  require sheet.has_room(sheet.line(id))
  claim Int(id) % 64 + sheet.puzzle.line_length <= 64
  claim every step in 0..sheet.puzzle.line_length {
    sheet.line(id).point(step) == sheet.point(Int(id) / 64, Int(id) % 64 + step)
  }
}

proof fn same_point(sheet: Sheet, track: Track, bit: Bit, other_track: Track, other_bit: Bit) {
  require track / 64 == other_track / 64
  claim (sheet.point(track, bit) == sheet.point(other_track, other_bit))
    == (track == other_track and bit == other_bit)
}

proof fn clash_is_nearness(sheet: Sheet, a: LineId, b: LineId) {
  require sheet.has_room(sheet.line(a)), sheet.has_room(sheet.line(b))
  claim are_apart(sheet.puzzle, sheet.line(a), sheet.line(b))
    == not bitboards.is_near(a, b, sheet.clash_distance())

  line_follows_track(sheet, a)
  line_follows_track(sheet, b)
  if not bitboards.is_near(a, b, sheet.clash_distance()) {
    prove every i in 0..sheet.puzzle.line_length {
      every j in 0..sheet.puzzle.line_length {
        if Int(a) / 4096 == Int(b) / 4096 and sheet.line(a).point(i) == sheet.line(b).point(j) {
          Int(a) / 64 == Int(b) / 64 and Int(a) + i == Int(b) + j
        }
      }
    }
  }
}

proof fn gap_is_new_dot(sheet: Sheet, dots: Words, played: [Move], id: LineId, gap: Bit) {
  require sheet.shows_dots(dots, played), sheet.has_room(sheet.line(id))
  require Int(id) % 64 <= gap < Int(id) % 64 + sheet.puzzle.line_length
  claim is_only_gap(dots[Int(id) / 64], Int(id) % 64, sheet.puzzle.line_length, gap)
    == game.adds_one_dot(sheet.puzzle, played, played.size, sheet.move(id, gap))

  spec (track, start, length, line) =
    (Int(id) / 64, Int(id) % 64, sheet.puzzle.line_length, sheet.line(id))
  line_follows_track(sheet, id)
  prove every bit in start..start + length { line.point(bit - start) == sheet.point(track, bit) }
  prove every step in 0..length {
    (line.point(step) == sheet.point(track, gap)) == (start + step == gap)
  } by {
    same_point(sheet, track, start + step, track, gap)
  }
}

proof fn open_by_both(sheet: Sheet, dots: Words, allowed: Words, played: [Move], id: LineId) {
  require sheet.shows(dots, allowed, played)
  claim bitboards.is_open(dots, allowed, sheet.puzzle.line_length, id)
    == sheet.is_open(sheet.line(id), played)

  spec (track, start, length, line) =
    (Int(id) / 64, Int(id) % 64, sheet.puzzle.line_length, sheet.line(id))
  if sheet.has_room(line) {
    line_follows_track(sheet, id)
    prove every gap in start..start + length {
      is_only_gap(dots[track], start, length, gap)
        == game.adds_one_dot(sheet.puzzle, played, played.size, sheet.move(id, gap))
    } by {
      gap_is_new_dot(sheet, dots, played, id, gap)
    }

    prove every step in 0..length {
      is_only_gap(dots[track], start, length, start + step)
        == game.adds_one_dot(sheet.puzzle, played, played.size, Move {
          dot: line.point(step),
          line,
        })
    }

    unfold lacks_one(dots[track], start, length)
  }
}

pub proof fn lists_agree(sheet: Sheet, dots: Words, allowed: Words, played: [Move], ids: [LineId]) {
  require sheet.shows(dots, allowed, played)
  claim sheet.lists(ids, played) == lists_open(ids, dots, allowed, sheet.puzzle.line_length)

  prove every id: LineId {
    bitboards.is_open(dots, allowed, sheet.puzzle.line_length, id)
      == sheet.is_open(sheet.line(id), played)
  } by {
    open_by_both(sheet, dots, allowed, played, id)
  }
}

pub proof fn allowed_lines_fit(sheet: Sheet, dots: Words, allowed: Words, played: [Move]) {
  require sheet.shows(dots, allowed, played)
  claim bitboards.fit_their_tracks(allowed, sheet.puzzle.line_length)
}

pub proof fn dot_lands_once(sheet: Sheet, dots: Words, next: Words, x: Bit, y: Bit) {
  require adds_dot(dots, next, x, y)
  claim every track in 0..track_count {
    every bit in 0..64 {
      has_bit(next[track], bit)
        == (has_bit(dots[track], bit)
          or sheet.point(track, bit) == Point { x: x - sheet.margin.x, y: y - sheet.margin.y })
    }
  }
}

pub proof fn gap_is_allowed(
  sheet: Sheet,
  dots: Words,
  allowed: Words,
  played: [Move],
  id: LineId,
  gap: Bit,
) {
  require sheet.shows(dots, allowed, played), has_line(allowed, id)
  require is_only_gap(dots[Int(id) / 64], Int(id) % 64, sheet.puzzle.line_length, gap)
  claim allows(sheet.puzzle, played, sheet.move(id, gap))

  gap_is_new_dot(sheet, dots, played, id, gap)
}

// Both updaters change the bitboards in this way.
pub proof fn play_keeps_picture(
  sheet: Sheet,
  played: [Move],
  id: LineId,
  gap: Bit,
  dots: Words,
  allowed: Words,
  next_dots: Words,
  next_allowed: Words,
) {
  spec track = Int(id) / 64
  spec move = sheet.move(id, gap)

  require sheet.shows(dots, allowed, played), has_line(allowed, id)
  require is_only_gap(dots[track], Int(id) % 64, sheet.puzzle.line_length, gap)
  require adds_dot(dots, next_dots, x_at(track, gap), y_at(track, gap))
  require bars_clashes(allowed, next_allowed, id, sheet.clash_distance())

  claim sheet.shows(next_dots, next_allowed, played + [move])

  unfold sheet.shows(dots, allowed, played)
  prove is_legal(sheet.puzzle, played + [move]) by {
    gap_is_allowed(sheet, dots, allowed, played, id, gap)
    game.extend_legal(sheet.puzzle, played, move)
  }

  prove sheet.shows_dots(next_dots, played + [move]) by {
    dot_lands_once(sheet, dots, next_dots, x_at(track, gap), y_at(track, gap))
  }

  prove every other: LineId {
    if sheet.has_room(sheet.line(other)) {
      are_apart(sheet.puzzle, move.line, sheet.line(other))
        == not bitboards.is_near(id, other, sheet.clash_distance())
    }
  } by {
    clash_is_nearness(sheet, id, other)
  }
}

pub proof fn every_line_has_an_id(sheet: Sheet, line: Line) {
  claim if sheet.has_room(line) {
    any id: LineId { sheet.line(id) == line }
  }

  if sheet.has_room(line) {
    spec (x, y, direction) =
      (Bit(line.x + sheet.margin.x), Bit(line.y + sheet.margin.y), Int(line.direction))
    spec (track, bit) =
      (bitboards.track_through(x, y, direction), bitboards.bit_through(x, y, direction))
    prove sheet.line(LineId(64 * track + bit)) == line
  }
}

pub proof fn gap_is_blank(
  sheet: Sheet,
  dots: Words,
  allowed: Words,
  played: [Move],
  track: Track,
  gap: Bit,
) {
  spec (x, y) = (x_at(track, gap), y_at(track, gap))

  require sheet.shows(dots, allowed, played), not has_bit(dots[track], gap)

  claim bitboards.is_blank_at(dots, x, y)

  unfold sheet.shows(dots, allowed, played)
}
