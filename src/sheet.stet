// What the search's ids and lists mean under the plain rules. Only proofs use this.
part proofs/sheet

import ./bitboards {
  Words, adds_dot, bars_clashes, has_line, has_no_repeats, is_only_gap, lacks_one, lists_open, x_at,
  y_at,
}
import ./board { Bit, LineId, Margin, Track, track_count }
import ./game { Direction, Game, Line, Move, allows, are_apart, is_dot, is_legal }
import ./puzzle { Point, Puzzle, paper_side }

// A puzzle, laid on the search's paper.
pub spec data Sheet { puzzle: Puzzle, margin: Margin }

// Whether the list is the one from scratch, after these moves: it has each line once that the rules
// allow and that fits on the paper, and no other.
pub spec fn Sheet.lists(self, ids: [LineId], played: [Move]) -> Bool {
  opaque

  has_no_repeats(ids) and every id: LineId { ids.has(id) == @is_open(@line(id), played) }
}

// No line is lost for want of an id, or has two, so such a list has just the lines of
// `Game.legal_moves` that fit on the paper.
pub proof fn list_is_from_scratch(sheet: Sheet, played: Game, ids: [LineId], line: Line) {
  require identical(played.puzzle, sheet.puzzle), sheet.lists(ids, played.moves)
  claim if played.legal_moves() returns scratch {
    (any id in ids { sheet.line(id) == line })
      == (sheet.has_room(line) and any move in scratch { move.line == line })
  }

  claim every a: LineId {
    every b: LineId {
      if sheet.line(a) == sheet.line(b) { a == b }
    }
  }

  every_line_has_an_id(sheet, line)
  prove (any id in ids { sheet.line(id) == line }) == sheet.is_open(line, played.moves)
}

pub spec fn Sheet.is_open(self, line: Line, played: [Move]) -> Bool {
  @has_room(line) and any dot: Point { allows(@puzzle, played, Move { dot, line }) }
}

pub spec fn Sheet.has_room(self, line: Line) -> Bool {
  @has_point(line.point(0)) and @has_point(line.point(@puzzle.line_length - 1))
}

pub spec fn Sheet.has_point(self, point: Point) -> Bool {
  0 <= point.x + @margin.x < paper_side and 0 <= point.y + @margin.y < paper_side
}

pub spec fn Sheet.point(self, track: Track, bit: Bit) -> Point {
  Point { x: x_at(track, bit) - @margin.x, y: y_at(track, bit) - @margin.y }
}

pub spec fn Sheet.line(self, id: LineId) -> Line {
  start = @point(Int(id) / 64, Int(id) % 64)
  Line { x: i32(start.x), y: i32(start.y), direction: Direction.all[Int(id) / 4096] }
}

// The move that draws this line, and adds the dot at this bit of its track.
pub spec fn Sheet.move(self, id: LineId, gap: Bit) -> Move {
  Move { dot: @point(Int(id) / 64, gap), line: @line(id) }
}

// Whether `after` is `before` and then a move that draws this line.
pub spec fn Sheet.follows(self, before: [Move], id: LineId, after: [Move]) -> Bool {
  after.size == before.size + 1
    and after[..before.size] == before
    and after[before.size].line == @line(id)
}

// Whether the bitboards are a true picture of this game.
pub spec fn Sheet.shows(self, dots: Words, allowed: Words, played: [Move]) -> Bool {
  opaque

  is_legal(@puzzle, played) and @shows_dots(dots, played) and @shows_allowed(allowed, played)
}

pub spec fn Sheet.shows_dots(self, dots: Words, played: [Move]) -> Bool {
  every track in 0..track_count {
    every bit in 0..64 {
      has_bit(dots[track], bit) == is_dot(@puzzle, played, played.size, @point(track, bit))
    }
  }
}

pub spec fn Sheet.shows_allowed(self, allowed: Words, played: [Move]) -> Bool {
  every id: LineId {
    has_line(allowed, id)
      == (@has_room(@line(id))
        and every earlier in played { are_apart(@puzzle, earlier.line, @line(id)) })
  }
}

pub spec fn Sheet.clash_distance(self) -> Int {
  @puzzle.line_length - if @puzzle.lines_may_touch { 2 } else { 1 }
}
