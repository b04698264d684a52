import random { Rng }
import ./board { Board }
import ./helpers { cross, drawn, random_patch }
import ./opening { Opening }
import ./plain { PlainPlayer, PlainPlayout, PlainPolicy }
import ./player { Player }
import ./playout { Playout }
import ./puzzle { Point, Puzzle }

fn new_player(puzzle: Puzzle, seed: Int) -> Player { Player(Board(puzzle), random.new(seed)) }

fn Player.next_playout(edit self, policy: Policy) -> Playout {
  var playout = Playout {}
  @play(policy, edit playout)
  playout
}

fn Policy.give_weight(edit self, id: LineId, weight: F64) {
  @meet(id)
  @set_weight(id, weight)
}

fn Policy.learn(edit self, game: Playout) {
  var lesson = Lesson()
  lesson.study(game)
  @adapt(edit lesson)
}

fn Policy.all_weights(self) -> List<F64> { List.filled_by(line_count, id => @weight(LineId(id))) }

// Rosin's adaptation as he published it, on logarithms, and by replaying the game.
fn plain_adapt(logs: Map<LineId, F64>, opening: Board, moves: [LineId]) -> Map<LineId, F64> {
  var adapted = copy logs, board = copy opening
  for move in moves {
    adapted.get_or_insert(move, 0.0) += 1.0
    var total = 0.0
    for id in board.moves { total += (logs.get(id) else 0.0).exp() }
    for id in board.moves {
      adapted.get_or_insert(id, 0.0) -= (logs.get(id) else 0.0).exp() / total
    }

    _ = board.play(move)
  }

  adapted
}

test "a playout makes legal moves until there are none" (seed: Int, lines_may_touch: Bool) {
  var player = new_player(cross(4, lines_may_touch), seed), board = copy player.opening
  for move in player.next_playout(Policy.uniform()).moves() {
    expect board.moves.has(move)
    _ = board.play(move)
  }

  expect board.moves.is_empty()
}

test "moves are chosen in proportion to their weights" {
  var player = new_player(drawn("ooo.ooo", 4), 1), policy = Policy.uniform()
  options = copy player.opening.moves
  expect options.size == 6
  for index, id in options { policy.give_weight(id, F64(index + 1)) }

  var counts = Map<LineId, Int>()
  for _ in 0..21_000 { counts.increment(player.next_playout(policy).move_at(0)) }

  // 300 is over four standard deviations.
  for index, id in options {
    expect ((counts.get(id) else 0) - 1000 * (index + 1)).abs() < 300
  }
}

test "adapting agrees with the published algorithm" {
  var player = new_player(cross(each(4, 5), each(true, false)), 1), policy = Policy.uniform()
  var logs = Map<LineId, F64>()
  for _ in 0..8 {
    playout = player.next_playout(policy)
    policy.learn(playout)
    logs = plain_adapt(logs, player.opening, playout.moves())
  }

  for id, weight in policy.all_weights() {
    expect (weight.ln() - (logs.get(LineId(id)) else 0.0)).abs() < 1e-9
  }
}

test "weights at their limits stay usable" {
  var player = new_player(cross(5), 1), policy = Policy.uniform()
  for id in 0..line_count {
    policy.give_weight(LineId(id), if id % 3 == 0 { max_weight } else { min_weight })
  }

  for _ in 0..5 {
    policy.learn(player.next_playout(Policy.uniform()))
    expect player.next_playout(policy).length >= 20  // No game on this cross is shorter.
  }

  expect policy.all_weights().all(weight => min_weight <= weight <= max_weight)
}

test "a snapshot brings back its weights, even for lines that were met later" {
  var player = new_player(cross(5), 1), policy = Policy.uniform(), snapshot = Snapshot.uniform()
  policy.learn(player.next_playout(policy))
  policy.save_to(edit snapshot)
  (saved, met_count) = (policy.all_weights(), policy.met.size)

  policy.learn(player.next_playout(policy))
  expect policy.met.size > met_count
  policy.restore(snapshot)
  expect policy.all_weights() == saved

  policy.restore(Snapshot.uniform())
  expect policy.all_weights().all(weight => weight == 1.0)
}

// Plays and learns as a search's lowest level does, beside the plain version.
fn check_against_plain(puzzle: Puzzle, seed: Int, playout_count: Int, kept_count: Size = 0) {
  opening = Opening.of(helpers.random_game(puzzle, seed, kept_count), kept_count).board
  var player = Player(opening, random.new(seed)), policy = Policy.uniform()
  var lesson = Lesson()
  var plain = PlainPlayer(opening, seed)
  var plain_policy = PlainPolicy {}
  var plain_best = PlainPlayout {}
  for _ in 0..playout_count {
    (playout, plain_playout) = (player.next_playout(policy), plain.play(plain_policy))
    expect playout.moves() == plain_playout.moves
    expect playout.work() == plain_playout.options.sum(options => options.size)

    if playout.length >= plain_best.moves.size {
      lesson.study(playout)
      plain_best = plain_playout
    }

    policy.adapt(edit lesson)
    plain_policy.adapt(plain_best)
  }

  expect policy.all_weights() == plain_policy.weights
  policy.restore(Snapshot.uniform())
  expect policy.weights[..] == PlainPolicy {}.weights
}

test "the games and weights are the plain version's, on the cross" {
  check_against_plain(cross(each(4, 5, 6), each(true, false)), 1, 30)
}

test "the games and weights are the plain version's, after an opening" {
  check_against_plain(cross(each(4, 5, 6), each(true, false)), 1, 30, kept_count: 5)
}

// Keys are F32s, so most of these weights are too large or too small for one.
test "the games are the plain version's, with weights of every size" (seed: Int) {
  var policy = Policy.uniform(), plain_policy = PlainPolicy {}, rng = random.new(seed)
  (middle, spread) = (F64(rng.between(-60, 60)), F64(rng.below(40)))
  levels = List.filled_by(61, _ => F64(10).pow(middle + spread * (2.0 * rng.float() - 1.0)))
  for id in 0..line_count {
    policy.set_weight(LineId(id), levels[id % 61])
    plain_policy.weights[id] = levels[id % 61]
  }

  var player = new_player(cross(5), seed), plain = PlainPlayer(Board(cross(5)), seed)
  for _ in 0..3 {
    expect player.next_playout(policy).moves() == plain.play(plain_policy).moves
  }
}

// These games outgrow a sprint's list, and go on until they've filled the paper.
test "the games and weights are the plain version's, with short lines" {
  set_time_limit(120s)
  check_against_plain(each(drawn("o", 2), drawn("oo\noo", 3, false)), 1, 1)
}

// Hundreds of moves are legal at once here, so a block of turns has many tiles.
test "the games and weights are the plain version's, with long move lists" {
  check_against_plain(
    drawn("{"oooo.".repeat(8)}\n\n\n\n\n\n".repeat(3), 5, each(true, false)),
    1,
    3,
  )
}

type PatchLine = Int where 4 <= it <= 9
type Place = near_edge | middle | far_edge

fn Place.offset(self, side: Int) -> Int {
  match self {
    :near_edge => 0
    :middle => 32 - side / 2
    :far_edge => 64 - side
  }
}

test "the games and weights are the plain version's, on any patch of dots" (
  line_length: PatchLine,
  lines_may_touch: Bool,
  across: Place,
  down: Place,
  seed: Int,
) {
  var rng = random.new(seed)
  side = line_length + rng.below(3)
  (left, top) = (across.offset(side), down.offset(side))
  dots = random_patch(left, top, side, side * side * line_length / 6, edit rng)
  check_against_plain(Puzzle(dots, line_length, lines_may_touch), seed, 4)
}

// A dot in the middle of this star opens 11 lines in each of three directions. The row below the
// star gives the opening a choice of moves.
test "the games and weights are the plain version's, when one move opens 33 others" {
  var dots = List<Point>()
  for at in -10..=10 {
    if 1 <= at.abs() <= 5 { dots.extend([Point { x: at, y: 0 }, Point { x: at, y: 15 }]) }
    if at != -5 and at != 0 and at != 6 {
      dots.extend([Point { x: 0, y: at }, Point { x: at, y: at }, Point { x: at, y: -at }])
    }
  }

  check_against_plain(Puzzle(dots, 11, true), 1, 3)
}

// Returns a game that no puzzle need have. Each turn opens up to `most_opened` moves, plays one,
// and keeps some of the others. `ids` has to have enough lines for that.
fn invented_game(ids: [LineId], length: Size, most_opened: Int, edit rng: Rng) -> Playout {
  var game = Playout {}, options = List<LineId>(), used = 0
  keeping_chance = rng.float()
  for _ in 0..length {
    most = if rng.chance(0.3) { most_opened } else { 1 }
    opened = rng.between(if options.is_empty() { 1 } else { 0 }, most)
    options.extend(ids[used..used + opened])
    used += opened

    chosen = rng.below(options.size)
    var survivors = List<LineId>(), kept: u64 = 0
    for index, id in options {
      if index != chosen and rng.chance(keeping_chance) and game.length + 1 < length {
        survivors.push(id)
        kept |= u64(1) << (index & 63)
      }
    }

    game.begin_turn(options)
    game.end_turn(options.size, chosen, kept)
    options = survivors
  }

  game
}

// A dot is on at most 64 lines in each of four directions.
type OpenedCount = Int where 1 <= it <= 256

test "the weights are the plain version's, however many moves each turn opens and closes" (
  most_opened: OpenedCount,
  seed: Int,
) {
  var policy = Policy.uniform(), plain_policy = PlainPolicy {}, lesson = Lesson()
  var rng = random.new(seed)

  // No line starts at the end of its track.
  ids = List.filled_by(line_count, id => LineId(id)).filter(id => id % 64 != 63)
  for _ in 0..6 {
    game = invented_game(ids[rng.below(100)..], rng.below(30), most_opened, edit rng)
    lesson.study(game)
    policy.adapt(edit lesson)
    plain_policy.adapt(PlainPlayout {
      moves: game.moves(),
      options: List.filled_by(game.length, turn => copy game.options_at(turn)),
    })
  }

  expect policy.all_weights() == plain_policy.weights
}
