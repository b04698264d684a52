// Random games that are biased by a policy.
import random { Rng }
import ./board { Board }
import ./draws { Draws }
import ./playout { Playout, Turn }
import ./policy { Policy }
import ./sprint { Sprinter, max_options }

// A sprint costs more than it saves unless it plays about this many turns.
const short_sprint = 4

// The space that playing works in, which is kept so that it needn't allocate.
pub type Player {
  pub readonly opening: Board,
  board: Board,
  sprinter: Sprinter?,
  draws: Draws,
  running_totals: List<F64>,
}

pub fn Player.new(take opening: Board, rng: Rng) -> Player {
  sprinter = Sprinter(opening)
  Player { board: opening, opening, sprinter, draws: Draws(rng), running_totals: [] }
}

// Plays until no move remains, and overwrites `playout` with that game.
pub fn Player.play(edit self, policy: Policy, edit playout: Playout) {
  playout.length = 0
  var is_at_opening = true, pause = 1
  loop {
    sprint_start = playout.length
    left = @sprint(is_at_opening, policy, edit playout)
    if left is some(0) { return }
    if left is none and is_at_opening { @board.restore(@opening) }
    is_at_opening = false

    // If sprints keep stopping short, as they do along an edge, they're tried less and less often.
    is_short = left is not none and playout.length - sprint_start < short_sprint
    if not is_short { pause = 1 }
    for _ in 0..pause {
      if @board.moves.is_empty() { return }
      @play_turn(policy, edit playout)
    }

    if is_short { pause *= 4 }
  }
}

// Plays as many turns as a sprint can, and returns how many moves are legal then. Unless that's 0,
// it brings the board up to date. Returns none if a sprint can't start.
inline fn Player.sprint(
  edit self,
  is_at_opening: Bool,
  policy: Policy,
  edit playout: Playout,
) -> Size? {
  position = if is_at_opening { @opening } else { @board }
  var count = position.moves.size
  if not 0 < count <= max_options { return none }
  edit sprinter = try @sprinter
  sprinter.start_from(position)
  playout.begin_turn(position.moves)

  loop {
    @draws.top_up()
    (length, start) = (playout.length, playout.work())
    playout.make_room(start + max_options)
    most = min(@draws.ready_count(), playout.turns.size - length)
    earlier: ProofOnly<List<Turn>> = proof_only(playout.turns[..length])
    edit turns = playout.turns[length..length + most]
    (played, left) = sprinter.run(
      policy,
      @draws,
      edit turns,
      edit playout.options,
      start,
      count,
      earlier,
      edit playout.played,
    )
    playout.length += played
    @draws.skip(played)
    count = left
    if count == 0 { return 0 }
    if played < most { break }
  }

  @board.resume(
    sprinter.dots,
    sprinter.allowed,
    playout.options[playout.work()..][..count],
    proof_only([]),
  )
  count
}

// The plain loop's turn, which works in any position.
simd fn Player.play_turn(edit self, policy: Policy, edit playout: Playout) {
  option_count = @board.moves.size
  @running_totals.grow_to(option_count, 0.0)
  chosen = policy.choose(@board.moves, @draws.next(), edit @running_totals)
  playout.begin_turn(@board.moves)
  playout.end_turn(option_count, chosen, kept: @board.play(@board.moves[chosen]))
}
