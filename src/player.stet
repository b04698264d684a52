// Random games that are biased by a policy.
import random { Rng }
import ./board { Board }
import ./draws { Draws }
import ./game
import ./playout as playouts { Playout, Turn }
import ./policy { Policy }
import ./sheet { Sheet }
import ./sprint { Sprinter, max_options }

// A sprint costs more than it saves unless it plays about this many turns.
const short_sprint = 4

// The space that playing works in, which is kept so that it needn't allocate.
pub type Player {
  pub readonly opening: Board,
  board: Board,
  sprinter: Sprinter?,
  draws: Draws,
  running_totals: List<F64>,
}
  claim identical(@board.sheet, @opening.sheet)
  claim if @sprinter is some(sprinter) { identical(sprinter.sheet, @opening.sheet) }

// Whether the game is legal, and goes on until no line that fits on the paper is open.
spec fn is_played_out(playout: Playout, laid: Sheet) -> Bool {
  game.is_legal(laid.puzzle, playout.played) and laid.lists([], playout.played)
}

pub fn Player.new(take opening: Board, rng: Rng) -> Player {
  claim identical(result.opening, opening)

  sprinter = Sprinter(opening)
  Player { board: opening, opening, sprinter, draws: Draws(rng), running_totals: [] }
}

// Plays on from the opening until no move remains, and overwrites `playout` with that game.
pub fn Player.play(edit self, policy: Policy, edit playout: Playout) {
  claim identical(@opening, old @opening)

  // The game begins with the opening's moves. At every turn after them, the moves to choose from
  // are those from scratch, whichever updater listed them.
  claim playout.is_true_to(@opening) and is_played_out(playout, @opening.sheet)

  playout.length = 0
  playout.played = @opening.played
  var is_at_opening = true, pause = 1
  loop {
    invariant identical(@opening, old @opening) and playout.is_true_to(@opening)
    invariant playout.played == if is_at_opening { @opening.played } else { @board.played }

    sprint_start = playout.length
    left = @sprint(is_at_opening, policy, edit playout)
    if left is some(0) { return }
    if left is none and is_at_opening { @board.restore(@opening) }
    is_at_opening = false

    // If sprints keep stopping short, as they do along an edge, they're tried less and less often.
    is_short = left is not none and playout.length - sprint_start < short_sprint
    if not is_short { pause = 1 }
    for _ in 0..pause {
      invariant identical(@opening, old @opening)
        and playout.is_true_to(@opening)
        and playout.played == @board.played

      if @board.moves.is_empty() { return }
      @play_turn(policy, edit playout)
    }

    if is_short { pause *= 4 }
  }
}

// Plays as many turns as a sprint can, and returns how many moves are legal then. Unless that's 0,
// it brings the board up to date. Returns none if a sprint can't start.
inline fn Player.sprint(
  edit self,
  is_at_opening: Bool,
  policy: Policy,
  edit playout: Playout,
) -> Size? {
  proved require playout.is_true_to(@opening)
  proved require playout.played == if is_at_opening { @opening.played } else { @board.played }
  claim identical(@opening, old @opening) and playout.is_true_to(@opening)
  claim match result {
    none => playout.played == old playout.played and @board.played == old @board.played
    some(0) => is_played_out(playout, @opening.sheet)
    some(_) => playout.played == @board.played
  }

  position = if is_at_opening { @opening } else { @board }
  var count = position.moves.size
  if not 0 < count <= max_options { return none }
  edit sprinter = try @sprinter
  sprinter.start_from(position)
  playout.begin_turn(position.moves)
  proof playouts.same_game_is_true(@opening, old playout, playout)

  loop {
    invariant identical(@opening, old @opening)
      and identical(sprinter.sheet, @opening.sheet)
      and identical(@board, old @board)

    // The sprinter has the position, and the board is left behind until the sprint ends.
    invariant playout.length <= playout.turns.size
      and sprinter.is_up_to_date(
        playout.options,
        playout.turns[..playout.length],
        playout.played,
        count,
      )
    invariant playout.played.size == @opening.played.size + playout.length
      and @opening.played.is_prefix_of(playout.played)

    spec before = playout
    @draws.top_up()
    (length, start) = (playout.length, playout.work())
    playout.make_room(start + max_options)
    proof playouts.same_game_is_true(@opening, before, playout)
    most = min(@draws.ready_count(), playout.turns.size - length)
    earlier: ProofOnly<List<Turn>> = proof_only(playout.turns[..length])
    edit turns = playout.turns[length..length + most]
    (played, left) = sprinter.run(
      policy,
      @draws,
      edit turns,
      edit playout.options,
      start,
      count,
      earlier,
      edit playout.played,
    )
    playout.length += played
    @draws.skip(played)
    count = left
    if count == 0 { return 0 }
    if played < most { break }
  }

  @board.resume(
    sprinter.dots,
    sprinter.allowed,
    playout.options[playout.work()..][..count],
    playout.played,
  )
  count
}

// The plain loop's turn, which works in any position.
simd fn Player.play_turn(edit self, policy: Policy, edit playout: Playout) {
  proved require playout.is_true_to(@opening) and playout.played == @board.played
  claim identical(@opening, old @opening)
  claim playout.is_true_to(@opening) and playout.played == @board.played

  option_count = @board.moves.size
  @running_totals.grow_to(option_count, 0.0)
  chosen = policy.choose(@board.moves, @draws.next(), edit @running_totals)
  playout.begin_turn(@board.moves)
  proof playouts.same_game_is_true(@opening, old playout, playout)

  spec earlier = playout.turns[..playout.length]
  playout.end_turn(option_count, chosen, kept: @board.play(@board.moves[chosen]))
  proof playouts.one_more_turn(
    @opening.sheet,
    playout.options,
    earlier,
    playout.played,
    playout.turns[earlier.size],
    @board.played,
  )
  playout.played = @board.played
}
