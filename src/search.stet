// Nested rollout policy adaptation (Rosin, 2011).
//
// A level runs the level below it many times, each with a copy of its policy, and after each run
// adapts that policy toward the best game that it has seen. The lowest level runs playouts. The
// recursion is kept in a list here, so that a search can pause after any playout.
import random { Rng }
import ./board { Board, LineId }
import ./lesson { Lesson }
import ./player { Player }
import ./playout { Playout }
import ./policy { Policy, Snapshot }

pub type LevelCount = Int where 1 <= it <= 255
pub type Iterations = Int where it >= 1

// Work is counted in moves that were weighed. This stands for a level's fixed costs, such as
// copying a policy, so that even a search of empty games is seen to take time.
const work_per_level = 200

type Level { policy: Snapshot, best: Playout, runs: Int }

pub type Search {
  iterations: Iterations,
  player: Player,
  policy: Policy,                         // The lowest level's, which has no use for its snapshot.
  lesson: Lesson,                         // The game that was last learned from.
  levels: List<Level>,                    // The lowest comes first.
  latest: Playout,                        // The game that's being passed up to a level.
  pub readonly best_moves: List<LineId>,  // These follow the opening's.
  pub readonly playout_count: Int,
}

pub spec fn Search.starts_from(self, opening: Board) -> Bool { identical(@player.opening, opening) }

pub fn Search.new(opening: Board, levels: LevelCount, iterations: Iterations, rng: Rng) -> Search {
  claim result.starts_from(opening)

  Search {
    iterations,
    player: Player(opening, rng),
    policy: Policy.uniform(),
    lesson: Lesson(),
    levels: List.filled_by(levels, _ => Level {
      policy: Snapshot.uniform(),
      best: Playout {},
      runs: 0,
    }),
    latest: Playout {},
    best_moves: [],
    playout_count: 0,
  }
}

// Runs one playout, and learns from it. Returns a measure of the work that this took.
pub fn Search.step(edit self) -> Int {
  claim @starts_from(old @player.opening)

  @player.play(@policy, edit @latest)
  @playout_count += 1
  if @latest.length > @best_moves.size { @best_moves = @latest.moves() }
  work = @latest.work()

  for height in 0..@levels.size {
    edit level = @levels[height]

    // Accepting a tie lets the search drift among games of the same length.
    is_accepted = level.runs == 0 or @latest.length >= level.best.length
    if is_accepted { swap(edit level.best, edit @latest) }

    level.runs += 1
    if level.runs < @iterations {
      if height > 0 { @policy.restore(level.policy) }
      if height > 0 or is_accepted { @lesson.study(level.best) }
      @policy.adapt(edit @lesson)
      for below in 1..=height { @policy.save_to(edit @levels[below].policy) }
      return work + (height + 1) * work_per_level
    }

    // This level has finished, so its best game is the result of one run of the level above.
    swap(edit level.best, edit @latest)
    level.runs = 0
  }

  // The top level has finished too, so the search starts afresh.
  for edit level in @levels { level.policy = Snapshot.uniform() }
  @policy.restore(Snapshot.uniform())
  work + @levels.size * work_per_level
}
