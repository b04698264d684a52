// Runs independent searches on all cores, a short round at a time.
import chip { VectorWidth }
import random
import ./game { Game }
import ./puzzle { Puzzle }
import ./search { Iterations, LevelCount, Search }

// About a tenth of a second on four cores. Rounds are measured in work and not in time, so that a
// seed always gives the same games.
const work_per_round = 20_000_000

pub type SearchCount = Int where 1 <= it <= 1024
pub type PlayoutLimit = Int where it >= 1

pub data Plan {
  levels: LevelCount,
  iterations: Iterations,
  searches: SearchCount,
  seed: Int,
  max_playouts: PlayoutLimit?,  // For each search.
  width: VectorWidth,
}

pub type Hunt { searches: List<Search>, max_playouts: PlayoutLimit? } where searches.size > 0

pub fn Hunt.new(puzzle: Puzzle, plan: Plan) -> Hunt {
  searches = List.filled_by(plan.searches, index => {
    Search(puzzle, plan.levels, plan.iterations, random.stream(plan.seed, index), plan.width)
  })

  Hunt { searches, max_playouts: plan.max_playouts }
}

pub fn Hunt.run_round(edit self) {
  (share, max_playouts) = (work_per_round / @searches.size, @max_playouts)
  @searches.parallel_each((_, edit search) => {
    var work = 0
    while work < share and search.playout_count != max_playouts { work += search.step() }
  })
}

pub fn Hunt.is_finished(self) -> Bool {
  @searches.all(search => search.playout_count == @max_playouts)
}

pub fn Hunt.playout_count(self) -> Int { @searches.sum(search => search.playout_count) }

pub fn Hunt.best_length(self) -> Size { @leader().best_length() }

pub fn Hunt.best_game(self) -> Game { @leader().best_game() }

fn Hunt.leader(self) -> read Search {
  @searches.max_by(search => search.best_length()) else panic("a hunt has at least one search")
}
