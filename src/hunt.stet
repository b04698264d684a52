// Runs independent searches on all cores, for a short while at a time.
//
// No search waits for another, so which of them gets further is down to chance. But each one's work
// is counted in rounds, and of two equally long games, the one from the earlier round wins, and
// then the one from the earlier search. That's how a seed always gives the same game.
import parallel
import random
import ./board { LineId }
import ./game { Game }
import ./opening { Opening }
import ./search { Iterations, LevelCount, Search }

// The searches share this. Changing it would change which game a seed gives.
const work_per_round = 20_000_000

// For each core that's busy, these take about a tenth of a second and about a millisecond.
const work_per_run = 20_000_000
const work_per_job = 250_000

pub type SearchCount = Int where 1 <= it <= 1024
pub type PlayoutLimit = Int where it >= 1

pub data Plan {
  levels: LevelCount,
  iterations: Iterations,
  searches: SearchCount,
  seed: Int,
  max_playouts: PlayoutLimit?,  // For each search.
}

// A game that was the longest of its search at the time, without the kept moves.
type Find { moves: List<LineId>, round: Int, search_index: Int }

fn Find.rank(self) -> (Int, Int, Int) { (@moves.size, -@round, -@search_index) }

type Runner {
  search: Search,
  index: Int,
  max_playouts: PlayoutLimit?,
  round_size: Int,
  round: Int = 0,
  round_work: Int = 0,
  finds: List<Find> = [],  // Those that the hunt hasn't weighed yet.
}

fn Runner.is_finished(self) -> Bool { @search.playout_count == @max_playouts }

// Runs until it has done this much work, or its round ends. Returns the work that it did.
fn Runner.run(edit self, most: Int) -> Int {
  (length, wanted) = (@search.best_moves.size, min(most, @round_size - @round_work))
  var work = 0
  while work < wanted and not @is_finished() { work += @search.step() }
  if @search.best_moves.size > length {
    @finds.push(Find { moves: @search.best_moves, round: @round, search_index: @index })
  }

  @round_work += work
  if @round_work >= @round_size { (@round, @round_work) = (@round + 1, 0) }
  work
}

type Agenda { ready: Deque<Box<Runner>>, finished: List<Box<Runner>> = [], work_left: Int = 0 }

fn Agenda.runner_count(self) -> Int { @ready.size + @finished.size }

fn Agenda.take_runner(edit self) -> Box<Runner>? {
  if @work_left > 0 { @ready.pop_front() } else { none }
}

fn Agenda.put_back(edit self, take runner: Box<Runner>, work: Int) {
  @work_left -= work
  if runner.is_finished() { @finished.push(runner) } else { @ready.push_back(runner) }
}

pub type Hunt { opening: Opening, is_repeatable: Bool, agenda: Agenda, best: Find }
  // With no search, a hunt would pass for finished, and report an empty game.
  claim @agenda.runner_count() > 0

pub fn Hunt.new(opening: Opening, plan: Plan, round_work: Int = work_per_round) -> Hunt {
  claim result.agenda.runner_count() == plan.searches and not result.is_finished()
  claim identical(result.opening, opening)
  claim every runner in result.agenda.ready { runner.search.starts_from(opening.board) }

  runners = List.filled_by(plan.searches, index => {
    rng = random.stream(plan.seed, index)
    Box.of(Runner {
      search: Search(opening.board, plan.levels, plan.iterations, rng),
      index,
      max_playouts: plan.max_playouts,
      round_size: round_work / plan.searches,
    })
  })

  Hunt {
    opening,
    is_repeatable: plan.max_playouts is not none,
    agenda: Agenda { ready: Deque.of(runners) },
    best: Find { moves: [], round: 0, search_index: 0 },
  }
}

pub fn Hunt.run_awhile(edit self, core_count: Int) {
  runner_count = @agenda.runner_count()
  @agenda.work_left = work_per_run * min(core_count, @agenda.ready.size)
  @agenda = parallel.work_through(
    replace(edit @agenda, Agenda { ready: Deque() }),
    at_once: core_count,
    next: (edit agenda) => agenda.take_runner(),
    run: (take runner) => {
      var running = take runner
      done = running.run(work_per_job)
      (running, done)
    },
    finish: (edit agenda, take result) => {
      (runner, done) = take result
      agenda.put_back(runner, done)
    },
  )

  // A proof can't follow the runners through the cores and back.
  if @agenda.runner_count() != runner_count { panic("a search was lost") }
  @weigh_finds(@open_round())
}

// Returns the first round whose games have to wait, since a search that's behind could still tie
// them. A hunt that only ends by the clock can't be repeated anyway, so its games never wait.
fn Hunt.open_round(self) -> Int? {
  if @is_repeatable { @agenda.ready.map(runner => runner.round).min() } else { none }
}

// Lets every game count, when a hunt is ended early.
pub fn Hunt.stop(edit self) { @weigh_finds(none) }

fn Hunt.weigh_finds(edit self, open_round: Int?) {
  for index in 0..@agenda.ready.size { @agenda.ready[index].hand_in(edit @best, open_round) }

  for edit runner in @agenda.finished { runner.hand_in(edit @best, open_round) }
}

fn Runner.hand_in(edit self, edit best: Find, open_round: Int?) {
  count = @finds.count(find => open_round is none or find.round < (open_round else 0))
  for find in @finds[..count] {
    if find.rank() > best.rank() { best = copy find }
  }

  @finds.remove_range(0, count)
}

pub fn Hunt.is_finished(self) -> Bool { @agenda.ready.is_empty() }

pub fn Hunt.playout_count(self) -> Int {
  @agenda.ready.map(runner => runner.search.playout_count).sum()
    + @agenda.finished.sum(runner => runner.search.playout_count)
}

pub fn Hunt.best_length(self) -> Size { @opening.kept.length() + @best.moves.size }

pub fn Hunt.best_game(self) -> Game {
  claim @opening.kept.moves.is_prefix_of(result.moves) and result.length() == @best_length()

  @opening.continued(@best.moves)
}
