// The options of `morpion hunt`. The comments on the fields are its --help.
import cli
import cores
import ./hunt { Plan, PlayoutLimit, SearchCount }
import ./puzzle { LineLength }
import ./search { Iterations, LevelCount }

const default_time = 10s

pub data HuntOptions {
  start: cli.File?,  // a drawing of the starting dots, with o for a dot; a cross if there's none
  line: LineLength = 5,  // the number of dots on a line
  disjoint: Bool,  // don't let lines that run the same way share an endpoint
  opening: cli.File?,  // hunt on from this game: a record, or a list as `moves` prints it
  keep: Size?,  // keep only the first N moves of that game; all of them by default
  record: cli.File?,  // keep the longest game in this file, from one hunt to the next
  found: cli.File?,  // list this hunt's own longest game in this file, even if it beats nothing
  time: Duration?,  // stop after this long, as in 90s or 2h; 10s unless --playouts is given
  playouts: PlayoutLimit?,  // stop each search after N random games
  levels: LevelCount = 4,  // how deeply the search is nested
  iterations: Iterations = 100,  // how many times each level runs the one below
  searches: SearchCount?,  // run N independent searches; one for each core by default
  seed: Int?,  // repeat the random choices of an earlier hunt
} where keep is none or opening is not none, "--keep needs an --opening"

pub HuntOptions is cli.Cli

// Chooses a new seed, unless one was given.
pub fn HuntOptions.plan(self) -> Plan {
  Plan {
    levels: @levels,
    iterations: @iterations,
    searches: @searches else cores.count(),
    seed: @seed else Random.below(1_000_000_000),
    max_playouts: @playouts,
  }
}

pub fn HuntOptions.time_limit(self) -> Duration {
  @time else if @playouts is none { default_time } else { forever }
}
