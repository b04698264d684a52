// Writes a hunt's record and its try, even after a signal, and words what goes wrong.
import cli
import cores
import io
import tasks
import ./failure { Failure }
import ./game { Game }
import ./options { HuntOptions }
import ./record
import ./try_file

// After a signal, a save gives up in 5 s, so these leave time to write a try and then to draw.
const time_for_try = 4s
pub const time_to_stop = 10s

pub fn check_try_file(options: HuntOptions) {
  path = options.found?.path() else return
  with_try_file(path, () => {
    refuse_same_file(path, options.record, "--record")
    refuse_same_file(path, options.start, "--start")
    try_file.check(path)
  })
}

// Neither file has to exist yet.
fn refuse_same_file(path: Path, file: cli.File?, option: Str) {
  other = file?.path() else return

  // A file that's there may have no path to compare, as with a pipe from `<(…)`.
  is_same = if io.exists(other) {
    io.is_same_file(path, other)
  } else {
    io.is_within(path, other) and io.is_within(other, path)
  }

  if is_same {
    fail Failure.cannot_run("{path.display()}: --found and {option} can't be the same file")
  }
}

pub fn keep_try(file: cli.File?, tried: Game) {
  path = file?.path() else return
  with_try_file(path, () => try_file.save(path, tried))
}

fn with_try_file(path: Path, work: concurrent fn() fails Failure | try_file.Refusal | io.Error) {
  // After a signal, a stuck record may have used up all the time that cleanups share.
  (if tasks.is_canceled() {
    tasks.uncanceled(time_for_try, () => cores.without_blocking(work))
  } else {
    as_cleanup(() => cores.without_blocking(work))
  }) catch e {
    fail Failure.cannot_run(match e {
      Failure(failure) => fail failure
      try_file.Refusal(refusal) =>
        "{path.display()}: {refusal.message}, so --found can't replace it"
      io.Error(problem) => "{problem}"
      cores.Interrupted(_) => "{path.display()}: gave up waiting to save it"
    })
  }
}

// Returns the longer of this game and the saved one, if there's a record file.
pub fn keep_record(file: cli.File?, offered: Game) -> Game {
  claim if succeeds { result.length() >= offered.length() }

  path = file?.path() else return offered

  // A save goes on after a signal, but gives up if a lock or the disk holds it up for too long.
  as_cleanup(() => cores.without_blocking(() => record.offer(path, offered))) catch e {
    match e {
      record.RecordError(problem) => fail Failure.bad_game("{path.display()}: {problem}")
      io.Error(problem) => fail Failure.cannot_run("{problem}")
      cores.Interrupted(_) =>
        fail Failure.cannot_run("{path.display()}: gave up waiting to save it")
    }
  }
}
