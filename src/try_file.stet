// The file that keeps a try, which is the longest game that one hunt's own search played.
import io
import ./game { Game }
import ./listing
import ./record

// Why a file has to be left as it is.
pub table Refusal | message: Str {
  record          | "it's a record"
  not_a_list      | "it isn't a list of moves"
}

// Abandons a write, so that nothing is changed.
data Rehearsed {}

// Fails if a save would, as far as can be told without changing or creating the file.
pub fn check(path: Path) {
  claim never uses files except [io.update, io.save_with]

  io.update(path, contents => {
    claim fails

    refuse_unless_list(contents)
    fail Rehearsed {}
  }) catch Rehearsed(_) {}

  // An update only finds that the file is read-only once it has something to write.
  io.save_with(path, _ => {
    claim fails

    fail Rehearsed {}
  }) catch e {
    match e {
      Rehearsed(_) => {}
      io.Error { reason: :busy, .. } => {}  // Another hunt has its turn, which a save waits for.
      io.Error(problem) => fail problem
    }
  }
}

// Replaces the file with the game's list, all at once. It's read first, under the lock that a
// record's saves take, since another hunt may be keeping its record there.
pub fn save(path: Path, tried: Game) {
  claim never uses files except [io.update]
  claim io.update.calls.size == 1
  claim before io.update(updated, _, _, _) { updated == path }

  io.update(path, contents => {
    claim if succeeds { listing.is_list_of(result, tried.puzzle, tried.moves) }

    // It replaces nothing but a list, and so never a file that begins as a record does.
    claim if succeeds and contents is some(bytes) { listing.is_list(bytes) }
    claim if contents is some(bytes) and bytes.starts_with("\{") { fails }

    // It creates a missing file, and replaces any list that `moves` printed.
    claim if contents is none { succeeds }
    claim every earlier: Game {
      if contents is some(bytes) and listing.is_list_of(bytes, earlier.puzzle, earlier.moves) {
        succeeds
      }
    }

    refuse_unless_list(contents)
    listing.write_all(tried)
  })
}

fn refuse_unless_list(contents: [u8]?) {
  bytes = contents else return
  if record.looks_like_record(bytes) { fail Refusal.record }
  if not listing.is_list(bytes) { fail Refusal.not_a_list }
}
