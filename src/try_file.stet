// The file that keeps a try, which is the longest game that one hunt's own search played.
import io
import ./game { Game }
import ./listing
import ./record

pub data HoldsRecord {}

// Abandons a write, so that nothing is changed.
data Rehearsed {}

// Fails if a save would, as far as can be told without changing or creating the file.
pub fn check(path: Path) {
  io.update(path, contents => {
    refuse_record(contents)
    fail Rehearsed {}
  }) catch Rehearsed(_) {}

  // An update only finds that the file is read-only once it has something to write.
  io.save_with(path, _ => fail Rehearsed {}) catch e {
    match e {
      Rehearsed(_) => {}
      io.Error { reason: :busy, .. } => {}  // Another hunt has its turn, which a save waits for.
      io.Error(problem) => fail problem
    }
  }
}

// Replaces the file with the game's list, all at once. It's read first, under the lock that a
// record's saves take, since another hunt may be keeping its record there.
pub fn save(path: Path, found: Game) {
  io.update(path, contents => {
    refuse_record(contents)
    listing.write_all(found)
  })
}

// A damaged record is kept too, since it may still be mended.
fn refuse_record(contents: [u8]?) {
  if contents is some(bytes) and record.looks_like_record(bytes) { fail HoldsRecord {} }
}
