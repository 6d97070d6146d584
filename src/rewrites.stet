// Says when a log counts as rewritten, and when that's forgiven. Each log has a standing, which a
// run reads from the manifest, moves by what it finds, and saves.
import io
import ./findings { Finding }
import ./manifest { Entry }
import ./peek
import ./prefix { Check }

// A log is `sound` if its source began with its copy when they were last compared. If not, it's
// `maybe_rotated` while a rotation that a plain run can't follow would explain that, and otherwise
// `rewritten`. A user is told that either one has been rewritten.
//
// A log that isn't sound meets no new reference, since its numbers may now mean other records. It's
// sound again once it's traced, which takes this:
// - All that was copied from its files is reread, even by a quick run, as an edit may leave the
//   tails as they were. Without --rotated, the log's one file has to begin with the whole copy.
// - With --rotated, old files may have gone. But a log that `must_be_put_back` needs the one with
//   the copy's last record, and none of its files, even an excluded one, may be at odds with the
//   copy. So deleting or excluding the evidence isn't enough. `rotation.plan` checks that.
pub table Standing | meets_references: Bool | trusts_tails: Bool | must_be_put_back: Bool {
  sound            | true                   | true               | false
  maybe_rotated    | false                  | false              | false
  rewritten        | false                  | false              | true
}

// How a source fails to begin with its copy. A run that follows rotations finds only the second.
pub type Difference = like_rotation | unexplained

// What moves a log between the standings. A log whose name turns out to be a part's had only lost
// its file to a rotation. A run that can't compare a log with its copy changes nothing.
pub table next(standing: Standing, finding: Finding) -> Standing {
  _          | :traced(_)                             => :sound
  _          | :differs(:unexplained)                 => :rewritten
  :rewritten | :differs(:like_rotation) or :part_name => :rewritten
  _          | :differs(:like_rotation)               => :maybe_rotated
  _          | :part_name                             => :sound
  _          | :absent or :unreadable(_) or :name_taken or :bad_file(_) => standing
}

// A rotation leaves a file that has no record yet, or that begins after the copy. If the file can't
// be read to see that, it explains nothing.
pub fn Difference.of(file: io.File, length: Size, entry: Entry) -> Difference {
  first = peek.first_whole_number(file, length) catch _ { return :unexplained }
  if first is some(number) and number <= entry.numbers.last() {
    :unexplained
  } else {
    :like_rotation
  }
}

// How closely a log is compared with its copy, in a run that asked for this check.
pub fn Standing.check(self, asked: Check) -> Check {
  if @trusts_tails { asked } else { :full }
}

// The manifest has one flag for both kinds of unsound log, and tells them apart by their pieces.
// Only `Standing.of` and `Standing.save_in` know that.
pub fn Standing.of(entry: Entry) -> Standing {
  if not entry.is_rewritten { return :sound }
  if entry.pieces.is_empty() { :maybe_rotated } else { :rewritten }
}

// A log that's `maybe_rotated` has never been traced as a rotated one, so it has no pieces yet.
pub fn Standing.save_in(self, edit entry: Entry, is_rotated: Bool) {
  entry.is_rewritten = self is not :sound
  match self {
    :sound => if not is_rotated { entry.pieces = [] }
    :maybe_rotated => entry.pieces = []
    :rewritten => entry.pieces = entry.all_pieces()
  }
}
