// What a run finds when it looks at one log.
import io
import ./members { BadFile }
import ./numbers { Number }
import ./prefix { Prefix }
import ./rewrites { Difference }
import ./rotation { Halt }
import ./trace { Damage, Excerpt }

// A file that a log was traced in. It begins at the log's byte `start`, and `seen` is the log up to
// the file's noted length. `whole` is the log up to the last whole record in that. `first` is the
// number that the file begins with, if the log is rotated.
pub data Stretch { file: Text, start: Size, seen: Prefix, whole: Prefix, first: Number? = none }

// `seen` is the log as far as it was read, and `end` is where its last whole record ends.
// `bytes_read` are those between the earlier copy's end and that of `seen`. `halt` says why a
// rotated log's later files were left out, unless that was `damage`.
pub data Traced {
  stretches: List<Stretch>,
  seen: Prefix,
  end: Size,
  damage: Damage?,
  halt: Halt?,
  bytes_read: ProofOnly<List<u8>>,
  excerpt: ProofOnly<Excerpt>,
}

pub type Finding =
  | traced(Traced)
  | absent
  | unreadable(io.Error)
  | differs(Difference)  // The log no longer begins with what was copied from it.
  | name_taken  // The copy has a log where this one needs a folder, or the other way around.
  | part_name  // The name is that of a part of a rotated log.
  | bad_file(BadFile)
