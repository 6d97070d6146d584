// What the command line asks of a run.
import ./exclusions { Exclusions }
import ./prefix { Check }

// A copy that has once been given `is_rotated` follows rotations without it.
pub data RunOptions {
  check: Check = :full,
  is_rotated: Bool = false,
  allows_gaps: Bool = false,
  exclusions: Exclusions = Exclusions.empty(),
}
