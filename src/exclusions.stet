// Tells which paths below the top of the tree a run leaves out.
import glob

// Each pattern is kept as its steps between slashes, in the form that `glob` reads.
pub type Exclusions { patterns: List<List<Text>> }

pub fn is_pattern(text: Str) -> Bool {
  not text.is_empty() and not text.starts_with("/") and not text.ends_with("/")
}

pub fn Exclusions.of(patterns: [Text]) -> Exclusions {
  Exclusions { patterns: patterns.map(pattern => pattern.split('/').map(step => wildcard(step))) }
}

pub fn Exclusions.empty() -> Exclusions { Exclusions { patterns: [] } }

// Only `*` stays special.
fn wildcard(step: Str) -> Text {
  step.split('*').map(literal => glob.escape(literal)).join("*")
}

// Whether a pattern matches this path, or a folder above it.
pub fn Exclusions.covers(self, path: Str) -> Bool {
  @patterns.any(steps => {
    if steps is [only] {
      return path.split('/').any(name => glob.matches_wildcard(only, name))
    }

    var names = path.split('/')
    steps.all(step => names.next() is some(name) and glob.matches_wildcard(step, name))
  })
}
