// Counts diagnostics by their position and message. A parser can give one for every token, so
// searching a list for each of them would take minutes.
import ./parses { Diagnostic }

pub data Tally { counts: Map<Diagnostic, Int> = Map() }

pub fn Tally.count_of(self, diagnostic: Diagnostic) -> Int { @counts.get(diagnostic) else 0 }

// Adds `step` for each diagnostic that's at a wanted position. The rest aren't even hashed.
pub fn Tally.add(edit self, diagnostics: [Diagnostic], step: Int, is_wanted: pure fn(Int) -> Bool) {
  claim every key: Diagnostic {
    @count_of(key)
      == (old self).count_of(key)
        + step * diagnostics.count(each => each == key and is_wanted(each.at))
  }

  for diagnostic in diagnostics {
    if is_wanted(diagnostic.at) { @counts.get_or_insert(diagnostic, 0) += step }
  }
}
