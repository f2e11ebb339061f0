// Decides which sources may keep their names in the place that they're pasted into.

import ./parts { Parts }
import ./rules { Rules }

// Returns an answer for each source. Of sources with equal names, only the first may.
pub fn who_may_keep(sources: [Parts], in_use: [Parts], rules: Rules) -> List<Bool> {
  var names = Set.of(in_use.map(parts => rules.comparison.key(parts.name())))
  var keeps = List<Bool>()
  for source in sources {
    is_free = names.add(rules.comparison.key(source.name()))
    keeps.push(is_free and rules.limit.allows(source.name()))
  }

  keeps
}
