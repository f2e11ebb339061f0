// Decides which sources may keep their names in the place that they're pasted into.

import ./parts { Parts }
import ./rules { Rules }

// Returns an answer for each source. Of sources with equal names, only the first may. A name isn't
// kept if it would join a stranger, or leave behind a companion that needs a marker.
pub fn who_may_keep(sources: [Parts], in_use: [Parts], rules: Rules) -> List<Bool> {
  names = Set.of(in_use.map(parts => rules.comparison.key(parts.name())))
  var blocked_stems = Set.of(in_use.map(parts => rules.comparison.key(parts.stem())))
  firsts = first_listings(sources, rules)
  for at, source in sources {
    name = source.name()
    if firsts[at] and (names.has(rules.comparison.key(name)) or not rules.limit.allows(name)) {
      blocked_stems.add(rules.comparison.key(source.stem()))
    }
  }

  List.filled_by(sources.size, at => {
    firsts[at] and not blocked_stems.has(rules.comparison.key(sources[at].stem()))
  })
}

// Returns whether each source is the first with its name.
fn first_listings(sources: [Parts], rules: Rules) -> List<Bool> {
  var seen = Set<Text>(), firsts = List<Bool>()
  for source in sources { firsts.push(seen.add(rules.comparison.key(source.name()))) }
  firsts
}
