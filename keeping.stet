// Decides which sources may keep their names in the place that they're pasted into.

import ./parts { Parts }
import ./rules { Rules }
import ./siblings { Siblings }

// What a name would take up in the place: the keys of the name and of its stem, and whether it's
// within the limit.
pub data Footprint { name: Text, stem: Text, fits: Bool }

// Returns an answer for each source. Of sources with equal names, only the first may. A name isn't
// kept if it would join a stranger, or leave behind a companion that needs a marker.
pub fn who_may_keep(
  sources: [Parts],
  in_use: [Text],
  siblings: Siblings,
  rules: Rules,
) -> List<Bool> {
  claim result.size == sources.size
  claim every at, keeps in result {
    keeps == may_keep(at, footprints(sources, rules), footprints(siblings.split_all(in_use), rules))
  }

  // The rest follows from that, and says it of the names themselves.
  claim every at, source in sources {
    if result[at] {
      rules.limit.allows(source.name())
        and (every other in in_use { not rules.comparison.equates(source.name(), other) })
        and (every other in siblings.split_all(in_use) {
          not rules.comparison.equates(other.stem(), source.stem())
        })
        and every before in 0..at {
          not rules.comparison.equates(source.name(), sources[before].name())
        }
    }
  }

  claim every a, first in sources {
    every b, second in sources {
      if result[a] and not result[b] and rules.comparison.equates(first.stem(), second.stem()) {
        any before in 0..b {
          rules.comparison.equates(sources[before].name(), second.name())
        }
      }
    }
  }

  residents = siblings.split_all(in_use)
  own = footprints(sources, rules)
  others = footprints(residents, rules)
  keeps = decide(own, others)
  prove every at, name in in_use { residents[at].name() == name }

  keeps
}

pub fn footprints(names: [Parts], rules: Rules) -> List<Footprint> {
  claim result.size == names.size and every at, parts in names {
    result[at].name == rules.comparison.key(parts.name())
      and result[at].stem == rules.comparison.key(parts.stem())
      and result[at].fits == rules.limit.allows(parts.name())
  }

  names.map(parts => {
    name = parts.name()
    Footprint {
      name: rules.comparison.key(name),
      stem: rules.comparison.key(parts.stem()),
      fits: rules.limit.allows(name),
    }
  })
}

fn decide(sources: [Footprint], in_use: [Footprint]) -> List<Bool> {
  claim result.size == sources.size
  claim every at, keeps in result { keeps == may_keep(at, sources, in_use) }

  names = Set.of(in_use.map(other => other.name))
  var blocked_stems = Set.of(in_use.map(other => other.stem))
  firsts = first_listings(sources)
  for at, source in sources {
    invariant every stem: Text {
      blocked_stems.has(stem)
        == ((any other in in_use { other.stem == stem }) or any other in 0..at {
          sources[other].stem == stem and firsts[other] and not is_free(sources[other], in_use)
        })
    }

    prove is_free(source, in_use) == (source.fits and not names.has(source.name))
    if firsts[at] and (names.has(source.name) or not source.fits) { blocked_stems.add(source.stem) }
  }

  List.filled_by(sources.size, at => firsts[at] and not blocked_stems.has(sources[at].stem))
}

// Returns whether each source is the first with its name.
fn first_listings(sources: [Footprint]) -> List<Bool> {
  claim result.size == sources.size
  claim every at, first in result { first == is_first(at, sources) }

  var seen = Set<Text>(), firsts = List<Bool>()
  for at, source in sources {
    invariant firsts.size == at
    invariant every name: Text {
      seen.has(name) == any before in 0..at { sources[before].name == name }
    }

    firsts.push(seen.add(source.name))
  }

  firsts
}

// The claims are written in these terms.

// Whether this source is the first with its name, no name in use has its stem, and it and its
// companions all have names that are free.
pub spec fn may_keep(at: Int, sources: [Footprint], in_use: [Footprint]) -> Bool {
  is_first(at, sources)
    and (every other in in_use { other.stem != sources[at].stem })
    and every other, companion in sources {
      if companion.stem == sources[at].stem and is_first(other, sources) {
        is_free(companion, in_use)
      }
    }
}

pub spec fn is_first(at: Int, sources: [Footprint]) -> Bool {
  opaque
  0 <= at < sources.size and every before in 0..at { sources[before].name != sources[at].name }
}

pub spec fn is_free(source: Footprint, in_use: [Footprint]) -> Bool {
  opaque
  source.fits and every other in in_use { other.name != source.name }
}
