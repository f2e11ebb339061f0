// Plans a batch whose sources have been split. `plan_copies` explains most of the claims.

import ./keeping
import ./naming
import ./parts { Parts }
import ./rounds { rounds_of }
import ./rules { Rules }
import ./siblings { Siblings }
import ./taken { Taken }

pub data Duplicate { source: Parts, target: Parts }

internal fn Duplicate.is_kept(self) -> Bool { @target == @source }

// Gives every copy a marker. `old_names` has the names in use and the sources', and `siblings` is
// made from them.
pub fn with_markers(
  sources: [Parts],
  old_names: [Text],
  siblings: Siblings,
  rules: Rules,
) -> List<Duplicate> {
  proved require are_ready(sources, old_names, siblings)

  claim if fails problem { naming.is_fair(problem, sources, rules) }
  claim if succeeds { result.map(duplicate => duplicate.source) == sources }
  claim if succeeds {
    every duplicate in result {
      not duplicate.is_kept()
        and naming.follows_rules(duplicate.source, duplicate.target, rules)
        and naming.starts_a_base(duplicate.target.base, duplicate.source, sources, rules)
        and naming.is_unmarked(duplicate.target.base, siblings.stems.reader.recognizer)
    }
  }

  claim if succeeds {
    every at, duplicate in result {
      name = duplicate.target.name()
      (every other in old_names { not rules.comparison.equates(name, other) })
        and every before in 0..at {
          not rules.comparison.equates(name, result[before].target.name())
        }
    }
  }

  claim if succeeds {
    every a in result {
      every b in result {
        if rules.comparison.equates(a.source.base, b.source.base) { a.target.base == b.target.base }
      }
    }
  }

  claim if succeeds {
    rounds = rounds_of(sources, old_names, siblings, rules)
    every a, first in result {
      every b, second in result {
        if naming.are_companions(sources, rounds, a, b, rules) {
          first.target.marker == second.target.marker
        }
      }
    }
  }

  claim if succeeds { have_new_stems(result, siblings.taken_stems(), rules) }

  claim if succeeds {
    copies = result.map(duplicate => duplicate.target)
    any used: Taken {
      naming.has_only(used, old_names, siblings.taken_stems(), copies, rules)
        and every duplicate in result {
          family = naming.family_of(rules.comparison.key(duplicate.source.base), sources, rules)
          naming.is_best(duplicate.target, family, used, rules)
        }
    }
  }

  var taken = Taken(old_names, siblings.present, siblings.stems.reserved, rules)
  rounds = rounds_of(sources, old_names, siblings, rules)
  targets = naming.name_families(
    sources,
    rounds,
    edit taken,
    siblings.series,
    rules,
    siblings.stems.reader.recognizer,
  )
  plan = List.filled_by(sources.size, at => Duplicate {
    source: sources[at],
    target: targets[at] else panic("every source is in a family"),
  })

  prove plan.map(duplicate => duplicate.source) == sources
  prove every at, duplicate in plan { targets[at] == duplicate.target }
  prove naming.has_only(
    taken,
    old_names,
    siblings.taken_stems(),
    plan.map(duplicate => duplicate.target),
    rules,
  )
  prove every duplicate in plan {
    naming.is_best(
      duplicate.target,
      naming.family_of(rules.comparison.key(duplicate.source.base), sources, rules),
      taken,
      rules,
    )
  }

  plan
}

// The sources that may keep their names do, and the others are a batch of their own. It has the
// same old names, since the kept ones are in use for it. If that batch's names make a kept one
// break a rule, that source joins the batch and it's planned again.
pub fn with_kept_names(
  sources: [Parts],
  may_keep: [Bool],
  in_use: [Text],
  old_names: [Text],
  siblings: Siblings,
  rules: Rules,
) -> List<Duplicate> {
  proved require are_ready(sources, old_names, siblings) and may_keep.size == sources.size

  claim if fails problem { naming.is_fair(problem, sources, rules) }
  claim if succeeds {
    result.size == sources.size and every at, duplicate in result {
      duplicate.source == sources[at] and (may_keep[at] or not duplicate.is_kept())
    }
  }

  claim if succeeds {
    may_keep.has(false) or every duplicate in result { duplicate.is_kept() }
  }

  // The copies with markers are just what `with_markers` gives their sources, so they have all that
  // it claims.
  claim if succeeds {
    originals = marked_of(result).map(duplicate => duplicate.source)
    are_ready(originals, old_names, siblings)
      and with_markers(originals, old_names, siblings, rules) returns marked
      and marked == marked_of(result)
  }

  // So no two of them have one name, wherever they stand among the kept ones.
  claim if succeeds {
    every b, second in result {
      every a in 0..b {
        result[a].is_kept()
          or second.is_kept()
          or not rules.comparison.equates(second.target.name(), result[a].target.name())
      }
    }
  }

  // A kept name's base isn't cut for another copy, and no other name with it is given up.
  claim if succeeds {
    every kept in result {
      every other in result {
        if kept.is_kept() and rules.comparison.equates(kept.source.base, other.source.base) {
          rules.comparison.equates(other.target.base, other.source.base)
        }
      }
    }
  }

  claim if succeeds {
    every kept in result {
      every at, other in result {
        if kept.is_kept() and rules.comparison.equates(kept.source.base, other.source.base) {
          other.is_kept() == may_keep[at]
        }
      }
    }
  }

  var keeps = copy may_keep
  loop {
    invariant keeps.size == sources.size
    invariant every at, is_kept in keeps { may_keep[at] or not is_kept }
    invariant may_keep.has(false) or keeps == may_keep
    invariant every a in 0..sources.size {
      every b in 0..sources.size {
        if keeps[a] and may_keep[b] and rules.comparison.equates(sources[a].base, sources[b].base) {
          keeps[b]
        }
      }
    }

    decreases keeps.count(is_kept => is_kept)

    marked = with_markers(others_of(sources, keeps), old_names, siblings, rules)
    plan = merged(sources, keeps, marked)
    prove plan.map(duplicate => duplicate.is_kept()) == keeps
    prove marked_of(plan) == marked
    prove marked_of(plan).map(duplicate => duplicate.source) == others_of(sources, keeps)
    if marked.is_empty() { return plan }
    lost = bases_to_give_up(plan, in_use, rules)
    still_keeps = List.filled_by(sources.size, at => {
      keeps[at] and not lost.has(rules.comparison.key(sources[at].base))
    })

    if still_keeps == keeps { return plan }
    keeps = still_keeps
  }
}

// Returns the keys of the bases with which no name can be kept. A kept name has its whole base, so
// it wouldn't share one with a copy that's cut.
fn bases_to_give_up(plan: [Duplicate], in_use: [Text], rules: Rules) -> Set<Text> {
  claim every own in plan {
    every other in plan {
      if own.is_kept() and rules.comparison.equates(own.source.base, other.source.base) {
        rules.comparison.equates(other.target.base, other.source.base)
          or result.has(rules.comparison.key(own.source.base))
      }
    }
  }

  var cut = Set<Text>(), kept = Set<Text>()
  for at, duplicate in plan {
    invariant every other in plan[..at] {
      not other.is_kept() or kept.has(rules.comparison.key(other.source.base))
    }

    invariant every other in plan[..at] {
      rules.comparison.equates(other.target.base, other.source.base)
        or cut.has(rules.comparison.key(other.source.base))
    }

    key = rules.comparison.key(duplicate.source.base)
    if duplicate.is_kept() {
      kept.add(key)
    } else if rules.comparison.key(duplicate.target.base) != key {
      cut.add(key)
    }
  }

  // Reading the names again is slow, so it waits for a plan that may be the last.
  if kept.is_empty() or cut.has_any(kept) { return cut }
  bases_that_join_strangers(plan, in_use, rules)
}

// New names are new evidence of where stems end. Once a copy is cut to "Film copy.mkv", a kept
// "Film.de.srt" goes with a "Film.en.srt" that's in use. So this reads the place as it would be.
fn bases_that_join_strangers(plan: [Duplicate], in_use: [Text], rules: Rules) -> Set<Text> {
  after = Siblings(in_use + plan.map(duplicate => duplicate.target.name()), rules)
  stems = Set.of(in_use.map(name => rules.comparison.key(after.split(name).stem())))
  var bases = Set<Text>()
  for duplicate in plan {
    if duplicate.is_kept()
        and stems.has(rules.comparison.key(after.split(duplicate.target.name()).stem())) {
      bases.add(rules.comparison.key(duplicate.source.base))
    }
  }

  bases
}

fn others_of(sources: [Parts], keeps: [Bool]) -> List<Parts> {
  proved require keeps.size == sources.size

  claim result == unkept(sources, keeps)
  claim every source in result { sources.has(source) }
  claim keeps.has(false) or result.is_empty()

  var others = List<Parts>()
  for at, source in sources {
    if not keeps[at] { others.push(source) }
  }

  others
}

// Puts the kept names among the marked copies, in the sources' order.
fn merged(sources: [Parts], keeps: [Bool], marked: [Duplicate]) -> List<Duplicate> {
  proved require keeps.size == sources.size
  proved require marked.map(duplicate => duplicate.source) == unkept(sources, keeps)
  proved require every duplicate in marked { not duplicate.is_kept() }

  claim marked_of(result) == marked and keeps_order(result, marked)
  claim result.size == sources.size and every at, duplicate in result {
    duplicate.source == sources[at] and duplicate.is_kept() == keeps[at]
  }

  var plan = List<Duplicate>(), next = 0
  for at, source in sources {
    invariant plan.size == at and 0 <= next <= marked.size and marked_of(plan) == marked[..next]
    invariant marked[next..].map(duplicate => duplicate.source)
      == unkept(sources[at..], keeps[at..])

    if keeps[at] {
      plan.push(Duplicate { source, target: source })
    } else {
      plan.push(marked[next])
      next += 1
    }
  }

  plan
}

// The claims above, and those on the package's functions, are written in these terms.

// Returns the copies that don't keep their sources' names.
pub spec fn marked_of(plan: [Duplicate]) -> [Duplicate] {
  opaque

  claim every duplicate in plan { duplicate.is_kept() or result.has(duplicate) }

  plan.filter(duplicate => not duplicate.is_kept())
}

// Whether no copy has one of these stems.
pub spec fn have_new_stems(plan: [Duplicate], stems: [Text], rules: Rules) -> Bool {
  opaque
  every duplicate in plan {
    every stem in stems {
      if rules.comparison.equates(duplicate.target.stem(), stem) returns is_same { not is_same }
    }
  }
}

pub spec fn are_ready(sources: [Parts], old_names: [Text], siblings: Siblings) -> Bool {
  every source in sources {
    naming.is_unmarked(source.base, siblings.stems.reader.recognizer)
      and old_names.has(source.name())
  }
}

spec fn unkept(sources: [Parts], keeps: [Bool]) -> [Parts] {
  source = sources.first() else return []
  is_kept = keeps.first() else return []
  rest = unkept(sources[1..], keeps[1..])
  if is_kept { rest } else { [source] + rest }
}

// Whether any two copies that aren't kept are two of `marked`, in the same order.
spec fn keeps_order(plan: [Duplicate], marked: [Duplicate]) -> Bool {
  every b in 0..plan.size {
    every a in 0..b {
      plan[a].is_kept() or plan[b].is_kept() or any second in 0..marked.size {
        plan[b] == marked[second] and any first in 0..second { plan[a] == marked[first] }
      }
    }
  }
}
