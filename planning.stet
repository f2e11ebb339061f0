// Plans a batch whose sources have been split.

import ./naming
import ./parts { Parts }
import ./rules { Rules }
import ./siblings { Siblings }
import ./taken { Taken }

pub data Duplicate { source: Parts, target: Parts }

internal fn Duplicate.is_kept(self) -> Bool { @target == @source }

// Gives every copy a marker. `old_names` has the names in use and the sources', and `siblings` is
// made from them.
pub fn with_markers(
  sources: [Parts],
  old_names: [Text],
  siblings: Siblings,
  rules: Rules,
) -> List<Duplicate> {
  var taken = Taken(old_names, siblings.present, siblings.stems.reserved, rules)
  targets =
    naming.name_families(sources, edit taken, siblings.series, rules, siblings.stems.recognizer)
  plan = List.filled_by(sources.size, at => Duplicate {
    source: sources[at],
    target: targets[at] else panic("every source is in a family"),
  })

  prove plan.map(duplicate => duplicate.source) == sources
  prove every at, duplicate in plan { targets[at] == duplicate.target }
  prove naming.has_only(
    taken,
    old_names,
    siblings.present + siblings.stems.reserved,
    plan.map(duplicate => duplicate.target),
    rules,
  )
  prove every duplicate in plan {
    naming.is_best(
      duplicate.target,
      naming.family_of(rules.comparison.key(duplicate.source.base), sources, rules),
      taken,
      rules,
    )
  }

  plan
}

// The sources that may keep their names do, and the others are a batch of their own. It has the
// same old names, since the kept ones are in use for it. If that batch's names make a kept one
// break a rule, that source joins the batch and it's planned again.
pub fn with_kept_names(
  sources: [Parts],
  may_keep: [Bool],
  in_use: [Text],
  old_names: [Text],
  siblings: Siblings,
  rules: Rules,
) -> List<Duplicate> {
  var keeps = copy may_keep
  loop {
    decreases keeps.count(is_kept => is_kept)

    marked = with_markers(others_of(sources, keeps), old_names, siblings, rules)
    plan = merged(sources, keeps, marked)
    if marked.is_empty() { return plan }
    lost = bases_to_give_up(plan, in_use, rules)
    still_keeps = List.filled_by(sources.size, at => {
      keeps[at] and not lost.has(rules.comparison.key(sources[at].base))
    })

    if still_keeps == keeps { return plan }
    keeps = still_keeps
  }
}

// Returns the keys of the bases with which no name can be kept. A kept name has its whole base, so
// it wouldn't share one with a copy that's cut.
fn bases_to_give_up(plan: [Duplicate], in_use: [Text], rules: Rules) -> Set<Text> {
  var cut = Set<Text>(), kept = Set<Text>()
  for duplicate in plan {
    key = rules.comparison.key(duplicate.source.base)
    if duplicate.is_kept() {
      kept.add(key)
    } else if rules.comparison.key(duplicate.target.base) != key {
      cut.add(key)
    }
  }

  // Reading the names again is slow, so it waits for a plan that may be the last.
  if kept.is_empty() or cut.has_any(kept) { return cut }
  bases_that_join_strangers(plan, in_use, rules)
}

// New names are new evidence of where stems end. Once a copy is cut to "Film copy.mkv", a kept
// "Film.de.srt" goes with a "Film.en.srt" that's in use. So this reads the place as it would be.
fn bases_that_join_strangers(plan: [Duplicate], in_use: [Text], rules: Rules) -> Set<Text> {
  after = Siblings(in_use + plan.map(duplicate => duplicate.target.name()), rules)
  stems = Set.of(in_use.map(name => rules.comparison.key(after.split(name).stem())))
  var bases = Set<Text>()
  for duplicate in plan {
    if duplicate.is_kept()
        and stems.has(rules.comparison.key(after.split(duplicate.target.name()).stem())) {
      bases.add(rules.comparison.key(duplicate.source.base))
    }
  }

  bases
}

fn others_of(sources: [Parts], keeps: [Bool]) -> List<Parts> {
  var others = List<Parts>()
  for at, source in sources {
    if not keeps[at] { others.push(source) }
  }

  others
}

// Puts the kept names among the marked copies, in the sources' order.
fn merged(sources: [Parts], keeps: [Bool], marked: [Duplicate]) -> List<Duplicate> {
  var plan = List<Duplicate>(), next = 0
  for at, source in sources {
    if keeps[at] {
      plan.push(Duplicate { source, target: source })
    } else {
      plan.push(marked[next])
      next += 1
    }
  }

  plan
}
