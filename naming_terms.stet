// The terms in which the claims about a batch are written.

part of naming

pub spec fn follows_rules(source: Parts, target: Parts, rules: Rules) -> Bool {
  rules.limit.allows(target.name())
    and not target.base.is_empty()
    and target.extension == source.extension
    and any number: Int {
      number >= rules.pattern.first_number and target.marker == rules.pattern.marker(number)
    }
}

pub spec fn is_unmarked(base: Str, recognizer: Recognizer) -> Bool {
  not base.is_empty() and not recognizer.has_certain_marker(base)
}

pub spec fn all_are_unmarked(targets: [Parts?], recognizer: Recognizer) -> Bool {
  every slot in targets {
    if slot is some(target) { is_unmarked(target.base, recognizer) }
  }
}

pub spec fn all_follow_rules(sources: [Parts], targets: [Parts?], rules: Rules) -> Bool {
  targets.size == sources.size and every at, slot in targets {
    if slot is some(target) {
      follows_rules(sources[at], target, rules)
        and starts_a_base(target.base, sources[at], sources, rules)
    }
  }
}

// Whether `kept` is the start of the base of `source`, as one of the sources spells it.
pub spec fn starts_a_base(kept: Str, source: Parts, sources: [Parts], rules: Rules) -> Bool {
  opaque
  any other in sources {
    rules.comparison.equates(other.base, source.base) and other.base.starts_with(kept)
  }
}

// Each target's key has been taken since `at_first`, and for that target alone.
pub spec fn all_are_new(
  targets: [Parts?],
  at_first: Set<Text>,
  now: Set<Text>,
  rules: Rules,
) -> Bool {
  (every key: Text {
    if at_first.has(key) { now.has(key) }
  })
    and every at, slot in targets {
      if slot is some(target) {
        key = rules.comparison.key(target.name())
        now.has(key) and not at_first.has(key) and every other, other_slot in targets {
          if other != at and other_slot is some(rival) { rules.comparison.key(rival.name()) != key }
        }
      }
    }
}

pub spec fn bases_stay_shared(sources: [Parts], targets: [Parts?], rules: Rules) -> Bool {
  targets.size == sources.size and every a in 0..targets.size {
    every b in 0..targets.size {
      if targets[a] is some(first)
          and targets[b] is some(second)
          and rules.comparison.equates(sources[a].base, sources[b].base) {
        first.base == second.base
      }
    }
  }
}

// Whether two sources have the same base and stem, and have been listed equally often before.
pub spec fn are_companions(sources: [Parts], a: Int, b: Int, rules: Rules) -> Bool {
  opaque
  0 <= a < sources.size
    and 0 <= b < sources.size
    and rules.comparison.equates(sources[a].base, sources[b].base)
    and rules.comparison.equates(sources[a].stem(), sources[b].stem())
    and times_listed_before(sources, a, rules) == times_listed_before(sources, b, rules)
}

pub spec fn times_listed_before(sources: [Parts], at: Int, rules: Rules) -> Int {
  source = sources.get(at) else return 0
  listings(
    rules.comparison.key(source.base),
    rules.comparison.key(source.name()),
    sources[..at],
    rules,
  )
}

pub spec fn listings(base_key: Str, name_key: Str, sources: [Parts], rules: Rules) -> Int {
  sources.count(
    other => rules.comparison.key(other.base) == base_key
      and rules.comparison.key(other.name()) == name_key
  )
}

pub spec fn companions_match(sources: [Parts], targets: [Parts?], rules: Rules) -> Bool {
  opaque
  every a, a_slot in targets {
    every b, b_slot in targets {
      if are_companions(sources, a, b, rules) and a_slot is some(first) and b_slot is some(second) {
        first.marker == second.marker
      }
    }
  }
}
