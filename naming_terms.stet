// The terms in which the claims about a batch are written.

part of naming

pub spec fn follows_rules(source: Parts, target: Parts, rules: Rules) -> Bool {
  rules.limit.allows(target.name())
    and not target.base.is_empty()
    and target.tags == source.tags
    and target.extension == source.extension
    and target.late_marker.is_empty()
    and target.inner_marker.text.is_empty()
    and any number: Int {
      number >= rules.pattern.first_number and target.marker == rules.pattern.marker(number)
    }
}

pub spec fn is_unmarked(base: Str, recognizer: Recognizer) -> Bool {
  not base.is_empty() and not recognizer.has_certain_marker(base)
}

pub spec fn all_are_unmarked(targets: [Parts?], recognizer: Recognizer) -> Bool {
  every slot in targets {
    if slot is some(target) { is_unmarked(target.base, recognizer) }
  }
}

pub spec fn all_follow_rules(sources: [Parts], targets: [Parts?], rules: Rules) -> Bool {
  targets.size == sources.size and every at, slot in targets {
    if slot is some(target) {
      follows_rules(sources[at], target, rules)
        and starts_a_base(target.base, sources[at], sources, rules)
    }
  }
}

// Whether `kept` is the start of the base of `source`, as one of the sources spells it.
pub spec fn starts_a_base(kept: Str, source: Parts, sources: [Parts], rules: Rules) -> Bool {
  opaque
  any other in sources {
    rules.comparison.equates(other.base, source.base) and other.base.starts_with(kept)
  }
}

// Each target's key has been taken since `at_first`, and for that target alone.
pub spec fn all_are_new(
  targets: [Parts?],
  at_first: Set<Text>,
  now: Set<Text>,
  rules: Rules,
) -> Bool {
  (every key: Text {
    if at_first.has(key) { now.has(key) }
  })
    and every at, slot in targets {
      if slot is some(target) {
        key = rules.comparison.key(target.name())
        now.has(key) and not at_first.has(key) and every other, other_slot in targets {
          if other != at and other_slot is some(rival) { rules.comparison.key(rival.name()) != key }
        }
      }
    }
}

pub spec fn bases_stay_shared(sources: [Parts], targets: [Parts?], rules: Rules) -> Bool {
  targets.size == sources.size and every a in 0..targets.size {
    every b in 0..targets.size {
      if targets[a] is some(first)
          and targets[b] is some(second)
          and rules.comparison.equates(sources[a].base, sources[b].base) {
        first.base == second.base
      }
    }
  }
}

// Whether two sources have the same base, stem and round.
pub spec fn are_companions(sources: [Parts], rounds: [Int], a: Int, b: Int, rules: Rules) -> Bool {
  opaque
  0 <= a < sources.size
    and 0 <= b < sources.size
    and rules.comparison.equates(sources[a].base, sources[b].base)
    and rules.comparison.equates(sources[a].stem(), sources[b].stem())
    and rounds.get(a) == rounds.get(b)
}

pub spec fn companions_match(
  sources: [Parts],
  rounds: [Int],
  targets: [Parts?],
  rules: Rules,
) -> Bool {
  opaque
  every a, a_slot in targets {
    every b, b_slot in targets {
      if are_companions(sources, rounds, a, b, rules)
          and a_slot is some(first)
          and b_slot is some(second) {
        first.marker == second.marker
      }
    }
  }
}

// Whether a copy has its family's whole base and the lowest free number, or else there was no room
// for that base.
pub spec fn is_best(target: Parts, family: [Parts], taken: Taken, rules: Rules) -> Bool {
  opaque
  is_first_choice(target, family, taken, rules) or lacks_room(family, taken, rules)
}

pub spec fn is_first_choice(target: Parts, family: [Parts], taken: Taken, rules: Rules) -> Bool {
  family.size > 0 and target.base == family[0].base and any number: Int {
    target.marker == rules.pattern.marker(number) and is_needed(number, [], family, taken, rules)
  }
}

// Whether the whole base makes some name too long, with a number that the family needs.
pub spec fn lacks_room(family: [Parts], taken: Taken, rules: Rules) -> Bool {
  opaque
  any source in family {
    any number: Int {
      not rules.limit.allows(numbered(family[0].base, number, source, rules).name())
        and any given: List<Int> { is_needed(number, given, family, taken, rules) }
    }
  }
}

// Whether each lower number is taken, or is `given` to one of the family's other members.
pub spec fn is_needed(
  number: Int,
  given: [Int],
  family: [Parts],
  taken: Taken,
  rules: Rules,
) -> Bool {
  opaque
  number >= rules.pattern.first_number
    and given.size < family.size
    and every lower in rules.pattern.first_number..number {
      given.has(lower) or is_taken(lower, family, taken, rules)
    }
}

// Whether the family's whole base and this number make a stem or a name that's taken.
pub spec fn is_taken(number: Int, family: [Parts], taken: Taken, rules: Rules) -> Bool {
  opaque
  any source in family {
    taken.has_stem(number, family[0].base, rules)
      or taken.has_name(number, family[0].base, source.ending(), rules)
  }
}

pub spec fn family_of(key: Str, sources: [Parts], rules: Rules) -> [Parts] {
  sources.filter(source => rules.comparison.key(source.base) == key)
}

pub spec fn all_are_best(sources: [Parts], targets: [Parts?], taken: Taken, rules: Rules) -> Bool {
  opaque
  targets.size == sources.size and every at, slot in targets {
    if slot is some(target) {
      is_best(
        target,
        family_of(rules.comparison.key(sources[at].base), sources, rules),
        taken,
        rules,
      )
    }
  }
}

pub spec fn stems_are_new(targets: [Parts?], at_first: Taken, rules: Rules) -> Bool {
  every slot in targets {
    if slot is some(target) { not at_first.stems.has(rules.comparison.key(target.stem())) }
  }
}

// Whether all that's been taken since `at_first` is the names and stems of targets.
pub spec fn only_adds(targets: [Parts?], at_first: Taken, now: Taken, rules: Rules) -> Bool {
  opaque
  (every key: Text {
    if now.names.has(key) and not at_first.names.has(key) {
      any slot in targets {
        slot is some(target) and rules.comparison.key(target.name()) == key
      }
    }
  })
    and every key: Text {
      if now.stems.has(key) and not at_first.stems.has(key) {
        any slot in targets {
          slot is some(target) and rules.comparison.key(target.stem()) == key
        }
      }
    }
}

// Whether nothing is taken but these names and stems, and the targets'.
pub spec fn has_only(
  taken: Taken,
  names: [Text],
  stems: [Text],
  targets: [Parts],
  rules: Rules,
) -> Bool {
  opaque
  (every key: Text {
    if taken.names.has(key) {
      (any name in names { rules.comparison.key(name) == key })
        or any target in targets { rules.comparison.key(target.name()) == key }
    }
  })
    and every key: Text {
      if taken.stems.has(key) {
        (any stem in stems { rules.comparison.key(stem) == key })
          or any target in targets { rules.comparison.key(target.stem()) == key }
      }
    }
    and every key: Text {
      if taken.old_stems.has(key) {
        any stem in stems { rules.comparison.key(stem) == key }
      }
    }
}

pub spec fn is_fair(refusal: CannotName, sources: [Parts], rules: Rules) -> Bool {
  (any source in sources { source.name() == refusal.source })
    and refusal.reason is not :empty_name
    and (refusal.reason is not :no_room or rules.limit is not :unlimited)
}
