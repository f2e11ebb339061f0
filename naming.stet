// Chooses the names of a batch of copies.
//
// A family is the sources that share a base. Within it, a group is the sources that also share a
// marker, such as a photo and its sidecar. A family's copies get one base, and a group's one
// number.

import ./markers { Recognizer }
import ./parts { Parts }
import ./rules { Rules }
import ./shortening
import ./taken { Search, Taken }

pub data CannotName { source: Text, reason: Reason }

pub table Reason   | explanation: Str {
  empty_name       | "it has no name to start from"
  no_room          | "the limit leaves no room for a base beside the marker and the extension"
  names_look_alike | "the comparison can't tell the new names apart"
}

CannotName is Shown {
  fn text(self) -> Text { "can't name a copy of \"{@source}\": {@reason.explanation}" }
}

// Returns each source's target at the source's own position.
pub fn name_families(
  sources: [Parts],
  edit taken: Taken,
  rules: Rules,
  recognizer: Recognizer,
) -> List<Parts?> {
  proved require every source in sources { is_unmarked(source.base, recognizer) }

  spec at_first = old taken.names

  claim if succeeds { all_follow_rules(sources, result, rules) }
  claim if succeeds { all_are_new(result, at_first, taken.names, rules) }
  claim if succeeds { bases_stay_shared(sources, result, rules) }
  claim if succeeds { all_are_unmarked(result, recognizer) }

  positions = List.filled_by(sources.size, at => at)
  families = positions.group_by(at => rules.comparison.key(sources[at].base))
  var targets = List.filled<Parts?>(sources.size, none)
  for key, family in families {
    invariant all_follow_rules(sources, targets, rules)
    invariant all_are_new(targets, at_first, taken.names, rules)
    invariant bases_stay_shared(sources, targets, rules)
    invariant all_are_unmarked(targets, recognizer)
    invariant every at, slot in targets {
      slot is none or not _rest.has(rules.comparison.key(sources[at].base))
    }

    prove every at in family {
      0 <= at < sources.size and rules.comparison.key(sources[at].base) == key
    }

    named = name_family(family.map(at => sources[at]), edit taken, rules, recognizer)
    spec earlier = targets
    for member, target in named {
      invariant all_follow_rules(sources, targets, rules)
      invariant all_are_unmarked(targets, recognizer)
      invariant all_are_new(targets, at_first, taken.names, rules)
      invariant every at, slot in targets {
        if rules.comparison.key(sources[at].base) == key {
          slot is none or (slot is some(done) and done.base == named[0].base)
        } else {
          slot == earlier[at]
        }
      }

      at = family[member]
      prove sources[family[0]].base.starts_with(target.base)
      prove starts_a_base(target.base, sources[at], sources, rules)

      // The search avoids earlier names, but a caller's comparison may equate two in one family.
      if not taken.add(target.name(), target.stem(), rules) {
        fail refusal(sources[at], :names_look_alike)
      }

      targets[at] = target
    }
  }

  targets
}

// Tries the whole base first. If any name is then too long, it shortens the base for all of them
// and looks for numbers again, since a shorter base has other names in its way.
fn name_family(
  family: [Parts],
  edit taken: Taken,
  rules: Rules,
  recognizer: Recognizer,
) -> List<Parts> {
  proved require every source in family { is_unmarked(source.base, recognizer) }

  claim taken.names == old taken.names
  claim if succeeds { result.size == family.size }
  claim if succeeds {
    every member, target in result {
      follows_rules(family[member], target, rules)
        and target.base == result[0].base
        and family[0].base.starts_with(target.base)
        and is_unmarked(target.base, recognizer)
    }
  }

  groups = groups_of(family, rules)
  var base = copy family[0].base, lowest: Int = rules.pattern.first_number
  loop {
    invariant family[0].base.starts_with(base) and is_unmarked(base, recognizer)
    invariant lowest >= rules.pattern.first_number
    decreases base.size

    numbers = groups.numbers(base, lowest, edit taken, rules)
      else fail refusal(family[0], :names_look_alike)

    targets = List.filled_by(family.size, member => Parts {
      base,
      marker: rules.pattern.marker(numbers[groups.of_member[member]]),
      extension: family[member].extension,
    })

    too_long =
      targets.find_where(target => not rules.limit.allows(target.name())) else return targets
    ends_name = targets.any(target => target.ends_with_base())
    base = shortening.shorter_base(targets[too_long], ends_name, rules, recognizer)
      else fail refusal(family[too_long], :no_room)

    // The numbers don't start over, or a tenth copy would be labeled as the first.
    lowest = numbers[0]
  }
}

// `extensions` has a list for each group, and `of_member` has each member's place in it.
type Groups { extensions: List<List<Text>> = [], of_member: List<Size> = [] }

// A name that's listed again asks for another copy, which goes with the next of its companions'.
fn groups_of(family: [Parts], rules: Rules) -> Groups {
  var groups = Groups {}, places = Map<(Text, Int), Size>(), mentions = Map<Text, Int>()
  for source in family {
    edit mention = mentions.get_or_insert(rules.comparison.key(source.name()), 0)
    mention += 1
    place = places.get_or_insert((rules.comparison.key(source.stem()), mention), places.size)
    if place == groups.extensions.size { groups.extensions.push([]) }
    groups.extensions[place].push(source.extension)
    groups.of_member.push(place)
  }

  groups
}

// Returns a number for each group, in rising order from `lowest`.
fn Groups.numbers(self, base: Str, lowest: Int, edit taken: Taken, rules: Rules) -> List<Int>? {
  claim taken.names == old taken.names
  claim if result is some(numbers) {
    every number in numbers { number >= lowest }
  }

  var numbers = List<Int>(), next = lowest
  for extensions in @extensions {
    number = try taken.search(Search { base, extensions, lowest: next }, rules)
    numbers.push(number)
    next = number + 1
  }

  numbers
}

fn refusal(source: Parts, reason: Reason) -> CannotName {
  CannotName { source: source.name(), reason }
}

// The claims above are written in these terms.

pub spec fn follows_rules(source: Parts, target: Parts, rules: Rules) -> Bool {
  rules.limit.allows(target.name())
    and not target.base.is_empty()
    and target.extension == source.extension
    and any number: Int {
      number >= rules.pattern.first_number and target.marker == rules.pattern.marker(number)
    }
}

pub spec fn is_unmarked(base: Str, recognizer: Recognizer) -> Bool {
  not base.is_empty() and not recognizer.has_certain_marker(base)
}

pub spec fn all_are_unmarked(targets: [Parts?], recognizer: Recognizer) -> Bool {
  every slot in targets {
    if slot is some(target) { is_unmarked(target.base, recognizer) }
  }
}

pub spec fn all_follow_rules(sources: [Parts], targets: [Parts?], rules: Rules) -> Bool {
  targets.size == sources.size and every at, slot in targets {
    if slot is some(target) {
      follows_rules(sources[at], target, rules)
        and starts_a_base(target.base, sources[at], sources, rules)
    }
  }
}

// Whether `kept` is the start of the base of `source`, as one of the sources spells it.
pub spec fn starts_a_base(kept: Str, source: Parts, sources: [Parts], rules: Rules) -> Bool {
  opaque
  any other in sources {
    rules.comparison.equates(other.base, source.base) and other.base.starts_with(kept)
  }
}

// Each target's key has been taken since `at_first`, and for that target alone.
pub spec fn all_are_new(
  targets: [Parts?],
  at_first: Set<Text>,
  now: Set<Text>,
  rules: Rules,
) -> Bool {
  (every key: Text {
    if at_first.has(key) { now.has(key) }
  })
    and every at, slot in targets {
      if slot is some(target) {
        key = rules.comparison.key(target.name())
        now.has(key) and not at_first.has(key) and every other, other_slot in targets {
          if other != at and other_slot is some(rival) { rules.comparison.key(rival.name()) != key }
        }
      }
    }
}

pub spec fn bases_stay_shared(sources: [Parts], targets: [Parts?], rules: Rules) -> Bool {
  targets.size == sources.size and every a in 0..targets.size {
    every b in 0..targets.size {
      if targets[a] is some(first)
          and targets[b] is some(second)
          and rules.comparison.equates(sources[a].base, sources[b].base) {
        first.base == second.base
      }
    }
  }
}
