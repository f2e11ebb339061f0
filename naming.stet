// Chooses the names of a batch of copies.
//
// A family is the sources that share a base. Within it, a group is the sources that also share a
// marker and a round, such as a photo and its sidecar. A family's copies get one base, and a
// group's one number.

part naming_terms, proofs/naming

import ./markers { Recognizer }
import ./parts { Parts }
import ./rules { Rules }
import ./series { Series }
import ./shortening
import ./taken { Search, Taken, numbered_stem }

pub data CannotName { source: Text, reason: Reason }

pub table Reason   | explanation: Str {
  empty_name       | "it has no name to start from"
  no_room          | "the limit leaves no room for a base beside the marker and the extension"
  names_look_alike | "the comparison can't tell the new names apart"
}

CannotName is Shown {
  fn text(self) -> Text { "can't name a copy of \"{@source}\": {@reason.explanation}" }
}

// Returns each source's target at the source's own position.
pub fn name_families(
  sources: [Parts],
  rounds: [Int],
  edit taken: Taken,
  series: Series,
  rules: Rules,
  recognizer: Recognizer,
) -> List<Parts?> {
  proved require every source in sources { is_unmarked(source.base, recognizer) }

  proved require rounds.size == sources.size and taken.stops_are_sound(rules)

  spec at_first = old taken.names

  claim if fails problem { is_fair(problem, sources, rules) }
  claim if succeeds {
    every slot in result { slot is not none }
  }

  claim if succeeds { all_follow_rules(sources, result, rules) }
  claim if succeeds { all_are_new(result, at_first, taken.names, rules) }
  claim if succeeds { bases_stay_shared(sources, result, rules) }
  claim if succeeds { all_are_unmarked(result, recognizer) }
  claim if succeeds { companions_match(sources, rounds, result, rules) }
  claim if succeeds { stems_are_new(result, old taken, rules) }
  claim if succeeds { all_are_best(sources, result, taken, rules) }
  claim if succeeds { only_adds(result, old taken, taken, rules) }
  claim if succeeds { identical(taken.old_stems, old taken.old_stems) }

  families = families_of(sources, rules)
  var targets = List.filled<Parts?>(sources.size, none)
  for key, family in families {
    invariant all_follow_rules(sources, targets, rules)
    invariant all_are_new(targets, at_first, taken.names, rules)
    invariant bases_stay_shared(sources, targets, rules)
    invariant all_are_unmarked(targets, recognizer)
    invariant companions_match(sources, rounds, targets, rules)
    invariant taken.stops_are_sound(rules) and taken.includes(old taken)
    invariant stems_are_new(targets, old taken, rules)
    invariant only_adds(targets, old taken, taken, rules)
    invariant every later: Taken {
      if later.includes(taken) { all_are_best(sources, targets, later, rules) }
    }

    invariant every at, slot in targets {
      (slot is none) == _rest.has(rules.comparison.key(sources[at].base))
    }

    prove every at in family {
      0 <= at < sources.size and rules.comparison.key(sources[at].base) == key
    }

    prove lists_family(family, key, sources, rules)
    members = family.map(at => sources[at])
    member_rounds = family.map(at => rounds[at])
    spec before = taken
    named = name_family(members, member_rounds, edit taken, series, rules, recognizer)
    spec earlier = targets
    for member, target in named {
      invariant all_follow_rules(sources, targets, rules)
      invariant all_are_unmarked(targets, recognizer)
      invariant every done in 0..member { targets[family[done]] == named[done] }
      invariant every left in member..family.size { targets[family[left]] is none }
      invariant taken.stops_are_sound(rules) and taken.includes(before)
      invariant has_stems(taken, named[..member], rules)
      invariant stems_are_new(targets, old taken, rules)
      invariant only_adds(targets, old taken, taken, rules)
      invariant all_are_new(targets, at_first, taken.names, rules)
      invariant every at, slot in targets {
        if rules.comparison.key(sources[at].base) == key {
          slot is none or (slot is some(done) and done.base == named[0].base)
        } else {
          slot == earlier[at]
        }
      }

      at = family[member]
      prove sources[family[0]].base.starts_with(target.base)
      prove starts_a_base(target.base, sources[at], sources, rules)

      // The search avoids earlier names, but a caller's comparison may equate two in one family.
      if not taken.add(target.name(), target.stem(), rules) {
        fail refusal(sources[at], :names_look_alike)
      }

      targets[at] = target
    }

    proof family_keeps_companions(
      sources, rounds, family, key, members, member_rounds, named, earlier, targets, rules,
    )
    prove every later: Taken {
      if later.includes(taken) { all_are_best(sources, targets, later, rules) }
    } by {
      prove later.includes(before) and has_stems(later, named, rules)
      family_keeps_best(sources, family, key, members, named, earlier, targets, later, rules)
    }
  }

  targets
}

// Returns the positions of the sources, by the keys of their bases.
fn families_of(sources: [Parts], rules: Rules) -> Map<Text, List<Int>> {
  claim every key, family in result {
    family.size > 0 and lists_family(family, key, sources, rules)
  }

  claim every source in sources { result.has(rules.comparison.key(source.base)) }

  positions = List.filled_by(sources.size, at => at)
  positions.group_by(at => rules.comparison.key(sources[at].base))
}

// Tries the whole base first. If any name is then too long, it shortens the base for all of them
// and looks for numbers again, since a shorter base has other names in its way.
fn name_family(
  family: [Parts],
  rounds: [Int],
  edit taken: Taken,
  series: Series,
  rules: Rules,
  recognizer: Recognizer,
) -> List<Parts> {
  proved require every source in family { is_unmarked(source.base, recognizer) }

  proved require family.size > 0 and rounds.size == family.size and taken.stops_are_sound(rules)

  claim identical(taken.names, old taken.names) and identical(taken.stems, old taken.stems)
  claim identical(taken.old_stems, old taken.old_stems) and taken.stops_are_sound(rules)
  claim if fails problem { is_fair(problem, family, rules) }
  claim if succeeds { result.size == family.size }
  claim if succeeds {
    every member, target in result {
      follows_rules(family[member], target, rules)
        and target.base == result[0].base
        and family[0].base.starts_with(target.base)
        and is_unmarked(target.base, recognizer)
    }
  }

  claim if succeeds { groups_match(family, rounds, result, rules) }
  claim if succeeds {
    every target in result { not taken.stems.has(rules.comparison.key(target.stem())) }
  }

  claim every later: Taken {
    if succeeds and later.includes(old taken) and has_stems(later, result, rules) {
      every target in result { is_best(target, family, later, rules) }
    }
  }

  groups = groups_of(family, rounds, rules)
  var base = copy family[0].base, lowest: Int = rules.pattern.first_number
  spec var is_first_try = true
  loop {
    invariant family[0].base.starts_with(base) and is_unmarked(base, recognizer)
    invariant lowest >= rules.pattern.first_number
    invariant is_first_try or every later: Taken {
      if later.includes(old taken) { lacks_room(family, later, rules) }
    }

    invariant if is_first_try {
      base == family[0].base and lowest == rules.pattern.first_number
    }

    decreases base.size

    numbers = groups.numbers(base, lowest, edit taken, rules)
      else fail refusal(family[0], :names_look_alike)

    targets = List.filled_by(family.size, member => {
      numbered(base, numbers[groups.of_member[member]], family[member], rules)
    })

    prove groups.are_lowest(numbers, base, lowest, old taken, rules)
    prove groups.name(targets, family, numbers, base, rules)
    too_long = targets.find_where(target => not rules.limit.allows(target.name())) else {
      prove every member, target in targets {
        not taken.stems.has(rules.comparison.key(target.stem()))
      } by {
        stem_is_free(groups, family, numbers, targets, member, base, lowest, old taken, rules)
      }

      prove every later: Taken {
        if is_first_try and later.includes(old taken) and has_stems(later, targets, rules) {
          every target in targets { is_best(target, family, later, rules) }
        }
      } by {
        first_try_is_best(groups, family, numbers, targets, old taken, later, rules)
      }

      return targets
    }

    prove every later: Taken {
      if is_first_try and later.includes(old taken) { lacks_room(family, later, rules) }
    } by {
      first_try_lacks_room(groups, family, numbers, targets, too_long, old taken, later, rules)
    }

    spec is_first_try = false
    lacks_extension = targets.any(target => target.extension.is_empty())
    base = shortening.shorter_base(
      targets[too_long],
      family[0].base,
      lacks_extension,
      series,
      rules,
      recognizer,
    ) else fail refusal(family[too_long], :no_room)

    // The numbers don't start over, or a tenth copy would be labeled as the first.
    lowest = numbers[0]
  }
}

// `endings` has a list for each group, and `of_member` has each member's place in it.
type Groups { endings: List<List<Text>> = [], of_member: List<Size> = [] }

fn groups_of(family: [Parts], rounds: [Int], rules: Rules) -> Groups {
  proved require rounds.size == family.size

  claim result.are_of(family)
  claim every a in 0..family.size {
    every b in 0..family.size {
      (result.of_member[a] == result.of_member[b])
        == (group_key(family, rounds, a, rules) == group_key(family, rounds, b, rules))
    }
  }

  var groups = Groups {}, places = Map<(Text, Int), Size>()
  for at, source in family {
    invariant groups.are_of(family[..at]) and groups.endings.size == places.size
    invariant every a in 0..at {
      places.get(group_key(family, rounds, a, rules)) == groups.of_member[a]
    }

    invariant every i, entry in places.entry_list() { entry.value == i }

    place = places.get_or_insert((rules.comparison.key(source.stem()), rounds[at]), places.size)
    if place == groups.endings.size { groups.endings.push([]) }
    groups.endings[place].push(source.ending())
    groups.of_member.push(place)
  }

  groups
}

// Returns a number for each group, in rising order from `lowest`.
fn Groups.numbers(self, base: Str, lowest: Int, edit taken: Taken, rules: Rules) -> List<Int>? {
  proved require taken.stops_are_sound(rules)

  claim identical(taken.names, old taken.names) and identical(taken.stems, old taken.stems)
  claim identical(taken.old_stems, old taken.old_stems) and taken.stops_are_sound(rules)
  claim if result is some(numbers) {
    numbers.size == @endings.size and @are_lowest(numbers, base, lowest, old taken, rules)
  }

  var numbers = List<Int>(), next = lowest
  for group, endings in @endings {
    invariant next == if group == 0 { lowest } else { numbers[group - 1] + 1 }

    number = try taken.search(Search { base, endings, lowest: next }, rules)
    numbers.push(number)
    next = number + 1
  }

  numbers
}

fn numbered(base: Str, number: Int, source: Parts, rules: Rules) -> Parts {
  Parts {
    base,
    marker: rules.pattern.marker(number),
    tags: source.tags,
    extension: source.extension,
  }
}

fn refusal(source: Parts, reason: Reason) -> CannotName {
  CannotName { source: source.name(), reason }
}
