// The lemmas that carry what's proved of one family over to the whole batch.

part of naming

spec fn group_key(family: [Parts], rounds: [Int], member: Int, rules: Rules) -> (Text, Int) {
  require 0 <= member < family.size, rounds.size == family.size

  (rules.comparison.key(family[member].stem()), rounds[member])
}

spec fn groups_match(family: [Parts], rounds: [Int], targets: [Parts], rules: Rules) -> Bool {
  opaque
  targets.size == family.size and rounds.size == family.size and every a in 0..family.size {
    every b in 0..family.size {
      if group_key(family, rounds, a, rules) == group_key(family, rounds, b, rules) {
        targets[a].marker == targets[b].marker
      }
    }
  }
}

// Whether `family` has the positions of just the sources whose base has this key, in order.
spec fn lists_family(family: [Int], key: Str, sources: [Parts], rules: Rules) -> Bool {
  opaque
  (every at in family {
    0 <= at < sources.size and rules.comparison.key(sources[at].base) == key
  })
    and (every at, source in sources {
      if rules.comparison.key(source.base) == key { family.has(at) }
    })
    and every b in 0..family.size {
      every a in 0..b { family[a] < family[b] }
    }
}

proof fn family_keeps_companions(
  sources: [Parts],
  rounds: [Int],
  family: [Int],
  key: Str,
  members: [Parts],
  member_rounds: [Int],
  named: [Parts],
  earlier: [Parts?],
  targets: [Parts?],
  rules: Rules,
) {
  require lists_family(family, key, sources, rules)
  require members.size == family.size, every member, at in family { members[member] == sources[at] }
  require rounds.size == sources.size, member_rounds.size == family.size
  require every member, at in family { member_rounds[member] == rounds[at] }
  require named.size == family.size, groups_match(members, member_rounds, named, rules)
  require earlier.size == sources.size, companions_match(sources, rounds, earlier, rules)
  require targets.size == sources.size, every member, at in family { targets[at] == named[member] }
  require every at, source in sources {
    rules.comparison.key(source.base) == key or targets[at] == earlier[at]
  }

  claim companions_match(sources, rounds, targets, rules)
}

// The first `end` sources have the first `count` members of the family.
proof fn listed_in_family(
  sources: [Parts],
  family: [Int],
  key: Str,
  members: [Parts],
  end: Int,
  count: Int,
  rules: Rules,
) {
  require lists_family(family, key, sources, rules)
  require members.size == family.size, every member, at in family { members[member] == sources[at] }
  require 0 <= end <= sources.size, 0 <= count <= family.size
  require every member, at in family { (at < end) == (member < count) }
  decreases end

  claim family_of(key, sources[..end], rules) == members[..count]

  if end > 0 {
    if count > 0 and family[count - 1] == end - 1 {
      listed_in_family(sources, family, key, members, end - 1, count - 1, rules)
    } else {
      listed_in_family(sources, family, key, members, end - 1, count, rules)
    }
  }
}

// Whether each group has some members, and just their endings.
spec fn Groups.are_of(self, family: [Parts]) -> Bool {
  @of_member.size == family.size
    and @endings.size <= family.size
    and (every group in @of_member { group < @endings.size })
    and every group, endings in @endings {
      @of_member.has(group) and every ending in endings {
        any member, source in family { @of_member[member] == group and source.ending() == ending }
      }
    }
}

// Whether each group's number is the first answer that no earlier group has.
spec fn Groups.are_lowest(
  self,
  numbers: [Int],
  base: Str,
  lowest: Int,
  taken: Taken,
  rules: Rules,
) -> Bool {
  numbers.size <= @endings.size and every group, number in numbers {
    number >= lowest
      and taken.is_answer(number, base, @endings[group], rules)
      and every lower in lowest..number {
        any earlier in 0..=group {
          (earlier < group and numbers[earlier] == lower)
            or taken.rules_out(lower, base, @endings[earlier], rules)
        }
      }
  }
}

spec fn has_stems(taken: Taken, targets: [Parts], rules: Rules) -> Bool {
  every target in targets { taken.stems.has(rules.comparison.key(target.stem())) }
}

// Whether each target has its group's number.
spec fn Groups.name(
  self,
  targets: [Parts],
  family: [Parts],
  numbers: [Int],
  base: Str,
  rules: Rules,
) -> Bool {
  @are_of(family)
    and numbers.size == @endings.size
    and targets.size == family.size
    and every member, target in targets {
      target == numbered(base, numbers[@of_member[member]], family[member], rules)
        and target.base == base
        and target.ending() == family[member].ending()
        and target.marker == rules.pattern.marker(numbers[@of_member[member]])
        and target.stem() == numbered_stem(base, numbers[@of_member[member]], rules)
    }
}

proof fn stem_is_free(
  groups: Groups,
  family: [Parts],
  numbers: [Int],
  targets: [Parts],
  member: Int,
  base: Str,
  lowest: Int,
  taken: Taken,
  rules: Rules,
) {
  require groups.name(targets, family, numbers, base, rules), 0 <= member < targets.size
  require groups.are_lowest(numbers, base, lowest, taken, rules)
  require every target in targets {
    rules.limit.allows(target.name()) and target.name() == target.stem() + target.ending()
  }

  claim not taken.stems.has(rules.comparison.key(targets[member].stem()))
}

proof fn first_try_is_best(
  groups: Groups,
  family: [Parts],
  numbers: [Int],
  targets: [Parts],
  taken: Taken,
  later: Taken,
  rules: Rules,
) {
  require family.size > 0, groups.name(targets, family, numbers, family[0].base, rules)
  require groups.are_lowest(numbers, family[0].base, rules.pattern.first_number, taken, rules)
  require later.includes(taken), has_stems(later, targets, rules)
  require every number in numbers { number <= Int.max_value() }

  claim every target in targets { is_best(target, family, later, rules) }

  prove every group, number in numbers { is_taken(number, family, later, rules) } by {
    prove groups.of_member.has(group)
  }

  prove every member, target in targets { is_best(target, family, later, rules) } by {
    lower_ones_are_taken(groups, family, numbers, groups.of_member[member], taken, later, rules)
    number = numbers[groups.of_member[member]]

    unfold is_needed(number, [], family, later, rules)
  }
}

proof fn first_try_lacks_room(
  groups: Groups,
  family: [Parts],
  numbers: [Int],
  targets: [Parts],
  member: Int,
  taken: Taken,
  later: Taken,
  rules: Rules,
) {
  require family.size > 0, groups.name(targets, family, numbers, family[0].base, rules)
  require groups.are_lowest(numbers, family[0].base, rules.pattern.first_number, taken, rules)
  require later.includes(taken),
    0 <= member < targets.size,
    not rules.limit.allows(targets[member].name())

  claim lacks_room(family, later, rules)

  group = groups.of_member[member]
  lower_ones_are_taken(groups, family, numbers, group, taken, later, rules)
  prove is_needed(numbers[group], numbers[..group], family, later, rules)
}

proof fn lower_ones_are_taken(
  groups: Groups,
  family: [Parts],
  numbers: [Int],
  group: Int,
  taken: Taken,
  later: Taken,
  rules: Rules,
) {
  require family.size > 0, groups.are_of(family), 0 <= group < numbers.size, later.includes(taken)
  require groups.are_lowest(numbers, family[0].base, rules.pattern.first_number, taken, rules)

  claim every lower in rules.pattern.first_number..numbers[group] {
    numbers[..group].has(lower) or is_taken(lower, family, later, rules)
  }
}

proof fn family_keeps_best(
  sources: [Parts],
  family: [Int],
  key: Str,
  members: [Parts],
  named: [Parts],
  earlier: [Parts?],
  targets: [Parts?],
  taken: Taken,
  rules: Rules,
) {
  require lists_family(family, key, sources, rules)
  require members.size == family.size, every member, at in family { members[member] == sources[at] }
  require named.size == family.size,
    every target in named { is_best(target, members, taken, rules) }
  require earlier.size == sources.size, all_are_best(sources, earlier, taken, rules)
  require targets.size == sources.size, every member, at in family { targets[at] == named[member] }
  require every at, source in sources {
    rules.comparison.key(source.base) == key or targets[at] == earlier[at]
  }

  claim all_are_best(sources, targets, taken, rules)

  listed_in_family(sources, family, key, members, sources.size, family.size, rules)
}
