// The lemmas that carry what's proved of one family over to the whole batch.

part of naming

spec fn mentions_of(key: Str, sources: [Parts], rules: Rules) -> Int {
  sources.count(source => rules.comparison.key(source.name()) == key)
}

spec fn group_key(family: [Parts], member: Int, rules: Rules) -> (Text, Int) {
  require 0 <= member < family.size

  source = family[member]
  (
    rules.comparison.key(source.stem()),
    mentions_of(rules.comparison.key(source.name()), family[..member], rules) + 1,
  )
}

spec fn groups_match(family: [Parts], targets: [Parts], rules: Rules) -> Bool {
  opaque
  targets.size == family.size and every a in 0..family.size {
    every b in 0..family.size {
      if group_key(family, a, rules) == group_key(family, b, rules) {
        targets[a].marker == targets[b].marker
      }
    }
  }
}

// Whether `family` has the positions of just the sources whose base has this key, in order.
spec fn lists_family(family: [Int], key: Str, sources: [Parts], rules: Rules) -> Bool {
  opaque
  (every at in family {
    0 <= at < sources.size and rules.comparison.key(sources[at].base) == key
  })
    and (every at, source in sources {
      if rules.comparison.key(source.base) == key { family.has(at) }
    })
    and every b in 0..family.size {
      every a in 0..b { family[a] < family[b] }
    }
}

proof fn family_keeps_companions(
  sources: [Parts],
  family: [Int],
  key: Str,
  members: [Parts],
  named: [Parts],
  earlier: [Parts?],
  targets: [Parts?],
  rules: Rules,
) {
  require lists_family(family, key, sources, rules)
  require members.size == family.size, every member, at in family { members[member] == sources[at] }
  require named.size == family.size, groups_match(members, named, rules)
  require earlier.size == sources.size, companions_match(sources, earlier, rules)
  require targets.size == sources.size, every member, at in family { targets[at] == named[member] }
  require every at, source in sources {
    rules.comparison.key(source.base) == key or targets[at] == earlier[at]
  }

  claim companions_match(sources, targets, rules)

  unfold lists_family(family, key, sources, rules)

  prove every a in 0..family.size {
    every b in 0..family.size {
      if are_companions(sources, family[a], family[b], rules) { named[a].marker == named[b].marker }
    }
  } by {
    unfold are_companions(sources, family[a], family[b], rules)
    unfold groups_match(members, named, rules)
    prove every other, place in family { (place < family[a]) == (other < a) }
    prove every other, place in family { (place < family[b]) == (other < b) }
    listed_in_family(sources, family, key, members, family[a], a, rules)
    listed_in_family(sources, family, key, members, family[b], b, rules)
    prove group_key(members, a, rules) == group_key(members, b, rules)
  }
}

// The first `end` sources have the first `count` members of the family, and so the same listings.
proof fn listed_in_family(
  sources: [Parts],
  family: [Int],
  key: Str,
  members: [Parts],
  end: Int,
  count: Int,
  rules: Rules,
) {
  require lists_family(family, key, sources, rules)
  require members.size == family.size, every member, at in family { members[member] == sources[at] }
  require 0 <= end <= sources.size, 0 <= count <= family.size
  require every member, at in family { (at < end) == (member < count) }
  decreases end

  claim every name: Text {
    listings(key, name, sources[..end], rules) == mentions_of(name, members[..count], rules)
  }

  if end > 0 {
    if count > 0 and family[count - 1] == end - 1 {
      listed_in_family(sources, family, key, members, end - 1, count - 1, rules)
    } else {
      prove not family.has(end - 1)
      listed_in_family(sources, family, key, members, end - 1, count, rules)
    }
  } else {
    prove count == 0 or family[0] >= 0
  }
}
