// The names that a copy can't have, and the search for a number that gives it another.

import ./extensions
import ./parts { Parts }
import ./rules { Rules }

pub type Taken {
  pub readonly names: Set<Text> = Set(),

  // A stem is taken whatever follows it, or "IMG copy.jpg" would adopt a stray "IMG copy.xmp".
  pub readonly stems: Set<Text> = Set(),

  // The stems that the old names really have, if `rival_bases` may need them.
  pub readonly old_stems: Set<Text> = Set(),

  // Where each search stopped. Names are never given back, so the same search can go on from there,
  // and a batch of similar names doesn't take quadratic time.
  stops: Map<Search, Int> = Map(),
}
  claim every search, stop in @stops { stop >= search.lowest }

// A search for one number, from `lowest` up, that suits a base with each of these endings. An
// ending is a name's tags and extension.
pub data Search { base: Text, endings: List<Text>, lowest: Int }

// `reserved` has the stems that are taken though no name has them.
pub fn Taken.new(names: [Text], stems: [Text], reserved: [Text], rules: Rules) -> Taken {
  claim every key: Text {
    result.names.has(key) == any name in names { rules.comparison.key(name) == key }
  }

  claim every key: Text {
    result.stems.has(key) == any stem in stems + reserved { rules.comparison.key(stem) == key }
  }

  claim every key: Text {
    if result.old_stems.has(key) {
      any stem in stems { rules.comparison.key(stem) == key }
    }
  }

  claim result.stops_are_sound(rules)

  var taken = Taken {}
  for name in names { taken.names.add(rules.comparison.key(name)) }
  for stem in stems { taken.stems.add(rules.comparison.key(stem)) }
  if rules.leaves_base_open() { taken.old_stems = copy taken.stems }
  for at, stem in reserved {
    invariant every key: Text {
      taken.stems.has(key)
        == ((any other in stems { rules.comparison.key(other) == key })
          or any other in reserved[..at] { rules.comparison.key(other) == key })
    }

    taken.stems.add(rules.comparison.key(stem))
  }

  taken
}

// Returns false if the name was taken already.
pub fn Taken.add(edit self, name: Str, stem: Str, rules: Rules) -> Bool {
  spec key = rules.comparison.key(name)

  claim result == not (old @names).has(key)
  claim every other: Text {
    @names.has(other) == (other == key or (old @names).has(other))
  }

  claim every other: Text {
    @stems.has(other) == (other == rules.comparison.key(stem) or (old @stems).has(other))
  }

  claim identical(@old_stems, old @old_stems)
  claim if (old self).stops_are_sound(rules) { @stops_are_sound(rules) }

  @stems.add(rules.comparison.key(stem))
  @names.add(rules.comparison.key(name))
}

// Returns the first number whose names are all free, or that makes one of them too long. Returns
// none if the comparison takes different numbers to be the same, so that there may be no such one.
pub fn Taken.search(edit self, search: Search, rules: Rules) -> Int? {
  proved require @stops_are_sound(rules)

  claim identical(@names, old @names) and identical(@stems, old @stems) and @stops_are_sound(rules)
  claim identical(@old_stems, old @old_stems)
  claim if result is some(number) { @is_answer(number, search.base, search.endings, rules) }
  claim if result is some(number) {
    number >= search.lowest and every lower in search.lowest..number {
      @rules_out(lower, search.base, search.endings, rules)
    }
  }

  var number = @stops.get(search) else search.lowest
  last = number + @most_ruled_out(search, rules)
  while number <= last {
    invariant number >= search.lowest and @stops_are_sound(rules)
    invariant every lower in search.lowest..number {
      @rules_out(lower, search.base, search.endings, rules)
    }

    decreases last - number

    stem = numbered_stem(search.base, number, rules)
    names = search.endings.map(ending => stem + ending)
    if not names.all(name => rules.limit.allows(name))
        or (not @is_stem_taken(number, search.base, rules) and @are_free(names, rules)) {
      @stops[search] = number
      return number
    }

    prove @has_stem(number, search.base, rules) or any at, name in names {
      name == stem + search.endings[at] and @names.has(rules.comparison.key(name))
    }

    // Sets of volumes seldom have the same endings, but can all skip the same stems. No name gets
    // too long until its marker does.
    free = @first_free_stem(search.base, search.lowest, rules)
    number = max(number + 1, min(free, next_longer(number)))
  }

  none
}

// Returns how far the numbers from `lowest` up are taken, whatever the ending.
fn Taken.first_free_stem(edit self, base: Str, lowest: Int, rules: Rules) -> Int {
  proved require @stops_are_sound(rules)

  claim identical(@names, old @names) and identical(@stems, old @stems) and @stops_are_sound(rules)
  claim identical(@old_stems, old @old_stems)
  claim every lower in lowest..result { @has_stem(lower, base, rules) }

  search = Search { base, endings: [], lowest }
  var number = @stops.get(search) else lowest
  last = number + @most_ruled_out(search, rules)
  while number <= last and @is_stem_taken(number, base, rules) {
    invariant number >= lowest and every lower in lowest..number { @has_stem(lower, base, rules) }
    decreases last - number

    number += 1
  }

  @stops[search] = number
  number
}

// If the comparison tells numbers apart, a stem rules out one at most for each base, and a name
// does so for each ending.
fn Taken.most_ruled_out(self, search: Search, rules: Rules) -> Int {
  @stems.size
    + @old_stems.size * rival_bases(search.base, rules).size
    + @names.size * search.endings.size
}

// Returns the next number whose marker may have another length.
fn next_longer(number: Int) -> Int {
  if number == 1 { 2 } else { 10.pow("{number}".size) }
}

fn Taken.is_stem_taken(self, number: Int, base: Str, rules: Rules) -> Bool {
  claim result == @has_stem(number, base, rules)

  @stems.has(rules.comparison.key(numbered_stem(base, number, rules)))
    or rival_bases(base, rules)
      .any(rival => @old_stems.has(rules.comparison.key(numbered_stem(rival, number, rules))))
}

fn Taken.are_free(self, names: [Text], rules: Rules) -> Bool {
  names.all(name => not @names.has(rules.comparison.key(name)))
}

// With no marker after it, the base "Film.en" would go with any name whose stem is "Copy of Film".
pub fn rival_bases(base: Str, rules: Rules) -> List<Text> {
  if not base.has('.') or not rules.leaves_base_open() { return [] }
  extensions.stems_in_reach(base, rules).map(shorter => copy shorter)
}

pub fn numbered_stem(base: Str, number: Int, rules: Rules) -> Text {
  Parts { base, marker: rules.pattern.marker(number) }.stem()
}

// The claims above are written in these terms.

pub spec fn Taken.has_stem(self, number: Int, base: Str, rules: Rules) -> Bool {
  @stems.has(rules.comparison.key(numbered_stem(base, number, rules)))
    or any rival in rival_bases(base, rules) {
      @old_stems.has(rules.comparison.key(numbered_stem(rival, number, rules)))
    }
}

pub spec fn Taken.has_name(self, number: Int, base: Str, ending: Str, rules: Rules) -> Bool {
  any name: Text {
    name == numbered_stem(base, number, rules) + ending and @names.has(rules.comparison.key(name))
  }
}

pub spec fn Taken.rules_out(self, number: Int, base: Str, endings: [Text], rules: Rules) -> Bool {
  @has_stem(number, base, rules) or any ending in endings { @has_name(number, base, ending, rules) }
}

// Whether this number's stem is free, or else one of its names is too long.
pub spec fn Taken.is_answer(self, number: Int, base: Str, endings: [Text], rules: Rules) -> Bool {
  not @has_stem(number, base, rules) or any ending in endings {
    any name: Text {
      name == numbered_stem(base, number, rules) + ending and not rules.limit.allows(name)
    }
  }
}

// Whether a search that goes on from where it stopped skips only numbers that are taken.
pub spec fn Taken.stops_are_sound(self, rules: Rules) -> Bool {
  every search, stop in @stops {
    every number in search.lowest..stop { @rules_out(number, search.base, search.endings, rules) }
  }
}

pub spec fn Taken.includes(self, earlier: Taken) -> Bool {
  identical(@old_stems, earlier.old_stems)
    and (every key: Text {
      if earlier.names.has(key) { @names.has(key) }
    })
    and every key: Text {
      if earlier.stems.has(key) { @stems.has(key) }
    }
}
