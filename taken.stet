// The names that a copy can't have, and the search for a number that gives it another.

import ./parts { Parts }
import ./rules { Rules }
import ./stems { Stems }

pub type Taken {
  pub readonly names: Set<Text> = Set(),

  // A stem is taken whatever its extension, or "IMG copy.jpg" would adopt a stray "IMG copy.xmp".
  stems: Set<Text> = Set(),

  // Where each search stopped. Names are never given back, so the same search can go on from there,
  // and a batch of similar names doesn't take quadratic time.
  stops: Map<Search, Int> = Map(),
}
  claim every search, stop in @stops { stop >= search.lowest }

// A search for one number, from `lowest` up, that suits a base with each of these extensions.
pub data Search { base: Text, extensions: List<Text>, lowest: Int }

pub fn Taken.new(names: [Text], stems: Stems, rules: Rules) -> Taken {
  claim every name in names { result.names.has(rules.comparison.key(name)) }

  var taken = Taken {}
  for name in names { _ = taken.add(name, stems.stem_of(name), rules) }
  taken
}

// Returns false if the name was taken already.
pub fn Taken.add(edit self, name: Str, stem: Str, rules: Rules) -> Bool {
  spec key = rules.comparison.key(name)

  claim result == not (old @names).has(key)
  claim every other: Text {
    @names.has(other) == (other == key or (old @names).has(other))
  }

  @stems.add(rules.comparison.key(stem))
  @names.add(rules.comparison.key(name))
}

// Returns the first number whose names are all free, or that makes one of them too long. Returns
// none if the comparison takes different numbers to be the same, so that there may be no such one.
pub fn Taken.search(edit self, search: Search, rules: Rules) -> Int? {
  claim @names == old @names
  claim if result is some(number) { number >= search.lowest }

  start = @stops.get(search) else search.lowest

  // Otherwise a stem rules out one number at most, and a name does so for each extension.
  most_ruled_out = @stems.size + @names.size * search.extensions.size
  for number in start..=start + most_ruled_out {
    stem = Parts { base: search.base, marker: rules.pattern.marker(number) }.stem()
    names = search.extensions.map(extension => stem + extension)
    if not names.all(name => rules.limit.allows(name)) or @are_free(stem, names, rules) {
      @stops[search] = number
      return number
    }
  }

  none
}

fn Taken.are_free(self, stem: Str, names: [Text], rules: Rules) -> Bool {
  not @stems.has(rules.comparison.key(stem))
    and names.all(name => not @names.has(rules.comparison.key(name)))
}
