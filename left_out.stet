// Finds the companions that a selection leaves behind.

import ./parts { Parts }
import ./rules { Rules }

// What a name is compared by. One stem can have two bases, as in "Копия (1).txt" and
// "Копия.pdf (1)", and those aren't copied alike.
pub data Keys {
  base: Text,
  stem: Text,
  name: Text,
  usual_name: Text,

  // The names of any files that it would be a sidecar of, shortest first.
  starts: List<Text>,

  // It goes with another file than the one that counts.
  is_passed_over: Bool = false,
}

pub fn keys_of(parts: Parts, rules: Rules) -> Keys {
  claim result.base == rules.comparison.key(parts.base)
  claim result.stem == rules.comparison.key(parts.stem())
  claim result.name == rules.comparison.key(parts.name())
  claim result.usual_name == rules.comparison.key(parts.stem() + parts.tags + parts.extension)
  claim not result.is_passed_over

  Keys {
    base: rules.comparison.key(parts.base),
    stem: rules.comparison.key(parts.stem()),
    name: rules.comparison.key(parts.name()),
    usual_name: rules.comparison.key(parts.usual_name()),
    starts: if rules.has_extensions {
      starts_of(parts).map(start => rules.comparison.key(start))
    } else {
      []
    },
  }
}

// Returns each start of the name that has some of its tags or its extension, and ends before a dot.
fn starts_of(parts: Parts) -> List<Text> {
  name = parts.name()
  var starts = List<Text>()
  for at in parts.front().size + 1..name.size {
    if name[at] == '.' { starts.push(name[..at]) }
  }

  starts
}

// Returns the positions in `in_use` of the names that are left out, in order.
pub fn positions(selection: [Keys], in_use: [Keys]) -> List<Size> {
  claim every at: Size { result.has(at) == is_left_out(at, selection, in_use) }
  claim every b in 0..result.size {
    every a in 0..b { result[a] < result[b] }
  }

  stems = Set.of(selection.map(keys => (keys.base, keys.stem)))
  var names = Set.of(selection.map(keys => keys.name))
  var usual_names = Set.of(selection.map(keys => keys.usual_name))
  var found = List<Size>()
  for at, keys in in_use {
    invariant every other: Size {
      found.has(other) == (other < at and is_left_out(other, selection, in_use))
    }

    invariant every b in 0..found.size {
      found[b] < at and every a in 0..b { found[a] < found[b] }
    }

    invariant every key: Text {
      names.has(key)
        == ((any other in selection { other.name == key }) or any before in 0..at {
          goes_with(in_use[before], selection) and in_use[before].name == key
        })
    }

    invariant every key: Text {
      usual_names.has(key)
        == ((any other in selection { other.usual_name == key }) or any before in 0..at {
          goes_with(in_use[before], selection) and in_use[before].usual_name == key
        })
    }

    is_companion = not keys.is_passed_over and stems.has((keys.base, keys.stem))
    prove is_companion == goes_with(keys, selection)
    if not is_companion { continue }
    is_new_name = names.add(keys.name)
    is_new_usual_name = usual_names.add(keys.usual_name)
    prove (is_new_name and is_new_usual_name) == is_left_out(at, selection, in_use)
    if is_new_name and is_new_usual_name { found.push(at) }
  }

  found
}

// The claims are written in these terms.

// Whether this name goes with a selected one, and isn't the same as one that's selected or that
// came before it.
pub spec fn is_left_out(at: Int, selection: [Keys], in_use: [Keys]) -> Bool {
  opaque
  0 <= at < in_use.size
    and goes_with(in_use[at], selection)
    and (every selected in selection { not are_same(selected, in_use[at]) })
    and every before in 0..at {
      not (goes_with(in_use[before], selection) and are_same(in_use[before], in_use[at]))
    }
}

pub spec fn goes_with(keys: Keys, selection: [Keys]) -> Bool {
  opaque
  not keys.is_passed_over
    and any selected in selection { selected.base == keys.base and selected.stem == keys.stem }
}

// Whether two names are equal, or differ only in where their markers stand.
pub spec fn are_same(a: Keys, b: Keys) -> Bool { a.name == b.name or a.usual_name == b.usual_name }
