// Finds the companions that a selection leaves behind.

import ./parts { Parts }
import ./rules { Rules }
import ./sidecars { FileSet, Files, NameKeys, is_contested }

// A name that's selected or in use, and how it stands among its twins.
pub data Candidate { keys: NameKeys, standing: Standing }

pub type Standing =
  // Its stem isn't contested, so it and any twins count as one name.
  | uncontested

  // Its stem is contested, so twins are chosen among along with their sidecars. Its set was chosen.
  | chosen

  // Another set was chosen in place of its own.
  | passed_over

// Of the names that have one identity, only one counts.
fn Candidate.identity(self) -> Str {
  claim result == counts_as(self)

  if @standing is :uncontested { @keys.usual_name } else { @keys.name }
}

// `all` has the names in use, and then the selection, which starts at `first_selected`.
pub fn candidates(all: [Parts], first_selected: Size, rules: Rules) -> List<Candidate> {
  spec all_keys = all.map(parts => NameKeys(parts, rules))

  claim result.size == all.size and every at, candidate in result {
    candidate.keys == all_keys[at]
      and (candidate.standing is :uncontested or is_contested(at, all_keys))
  }

  names = all.map(parts => NameKeys(parts, rules))
  var standings = List.filled(names.size, Standing.uncontested)
  for stem in sidecars.contested(names) {
    invariant every at, standing in standings {
      standing is :uncontested or is_contested(at, names)
    }

    passed_over = sets_passed_over(stem, first_selected, names)
    for at in stem {
      standings[at] = if passed_over.has(at) { :passed_over } else { :chosen }
    }
  }

  List.filled_by(names.size, at => Candidate { keys: names[at], standing: standings[at] })
}

// Of sets that have twins of each other's names, just the selected ones count, or else the first.
fn sets_passed_over(stem: [Int], first_selected: Size, names: [NameKeys]) -> Set<Int> {
  files = Files(sidecars.twins(stem, names), names)
  sets =
    stem.group_by(at => files.of(names[at])).map((file, members) => FileSet(file, members, names))

  // A photo is never given up for a twin of its sidecar, so shorter names go first.
  in_order = sets.sorted_by(set => {
    (set.members.all(at => at < first_selected), names[set.lead].usual_name.size, set.lead)
  })

  var counted = Set<Text>(), passed_over = Set<Int>()
  for set in in_order {
    needed = set.members.map(at => copy names[at].usual_name)
    if set.members.any(at => at >= first_selected) or not needed.any(name => counted.has(name)) {
      counted.extend(needed)
    } else {
      passed_over.extend(set.members)
    }
  }

  passed_over
}

// Returns the positions in `in_use` of the names that are left out, in order.
pub fn positions(selection: [Candidate], in_use: [Candidate]) -> List<Size> {
  claim every at: Size { result.has(at) == is_left_out(at, selection, in_use) }
  claim every b in 0..result.size {
    every a in 0..b { result[a] < result[b] }
  }

  stems = Set.of(selection.map(selected => (selected.keys.base, selected.keys.stem)))
  var names = Set.of(selection.map(selected => selected.keys.name))
  var identities = Set.of(selection.map(selected => copy selected.identity()))
  var found = List<Size>()
  for at, candidate in in_use {
    invariant every other: Size {
      found.has(other) == (other < at and is_left_out(other, selection, in_use))
    }

    invariant every b in 0..found.size {
      found[b] < at and every a in 0..b { found[a] < found[b] }
    }

    invariant every key: Text {
      names.has(key)
        == ((any other in selection { other.keys.name == key }) or any before in 0..at {
          goes_with(in_use[before], selection) and in_use[before].keys.name == key
        })
    }

    invariant every key: Text {
      identities.has(key)
        == ((any other in selection { counts_as(other) == key }) or any before in 0..at {
          goes_with(in_use[before], selection) and counts_as(in_use[before]) == key
        })
    }

    keys = candidate.keys
    is_companion = candidate.standing is not :passed_over and stems.has((keys.base, keys.stem))
    prove is_companion == goes_with(candidate, selection)
    if not is_companion { continue }
    is_new_name = names.add(keys.name)
    is_new_identity = identities.add(candidate.identity())
    prove (is_new_name and is_new_identity) == is_left_out(at, selection, in_use)
    if is_new_name and is_new_identity { found.push(at) }
  }

  found
}

// The claims are written in these terms.

// Whether this name goes with a selected one, and isn't the same as one that's selected or that
// came before it.
pub spec fn is_left_out(at: Int, selection: [Candidate], in_use: [Candidate]) -> Bool {
  opaque
  0 <= at < in_use.size
    and goes_with(in_use[at], selection)
    and (every selected in selection { not are_same(selected, in_use[at]) })
    and every before in 0..at {
      not (goes_with(in_use[before], selection) and are_same(in_use[before], in_use[at]))
    }
}

pub spec fn goes_with(candidate: Candidate, selection: [Candidate]) -> Bool {
  opaque
  candidate.standing is not :passed_over and any selected in selection {
    selected.keys.base == candidate.keys.base and selected.keys.stem == candidate.keys.stem
  }
}

// Whether two names are equal, or are twins with a stem that isn't contested.
pub spec fn are_same(a: Candidate, b: Candidate) -> Bool {
  a.keys.name == b.keys.name or counts_as(a) == counts_as(b)
}

pub spec fn counts_as(candidate: Candidate) -> Str {
  match candidate.standing {
    :uncontested => candidate.keys.usual_name
    :chosen | :passed_over => candidate.keys.name
  }
}
