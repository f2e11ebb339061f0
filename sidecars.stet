// Decides which names with one stem go together, where the stem alone doesn't settle it.
//
// Twins are names that differ only in where their markers stand, such as "IMG (1).jpg" and
// "IMG.jpg (1)". They usually count as one name that's listed twice. But a sidecar is named after a
// whole file, as "IMG.jpg (1).xmp" is, and only goes with that one. So a stem that has both twins
// and a sidecar is contested, and there each file is taken as one set with its sidecars.

import ./left_out { Keys, keys_of }
import ./parts { Parts }
import ./rules { Rules }

// Returns the keys by which to find what's left out. `all` has the names in use, and then the
// selection, which starts at `first_selected`.
pub fn keys_for_selection(all: [Parts], first_selected: Size, rules: Rules) -> List<Keys> {
  spec plain = all.map(parts => keys_of(parts, rules))

  claim result.size == all.size and every at, keys in result {
    keys.name == plain[at].name
      and keys.base == plain[at].base
      and keys.stem == plain[at].stem
      and (keys == plain[at] or is_contested(at, plain))
  }

  names = all.map(parts => keys_of(parts, rules))
  var chosen = copy names
  for stem in contested(names) {
    passed_over = sets_passed_over(stem, first_selected, names)

    // Twins are chosen among by the set here, so none is taken for another.
    for at in stem {
      chosen[at].usual_name = names[at].name
      chosen[at].is_passed_over = passed_over.has(at)
    }
  }

  chosen
}

// Of sets that have twins of each other's names, just the selected ones count, or else the first.
fn sets_passed_over(stem: [Int], first_selected: Size, names: [Keys]) -> Set<Int> {
  files = Files(twins(stem, names), names)
  sets =
    stem.group_by(at => files.of(names[at])).map((file, members) => FileSet(file, members, names))

  // A photo is never given up for a twin of its sidecar, so shorter names go first.
  in_order = sets.sorted_by(set => {
    (set.members.all(at => at < first_selected), names[set.lead].usual_name.size, set.lead)
  })

  var counted = Set<Text>(), passed_over = Set<Int>()
  for set in in_order {
    needed = set.members.map(at => copy names[at].usual_name)
    if set.members.any(at => at >= first_selected) or not needed.any(name => counted.has(name)) {
      counted.extend(needed)
    } else {
      passed_over.extend(set.members)
    }
  }

  passed_over
}

// Returns the positions of the names with each base and stem that's contested.
pub fn contested(names: [Keys]) -> List<List<Int>> {
  claim every stem in result {
    every at in stem { is_contested(at, names) }
  }

  late = Set.of(names.filter(keys => keys.name != keys.usual_name).map(keys => keys.stem))
  positions = List.filled_by(names.size, at => at).filter(at => late.has(names[at].stem))
  stems = positions.group_by(at => (names[at].base, names[at].stem)).values()
  prove every stem in stems { have_one_stem(stem, names) }
  stems.filter(stem => has_twins_and_sidecar(stem, names))
}

fn has_twins_and_sidecar(stem: [Int], names: [Keys]) -> Bool {
  claim if result and have_one_stem(stem, names) {
    every at in stem { is_contested(at, names) }
  }

  present = Set.of(stem.map(at => names[at].name))
  sidecar =
    stem.first_where(at => names[at].starts.any(start => present.has(start))) else return false
  prove any file in stem { names[sidecar].starts.has(names[file].name) }
  not twins(stem, names).is_empty()
}

// Returns the positions of those that have a twin.
pub fn twins(stem: [Int], names: [Keys]) -> List<Int> {
  claim result.is_empty() or any a in stem {
    any b in stem { are_twins(names[a], names[b]) }
  }

  alike = stem.group_by(at => copy names[at].usual_name).values()
  alike.filter(same => same.any(at => names[at].name != names[same[0]].name)).flat_map(same => same)
}

// The names that sidecars are sorted under. For the key of each, it has that of its usual name.
pub type Files { usual_names: Map<Text, Text> }

pub fn Files.new(positions: [Int], names: [Keys]) -> Files {
  Files { usual_names: Map.of(positions, at => (names[at].name, names[at].usual_name)) }
}

// Returns the shortest of these files that a name is named after, or else the name itself.
pub fn Files.of(self, keys: Keys) -> Text {
  keys.starts.first_where(start => @usual_names.has(start)) else keys.name
}

// Returns the usual names of all those that it's named after.
pub fn Files.usual_names_for(self, keys: Keys) -> List<Text> {
  keys.starts.filter_map(start => @usual_names.get(start))
}

// A file and its sidecars. `file` is the key of the file's name, and `members` has their positions.
// `lead` is the file's position, or the first sidecar's if the file isn't among them.
pub data FileSet { file: Text, members: List<Int>, lead: Int }

pub fn FileSet.new(file: Str, members: [Int], names: [Keys]) -> FileSet {
  FileSet { file, members, lead: members.first_where(at => names[at].name == file) else members[0] }
}

// The claims are written in these terms.

// Whether the names with this one's base and stem include two twins, and a file and its sidecar.
pub spec fn is_contested(at: Int, names: [Keys]) -> Bool {
  opaque
  own = names.get(at) else return false
  (any a in names {
    any b in names {
      share_a_stem(own, a) and share_a_stem(own, b) and are_twins(a, b)
    }
  })
    and any file in names {
      any sidecar in names {
        share_a_stem(own, file) and share_a_stem(own, sidecar) and sidecar.starts.has(file.name)
      }
    }
}

spec fn have_one_stem(positions: [Int], names: [Keys]) -> Bool {
  (every at in positions { 0 <= at < names.size }) and every a in positions {
    every b in positions { share_a_stem(names[a], names[b]) }
  }
}

spec fn share_a_stem(a: Keys, b: Keys) -> Bool { a.base == b.base and a.stem == b.stem }

spec fn are_twins(a: Keys, b: Keys) -> Bool { a.usual_name == b.usual_name and a.name != b.name }
