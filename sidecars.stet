// Finds which file each sidecar goes with, where the stem alone doesn't settle it.
//
// Twins are names that differ only in where their markers stand, such as "IMG (1).jpg" and
// "IMG.jpg (1)". They usually count as one name that's listed twice. But a sidecar is named after a
// whole file, as "IMG.jpg (1).xmp" is, and only goes with that one. So a stem that has both twins
// and a sidecar is contested, and there each file is taken as one set with its sidecars.
// rounds.stet decides which of those sets are copied together, and left_out.stet which are left
// out.

import ./parts { Parts }
import ./rules { Rules }
import ./siblings { Siblings }

// The keys that a name is compared by. One stem can have two bases, as in "Копия (1).txt" and
// "Копия.pdf (1)", and those aren't copied alike.
pub type NameKeys {
  pub readonly base: Text,
  pub readonly stem: Text,
  pub readonly name: Text,

  // The name with all of its marker before its tags and its extension, which twins share.
  pub readonly usual_name: Text,

  // The names of any files that it would be a sidecar of, shortest first.
  starts: List<Text>,
}

pub fn NameKeys.new(parts: Parts, rules: Rules) -> NameKeys {
  claim result.base == rules.comparison.key(parts.base)
  claim result.stem == rules.comparison.key(parts.stem())
  claim result.name == rules.comparison.key(parts.name())
  claim result.usual_name == rules.comparison.key(parts.stem() + parts.tags + parts.extension)

  NameKeys {
    base: rules.comparison.key(parts.base),
    stem: rules.comparison.key(parts.stem()),
    name: rules.comparison.key(parts.name()),
    usual_name: rules.comparison.key(parts.usual_name()),
    starts: if rules.has_extensions {
      starts_of(parts).map(start => rules.comparison.key(start))
    } else {
      []
    },
  }
}

// Returns each start of the name that has some of its tags or its extension, and ends before a dot.
fn starts_of(parts: Parts) -> List<Text> {
  name = parts.name()
  var starts = List<Text>()
  for at in parts.front().size + 1..name.size {
    if name[at] == '.' { starts.push(name[..at]) }
  }

  starts
}

// Returns the sources' keys, and then those of any old names that they may be named after.
pub fn with_their_files(
  sources: [Parts],
  old_names: [Text],
  siblings: Siblings,
  rules: Rules,
) -> List<NameKeys> {
  listed = sources.map(source => NameKeys(source, rules))
  starts = Set.of(listed.flat_map(keys => keys.starts))
  files = Set.of(old_names.filter(name => starts.has(rules.comparison.key(name))))
  listed + files.map(name => NameKeys(siblings.split(name), rules))
}

// Returns the positions of the names with each base and stem that's contested.
pub fn contested(names: [NameKeys]) -> List<List<Int>> {
  claim every stem in result {
    every at in stem { is_contested(at, names) }
  }

  late = Set.of(names.filter(keys => keys.name != keys.usual_name).map(keys => keys.stem))
  positions = List.filled_by(names.size, at => at).filter(at => late.has(names[at].stem))
  stems = positions.group_by(at => (names[at].base, names[at].stem)).values()
  prove every stem in stems { have_one_stem(stem, names) }
  stems.filter(stem => has_twins_and_sidecar(stem, names))
}

fn has_twins_and_sidecar(stem: [Int], names: [NameKeys]) -> Bool {
  claim if result and have_one_stem(stem, names) {
    every at in stem { is_contested(at, names) }
  }

  present = Set.of(stem.map(at => names[at].name))
  sidecar =
    stem.first_where(at => names[at].starts.any(start => present.has(start))) else return false
  prove any file in stem { names[sidecar].starts.has(names[file].name) }
  not twins(stem, names).is_empty()
}

// Returns the positions of those that have a twin.
pub fn twins(stem: [Int], names: [NameKeys]) -> List<Int> {
  claim result.is_empty() or any a in stem {
    any b in stem { are_twins(names[a], names[b]) }
  }

  alike = stem.group_by(at => copy names[at].usual_name).values()
  alike.filter(same => same.any(at => names[at].name != names[same[0]].name)).flat_map(same => same)
}

// The names that sidecars are sorted under. For the key of each, it has that of its usual name.
pub type Files { usual_names: Map<Text, Text> }

pub fn Files.new(positions: [Int], names: [NameKeys]) -> Files {
  Files { usual_names: Map.of(positions, at => (names[at].name, names[at].usual_name)) }
}

// Returns the shortest of these files that a name is named after, or else the name itself.
pub fn Files.of(self, keys: NameKeys) -> Text {
  keys.starts.first_where(start => @usual_names.has(start)) else keys.name
}

// Returns the usual names of all those that it's named after.
pub fn Files.usual_names_for(self, keys: NameKeys) -> List<Text> {
  keys.starts.filter_map(start => @usual_names.get(start))
}

// A file and its sidecars. `file` is the key of the file's name, and `members` has their positions.
// `lead` is the file's position, or the first sidecar's if the file isn't among them.
pub data FileSet { file: Text, members: List<Int>, lead: Int }

pub fn FileSet.new(file: Str, members: [Int], names: [NameKeys]) -> FileSet {
  FileSet { file, members, lead: members.first_where(at => names[at].name == file) else members[0] }
}

// The claims are written in these terms.

// Whether the names with this one's base and stem include two twins, and a file and its sidecar.
pub spec fn is_contested(at: Int, names: [NameKeys]) -> Bool {
  opaque
  own = names.get(at) else return false
  (any a in names {
    any b in names {
      share_a_stem(own, a) and share_a_stem(own, b) and are_twins(a, b)
    }
  })
    and any file in names {
      any sidecar in names {
        share_a_stem(own, file) and share_a_stem(own, sidecar) and sidecar.starts.has(file.name)
      }
    }
}

spec fn have_one_stem(positions: [Int], names: [NameKeys]) -> Bool {
  (every at in positions { 0 <= at < names.size }) and every a in positions {
    every b in positions { share_a_stem(names[a], names[b]) }
  }
}

spec fn share_a_stem(a: NameKeys, b: NameKeys) -> Bool { a.base == b.base and a.stem == b.stem }

spec fn are_twins(a: NameKeys, b: NameKeys) -> Bool {
  a.usual_name == b.usual_name and a.name != b.name
}
