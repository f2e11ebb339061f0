// Decides which names with one stem go together, where the stem alone doesn't settle it.
//
// Twins are names that differ only in where their markers stand, such as "IMG (1).jpg" and
// "IMG.jpg (1)". They usually count as one name that's listed twice. But a sidecar is named after a
// whole file, as "IMG.jpg (1).xmp" is, and only goes with that one. So a stem that has both twins
// and a sidecar is contested, and there each file is taken as one set with its sidecars.

import ./left_out { Keys, keys_of }
import ./parts { Parts }
import ./rules { Rules }
import ./siblings { Siblings }

// Returns each source's round. Sources with one base and stem get one number for each round.
// `old_names` has the names in use and the sources'.
pub fn rounds(sources: [Parts], old_names: [Text], siblings: Siblings, rules: Rules) -> List<Int> {
  claim result.size == sources.size
  claim every at, round in result {
    round == times_listed_before(sources, at, rules)
      or is_contested(at, with_their_files(sources, old_names, siblings, rules))
  }

  var rounds = times_listed(sources, rules)
  if sources.all(source => source.late_markers().is_empty()) { return rounds }
  names = with_their_files(sources, old_names, siblings, rules)
  for stem in contested(names) {
    listed = stem.filter(at => at < sources.size)
    files = files_among(listed + twins(stem, names), names)
    seated = rounds_of(sets_of(listed, files, names), rounds)
    for at in listed {
      rounds[at] = seated.get(at) else panic("every source is in a set")
    }
  }

  rounds
}

// A name that's listed again asks for another copy, which goes with the next of its companions'.
// So does a twin.
fn times_listed(sources: [Parts], rules: Rules) -> List<Int> {
  claim result.size == sources.size
  claim every at, count in result { count == times_listed_before(sources, at, rules) }

  var counts = Map<(Text, Text), Int>(), times = List<Int>()
  for at, source in sources {
    invariant times.size == at
    invariant every before, count in times { count == times_listed_before(sources, before, rules) }
    invariant every key: (Text, Text) {
      (counts.get(key) else 0) == listings(key.0, key.1, sources[..at], rules)
    }

    key = (rules.comparison.key(source.base), rules.comparison.key(source.usual_name()))
    edit count = counts.get_or_insert(key, 0)
    times.push(count)
    count += 1
  }

  times
}

// Returns the sources' keys, and then those of any old names that they may be named after.
fn with_their_files(
  sources: [Parts],
  old_names: [Text],
  siblings: Siblings,
  rules: Rules,
) -> List<Keys> {
  listed = sources.map(source => keys_of(source, rules))
  starts = Set.of(listed.flat_map(keys => keys.starts))
  files = Set.of(old_names.filter(name => starts.has(rules.comparison.key(name))))
  listed + files.map(name => keys_of(siblings.split(name), rules))
}

// A file and its sidecars, each listed equally often before. `lead` is the file's position, or else
// the first sidecar's. No other set in its round can have any of its `usual_names`, which include
// the file's even if that isn't in the batch.
type FileSet { file: Text, members: List<Int>, lead: Int, usual_names: List<Text> }

// Returns the sets whose files are in the batch first.
fn sets_of(listed: [Int], files: Map<Text, Text>, names: [Keys]) -> List<FileSet> {
  var counts = Map<Text, Int>(), members = Map<(Text, Int), List<Int>>()
  for at in listed {
    edit count = counts.get_or_insert(names[at].name, 0)
    members.get_or_insert((file_of(names[at], files), count), []).push(at)
    count += 1
  }

  sets = members.map((key, positions) => FileSet {
    file: key.0,
    members: positions,
    lead: positions.first_where(at => names[at].name == key.0) else positions[0],
    usual_names: positions.flat_map(at => {
      names[at].starts.filter_map(start => files.get(start)) + [names[at].usual_name]
    }),
  })

  sets.sorted_by(set => (names[set.lead].name != set.file, set.lead))
}

// A set has its lead's usual round if it can, so that other companions stay with it. Otherwise it
// gets the first that's left. Returns the round of each member.
fn rounds_of(sets: [FileSet], usual_rounds: [Int]) -> Map<Int, Int> {
  var seating = Seating {}
  for set in sets {
    if seating.has_room(set, usual_rounds[set.lead]) { seating.add(set, usual_rounds[set.lead]) }
  }

  // Each search goes on from the last for that file, in case it's listed thousands of times.
  var stops = Map<Text, Int>()
  for set in sets {
    if seating.rounds.has(set.lead) { continue }
    edit round = stops.get_or_insert(set.file, 0)
    for _ in 0..seating.taken.size {
      if seating.has_room(set, round) { break }
      round += 1
    }

    seating.add(set, round)
  }

  seating.rounds
}

// The round of each source so far, and the usual names that each round has.
type Seating { rounds: Map<Int, Int> = Map(), taken: Set<(Text, Int)> = Set() }

fn Seating.has_room(self, set: FileSet, round: Int) -> Bool {
  not set.usual_names.any(name => @taken.has((name, round)))
}

fn Seating.add(edit self, set: FileSet, round: Int) {
  for name in set.usual_names { @taken.add((name, round)) }
  for at in set.members { @rounds[at] = round }
}

// Returns the keys by which to find what's left out. `all` has the names in use, and then the
// selection, which starts at `first_selected`.
pub fn keys_for_selection(all: [Parts], first_selected: Size, rules: Rules) -> List<Keys> {
  spec plain = all.map(parts => keys_of(parts, rules))

  claim result.size == all.size and every at, keys in result {
    keys.name == plain[at].name
      and keys.base == plain[at].base
      and keys.stem == plain[at].stem
      and (keys == plain[at] or is_contested(at, plain))
  }

  names = all.map(parts => keys_of(parts, rules))
  var chosen = copy names
  for stem in contested(names) {
    passed_over = sets_passed_over(stem, first_selected, names)

    // Twins are chosen among by the set here, so none is taken for another.
    for at in stem {
      chosen[at].usual_name = names[at].name
      chosen[at].is_passed_over = passed_over.has(at)
    }
  }

  chosen
}

// Of sets that have twins of each other's names, just the selected ones count, or else the first.
fn sets_passed_over(stem: [Int], first_selected: Size, names: [Keys]) -> Set<Int> {
  files = files_among(twins(stem, names), names)
  sets = stem.group_by(at => file_of(names[at], files))

  // A photo is never given up for a twin of its sidecar, so shorter names go first.
  in_order = sets.entry_list().sorted_by(set => {
    file = set.value.first_where(at => names[at].name == set.key) else set.value[0]
    (set.value.all(at => at < first_selected), names[file].usual_name.size, file)
  })

  var counted = Set<Text>(), passed_over = Set<Int>()
  for set in in_order {
    needed = set.value.map(at => copy names[at].usual_name)
    if set.value.any(at => at >= first_selected) or not needed.any(name => counted.has(name)) {
      counted.extend(needed)
    } else {
      passed_over.extend(set.value)
    }
  }

  passed_over
}

// Returns the positions of the names with each base and stem that's contested.
fn contested(names: [Keys]) -> List<List<Int>> {
  claim every stem in result {
    every at in stem { is_contested(at, names) }
  }

  late = Set.of(names.filter(keys => keys.name != keys.usual_name).map(keys => keys.stem))
  positions = List.filled_by(names.size, at => at).filter(at => late.has(names[at].stem))
  stems = positions.group_by(at => (names[at].base, names[at].stem)).values()
  prove every stem in stems { have_one_stem(stem, names) }
  stems.filter(stem => has_twins_and_sidecar(stem, names))
}

fn has_twins_and_sidecar(stem: [Int], names: [Keys]) -> Bool {
  claim if result and have_one_stem(stem, names) {
    every at in stem { is_contested(at, names) }
  }

  present = Set.of(stem.map(at => names[at].name))
  sidecar =
    stem.first_where(at => names[at].starts.any(start => present.has(start))) else return false
  prove any file in stem { names[sidecar].starts.has(names[file].name) }
  not twins(stem, names).is_empty()
}

fn twins(stem: [Int], names: [Keys]) -> List<Int> {
  claim result.is_empty() or any a in stem {
    any b in stem { are_twins(names[a], names[b]) }
  }

  alike = stem.group_by(at => copy names[at].usual_name).values()
  alike.filter(same => same.any(at => names[at].name != names[same[0]].name)).flat_map(same => same)
}

// Returns the usual name of each, by its own.
fn files_among(positions: [Int], names: [Keys]) -> Map<Text, Text> {
  Map.of(positions, at => (names[at].name, names[at].usual_name))
}

// Returns the shortest of these files that a name is named after, or else the name itself.
fn file_of(keys: Keys, files: Map<Text, Text>) -> Text {
  keys.starts.first_where(start => files.has(start)) else keys.name
}

// The claims are written in these terms.

pub spec fn times_listed_before(sources: [Parts], at: Int, rules: Rules) -> Int {
  source = sources.get(at) else return 0
  listings(
    rules.comparison.key(source.base),
    rules.comparison.key(source.usual_name()),
    sources[..at],
    rules,
  )
}

pub spec fn listings(base_key: Str, name_key: Str, sources: [Parts], rules: Rules) -> Int {
  sources.count(
    other => rules.comparison.key(other.base) == base_key
      and rules.comparison.key(other.usual_name()) == name_key
  )
}

// Whether the names with this one's base and stem include two twins, and a file and its sidecar.
pub spec fn is_contested(at: Int, names: [Keys]) -> Bool {
  opaque
  own = names.get(at) else return false
  (any a in names {
    any b in names {
      share_a_stem(own, a) and share_a_stem(own, b) and are_twins(a, b)
    }
  })
    and any file in names {
      any sidecar in names {
        share_a_stem(own, file) and share_a_stem(own, sidecar) and sidecar.starts.has(file.name)
      }
    }
}

spec fn have_one_stem(positions: [Int], names: [Keys]) -> Bool {
  (every at in positions { 0 <= at < names.size }) and every a in positions {
    every b in positions { share_a_stem(names[a], names[b]) }
  }
}

spec fn share_a_stem(a: Keys, b: Keys) -> Bool { a.base == b.base and a.stem == b.stem }

spec fn are_twins(a: Keys, b: Keys) -> Bool { a.usual_name == b.usual_name and a.name != b.name }
