// Decides which of the sources with one base and stem are copied together. Those in one round get
// one number. A source's round is usually how often it has been listed before.

import ./parts { Parts }
import ./rules { Rules }
import ./siblings { Siblings }
import ./sidecars { FileSet, Files, NameKeys, is_contested }

// Returns each source's round. `old_names` has the names in use and the sources'.
pub fn rounds_of(
  sources: [Parts],
  old_names: [Text],
  siblings: Siblings,
  rules: Rules,
) -> List<Int> {
  claim result.size == sources.size
  claim every at, round in result {
    round == times_listed_before(sources, at, rules)
      or is_contested(at, sidecars.with_their_files(sources, old_names, siblings, rules))
  }

  var rounds = times_listed(sources, rules)

  // Only a marker after a tag or an extension can put a sidecar in the wrong round.
  if sources.all(source => source.late_markers().is_empty()) { return rounds }
  names = sidecars.with_their_files(sources, old_names, siblings, rules)
  for stem in sidecars.contested(names) {
    listed = stem.filter(at => at < sources.size)
    files = Files(listed + sidecars.twins(stem, names), names)
    seated = seat(listed_sets(listed, files, names), files, names, rounds)
    for at in listed {
      rounds[at] = seated.get(at) else panic("every source is in a set")
    }
  }

  rounds
}

// A name that's listed again asks for another copy, which goes with the next of its companions'.
// So does a twin.
fn times_listed(sources: [Parts], rules: Rules) -> List<Int> {
  claim result.size == sources.size
  claim every at, count in result { count == times_listed_before(sources, at, rules) }

  var counts = Map<(Text, Text), Int>(), times = List<Int>()
  for at, source in sources {
    invariant times.size == at
    invariant every before, count in times { count == times_listed_before(sources, before, rules) }
    invariant every key: (Text, Text) {
      (counts.get(key) else 0) == listings(key.0, key.1, sources[..at], rules)
    }

    key = (rules.comparison.key(source.base), rules.comparison.key(source.usual_name()))
    edit count = counts.get_or_insert(key, 0)
    times.push(count)
    count += 1
  }

  times
}

// Returns each file with its sidecars, once for each time that they're listed. The sets whose files
// are in the batch come first.
fn listed_sets(listed: [Int], files: Files, names: [NameKeys]) -> List<FileSet> {
  var counts = Map<Text, Int>(), members = Map<(Text, Int), List<Int>>()
  for at in listed {
    edit count = counts.get_or_insert(names[at].name, 0)
    members.get_or_insert((files.of(names[at]), count), []).push(at)
    count += 1
  }

  sets = members.map((key, positions) => FileSet(key.0, positions, names))
  sets.sorted_by(set => (names[set.lead].name != set.file, set.lead))
}

// A set has its lead's usual round if it can, so that other companions stay with it. Otherwise it
// gets the first that's left. Returns the round of each member.
fn seat(sets: [FileSet], files: Files, names: [NameKeys], usual_rounds: [Int]) -> Map<Int, Int> {
  // No two sets in a round have a usual name in common. A file's counts even if it isn't copied.
  needs = sets.map(set => set.members.flat_map(at => {
    files.usual_names_for(names[at]) + [names[at].usual_name]
  }))

  var seating = Seating {}
  for at, set in sets {
    round = usual_rounds[set.lead]
    if seating.has_room(needs[at], round) { seating.add(set, needs[at], round) }
  }

  // Each search goes on from the last for that file, in case it's listed thousands of times.
  var stops = Map<Text, Int>()
  for at, set in sets {
    if seating.rounds.has(set.lead) { continue }
    edit round = stops.get_or_insert(set.file, 0)
    for _ in 0..seating.taken.size {
      if seating.has_room(needs[at], round) { break }
      round += 1
    }

    seating.add(set, needs[at], round)
  }

  seating.rounds
}

// The round of each source so far, and the usual names that each round has.
type Seating { rounds: Map<Int, Int> = Map(), taken: Set<(Text, Int)> = Set() }

fn Seating.has_room(self, usual_names: [Text], round: Int) -> Bool {
  not usual_names.any(name => @taken.has((name, round)))
}

fn Seating.add(edit self, set: FileSet, usual_names: [Text], round: Int) {
  for name in usual_names { @taken.add((name, round)) }
  for at in set.members { @rounds[at] = round }
}

// The claims are written in these terms.

pub spec fn times_listed_before(sources: [Parts], at: Int, rules: Rules) -> Int {
  source = sources.get(at) else return 0
  listings(
    rules.comparison.key(source.base),
    rules.comparison.key(source.usual_name()),
    sources[..at],
    rules,
  )
}

pub spec fn listings(base_key: Str, name_key: Str, sources: [Parts], rules: Rules) -> Int {
  sources.count(
    other => rules.comparison.key(other.base) == base_key
      and rules.comparison.key(other.usual_name()) == name_key
  )
}
