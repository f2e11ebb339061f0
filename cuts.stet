// The evidence for shortened copies. "Budget 2" made from "Budget forecast" has no original with
// the same base, and would be given a second marker when it's copied in turn. So a name that would
// be cut to "Budget" stands in for the original.

import ./leaders { Leaders }
import ./parts { Parts }
import ./reader { Reader }
import ./runs { Run, Runs, has_number, highest_count }
import ./series { Series }
import ./shortening

// Each base has a run, with the numbers on that base, whole or cut, since they go on as the base
// gives way to them. Thousands of bases may be cut to one that has thousands of numbers. So a run
// begins with the shortest cut, and the runs form a tree, which has those numbers once.
pub type Cuts {
  runs: List<Run> = [Run.empty()],

  // For the key of each cut, the runs that end with it. Those that extend them belong to the bases
  // that would be cut to it.
  ending_with: Map<Text, Set<Size>> = Map(),
  leaders: Leaders = Leaders.empty(),
}

pub fn Cuts.empty() -> Cuts { Cuts {} }

// `names` has the parts of each name in one place. Only the cuts in `wanted` are kept.
pub fn Cuts.new(
  names: [Parts],
  wanted: Set<Text>,
  runs: Runs,
  series: Series,
  reader: Reader,
) -> Cuts {
  proved require reader.rules.limit is not :unlimited

  claim result.are_of(runs, reader)

  var cuts = Cuts {}, parents: List<Size> = [0], children = Map<(Size, Text), Size>()
  for whole, family in names.group_by(parts => copy parts.base) {
    invariant cuts.are_of(runs, reader) and cuts.has_children(children)

    keys = keys_of_whole_and_cuts(whole, family, runs, series, reader)
    if not keys[1..].any(key => wanted.has(key)) { continue }
    var at: Size = 0
    for key in keys[1..].sorted_by(cut => cut.size) + keys[..1] {
      invariant cuts.are_of(runs, reader) and cuts.has_children(children)
      invariant at < cuts.runs.size and are_starts(cuts.runs[at].keys, whole, reader)

      prove is_start(key, whole, reader)
      is_wanted = key != keys[0] and wanted.has(key)
      if not is_wanted and runs.count_on(key) == 0 { continue }
      child = children.get_or_insert((at, key), cuts.runs.size)
      if child == cuts.runs.size {
        cuts.runs.push(runs.extended(cuts.runs[at], key))
        parents.push(at)
      }

      at = child
      if is_wanted { cuts.ending_with.get_or_insert(key, Set()).add(at) }
    }
  }

  cuts.leaders = Leaders(cuts.runs, parents)
  cuts
}

pub fn Cuts.lead_to(self, key: Str, number: Int) -> Bool {
  claim if result {
    not @ending_with.is_empty() and any run in @runs { run.keys.has(key) and run.leads_to(number) }
  }

  @ending_with.get(key) is some(places) and places.any(at => {
    run = @runs[@leaders.fullest(at, number - 1)]
    run.keys.has(key) and run.leads_to(number)
  })
}

// Returns the key of `whole`, and then those of its cuts. Any base would be cut for a long enough
// number, so a cut is left out unless there are enough numbers for a run to have needed it.
fn keys_of_whole_and_cuts(
  whole: Str,
  family: [Parts],
  runs: Runs,
  series: Series,
  reader: Reader,
) -> List<Text> {
  claim result.size > 0 and every key in result { is_start(key, whole, reader) }

  rules = reader.rules
  var keys: List<Text> = [key_of_start(whole, whole.size, reader)], needed = 1

  // A name may be copied alone, or along with one that has no extension, which allows fewer cuts.
  any_lacks_extension = family.any(parts => parts.extension.is_empty())
  var cases = Set<(Text, Text, Bool)>()
  for parts in family {
    cases.add((parts.tags, parts.extension, parts.extension.is_empty()))
    cases.add((parts.tags, parts.extension, any_lacks_extension))
  }

  for number in first_of_each_length(highest_count(runs.total)) {
    invariant 0 < needed <= keys.size and every key in keys { is_start(key, whole, reader) }

    for (tags, extension, lacks_extension) in cases {
      target = Parts { base: whole, marker: rules.pattern.marker(number), tags, extension }
      if rules.limit.allows(target.name()) { continue }
      base =
        shortening.shorter_base(target, whole, lacks_extension, series, rules, reader.recognizer)
      if base is some(kept) { keys.push_unique(key_of_start(whole, kept.size, reader)) }
    }

    if number <= highest_count(keys.sum(key => runs.count_on(key))) { needed = keys.size }
  }

  keys.truncate(needed)
  keys
}

fn key_of_start(whole: Str, size: Size, reader: Reader) -> Text {
  claim if size <= whole.size { is_start(result, whole, reader) }

  reader.rules.comparison.key(whole.first_bytes(size))
}

// Returns 1, whose marker may be unlike the others, and then 2, 10, 100 and so on.
fn first_of_each_length(highest: Int) -> List<Int> {
  [1, 2] + List.filled_by("{highest}".size - 1, at => 10.pow(at + 1))
}

// The claims are written in these terms.

// Whether each run has only numbers that `all` has on the starts of one base.
pub spec fn Cuts.are_of(self, all: Runs, reader: Reader) -> Bool {
  opaque
  (@ending_with.is_empty() or reader.rules.limit is not :unlimited) and every run in @runs {
    run.is_of(all) and any whole: Text { are_starts(run.keys, whole, reader) }
  }
}

// Whether the first run is the root, and each child has its parent's bases and one more.
spec fn Cuts.has_children(self, children: Map<(Size, Text), Size>) -> Bool {
  @runs.size > 0 and @runs[0].keys.is_empty() and every (parent, key), child in children {
    parent < @runs.size and child < @runs.size and @runs[child].keys == @runs[parent].keys + [key]
  }
}

spec fn are_starts(keys: [Text], whole: Str, reader: Reader) -> Bool {
  every key in keys { is_start(key, whole, reader) }
}

// Whether there's a limit, and more than half of the numbers from 1 to `number` are on the starts
// of one base, which `key` is among. They're counted as in `run_leads_to`.
pub spec fn cut_run_leads_to(key: Str, number: Int, present: [Text], reader: Reader) -> Bool {
  opaque
  reader.rules.limit is not :unlimited and any whole: Text {
    between = range_list(2, number).count(other => is_on_a_start(other, whole, present, reader))
    is_start(key, whole, reader) and 2 * (between + 2) > number
  }
}

pub spec fn is_on_a_start(number: Int, whole: Str, present: [Text], reader: Reader) -> Bool {
  any key: Text {
    is_start(key, whole, reader) and has_number(key, number, present, reader)
  }
}

pub spec fn is_start(key: Str, whole: Str, reader: Reader) -> Bool {
  opaque
  any size in 0..=whole.size { reader.rules.comparison.key(whole.first_bytes(size)) == key }
}

pub proof fn runs_are_real(cuts: Cuts, all: Runs, present: [Text], reader: Reader) {
  require cuts.are_of(all, reader), all.are_of(present, reader)

  claim every key: Text {
    every number: Int {
      if cuts.lead_to(key, number) { cut_run_leads_to(key, number, present, reader) }
    }
  }

  prove every run: Run {
    every whole: Text {
      every number: Int {
        if run.is_of(all) and are_starts(run.keys, whole, reader) {
          range_list(2, number).count(other => run.lists(other))
            <= range_list(2, number).count(other => is_on_a_start(other, whole, present, reader))
        }
      }
    }
  }
}
