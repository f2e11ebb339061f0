// Splits names into their parts, with the other names in the same place as evidence.

import ./markers { Layer }
import ./parts { Parts }
import ./patterns { Marker }
import ./rules { Rules }
import ./runs { Runs, run_leads_to }
import ./series { Series, has_itself, is_title }
import ./shortening
import ./stems { Stems }

// The evidence leaves out extensions, so that companion files are always read alike.
pub type Siblings {
  pub readonly stems: Stems,

  // The stems of all the names.
  pub readonly present: List<Text>,
  pub readonly series: Series,
  runs: Runs,

  // Every number below a copy's was ruled out by some other name, so none of ours is above this.
  highest_count: Int,

  // The key of what each base would be shortened to in a copy, if it would have to be.
  shortened: Set<Text> = Set(),
}
  claim 1 <= @highest_count <= @present.size + 1
  claim @shortened.is_empty() or may_hide_copies(@highest_count, @stems)
  claim @runs.are_of(@present, @stems) and @series.are_of(@present, @stems)

pub fn Siblings.new(names: [Text], rules: Rules) -> Siblings {
  claim identical(result.stems, Stems(names, rules))
  claim result.present == result.stems.of_all(names)

  stems = Stems(names, rules)
  present = stems.of_all(names)
  var siblings = Siblings {
    runs: Runs(present, stems),
    series: Series(present, stems),
    stems,
    present,
    highest_count: Set.of(names).size + 1,
  }

  siblings.shortened = siblings.shortened_bases(names)
  siblings
}

pub fn Siblings.split(self, name: Str) -> Parts {
  claim result.name() == name
  claim result.base.is_empty() == name.is_empty()
  claim not @stems.recognizer.has_certain_marker(result.base)
  claim is_well_split(result, @present, @stems)

  stem = @stems.stem_of(name)
  (base, start) = @stems.recognizer.peel(stem, layer => @is_count(layer))
  end = start + base.size
  prove name[start..end] == base
  prove not @stems.recognizer.has_certain_marker(base)
  marker = Marker { before: name[..start], after: name[end..stem.size] }
  Parts { base: name[start..end], marker, extension: name[stem.size..] }
}

fn Siblings.is_count(self, layer: Layer) -> Bool {
  claim if is_in_run(layer, @present, @stems) {
    result
  } else {
    not result or may_be_shortened(layer, @present, @stems)
  }

  number = layer.number
  key = @stems.core_key(layer.inner)
  if layer.kind is :bare and @series.titles.has(key) {
    return @series.originals.has(key) and @runs.lead_to(key, number)
  }

  (layer.is_own and number <= @highest_count and @shortened.has(key)) or @runs.lead_to(key, number)
}

// A shortened copy, such as "Budget 2" of "Budget forecast", has no original with the same base.
// Unless its marker speaks for itself, it would be given a second one when it's copied in turn.
fn Siblings.shortened_bases(self, names: [Text]) -> Set<Text> {
  claim result.is_empty() or may_hide_copies(@highest_count, @stems)

  var keys = Set<Text>()
  sample = Parts { base: "x", marker: @stems.rules.pattern.marker(@highest_count) }.stem()
  if @stems.own.core(sample) != sample { return keys }

  markers = @markers_of_each_length()
  for name in names {
    parts = @split(name)
    for marker in markers {
      target = Parts { ..parts, marker }
      if @stems.rules.limit.allows(target.name()) { continue }
      base = shortening.shorter_base(
        target,
        parts.base,
        target.ends_with_base(),
        @series,
        @stems.rules,
        @stems.recognizer,
      )
      if base is some(kept) { keys.add(@stems.rules.comparison.key(kept)) }
    }
  }

  keys
}

fn Siblings.markers_of_each_length(self) -> List<Marker> {
  digits = "{@highest_count}".size
  numbers = [1] + List.filled_by(digits, zeros => 2 * 10.pow(zeros))
  numbers.map(number => @stems.rules.pattern.marker(number))
}

// The claims above, and those on the package's functions, are written in these terms.

pub spec fn is_well_split(parts: Parts, present: [Text], stems: Stems) -> Bool {
  opaque
  parts.stem() == stems.stem_of(parts.name())
    and leaves_no_marker(parts, present, stems)
    and keeps_own_numbers(parts, present, stems)
}

// Whether the base has nothing left that marks it as a copy among these names.
pub spec fn leaves_no_marker(parts: Parts, present: [Text], stems: Stems) -> Bool {
  every layer in stems.recognizer.layers(parts.base) {
    not layer.is_certain and not is_in_run(layer, present, stems)
  }
}

// Whether all that came off the stem was certain markers, and numbers that these names show to be
// counts.
pub spec fn keeps_own_numbers(parts: Parts, present: [Text], stems: Stems) -> Bool {
  stems.recognizer.peels_to(
    parts.stem(),
    parts.base,
    layer => is_in_run(layer, present, stems) or may_be_shortened(layer, present, stems),
  )
}

pub spec fn is_in_run(layer: Layer, present: [Text], stems: Stems) -> Bool {
  key = stems.core_key(layer.inner)
  run_leads_to(key, layer.number, present, stems)
    and (has_itself(key, present, stems) or not is_in_series(layer, present, stems))
}

// Nothing stands in for the original of such a number.
pub spec fn is_in_series(layer: Layer, present: [Text], stems: Stems) -> Bool {
  layer.kind is :bare and is_title(stems.core_key(layer.inner), present, stems)
}

// A shortened copy has no original with its base, but its marker is in the caller's pattern, and
// its number is at most one more than the number of names.
pub spec fn may_be_shortened(layer: Layer, present: [Text], stems: Stems) -> Bool {
  layer.is_own and not is_in_series(layer, present, stems) and any highest in 1..=present.size + 1 {
    layer.number <= highest and may_hide_copies(highest, stems)
  }
}

// Whether there's a limit, and a copy with this number would have no certain marker.
pub spec fn may_hide_copies(number: Int, stems: Stems) -> Bool {
  sample = Parts { base: "x", marker: stems.rules.pattern.marker(number) }.stem()
  stems.rules.limit is not :unlimited and not stems.own.has_certain_marker(sample)
}
