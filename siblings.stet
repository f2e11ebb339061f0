// Splits names into their parts, with the other names in the same place as evidence.

import ./markers { Layer }
import ./parts { Parts }
import ./patterns { Marker }
import ./rules { Rules }
import ./runs { Runs }
import ./shortening
import ./stems { Stems }

// The evidence leaves out extensions, so that companion files are always read alike.
pub type Siblings {
  pub readonly stems: Stems,
  pub readonly runs: Runs,

  // Every number below a copy's was ruled out by some other name, so none of ours is above this.
  highest_count: Int,

  // The key of what each base would be shortened to in a copy, if it would have to be.
  shortened: Set<Text> = Set(),
}

pub fn Siblings.new(names: [Text], rules: Rules) -> Siblings {
  claim identical(result.stems, Stems(names, rules))

  stems = Stems(names, rules)
  var siblings = Siblings { runs: Runs(names, stems), stems, highest_count: Set.of(names).size + 1 }
  siblings.shortened = siblings.shortened_bases(names)
  siblings
}

pub fn Siblings.split(self, name: Str) -> Parts {
  claim result.name() == name
  claim result.base.is_empty() == name.is_empty()
  claim not @stems.recognizer.has_certain_marker(result.base)

  stem = @stems.stem_of(name)
  (base, start) = @stems.recognizer.peel(stem, layer => @is_count(layer))
  end = start + base.size
  prove name[start..end] == base
  prove not @stems.recognizer.has_certain_marker(base)
  marker = Marker { before: name[..start], after: name[end..stem.size] }
  Parts { base: name[start..end], marker, extension: name[stem.size..] }
}

fn Siblings.is_count(self, layer: Layer) -> Bool {
  number = layer.number else return false
  key = @stems.core_key(layer.inner)
  (number <= @highest_count and @shortened.has(key)) or @runs.lead_to(key, number)
}

// A shortened copy, such as "Budget 2" of "Budget 20240101", has no original with the same base.
// Unless its marker speaks for itself, it would be given a second one when it's copied in turn.
fn Siblings.shortened_bases(self, names: [Text]) -> Set<Text> {
  var keys = Set<Text>()
  sample = Parts { base: "x", marker: @stems.rules.pattern.marker(@highest_count) }.stem()
  if @stems.own.core(sample) != sample { return keys }

  markers = @markers_of_each_length()
  for name in names {
    parts = @split(name)
    for marker in markers {
      target = Parts { ..parts, marker }
      if @stems.rules.limit.allows(target.name()) { continue }
      base =
        shortening.shorter_base(target, target.ends_with_base(), @stems.rules, @stems.recognizer)
      if base is some(kept) { keys.add(@stems.rules.comparison.key(kept)) }
    }
  }

  keys
}

fn Siblings.markers_of_each_length(self) -> List<Marker> {
  digits = "{@highest_count}".size
  numbers = [1] + List.filled_by(digits, zeros => 2 * 10.pow(zeros))
  numbers.map(number => @stems.rules.pattern.marker(number))
}
