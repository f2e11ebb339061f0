// Splits names into their parts, with the other names in the same place as evidence.

import ./cuts { Cuts, cut_run_leads_to, runs_are_real }
import ./divisions { Division }
import ./markers { Layer, Recognizer }
import ./parts { Parts, is_accounted_for }
import ./patterns { Marker }
import ./rules { Rules }
import ./runs { Runs, highest_count, run_leads_to }
import ./series { Series, has_itself, is_title }
import ./stems { Stems }

// The evidence leaves out tags and extensions, so that companion files are always read alike.
pub type Siblings {
  pub readonly stems: Stems,

  // The stems of all the names.
  pub readonly present: List<Text>,
  pub readonly series: Series,
  runs: Runs,
  cuts: Cuts,
}
  claim @runs.are_of(@present, @stems.reader) and @series.are_of(@present, @stems.reader)
  claim @cuts.are_of(@runs, @stems.reader)

pub fn Siblings.new(names: [Text], rules: Rules) -> Siblings {
  claim identical(result.stems, Stems(names, rules))
  claim result.present == result.stems.of_all(names)

  Siblings.with_stems(names, Stems(names, rules))
}

// `stems` has to be made from the same names.
pub fn Siblings.with_stems(names: [Text], take stems: Stems) -> Siblings {
  claim identical(result.stems, old stems)
  claim result.present == result.stems.of_all(names)

  present = stems.of_all(names)
  var siblings = Siblings {
    runs: Runs(present, stems.reader),
    series: Series(present, stems.reader),
    stems,
    present,
    cuts: Cuts.empty(),
  }

  wanted = siblings.possible_cuts()
  if not wanted.is_empty() {
    parts = siblings.split_all(names)
    siblings.cuts = Cuts(parts, wanted, siblings.runs, siblings.series, siblings.stems.reader)
  }

  siblings
}

pub fn Siblings.split_all(self, names: [Text]) -> List<Parts> {
  claim result.size == names.size
  claim every at, parts in result { parts.spelling() == names[at].bytes }
  claim every at, parts in result { parts.base.is_empty() == names[at].is_empty() }
  claim every parts in result { not @stems.reader.recognizer.has_certain_marker(parts.base) }
  claim every parts in result { is_well_split(parts, @present, @stems) }

  var all = List<Parts>()
  for done, name in names {
    invariant all.size == done
    invariant every parts in all { is_well_split(parts, @present, @stems) }

    all.push(@split(name))
  }

  all
}

pub fn Siblings.split(self, name: Str) -> Parts {
  claim result.spelling() == name.bytes
  claim result.name() == name
  claim result.base.is_empty() == name.is_empty()
  claim not @stems.reader.recognizer.has_certain_marker(result.base)
  claim is_well_split(result, @present, @stems)

  divisions = @stems.divisions(name)
  for division in divisions {
    if @split_as(division) is some(parts) { return parts }
  }

  @split_stem(name)
}

// Returns none if the division has a doubtful marker that the siblings don't bear out.
fn Siblings.split_as(self, division: Division) -> Parts? {
  claim if result is none { may_be_dropped(division, @stems.reader.recognizer) }
  claim if result is some(parts) {
    parts.stem() == division.stem()
      and has_its_base(parts, @present, @stems)
      and not @stems.reader.recognizer.has_certain_marker(parts.base)
  }

  claim every name: Text {
    if result is some(parts) and division.spells(name) {
      parts.spelling() == name.bytes
        and parts.name() == name
        and parts.base.is_empty() == name.is_empty()
        and is_accounted_for(parts.inner_marker, parts.tags, parts.extension)
    }
  }

  // Late markers are read as if they stood before the tags and the extension.
  usual = @split_stem(division.stem())
  if not division.allows_base(usual.base, @stems.reader.recognizer) { return none }
  if usual.marker.after.strip_suffix(division.late_markers()) is some(after) {
    return division.parts(usual.base, Marker { before: usual.marker.before, after })
  }

  if not division.has_certain_late_markers(@stems.reader.recognizer)
      and not @stems.numbers_after_tags.explains_late_markers(division, @stems.reader) {
    return none
  }

  // The late markers are known to be markers, so the base has to be in front of them.
  front = @split_stem(division.front)
  division.parts(front.base, front.marker)
}

pub fn Siblings.split_stem(self, stem: Str) -> Parts {
  claim result.stem() == stem and result.extension.is_empty() and result.late_marker.is_empty()
  claim result.tags.is_empty() and result.inner_marker.text.is_empty()
  claim result.base.is_empty() == stem.is_empty()
  claim not @stems.reader.recognizer.has_certain_marker(result.base)
  claim is_base_of(stem, result.base, @present, @stems)

  (base, start) = @stems.reader.recognizer.peel(
    stem,
    layer => @is_count(layer) and not @stems.follows_extension(layer, stem),
  )
  proof runs_are_real(@cuts, @runs, @present, @stems.reader)
  prove every text: Text {
    every layer in @stems.reader.recognizer.layers(text) {
      if @is_count(layer) { may_be_count(layer, @present, @stems) }
    }
  }

  prove every steps: List<Text> {
    if @stems.reader.recognizer.is_peeling(
      steps,
      stem,
      base,
      layer => @is_count(layer) and not @stems.follows_extension(layer, stem),
    ) {
      @stems.reader.recognizer.is_peeling(
        steps,
        stem,
        base,
        layer => may_be_count(layer, @present, @stems),
      )
    }
  }

  Parts { base, marker: Marker { before: stem[..start], after: stem[start + base.size..] } }
}

pub fn Siblings.is_count(self, layer: Layer) -> Bool {
  claim if result {
    may_be_count(layer, @present, @stems)
  } else {
    not is_in_run(layer, @present, @stems)
  }

  if @stems.numbers_after_tags.is_count(layer, @stems.reader) { return true }
  number = layer.number
  key = @stems.reader.core_key(layer.inner)
  if layer.kind is :bare and @series.titles.has(key) {
    return @series.originals.has(key) and @runs.lead_to(key, number)
  }

  proof runs_are_real(@cuts, @runs, @present, @stems.reader)
  @runs.lead_to(key, number) or (layer.is_own and @cuts.lead_to(key, number))
}

// Returns the keys of the bases that have a number in the caller's pattern that isn't yet known as
// a count. Working out the cuts is slow, so it returns none if no run could lead to any of them.
fn Siblings.possible_cuts(self) -> Set<Text> {
  var keys = Set<Text>(), is_in_reach = false
  if @stems.reader.rules.limit is :unlimited { return keys }
  for stem in @present {
    (rest, _) = @stems.reader.recognizer.peel(stem, layer => @is_count(layer))

    // The stem is tried too, since all that's left of "Copy of 2" is "2".
    for layer in @stems.reader.own.layers(stem) + @stems.reader.own.layers(rest) {
      if layer.is_certain or @is_count(layer) { continue }
      keys.add(@stems.reader.core_key(layer.inner))
      if layer.number <= highest_count(@runs.total) { is_in_reach = true }
    }
  }

  if is_in_reach { keys } else { Set() }
}

// The claims above, and those on the package's functions, are written in these terms.

// The stems that the old names take, which no copy may be given: those that they have, and those
// that would make it the companion of one.
pub spec fn Siblings.taken_stems(self) -> [Text] { @present + @stems.reserved }

pub spec fn is_well_split(parts: Parts, present: [Text], stems: Stems) -> Bool {
  opaque
  (if stems.divisions(parts.name()) returns divisions {
    has_a_stem_of(parts, divisions, stems.reader.recognizer)
  })
    and has_its_base(parts, present, stems)
    and is_accounted_for(parts.inner_marker, parts.tags, parts.extension)
}

// A late marker is judged as the end of the stem, unless it's known to be one. So a doubtful one,
// as in "Mr.Robot (2015)", needs the same evidence as it would before the extension.
pub spec fn has_its_base(parts: Parts, present: [Text], stems: Stems) -> Bool {
  opaque
  is_base_of(parts.stem(), parts.base, present, stems)
    or (is_base_of(parts.front(), parts.base, present, stems)
      and if needs_no_more_evidence(parts, stems) returns is_so { is_so })
}

// Whether the late markers would all come off the end of the name by themselves, or off its tags
// along with numbers that count where none are declared.
pub fn needs_no_more_evidence(parts: Parts, stems: Stems) -> Bool {
  unmarked = parts.front() + parts.ending()
  tagged = parts.front() + parts.tags
  stems.reader.recognizer.core_end(unmarked + parts.late_markers()) <= unmarked.size
    or (not parts.tags.is_empty()
      and stems.numbers_after_tags.unmarked_end(tagged + parts.late_markers(), stems.reader)
        <= tagged.size)
}

pub spec fn has_a_stem_of(parts: Parts, divisions: [Division], recognizer: Recognizer) -> Bool {
  opaque
  (any division in divisions { parts.stem() == division.stem() })
    or (parts.stem() == parts.name()
      and every division in divisions { may_be_dropped(division, recognizer) })
}

pub spec fn may_be_dropped(division: Division, recognizer: Recognizer) -> Bool {
  division.needs_a_number()
    or if division.has_certain_late_markers(recognizer) returns is_so { not is_so }
}

pub spec fn is_base_of(stem: Str, base: Str, present: [Text], stems: Stems) -> Bool {
  opaque
  leaves_no_marker(stem, base, present, stems) and keeps_own_numbers(stem, base, present, stems)
}

// Whether the base has nothing left that marks it as a copy among these names.
pub spec fn leaves_no_marker(stem: Str, base: Str, present: [Text], stems: Stems) -> Bool {
  opaque
  every layer in stems.reader.recognizer.layers(base) {
    not layer.is_certain
      and (not is_in_run(layer, present, stems) or stems.follows_extension(layer, stem))
  }
}

// Whether all that came off the stem was certain markers, and numbers that these names show to be
// counts.
pub spec fn keeps_own_numbers(stem: Str, base: Str, present: [Text], stems: Stems) -> Bool {
  opaque
  stems.reader.recognizer.peels_to(stem, base, layer => may_be_count(layer, present, stems))
}

pub spec fn may_be_count(layer: Layer, present: [Text], stems: Stems) -> Bool {
  opaque
  is_in_run(layer, present, stems)
    or may_be_shortened(layer, present, stems)
    or stems.numbers_after_tags.is_count(layer, stems.reader)
}

pub spec fn is_in_run(layer: Layer, present: [Text], stems: Stems) -> Bool {
  key = stems.reader.core_key(layer.inner)
  run_leads_to(key, layer.number, present, stems.reader)
    and (has_itself(key, present, stems.reader) or not is_in_series(layer, present, stems))
}

// Nothing stands in for the original of such a number.
pub spec fn is_in_series(layer: Layer, present: [Text], stems: Stems) -> Bool {
  layer.kind is :bare and is_title(stems.reader.core_key(layer.inner), present, stems.reader)
}

// A shortened copy has no original with its base, but its marker is in the caller's pattern, and a
// run leads to its number all the same.
pub spec fn may_be_shortened(layer: Layer, present: [Text], stems: Stems) -> Bool {
  layer.is_own
    and not is_in_series(layer, present, stems)
    and cut_run_leads_to(stems.reader.core_key(layer.inner), layer.number, present, stems.reader)
}
