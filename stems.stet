// Finds where each name's stem ends, with the other names in the same place as evidence.

import ./divisions { Division }
import ./extensions { Outline }
import ./followers { Followers }
import ./inner_words { SiblingStems }
import ./markers { Layer, Recognizer }
import ./numbers_after_tags { NumbersAfterTags, is_counted }
import ./reader { Reader }
import ./rules { Rules }
import ./tagging

pub type Stems {
  pub readonly reader: Reader,
  pub readonly numbers_after_tags: NumbersAfterTags,

  // The key of each name without its tags, its last extension, its labels and its certain markers.
  sibling_stems: SiblingStems = SiblingStems(),

  // The key of the stem of each name that has a dot before its tags or its extension.
  dotted_stems: Set<Text> = Set(),

  // The key of each name that has a marker after its extension.
  late_names: Set<Text> = Set(),

  followers: Followers = Followers(),

  // Stems that would make a new name the companion of an old one, even if that isn't read so yet.
  // They're whatever a tag or a few dotted words follow, and the names that have a marker after
  // their extension.
  pub readonly reserved: List<Text> = [],
}

pub fn Stems.new(names: [Text], rules: Rules) -> Stems {
  claim identical(result.reader.rules, rules)
  claim result.reader.recognizer == Recognizer(rules.patterns())
  claim if Stems.without_tags(names, rules) returns untagged {
    every count in result.numbers_after_tags.counts {
      is_counted(count.0, count.1, untagged.of_all(names), untagged)
    }
  }

  reader = Reader(rules)
  Stems.find(names, NumbersAfterTags(names, reader), reader)
}

// Returns the stems that the names would have if no tags were declared.
pub fn Stems.without_tags(names: [Text], rules: Rules) -> Stems {
  claim identical(result.reader.rules, Rules { ..rules, tags: [] })
  claim result.reader.recognizer == Recognizer(rules.patterns())
  claim result.numbers_after_tags.counts.is_empty()

  Stems.find(names, NumbersAfterTags.empty(), Reader(Rules { ..rules, tags: [] }))
}

fn Stems.find(
  names: [Text],
  take numbers_after_tags: NumbersAfterTags,
  take reader: Reader,
) -> Stems {
  claim identical(result.reader, old reader)
  claim identical(result.numbers_after_tags, old numbers_after_tags)

  rules = copy reader.rules
  var stems = Stems { reserved: numbers_after_tags.reserved, reader, numbers_after_tags }

  // A source is usually among the names in use too.
  distinct = Set.of(names)
  var unsettled = List<Str>(), dotted = List<Str>()
  if not rules.tags.is_empty() {
    for name in distinct {
      if not stems.note_tags(name) { unsettled.push(name) }
    }
  }

  for name in distinct {
    outline = Outline(name, stems.reader)
    if not outline.trimmed.late_marker.is_empty() {
      stems.late_names.add(rules.comparison.key(name))
      stems.reserved.push(name)
    }

    divisions = stems.followers.with_tags_off(outline, stems.numbers_after_tags, stems.reader)
    for division in divisions {
      for stem in division.possible_stems(stems.reader.recognizer) {
        stems.sibling_stems.add(stem, stems.reader)
      }
    }

    if divisions.any(division => division.front.has('.') and division.front.size < name.size) {
      dotted.push(name)
    }
  }

  stems.note_settled(unsettled.flat_map(name => stems.divisions(name)))
  for name in dotted {
    for division in stems.divisions(name) {
      if division.front.size < name.size {
        stems.dotted_stems.add(rules.comparison.key(division.stem()))
        for shorter in extensions.stems_in_reach(division.front, rules) {
          stems.reserved.push(shorter + division.late_markers())
        }
      }
    }
  }

  stems
}

// Notes each stem that a tag follows in `name`, and the one that it has without any. Returns false
// if that one depends on the other names, as it does for "Film.en.srt" and "example.com_files".
fn Stems.note_tags(edit self, name: Str) -> Bool {
  outline = Outline(name, @reader)
  taggings =
    tagging.taggings(outline, @reader, layer => @numbers_after_tags.is_count(layer, @reader))
  for found in taggings {
    @reserved.push(found.division.stem())
    if not found.division.is_doubtful() {
      @followers.add(found.division.core(@reader.recognizer), found.first_tag, @reader)
    }
  }

  if taggings.any(found => found.division.front.size > outline.trimmed.front.size) { return false }
  for division in outline.untagged() {
    @followers.add(@reader.recognizer.core(division.stem()), "", @reader)
  }

  outline.trimmed.extension.is_empty() or not outline.trimmed.front.has('.')
}

// "Film copy.en.srt" shows the stem of "Film-poster.jpg", and that in turn the stem of
// "Film.de.srt".
fn Stems.note_settled(edit self, divisions: [Division]) {
  for division in divisions {
    if not division.tags.is_empty() or division.needs_a_number() { continue }
    stem = division.stem()
    core = @reader.recognizer.core(stem)
    if @followers.has_other_than(core, "", @reader) { @sibling_stems.add(stem, @reader) }
    @followers.add(core, "", @reader)
  }
}

// Returns the ways to divide `name`. Each is only for when those before it prove wrong.
pub fn Stems.divisions(self, name: Str) -> List<Division> {
  claim every division in result { division.spells(name) }
  claim any division in result { not division.is_doubtful() }

  outline = Outline(name, @reader)
  divisions = @with_tags_and_words_off(outline)
  if @late_names.is_empty() { return divisions }
  divisions.flat_map(division => @as_companion(division))
}

fn Stems.with_tags_and_words_off(self, outline: Outline) -> List<Division> {
  claim outline.whole.is_doubtful() or any division in result { not division.is_doubtful() }
  claim every name: Text {
    if outline.spells(name) {
      every division in result { division.spells(name) }
    }
  }

  @followers.with_tags_off(outline, @numbers_after_tags, @reader).flat_map(division => {
    if division.front.size == outline.whole.front.size {
      [division]
    } else {
      @sibling_stems.with_words_off(division, @reader)
    }
  })
}

// The stem of "IMG.jpg (1).xmp" may be a name itself. It's then divided as that name is, so that
// the two have one stem.
fn Stems.as_companion(self, division: Division) -> List<Division> {
  claim division.is_doubtful() or any other in result { not other.is_doubtful() }
  claim every name: Text {
    if division.spells(name) {
      every other in result { other.spells(name) }
    }
  }

  if not division.front.has('.') or not division.late_marker.is_empty() { return [division] }
  stem = division.stem()
  if division.ending().is_empty() or not @late_names.has(@reader.rules.comparison.key(stem)) {
    return [division]
  }

  named = extensions.with_extension_off(stem, @reader)
  end = stem.size - named.late_marker.size
  if named.late_marker.is_empty() or end > division.front.size { return [division] }
  var trimmed = division.with_marker_from(end).with_extension_from(named.front.size)
  if named.is_doubtful() { trimmed = trimmed.needing_late_markers() }
  @with_tags_and_words_off(Outline { whole: division, trimmed })
}

pub fn Stems.of_all(self, names: [Text]) -> List<Text> {
  claim every stem: Text {
    result.has(stem) == any name in names { @of_one(name).has(stem) }
  }

  names.flat_map(name => @of_one(name))
}

pub fn Stems.of_one(self, name: Str) -> List<Text> {
  claim every division in @divisions(name) { result.has(division.stem()) }

  @divisions(name).flat_map(division => {
    stems = division.possible_stems(@reader.recognizer)
    if @numbers_after_tags.vouch_for_front(division, @reader) {
      stems + [division.front]
    } else {
      stems
    }
  })
}

// Whether this layer of `stem` comes after an extension, as in "Report.pdf 2". Beside
// "john.smith 2.zip", that of "john.smith 2" doesn't, or the two would part when they're copied.
pub fn Stems.follows_extension(self, layer: Layer, stem: Str) -> Bool {
  layer.inner.has('.')
    and not @dotted_stems.has(@reader.rules.comparison.key(stem))
    and extensions.has_extension(
      @reader.recognizer.core(layer.inner),
      @reader.rules,
      @reader.recognizer,
    )
}
