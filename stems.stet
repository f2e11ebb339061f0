// Finds where each name's stem ends, with the other names in the same place as evidence.

import ./divisions { Division }
import ./evidence { Evidence }
import ./extensions
import ./markers { Layer, Recognizer }
import ./numbers_after_tags { NumbersAfterTags, is_counted }
import ./reader { Reader }
import ./rules { Rules }
import ./surveys { DotSurvey, StemSurvey, TagSurvey }

pub type Stems {
  pub readonly reader: Reader,
  pub readonly numbers_after_tags: NumbersAfterTags,
  evidence: Evidence,

  // The key of the stem of each name that has a dot before its tags or its extension.
  dotted_stems: Set<Text>,

  // Stems that would make a new name the companion of an old one, even if that isn't read so yet.
  pub readonly reserved: List<Text>,
}

pub fn Stems.new(names: [Text], rules: Rules) -> Stems {
  claim identical(result.reader.rules, rules)
  claim result.reader.recognizer == Recognizer(rules.patterns())
  claim if Stems.without_tags(names, rules) returns untagged {
    every count in result.numbers_after_tags.counts {
      is_counted(count.0, count.1, untagged.of_all(names), untagged)
    }
  }

  reader = Reader(rules)
  Stems.find(names, NumbersAfterTags(names, reader), reader)
}

// Returns the stems that the names would have if no tags were declared.
pub fn Stems.without_tags(names: [Text], rules: Rules) -> Stems {
  claim identical(result.reader.rules, Rules { ..rules, tags: [] })
  claim result.reader.recognizer == Recognizer(rules.patterns())
  claim result.numbers_after_tags.counts.is_empty()

  Stems.find(names, NumbersAfterTags.empty(), Reader(Rules { ..rules, tags: [] }))
}

fn Stems.find(names: [Text], take numbers: NumbersAfterTags, take reader: Reader) -> Stems {
  claim identical(result.reader, old reader) and identical(result.numbers_after_tags, old numbers)

  // A source is usually among the names in use too.
  distinct = Set.of(names)

  // Tags go first, since a name needs no other to show which stems its tags could follow.
  tagged = TagSurvey(distinct, numbers, reader)

  // Dotted words look for another name's stem without its tags, so those stems need every follower.
  untagged = StemSurvey(distinct, tagged.followers, numbers, reader)
  var evidence = Evidence {
    followers: take tagged.followers,
    sibling_stems: take untagged.sibling_stems,
    late_names: take untagged.late_names,
  }

  // That's enough to divide a name, so those that the first pass couldn't settle now show their
  // stems.
  settled = tagged.unsettled.flat_map(name => evidence.divisions(name, numbers, reader))
  evidence.add_stems_of(settled, reader)

  // This goes last because it needs each name's final division. No division depends on it.
  dotted = DotSurvey(untagged.dotted, evidence, numbers, reader)
  reserved = tagged.reserved + untagged.reserved + dotted.reserved + numbers.reserved
  Stems { reader, numbers_after_tags: numbers, evidence, dotted_stems: dotted.stems, reserved }
}

// Returns the ways to divide `name`. Each is only for when those before it prove wrong.
pub fn Stems.divisions(self, name: Str) -> List<Division> {
  claim every division in result { division.spells(name) }
  claim any division in result { not division.is_doubtful() }

  @evidence.divisions(name, @numbers_after_tags, @reader)
}

pub fn Stems.of_all(self, names: [Text]) -> List<Text> {
  claim every stem: Text {
    result.has(stem) == any name in names { @of_one(name).has(stem) }
  }

  names.flat_map(name => @of_one(name))
}

pub fn Stems.of_one(self, name: Str) -> List<Text> {
  claim every division in @divisions(name) { result.has(division.stem()) }

  @divisions(name).flat_map(division => {
    stems = division.possible_stems(@reader.recognizer)
    if @numbers_after_tags.is_stand_in(division, @reader) {
      stems + [division.front]
    } else {
      stems
    }
  })
}

// Whether this layer of `stem` comes after an extension, as in "Report.pdf 2". Beside
// "john.smith 2.zip", that of "john.smith 2" doesn't, or the two would part when they're copied.
pub fn Stems.follows_extension(self, layer: Layer, stem: Str) -> Bool {
  layer.inner.has('.')
    and not @dotted_stems.has(@reader.rules.comparison.key(stem))
    and extensions.has_extension(
      @reader.recognizer.core(layer.inner),
      @reader.rules,
      @reader.recognizer,
    )
}
