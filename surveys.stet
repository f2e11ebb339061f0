// The passes over a place's names that `Stems` is made from. Each takes what it needs from the
// earlier ones, and lists the stems that it finds to be reserved.

import ./evidence { Evidence }
import ./extensions { Outline }
import ./followers { Followers }
import ./inner_words { SiblingStems }
import ./numbers_after_tags { NumbersAfterTags }
import ./reader { Reader }
import ./tagging { Tagging }

// What each name shows about tags by itself.
pub data TagSurvey {
  followers: Followers = Followers(),

  // The names whose stems depend on the others, as those of "Film.en.srt" and "example.com_files"
  // do.
  unsettled: List<Str> = [],

  // Each stem that a tag follows, whether or not that comes off.
  reserved: List<Text> = [],
}

pub fn TagSurvey.new(names: Set<Text>, numbers: NumbersAfterTags, reader: Reader) -> TagSurvey {
  from names

  var survey = TagSurvey {}
  if reader.rules.tags.is_empty() { return survey }
  for name in names {
    outline = Outline(name, reader)
    taggings = tagging.taggings(outline, reader, layer => numbers.is_count(layer, reader))
    for found in taggings {
      survey.reserved.push(found.division.stem())
      if not found.division.is_doubtful() {
        survey.followers.add(found.division.core(reader.recognizer), found.first_tag, reader)
      }
    }

    if has_tag_in_extension(outline, taggings) {
      survey.unsettled.push(name)
      continue
    }

    for division in outline.untagged() {
      survey.followers.add(reader.recognizer.core(division.stem()), "", reader)
    }

    if has_inner_words(outline) { survey.unsettled.push(name) }
  }

  survey
}

// Such a name may have no extension, so "example.com_files" doesn't show the stem "example".
fn has_tag_in_extension(outline: Outline, taggings: [Tagging]) -> Bool {
  taggings.any(found => found.division.front.size > outline.trimmed.front.size)
}

fn has_inner_words(outline: Outline) -> Bool {
  not outline.trimmed.extension.is_empty() and outline.trimmed.front.has('.')
}

// What's left of each name once its last extension and its tags are off.
pub data StemSurvey {
  sibling_stems: SiblingStems = SiblingStems(),
  late_names: Set<Text> = Set(),

  // The names that have a dot in what's left.
  dotted: List<Str> = [],

  // Each name that has a marker after its extension, since it's the stem of its own companions.
  reserved: List<Text> = [],
}

pub fn StemSurvey.new(
  names: Set<Text>,
  followers: Followers,
  numbers: NumbersAfterTags,
  reader: Reader,
) -> StemSurvey {
  from names

  var survey = StemSurvey {}
  for name in names {
    outline = Outline(name, reader)
    if not outline.trimmed.late_marker.is_empty() {
      survey.late_names.add(reader.rules.comparison.key(name))
      survey.reserved.push(name)
    }

    divisions = followers.with_tags_off(outline, numbers, reader)
    for division in divisions {
      for stem in division.possible_stems(reader.recognizer) {
        survey.sibling_stems.add(stem, reader)
      }
    }

    if divisions.any(division => division.front.has('.') and division.front.size < name.size) {
      survey.dotted.push(name)
    }
  }

  survey
}

// Where the stems of the dotted names end, once all the evidence is in.
pub data DotSurvey {
  // The key of each such stem, if it's followed by a tag or an extension.
  stems: Set<Text> = Set(),

  // What each would be if a few more of its dotted words joined its extension.
  reserved: List<Text> = [],
}

pub fn DotSurvey.new(
  dotted: [Str],
  evidence: Evidence,
  numbers: NumbersAfterTags,
  reader: Reader,
) -> DotSurvey {
  var survey = DotSurvey {}
  for name in dotted {
    for division in evidence.divisions(name, numbers, reader) {
      if division.front.size == name.size { continue }
      survey.stems.add(reader.rules.comparison.key(division.stem()))
      for shorter in extensions.stems_in_reach(division.front, reader.rules) {
        survey.reserved.push(shorter + division.late_markers())
      }
    }
  }

  survey
}
