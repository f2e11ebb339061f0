// Divides a name at the end of its stem, going by what the other names in its place show. The last
// extension comes off first, then any tags, and then any dotted words before those.

import ./divisions { Division }
import ./extensions { Outline }
import ./followers { Followers }
import ./inner_words { SiblingStems }
import ./numbers_after_tags { NumbersAfterTags }
import ./reader { Reader }

pub data Evidence {
  followers: Followers,
  sibling_stems: SiblingStems,

  // The key of each name that has a marker after its extension.
  late_names: Set<Text>,
}

// Returns the ways to divide `name`. Each is only for when those before it prove wrong.
pub fn Evidence.divisions(
  self,
  name: Str,
  numbers: NumbersAfterTags,
  reader: Reader,
) -> List<Division> {
  claim every division in result { division.spells(name) }
  claim any division in result { not division.is_doubtful() }

  outline = Outline(name, reader)
  divisions = @with_tags_and_words_off(outline, numbers, reader)
  if @late_names.is_empty() { return divisions }
  divisions.flat_map(division => @as_companion(division, numbers, reader))
}

fn Evidence.with_tags_and_words_off(
  self,
  outline: Outline,
  numbers: NumbersAfterTags,
  reader: Reader,
) -> List<Division> {
  claim outline.whole.is_doubtful() or any division in result { not division.is_doubtful() }
  claim every name: Text {
    if outline.spells(name) {
      every division in result { division.spells(name) }
    }
  }

  @followers.with_tags_off(outline, numbers, reader).flat_map(division => {
    if division.front.size == outline.whole.front.size {
      [division]
    } else {
      @sibling_stems.with_words_off(division, reader)
    }
  })
}

// The stem of "IMG.jpg (1).xmp" may be a name itself. It's then divided as that name is, so that
// the two have one stem.
fn Evidence.as_companion(
  self,
  division: Division,
  numbers: NumbersAfterTags,
  reader: Reader,
) -> List<Division> {
  claim division.is_doubtful() or any other in result { not other.is_doubtful() }
  claim every name: Text {
    if division.spells(name) {
      every other in result { other.spells(name) }
    }
  }

  if not division.front.has('.') or not division.late_marker.is_empty() { return [division] }
  stem = division.stem()
  if division.ending().is_empty() or not @late_names.has(reader.rules.comparison.key(stem)) {
    return [division]
  }

  named = extensions.with_extension_off(stem, reader)
  end = stem.size - named.late_marker.size
  if named.late_marker.is_empty() or end > division.front.size { return [division] }
  var trimmed = division.with_marker_from(end).with_extension_from(named.front.size)
  if named.is_doubtful() { trimmed = trimmed.needing_late_markers() }
  @with_tags_and_words_off(Outline { whole: division, trimmed }, numbers, reader)
}

// Adds the stems that came to light as these names lost their dotted words. "Film copy.en.srt"
// shows the stem of "Film-poster.jpg", and the two in turn that of "Film.de.srt".
pub fn Evidence.add_stems_of(edit self, divisions: [Division], reader: Reader) {
  for division in divisions {
    if not division.tags.is_empty() or division.needs_a_number() { continue }
    stem = division.stem()
    core = reader.recognizer.core(stem)
    if @followers.has_other_than(core, "", reader) { @sibling_stems.add(stem, reader) }
    @followers.add(core, "", reader)
  }
}
