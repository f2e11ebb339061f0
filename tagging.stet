// Finds the tags that a name may have, going by that name alone. followers.stet decides which of
// them come off.

import ./divisions { Division }
import ./extensions { Outline }
import ./markers { Layer, Recognizer }
import ./reader { Reader }
import ./tags

// One way to take tags off a name. They all come off if the first does.
pub data Tagging {
  division: Division,
  first_tag: Text,

  // The first tag needs no evidence.
  is_sure: Bool,
}

// Returns every way to take tags off, with the shortest stem first. `is_count` decides about the
// bare numbers that follow tags.
pub fn taggings(outline: Outline, reader: Reader, is_count: fn(Layer) -> Bool) -> List<Tagging> {
  claim every name: Text {
    if outline.spells(name) {
      every tagging in result { tagging.division.spells(name) }
    }
  }

  if reader.rules.tags.is_empty() { return [] }

  // Going from right to left, each place is reached by the longest tag that starts there.
  ends = ends_of_tags(outline, reader.recognizer)
  var found = List<Tagging>()
  for end in reverse 1..=outline.whole.front.size {
    invariant every name: Text {
      if outline.spells(name) {
        every tagging in found { tagging.division.spells(name) }
      }
    }

    division = found.first_where(other => other.division.front.size == end)?.division
      else ends.first_where(other => other.front.size == end)
      else continue

    unmarked = without_last_markers(division, reader.recognizer, is_count)
    for tagging in unmarked.flat_map(each => last_tags(each, reader)) {
      size = tagging.division.front.size
      if found.all(other => other.division.front.size != size) { found.push(tagging) }
    }
  }

  found.sorted_by(tagging => tagging.division.front.size)
}

// A name's tags may end where it does, as in "example.com_files", or before any of its dotted
// words.
pub fn ends_of_tags(outline: Outline, recognizer: Recognizer) -> List<Division> {
  claim every name: Text {
    if outline.spells(name) {
      every division in result { division.spells(name) }
    }
  }

  trimmed = outline.trimmed
  if trimmed.extension.is_empty() { return [outline.whole] }
  var ends: List<Division> = [outline.whole, trimmed]
  if not trimmed.front.has('.') { return ends }
  for shorter in extensions.shorter_stems(trimmed.front, recognizer) {
    // A marker can look like a dotted word, as under the pattern "<base>.bak".
    if is_marked_for_tags(ends[ends.size - 1].front, recognizer) { break }
    ends.push(trimmed.with_extension_from(shorter.size))
  }

  ends
}

// Other programs put markers after tags. A doubtful number there may stay in the base.
fn without_last_markers(
  division: Division,
  recognizer: Recognizer,
  is_count: fn(Layer) -> Bool,
) -> List<Division> {
  claim every name: Text {
    if division.spells(name) {
      every other in result { other.spells(name) }
    }
  }

  if not recognizer.may_end_with_marker(division.front) { return [division] }
  (_, end, certain_end) = extensions.inside_markers(division.front, recognizer)
  var unmarked: List<Division> = [division]
  if certain_end < division.front.size {
    unmarked = [Division { ..division.with_marker_from(certain_end), has_marked_tag: true }]
  }

  if end < certain_end { unmarked.push(with_doubtful_marker(division, end)) }
  (rest, start) =
    recognizer.peel(division.front, layer => layer.kind is not :bare or is_count(layer))
  if start + rest.size < end {
    unmarked.push(with_doubtful_marker(division, start + rest.size))
  }

  unmarked
}

fn with_doubtful_marker(division: Division, at: Size) -> Division {
  Division { ..division.with_marker_from(at), has_marked_tag: true }.needing_late_markers()
}

// Returns each way to take one more tag off, with the longest first.
fn last_tags(division: Division, reader: Reader) -> List<Tagging> {
  claim every name: Text {
    if division.spells(name) {
      every tagging in result { tagging.division.spells(name) }
    }
  }

  front = division.front[..]
  recognizer = reader.recognizer
  starts = tags.starts_in(front, reader.rules.tags)
  if starts.is_empty() or is_marked_for_tags(front, recognizer) { return [] }
  base_start = extensions.base_start(front, recognizer)
  starts.filter(start => start > base_start).map(start => Tagging {
    division: division.with_tag_from(start),
    first_tag: front[start..],
    is_sure: front[start] == '.' or is_marked_for_tags(front[..start], recognizer),
  })
}

// Whether `text` ends with a marker that's certain or in the caller's pattern. A tag never takes
// any part of such a marker, and one that follows it needs no other evidence.
fn is_marked_for_tags(text: Str, recognizer: Recognizer) -> Bool {
  recognizer.layers(text)
    .any(layer => (layer.is_certain or layer.is_own) and layer.end() < text.size)
}
