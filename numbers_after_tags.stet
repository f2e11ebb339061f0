// A bare number after a tag counts copies wherever it would with no tags declared.
//
// Other programs copy "page_files" to "page_files 2", and declaring the tag "_files" mustn't hide
// that 2. But a bare number needs a run, runs are found among stems, and here the stem depends on
// the number, since the tag only comes off if the 2 does. So a place that has such a number is
// first read with no tags. The numbers that count there are then taken as counts in the real
// reading.

import ./divisions { Division }
import ./extensions { Outline }
import ./markers { Layer, Recognizer }
import ./reader { Reader }
import ./siblings { Siblings, may_be_count }
import ./stems { Stems }
import ./tagging
import ./tags { Tag }

pub type NumbersAfterTags {
  // The numbers that count, each with the key of all that it follows, as in ("page_files", 2).
  pub readonly counts: Set<(Text, Int)> = Set(),

  // The stems that some names would have if their numbers came to count, which no copy may be
  // given.
  pub readonly reserved: List<Text> = [],
}

pub fn NumbersAfterTags.empty() -> NumbersAfterTags {
  claim result.counts.is_empty()

  NumbersAfterTags {}
}

pub fn NumbersAfterTags.new(names: [Text], reader: Reader) -> NumbersAfterTags {
  claim if Stems.without_tags(names, reader.rules) returns untagged {
    every count in result.counts {
      is_counted(count.0, count.1, untagged.of_all(names), untagged)
    }
  }

  if reader.rules.tags.is_empty() { return NumbersAfterTags {} }
  numbered = Set.of(names).filter(name => has_number_after_tag(name, reader)).keys()
  if numbered.is_empty() { return NumbersAfterTags {} }
  untagged = Siblings.with_stems(names, Stems.without_tags(names, reader.rules))
  NumbersAfterTags {
    counts: counts_among(untagged, reader.rules.tags),
    reserved: numbered.flat_map(name => stems_to_come(name, reader)),
  }
}

// Whether a bare number follows a tag in the name, with nothing but other markers around it.
fn has_number_after_tag(name: Str, reader: Reader) -> Bool {
  if not name.bytes.any(c => c.is_digit()) { return false }
  recognizer = reader.recognizer
  tagging.ends_of_tags(Outline(name, reader), recognizer).any(end => {
    core = recognizer.core(end.front)
    recognizer.layers(core).any(layer => {
      is_bare_at_end(layer, core)
        and tags.ends_with_one(recognizer.core(layer.inner), reader.rules.tags)
    })
  })
}

// Returns the bare numbers that come off bases which end with one of these tags.
fn counts_among(untagged: Siblings, declared: [Tag]) -> Set<(Text, Int)> {
  claim every count in result {
    is_counted(count.0, count.1, untagged.present, untagged.stems)
  }

  reader = untagged.stems.reader
  var counts = Set<(Text, Int)>()
  for stem in untagged.present {
    invariant every count in counts {
      is_counted(count.0, count.1, untagged.present, untagged.stems)
    }

    core = reader.recognizer.core(stem)
    for layer in reader.recognizer.layers(core) {
      if is_bare_at_end(layer, core)
          and untagged.is_count(layer)
          and tags.ends_with_one(untagged.split_stem(stem).base, declared) {
        counts.add((reader.core_key(layer.inner), layer.number))
      }
    }
  }

  counts
}

fn is_bare_at_end(layer: Layer, text: Str) -> Bool {
  layer.kind is :bare and layer.end() < text.size
}

// A batch's first copy could be the original that "icon copy@2x 2.png" lacks. Its 2 would then
// count, and a second copy with the stem "icon copy 2" would be its companion.
fn stems_to_come(name: Str, reader: Reader) -> List<Text> {
  tagging
    .taggings(Outline(name, reader), reader, _ => true)
    .filter(found => reader.own.surely_ends_with_marker(found.division.front))
    .map(found => found.division.stem())
}

pub fn NumbersAfterTags.is_count(self, layer: Layer, reader: Reader) -> Bool {
  layer.kind is :bare
    and not @counts.is_empty()
    and @counts.has((reader.core_key(layer.inner), layer.number))
}

// Whether the division has tags, and each of its late markers is certain or is one of these counts.
pub fn NumbersAfterTags.explains_late_markers(self, division: Division, reader: Reader) -> Bool {
  unmarked = division.front + division.tags
  not division.tags.is_empty()
    and @unmarked_end(unmarked + division.late_markers(), reader) <= unmarked.size
}

// Returns the byte after which `text` has only certain markers and these counts.
pub fn NumbersAfterTags.unmarked_end(self, text: Str, reader: Reader) -> Size {
  claim result <= text.size and any rest: Text {
    reader.recognizer.peels_to(text, rest, layer => @is_count(layer, reader))
      and text[..result].ends_with(rest)
  }

  (rest, start) = reader.recognizer.peel(text, layer => @is_count(layer, reader))
  prove reader.recognizer.peels_to(text, rest, layer => @is_count(layer, reader))
  start + rest.size
}

// Whether the name stands in for an original whose stem is the division's front. The copies of
// "icon.dark@2x 2.png" have the base "icon.dark", though its own original may have the stem "icon".
pub fn NumbersAfterTags.is_stand_in(self, division: Division, reader: Reader) -> Bool {
  division.is_doubtful()
    and division.has_marked_tag
    and division.front.has('.')
    and @explains_late_markers(division, reader)
}

// The claims are written in these terms.

// Whether this bare number may count copies of a base with this key.
pub spec fn is_counted(key: Str, number: Int, present: [Text], stems: Stems) -> Bool {
  any text: Text {
    any layer in stems.reader.recognizer.layers(text) {
      layer.kind is :bare
        and layer.number == number
        and stems.reader.core_key(layer.inner) == key
        and may_be_count(layer, present, stems)
    }
  }
}
