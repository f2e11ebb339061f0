// Decides which dotted words before a name's last one join its extension, as ".en" does in
// "Film.en.srt" beside "Film.mkv".

import ./divisions { Division }
import ./extensions { most_inner_words }
import ./reader { Reader }

// The stems in one place that dotted words may follow, without their labels and certain markers.
pub type SiblingStems { keys: Set<Text> = Set() }

pub fn SiblingStems.new() -> SiblingStems { SiblingStems {} }

pub fn SiblingStems.add(edit self, stem: Str, reader: Reader) {
  @keys.add(unlabeled_key(stem, reader))
}

fn SiblingStems.has(self, stem: Str, reader: Reader) -> Bool {
  @keys.has(unlabeled_key(stem, reader))
}

// Stems are found before runs are, so here a word passes for a marker whatever its number.
// Otherwise "Copy (1000) of Film.en.srt" would be divided unlike the 999 before it.
fn unlabeled_key(text: Str, reader: Reader) -> Text {
  reader.rules.comparison.key(reader.recognizer.peel(text, layer => layer.kind is :labeled).0)
}

// Returns the ways for the front's last dotted words to join the extension.
pub fn SiblingStems.with_words_off(self, division: Division, reader: Reader) -> List<Division> {
  claim division.is_doubtful() or any other in result { not other.is_doubtful() }
  claim every name: Text {
    if division.spells(name) {
      every other in result { other.spells(name) }
    }
  }

  if not reader.rules.has_extensions { return [division] }
  front = @without_inner_words(division.front, reader)

  // "a.b-poster copy.jpg" goes with "a.b copy.mkv", which keeps its ".b" even beside "a.txt".
  if division.has_marked_tag and not passes_for_marked(front, reader) { return [division] }
  joined = division.with_extension_from(front.size)
  if @behind_numbers(joined, reader) is some(counted) { [counted, joined] } else { [joined] }
}

// Under "<n>-<base>", "2-IMG.jpg.xmp" is divided as "IMG.jpg.xmp" is, if its 2 counts copies.
fn SiblingStems.behind_numbers(self, division: Division, reader: Reader) -> Division? {
  claim every name: Text {
    if result is some(counted) and division.spells(name) { counted.spells(name) }
  }

  front = division.front[..]
  if not front.has('.') or not reader.rules.leaves_base_open() or passes_for_marked(front, reader) {
    return none
  }

  for shorter in extensions.stems_in_reach(front, reader.rules) {
    (rest, start) =
      reader.recognizer.peel(shorter, layer => layer.is_own and not @has(layer.inner, reader))
    last = reader.own.layers(rest).first_where(layer => @has(layer.inner, reader)) else continue
    stem = @without_inner_words(last.inner, reader)
    return Division {
      ..division.with_extension_from(start + last.start + stem.size),
      needs: :numbers_down_to(stem.size),
    }
  }

  none
}

// An extension takes in more dotted words if they follow a marker, as in "Film copy.en.srt", or
// another name's stem, as "Film.en.srt" does beside "Film.mkv".
fn SiblingStems.without_inner_words(self, front: Str, reader: Reader) -> Str {
  from front
  claim result.is_empty() == front.is_empty() and front.starts_with(result)

  if not front.has('.') or passes_for_marked(front, reader) { return front }

  var stem = front, words = 0
  for shorter in extensions.shorter_stems(front, reader.recognizer) {
    words += 1
    is_sibling = words <= most_inner_words and @has(shorter, reader)
    if passes_for_marked(shorter, reader)
        and (is_sibling or not @splits_number(stem, shorter.size, reader)) {
      return shorter
    }

    // From a sibling's stem, the search goes on just as that sibling's does, so both end alike.
    if is_sibling {
      stem = shorter
      words = 0
    }
  }

  stem
}

// Whether the dot at this byte is inside a number, as in "Release 1.0rc1", and not after a marker.
// The one in "Clip 2.3gp" is after a marker if "Clip.3gp" is a sibling's stem.
fn SiblingStems.splits_number(self, stem: Str, dot: Size, reader: Reader) -> Bool {
  before = stem[..dot]
  before.bytes.last() is some('0'..='9')
    and stem.get(dot + 1) is some('0'..='9')
    and not reader.recognizer.surely_ends_with_marker(before)
    and not reader.own.layers(before).any(layer => @has(layer.inner + stem[dot..], reader))
}

// Returns `front` without its last dotted words, if those follow what passes for a marker.
pub fn marked_before_words(front: Str, reader: Reader) -> Str? {
  from front

  if not reader.rules.has_extensions or not front.has('.') or passes_for_marked(front, reader) {
    return none
  }

  extensions.shorter_stems(front, reader.recognizer)
    .first_where(shorter => passes_for_marked(shorter, reader))
}

// Whether dotted words after `text` would follow a marker. Only a doubtful number with no word, in
// another pattern than the caller's, doesn't pass for one, as in "Budget 2024.final.xlsx".
fn passes_for_marked(text: Str, reader: Reader) -> Bool {
  reader.own.may_end_with_marker(text) or reader.recognizer.layers(text).any(layer => {
    (layer.is_certain or layer.kind is :labeled) and layer.end() < text.size
  })
}
