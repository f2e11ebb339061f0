// Decides which of a name's tags come off. Most need another name to have the stem that's left,
// with another tag or none, as "Film.mkv" does for "Film-poster.jpg".

import ./divisions { Division }
import ./extensions { Outline }
import ./inner_words
import ./numbers_after_tags { NumbersAfterTags }
import ./reader { Reader }
import ./rules { Comparison }
import ./tagging { Tagging }

// What follows each stem in one place: a tag, or "" where a name has none.
pub type Followers {
  // For the key of each stem, the key of its follower, or none if it has several.
  only: Map<Text, Text?> = Map(),
}

pub fn Followers.new() -> Followers { Followers {} }

// `core` is a stem without its certain markers.
pub fn Followers.add(edit self, core: Str, tag: Str, reader: Reader) {
  @add_by_key(reader.rules.comparison.key(core), tag)

  // Under "<n>-<base>", "page_files" would otherwise be copied to the companion of "2-page.html".
  for layer in reader.own.layers(core) {
    if layer.end() == core.size { @add_by_key(reader.core_key(layer.inner), tag) }
  }
}

fn Followers.add_by_key(edit self, stem_key: Str, tag: Str) {
  key = tag_key(tag)
  edit only = @only.get_or_insert(stem_key, key)
  if only != key { only = none }
}

pub fn Followers.has_other_than(self, core: Str, tag: Str, reader: Reader) -> Bool {
  @only.get(reader.rules.comparison.key(core)) is some(only) and only != tag_key(tag)
}

fn tag_key(tag: Str) -> Text { Comparison.ignore_case.key(tag) }

// Takes off the tags that apply, but leaves any dotted words before them or the last extension.
pub fn Followers.with_tags_off(
  self,
  outline: Outline,
  numbers: NumbersAfterTags,
  reader: Reader,
) -> List<Division> {
  claim outline.whole.is_doubtful() or any division in result { not division.is_doubtful() }
  claim every name: Text {
    if outline.spells(name) {
      every division in result { division.spells(name) }
    }
  }

  var divisions = List<Division>()
  for found in tagging.taggings(outline, reader, layer => numbers.is_count(layer, reader)) {
    division = @if_tags_apply(found, reader) else continue
    divisions.push(division)
    if not division.is_doubtful() { return divisions }
  }

  divisions + outline.untagged()
}

// Returns none if the tags stay in the base.
fn Followers.if_tags_apply(self, found: Tagging, reader: Reader) -> Division? {
  claim every name: Text {
    if result is some(division) and found.division.spells(name) { division.spells(name) }
  }

  division = found.division
  if found.is_sure { return division }
  core = division.core(reader.recognizer)
  if @has_other_than(core, found.first_tag, reader) { return division }

  // The tag in "icon copy.dark@2x.png" joins the extension along with the word before it.
  marked = inner_words.marked_before_words(division.front, reader)
  if marked is some(stem) and reader.recognizer.surely_ends_with_marker(stem) { return division }

  // Stems are found before runs are, so it isn't yet known whether this number is a marker.
  may_be_shown = marked is not none
    or reader.recognizer.layers(core)
      .any(layer => @has_other_than(reader.recognizer.core(layer.inner), found.first_tag, reader))
  if may_be_shown { division.needing_a_number() } else { none }
}
