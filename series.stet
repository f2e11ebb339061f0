// The evidence that bare numbers belong to a series, such as "Week 1" to "Week 12". A series has a
// 1, where a run of copies has its original.

import ./reader { Reader }

pub type Series {
  // The key of each title that has a bare 1 beside it.
  pub readonly titles: Set<Text>,

  // Those that are also a whole stem, as "Untitled" may be beside "Untitled 1".
  pub readonly originals: Set<Text>,
}

// `present` has the stems of the names in one place.
pub fn Series.new(present: [Text], reader: Reader) -> Series {
  claim result.are_of(present, reader)

  titles = Set.of(present.flat_map(stem => titles_in(stem, reader)))
  keys = present.map(stem => reader.rules.comparison.key(stem))
  Series { originals: Set.of(keys.filter(key => titles.has(key))), titles }
}

fn titles_in(stem: Str, reader: Reader) -> List<Text> {
  if not stem.has('1') { return [] }
  layers = reader.recognizer.layers(reader.recognizer.core(stem))
  ones = layers.filter(layer => layer.kind is :bare and layer.number == 1)

  // This 1 may be a first copy's, which would get a second marker if it weren't known as one.
  if reader.rules.pattern.writes_one() and ones.any(layer => layer.is_own) { return [] }
  ones.map(layer => reader.core_key(layer.inner))
}

// The claims are written in these terms.

pub spec fn Series.are_of(self, present: [Text], reader: Reader) -> Bool {
  opaque
  every key: Text {
    @titles.has(key) == is_title(key, present, reader)
      and @originals.has(key) == (@titles.has(key) and has_itself(key, present, reader))
  }
}

pub spec fn is_title(key: Str, present: [Text], reader: Reader) -> Bool {
  any stem in present { titles_in(stem, reader).has(key) }
}

pub spec fn has_itself(key: Str, present: [Text], reader: Reader) -> Bool {
  any stem in present { reader.rules.comparison.key(stem) == key }
}
