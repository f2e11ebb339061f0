// Finds where each name's stem ends, with the other names in the same place as evidence.

import ./extensions
import ./markers { Recognizer }
import ./rules { Rules }

// A companion adds only a few words, as "Film.en.forced.srt" and "Code.tar.gz.sha256.asc" do. In a
// name that has more, the dots stand for spaces.
const most_inner_words = 3

pub type Stems {
  pub readonly rules: Rules,
  pub readonly recognizer: Recognizer,

  // This one knows only the pattern that new names are written in.
  pub readonly own: Recognizer,

  // The key of each name without its last extension, its labels and its certain markers.
  plain_stems: Set<Text> = Set(),
}

pub fn Stems.new(names: [Text], rules: Rules) -> Stems {
  claim identical(result.rules, rules)
  claim result.recognizer == Recognizer(rules.patterns())

  var stems = Stems {
    rules,
    recognizer: Recognizer(rules.patterns()),
    own: Recognizer([rules.pattern]),
  }

  for name in names {
    plain = extensions.plain_stem(name, rules, stems.recognizer)
    stems.plain_stems.add(stems.unlabeled_key(plain))
  }

  stems
}

// An extension takes in more dotted words if they follow a marker, as in "Film copy.en.srt", or
// another name's stem, as "Film.en.srt" does beside "Film.mkv".
pub fn Stems.stem_of(self, name: Str) -> Str {
  from name
  claim result.is_empty() == name.is_empty() and name.starts_with(result)

  plain = extensions.plain_stem(name, @rules, @recognizer)
  if plain.size == name.size or @ends_with_marker(plain) { return plain }

  var stem = plain, words = 0
  for shorter in extensions.shorter_stems(plain, @recognizer) {
    words += 1
    is_sibling = words <= most_inner_words and @plain_stems.has(@unlabeled_key(shorter))
    if @ends_with_marker(shorter) and (is_sibling or not @splits_number(stem, shorter.size)) {
      return shorter
    }

    // From a sibling's stem, the search goes on just as that sibling's does, so both end alike.
    if is_sibling {
      stem = shorter
      words = 0
    }
  }

  stem
}

pub fn Stems.of_all(self, names: [Text]) -> List<Text> {
  claim every stem: Text {
    result.has(stem) == any name in names { @stem_of(name) == stem }
  }

  names.map(name => copy @stem_of(name))
}

fn Stems.ends_with_marker(self, text: Str) -> Bool {
  @own.has_marker_at_end(text) or @recognizer.has_label_or_certain_marker_at_end(text)
}

// Whether the dot at this byte is inside a number, as in "Release 1.0rc1", and not after a marker.
// The one in "Clip 2.3gp" is after a marker if "Clip.3gp" is a sibling's stem.
fn Stems.splits_number(self, stem: Str, dot: Size) -> Bool {
  before = stem[..dot]
  before.bytes.last() is some('0'..='9')
    and stem.get(dot + 1) is some('0'..='9')
    and not @recognizer.has_certain_marker_at_end(before)
    and not @own.layers(before)
      .any(layer => @plain_stems.has(@unlabeled_key(layer.inner + stem[dot..])))
}

// Stems are found before runs are, so here a word passes for a marker whatever its number.
// Otherwise "Copy (1000) of Film.en.srt" would be divided unlike the 999 before it.
fn Stems.unlabeled_key(self, text: Str) -> Text {
  @rules.comparison.key(@recognizer.peel(text, layer => layer.kind is :labeled).0)
}

// Returns the key of `text` without its certain markers.
pub fn Stems.core_key(self, text: Str) -> Text { @rules.comparison.key(@recognizer.core(text)) }
