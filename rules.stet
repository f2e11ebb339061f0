// What a caller decides about names: their pattern, their length and when two are the same.

import unicode

import ./languages
import ./patterns { Pattern }
import ./tags { Tag }

pub data Rules {
  // The pattern that new names are written in. It's always recognized.
  pattern: Pattern,
  limit: Limit,
  comparison: Comparison,

  // The other patterns that earlier copies may have been named under.
  recognized: List<Pattern> = languages.all_patterns,

  // Turn this off for things that aren't files, so that "Notes.old" is all base.
  has_extensions: Bool = true,

  // Extensions that are more than a last dot and a word. Their ASCII letters may be in any case.
  special_extensions: List<Text> = [".tar.gz", ".tar.bz2", ".tar.xz", ".tar.zst", ".d.ts"],

  // What may stand between a stem and its extension, such as those in `tags.common`.
  tags: List<Tag> = [],

  // Turn this on to paste into another place, so that a source can keep a name that's free there.
  keeps_free_names: Bool = false,
}

// Returns every pattern to look for, with the caller's own first.
internal fn Rules.patterns(self) -> List<Pattern> { [@pattern] + @recognized }

// Whether a numbered copy has no marker after its base, to show where that ends.
internal fn Rules.leaves_base_open(self) -> Bool { @pattern.marker(2).after.is_empty() }

// The most that a whole name may measure, with its marker, its tags and its extension.
pub type Limit =
  | bytes(Size)  // in UTF-8
  | utf16_units(Size)
  | code_points(Size)
  | graphemes(Size)  // characters as a person sees them
  | unlimited

pub fn Limit.allows(self, name: Str) -> Bool {
  match self {
    :bytes(most) => name.size <= most
    :utf16_units(most) => name.utf16_size() <= most
    :code_points(most) => name.char_count() <= most
    :graphemes(most) => unicode.grapheme_count(name) <= most
    :unlimited => true
  }
}

pub type Comparison =
  | exact

  // An accented letter is the same whether it's stored as one character or as several.
  | normalized

  // That, and case doesn't count, so "STRASSE" is "Straße".
  | ignore_case

  // Two names are the same if this function gives them the same key.
  | by_key(fn(Str) -> Text)

// Returns a text that's equal for two names exactly when they count as the same.
pub fn Comparison.key(self, name: Str) -> Text {
  match self {
    :exact => name
    :normalized => unicode.nfd(name)
    :ignore_case => unicode.nfd(unicode.fold_full(unicode.nfd(name)))
    :by_key(key_of) => key_of(name)
  }
}

pub fn Comparison.equates(self, a: Str, b: Str) -> Bool { @key(a) == @key(b) }
