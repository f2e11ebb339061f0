// Cuts the end off a base, to make room for a marker, tags and an extension.

import unicode

import ./extensions
import ./markers { Recognizer }
import ./parts { Parts }
import ./patterns { Pattern }
import ./rules { Rules }
import ./series { Series }
import ./tags
import ./templates { loosened }

// Returns the best start of the base with which the name would fit, or none if there isn't one.
// `whole` is the base before any cut.
// `lacks_extension` says that this name has none, or another that will share the base.
pub fn shorter_base(
  parts: Parts,
  whole: Str,
  lacks_extension: Bool,
  series: Series,
  rules: Rules,
  recognizer: Recognizer,
) -> Str? {
  from parts
  claim if result is some(kept) {
    0 < kept.size < parts.base.size and parts.base.starts_with(kept)
  }

  claim if result is some(kept) {
    not recognizer.has_certain_marker(kept) and not recognizer.may_end_with_marker(kept)
  }

  base = parts.base[..]
  ends_stem = parts.marker.after.is_empty()
  lead = lead_of_number(rules.pattern)

  // Cut to "Marketing", "Marketing copy 2024" would come out as "Marketing copy 2".
  numbered_ends = recognizer.layers(whole).filter(layer => layer.is_own).map(layer => layer.end())
  cuts = cuts_of(base)
  after = parts.marker.after + parts.ending()
  fitting =
    cuts.partition_point(cut => rules.limit.allows(parts.marker.before + base[..cut] + after))
  var untidy: Str? = none
  for cut in reverse cuts[..fitting] {
    kept = base[..cut]
    is_tidy_cut = is_tidy(kept, base[cut..])
    if (is_tidy_cut or untidy is none)
        and not is_before_number(base, cut, lead)
        and not numbered_ends.has(cut)
        and not joins_series(kept, series, rules, recognizer)
        and not leaves_tag(kept, ends_stem, rules, recognizer)
        and not misleads(kept, ends_stem, lacks_extension, rules, recognizer) {
      if is_tidy_cut { return kept }
      untidy = kept
    }
  }

  untidy
}

// Returns the offsets between graphemes, so that no letter loses its accent and no flag its half.
fn cuts_of(base: Str) -> List<Size> {
  claim every cut in result { 0 < cut < base.size }

  var cuts = List<Size>(), at = 0
  for grapheme in unicode.graphemes(base) {
    at += grapheme.size
    if 0 < at < base.size { cuts.push(at) }
  }

  cuts
}

// Returns what the pattern writes between a base and its number, such as " " or " (". It's empty if
// the number comes with a word, or isn't after the base.
fn lead_of_number(pattern: Pattern) -> List<Char> {
  after = pattern.marker(2).after
  (lead, number) = unicode.split_prefix_where(after, c => not c.is_digit())
  if number.is_empty() or after.char_list().any(unicode.is_letter) { return [] }
  lead.char_list().map(loosened)
}

// Whether the copy's number would stand in place of one of the name's own. "Week 12" cut to "Week"
// would come out as "Week 13".
fn is_before_number(base: Str, cut: Size, lead: [Char]) -> Bool {
  (gap, rest) = unicode.split_prefix_where(base[cut..], c => lead.has(loosened(c)))
  if lead.is_empty() or rest.get(0) is not some('0'..='9') { return false }
  var before = base[..cut + gap.size]
  for c in reverse lead {
    if before.next_back().map(loosened) != c { return false }
  }

  not before.is_empty()
}

// Among "Week 1" to "Week 12", "Weekend" cut to "Week" would come out as "Week 13" too.
fn joins_series(kept: Str, series: Series, rules: Rules, recognizer: Recognizer) -> Bool {
  recognizer.writes_bare_numbers() and series.titles.has(rules.comparison.key(kept))
}

// "Film-poster final" cut to "Film-poster" would pass for the poster of "Film". With no marker
// after it, so would "Film-poster.fin".
fn leaves_tag(kept: Str, ends_stem: Bool, rules: Rules, recognizer: Recognizer) -> Bool {
  if rules.tags.is_empty() { return false }
  var ends: List<Str> = [kept]
  if ends_stem and rules.has_extensions { ends.extend(extensions.shorter_stems(kept, recognizer)) }
  ends.any(end => tags.ends_with_one(end, rules.tags))
}

// "Plan copy notes" cut to "Plan copy" would be given a second marker, and "run.exe notes" cut to
// "run.exe" would be read as a program, whichever side its marker is on.
fn misleads(
  kept: Str,
  ends_stem: Bool,
  lacks_extension: Bool,
  rules: Rules,
  recognizer: Recognizer,
) -> Bool {
  claim result or not (recognizer.has_certain_marker(kept) or recognizer.may_end_with_marker(kept))

  recognizer.layers(kept).any(layer => layer.is_certain or layer.end() < kept.size)
    or (ends_stem and rules.has_extensions and has_marker_before_extension(kept, recognizer))
    or (lacks_extension and extensions.has_extension(kept, rules, recognizer))
}

// In "Copy of Plan copy.en.srt", the ".en" joins the extension and lays a second marker bare.
fn has_marker_before_extension(stem: Str, recognizer: Recognizer) -> Bool {
  extensions.shorter_stems(stem, recognizer)
    .any(shorter => recognizer.surely_ends_with_marker(shorter))
}

// A tidy cut doesn't turn "2024" into "202", or leave a separator for the marker to run into.
fn is_tidy(kept: Str, lost: Str) -> Bool {
  var before = kept, after = lost
  last = before.next_back() else return false
  splits_number =
    unicode.is_digit(last) and after.next_char() is some(next) and unicode.is_digit(next)
  not splits_number and not is_separator(last)
}

fn is_separator(c: Char) -> Bool {
  c.is_space()
    or c is '.' | ','
    or unicode.category(c) is :dash_punctuation | :connector_punctuation | :open_punctuation
}
