// The rules and helpers that the tests share. Each test varies just what it's about.

import copynames { Limit, Rules, split }
import random

import ../languages
import ../patterns { Pattern }
import ../tags

// Plan copy, Plan copy 2
pub const english = Rules {
  pattern: languages.pattern(:english),
  limit: :unlimited,
  comparison: :ignore_case,
}

// Plan 2, Plan 3
pub const bare = written_in(languages.bare_number)

// Plan (1), Plan (2)
pub const in_brackets = written_in(languages.number_in_brackets)

// Copy of Plan, Copy (2) of Plan
pub const in_front = written_in(languages.pattern(:english, :phrase))

pub const tagged = Rules { ..english, tags: tags.common }
pub const bare_tagged = Rules { ..bare, tags: tags.common }

// A set with a tag after a dotted word.
pub const icons: List<Text> = ["icon.png", "icon.dark.png", "icon.dark@2x.png"]

pub fn written_in(pattern: Pattern, under: Rules = english) -> Rules { Rules { ..under, pattern } }

pub fn within(limit: Limit, under: Rules = english) -> Rules { Rules { ..under, limit } }

pub fn base_of(name: Str, in_use: [Text]) -> Text { split(name, in_use, english).base }

// Returns the stem of the copy with this number.
pub fn marked(base: Str, number: Int, pattern: Pattern) -> Text {
  marker = pattern.marker(number)
  marker.before + base + marker.after
}

// Fills in a template by hand, for a test that doesn't rely on `Pattern` to do it.
pub fn filled(template: Str, base: Str, number: Int) -> Text {
  template.replace("<base>", base).replace("<n>", "{number}")
}

pub fn pick<T: Copy + Owned>(edit rng: random.Rng, choices: [T]) -> T {
  choices[rng.below(choices.size)]
}
