// Some ready-made markers follow the base with no separator, but programs may put a space there.

import copynames { Rules, name_copies, name_copy, split }

import ../languages { Language, Style }
import ../patterns { Pattern }
import ./helpers { english, tagged, written_in }

test "a space before a marker that has no separator goes with it" {
  name = each("Plan のコピー.txt", "Plan のコピー 2.txt", "Plan 的副本.txt", "Planのコピー.txt")
  expect name_copy(name, [name], english) == "Plan copy.txt"
  parts = split(name, [name], english)
  expect parts.is_copy() and parts.base == "Plan" and parts.name() == name
}

test "a copy with a space before a marker that has no separator shares its original's base" {
  names: List<Text> = ["Plan.txt", "Plan のコピー.txt"]
  expect name_copies(names, names, english) == ["Plan copy.txt", "Plan copy 2.txt"]
}

// Returns what each ready-made pattern writes after a base, if that begins with a letter.
fn joined_markers() -> List<Text> {
  languages.all_patterns
    .flat_map(pattern => [pattern.marker(1).after, pattern.marker(7).after])
    .filter(after => not after.is_empty() and not after.starts_with(" "))
}

test "no spaces before a marker that has no separator stay in the base, wherever it stands" {
  marker = each(joined_markers())
  pattern = each(english.pattern, languages.bare_number, languages.pattern(:japanese, :phrase))
  under = written_in(pattern, tagged)
  for shape in ["Plan*.txt", "Plan (2)* copy", "Plan.txt*", "Plan-poster*.jpg", "Plan*.en.srt"] {
    for spaces in [" ", "   ", "\u{3000}", "\u{a0} "] {
      name = shape.replace("*", spaces + marker)
      expect split(name, ["Plan.c"], under).base == "Plan"
    }
  }
}

test "a caller's marker, or one with a separator, takes just the spaces that its pattern has" {
  marker = languages.pattern(each(Language.all), each(Style.word, :dash, :brackets)).marker(1)
  expect split("Plan {marker.after}", [], english).base == "Plan "
  expect split("Plan ~", [], Rules { ..english, pattern: Pattern("<base>~", "<base>~<n>") }).base
    == "Plan "
}

test "a base that's only spaces keeps them, and so gets one marker" {
  expect name_copy("  {each(joined_markers())}", [], english) == "   copy"
}
