// A copy of a copy has one marker. late_markers.tests and tags.tests have the markers that stand
// after an extension or a tag.

import copynames { Rules, name_copies, name_copy }

import ../languages
import ../patterns { Pattern }
import ../tags { Tag }
import ./helpers { bare, bare_tagged, english, filled, icons, in_front, marked, tagged }

test "a copy of a copy has one marker" {
  expect name_copy("Plan copy", [], english) == "Plan copy 2"
  expect name_copy("Kopie von Plan - Copie (2).txt", [], english) == "Plan copy.txt"
  expect name_copy("Plan 2", ["Plan"], bare) == "Plan 3"
}

test "a marker before an extension comes off, wherever the other one is" {
  expect name_copy("Plan copy.txt - Copy", [], in_front) == "Copy of Plan.txt"
  expect name_copy("Copy of Plan copy.txt", [], in_front) == "Copy of Plan.txt"
}

test "a caller's own marker doesn't stack, whatever its shape" {
  template = each(
    "<base>.bak<n>",
    "<base>.<n>",
    "<base> <n> copy",
    "<base> -<n>-",
    "<n> <base>",
    "v.<n> <base>",
    "[<base>] <n>",
    "<base> ÉTÉ <n>",
    "<base> éte\u{301} <n>",  // One accent is stored with its letter, and the other apart.
  )

  own = Rules { ..english, pattern: Pattern.numbered(template) }
  (base, extension) = each(("Plan", ""), ("Budget 2024", ".tar.gz"))
  var in_use: List<Text> = [base + extension]
  for number in 2..12 {
    name = name_copy(in_use[in_use.size - 1], in_use, own)
    expect name == filled(template, base, number) + extension
    in_use.push(name)
  }
}

// Copies each file of a set alone, and then that copy, and so on. Each copy has to be the set's
// stem, the next marker and the file's ending.
fn check_copies_of_copies(endings: [Text], under: Rules) {
  originals = endings.map(ending => "icon" + ending)
  for ending in endings {
    var in_use = copy originals, name = "icon" + ending
    for round in 0..4 {
      expected = marked("icon", under.pattern.first_number + round, under.pattern) + ending

      // Any other file's copy would get this number too, and so has to skip those that are taken.
      expect name_copies(originals, in_use, under).has(expected)
      name = name_copy(name, in_use, under)
      expect name == expected
      in_use.push(name)
    }
  }
}

test "whatever dotted words and tags a set's files have, their copies get one marker" {
  pattern = each(
    tagged.pattern,
    bare_tagged.pattern,
    languages.number_in_brackets,
    languages.pattern(:english, :phrase),
    Pattern.numbered("<base>_<n>"),
    Pattern.numbered("<n>-<base>"),
    Pattern.numbered("<n>. <base>"),
    Pattern.numbered("#<n> <base>", 1),
    Pattern.numbered("(<n>) <base>", 1),
  )

  under = Rules { ..tagged, pattern, tags: tags.common + [Tag(" (alt)"), Tag("~é")] }
  words = each("", ".dark", ".dark.big")
  for tag in ["@2x", "-poster", " (alt)", "~é@3x", ".part1"] {
    endings: List<Text> = [".png", "{words}.svg", "{words}{tag}.png", "{words}{tag}.png.md5"]
    check_copies_of_copies(endings, under)
  }
}

test "shortened copies of a file with a dotted word and a tag get one marker" {
  under = Rules { ..each(tagged, bare_tagged), limit: :bytes(25) }
  var in_use = icons.map(name => name.replace("icon", "iconographies"))
  for round in 0..2 {
    in_use.push(name_copy(in_use[in_use.size - 1], in_use, under))
    ending = under.pattern.marker(under.pattern.first_number + round).after + ".dark@2x.png"
    expect in_use[in_use.size - 1] == "iconographies"[..25 - ending.size] + ending
  }
}
