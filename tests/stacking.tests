// A copy that lies beside its original is known as one, so its own copy has one marker too.

import copynames { Rules, name_copies, name_copy, split }

import ../languages
import ../patterns { Pattern }
import ../tags { Tag }

const rules = Rules {
  pattern: languages.pattern(:english),
  limit: :unlimited,
  comparison: :ignore_case,
  tags: tags.common,
}

const bare = Rules { ..rules, pattern: languages.bare_number }
const icons: List<Text> = ["icon.png", "icon.dark.png", "icon.dark@2x.png"]

test "a marker is found before a dotted word and a tag" {
  expect name_copy("icon copy.dark@2x.png", icons, rules) == "icon copy 2.dark@2x.png"
  in_brackets = Rules { ..rules, pattern: languages.number_in_brackets }
  expect name_copy("icon (1).dark@2x.png", icons, in_brackets) == "icon (2).dark@2x.png"
  expect name_copy("icon 2.dark@2x.png", icons, bare) == "icon 3.dark@2x.png"
}

test "no copy adopts such a name as its companion" {
  expect name_copy("icon.dark.png", icons + ["icon copy.dark@2x.png"], rules)
    == "icon copy 2.dark.png"
}

// Copies each file of a set alone, and then that copy, and so on. Each copy has to be the set's
// stem, the next marker and the file's ending.
fn check_copies_of_copies(endings: [Text], under: Rules) {
  originals = endings.map(ending => "icon" + ending)
  for ending in endings {
    var in_use = copy originals, name = "icon" + ending
    for round in 0..4 {
      marker = under.pattern.marker(under.pattern.first_number + round)
      expected = marker.before + "icon" + marker.after + ending

      // Any other file's copy would get this number too, and so has to skip those that are taken.
      expect name_copies(originals, in_use, under).has(expected)
      name = name_copy(name, in_use, under)
      expect name == expected
      in_use.push(name)
    }
  }
}

test "whatever dotted words and tags a set's files have, their copies get one marker" {
  pattern = each(
    rules.pattern,
    bare.pattern,
    languages.number_in_brackets,
    languages.pattern(:english, :phrase),
    Pattern.numbered("<base>_<n>"),
  )

  under = Rules { ..rules, pattern, tags: tags.common + [Tag(" (alt)"), Tag("~é")] }
  words = each("", ".dark", ".dark.big")
  for tag in ["@2x", "-poster", " (alt)", "~é@3x", ".part1"] {
    endings: List<Text> = [".png", "{words}.svg", "{words}{tag}.png", "{words}{tag}.png.md5"]
    check_copies_of_copies(endings, under)
  }
}

test "so they do if they had to be shortened" {
  under = Rules { ..each(rules, bare), limit: :bytes(25) }
  var in_use = icons.map(name => name.replace("icon", "iconographies"))
  for round in 0..2 {
    in_use.push(name_copy(in_use[in_use.size - 1], in_use, under))
    ending = under.pattern.marker(under.pattern.first_number + round).after + ".dark@2x.png"
    expect in_use[in_use.size - 1] == "iconographies"[..25 - ending.size] + ending
  }
}

test "a number that doesn't count copies isn't found before dotted words and a tag" {
  stem = each("icon 13", "icon copy 2024") + ".dark@2x"
  expect split("{stem}.png", icons, each(rules, bare)).base == stem
}

test "a bare number after a tag counts copies beside its original" {
  in_use: List<Text> = ["page.html", "page_files"]
  expect name_copies(["page 2.html", "page_files 2"], in_use, bare)
    == ["page 3.html", "page 3_files"]
  expect name_copy("icon@2x 2.png", ["icon.png", "icon@2x.png"], bare) == "icon 3@2x.png"
  expect name_copy("icon@2x 2.png", ["icon.png", "icon@2x.png"], rules) == "icon copy@2x.png"
}

test "without that original, or a run up to it, it stays in the base" {
  expect name_copy("Film-poster 2.jpg", ["Film.mkv"], rules) == "Film-poster 2 copy.jpg"
  expect name_copy("Film-poster 13.jpg", ["Film.mkv", "Film-poster.jpg"], rules)
    == "Film-poster 13 copy.jpg"
}
