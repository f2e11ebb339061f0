// A copy that lies beside its original is known as one, so its own copy has one marker too.

import copynames { Rules, companions_left_out, name_copies, name_copy, split, split_all }

import ../languages
import ../patterns { Pattern }
import ../tags { Tag }
import ./helpers { bare_tagged, in_brackets, marked, tagged, within, written_in }

const icons: List<Text> = ["icon.png", "icon.dark.png", "icon.dark@2x.png"]

test "a marker is found before a dotted word and a tag" {
  expect name_copy("icon copy.dark@2x.png", icons, tagged) == "icon copy 2.dark@2x.png"
  bracketed = written_in(in_brackets.pattern, tagged)
  expect name_copy("icon (1).dark@2x.png", icons, bracketed) == "icon (2).dark@2x.png"
  expect name_copy("icon 2.dark@2x.png", icons, bare_tagged) == "icon 3.dark@2x.png"
}

test "no copy adopts such a name as its companion" {
  expect name_copy("icon.dark.png", icons + ["icon copy.dark@2x.png"], tagged)
    == "icon copy 2.dark.png"
}

// Copies each file of a set alone, and then that copy, and so on. Each copy has to be the set's
// stem, the next marker and the file's ending.
fn check_copies_of_copies(endings: [Text], under: Rules) {
  originals = endings.map(ending => "icon" + ending)
  for ending in endings {
    var in_use = copy originals, name = "icon" + ending
    for round in 0..4 {
      expected = marked("icon", under.pattern.first_number + round, under.pattern) + ending

      // Any other file's copy would get this number too, and so has to skip those that are taken.
      expect name_copies(originals, in_use, under).has(expected)
      name = name_copy(name, in_use, under)
      expect name == expected
      in_use.push(name)
    }
  }
}

test "whatever dotted words and tags a set's files have, their copies get one marker" {
  pattern = each(
    tagged.pattern,
    bare_tagged.pattern,
    languages.number_in_brackets,
    languages.pattern(:english, :phrase),
    Pattern.numbered("<base>_<n>"),
    Pattern.numbered("<n>-<base>"),
    Pattern.numbered("<n>. <base>"),
    Pattern.numbered("#<n> <base>", 1),
    Pattern.numbered("(<n>) <base>", 1),
  )

  under = Rules { ..tagged, pattern, tags: tags.common + [Tag(" (alt)"), Tag("~é")] }
  words = each("", ".dark", ".dark.big")
  for tag in ["@2x", "-poster", " (alt)", "~é@3x", ".part1"] {
    endings: List<Text> = [".png", "{words}.svg", "{words}{tag}.png", "{words}{tag}.png.md5"]
    check_copies_of_copies(endings, under)
  }
}

test "so they do if they had to be shortened" {
  under = Rules { ..each(tagged, bare_tagged), limit: :bytes(25) }
  var in_use = icons.map(name => name.replace("icon", "iconographies"))
  for round in 0..2 {
    in_use.push(name_copy(in_use[in_use.size - 1], in_use, under))
    ending = under.pattern.marker(under.pattern.first_number + round).after + ".dark@2x.png"
    expect in_use[in_use.size - 1] == "iconographies"[..25 - ending.size] + ending
  }
}

test "a number that doesn't count copies isn't found before dotted words and a tag" {
  stem = each("icon 13", "icon copy 2024") + ".dark@2x"
  expect split("{stem}.png", icons, each(tagged, bare_tagged)).base == stem
}

test "a bare number after a tag counts copies beside its original" {
  in_use: List<Text> = ["page.html", "page_files"]
  expect name_copies(["page 2.html", "page_files 2"], in_use, bare_tagged)
    == ["page 3.html", "page 3_files"]
  expect name_copy("icon@2x 2.png", ["icon.png", "icon@2x.png"], bare_tagged) == "icon 3@2x.png"
  expect name_copy("icon@2x 2.png", ["icon.png", "icon@2x.png"], tagged) == "icon copy@2x.png"
}

test "without that original, or a run up to it, it stays in the base" {
  expect name_copy("Film-poster 2.jpg", ["Film.mkv"], tagged) == "Film-poster 2 copy.jpg"
  expect name_copy("Film-poster 13.jpg", ["Film.mkv", "Film-poster.jpg"], tagged)
    == "Film-poster 13 copy.jpg"
}

test "a bare number after a tag counts just where it would with none, as any marker there does" {
  under = Rules { ..each(tagged, bare_tagged), recognized: languages.patterns_of([:english]) }
  (tag, extension) = each(("_files", ""), ("@2x", ".png"), (".7z.001", ""), (".part1", ".rar"))
  others: List<Text> = each(["a.html"], ["a 1.html", "a-poster.jpg"], [])
  markers: List<Text> = ["", " copy", " 1", " 2", " (3)", " 5", " 6", " 7 copy"]
  for subset in 0..256 {
    present = List
      .filled_by(markers.size, at => at)
      .filter(at => ((subset >> at) & 1) == 1)
      .map(at => copy markers[at])
    in_use = present.map(marker => "a{tag}{marker}{extension}") + others
    untagged = split_all(in_use, Rules { ..under, tags: [] })
    certain = split("a{tag} copy{extension}", in_use, under)
    for at, parts in split_all(in_use, under)[..present.size] {
      if present[at] is "" | " copy" | " (3)" { continue }
      if untagged[at].base == "a{tag}" {
        expect (parts.base, parts.tags, parts.extension) == (certain.base, certain.tags, extension)
      } else {
        expect parts.base == untagged[at].base
      }
    }
  }
}

test "so it does in a pile of markers, and where a name that would be cut stands in" {
  in_use: List<Text> = ["page.html", "page_files", "page_files 2"]
  expect name_copy("page_files 2" + each(" 2", " (1)", " copy"), in_use, bare_tagged)
    == "page 3_files"
  short = within(:bytes(19), bare_tagged)
  expect split("wanted-poster 2.jpg", ["wanted-poster final.jpg"], short).base == "wanted-poster"
}

test "its number is taken, and its set is kept together" {
  in_use: List<Text> = ["page.html", "page_files", "page_files 2"]
  expect name_copy("page.html", in_use, bare_tagged) == "page 3.html"
  expect companions_left_out(["page 2.html"], in_use, bare_tagged) == ["page_files 2"]
}

test "no copy becomes its companion, even if it only counts once the batch is there" {
  in_use: List<Text> = ["icon.png", "icon@2x.png", "icon copy@2x 2.png"]
  expect name_copies(["icon@2x.png", "icon@2x.png"], in_use, tagged)
    == ["icon copy@2x.png", "icon copy 3@2x.png"]
}

test "the copy of such a name is known as one, though a dotted word stays in its base" {
  in_use = icons + ["icon.dark@2x 2.png"]
  expect name_copy("icon.dark@2x copy.png", icons, bare_tagged) == "icon.dark 2@2x.png"
  expect name_copy("icon.dark@2x 2.png", in_use, bare_tagged) == "icon.dark 3@2x.png"
  expect name_copy("icon.dark 3@2x.png", in_use, bare_tagged) == "icon.dark 4@2x.png"
}

test "a bare number after an extension still stays, even if that's a tag too" {
  name = each("Film-poster.jpg", "Film.part1")
  expect name_copy("{name} 2", ["Film.mkv", name], tagged) == "{name} 2 copy"
}

test "a number in front doesn't hide the stem that a companion's dotted words follow" {
  photos: List<Text> = ["IMG.jpg", "IMG.jpg.xmp"]
  expect name_copy("2-IMG.jpg.xmp", photos, written_in(Pattern.numbered("<n>-<base>")))
    == "3-IMG.jpg.xmp"
  expect name_copy("13-IMG.jpg.xmp", photos, written_in(Pattern.numbered("<n>-<base>")))
    == "2-13-IMG.jpg.xmp"
  expect name_copy(
    "2. Film.en.srt",
    ["Film.mkv", "Film.en.srt"],
    written_in(Pattern.numbered("<n>. <base>")),
  ) == "3. Film.en.srt"
}

test "a number in front comes off a companion just where it comes off its file" {
  under = written_in(Pattern.numbered(each("<n>-<base>", "<n>.<base>", "(<n>) <base>")))
  stem = each("IMG", "2024-IMG", "(1850) IMG", "Star.Wars")
  fronts = [2, 3, 5, 13, 1000].map(number => under.pattern.marker(number).before)
  piles = fronts + [fronts[0] + fronts[0], fronts[0] + fronts[3]]
  for subset in 0..128 {
    present = List.filled_by(piles.size, at => at).filter(at => ((subset >> at) & 1) == 1)
    files = split_all(present.map(at => "{piles[at]}{stem}.jpg") + ["{stem}.jpg"], under)
    sidecars = split_all(present.map(at => "{piles[at]}{stem}.jpg.xmp") + ["{stem}.jpg"], under)
    for at, file in files[..present.size] {
      words = if file.base == stem { "" } else { ".jpg" }
      expect sidecars[at].base == file.base + words
    }
  }
}

test "so it does in a run past 999" {
  under = written_in(Pattern.numbered("(<n>) <base>"))
  run = List.filled_by(1000, at => "({at + 2}) Film.en.srt")
  expect name_copy(run[999], run + ["Film.mkv"], under) == "(1002) Film.en.srt"
}

test "behind a number in front, all the dotted words that follow a sibling's stem come off" {
  expect name_copy(
    "2-Film.en.forced.srt",
    ["Film.mkv", "Film.en.srt"],
    written_in(Pattern.numbered("<n>-<base>")),
  ) == "3-Film.en.forced.srt"
}
