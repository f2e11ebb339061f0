// A bare number after a tag counts copies wherever it would with no tags declared.

import copynames { Rules, companions_left_out, name_copies, name_copy, split, split_all }

import ../languages
import ./helpers { bare_tagged, icons, tagged, within }

test "a bare number after a tag counts copies beside its original" {
  in_use: List<Text> = ["page.html", "page_files"]
  expect name_copies(["page 2.html", "page_files 2"], in_use, bare_tagged)
    == ["page 3.html", "page 3_files"]
  expect name_copy("icon@2x 2.png", ["icon.png", "icon@2x.png"], bare_tagged) == "icon 3@2x.png"
  expect name_copy("icon@2x 2.png", ["icon.png", "icon@2x.png"], tagged) == "icon copy@2x.png"
}

test "a bare number after a tag stays in the base without its original or a run up to it" {
  expect name_copy("Film-poster 2.jpg", ["Film.mkv"], tagged) == "Film-poster 2 copy.jpg"
  expect name_copy("Film-poster 13.jpg", ["Film.mkv", "Film-poster.jpg"], tagged)
    == "Film-poster 13 copy.jpg"
}

test "a bare number after a tag counts just where it would with none, as any marker there does" {
  under = Rules { ..each(tagged, bare_tagged), recognized: languages.patterns_of([:english]) }
  (tag, extension) = each(("_files", ""), ("@2x", ".png"), (".7z.001", ""), (".part1", ".rar"))
  others: List<Text> = each(["a.html"], ["a 1.html", "a-poster.jpg"], [])
  markers: List<Text> = ["", " copy", " 1", " 2", " (3)", " 5", " 6", " 7 copy"]
  for subset in 0..256 {
    present = List
      .filled_by(markers.size, at => at)
      .filter(at => ((subset >> at) & 1) == 1)
      .map(at => copy markers[at])
    in_use = present.map(marker => "a{tag}{marker}{extension}") + others
    untagged = split_all(in_use, Rules { ..under, tags: [] })
    certain = split("a{tag} copy{extension}", in_use, under)
    for at, parts in split_all(in_use, under)[..present.size] {
      if present[at] is "" | " copy" | " (3)" { continue }
      if untagged[at].base == "a{tag}" {
        expect (parts.base, parts.tags, parts.extension) == (certain.base, certain.tags, extension)
      } else {
        expect parts.base == untagged[at].base
      }
    }
  }
}

test "a bare number after a tag counts in a pile of markers, and beside a name that would be cut" {
  in_use: List<Text> = ["page.html", "page_files", "page_files 2"]
  expect name_copy("page_files 2" + each(" 2", " (1)", " copy"), in_use, bare_tagged)
    == "page 3_files"
  short = within(:bytes(19), bare_tagged)
  expect split("wanted-poster 2.jpg", ["wanted-poster final.jpg"], short).base == "wanted-poster"
}

test "a name with a bare number after its tag takes that number, and stays with its set" {
  in_use: List<Text> = ["page.html", "page_files", "page_files 2"]
  expect name_copy("page.html", in_use, bare_tagged) == "page 3.html"
  expect companions_left_out(["page 2.html"], in_use, bare_tagged) == ["page_files 2"]
}

test "no copy joins a name whose number after a tag only counts once the batch is there" {
  in_use: List<Text> = ["icon.png", "icon@2x.png", "icon copy@2x 2.png"]
  expect name_copies(["icon@2x.png", "icon@2x.png"], in_use, tagged)
    == ["icon copy@2x.png", "icon copy 3@2x.png"]
}

test "the copy of a name with a number after its tag is known, though its base has a dotted word" {
  in_use = icons + ["icon.dark@2x 2.png"]
  expect name_copy("icon.dark@2x copy.png", icons, bare_tagged) == "icon.dark 2@2x.png"
  expect name_copy("icon.dark@2x 2.png", in_use, bare_tagged) == "icon.dark 3@2x.png"
  expect name_copy("icon.dark 3@2x.png", in_use, bare_tagged) == "icon.dark 4@2x.png"
}

test "a bare number after an extension stays in the base, even if that's a tag too" {
  name = each("Film-poster.jpg", "Film.part1")
  expect name_copy("{name} 2", ["Film.mkv", name], tagged) == "{name} 2 copy"
}
