// A copy never becomes the companion of a name that it wasn't copied with. keeping.tests has the
// same rule for a name that's kept.

import copynames { Rules, name_copies, name_copy, split }

import ../patterns { Pattern }
import ./helpers { bare, english, icons, in_brackets, in_front, tagged, within, written_in }

test "a copy doesn't become the companion of a file that it wasn't copied with" {
  expect name_copy("IMG.jpg", ["IMG copy.xmp"], english) == "IMG copy 2.jpg"
  expect name_copies(["a.jpg", "a (1).xmp"], [], english) == ["a copy.jpg", "a copy 2.xmp"]
}

test "a copy doesn't give its stem to a stranger's dotted words, or take a stranger's for its own" {
  short = Rules { ..in_front, limit: :bytes(24), comparison: :exact }
  expect name_copy("Film.en (1).srt", ["Copy of Film.mkv"], each(short, in_front))
    == "Copy (2) of Film.en.srt"
  expect name_copy("Film.en (1).srt", ["Film.mkv"], short) == "Copy of Film.en.srt"
  expect name_copy("Filmographies.mkv", ["Copy of Filmographie.en.srt"], short)
    == "Copy (2) of Filmogra.mkv"
  expect name_copy("Release.txt", ["Release 2.0rc1.zip"], written_in(bare.pattern, short))
    == "Release 3.txt"
}

test "dotted names that only start alike don't take each other's numbers" {
  exact = Rules { ..in_front, comparison: :exact }
  expect name_copy("john.smith.pdf", ["Copy of john.doe.pdf"], exact) == "Copy of john.smith.pdf"
}

test "numbers are taken on either side of the extension" {
  expect name_copy("run.exe (1)", ["Copy of run.xmp"], in_front) == "Copy (2) of run.exe"
  expect name_copies(["Report.pdf (1)", "Report (1).pdf"], ["Report.pdf"], in_brackets)
    == ["Report (2).pdf", "Report (3).pdf"]
}

test "no copy becomes the companion of a name with a marker after its extension" {
  expect name_copy("my.project (2).zip", ["my.project (1)"], in_brackets) == "my.project (3).zip"
}

test "a number is taken by a late marker on a name whose dotted words would join its extension" {
  short = within(:bytes(12), in_brackets)
  expect name_copy("Filmography.mkv", [], short) == "Film (1).mkv"
  expect name_copy("Filmography.mkv", ["Film.en.srt (1)"], short) == "Film (2).mkv"
}

test "a number is taken by a tagged name" {
  expect name_copy("page.html", ["page copy_files"], tagged) == "page copy 2.html"
  phrase = written_in(in_front.pattern, tagged)
  expect name_copy("page.html", ["Copy of page_files"], phrase) == "Copy (2) of page.html"
}

test "a number is taken even by a tag that doesn't come off yet" {
  other = each("Film-poster copy.jpg", "Film_files copy", "Film-trailer@2x.en.srt copy")
  expect split(other, [], tagged).tags == ""
  expect name_copy("Filmography.mkv", [other], within(:bytes(13), tagged)) == "Fi copy 2.mkv"
  phrase = within(:bytes(21), written_in(in_front.pattern, tagged))
  expect name_copy("homepage2.html", ["Copy of homepage_files"], phrase) == "Copy (2) of home.html"
}

test "a copy that keeps a tag in its base doesn't become a companion by it" {
  counted = Rules { ..tagged, pattern: Pattern.numbered("<n>-<base>") }
  expect name_copy("page_files", ["2-page.html"], counted) == "3-page_files"
}

test "no copy adopts a name that has a marker before a dotted word and a tag" {
  expect name_copy("icon.dark.png", icons + ["icon copy.dark@2x.png"], tagged)
    == "icon copy 2.dark.png"
}
