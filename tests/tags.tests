// Declared tags tie files to one stem, and follow the marker in their copies.

import copynames { Parts, Rules, name_copies, name_copy, split }

import ../languages
import ../patterns { Marker, Pattern }
import ../tags { Tag }
import ./helpers { bare_tagged, english, icons, in_brackets, tagged, written_in }

fn with_tags(templates: [Text]) -> Rules {
  Rules { ..tagged, tags: tagged.tags + templates.map(template => Tag(template)) }
}

fn tags_of(name: Str, in_use: [Text], under: Rules = tagged) -> Text {
  split(name, in_use, under).tags
}

test "a film and its tagged files get matching copies, and so do those" {
  endings: List<Text> = [".mkv", "-poster.jpg", "-trailer.mkv", "-trailer.en.srt"]
  originals = endings.map(ending => "Film" + ending)
  copies = name_copies(originals, [], tagged)
  expect copies == endings.map(ending => "Film copy" + ending)
  expect name_copies(copies, originals, tagged) == endings.map(ending => "Film copy 2" + ending)
}

test "there are no tags unless they're declared" {
  expect name_copy("Film-poster.jpg", ["Film.mkv"], english) == "Film-poster copy.jpg"
}

test "a split reports the tags apart" {
  parts = split("Film copy-Trailer@02x.en.srt", [], tagged)
  marker = Marker { after: " copy" }
  expect parts == Parts { base: "Film", marker, tags: "-Trailer@02x", extension: ".en.srt" }
  expect parts.stem() == "Film copy"
}

test "a year before a tag stays in the base" {
  expect name_copies(["Budget 2024.xlsx", "Budget 2024-poster.jpg"], ["Budget.xlsx"], tagged)
    == ["Budget 2024 copy.xlsx", "Budget 2024 copy-poster.jpg"]
}

test "a tag that begins with a dot always comes off" {
  expect name_copy("movie.part01.rar", [], tagged) == "movie copy.part01.rar"
  expect split("movie.part01", [], tagged) == Parts { base: "movie", tags: ".part01" }
  expect name_copy("a.zip.001.b.c.d.e.md5", [], tagged) == "a copy.zip.001.b.c.d.e.md5"
  volumes: List<Text> = ["archive.7z.001", "archive.7z.002"]
  copies = name_copies(volumes, [], bare_tagged)
  expect copies == ["archive 2.7z.001", "archive 2.7z.002"]
  expect name_copy("archive 2.7z.001", volumes + copies, bare_tagged) == "archive 3.7z.001"
}

test "a tag comes off after a certain marker, or one in the caller's pattern" {
  expect name_copy("Film copy-poster.jpg", [], tagged) == "Film copy 2-poster.jpg"
  expect name_copy("Film - Kopie (2)-poster.jpg", [], bare_tagged) == "Film 2-poster.jpg"
  expect name_copy("Film 2-poster.jpg", ["Film.mkv"], bare_tagged) == "Film 3-poster.jpg"
  expect tags_of("Film 2-poster.jpg", [], bare_tagged) == "-poster"
  expect tags_of(each("Film 2", "Film (2015)", "Copy of Film") + "-poster.jpg", []) == ""
}

test "a tag comes off where another name has its stem, with another tag or none" {
  other = each("film", "Film (2).mkv", "Copy of Film.mkv", "Film-fanart.jpg", "Film copy.en.srt")
  expect tags_of("Film-poster.jpg", [other]) == "-poster"
  expect name_copies(["icon@2x.png", "icon@3X.png"], [], tagged)
    == ["icon copy@2x.png", "icon copy@3X.png"]
}

test "a tag with no dot or marker before it stays in the base, unless another name has its stem" {
  expect name_copies(["wanted-poster.jpg", "wanted-poster.psd"], [], tagged)
    == ["wanted-poster copy.jpg", "wanted-poster copy.psd"]
  other = each("wanted-POSTER.psd", "wanted copy-poster.jpg", "wanted 2024.txt", "wanted.en.srt")
  under = Rules { ..tagged, comparison: each(tagged.comparison, :exact) }
  expect tags_of("wanted-poster.jpg", [other], under) == ""
}

test "tags may follow one another, with or without extensions" {
  dark = Rules { ..with_tags(["-dark"]), has_extensions: each(true, false) }
  expect name_copies(["icon", "icon-dark", "icon-dark@2x"], [], dark)
    == ["icon copy", "icon copy-dark", "icon copy-dark@2x"]
  expect tags_of("icon-dark@2x", ["icon"], dark) == "-dark@2x"
  expect tags_of("icon-dark@2x", ["icon-dark"], dark) == "@2x"
}

test "with extensions off, a tag has to end the name" {
  under = Rules { ..tagged, has_extensions: false }
  expect name_copies(["a.b", "a.b.part1", "a.part1.rar"], ["a"], under)
    == ["a.b copy", "a.b copy.part1", "a.part1.rar copy"]
}

test "the longest tag that applies wins" {
  under = with_tags(["-big-poster"])
  expect tags_of("Film-big-poster.jpg", ["Film.mkv", "Film-big.mkv"], under) == "-big-poster"
  expect tags_of("Film-big-poster.jpg", ["Film-big.mkv"], under) == "-poster"
  expect tags_of("Film-big-poster.jpg", [], with_tags(["-big-poster", "-big"])) == ""
}

test "a tag never leaves an empty base" {
  expect name_copy("_files", [], tagged) == "_files copy"
  name = each("_files", ".part1.rar", "Copy of .7z.001", "Copy of -poster.jpg")
  expect tags_of(name, ["", "Copy of ", "-fanart.jpg"]) == ""
  expect tags_of("_files.part1", []) == ".part1"
}

test "a tag never takes any part of a marker" {
  versions = Rules { ..with_tags(["_v<n>"]), pattern: Pattern.numbered("<base>_v<n>") }
  expect name_copy("Plan_v2", ["Plan"], versions) == "Plan_v3"
  expect tags_of("Plan_v2024", ["Plan"], versions) == ""
  expect tags_of("Plan - Copy", ["Plan -"], with_tags([" copy"])) == ""
  discs = with_tags([" disc <n>"])
  expect tags_of("Film disc 2.mkv", ["Film.nfo"], discs) == " disc 2"
  expect tags_of("Film disc 2.mkv", ["Film.nfo"], Rules { ..discs, pattern: bare_tagged.pattern })
    == ""
}

test "tags aren't part of a stem as evidence" {
  expect split("Film 2.mkv", ["Film-poster.jpg", "Film-fanart.jpg"], tagged).base == "Film"
  expect split("Film 5.mkv", ["Film.mkv", "Film 2-poster.jpg"], bare_tagged).base == "Film"
  expect split("Week 2.txt", ["Week copy", "Week 1.part1.rar"], tagged).base == "Week 2"
  in_use: List<Text> = each(["Film.part1.rar"], ["Film-poster.jpg", "Film copy.de.srt"])
  expect split("Film.en.srt", in_use, tagged).base == "Film"
}

test "a tag after a dotted stem isn't taken for the end of an extension" {
  expect name_copies(["example.com.html", "example.com_files"], ["example-poster.jpg"], tagged)
    == ["example.com copy.html", "example.com copy_files"]
  expect name_copy("example.com 2_files", ["example.com.html"], bare_tagged)
    == "example.com 3_files"
}

test "a tag after a part of the extension stays with it" {
  expect name_copies(["video.mp4", "video.mp4.part1"], [], tagged)
    == ["video copy.mp4", "video copy.mp4.part1"]
  expect name_copy("video copy.mp4.part1", [], tagged) == "video copy 2.mp4.part1"
  expect name_copies(["Star.Wars.mkv", "Star.Wars@2x.png"], ["Star.txt"], tagged)
    == ["Star copy.Wars.mkv", "Star copy.Wars@2x.png"]
  expect name_copies(["my.project (1)", "my.project (1).html", "my.project (1)_files"], [], tagged)
    == ["my copy.project", "my copy.project.html", "my copy.project_files"]
}

test "a marker is found before a dotted word and a tag" {
  expect name_copy("icon copy.dark@2x.png", icons, tagged) == "icon copy 2.dark@2x.png"
  bracketed = written_in(in_brackets.pattern, tagged)
  expect name_copy("icon (1).dark@2x.png", icons, bracketed) == "icon (2).dark@2x.png"
  expect name_copy("icon 2.dark@2x.png", icons, bare_tagged) == "icon 3.dark@2x.png"
}

test "a number that doesn't count copies isn't found before dotted words and a tag" {
  stem = each("icon 13", "icon copy 2024") + ".dark@2x"
  expect split("{stem}.png", icons, each(tagged, bare_tagged)).base == stem
}

test "a marker after a tag is read as if it stood before it" {
  in_use: List<Text> = ["Film.mkv", "Film-poster.jpg"]
  expect name_copies(["Film copy.mkv", "Film-poster copy.jpg"], in_use, tagged)
    == ["Film copy 2.mkv", "Film copy 2-poster.jpg"]
  bracketed = written_in(in_brackets.pattern, tagged)
  expect name_copies(["page (1).html", "page_files (1)"], ["page.html"], bracketed)
    == ["page (2).html", "page (2)_files"]
  expect name_copy("archive.7z.001 copy", [], tagged) == "archive copy 2.7z.001"
  expect name_copy("video copy.mp4.part1 (1)", [], tagged) == "video copy.mp4.part1"
}

test "the parts of a name with a marker after its tag spell it" {
  parts = split("Film-poster copy.jpg", ["Film.mkv"], tagged)
  expect parts.base == "Film" and parts.tags == "-poster" and parts.extension == ".jpg"
  expect parts.is_copy() and parts.name() == "Film-poster copy.jpg"
}

test "markers may stand in every gap at once" {
  gaps = List.filled_by(5, _ => each("", " (2)"))
  name = "Film{gaps[0]}-trailer{gaps[1]}@2x{gaps[2]}.part1{gaps[3]}.en.srt{gaps[4]}"
  parts = split(name, ["Film.mkv"], tagged)
  expect parts.name() == name and parts.stem() == "Film" + gaps.join("")
  expect name_copy(name, ["Film.mkv"], tagged) == "Film copy-trailer@2x.part1.en.srt"
}

test "a marker after a tag doesn't make it come off" {
  expect name_copy("wanted-poster copy.jpg", ["wanted-poster.jpg"], tagged)
    == "wanted-poster copy 2.jpg"
}

test "a doubtful number after a tag stays in the base, unless a real run leads to it" {
  in_use: List<Text> = ["Film.mkv", "Film-poster.jpg", "Film (2015).mkv"]
  stem = "Film-poster" + each(" 13", " (2015)", " copy 2024")
  expect name_copy(stem + each("", " copy") + ".jpg", in_use, tagged).starts_with(stem + " copy")
  run = List.filled_by(1000, at => "Film-poster ({at + 1}).jpg")
  expect name_copy(run[999], run + ["Film.mkv"], tagged) == "Film copy-poster.jpg"
}

test "a number before a tag is set aside if it counts copies, and not otherwise" {
  expect name_copy("Film 2-poster.jpg", ["Film.mkv"], tagged) == "Film copy-poster.jpg"
  expect tags_of(
    each("Film 13", "Film (2015)", "Film copy 2024") + "-poster.jpg",
    ["Film.mkv"],
    Rules { ..tagged, pattern: languages.pattern(:german) },
  ) == ""
  counted = Rules { ..tagged, pattern: Pattern.numbered("<n>-<base>") }
  expect name_copy("2-page_files", ["page.html"], counted) == "3-page_files"
}

test "late markers part no tagged companions" {
  expect name_copies(["Film-poster.jpg (1)", "Film-poster.jpg (1).xmp"], ["Film.mkv"], tagged)
    == ["Film copy-poster.jpg", "Film copy-poster.jpg.xmp"]
  expect name_copies(["a.b copy.mkv", "a.b-poster copy.jpg"], ["a.txt"], tagged)
    == ["a.b copy 2.mkv", "a.b copy 2-poster.jpg"]
  expect name_copies(["video.mp4 (1)", "video.mp4.part1 (1)"], [], tagged)
    == ["video copy.mp4", "video copy.mp4.part1"]
}

test "a marker after a tag doesn't change which stem the tag looks for" {
  stem = each("Plan -", "Copy of")
  expect tags_of(stem + "@2x" + each(".png", " copy.png", ".png (1)"), [stem + ".png"]) == "@2x"
  expect tags_of("Plan -@2x copy.png", ["Plan.png"]) == ""
  around = Rules { ..tagged, pattern: Pattern.numbered("[<base>] (<n>)") }
  expect name_copy("[Film-poster] (2).jpg", ["Film.mkv"], around) == "[Film] (3)-poster.jpg"
}
