// Some programs put their markers after a name's extension.

import copynames { Rules, name_copies, name_copy, plan_copies, split }

import ../languages
import ./helpers { english, in_brackets, in_front }

test "a marker after an extension gives way to one in the usual place" {
  expect name_copy("Plan copy.txt - Copy", [], in_front) == "Copy of Plan.txt"
  expect name_copy("Report.pdf (1)", [], english) == "Report copy.pdf"
  expect name_copy("Report.pdf (1)", [], Rules { ..english, has_extensions: false })
    == "Report.pdf copy"
}

test "the parts of a name with a marker after its extension spell it as it is" {
  parts = split("Report.pdf (1)", [], english)
  expect parts.base == "Report" and parts.extension == ".pdf"
  expect parts.name() == "Report.pdf (1)" and parts.is_copy()
}

test "a doubtful number after an extension stays in the base" {
  in_use: List<Text> =
    ["Report.pdf"] + [each("Report.pdf copy", "Report 2.pdf", "Report.pdf (3).xmp")]
  name = "Report.pdf" + each(" 2", " (1) 2", " (2024)", " copy 2024")
  pattern = each(english.pattern, languages.bare_number)
  first = name_copy(name, in_use, Rules { ..english, pattern })
  expect first == name + pattern.marker(pattern.first_number).after
  expect name_copy(first, in_use + [name], Rules { ..english, pattern })
    == name + pattern.marker(pattern.first_number + 1).after
}

test "a name with a dot and a doubtful number still matches its companions" {
  expect name_copies(["john.smith 2", "john.smith 2.zip"], ["john.smith.zip"], english)
    == ["john.smith copy", "john.smith copy.zip"]
  expect name_copies(
    ["Mr.Robot (2015)", "Mr.Robot (2015).en.srt"],
    ["Mr.Robot (2015) copy"],
    english,
  ) == ["Mr.Robot (2015) copy 2", "Mr.Robot (2015) copy 2.en.srt"]
  expect name_copy("Mr.Robot (2015).mkv", ["Mr.Robot (2015) copy"], english)
    == "Mr.Robot (2015) copy 2.mkv"
}

test "a real run after an extension goes on past 999" {
  run = List.filled_by(2100, at => "Scan.png ({at + 1})")
  expect name_copy("Scan.png (2100)", run, in_brackets) == "Scan (2101).png"
}

test "markers are the same evidence on either side of the extension" {
  under = Rules {
    ..english,
    pattern: each(english.pattern, in_front.pattern, languages.bare_number),
  }

  stem = each("Photo", "Photo 1", "Photo -", "Copy of Photo", "Photo copy")
  marker = each(" copy", " (2)", " - Copy (3) copy ", "のコピー")
  sources: List<Text> = ["Photo 3.png", "Photo 7.png", "Photo.en.srt"]
  late = plan_copies(sources + ["{stem}.tar.gz{marker}"], [], under)
  usual = plan_copies(sources + ["{stem}{marker}.tar.gz"], [], under)
  expect late.map(duplicate => duplicate.target) == usual.map(duplicate => duplicate.target)
}

test "a base is never found behind the extension" {
  expect name_copy("Копия.txt (1)", [], english) == "Копия copy.txt"
  expect split("Copy of.txt copy", [], in_front).base == "Copy of"
}

test "a name that adds an extension to one with a late marker is its companion" {
  expect name_copies(["IMG.jpg (1)", "IMG.jpg (1).xmp"], [], english)
    == ["IMG copy.jpg", "IMG copy.jpg.xmp"]
  expect name_copies(["my.project (1)", "my.project (1).zip"], [], english)
    == ["my copy.project", "my copy.project.zip"]
  expect name_copy("Mr.Robot (2015)", [], english) == "Mr.Robot (2015) copy"
}

test "a name with a late marker matches its companions, whatever their extensions and order" {
  under = Rules {
    ..english,
    pattern: each(english.pattern, in_front.pattern, languages.bare_number),
  }

  name = each("IMG.jpg", "Copy of a (3).tar.gz", "Копия.txt") + each(" (1)", " - Copy (2) copy")
  added = each(".xmp", ".en.srt", ".tar.gz")
  first = name_copy(name, [], under)
  expect name_copies([name + added, name], [], under) == [first + added, first]
}

test "a split reports the marker inside a companion's extension" {
  parts = split("IMG.jpg (1).xmp", ["img.JPG (1)"], english)
  expect parts.base == "IMG" and parts.extension == ".jpg.xmp" and parts.stem() == "IMG (1)"
  expect parts.name() == "IMG.jpg (1).xmp" and parts.is_copy()
}

test "a marker between two extensions follows the base, unless a name ends with it" {
  expect name_copy("my.project (1).zip", each([], ["my.project (2)"]), english)
    == "my.project copy.zip"
}

test "a name with a late marker and its companion go on past 999 in a real run" {
  run = List.filled_by(1000, at => "Scan.png ({at + 1})")
  expect name_copies(["Scan.png (1000)", "Scan.png (1000).xmp"], run, in_brackets)
    == ["Scan (1001).png", "Scan (1001).png.xmp"]
}
