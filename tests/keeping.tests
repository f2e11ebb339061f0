// A source that's pasted into another place can keep a name that's free there.

import copynames {
  CannotName, Rules, companions_left_out, name_copies, name_copy, plan_copies, split,
}

import ../languages
import ../patterns { Pattern }
import ../tags
import ./helpers { english, within }

const pasting = Rules { ..english, keeps_free_names: true }
const pasting_tagged = Rules { ..pasting, tags: tags.common }

test "a name is kept only with the setting on, and if it's free under the comparison" {
  expect name_copy("Plan.txt", ["Notes.txt"], pasting) == "Plan.txt"
  expect name_copy("Plan.txt", ["Notes.txt"], english) == "Plan copy.txt"
  expect name_copy("Plan.txt", ["PLAN.TXT"], pasting) == "Plan copy.txt"
  expect name_copy("Plan.txt", ["PLAN.TXT"], Rules { ..pasting, comparison: :exact }) == "Plan.txt"
}

test "only the sources whose names are in use get markers" {
  expect name_copies(["Budget 2024.xlsx", "Budget 2025.xlsx"], ["Budget 2024.xlsx"], pasting)
    == ["Budget 2024 copy.xlsx", "Budget 2025.xlsx"]
}

test "a kept name has its old markers, and its source's parts" {
  sources: List<Text> = ["Kopie von Plan - Copie (2).txt", "Report.pdf (1)"]
  expect name_copies(sources, [], pasting) == sources
  plan = plan_copies(sources, [], pasting)
  expect plan.all(duplicate => duplicate.target == duplicate.source)
  expect plan.map(duplicate => duplicate.target.base) == ["Plan", "Report"]
}

test "a kept name is spelled as it was, whatever the others with its base look like" {
  sources: List<Text> = ["CAFÉ.txt", "cafe\u{301}.md", "Café (1).pdf", "Café.pdf (1)"]
  expect name_copies(sources, [], pasting) == sources
}

test "of sources with equal names, only the first keeps it" {
  expect name_copies(["Plan.txt", "Plan.txt", "Plan.txt"], [], pasting)
    == ["Plan.txt", "Plan copy.txt", "Plan copy 2.txt"]
  expect name_copies(["plan.txt", "PLAN.TXT"], [], pasting) == ["plan.txt", "PLAN copy.TXT"]
}

test "a kept name isn't handed to a source that's listed earlier" {
  expect name_copies(["Plan.txt", "Plan copy.txt"], ["Plan.txt"], pasting)
    == ["Plan copy 2.txt", "Plan copy.txt"]
}

test "a set whose names are in use gets a marker, and one whose names are free doesn't" {
  sources: List<Text> = ["page.html", "Film.mkv", "page_files", "Film-poster.jpg"]
  expect name_copies(sources, ["page.html", "page_files"], pasting_tagged)
    == ["page copy.html", "Film.mkv", "page copy_files", "Film-poster.jpg"]
}

test "a kept name needs no room for a marker, but any refusal fails the batch" {
  expect name_copy("Plan.txt", [], within(:bytes(each(8, 9)), pasting)) == "Plan.txt"
  expect name_copies(
    ["Plan.txt", "Memo.txt"],
    ["Plan.txt"],
    within(:bytes(9), pasting),
  ) fails CannotName { source: "Plan.txt", reason: :no_room }

  expect name_copies(["Plan.txt", ""], [], pasting) fails CannotName { reason: :empty_name, .. }
}

test "a name that's longer than the limit isn't kept" {
  expect name_copy("Quarterly.txt", [], within(:bytes(12), pasting)) == "Qua copy.txt"
  expect name_copy("Plan.txt", [], within(:bytes(7), pasting)) fails CannotName {
    reason: :no_room,
    ..,
  }

  // The first has its accent stored apart, which takes a byte more.
  expect name_copies(
    ["Kopie (2) von Cafe\u{301}", "Kopie (2) von Café"],
    [],
    within(:bytes(19), pasting),
  ) == ["Cafe\u{301} copy", "Cafe\u{301} copy 2"]
}

test "a name that would join a stranger isn't kept" {
  expect name_copy("Film.srt", ["FILM.mkv"], pasting) == "Film copy.srt"
  expect name_copy("Film.en.srt", ["Film.mkv"], pasting) == "Film copy.en.srt"
  expect name_copy("Film-poster.jpg", ["Film.mkv"], pasting_tagged) == "Film copy-poster.jpg"
  expect name_copy("Film.mkv", [each("Film.en.srt", "Film-poster.jpg")], pasting_tagged)
    == "Film copy.mkv"
  expect name_copy("IMG.jpg (1)", ["IMG (1).xmp"], pasting) == "IMG copy.jpg"
}

test "a name isn't kept if it would join a stranger that has a bare number after its tag" {
  in_use: List<Text> = ["page.html", "page_files", "page_files 2"]
  sources: List<Text> = ["page 2.html", "page 3.html"]
  expect name_copies(sources, in_use, pasting_tagged) == ["page copy.html", "page 3.html"]
  expect name_copies(sources, in_use, pasting) == sources
}

test "a set keeps its names if it's pasted in one batch, and not if it's pasted one by one" {
  site: List<Text> = ["index.html", "index.css", "index.js"]
  expect name_copies(site, [], pasting) == site
  expect name_copy("index.css", ["index.html"], pasting) == "index copy.css"
  expect name_copy("index.js", ["index.html", "index copy.css"], pasting) == "index copy 2.js"
}

test "a name that only looks like a stranger's is kept" {
  expect name_copy("Film.srt", ["Film copy.mkv", "Film 2.mkv"], pasting) == "Film.srt"
  expect name_copy("Film-poster.jpg", ["Film.mkv"], pasting) == "Film-poster.jpg"
  expect name_copy("Film.de.srt", ["Film.en.srt"], pasting) == "Film.de.srt"
  expect name_copy("Film.srt", ["Film.mkv"], Rules { ..pasting, has_extensions: false })
    == "Film.srt"
}

test "companions all keep their names, or none does" {
  expect name_copies(["page.html", "page_files"], [each("page.html", "page_files")], pasting_tagged)
    == ["page copy.html", "page copy_files"]
  expect name_copies(["Holiday.mkv", "Holiday.en.forced.srt"], [], within(:bytes(20), pasting))
    == ["H copy.mkv", "H copy.en.forced.srt"]
}

test "a set that's listed twice is kept once and marked once" {
  expect name_copies(["IMG.jpg", "IMG.jpg", "IMG.xmp", "IMG.xmp"], [], pasting)
    == ["IMG.jpg", "IMG copy.jpg", "IMG.xmp", "IMG copy.xmp"]
}

test "a companion that was left out matches the selection once it's added" {
  in_use: List<Text> = ["Film.srt"]
  sources = ["Film.mkv"] + companions_left_out(["Film.mkv"], in_use, pasting)
  expect name_copies(sources, in_use, pasting) == ["Film copy.mkv", "Film copy.srt"]
}

test "a name isn't kept where another copy with its base is cut" {
  sources: List<Text> = ["Report (1).txt", "Memo.txt", "Report.txt"]
  expect name_copies(sources, ["Report.txt"], within(:bytes(15), pasting))
    == ["Report (1).txt", "Memo.txt", "Report copy.txt"]
  expect name_copies(sources, ["Report.txt"], within(:bytes(14), pasting))
    == ["Rep copy.txt", "Memo.txt", "Rep copy 2.txt"]
  expect name_copies(["Report.txt", "Report.txt"], [], within(:bytes(14), pasting))
    == ["Rep copy.txt", "Rep copy 2.txt"]
  expect name_copies(
    ["Report.txt", "Report.txt"],
    [],
    within(:bytes(11), pasting),
  ) fails CannotName { reason: :no_room, .. }
}

test "the numbers of a cut base can get another base cut in turn" {
  sources: List<Text> = ["Reports.c", "Reports.c", "Repo.c", "Repo.c", "Memo.c"]
  expect name_copies(sources, [], within(:bytes(13), pasting))
    == ["Repo copy.c", "Repo copy 2.c", "Repo.c", "Repo copy 3.c", "Memo.c"]
  expect name_copies(
    sources[..2] + ["Repo.cc", "Repo.cc", "Memo.c"],
    [],
    within(:bytes(13), pasting),
  ) == ["Repo copy.c", "Repo copy 2.c", "Rep copy 2.cc", "Rep copy 3.cc", "Memo.c"]
}

test "a name that's given up for a cut stays so, even if the base then fits" {
  long_first = Rules {
    ..within(:bytes(22), pasting),
    pattern: Pattern("<base> (another copy)", "<base> #<n>"),
  }

  in_use: List<Text> = ["Plan (1).text", "Plan (another copy).c"]
  expect name_copies(["Plan (1).text"], in_use, long_first) == ["Pl (another copy).text"]
  expect name_copies(["Plan.c", "Plan (1).text"], in_use, long_first)
    == ["Plan #2.c", "Plan #3.text"]
}

test "all the names whose bases are cut are given up at once" {
  portuguese = Rules {
    ..pasting,
    pattern: languages.pattern(:portuguese, :phrase),
    limit: :graphemes(15),
  }

  expect name_copies(["Café", "Café.c 2", "Café.c 2", "Café"], [], portuguese)
    == ["Cópia de Ca", "Cópia (3) de Ca", "Cópia (4) de Ca", "Cópia (2) de Ca"]
}

test "a name isn't kept where a new name in its batch would make it join a stranger" {
  in_use: List<Text> = ["Film.en.srt", "Filmograp.mkv"]
  sources: List<Text> = ["Film.de.srt", "Filmograp.mkv"]
  expect name_copies(sources, in_use, within(:bytes(14), pasting))
    == ["Film.de.srt", "Filmo copy.mkv"]
  expect name_copies(sources, in_use, within(:bytes(13), pasting))
    == ["Film copy.srt", "Fi copy 2.mkv"]

  stem = "Budget 2024 .env Copy of"
  short = within(:bytes(33), pasting_tagged)
  expect name_copies(["{stem}.en.srt", "{stem}_files"], ["{stem}.en.srt"], short)
    == ["{stem} copy.srt", "{stem}_fil copy"]

  // Here the new marker makes the "(2)" look like one, and so the tag comes off.
  portuguese = Rules { ..pasting_tagged, pattern: languages.pattern(:portuguese, :phrase) }
  expect name_copies(["(2).c.xmp", "(2)_files"], ["(2)_files"], portuguese)
    == ["Cópia de (2).c.xmp", "Cópia de (2)_files"]
}

test "splitting and finding what's left out don't depend on the setting" {
  either = each(english, pasting)
  expect split("Photo 3.jpg", ["Photo.jpg", "Photo 2.jpg"], either).base == "Photo"
  expect companions_left_out(["Film.mkv"], ["Film.en.srt"], either) == ["Film.en.srt"]
}
