import copynames { Parts, Rules, split, split_all }

import ../patterns { Marker, Pattern }
import ./helpers { bare, english }

fn base_of(name: Str, in_use: [Text]) -> Text { split(name, in_use, english).base }

test "a name is split into its base, its marker and its extension" {
  parts = split("Copy of Budget 2024 - Kopie (2).tar.gz", [], english)
  marker = Marker { before: "Copy of ", after: " - Kopie (2)" }
  expect parts == Parts { base: "Budget 2024", marker, extension: ".tar.gz" }
  expect parts.is_copy() and not split("Budget 2024.xlsx", [], english).is_copy()
  expect split(each("Copy of Plan", "Plan copy"), [], english).is_copy()
}

test "a bare number counts copies when its original is beside it" {
  expect base_of("Photo 2.jpg", ["PHOTO.png"]) == "Photo"
  expect base_of("Photo 1", ["Photo"]) == "Photo"
  expect base_of("Photo 2", ["Photo copy"]) == "Photo"
  expect base_of("Photo 2", []) == "Photo 2"
}

test "a series with no original keeps its numbers" {
  chapters: List<Text> = ["Chapter 1", "Chapter 2", "Chapter 3"]
  expect split_all(chapters, english).map(parts => parts.base) == chapters
}

test "a number that's far beyond the others belongs to the name" {
  expect base_of("Apollo 13", ["Apollo", "Apollo 11", "Apollo 12"]) == "Apollo 13"
  expect base_of("Budget 2024", ["Budget", "Budget 2", "Budget 2023"]) == "Budget 2024"
  expect base_of("Budget (2024)", ["Budget"]) == "Budget (2024)"
}

test "more than half of the numbers up to a count have to be there" {
  expect base_of("Photo 3", ["Photo"]) == "Photo"
  expect base_of("Photo 4", ["Photo"]) == "Photo 4"
  expect base_of("Photo 5", ["Photo 2", "Photo"]) == "Photo"
  expect base_of("Photo 6", ["Photo 2.jpg", "Photo 2.xmp", "Photo 7", "Photo"]) == "Photo 6"
}

test "every set of numbers up to 9 is judged by the rule in the README" {
  for subset in 0..512 {
    // The original stands for 1.
    present = List.filled_by(9, at => at + 1).filter(n => ((subset >> (n - 1)) & 1) == 1)
    names: List<Text> = present.map(n => if n == 1 { "Photo" } else { "Photo {n}" })
    for at, parts in split_all(names, english) {
      number = present[at]
      is_count = number > 1 and present.has(1) and 2 * present.count(n => n <= number) > number
      expect parts.base == if is_count { "Photo" } else { names[at] }
    }
  }
}

test "a long run in brackets is counted past 999" {
  run = List.filled_by(1200, at => "Scan ({at + 1}).png")
  expect split_all(run, english).all(parts => parts.base == "Scan")
}

test "a count is found under a label, and a name's own number under a count" {
  expect base_of("Photo 2 copy", ["Photo"]) == "Photo"
  expect base_of("Budget 2024 2", ["Budget", "Budget 2024"]) == "Budget 2024"
}

test "dotted words join the extension after another name's stem, or after a marker" {
  expect split("Film.en.forced.srt", ["film.mkv"], english).extension == ".en.forced.srt"
  expect split("Film copy.pt-BR.srt", [], english).extension == ".pt-BR.srt"
  expect split("Film.en.srt", [], english).extension == ".srt"
  expect split("Budget 2024.final.xlsx", [], english).extension == ".xlsx"
  expect split("The.Long.Name.Of.It.mkv", ["The.txt"], english).extension == ".mkv"
  expect split("Plan copy .env.txt", [], english).extension == ".txt"
  expect split("Copy of .env.old.txt", ["Copy of "], english).extension == ".txt"
}

test "up to three dotted words join the extension after a stem, and any number after a marker" {
  expect base_of("Code.tar.gz.sha256.asc", ["Code.txt"]) == "Code"
  expect base_of("Film - Kopie.en.srt", []) == "Film"
  expect base_of("Film - Kopie.Final.Cut.HD.en.srt", []) == "Film"
}

test "no dotted word joins the extension if it's a marker, or if there are no extensions" {
  dotted = Rules { ..english, pattern: Pattern("<base>.bak", "<base>.bak<n>") }
  expect split("Film.bak.bak2.en.srt", [], dotted).extension == ".en.srt"
  expect split("Film.en", ["Film"], Rules { ..english, has_extensions: false }).base == "Film.en"
}

test "a marker in front doesn't hide the stem that a longer extension follows" {
  expect split("Copy (2) of Film.en.srt", ["Film.mkv"], english).base == "Film"
}

test "the siblings can settle which of two overlapping markers is meant" {
  expect split("Copy of 2", ["Copy of"], bare).base == "Copy of"
  expect split("Copy of 2", [], bare).base == "2"
}

test "the parts always spell the name" (name: Text, in_use: List<Text>) {
  expect split(name, in_use, english).name() == name
}
