import copynames { Parts, Rules, split }

import ../patterns { Marker, Pattern }
import ./helpers { bare, base_of, english }

test "a name is split into its base, its marker and its extension" {
  parts = split("Copy of Budget 2024 - Kopie (2).tar.gz", [], english)
  marker = Marker { before: "Copy of ", after: " - Kopie (2)" }
  expect parts == Parts { base: "Budget 2024", marker, extension: ".tar.gz" }
  expect parts.is_copy() and not split("Budget 2024.xlsx", [], english).is_copy()
  expect split(each("Copy of Plan", "Plan copy"), [], english).is_copy()
}

test "dotted words join the extension after another name's stem, or after a marker" {
  expect split("Film.en.forced.srt", ["film.mkv"], english).extension == ".en.forced.srt"
  expect split("Film copy.pt-BR.srt", [], english).extension == ".pt-BR.srt"
  expect split("Film.en.srt", [], english).extension == ".srt"
  expect split("Budget 2024.final.xlsx", [], english).extension == ".xlsx"
  expect split("The.Long.Name.Of.It.mkv", ["The.txt"], english).extension == ".mkv"
  expect split("Plan copy .env.txt", [], english).extension == ".txt"
  expect split("Copy of .env.old.txt", ["Copy of "], english).extension == ".txt"
}

test "up to three dotted words join the extension after a stem, and any number after a marker" {
  expect base_of("Code.tar.gz.sha256.asc", ["Code.txt"]) == "Code"
  expect base_of("Film - Kopie.en.srt", []) == "Film"
  expect base_of("Film - Kopie.Final.Cut.HD.en.srt", []) == "Film"
}

test "no dotted word joins the extension if it's a marker, or if there are no extensions" {
  dotted = Rules { ..english, pattern: Pattern("<base>.bak", "<base>.bak<n>") }
  expect split("Film.bak.bak2.en.srt", [], dotted).extension == ".en.srt"
  expect split("Film.en", ["Film"], Rules { ..english, has_extensions: false }).base == "Film.en"
}

test "a marker in front doesn't hide the stem that a longer extension follows" {
  expect split("Copy (2) of Film.en.srt", ["Film.mkv"], english).base == "Film"
}

test "the siblings can settle which of two overlapping markers is meant" {
  expect split("Copy of 2", ["Copy of"], bare).base == "Copy of"
  expect split("Copy of 2", [], bare).base == "2"
}

test "the parts always spell the name" (name: Text, in_use: List<Text>) {
  expect split(name, in_use, english).name() == name
}
