// Dotted words join the extension if they follow a marker or the stem of another name.

import copynames { Rules, name_copy, split, split_all }

import ../patterns { Pattern }
import ./helpers { base_of, english, written_in }

test "dotted words join the extension after another name's stem, or after a marker" {
  expect split("Film.en.forced.srt", ["film.mkv"], english).extension == ".en.forced.srt"
  expect split("Film copy.pt-BR.srt", [], english).extension == ".pt-BR.srt"
  expect split("Film.en.srt", [], english).extension == ".srt"
  expect split("Budget 2024.final.xlsx", [], english).extension == ".xlsx"
  expect split("The.Long.Name.Of.It.mkv", ["The.txt"], english).extension == ".mkv"
  expect split("Plan copy .env.txt", [], english).extension == ".txt"
  expect split("Copy of .env.old.txt", ["Copy of "], english).extension == ".txt"
}

test "up to three dotted words join the extension after a stem, and any number after a marker" {
  expect base_of("Code.tar.gz.sha256.asc", ["Code.txt"]) == "Code"
  expect base_of("Film - Kopie.en.srt", []) == "Film"
  expect base_of("Film - Kopie.Final.Cut.HD.en.srt", []) == "Film"
}

test "no dotted word joins the extension if it's a marker, or if there are no extensions" {
  dotted = Rules { ..english, pattern: Pattern("<base>.bak", "<base>.bak<n>") }
  expect split("Film.bak.bak2.en.srt", [], dotted).extension == ".en.srt"
  expect split("Film.en", ["Film"], Rules { ..english, has_extensions: false }).base == "Film.en"
}

test "a marker in front doesn't hide the stem that a longer extension follows" {
  expect split("Copy (2) of Film.en.srt", ["Film.mkv"], english).base == "Film"
}

test "a number in front doesn't hide the stem that a companion's dotted words follow" {
  photos: List<Text> = ["IMG.jpg", "IMG.jpg.xmp"]
  expect name_copy("2-IMG.jpg.xmp", photos, written_in(Pattern.numbered("<n>-<base>")))
    == "3-IMG.jpg.xmp"
  expect name_copy("13-IMG.jpg.xmp", photos, written_in(Pattern.numbered("<n>-<base>")))
    == "2-13-IMG.jpg.xmp"
  expect name_copy(
    "2. Film.en.srt",
    ["Film.mkv", "Film.en.srt"],
    written_in(Pattern.numbered("<n>. <base>")),
  ) == "3. Film.en.srt"
}

test "behind a number in front, all the dotted words that follow a sibling's stem come off" {
  expect name_copy(
    "2-Film.en.forced.srt",
    ["Film.mkv", "Film.en.srt"],
    written_in(Pattern.numbered("<n>-<base>")),
  ) == "3-Film.en.forced.srt"
}

test "a number in front comes off a companion just where it comes off its file" {
  under = written_in(Pattern.numbered(each("<n>-<base>", "<n>.<base>", "(<n>) <base>")))
  stem = each("IMG", "2024-IMG", "(1850) IMG", "Star.Wars")
  fronts = [2, 3, 5, 13, 1000].map(number => under.pattern.marker(number).before)
  piles = fronts + [fronts[0] + fronts[0], fronts[0] + fronts[3]]
  for subset in 0..128 {
    present = List.filled_by(piles.size, at => at).filter(at => ((subset >> at) & 1) == 1)
    files = split_all(present.map(at => "{piles[at]}{stem}.jpg") + ["{stem}.jpg"], under)
    sidecars = split_all(present.map(at => "{piles[at]}{stem}.jpg.xmp") + ["{stem}.jpg"], under)
    for at, file in files[..present.size] {
      words = if file.base == stem { "" } else { ".jpg" }
      expect sidecars[at].base == file.base + words
    }
  }
}

test "a number in front comes off a companion in a run past 999" {
  under = written_in(Pattern.numbered("(<n>) <base>"))
  run = List.filled_by(1000, at => "({at + 2}) Film.en.srt")
  expect name_copy(run[999], run + ["Film.mkv"], under) == "(1002) Film.en.srt"
}
