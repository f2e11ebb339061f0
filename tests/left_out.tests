// A caller can learn which companions a selection leaves behind.

import copynames { Rules, companions_left_out, name_copies }

import ./helpers { english, tagged }

const folder: List<Text> = [
  "Film.mkv",
  "Film 2.mkv",
  "Film-poster.jpg",
  "Film copy-poster.jpg",
  "FILM.en.srt",
  "Filmography.txt",
]

test "the names with a selected name's stem are left out, in their order" {
  expect companions_left_out(["Film.mkv"], folder, tagged) == ["Film-poster.jpg", "FILM.en.srt"]
  expect companions_left_out(["Film-poster.jpg"], folder, tagged) == ["Film.mkv", "FILM.en.srt"]
  expect companions_left_out(each(["Film copy-poster.jpg"], []), folder, tagged).is_empty()
}

test "what's left out goes by the comparison, and is found without tags too" {
  expect companions_left_out(["Film.mkv"], folder, english) == ["FILM.en.srt"]
  expect companions_left_out(["Film.mkv"], folder, Rules { ..tagged, comparison: :exact })
    == ["Film-poster.jpg"]
}

test "a selected name needn't be listed as in use, and may be empty" {
  expect companions_left_out(["", "Film.mkv"], ["Film-poster.jpg", ""], tagged)
    == ["Film-poster.jpg"]
}

test "of equal names just the selected one counts, or else the first" {
  in_use: List<Text> = ["A.JPG", "a.XMP", "a.jpg", "a.xmp", "a.XMP"]
  expect companions_left_out(["a.jpg", "a.jpg"], in_use, tagged) == ["a.XMP"]
}

test "of names that differ only in where their marker stands, the selected or the first counts" {
  in_use: List<Text> = ["Film copy.mkv", "Film-poster copy.jpg", "Film copy-poster.jpg"]
  expect companions_left_out(["Film copy.mkv"], in_use, tagged) == ["Film-poster copy.jpg"]
  expect companions_left_out(["Film-poster.jpg copy"], in_use, tagged) == ["Film copy.mkv"]
  expect companions_left_out(["IMG.jpg (1)"], ["IMG (1).jpg", "IMG.jpg (1).xmp"], tagged)
    == ["IMG.jpg (1).xmp"]
}

test "a name whose copy wouldn't match isn't left out" {
  names: List<Text> = ["Копия (1).txt", "Копия.pdf (1)"]
  expect name_copies(names, [], tagged) == ["(1) copy.txt", "Копия copy.pdf"]
  expect companions_left_out(names[..1], names, tagged).is_empty()
}

test "any names at all can be asked about" (selection: List<Text>, in_use: List<Text>) {
  more = companions_left_out(selection, in_use, tagged)
  expect companions_left_out(selection + more, in_use, tagged).is_empty()
}
