import copynames { CannotName, Rules, name_copies, name_copy }

import ./helpers { bare, english, within }

test "a copy gets the lowest number that's free" {
  expect name_copy("Plan.txt", [], english) == "Plan copy.txt"
  expect name_copy("Plan.txt", ["Plan copy.txt", "Plan copy 3.txt"], english) == "Plan copy 2.txt"
}

test "the comparison decides what's in use" {
  expect name_copy("Plan", ["PLAN COPY"], english) == "Plan copy 2"
  expect name_copy("Plan", ["PLAN COPY"], Rules { ..english, comparison: :exact }) == "Plan copy"
}

test "companions get a number that's free for all of them" {
  expect name_copies(["IMG.jpg", "Notes", "img.xmp"], ["IMG copy.xmp"], english)
    == ["IMG copy 2.jpg", "Notes copy", "IMG copy 2.xmp"]
}

test "a companion with a longer extension still matches" {
  expect name_copies(["IMG.CR2.xmp", "IMG.CR2"], [], english)
    == ["IMG copy.CR2.xmp", "IMG copy.CR2"]
  expect name_copies(["Film.mkv", "Film.en.srt"], [], bare) == ["Film 2.mkv", "Film 2.en.srt"]
  expect name_copy("Film 2.en.srt", ["Film.mkv"], bare) == "Film 3.en.srt"
}

test "a companion follows the shortest of the stems that it could belong to" {
  expect name_copies(["Film.mkv", "Film.en.srt", "Film.en.forced.srt"], [], english)
    == ["Film copy.mkv", "Film copy.en.srt", "Film copy.en.forced.srt"]
}

test "a copy doesn't become the companion of a file that it wasn't copied with" {
  expect name_copy("IMG.jpg", ["IMG copy.xmp"], english) == "IMG copy 2.jpg"
  expect name_copies(["a.jpg", "a (1).xmp"], [], english) == ["a copy.jpg", "a copy 2.xmp"]
}

test "a source that's listed again gets another copy" {
  expect name_copies(["a.jpg", "a.jpg", "a.xmp", "a.xmp"], [], english)
    == ["a copy.jpg", "a copy 2.jpg", "a copy.xmp", "a copy 2.xmp"]
}

test "an empty batch has no names, and an empty name has no copy" {
  expect name_copies([], ["a"], english).is_empty()
  expect name_copies(["a", ""], [], english) fails CannotName { reason: :empty_name, .. }
}

test "a limit that leaves no room is reported" {
  expect name_copy("a.txt", [], within(:bytes(10))) == "a copy.txt"
  expect name_copy("a.txt", [], within(:bytes(9))) fails CannotName {
    source: "a.txt",
    reason: :no_room,
  }
}

fn first_six(name: Str) -> Text { name.first_chars(6) }

test "a comparison that can't see the marker or the extension is reported" {
  blind = Rules { ..english, comparison: :by_key(first_six) }
  expect name_copy("Budget", [], blind) fails CannotName { reason: :names_look_alike, .. }
  expect name_copies(["a.jpg", "a.xmp"], [], blind) fails CannotName {
    source: "a.xmp",
    reason: :names_look_alike,
  }
}

test "companions with many dotted words still match" {
  film: List<Text> = ["Star.Wars.A.New.Hope.mkv", "Star.Wars.A.New.Hope.en.srt"]
  expect name_copies(film, ["Star.Wars.mkv"], english)
    == ["Star.Wars copy.A.New.Hope.mkv", "Star.Wars copy.A.New.Hope.en.srt"]
  expect name_copies(["Film (1).Final.Cut.HD.mkv", "Film (1).Final.Cut.HD.en.srt"], [], english)
    == ["Film copy.Final.Cut.HD.mkv", "Film copy.Final.Cut.HD.en.srt"]
}
