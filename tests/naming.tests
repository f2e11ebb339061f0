// Which number a copy gets, and when it's refused.

import copynames { CannotName, Rules, name_copies, name_copy }

import ./helpers { english, within }

test "a copy gets the lowest number that's free" {
  expect name_copy("Plan.txt", [], english) == "Plan copy.txt"
  expect name_copy("Plan.txt", ["Plan copy.txt", "Plan copy 3.txt"], english) == "Plan copy 2.txt"
}

test "the comparison decides what's in use" {
  expect name_copy("Plan", ["PLAN COPY"], english) == "Plan copy 2"
  expect name_copy("Plan", ["PLAN COPY"], Rules { ..english, comparison: :exact }) == "Plan copy"
}

test "a source that's listed again gets another copy" {
  expect name_copies(["a.jpg", "a.jpg", "a.xmp", "a.xmp"], [], english)
    == ["a copy.jpg", "a copy 2.jpg", "a copy.xmp", "a copy 2.xmp"]
}

test "an empty batch has no names, and an empty name has no copy" {
  expect name_copies([], ["a"], english).is_empty()
  expect name_copies(["a", ""], [], english) fails CannotName { reason: :empty_name, .. }
}

test "a limit that leaves no room is reported" {
  expect name_copy("a.txt", [], within(:bytes(10))) == "a copy.txt"
  expect name_copy("a.txt", [], within(:bytes(9))) fails CannotName {
    source: "a.txt",
    reason: :no_room,
  }
}

fn first_six(name: Str) -> Text { name.first_chars(6) }

test "a comparison that can't see the marker or the extension is reported" {
  blind = Rules { ..english, comparison: :by_key(first_six) }
  expect name_copy("Budget", [], blind) fails CannotName { reason: :names_look_alike, .. }
  expect name_copies(["a.jpg", "a.xmp"], [], blind) fails CannotName {
    source: "a.xmp",
    reason: :names_look_alike,
  }
}
