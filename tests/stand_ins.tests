// A name that would be cut stands in for the original of its shortened copies, and for no more.

import copynames { Rules, name_copies, name_copy, plan_copies, split, split_all }

import ../languages

fn bare_within(most: Size) -> Rules {
  Rules { pattern: languages.bare_number, limit: :bytes(most), comparison: :ignore_case }
}

test "unrelated names don't cost a name its number" {
  eleven: List<Text> = ["a", "b", "c", "d", "e", "f", "g", "h", "i", "j", "k"]
  in_use = eleven[..each(0, 11)] + ["Apollo_20240101"]
  expect name_copy("Apollo 13", in_use, bare_within(16)) == "Apollo 13 2"
  expect name_copy("Apollo 2", in_use, bare_within(16)) == "Apollo 3"
}

test "the numbers on a whole base lead to one on its cut" {
  in_use = List.filled_by(8, at => "Forecast {at + 2}") + ["Forecast"]
  expect split("Forecas 10", in_use, bare_within(10)).base == "Forecas"
  expect split("Forecas 10 copy", in_use, bare_within(10)).base == "Forecas"
}
