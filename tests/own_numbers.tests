// A number that belongs to a name is never counted up. A bare one only counts copies at the end of
// a run. years.tests has the numbers from 1000 up, and series.tests the names that have no
// original.

import copynames { Rules, name_copy, split_all }

import ../patterns { Pattern }
import ./helpers { bare, base_of, english, filled }

test "Budget 2024 keeps its year" {
  in_use: List<Text> = each([], ["Budget"], ["Budget", "Budget 2", "Budget 2022", "Budget 2023"])
  expect name_copy("Budget 2024", in_use, english) == "Budget 2024 copy"
  expect name_copy("Budget 2024", in_use, bare) == "Budget 2024 2"
  expect name_copy("Budget 2024 2", in_use + ["Budget 2024"], bare) == "Budget 2024 3"
}

test "a bare number counts copies when its original is beside it" {
  expect base_of("Photo 2.jpg", ["PHOTO.png"]) == "Photo"
  expect base_of("Photo 1", ["Photo"]) == "Photo"
  expect base_of("Photo 2", ["Photo copy"]) == "Photo"
  expect base_of("Photo 2", []) == "Photo 2"
}

test "a number that's far beyond the others belongs to the name" {
  expect base_of("Apollo 13", ["Apollo", "Apollo 11", "Apollo 12"]) == "Apollo 13"
  expect base_of("Budget 2024", ["Budget", "Budget 2", "Budget 2023"]) == "Budget 2024"
  expect base_of("Budget (2024)", ["Budget"]) == "Budget (2024)"
}

test "more than half of the numbers up to a count have to be there" {
  expect base_of("Photo 3", ["Photo"]) == "Photo"
  expect base_of("Photo 4", ["Photo"]) == "Photo 4"
  expect base_of("Photo 5", ["Photo 2", "Photo"]) == "Photo"
  expect base_of("Photo 6", ["Photo 2.jpg", "Photo 2.xmp", "Photo 7", "Photo"]) == "Photo 6"
}

test "every set of numbers up to 9 counts just where the original and over half of them are there" {
  for subset in 0..512 {
    // The original stands for 1.
    present = List.filled_by(9, at => at + 1).filter(n => ((subset >> (n - 1)) & 1) == 1)
    names: List<Text> = present.map(n => if n == 1 { "Photo" } else { "Photo {n}" })
    for at, parts in split_all(names, english) {
      number = present[at]
      is_count = number > 1 and present.has(1) and 2 * present.count(n => n <= number) > number
      expect parts.base == if is_count { "Photo" } else { names[at] }
    }
  }
}

test "a count is found under a label, and a name's own number under a count" {
  expect base_of("Photo 2 copy", ["Photo"]) == "Photo"
  expect base_of("Budget 2024 2", ["Budget", "Budget 2024"]) == "Budget 2024"
}

test "a number with a dot in it stays whole, and its copies get one marker" {
  template = each("<base> <n>", "<base>_<n>", "<base>-<n>", "<base>.<n>")
  rules = Rules { pattern: Pattern.numbered(template), limit: :unlimited, comparison: :exact }
  stem = filled(template, "Talk", each(1, 2, 10, 2024)) + each(".0rc1", ".30am", ".1a.final", ".5")
  var in_use: List<Text> = each([], ["Talk.txt"])
  var name = "{stem}.zip"
  for number in 2..5 {
    in_use.push(name)
    name = name_copy(name, in_use, rules)
    expect name == filled(template, stem, number) + ".zip"
  }
}

test "the start of a version isn't taken for a copy's number" {
  expect name_copy("Release 1.0rc1.zip", each([], ["Release"]), bare) == "Release 1.0rc1 2.zip"
}
