// A name is split into parts that spell it.

import copynames { Parts, split }

import ../patterns { Marker }
import ./helpers { bare, english }

test "a name is split into its base, its marker and its extension" {
  parts = split("Copy of Budget 2024 - Kopie (2).tar.gz", [], english)
  marker = Marker { before: "Copy of ", after: " - Kopie (2)" }
  expect parts == Parts { base: "Budget 2024", marker, extension: ".tar.gz" }
  expect parts.is_copy() and not split("Budget 2024.xlsx", [], english).is_copy()
  expect split(each("Copy of Plan", "Plan copy"), [], english).is_copy()
}

test "the siblings can settle which of two overlapping markers is meant" {
  expect split("Copy of 2", ["Copy of"], bare).base == "Copy of"
  expect split("Copy of 2", [], bare).base == "2"
}

test "the parts always spell the name" (name: Text, in_use: List<Text>) {
  expect split(name, in_use, english).name() == name
}
