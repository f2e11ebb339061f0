// A pattern is only accepted if its copies show whose number is whose.

import copynames { Rules, name_copy }

import ../patterns { BadTemplate, Pattern }

fn under(pattern: Pattern) -> Rules {
  Rules { pattern, limit: :unlimited, comparison: :ignore_case }
}

test "a numbered form that only adds a bare number next to the base is refused" {
  (first, numbered) = each(
    ("Copy of <base>", "Copy of <base> <n>"),
    ("Copy of <base>", "Copy of <base>_<n>"),
    ("Copy of <base>", "Copy of <n> <base>"),
    ("<base> copy", "<base> <n> copy"),
  )

  expect Pattern(first, numbered) fails BadTemplate { template: numbered, .. }
}

test "a number with a word or brackets of its own, or on every copy, is told from the name's" {
  in_use: List<Text> = ["Week 5.txt"]
  worded = under(Pattern("Copy of <base>", "Copy <n> of <base>"))
  expect name_copy("Copy of Week 5.txt", in_use, worded) == "Copy 2 of Week 5.txt"
  in_brackets = under(Pattern("Copy of <base>", "Copy of <base> (<n>)"))
  expect name_copy("Copy of Week 5.txt", in_use, in_brackets) == "Copy of Week 5 (2).txt"
  on_every_copy = each(
    Pattern.numbered("Copy of <base> <n>", 1),
    Pattern("Copy of <base> 1", "Copy of <base> <n>"),
  )
  expect name_copy("Copy of Week 5 1.txt", in_use, under(on_every_copy)) == "Copy of Week 5 2.txt"
}
