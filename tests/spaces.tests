// Some ready-made markers follow the base with no separator, but programs may put a space there.

import copynames { Rules, name_copies, name_copy, split }

import ../languages

const rules = Rules {
  pattern: languages.pattern(:english),
  limit: :unlimited,
  comparison: :ignore_case,
}

test "a space before a marker that has no separator goes with it" {
  name = each("Plan のコピー.txt", "Plan のコピー 2.txt", "Plan 的副本.txt", "Planのコピー.txt")
  expect name_copy(name, [name], rules) == "Plan copy.txt"
  parts = split(name, [name], rules)
  expect parts.is_copy() and parts.base == "Plan" and parts.name() == name
}

test "such a copy shares its original's base" {
  names: List<Text> = ["Plan.txt", "Plan のコピー.txt"]
  expect name_copies(names, names, rules) == ["Plan copy.txt", "Plan copy 2.txt"]
}
