test "each limit counts its own unit, and allows a name of exactly that length" {
  name = "e\u{301}😀"
  expect Limit.bytes(7).allows(name) and not Limit.bytes(6).allows(name)
  expect Limit.utf16_units(4).allows(name) and not Limit.utf16_units(3).allows(name)
  expect Limit.code_points(3).allows(name) and not Limit.code_points(2).allows(name)
  expect Limit.graphemes(2).allows(name) and not Limit.graphemes(1).allows(name)
  expect Limit.unlimited.allows(name.repeat(1000))
}

test "each comparison overlooks more than the one before" {
  expect not Comparison.exact.equates("Café", "Cafe\u{301}")
  expect Comparison.normalized.equates("Café", "Cafe\u{301}")
  expect not Comparison.normalized.equates("Café", "café")
  expect Comparison.ignore_case.equates("CAFÉ", "cafe\u{301}")
  expect Comparison.ignore_case.equates("STRASSE", "Straße")
  expect not Comparison.ignore_case.equates("Café", "Cafe")
}

fn without_spaces(name: Str) -> Text { name.replace(" ", "") }

test "a caller can bring a comparison" {
  expect Comparison.by_key(without_spaces).equates("a b", "ab")
}

test "accents may come in either order, but a character that only looks alike is another" {
  comparison = each(Comparison.normalized, :ignore_case)
  expect comparison.equates("α\u{345}\u{301}", "α\u{301}\u{345}")
  expect not comparison.equates("m²", "m2")
}
