test "a tag is refused with the reason" {
  expect Tag(".vol<n>+<n>") fails BadTag { template: ".vol<n>+<n>", fault: :two_numbers }
  expect Tag(each("", "-", "_<n>", "<n>", ".001")) fails BadTag { fault: :no_letter, .. }
  expect Tag(each("poster", "<n>x", "2x", "éte", "٢x")) fails BadTag { fault: :runs_into_stem, .. }
  expect "{BadTag { template: "_<n>", fault: :no_letter }}"
    == `the tag "_<n>" needs a letter outside <n>`
}

test "the ready-made tags are found at the end of a text, in any case" {
  tag = each("-poster", "-FanArt", "-trailer", "_FILES", "@2X", ".Part01", ".7z.001", ".zip.0")
  expect starts_in("é" + tag, common) == [2]
  expect starts_in("é" + tag + "s", common).is_empty()
}

test "<n> stands for one or more ASCII digits" {
  expect starts_in("a.part" + "9".repeat(30), common) == [1]
  expect starts_in(each("a.part", "a@x", "a.part٢", "a.part-1", "a.part<n>"), common).is_empty()
}

test "a tag may have digits of its own beside <n>" {
  tags = [Tag("-y20<n>"), Tag("-<n>0p")]
  expect starts_in(each("a-y2024", "a-y2020", "a-720p", "a-00p"), tags) == [1]
  expect starts_in(each("a-y20", "a-y1920", "a-0p", "a-721p"), tags).is_empty()
}

test "a tag matches whatever its case, and however its accents are stored" {
  tags = [Tag("-Größe"), Tag("-été<n>é")]
  ending = each("-größe", "-GRÖSSE", "-gro\u{308}ße", "-ÉTÉ1É", "-e\u{301}te\u{301}1e\u{301}")
  expect starts_in("a" + ending, tags).first() == 1
}

test "the longest tag comes first" {
  expect starts_in("a-b-c", [Tag("-c"), Tag("-b-c")]) == [1, 3]
}

test "any template is declared or refused, and matches itself" (template: Text) {
  tag = Tag("-" + template) catch _ { return }
  expect starts_in("a-" + template.replace("<n>", "07"), [tag]).has(1)
}
