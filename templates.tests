test "ASCII is loosened just as Unicode's tables would have it" {
  c = Char(u8(each(0..128)))
  expect loosened(c) == unicode.fold_char(c)
  expect (unicode.category(c) is :dash_punctuation | :space_separator) == (c is '-' | ' ')
}
