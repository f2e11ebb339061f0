// Each of these would take quadratic time if every search for a number started over.

import copynames { Rules, name_copies }

import ../languages
import ../tags

const size = 5000
const rules = Rules { pattern: languages.pattern(:english), limit: :bytes(20), comparison: :exact }

test "a long run of copies is copied at once" {
  run = List.filled_by(size, at => "a copy {at + 2}")
  copies = name_copies(run, run, rules)
  expect copies[0] == "a copy" and copies[size - 1] == "a copy {2 * size}"
}

test "many names that are shortened to one base are copied at once" {
  long = List.filled_by(size, at => "Quarterly report{at}")
  copies = name_copies(long, [], rules)
  expect Set.of(copies).size == size and copies.all(name => name.size <= 20)
}

test "many volumes that are shortened to one base are copied at once" {
  long = List.filled_by(size, at => "Quarterly report{at}.part{at.zero_pad(4)}")
  copies = name_copies(long, [], Rules { ..rules, limit: :bytes(26), tags: tags.common })
  expect copies[size - 1] == "Quarter copy {size}.part{size - 1}"
}

test "many names are pasted at once, though half lose theirs to a cut" {
  names = List.filled_by(size, at => "Quarterly{at}.pdf")
  copies = name_copies(names + names[..size / 2], [], Rules { ..rules, keeps_free_names: true })
  expect copies[size / 2..size] == names[size / 2..] and Set.of(copies).size == copies.size
}
