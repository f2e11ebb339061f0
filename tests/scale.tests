// Large folders, on which a plainer way would take quadratic time or memory.

import copynames { Rules, name_copies, name_copy }
import tasks

import ../languages
import ../tags

const size = 5000
const rules = Rules { pattern: languages.pattern(:english), limit: :bytes(20), comparison: :exact }

test "a long run of copies is copied at once" {
  run = List.filled_by(size, at => "a copy {at + 2}")
  copies = name_copies(run, run, rules)
  expect copies[0] == "a copy" and copies[size - 1] == "a copy {2 * size}"
}

test "many names that are shortened to one base are copied at once" {
  long = List.filled_by(size, at => "Quarterly report{at}")
  copies = name_copies(long, [], rules)
  expect Set.of(copies).size == size and copies.all(name => name.size <= 20)
}

test "many volumes that are shortened to one base are copied at once" {
  long = List.filled_by(size, at => "Quarterly report{at}.part{at.zero_pad(4)}")
  copies = name_copies(long, [], Rules { ..rules, limit: :bytes(26), tags: tags.common })
  expect copies[size - 1] == "Quarter copy {size}.part{size - 1}"
}

test "many names are pasted at once, though half lose theirs to a cut" {
  names = List.filled_by(size, at => "Quarterly{at}.pdf")
  copies = name_copies(names + names[..size / 2], [], Rules { ..rules, keeps_free_names: true })
  expect copies[size / 2..size] == names[size / 2..] and Set.of(copies).size == copies.size
}

test "one copy takes little memory after many numbered names were shortened to one base" {
  set_time_limit(120s)
  bare = Rules { pattern: languages.bare_number, limit: :bytes(31), comparison: :ignore_case }
  names = List.filled_by(6000, at => "Holiday photo of the family {at.zero_pad(6)} (2).jpg")
  in_use = names + name_copies(names, names, bare)
  limits = tasks.Limits { memory: 100_000_000 }
  expect tasks.isolated(limits, () => name_copy(names[0], in_use, bare))
    == "Holiday photo of the f 6002.jpg"
}
