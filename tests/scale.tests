// Large folders, on which a plainer way would take quadratic time or memory.

import copynames { Limit, Rules, name_copies, name_copy }
import sim
import tasks

import ../languages
import ../patterns { Pattern }
import ../tags
import ./helpers { bare, english, marked, within }

const size = 5000
const rules = Rules { ..english, limit: :bytes(20), comparison: :exact }

test "a long run of copies is copied at once" {
  run = List.filled_by(size, at => "a copy {at + 2}")
  copies = name_copies(run, run, rules)
  expect copies[0] == "a copy" and copies[size - 1] == "a copy {2 * size}"
}

test "many names that are shortened to one base are copied at once" {
  long = List.filled_by(size, at => "Quarterly report{at}")
  copies = name_copies(long, [], rules)
  expect Set.of(copies).size == size and copies.all(name => name.size <= 20)
}

test "many volumes that are shortened to one base are copied at once" {
  long = List.filled_by(size, at => "Quarterly report{at}.part{at.zero_pad(4)}")
  copies = name_copies(long, [], Rules { ..rules, limit: :bytes(26), tags: tags.common })
  expect copies[size - 1] == "Quarter copy {size}.part{size - 1}"
}

test "many names are pasted at once, though half lose theirs to a cut" {
  names = List.filled_by(size, at => "Quarterly{at}.pdf")
  copies = name_copies(names + names[..size / 2], [], Rules { ..rules, keeps_free_names: true })
  expect copies[size / 2..size] == names[size / 2..] and Set.of(copies).size == copies.size
}

test "one copy takes little memory after many numbered names were shortened to one base" {
  set_time_limit(120s)
  short = within(:bytes(31), bare)
  names = List.filled_by(6000, at => "Holiday photo of the family {at.zero_pad(6)} (2).jpg")
  in_use = names + name_copies(names, names, short)
  limits = tasks.Limits { memory: 100_000_000 }
  expect tasks.isolated(limits, () => name_copy(names[0], in_use, short))
    == "Holiday photo of the f 6002.jpg"
}

// The ways in which long names can have numbers of their own, and share their cuts.
type Shape = one_number | many_numbers | long_runs | many_cuts | many_endings

fn Shape.long_name(self, at: Int) -> Text {
  serial = at.zero_pad(6)
  match self {
    :one_number => "Holiday photo of the family {serial} (2).jpg"
    :many_numbers => "Holiday photo of the family {serial} ({at + 2}).jpg"
    :long_runs => "Holiday photo of the family {at / 20}x ({at % 20 + 2}).jpg"
    :many_cuts => "Holiday photo of the fa{at.to_radix(26, 2)} and friends (2).jpg"
    :many_endings => "Holiday photo of the family {serial} (2).{"jpeg"[..at % 4 + 1]}"
  }
}

// The first name has many more copies, so that their numbers get large enough to need a run.
fn bytes_for_one_copy(shape: Shape, count: Size, under: Rules) -> Int {
  names = List.filled_by(count, at => shape.long_name(at))
  copies = name_copies(List.filled(4 * count, names[0]) + names, names, under)

  // The cuts are only worked out for a number that has no other run, so each folder needs one.
  in_use = names + copies + [marked("Memo", 1000, under.pattern)]
  sim.bytes_allocated(() => { _ = name_copy(names[0], in_use, under) })
}

test "the memory for one copy grows in proportion to the folder" {
  set_time_limit(120s)
  pattern = each(
    languages.bare_number,
    languages.number_in_brackets,
    languages.pattern(:english),
    languages.pattern(:english, :phrase),
    Pattern.numbered("<n>-<base>"),
  )

  marker = pattern.marker(2)
  limit = Limit.bytes(29 + marker.before.size + marker.after.size)
  under = Rules { pattern, limit, comparison: :exact, recognized: [languages.number_in_brackets] }
  shape = each(Shape.all)
  expect 2 * bytes_for_one_copy(shape, 600, under) < 5 * bytes_for_one_copy(shape, 300, under)
}

test "a photo, its twin and a sidecar are copied thousands of times at once" {
  names: List<Text> = ["a (1).c", "a.c (1)", "a.c (1).d"]
  copies = name_copies(List.filled(size, names[0]) + List.filled(size, names[2]), names, rules)
  expect copies[size] == "a copy {size + 1}.c.d" and copies[2 * size - 1] == "a copy {2 * size}.c.d"
}
