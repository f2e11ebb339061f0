// Copies one name in folders of up to 100,000, where each name could take time for every other.

import copynames { Rules }
import tasks

import ../languages

fn main() {
  rules = Rules { pattern: languages.bare_number, limit: :bytes(31), comparison: :ignore_case }
  for has_one_number in [true, false] {
    names = List.filled_by(50_000, at => {
      number = if has_one_number { 2 } else { 2 + at % 997 }
      "Holiday photo of the family {at.zero_pad(6)} ({number}).jpg"
    })

    copies = copynames.name_copies(names, names, rules)
    check(names[0], names + copies, "Holiday photo of the 50002.jpg", rules)

    // With most of the copies gone, no run leads to the numbers on the rest.
    few = List.filled_by(copies.size / 3, at => copy copies[3 * at])
    check(names[0], names + few, "Holiday photo of the fami 3.jpg", rules)
  }
}

fn check(source: Str, in_use: [Text], expected: Str, rules: Rules) {
  limits = tasks.Limits { cpu: :total(60s), memory: 300_000_000 }
  name = tasks.isolated(limits, () => copynames.name_copy(source, in_use, rules))
  if name != expected { panic("got {name}, and not {expected}") }
}
