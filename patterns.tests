// Which patterns are accepted, and what they write. One is only accepted if its copies show whose
// number is whose.

import ./copynames { Rules, name_copies, name_copy }
import ./tests/helpers { english, filled, marked, written_in }

test "the first copy can go without a number" {
  pattern = Pattern("<base> copy", "<base> copy <n>")
  expect pattern.first_number == 1
  expect pattern.marker(1) == Marker { after: " copy" }
  expect pattern.marker(12) == Marker { after: " copy 12" }
}

test "a numbered pattern starts at 2, unless it's told to start at 1" {
  expect Pattern.numbered("<base> <n>").first_number == 2
  pattern = Pattern.numbered("<base> (<n>)", first_number: 1)
  expect pattern.marker(pattern.first_number) == Marker { after: " (1)" }
}

test "a marker can come before the base, or around it" {
  expect Pattern.numbered("Copy (<n>) of <base>").marker(3) == Marker { before: "Copy (3) of " }
  expect Pattern.numbered("[<base>] <n>").marker(3) == Marker { before: "[", after: "] 3" }
}

test "a template needs one base" {
  template = each("copy <n>", "<base> <base> <n>")
  expect Pattern.numbered(template) fails BadTemplate { fault: :needs_one_base, .. }
}

test "a numbered template needs one number" {
  template = each("", "<base> copy", "<n> <base> <n>")
  expect Pattern.numbered(template) fails BadTemplate { fault: :needs_one_number, .. }
}

test "a number can't run into the base or another digit" {
  template = each("<base><n>", "<n><base>", "<base> 0<n>", "<base> <n>0")
  expect Pattern.numbered(template) fails BadTemplate { fault: :number_runs_into, .. }
}

test "the first copy's template has a marker and no number" {
  expect Pattern("<base>", "<base> <n>") fails BadTemplate { fault: :no_marker, .. }
  expect Pattern("<base> <n>", "<base> <n>") fails BadTemplate { fault: :number_in_first, .. }
}

expect "{BadTemplate { template: "x", fault: :needs_one_base }}"
  == `the template "x" needs exactly one <base>`

test "a numbered form that only adds a bare number next to the base is refused" {
  (first, numbered) = each(
    ("Copy of <base>", "Copy of <base> <n>"),
    ("Copy of <base>", "Copy of <base>_<n>"),
    ("Copy of <base>", "Copy of <n> <base>"),
    ("<base> copy", "<base> <n> copy"),
  )

  expect Pattern(first, numbered) fails BadTemplate { template: numbered, fault: :ambiguous_number }
}

test "a number with a word or brackets of its own, or on every copy, is told from the name's" {
  in_use: List<Text> = ["Week 5.txt"]
  worded = written_in(Pattern("Copy of <base>", "Copy <n> of <base>"))
  expect name_copy("Copy of Week 5.txt", in_use, worded) == "Copy 2 of Week 5.txt"
  bracketed = written_in(Pattern("Copy of <base>", "Copy of <base> (<n>)"))
  expect name_copy("Copy of Week 5.txt", in_use, bracketed) == "Copy of Week 5 (2).txt"
  on_every_copy = each(
    Pattern.numbered("Copy of <base> <n>", 1),
    Pattern("Copy of <base> 1", "Copy of <base> <n>"),
  )
  expect name_copy("Copy of Week 5 1.txt", in_use, written_in(on_every_copy))
    == "Copy of Week 5 2.txt"
}

test "a pattern whose templates spell out part of a name is accepted" {
  expect name_copy("Week 5", [], written_in(Pattern("<base> copy 7", "<base> 5 copy <n>")))
    == "Week 5 copy 7"
}

// Returns `first` with `added` at each place in turn, other than inside "<base>".
fn with_addition(first: Str, added: Str) -> List<Text> {
  chars = first.replace("<base>", "*").char_list().map(c => "{c}")
  List.filled_by(chars.size + 1, at => {
    (chars[..at].join("") + added + chars[at..].join("")).replace("*", "<base>")
  })
}

fn adds_next_to_base(first: Str, numbered: Str) -> Bool {
  [before, after] = first.split_text("<base>") else panic("there's one base")
  (numbered.starts_with(before + "<base>") and numbered.ends_with(after))
    or (numbered.starts_with(before) and numbered.ends_with("<base>" + after))
}

test "under any pattern that's accepted, a copy of a copy keeps its name's own number" {
  first =
    each("Cópia de <base>", "<base> - dup", "<base> (dup)", "[<base>]", "<base>~", "<base>の写")
  added = each(" <n>", "<n> ", "_<n>", "<n>-", " - <n>", " #<n>", " -<n>-", " (<n>)", " no. <n>")
  is_bare = added is not " (<n>)" | " no. <n>"
  five = if is_bare { added.replace("<n>", "5") } else { " 5" }
  names: List<Text> = ["Week 5", "Week{five}", "{five}Week"]
  for plain in with_addition(first, added) {
    // None of these differences tells one marker from another.
    respelled = unicode.nfd(plain).replace("dup", "DUP").replace(" ", "\u{a0}").replace("-", "–")
    for numbered in [plain, respelled] {
      pattern = Pattern(first, numbered) catch e {
        expect e.template == numbered
        expect e.fault == :number_runs_into or (is_bare and adds_next_to_base(first, plain))
        continue
      }

      expect not names.any(name => marked(name, 1, pattern) == marked("Week", 5, pattern))
      rules = Rules { ..written_in(pattern), recognized: [] }
      copies = name_copies(names, [], rules)
      for at, name in name_copies(copies, names, rules) { expect name.contains(names[at]) }
    }
  }
}

test "a first copy's template that spells out its number is like any other number" {
  from_one = Rules { ..english, pattern: Pattern("<base> 1", "<base> <n>") }
  expect name_copy("Chapter 1", [], from_one) == "Chapter 1 1"
  from_two = Rules { ..english, pattern: Pattern("<base> 2", "<base> <n>") }
  expect name_copies(["Plan", "Plan"], [], from_two) == ["Plan 2", "Plan 3"]
}

test "any pattern that's accepted tells its copies apart, and keeps a bare number" {
  numbered = each("<base> <n>", "<base>_<n>", "<n> <base>", "<base> v<n>")
  number = each(0, 1, 2, 3, 12)
  shape = each(numbered, "<base> <n>")
  first = filled(shape, "<base>", number)
  pattern = Pattern(first, numbered) catch e {
    expect e.fault == :number_in_first and (shape != numbered or number is not 1 | 2)
    return
  }

  rules = Rules { pattern, limit: :unlimited, comparison: :exact }
  copies = name_copies(List.filled_by(15, _ => "Plan"), [], rules)
  expect copies[0] == filled(shape, "Plan", number)
  chapter = filled(shape, "Chapter", number)
  if shape != "<base> v<n>" {
    expect name_copy(chapter, [], rules) == filled(shape, chapter, number)
  }
}
