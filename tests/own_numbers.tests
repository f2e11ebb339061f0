// A pattern is only accepted if its copies show whose number is whose.

import copynames { Rules, name_copies, name_copy }
import unicode

import ../patterns { BadTemplate, Pattern }
import ./helpers { marked, written_in }

test "a numbered form that only adds a bare number next to the base is refused" {
  (first, numbered) = each(
    ("Copy of <base>", "Copy of <base> <n>"),
    ("Copy of <base>", "Copy of <base>_<n>"),
    ("Copy of <base>", "Copy of <n> <base>"),
    ("<base> copy", "<base> <n> copy"),
  )

  expect Pattern(first, numbered) fails BadTemplate { template: numbered, fault: :ambiguous_number }
}

test "a number with a word or brackets of its own, or on every copy, is told from the name's" {
  in_use: List<Text> = ["Week 5.txt"]
  worded = written_in(Pattern("Copy of <base>", "Copy <n> of <base>"))
  expect name_copy("Copy of Week 5.txt", in_use, worded) == "Copy 2 of Week 5.txt"
  bracketed = written_in(Pattern("Copy of <base>", "Copy of <base> (<n>)"))
  expect name_copy("Copy of Week 5.txt", in_use, bracketed) == "Copy of Week 5 (2).txt"
  on_every_copy = each(
    Pattern.numbered("Copy of <base> <n>", 1),
    Pattern("Copy of <base> 1", "Copy of <base> <n>"),
  )
  expect name_copy("Copy of Week 5 1.txt", in_use, written_in(on_every_copy))
    == "Copy of Week 5 2.txt"
}

test "a pattern whose templates spell out part of a name is accepted" {
  expect name_copy("Week 5", [], written_in(Pattern("<base> copy 7", "<base> 5 copy <n>")))
    == "Week 5 copy 7"
}

// Returns `first` with `added` at each place in turn, other than inside "<base>".
fn with_addition(first: Str, added: Str) -> List<Text> {
  chars = first.replace("<base>", "*").char_list().map(c => "{c}")
  List.filled_by(chars.size + 1, at => {
    (chars[..at].join("") + added + chars[at..].join("")).replace("*", "<base>")
  })
}

fn adds_next_to_base(first: Str, numbered: Str) -> Bool {
  [before, after] = first.split_text("<base>") else panic("there's one base")
  (numbered.starts_with(before + "<base>") and numbered.ends_with(after))
    or (numbered.starts_with(before) and numbered.ends_with("<base>" + after))
}

test "under any pattern that's accepted, a copy of a copy keeps its name's own number" {
  first =
    each("Cópia de <base>", "<base> - dup", "<base> (dup)", "[<base>]", "<base>~", "<base>の写")
  added = each(" <n>", "<n> ", "_<n>", "<n>-", " - <n>", " #<n>", " -<n>-", " (<n>)", " no. <n>")
  is_bare = added is not " (<n>)" | " no. <n>"
  five = if is_bare { added.replace("<n>", "5") } else { " 5" }
  names: List<Text> = ["Week 5", "Week{five}", "{five}Week"]
  for plain in with_addition(first, added) {
    // None of these differences tells one marker from another.
    respelled = unicode.nfd(plain).replace("dup", "DUP").replace(" ", "\u{a0}").replace("-", "–")
    for numbered in [plain, respelled] {
      pattern = Pattern(first, numbered) catch e {
        expect e.template == numbered
        expect e.fault == :number_runs_into or (is_bare and adds_next_to_base(first, plain))
        continue
      }

      expect not names.any(name => marked(name, 1, pattern) == marked("Week", 5, pattern))
      rules = Rules { ..written_in(pattern), recognized: [] }
      copies = name_copies(names, [], rules)
      for at, name in name_copies(copies, names, rules) { expect name.contains(names[at]) }
    }
  }
}
