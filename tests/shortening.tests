// Shortening takes only from the base, and leaves nothing misleading at its end. stand_ins.tests
// has how a shortened copy is read afterward.

import copynames { CannotName, Rules, name_copies, name_copy, plan_copies, split, split_all }

import ../languages
import ./helpers { bare, english, in_brackets, in_front, tagged, within, written_in }

test "only the base is shortened, and only when it has to be" {
  expect name_copy("Quarterly.tar.gz", [], within(:bytes(21))) == "Quarterly copy.tar.gz"
  expect name_copy("Quarterly.tar.gz", [], within(:bytes(20))) == "Quarterl copy.tar.gz"
  expect name_copy("Quarterly.tar.gz", [], within(:bytes(13))) == "Q copy.tar.gz"
  expect name_copy("Quarterly.tar.gz", [], within(:bytes(12))) fails CannotName {
    reason: :no_room,
    ..,
  }
}

test "the numbers go on as the base gives way to them" {
  var in_use = List<Text>()
  for _ in 0..11 {
    in_use.push(name_copy("Quarterly", in_use, within(:bytes(12))))
  }

  expect in_use[..2] == ["Quarter copy", "Quart copy 2"]
  expect in_use[8..] == ["Quart copy 9", "Quar copy 10", "Quar copy 11"]
}

test "companions are shortened alike, for the longest extension" {
  expect name_copies(["Quarterly.c", "Quarterly.html"], [], within(:bytes(14)))
    == ["Quar copy.c", "Quar copy.html"]
}

test "items with one base and different markers are shortened alike" {
  expect name_copies(["Quarterly", "Quarterly (1)"], [], within(:bytes(14)))
    == ["Quarter copy", "Quarter copy 2"]
}

test "names that become the same when they're shortened get different numbers" {
  expect name_copies(["Quarterly A.c", "Quarterly B.h"], [], within(:bytes(14)))
    == ["Quarter copy.c", "Quart copy 2.h"]
}

test "a character that a person sees is never cut in two" {
  expect name_copy("e\u{301}e\u{301}", [], within(:code_points(8))) == "e\u{301} copy"
  expect name_copy("🇫🇷🇩🇪", [], within(:utf16_units(11))) == "🇫🇷 copy"
  expect name_copy("🇫🇷🇩🇪🇮🇹", [], within(:graphemes(7))) == "🇫🇷🇩🇪 copy"
  expect name_copy("🇫🇷", [], within(:bytes(12))) fails CannotName { reason: :no_room, .. }
}

test "a number is dropped whole, unless it begins the base" {
  expect name_copy("Budget 2024", [], within(:bytes(each(11..=15)))) == "Budget copy"
  expect name_copy("Plan2024", [], within(:bytes(10))) == "Plan copy"
  expect name_copy("1234567890", [], within(:bytes(9))) == "1234 copy"
}

test "a cut leaves no separator or marker at the end of the base" {
  expect name_copy("Plan - final", [], within(:bytes(12))) == "Plan copy"
  expect name_copy("Plan, final", [], within(:bytes(10))) == "Plan copy"
  expect name_copy("Plan copy notes", [], within(:bytes(14))) == "Plan cop copy"
}

test "a cut doesn't leave a bare number where it could be taken for a marker" {
  expect name_copy("Plan 2 notes", ["Plan"], within(:bytes(11))) == "Plan copy"
}

test "a cut doesn't leave a marker before a dotted word that would join the extension" {
  name = "Plan copy.en notes.srt"
  rules = within(:bytes(24), in_front)
  expect name_copy(name, [], rules) == "Copy of Plan cop.srt"
  expect name_copy(name, [], Rules { ..rules, limit: :bytes(20), has_extensions: false })
    == "Copy of Plan copy.en"
  expect name_copy("Plan 2024.en notes.srt", [], rules) == "Copy of Plan 2024.en.srt"
  expect name_copy(name, [], within(:bytes(21))) == "Plan copy.en copy.srt"
}

test "a cut doesn't give a name an extension" {
  rules = within(:bytes(15), in_front)
  expect name_copy("run.exe notes", [], rules) == "Copy of run"
  expect name_copy("a.bc.def.x", [], rules) == "Copy of a.bc.x"
  expect name_copy("run.exe notes", [], within(:bytes(12))) == "run copy"
}

test "a cut doesn't give an extension to the one name in a family that has none" {
  rules = within(:bytes(17), in_front)
  expect name_copies(["run.exe notes", "run.exe notes.c"], [], rules)
    == ["Copy of run", "Copy of run.c"]
}

fn first_twelve(name: Str) -> Text { name.first_chars(12) }

test "a comparison that only looks as far as the limit is enough" {
  rules = Rules { ..within(:bytes(12)), comparison: :by_key(first_twelve) }
  expect name_copy("Quarterly report", [], rules) == "Quarter copy"
}

test "a cut doesn't count up the number of a series" {
  rules = within(:bytes(12), bare)
  budgets = List.filled_by(2024, at => "Budget {at + 1}")
  expect name_copy("Budget 2024", budgets, rules) == "Budge 2"
  expect name_copy("Regional sales forecast week 1", [], Rules { ..rules, limit: :utf16_units(31) })
    == "Regional sales forecast wee 2"
}

test "a copy is refused if its number could only stand in place of the name's own" {
  rules = within(:bytes(4), bare)
  expect name_copy("A 12", [], rules) fails CannotName { reason: :no_room, .. }
  expect name_copy("A_12", [], rules) == "A 2"
}

test "a name's own number keeps its place after another kind of space, or more than one" {
  rules = within(:bytes(9), bare)
  expect name_copy(each("Week\u{a0}12", "Week  12"), [], rules) == "Wee 2"
}

test "a number that isn't set off as the pattern's is doesn't rule out a cut" {
  rules = within(:bytes(5), in_brackets)
  expect name_copy("(2) 3", [], rules) == "( (1)"
  expect name_copy("A(1850)", [], rules) == "A (1)"
}

test "a name's own number keeps its place, whichever digit it begins with" {
  rules = within(:bytes(7), bare)
  digit = each(0..=9)
  expect name_copy("Week {digit}1", ["Week {digit}2"], rules) == "Wee 2"
}

test "shortening leaves tags whole" {
  sources: List<Text> = ["Summer holiday.mkv", "Summer holiday-poster.jpg"]
  expect name_copies(sources, [], within(:bytes(24), tagged))
    == ["Summer h copy.mkv", "Summer h copy-poster.jpg"]
  expect name_copies(sources, [], within(:bytes(16), tagged)) fails CannotName {
    reason: :no_room,
    ..,
  }
}

test "no cut leaves a tag at the end of a base" {
  expect name_copy("Film-poster final.jpg", ["Film.mkv"], within(:bytes(20), tagged))
    == "Film-poste copy.jpg"
  expect name_copy("a@2X notes.txt", [], within(:bytes(13), tagged)) == "a@2 copy.txt"
  phrase = within(:bytes(27), written_in(in_front.pattern, tagged))
  expect name_copy("Film-poster.final cut.jpg", [], phrase) == "Copy of Film-poste.jpg"
}

test "a cut doesn't put an extension before the marker" {
  expect name_copy("run.exe notes", [], within(:bytes(13))) == "run copy"
}

test "no cut gives an extension to a name that had none, and its copies are known as such" {
  pattern = each(english.pattern, in_front.pattern, in_brackets.pattern, languages.bare_number)
  sources: List<Text> = each(["run.exe notes"], ["run.exe notes", "run.exe notes.html"])
  for most in 14..28 {
    short = Rules { ..english, pattern, limit: :bytes(most) }
    copies = plan_copies(sources, [], short).map(duplicate => duplicate.target)
    expect split(copies[0].base, [], english).extension == ""
    expect split_all(copies.map(parts => parts.name()) + sources, short)[..sources.size] == copies
  }
}
