// A name that would be cut stands in for the original of its shortened copies, and for no more.

import copynames { Rules, name_copies, name_copy, plan_copies, split, split_all }
import random

import ../languages
import ../patterns { Pattern }
import ./helpers { bare, bare_tagged, in_brackets, within, written_in }

test "a shortened copy with a bare number is still known as a copy" {
  rules = within(:bytes(15), bare)
  expect name_copy("Budget_20240101", [], rules) == "Budget 2"
  expect name_copy("Budget 2", ["Budget_20240101"], rules) == "Budget 3"
  expect name_copy("Budget 2024", ["Budget_20240101"], rules) == "Budget 2024 2"
}

test "a shortened copy's bare number needs more than half of the numbers up to it" {
  rules = within(:bytes(15), bare)
  expect name_copy("Apollo 3", ["Apollo_20240101"], rules) == "Apollo 2"
  expect name_copy("Apollo 4", ["Apollo_20240101"], rules) == "Apollo 4 2"
  expect name_copy("Apollo 13", ["Apollo_20240101"], rules) == "Apollo 13 2"

  // A name that's listed twice is still one name.
  expect name_copy("Apollo 4", ["Apollo_20240101", "Apollo 4"], rules) == "Apollo 4 2"
}

test "where copies get a word, a bare number isn't taken for a shortened copy's" {
  expect name_copy("Budget 2", ["Budget_20240101"], within(:bytes(15))) == "Budget 2 copy"
}

test "a year isn't taken for a shortened copy's number, even among as many names" {
  rules = within(:bytes(16), bare)
  in_use = List.filled_by(2021, at => "x{at}") + ["Budget_20240101"]
  expect name_copy("Budget 2024", in_use[each(0, 1)..], rules) == "Budget 2024 2"
}

test "a sibling that needs no shortening doesn't make a copy of a shorter name" {
  rules = within(:bytes(255), bare)
  expect name_copy("Photo 2", ["Photos"], rules) == "Photo 2 2"
}

test "where copies get brackets, only a large number is taken for a shortened copy's" {
  rules = within(:bytes(12), in_brackets)
  expect name_copy("Budget 2", ["Budget_20240101"], rules) == "Budget 2 (1)"
  others = List.filled_by(900, at => "Quarte ({at + 100})")
  expect split("Quart (1000)", others + ["Quarterly"], rules).base == "Quart"
}

test "a shortened copy is known whichever marker it was shortened for" {
  short = within(:bytes(9), bare)
  others = List.filled_by(90, at => "Quarte {at + 10}.html")
  expect split("Quart 100", others + ["Quarterly.html"], within(:bytes(14), short)).base == "Quart"

  number_first = Rules { ..short, pattern: Pattern.numbered("<n> <base>") }
  expect name_copy("run.exe notes", [], number_first) == "2 run"
  expect name_copy("2 run", ["run.exe notes"], number_first) == "3 run"

  labeled = Rules { ..within(:bytes(12)), pattern: Pattern("<base> (again)", "<base> #<n>") }
  expect name_copies(["Quarterly", "Quarterly"], [], labeled) == ["Quar (again)", "Quar #2"]
  expect split("Quar #2", ["Quarterly"], labeled).base == "Quar"
}

test "copies whose bare numbers differ in length still share a base" {
  rules = within(:bytes(9), bare)
  copies = name_copies(List.filled_by(12, _ => "Quarterly"), [], rules)
  expect copies[0] == "Quarte 2" and copies[11] == "Quarte 13"
  expect split_all(copies + ["Quarterly"], rules)[..12].all(parts => parts.base == "Quarte")
}

test "a number that the pattern wouldn't write isn't taken for a shortened copy's" {
  rules = Rules { ..within(:bytes(12)), pattern: Pattern.numbered("<base>_<n>") }
  chapters = List.filled_by(12, at => "Chapter {at + 1}")
  expect name_copy("Chapter 3", chapters, rules) == "Chapter 3_2"
}

test "a shortened copy with a tag is known as a copy" {
  in_use: List<Text> = ["Summer holiday.7z.001", "Summer h 2.7z.001"]
  expect name_copy(in_use[1], in_use, within(:bytes(17), bare_tagged)) == "Summer h 3.7z.001"
}

test "unrelated names don't cost a name its number" {
  eleven: List<Text> = ["a", "b", "c", "d", "e", "f", "g", "h", "i", "j", "k"]
  in_use = eleven[..each(0, 11)] + ["Apollo_20240101"]
  expect name_copy("Apollo 13", in_use, within(:bytes(16), bare)) == "Apollo 13 2"
  expect name_copy("Apollo 2", in_use, within(:bytes(16), bare)) == "Apollo 3"
}

test "the numbers on a whole base lead to one on its cut" {
  in_use = List.filled_by(8, at => "Forecast {at + 2}") + ["Forecast"]
  expect split("Forecas 10", in_use, within(:bytes(10), bare)).base == "Forecas"
  expect split("Forecas 10 copy", in_use, within(:bytes(10), bare)).base == "Forecas"
}

fn strangers(count: Size) -> List<Text> { List.filled_by(count, at => "x {at + 2}") }

test "every set of numbers on a base, whole or cut, is judged as any run is" {
  others = strangers(each(0, 12))
  has_original = each(true, false)
  rules = Rules { ..within(:bytes(10), bare), recognized: [] }
  for subset in 0..1024 {
    present = List.filled_by(10, at => at + 3).filter(n => ((subset >> (n - 3)) & 1) == 1)
    names: List<Text> = present.map(n => if n < 10 { "Forecast {n}" } else { "Forecas {n}" })

    // A number that's on both bases is one number, and "Forecase" has its own run.
    extras: List<Text> = ["Forecast 2", "Forecas 2", "Forecase 3", "Forecase 4"]
    original: List<Text> = if has_original { ["Forecast", "Forecase"] } else { [] }
    for at, parts in split_all(names + extras + original + others, rules)[..names.size] {
      number = present[at]
      if number < 10 { continue }
      on_forecast = 2 + present.count(n => n <= number)
      on_forecase = 4 + present.count(n => 10 <= n <= number)
      is_count = has_original and 2 * max(on_forecast, on_forecase) > number
      expect parts.base == if is_count { "Forecas" } else { names[at] }
    }
  }
}

test "no number of unrelated names changes how a name is read" {
  pattern = each(languages.bare_number, languages.number_in_brackets, languages.pattern(:english))
  rules = within(:bytes(7 + pattern.marker(2).after.size), written_in(pattern))
  numbers = each([2, 3, 1000], [2, 13, 100], [3, 4, 5])
  var names: List<Text> = ["Quarterly"]
  for size in 3..=9 {
    for number in numbers {
      names.push("Quarterly"[..size] + pattern.marker(number).after)
    }
  }

  alone = split_all(names, rules)
  for count in [10, 100, 1000] {
    expect split_all(names + strangers(count), rules)[..names.size] == alone
  }
}

test "every copy in a long run is known as one, however often its base gave way" {
  pattern = each(
    languages.bare_number,
    languages.number_in_brackets,
    languages.pattern(:english),
    languages.pattern(:russian, :phrase),
  )

  marker = pattern.marker(2)
  rules = within(:bytes(marker.before.size + 10 + marker.after.size), written_in(pattern))
  var in_use: List<Text> = ["Forecast.c"]
  for size in each([8, 1, 1, 89, 1, 1, 897, 1, 1, 1], [12, 1, 150, 1, 1, 1, 1, 1, 1, 1100]) {
    plan = plan_copies(List.filled(size, in_use[in_use.size - 1]), in_use, rules)
    in_use.extend(plan.map(duplicate => duplicate.target.name()))
    expect split_all(in_use, rules).last_items(size) == plan.map(duplicate => duplicate.target)
  }
}

test "a shortened copy is known even where its base looks like a marker in front" {
  expect name_copy("Копия_20240101", [], within(:bytes(19), bare)) == "Копия 2"
  expect name_copy("Копия 2", ["Копия_20240101"], within(:bytes(19), bare)) == "Копия 3"
}

test "among many bases that are cut alike, a number counts if the run on any one leads to it" {
  var rng = random.new(each(0..200))
  wholes: List<Text> = [
    "Forecasts", "Forecastx", "Forecasty", "Forecasea", "Forecaseb", "Forecanta",
  ]
  eights = Set.of(wholes.map(whole => copy whole[..8])).keys()
  sevens = Set.of(wholes.map(whole => copy whole[..7])).keys()
  var numbered = List<(Text, Int)>()
  for base in wholes + eights + sevens {
    odds = 2 + rng.below(8)
    for number in 2..40 {
      if rng.below(odds) == 0 { numbered.push((base, number)) }
    }
  }

  names = numbered.map(((base, number)) => {
    if base.size == 9 { "{base} ({number})" } else { "{base} {number}" }
  })

  rules = Rules { ..within(:bytes(10), bare), recognized: [languages.number_in_brackets] }
  for at, parts in split_all(names + wholes, rules)[..names.size] {
    (base, number) = numbered[at]

    // A base needs its second cut for numbers of two digits, and no other.
    if base.size == 9 or (base.size == 7 and number < 10) { continue }
    is_count = wholes.any(whole => {
      lower = numbered.filter(((start, other)) => whole.starts_with(start) and other < number)
      whole.starts_with(base) and 2 * (Set.of(lower.map(pair => pair.1)).size + 2) > number
    })

    expect parts.base == if is_count { base } else { names[at] }
  }
}
