// A name that would be cut stands in for the original of its shortened copies, and for no more.

import copynames { Rules, name_copy, plan_copies, split, split_all }
import random

import ../languages
import ./helpers { bare, within, written_in }

test "unrelated names don't cost a name its number" {
  eleven: List<Text> = ["a", "b", "c", "d", "e", "f", "g", "h", "i", "j", "k"]
  in_use = eleven[..each(0, 11)] + ["Apollo_20240101"]
  expect name_copy("Apollo 13", in_use, within(:bytes(16), bare)) == "Apollo 13 2"
  expect name_copy("Apollo 2", in_use, within(:bytes(16), bare)) == "Apollo 3"
}

test "the numbers on a whole base lead to one on its cut" {
  in_use = List.filled_by(8, at => "Forecast {at + 2}") + ["Forecast"]
  expect split("Forecas 10", in_use, within(:bytes(10), bare)).base == "Forecas"
  expect split("Forecas 10 copy", in_use, within(:bytes(10), bare)).base == "Forecas"
}

fn strangers(count: Size) -> List<Text> { List.filled_by(count, at => "x {at + 2}") }

test "every set of numbers on a base, whole or cut, is judged as any run is" {
  others = strangers(each(0, 12))
  has_original = each(true, false)
  rules = Rules { ..within(:bytes(10), bare), recognized: [] }
  for subset in 0..1024 {
    present = List.filled_by(10, at => at + 3).filter(n => ((subset >> (n - 3)) & 1) == 1)
    names: List<Text> = present.map(n => if n < 10 { "Forecast {n}" } else { "Forecas {n}" })

    // A number that's on both bases is one number, and "Forecase" has its own run.
    extras: List<Text> = ["Forecast 2", "Forecas 2", "Forecase 3", "Forecase 4"]
    original: List<Text> = if has_original { ["Forecast", "Forecase"] } else { [] }
    for at, parts in split_all(names + extras + original + others, rules)[..names.size] {
      number = present[at]
      if number < 10 { continue }
      on_forecast = 2 + present.count(n => n <= number)
      on_forecase = 4 + present.count(n => 10 <= n <= number)
      is_count = has_original and 2 * max(on_forecast, on_forecase) > number
      expect parts.base == if is_count { "Forecas" } else { names[at] }
    }
  }
}

test "no number of unrelated names changes how a name is read" {
  pattern = each(languages.bare_number, languages.number_in_brackets, languages.pattern(:english))
  rules = within(:bytes(7 + pattern.marker(2).after.size), written_in(pattern))
  numbers = each([2, 3, 1000], [2, 13, 100], [3, 4, 5])
  var names: List<Text> = ["Quarterly"]
  for size in 3..=9 {
    for number in numbers {
      names.push("Quarterly"[..size] + pattern.marker(number).after)
    }
  }

  alone = split_all(names, rules)
  for count in [10, 100, 1000] {
    expect split_all(names + strangers(count), rules)[..names.size] == alone
  }
}

test "every copy in a long run is known as one, however often its base gave way" {
  pattern = each(
    languages.bare_number,
    languages.number_in_brackets,
    languages.pattern(:english),
    languages.pattern(:russian, :phrase),
  )

  marker = pattern.marker(2)
  rules = within(:bytes(marker.before.size + 10 + marker.after.size), written_in(pattern))
  var in_use: List<Text> = ["Forecast.c"]
  for size in each([8, 1, 1, 89, 1, 1, 897, 1, 1, 1], [12, 1, 150, 1, 1, 1, 1, 1, 1, 1100]) {
    plan = plan_copies(List.filled(size, in_use[in_use.size - 1]), in_use, rules)
    in_use.extend(plan.map(duplicate => duplicate.target.name()))
    expect split_all(in_use, rules).last_items(size) == plan.map(duplicate => duplicate.target)
  }
}

test "a shortened copy is known even where its base looks like a marker in front" {
  expect name_copy("Копия_20240101", [], within(:bytes(19), bare)) == "Копия 2"
  expect name_copy("Копия 2", ["Копия_20240101"], within(:bytes(19), bare)) == "Копия 3"
}

test "among many bases that are cut alike, a number counts if the run on any one leads to it" {
  var rng = random.new(each(0..200))
  wholes: List<Text> = [
    "Forecasts", "Forecastx", "Forecasty", "Forecasea", "Forecaseb", "Forecanta",
  ]
  eights = Set.of(wholes.map(whole => copy whole[..8])).keys()
  sevens = Set.of(wholes.map(whole => copy whole[..7])).keys()
  var numbered = List<(Text, Int)>()
  for base in wholes + eights + sevens {
    odds = 2 + rng.below(8)
    for number in 2..40 {
      if rng.below(odds) == 0 { numbered.push((base, number)) }
    }
  }

  names = numbered.map(((base, number)) => {
    if base.size == 9 { "{base} ({number})" } else { "{base} {number}" }
  })

  rules = Rules { ..within(:bytes(10), bare), recognized: [languages.number_in_brackets] }
  for at, parts in split_all(names + wholes, rules)[..names.size] {
    (base, number) = numbered[at]

    // A base needs its second cut for numbers of two digits, and no other.
    if base.size == 9 or (base.size == 7 and number < 10) { continue }
    is_count = wholes.any(whole => {
      lower = numbered.filter(((start, other)) => whole.starts_with(start) and other < number)
      whole.starts_with(base) and 2 * (Set.of(lower.map(pair => pair.1)).size + 2) > number
    })

    expect parts.base == if is_count { base } else { names[at] }
  }
}
