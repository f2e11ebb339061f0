// Copies the items of a numbered series under every limit that matters. A series has no original,
// so its numbers belong to its names. The copies are judged by their text alone.

import copynames { Rules, name_copies, name_copy, plan_copies, split_all }

import ../languages
import ../patterns { Pattern }
import ./helpers { bare, english, filled, within }

const weeks: List<Text> = List.filled_by(12, at => "Week {at + 1}")

test "a series with no original keeps its numbers" {
  chapters: List<Text> = ["Chapter 1", "Chapter 2", "Chapter 3"]
  expect split_all(chapters, english).map(parts => parts.base) == chapters
}

test "a copy never passes for another item of its series" {
  (template, first) = each(
    ("<base> <n>", 1),
    ("<base> <n>", 2024),
    ("<base>_<n>", 1),
    ("<base> - <n>", 1),
    ("<base> #<n>", 1),
    ("<base> (<n>)", 1850),
  )

  pattern = each(Pattern.numbered(template), Pattern("<base> (b)", template))
  title = each("Week", "2024", "報告")
  ending = each("", " end")
  series = List.filled_by(12, at => filled(template, title, first + at) + ending)
  others = Set.of(List.filled_by(40, number => filled(template, title, number)))
  for most in 5..series[11].size + 7 {
    rules = Rules { pattern, limit: :bytes(most), comparison: :exact }
    copies = name_copies(List.filled_by(12, _ => series[11]) + series[..2], series, rules) catch e {
      expect e.reason == :no_room and most < filled(template, title.first_chars(1), 10).size
        or most < "{title.first_chars(1)} (b)".size
      continue
    }

    expect not copies.any(name => others.has(name))
  }
}

test "a labeled copy doesn't stand in for the original of a series" {
  expect name_copy("Week 3", weeks + ["Week copy"], english) == "Week 3 copy"
  expect name_copy("Week 3", weeks + ["Week copy"], bare) == "Week 3 2"
  expect name_copy("Photo 2", ["Photo copy"], english) == "Photo copy 2"
  expect name_copy("Photo 2", ["Photo copy 1", "Photo (1)"], english) == "Photo copy"
  expect name_copy("Untitled 2", ["Untitled", "Untitled 1"], bare) == "Untitled 3"
}

test "a name isn't cut to the title of a series" {
  short = within(:bytes(14), bare)
  in_use = weeks + ["Week_20240101"]
  expect name_copy("Week 3", in_use, short) == "Week 3 2"
  expect name_copy("Week_20240101", in_use, short) == "Wee 2"
  expect name_copy("Wee 2", in_use + ["Wee 2"], short) == "Wee 3"
  expect name_copy("Week_20240101", in_use, within(:bytes(14))) == "Week copy"
}

test "whatever is beside a series but its title, no copy joins it or gets two markers" {
  template = each("<base> <n>", "<base>_<n>", "<base> - <n>", "<n> <base>")
  pattern = each(Pattern.numbered(template), Pattern("<base> (b)", template))
  extension = each("", ".c")
  series = List.filled_by(12, at => filled(template, "Week", at + 1) + extension)
  items = Set.of(List.filled_by(99, number => filled(template, "week", number) + extension))
  stand_in = each("Week copy", "Copy of WEEK.txt", "Week (1)", "Week copy 2", "Weekly")
  for most in 7..16 {
    rules = Rules {
      ..english,
      pattern,
      limit: :bytes(most + extension.size),
      recognized: languages.patterns_of([:english]),
    }

    var sources: List<Text> = [
      series[0],
      series[2],
      "Week20240101{extension}",
      "WEEKEND{extension}",
    ]
    var in_use = series + sources + [stand_in]
    for _ in 0..3 {
      plan = plan_copies(sources, in_use, rules)
      sources = plan.map(duplicate => duplicate.target.name())
      in_use.extend(sources)
      expect not sources.any(name => items.has(name.lower_ascii()))

      // Once "1 Week" is cut to "1 Wee", that 1 is a count or a series for whatever else is cut to
      // "Wee", and the names can't say which was meant.
      if plan[0].target.base == "1 Week" or template != "<n> <base>" {
        expect split_all(sources + in_use, rules)[..sources.size]
          == plan.map(duplicate => duplicate.target)
      }
    }
  }
}

test "a 1 begins no series if the caller's pattern would write it" {
  from_one = Rules { ..bare, pattern: Pattern.numbered("<base> <n>", 1), limit: :bytes(14) }
  expect name_copy("Week_20240101", [], from_one) == "Week 1"
  expect name_copy(each("Week 1", "Week_20240101"), ["Week 1", "Week_20240101"], from_one)
    == "Week 2"

  other = Rules { ..from_one, pattern: Pattern.numbered("<base>_<n>", 1) }
  expect name_copy("Week 3", weeks + ["Week copy"], other) == "Week 3_1"
}
