// A number from 1000 up may be a year, even where it comes with a copy word.

import copynames { Rules, name_copy, split, split_all }

import ../languages { Language, Style }
import ../patterns { Pattern }
import ./helpers { english, marked, within }

// Returns an original and its copies.
fn run_up_to(last: Size, base: Str, under: Rules) -> List<Text> {
  List.filled_by(last, at => marked(base, at + 1, under.pattern)) + [base]
}

test "a year after a copy word stays in the base" {
  in_use: List<Text> = ["Marketing.docx", "Marketing copy 2023.docx", "Marketing copy 2024.docx"]
  expect name_copy("Marketing copy 2024.docx", in_use, english) == "Marketing copy 2024 copy.docx"
  expect name_copy("Marketing copy 2024 copy.docx", in_use, english)
    == "Marketing copy 2024 copy 2.docx"
  expect name_copy("Passport (copy 2024).pdf", [], english) == "Passport (copy 2024) copy.pdf"
  expect name_copy("Plan copy 999", [], english) == "Plan copy"
}

test "a number in brackets belongs to the name from 1000 up" {
  expect name_copy("Census (999)", [], english) == "Census copy"
  name = each("Census (1000)", "Census (1850)", "Census (2024)")
  expect name_copy(name, ["Census"], english) == "{name} copy"
}

test "a long run in brackets is counted past 999" {
  run = List.filled_by(1200, at => "Scan ({at + 1}).png")
  expect split_all(run, english).all(parts => parts.base == "Scan")
}

test "a real run goes on past 999" {
  styled = Rules { ..english, pattern: languages.pattern(:english, each(Style.all)) }
  expect name_copy(marked("Plan", 1000, styled.pattern), run_up_to(999, "Plan", styled), styled)
    == marked("Plan", 1001, styled.pattern)
}

test "a real run goes on where its base gives way to a fourth digit" {
  short = within(:bytes(17))
  expect split("Forecas copy 1000", run_up_to(999, "Forecast", short), short).base == "Forecas"
}

fn under_any_worded_pattern() -> Rules {
  ready_made = Language.all.flat_map(language => {
    Style.all.map(style => languages.pattern(language, style))
  })

  declared = [
    Pattern.numbered("<base>_v<n>", 1),
    Pattern("<base>.bak", "<base>.bak<n>"),
    Pattern.numbered("<base> <n> copy", 1),
    Pattern.numbered("Draft <n> <base>", 1),
    Pattern("<base> copy", "<base> (<n>) copy"),
    Pattern("Draft <base>", "Draft (<n>) <base>"),
  ]

  Rules { ..english, pattern: each(ready_made + declared) }
}

test "in every pattern, a number from 1000 up comes off just where a run leads to it" {
  own = under_any_worded_pattern()
  expect split(marked("Plan", 999, own.pattern), [], own).base == "Plan"
  for number in [1000, 2024, 20240101] {
    name = marked("Plan", number, own.pattern)
    in_use = run_up_to(3, "Plan", own) + [marked("Plan", number - 1, own.pattern), name]
    expect name_copy(name + ".txt", in_use, own) == marked(name, 1, own.pattern) + ".txt"
    expect name_copy(marked(name, 1, own.pattern), in_use, own) == marked(name, 2, own.pattern)
  }

  // With this name itself, 500 numbers are half, and 501 are more.
  thousandth = marked("Plan", 1000, own.pattern)
  expect split(thousandth, run_up_to(499, "Plan", own), own).base == thousandth
  expect split(thousandth, run_up_to(500, "Plan", own), own).base == "Plan"
}

test "no cut puts a copy's marker in the place of a word and a year" {
  own = Rules { ..english, pattern: languages.pattern(each(:english, :japanese), each(Style.all)) }
  name = marked("Marketing", 2024, own.pattern)
  strangers = run_up_to(3, "Marketing", own)
  for most in marked("M", 2, own.pattern).size..name.size + 12 {
    var in_use = List<Text>()
    for _ in 0..3 {
      in_use.push(name_copy(name, in_use, within(:bytes(most), own)))
    }

    expect not in_use.any(made => strangers.has(made))
  }
}

test "a companion keeps its dotted words as its run goes past 999" {
  german = Rules { ..english, pattern: languages.pattern(:german, each(Style.all)) }
  run = run_up_to(1000, "Film", german).map(stem => stem + ".en.srt")
  expect name_copy(run[999], run + ["Film.mkv"], english) == "Film copy.en.srt"
}
