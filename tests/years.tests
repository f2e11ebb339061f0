// A number from 1000 up may be a year, even where it comes with a copy word.

import copynames { Rules, name_copy, split }

import ../languages { Style }

const rules = Rules {
  pattern: languages.pattern(:english),
  limit: :unlimited,
  comparison: :ignore_case,
}

fn marked(base: Str, number: Int, under: Rules) -> Text {
  marker = under.pattern.marker(number)
  marker.before + base + marker.after
}

// Returns an original and its copies.
fn run_up_to(last: Size, base: Str, under: Rules) -> List<Text> {
  List.filled_by(last, at => marked(base, at + 1, under)) + [base]
}

test "a year after a copy word stays in the base" {
  in_use: List<Text> = ["Marketing.docx", "Marketing copy 2023.docx", "Marketing copy 2024.docx"]
  expect name_copy("Marketing copy 2024.docx", in_use, rules) == "Marketing copy 2024 copy.docx"
  expect name_copy("Marketing copy 2024 copy.docx", in_use, rules)
    == "Marketing copy 2024 copy 2.docx"
  expect name_copy("Passport (copy 2024).pdf", [], rules) == "Passport (copy 2024) copy.pdf"
  expect name_copy("Plan copy 999", [], rules) == "Plan copy"
}

test "a real run goes on past 999" {
  styled = Rules { ..rules, pattern: languages.pattern(:english, each(Style.all)) }
  expect name_copy(marked("Plan", 1000, styled), run_up_to(999, "Plan", styled), styled)
    == marked("Plan", 1001, styled)
}

test "a real run goes on where its base gives way to a fourth digit" {
  short = Rules { ..rules, limit: :bytes(17) }
  expect split("Forecas copy 1000", run_up_to(999, "Forecast", short), short).base == "Forecas"
}
