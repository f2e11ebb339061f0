// Some programs put their markers after a name's extension.

import copynames { Rules, name_copies, name_copy, split }

import ../languages

const rules = Rules {
  pattern: languages.pattern(:english),
  limit: :unlimited,
  comparison: :ignore_case,
}

const in_front = Rules { ..rules, pattern: languages.pattern(:english, :phrase) }
const in_brackets = Rules { ..rules, pattern: languages.number_in_brackets }

test "a copy has one marker, in the usual place, and ends in its extension" {
  expect name_copy("Plan copy.txt - Copy", [], in_front) == "Copy of Plan.txt"
  expect name_copy("Report.pdf (1)", [], rules) == "Report copy.pdf"
  expect name_copy("Report.pdf (1)", [], Rules { ..rules, has_extensions: false })
    == "Report.pdf copy"
}

test "the parts spell the name as it is" {
  parts = split("Report.pdf (1)", [], rules)
  expect parts.base == "Report" and parts.extension == ".pdf"
  expect parts.name() == "Report.pdf (1)" and parts.is_copy()
}

test "numbers are taken on either side of the extension" {
  expect name_copy("run.exe (1)", ["Copy of run.xmp"], in_front) == "Copy (2) of run.exe"
  expect name_copies(["Report.pdf (1)", "Report (1).pdf"], ["Report.pdf"], in_brackets)
    == ["Report (2).pdf", "Report (3).pdf"]
}

test "a cut doesn't put an extension before the marker" {
  expect name_copy("run.exe notes", [], Rules { ..rules, limit: :bytes(13) }) == "run copy"
}
