fn recognizer() -> Recognizer {
  Recognizer([
    Pattern("<base> copy", "<base> copy <n>"),
    Pattern("<base> - Copy", "<base> - Copy (<n>)"),
    Pattern("Cópia de <base>", "Cópia (<n>) de <base>"),
    Pattern.numbered("<base> (<n>)"),
    Pattern.numbered("<base> <n>"),
  ])
}

fn core(text: Str) -> Text { recognizer().core(text) }

test "a marker with a word is found on either side" {
  stem = each("Plan copy", "Plan copy 12", "Plan - Copy (3)", "Cópia de Plan", "Cópia (2) de Plan")
  expect core(stem) == "Plan"
}

test "a pile of markers comes off at once" {
  pile = "Cópia de Cópia de Plan - Copy - Copy (2) copy"
  expect recognizer().peel(pile, _ => false) == ("Plan", 20)
}

test "case, kinds of dash and space, and separate accents don't hide a marker" {
  expect core(each("Plan COPY", "Plan — copy", "Plan\u{a0}copy", "Co\u{301}pia de Plan")) == "Plan"
}

test "an en dash, a wide space or a capital that isn't ASCII doesn't hide a marker" {
  expect core(each("Plan – copy", "Plan\u{3000}copy", "CÓPIA DE Plan", "Plan copy\u{a0}–"))
    == "Plan"
}

test "no kind of dash or space hides a marker" {
  space = each("\u{2002}", "\u{2009}", "\u{202f}", "\u{205f}")
  dash = each("\u{2010}", "\u{2011}", "\u{2012}", "\u{2015}", "\u{2212}", "\u{ff0d}")
  expect core("Plan{space}copy{space}") == "Plan"
  expect core("Plan {dash} Copy (2)") == "Plan"
}

test "a template whose accent is separate finds one that isn't" {
  expect Recognizer([Pattern.numbered("<base> co\u{301}pia <n>")]).core("Plan cópia 2") == "Plan"
}

test "a sign with no number is certain, and so is a small number in any kind of bracket" {
  own = Recognizer([Pattern("<base>~", "<base> [<n>]")])
  expect own.core(each("Plan~", "Plan [2]")) == "Plan"
  expect own.core("Plan [1000]") == "Plan [1000]"
}

test "stray spaces and dashes after a marker come off with it" {
  expect core(each("Plan copy ", "Plan copy -", "Plan (2) -")) == "Plan"
  expect core(each("Plan -", "Cópia de Plan -")) == "Plan -"
}

test "a word that isn't set off as the pattern says is part of the name" {
  stem = each("Photocopy", "Plan copycat", "Plan copy notes", "copy", " copy", "Cópia de ")
  expect core(stem) == stem
}

test "a number after a word is certain if it's under 1000" {
  expect core(each("Plan copy 999", "Plan copy 007", "Plan copy 0")) == "Plan"
  stem = each("Plan copy 1000", "Plan copy 02024", "Plan copy 99999999999999999999999999")
  expect core(stem) == stem
}

test "a small number in brackets is certain, and a large or bare one isn't" {
  expect core("Plan (999)") == "Plan"
  stem = each("Blade Runner (1982)", "Plan 2")
  expect core(stem) == stem
  expect recognizer().peel(stem, _ => true).0 != stem
}

test "a number that no pattern would write is never a marker" {
  stem = each("Agent 007", "Plan (0)", "Plan 99999999999999999999999999", "2", "v2")
  expect recognizer().peel(stem, _ => true).0 == stem
}

test "of two markers that overlap, the first pattern's is preferred" {
  expect core("Cópia de copy") == "Cópia de"
}
