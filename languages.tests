import ./markers { Recognizer }

test "each style has its own shape" {
  expect pattern(:english).marker(2).after == " copy 2"
  expect pattern(:german, :dash).marker(1).after == " - Kopie"
  expect pattern(:french, :brackets).marker(3).after == " (copie 3)"
  expect pattern(:spanish, :phrase).marker(2).before == "Copia (2) de "
}

test "no built-in marker is mistaken for another, or only partly removed" {
  recognizer = Recognizer(all_patterns)
  for language in Language.all {
    for style in Style.all {
      for number in [1, 2, 2024] {
        marker = pattern(language, style).marker(number)
        expect recognizer.core("{marker.before}Budget 2024{marker.after}") == "Budget 2024"
      }
    }
  }
}

test "markers of several languages come off one name" {
  recognizer = Recognizer(all_patterns)
  expect recognizer.core("Kopie von Plan - копия (2)のコピー (1) 복사본") == "Plan"
  expect recognizer.core("Planのコヒ\u{309a}ー") == "Plan"
}

test "a dash comes off with a number that has no brackets" {
  expect Recognizer(all_patterns).core("Plan - Copy 2") == "Plan"
}

test "only the languages that were asked for are recognized" {
  recognizer = Recognizer(patterns_of([:german]))
  expect recognizer.core("Hard copy Kopie") == "Hard copy"
}
