import ./markers { Recognizer }

test "each style has its own shape" {
  expect pattern(:english).marker(2).after == " copy 2"
  expect pattern(:german, :dash).marker(1).after == " - Kopie"
  expect pattern(:french, :brackets).marker(3).after == " (copie 3)"
  expect pattern(:spanish, :phrase).marker(2).before == "Copia (2) de "
}

test "no built-in marker is mistaken for another, or only partly removed" {
  recognizer = Recognizer(all_patterns)
  for language in Language.all {
    for style in Style.all {
      for number in [1, 2, 999, 2024] {
        marker = pattern(language, style).marker(number)
        stem = "{marker.before}Budget 2024{marker.after}"
        expect recognizer.core(stem) == if number < 1000 { "Budget 2024" } else { stem }
        expect recognizer.peel(stem, layer => layer.kind is :labeled).0 == "Budget 2024"
      }
    }
  }
}

test "markers of several languages come off one name" {
  recognizer = Recognizer(all_patterns)
  expect recognizer.core("Kopie von Plan - копия (2)のコピー (1) 복사본") == "Plan"
  expect recognizer.core("Planのコヒ\u{309a}ー") == "Plan"
}

test "a dash comes off with a number that has no brackets" {
  expect Recognizer(all_patterns).core("Plan - Copy 2") == "Plan"
}

test "only the languages that were asked for are recognized" {
  recognizer = Recognizer(patterns_of([:german]))
  expect recognizer.core("Hard copy Kopie") == "Hard copy"
}

fn samples(language: Language) -> Text {
  markers = [(Style.word, 1), (Style.dash, 1), (Style.phrase, 1), (Style.phrase, 2)].map(
    ((style, number)) => pattern(language, style).marker(number)
  )
  markers.map(marker => "{marker.before}Plan{marker.after}").join(", ")
}

// Copies that were named earlier are only recognized for as long as these stay the same.
test samples {
  :english    => "Plan copy, Plan - Copy, Copy of Plan, Copy (2) of Plan"
  :german     => "Plan Kopie, Plan - Kopie, Kopie von Plan, Kopie (2) von Plan"
  :dutch      => "Plan kopie, Plan - kopie, Kopie van Plan, Kopie (2) van Plan"
  :swedish    => "Plan kopia, Plan - kopia, Kopia av Plan, Kopia (2) av Plan"
  :french     => "Plan copie, Plan - Copie, Copie de Plan, Copie (2) de Plan"
  :spanish    => "Plan copia, Plan - copia, Copia de Plan, Copia (2) de Plan"
  :italian    => "Plan copia, Plan - Copia, Copia di Plan, Copia (2) di Plan"
  :portuguese => "Plan cópia, Plan - Cópia, Cópia de Plan, Cópia (2) de Plan"
  :russian    => "Plan копия, Plan — копия, Копия Plan, Копия (2) Plan"
  :japanese   => "Plan コピー, Plan - コピー, Planのコピー, Planのコピー 2"
  :chinese    => "Plan 副本, Plan - 副本, Plan的副本, Plan的副本 2"
  :korean     => "Plan 복사본, Plan - 복사본, Plan의 사본, Plan의 사본 2"
}
