// A sidecar is named after a whole file, and goes with that one, even where another file's name
// differs only in where its marker stands.

import copynames { Rules, companions_left_out, name_copies }

import ../languages

const rules = Rules {
  pattern: languages.pattern(:english),
  limit: :unlimited,
  comparison: :ignore_case,
}

const folder: List<Text> = ["IMG (1).jpg", "IMG.jpg (1)", "IMG.jpg (1).xmp"]

test "a sidecar's copy goes with that of its own photo" {
  expect name_copies(folder, folder, rules)
    == ["IMG copy.jpg", "IMG copy 2.jpg", "IMG copy 2.jpg.xmp"]
  expect name_copies(folder.reversed(), folder, rules)
    == ["IMG copy.jpg.xmp", "IMG copy.jpg", "IMG copy 2.jpg"]
  other: List<Text> = ["IMG.jpg (1)", "IMG (1).jpg", "IMG (1).jpg.xmp"]
  expect name_copies(other, other, rules)
    == ["IMG copy.jpg", "IMG copy 2.jpg", "IMG copy 2.jpg.xmp"]
}

test "it doesn't go with the other photo's, even if its own isn't copied" {
  expect name_copies([folder[0], folder[2]], folder, rules)
    == ["IMG copy.jpg", "IMG copy 2.jpg.xmp"]
}

test "so it is with the companions that are left out" {
  expect companions_left_out(["IMG.jpg (1).xmp"], folder, rules) == ["IMG.jpg (1)"]
  expect companions_left_out(["IMG (1).jpg"], folder, rules).is_empty()
}
