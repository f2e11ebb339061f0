// A program that uses the package. It duplicates a few selections in one folder.
import copynames { Rules }

import ../languages

fn duplicate(selection: [Text], edit folder: List<Text>, rules: Rules) {
  names = copynames.name_copies(selection, folder, rules) catch e {
    Console.print("{e}")
    return
  }

  for at, name in names { Console.print("{selection[at]} -> {name}") }

  // The package keeps nothing between calls, so the folder has to learn of its new names.
  folder.extend(names)
}

fn main() {
  rules = Rules {
    pattern: languages.pattern(:english),
    limit: :bytes(28),
    comparison: :ignore_case,
  }

  var folder: List<Text> = [
    "Budget.xlsx",
    "Budget 2024.xlsx",
    "Kopie von Plan - Copie.txt",
    "Photo.jpg",
    "Photo 2.jpg",
    "Summer at the lake.mkv",
    "Summer at the lake.en.srt",
    "Tools.a-much-longer-extension",
  ]

  duplicate(["Budget 2024.xlsx"], edit folder, rules)
  duplicate(["Budget 2024 copy.xlsx"], edit folder, rules)
  duplicate(["Kopie von Plan - Copie.txt", "Photo 2.jpg"], edit folder, rules)
  duplicate(["Summer at the lake.mkv", "Summer at the lake.en.srt"], edit folder, rules)
  duplicate(["Tools.a-much-longer-extension"], edit folder, rules)
}
