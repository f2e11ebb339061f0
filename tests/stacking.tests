// A copy that lies beside its original is known as one, so its own copy has one marker too.

import copynames { Rules, name_copies, name_copy, split }

import ../languages
import ../patterns { Pattern }
import ../tags { Tag }

const rules = Rules {
  pattern: languages.pattern(:english),
  limit: :unlimited,
  comparison: :ignore_case,
  tags: tags.common,
}

const bare = Rules { ..rules, pattern: languages.bare_number }
const icons: List<Text> = ["icon.png", "icon.dark.png", "icon.dark@2x.png"]

test "a marker is found before a dotted word and a tag" {
  expect name_copy("icon copy.dark@2x.png", icons, rules) == "icon copy 2.dark@2x.png"
  in_brackets = Rules { ..rules, pattern: languages.number_in_brackets }
  expect name_copy("icon (1).dark@2x.png", icons, in_brackets) == "icon (2).dark@2x.png"
  expect name_copy("icon 2.dark@2x.png", icons, bare) == "icon 3.dark@2x.png"
}

test "no copy adopts such a name as its companion" {
  expect name_copy("icon.dark.png", icons + ["icon copy.dark@2x.png"], rules)
    == "icon copy 2.dark.png"
}
