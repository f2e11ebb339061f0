import ./patterns { Pattern }
import ./tests/helpers { english }

const files = Rules { ..english, comparison: :exact }

fn stem_of(name: Str, rules: Rules = files) -> Text {
  without_extension(name, rules, Recognizer([rules.pattern] + rules.recognized))
}

test "an extension is a last dot and a word" {
  expect stem_of(each("a.txt", "a.mp3", "a.7z", "a.c++", "a.code-workspace", "a.pt_BR")) == "a"
  expect stem_of("john.smith.txt") == "john.smith"
  expect stem_of("v1.2.txt") == "v1.2"
}

test "a dot that no extension's word follows belongs to the stem" {
  name = each("", "a", "a.", "..", "v1.2", "v1.2-beta", "Mr. Smith", "a.txt copy")
  expect stem_of(name) == name
}

test "a hidden file's dot begins its base, even after a marker" {
  name = each(".gitignore", "Copy of .gitignore")
  expect stem_of(name) == name
  expect stem_of("Copy of .env.local") == "Copy of .env"
}

test "a hidden file's dot begins its base after a caller's marker" {
  counted = Rules { ..files, pattern: Pattern.numbered("<n>-<base>") }
  expect stem_of("2-.gitignore", counted) == "2-.gitignore"
  expect shorter_stems("2-.env.old", Recognizer([counted.pattern])) == ["2-.env"]
}

test "a special extension is kept whole" {
  expect stem_of(each("a.tar.bz2", "a.tar.xz", "a.tar.zst", "a.d.ts")) == "a"
  expect stem_of(each("é.tar.gz", "é.TAR.GZ")) == "é"
  expect stem_of(".tar.gz") == ".tar"
  expect stem_of("a.7z.001", Rules { ..files, special_extensions: [".001", ".7z.001"] }) == "a"
}

test "a marker isn't taken for an extension" {
  rules = Rules { ..files, pattern: Pattern("<base>.bak", "<base>.bak<n>") }
  expect stem_of("a.bak2", rules) == "a.bak2"
  expect stem_of("a.bak2.txt", rules) == "a.bak2"
  expect stem_of("a.b_2", Rules { ..files, pattern: Pattern.numbered("<base>_<n>") }) == "a.b_2"
}

test "things that aren't files have no extension" {
  expect stem_of("Notes.old", Rules { ..files, has_extensions: false }) == "Notes.old"
}
