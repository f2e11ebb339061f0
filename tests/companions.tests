// Copies a file with its companions, whose names add dotted words to its own. The copies are judged
// by their text alone, since the claims only know companions by the stems that were found.

import copynames { Rules, name_copies, name_copy }

import ../languages
import ../patterns { Pattern }
import ./helpers { bare, english, in_front, written_in }

const words: List<Text> = ["Star", "Wars", "A", "New", "Hope", "HD"]
const endings: List<Text> = [".mkv", ".en.srt", ".mkv.md5", ".7z.md5", ".en.forced.hi.srt"]

fn any_rules() -> Rules {
  under = each(english, bare, written_in(Pattern.numbered("<base>_<n>")))
  Rules { ..under, comparison: :exact, recognized: languages.patterns_of([:english]) }
}

// Each bit of `subset` adds a file that's named by some of the first words.
fn shorter_titles(title: [Text], subset: Int) -> List<Text> {
  List
    .filled_by(title.size - 1, at => at)
    .filter(at => ((subset >> at) & 1) == 1)
    .map(at => title[..at + 1].join(".") + ".txt")
}

test "companions match, whatever is beside them and wherever their title has a marker" {
  rules = any_rules()
  var title = copy words
  title[each(0..words.size)].add(each("", " (1)", " 2", "_2"))
  sources = endings.map(ending => title.join(".") + ending)
  titles: List<Text> = each(words, title)
  for subset in 0..32 {
    copies = name_copies(sources, shorter_titles(titles, subset), rules)
    stem = copies[0].trim_suffix(".mkv")
    expect copies == endings.map(ending => stem + ending)
  }
}

test "a companion that's copied alone, again and again, has one marker" {
  rules = any_rules()
  for subset in 0..32 {
    var in_use = shorter_titles(words, subset) + endings.map(ending => words.join(".") + ending)
    for _ in 0..3 {
      in_use.push(name_copy(in_use[in_use.size - 1], in_use, rules))
    }

    marker = rules.pattern.marker(rules.pattern.first_number + 2).after
    expect in_use[in_use.size - 1].replace(marker, "") == words.join(".") + endings[4]
  }
}

test "a companion whose words begin with a digit has one marker too" {
  rules = any_rules()
  var in_use: List<Text> = ["Clip.3gp", "Clip.3gp.xmp"]
  for _ in 0..3 {
    in_use.push(name_copy(in_use[in_use.size - 1], in_use, rules))
  }

  marker = rules.pattern.marker(rules.pattern.first_number + 2).after
  expect in_use[in_use.size - 1] == "Clip{marker}.3gp.xmp"
}

test "words that begin with a digit join the extension after a certain marker, with no sibling" {
  rules = any_rules()
  old_marker = each(" copy 2", " copy 999", " - Copy 7")
  marker = rules.pattern.marker(rules.pattern.first_number).after
  expect name_copy("Clip{old_marker}.3gp.xmp", [], rules) == "Clip{marker}.3gp.xmp"
}

test "a copy doesn't give its stem to a stranger's dotted words, or take a stranger's for its own" {
  short = Rules { ..in_front, limit: :bytes(24), comparison: :exact }
  expect name_copy("Film.en (1).srt", ["Copy of Film.mkv"], each(short, in_front))
    == "Copy (2) of Film.en.srt"
  expect name_copy("Film.en (1).srt", ["Film.mkv"], short) == "Copy of Film.en.srt"
  expect name_copy("Filmographies.mkv", ["Copy of Filmographie.en.srt"], short)
    == "Copy (2) of Filmogra.mkv"
  expect name_copy("Release.txt", ["Release 2.0rc1.zip"], written_in(bare.pattern, short))
    == "Release 3.txt"
}

test "dotted names that only start alike don't take each other's numbers" {
  exact = Rules { ..in_front, comparison: :exact }
  expect name_copy("john.smith.pdf", ["Copy of john.doe.pdf"], exact) == "Copy of john.smith.pdf"
}
