// Companions get matching names. Their copies are judged by their text alone, since the claims only
// know companions by the stems that were found.

import copynames { Rules, name_copies, name_copy }

import ../languages
import ../patterns { Pattern }
import ./helpers { bare, english, written_in }

test "companions get a number that's free for all of them" {
  expect name_copies(["IMG.jpg", "Notes", "img.xmp"], ["IMG copy.xmp"], english)
    == ["IMG copy 2.jpg", "Notes copy", "IMG copy 2.xmp"]
}

test "a companion with a longer extension still matches" {
  expect name_copies(["IMG.CR2.xmp", "IMG.CR2"], [], english)
    == ["IMG copy.CR2.xmp", "IMG copy.CR2"]
  expect name_copies(["Film.mkv", "Film.en.srt"], [], bare) == ["Film 2.mkv", "Film 2.en.srt"]
  expect name_copy("Film 2.en.srt", ["Film.mkv"], bare) == "Film 3.en.srt"
}

test "a companion follows the shortest of the stems that it could belong to" {
  expect name_copies(["Film.mkv", "Film.en.srt", "Film.en.forced.srt"], [], english)
    == ["Film copy.mkv", "Film copy.en.srt", "Film copy.en.forced.srt"]
}

test "companions with many dotted words still match" {
  film: List<Text> = ["Star.Wars.A.New.Hope.mkv", "Star.Wars.A.New.Hope.en.srt"]
  expect name_copies(film, ["Star.Wars.mkv"], english)
    == ["Star.Wars copy.A.New.Hope.mkv", "Star.Wars copy.A.New.Hope.en.srt"]
  expect name_copies(["Film (1).Final.Cut.HD.mkv", "Film (1).Final.Cut.HD.en.srt"], [], english)
    == ["Film copy.Final.Cut.HD.mkv", "Film copy.Final.Cut.HD.en.srt"]
}

const words: List<Text> = ["Star", "Wars", "A", "New", "Hope", "HD"]
const endings: List<Text> = [".mkv", ".en.srt", ".mkv.md5", ".7z.md5", ".en.forced.hi.srt"]

fn any_rules() -> Rules {
  under = each(english, bare, written_in(Pattern.numbered("<base>_<n>")))
  Rules { ..under, comparison: :exact, recognized: languages.patterns_of([:english]) }
}

// Each bit of `subset` adds a file that's named by some of the first words.
fn shorter_titles(title: [Text], subset: Int) -> List<Text> {
  List
    .filled_by(title.size - 1, at => at)
    .filter(at => ((subset >> at) & 1) == 1)
    .map(at => title[..at + 1].join(".") + ".txt")
}

test "companions match, whatever is beside them and wherever their title has a marker" {
  rules = any_rules()
  var title = copy words
  title[each(0..words.size)].add(each("", " (1)", " 2", "_2"))
  sources = endings.map(ending => title.join(".") + ending)
  titles: List<Text> = each(words, title)
  for subset in 0..32 {
    copies = name_copies(sources, shorter_titles(titles, subset), rules)
    stem = copies[0].trim_suffix(".mkv")
    expect copies == endings.map(ending => stem + ending)
  }
}

test "a companion that's copied alone, again and again, has one marker" {
  rules = any_rules()
  for subset in 0..32 {
    var in_use = shorter_titles(words, subset) + endings.map(ending => words.join(".") + ending)
    for _ in 0..3 {
      in_use.push(name_copy(in_use[in_use.size - 1], in_use, rules))
    }

    marker = rules.pattern.marker(rules.pattern.first_number + 2).after
    expect in_use[in_use.size - 1].replace(marker, "") == words.join(".") + endings[4]
  }
}

test "a companion whose words begin with a digit has one marker" {
  rules = any_rules()
  var in_use: List<Text> = ["Clip.3gp", "Clip.3gp.xmp"]
  for _ in 0..3 {
    in_use.push(name_copy(in_use[in_use.size - 1], in_use, rules))
  }

  marker = rules.pattern.marker(rules.pattern.first_number + 2).after
  expect in_use[in_use.size - 1] == "Clip{marker}.3gp.xmp"
}

test "words that begin with a digit join the extension after a certain marker, with no sibling" {
  rules = any_rules()
  old_marker = each(" copy 2", " copy 999", " - Copy 7")
  marker = rules.pattern.marker(rules.pattern.first_number).after
  expect name_copy("Clip{old_marker}.3gp.xmp", [], rules) == "Clip{marker}.3gp.xmp"
}
