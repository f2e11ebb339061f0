// Fills a folder by copying batches of its names again and again, and looks at each batch the way a
// user would: by its new names, and by how they're read afterward.

import random
import unicode

import ./languages
import ./markers { Recognizer }
import ./patterns { Pattern }
import ./tags
import ./tests/helpers { pick }

// There are few of each, so that names often collide.
const words: List<Text> = [
  "Budget",
  "budget",
  "Quarterly",
  "Café",
  "Cafe\u{301}",
  "🇫🇷",
  "報告",
  "2",
  "3",
  "2024",
  "007",
  "v1.2",
  "copy",
  "Kopie",
  "- Copy",
  "(2)",
  "(1982)",
  "Copy of",
  ".env",
  "-",
]

const separators = ascii_set(" -")

const endings: List<Text> = ["", "", ".c", ".C", ".xlsx", ".tar.gz", ".en.srt", ".c.xmp"]
const late_endings: List<Text> = [".c (1)", ".c - Copy", ".c 2", ".c (1982)"]

const tagged_endings: List<Text> = [
  "-poster.c",
  "-POSTER.xlsx",
  "-trailer.en.srt",
  "_files",
  "_files (1)",
  "-poster copy.c",
  "-poster 2.c",
  "-poster (1982).c",
  "-poster final.c",
  "-fanart (1)@2x.c",
  "@3x.c (1)",
  ".c (1).xmp",
  ".c.part1",
  ".part01.rar",
  ".7z.001",
]

fn any_rules(edit rng: random.Rng) -> Rules {
  patterns = [
    languages.pattern(:english),
    languages.pattern(:german, :dash),
    languages.pattern(:portuguese, :phrase),
    languages.pattern(:japanese, :phrase),
    languages.number_in_brackets,
    languages.bare_number,
    Pattern.numbered("<base>_<n>"),
    Pattern("<base> (another copy)", "<base> #<n>"),
  ]

  most = 12 + rng.below(30)
  limits: List<Limit> = [
    :bytes(most),
    :utf16_units(most),
    :code_points(most),
    :graphemes(most),
    :unlimited,
  ]
  comparisons: List<Comparison> = [:exact, :normalized, :ignore_case]
  Rules {
    pattern: pick(edit rng, patterns),
    limit: pick(edit rng, limits),
    comparison: pick(edit rng, comparisons),
    has_extensions: rng.below(5) > 0,
  }
}

fn any_folder(edit rng: random.Rng, choices: [Text]) -> List<Text> {
  var folder = List<Text>()
  for _ in 0..=rng.below(4) {
    stem = List.filled_by(1 + rng.below(4), _ => pick(edit rng, words)).join(" ")
    for _ in 0..=rng.below(3) { folder.push_unique(stem + pick(edit rng, choices)) }
  }

  folder
}

fn are_same(a: Str, b: Str, rules: Rules) -> Bool {
  match rules.comparison {
    :ignore_case => unicode.nfc(unicode.lower(a)) == unicode.nfc(unicode.lower(b))
    :normalized => unicode.nfc(a) == unicode.nfc(b)
    else => a == b
  }
}

fn fits(name: Str, rules: Rules) -> Bool {
  match rules.limit {
    :bytes(most) => name.bytes.size <= most
    :utf16_units(most) => name.to_utf16().size <= most
    :code_points(most) => name.char_list().size <= most
    :graphemes(most) => unicode.graphemes(name).count() <= most
    :unlimited => true
  }
}

fn check_names(batch: [Duplicate], folder: [Text], rules: Rules) {
  markers = List.filled_by(folder.size + batch.size + 1, at => rules.pattern.marker(at + 1))
  for at, duplicate in batch {
    Duplicate { source, target } = duplicate
    expect fits(target.name(), rules)
    expect not folder.any(name => are_same(name, target.name(), rules))
    expect markers.has(target.marker) and target.extension == source.extension
    expect target.tags == source.tags and target.name() == target.stem() + source.ending()
    expect batch.any(other => {
      are_same(other.source.base, source.base, rules) and other.source.base.starts_with(target.base)
    })

    if rules.limit is :unlimited { expect are_same(target.base, source.base, rules) }
    for other in batch[..at] {
      expect not are_same(other.target.name(), target.name(), rules)
      if are_same(other.source.base, source.base, rules) { expect other.target.base == target.base }
    }
  }
}

// Companions that are each listed once get one stem.
fn check_companions(batch: [Duplicate], rules: Rules) {
  once = batch.filter(duplicate => {
    batch.count(other => are_same(other.source.name(), duplicate.source.name(), rules)) == 1
  })

  for a in once {
    for b in once {
      expect (a.target.stem() == b.target.stem())
        == are_same(a.source.stem(), b.source.stem(), rules)
    }
  }
}

// Judges a copy by its text alone, knowing which of the words above make a marker.
fn check_words(duplicate: Duplicate) {
  kept = duplicate.target.base.lower_ascii().trim_chars(separators)
  expect not [" copy", " kopie", " (2)", "のコピー", "(another copy)"].any(
    end => kept.ends_with(end)
  )
  expect not ["copy of ", "cópia de "].any(start => {
    duplicate.target.base.lower_ascii().starts_with(start)
  })

  // A year never goes with the old marker, and 007 only does straight after a copy word.
  dropped = duplicate.source.marker.after.lower_ascii()
  expect not dropped.contains("2024") and not dropped.contains("1982")
  labeled = [" copy", " kopie", "のコピー"].sum(word => dropped.count(word + " 007"))
  expect dropped.count(" 007") == labeled
}

// Reads the new names as a later call would, with nothing to go on but the folder.
fn check_reading(batch: [Duplicate], folder: [Text], rules: Rules) {
  names = batch.map(duplicate => duplicate.target.name())
    + batch.map(duplicate => duplicate.source.name())
  readings = split_all(names + folder, rules)

  recognizer = Recognizer([rules.pattern] + rules.recognized)
  for at, reading in readings[..batch.size] {
    // The new names are evidence too. If they change how a source is read, its copy follows suit.
    if readings[batch.size + at] != batch[at].source { continue }

    // A marker in the middle of a base stays. That of "Plan copy.c (1).xmp" comes to light once no
    // other follows the ".c".
    source = batch[at].source
    if reading.extension != source.extension
        and source.marker.after != ""
        and batch[at].target.marker.after == "" {
      continue
    }

    has_one_marker = recognizer.layers(reading.stem()).any(layer => layer.inner == reading.base)
    expect has_one_marker

    // Nothing in "Copy of Film.en.srt" itself says whose ".en" is, nor does a tag always come
    // off there. "Plan - copy" has the dash in its marker even if it was made from "Plan -".
    target = batch[at].target
    has_open_end = target.marker.after.is_empty() and reading.ending() != target.ending()
    if not has_open_end and not target.base.ends_with(" -") { expect reading == target }
  }
}

// A base keeps one character. If a number follows that in the place of the copy's own, it has to be
// kept too, along with enough that it doesn't look like a marker.
fn shortest_base(base: Str, rules: Rules) -> Str {
  from base

  first = unicode.first_graphemes(base, 1)
  lead = rules.pattern.marker(2).after.cut('2').0
  rest = base[first.size..].strip_prefix(lead) else return first
  if lead is not " " | " (" | "_" | " #" or rest.get(0) is not some('0'..='9') { return first }
  (numbers, more) = unicode.split_prefix_where(rest, c => c is '0'..='9' | ' ' | '-' | '_' | ')')
  base[..first.size + lead.size + numbers.size + unicode.first_graphemes(more, 1).size]
}

// A batch is only refused if the shortest base is too much beside a marker that it could need.
fn check_refusal(refusal: CannotName, sources: [Text], folder: [Text], rules: Rules) {
  expect refusal.reason == :no_room and sources.has(refusal.source)
  source = split(refusal.source, sources + folder, rules)
  first = split_all(sources + folder, rules)
      .first_where(other => are_same(other.base, source.base, rules))
    else source
  shortest = Parts { ..source, base: shortest_base(first.base, rules) }
  expect [1, folder.size + sources.size + 1].any(number => {
    not fits(Parts { ..shortest, marker: rules.pattern.marker(number) }.name(), rules)
  })
}

// As a later call reads them, no new name has the stem of an old one.
fn check_strangers(batch: [Duplicate], folder: [Text], rules: Rules) {
  readings = split_all(folder + batch.map(duplicate => duplicate.target.name()), rules)
  for made in readings[folder.size..] {
    expect not readings[..folder.size].any(other => are_same(other.stem(), made.stem(), rules))
  }
}

fn check_left_out(selection: [Text], folder: [Text], rules: Rules) {
  sources = selection + companions_left_out(selection, folder, rules)
  expect companions_left_out(sources, folder, rules).is_empty()
  batch = plan_copies(sources, folder, rules) catch e {
    check_refusal(e, sources, folder, rules)
    return
  }

  for added in batch[selection.size..] {
    expect batch[..selection.size].any(selected => {
      selected.target.base == added.target.base and selected.target.marker == added.target.marker
    })
  }
}

fn run_history(seed: Int, choices: [Text], declared: [tags.Tag] = []) {
  var rng = random.new(seed)
  rules = Rules { ..any_rules(edit rng), tags: declared }
  var folder = any_folder(edit rng, choices)
  for round in 0..5 {
    sources = List.filled_by(1 + rng.below(6), _ => pick(edit rng, folder))
    if round == seed % 5 { check_left_out(sources, folder, rules) }
    batch = plan_copies(sources, folder, rules) catch e {
      check_refusal(e, sources, folder, rules)
      continue
    }

    expect batch.map(duplicate => duplicate.source.name()) == sources
    check_names(batch, folder, rules)
    check_companions(batch, rules)
    for duplicate in batch { check_words(duplicate) }
    check_reading(batch, folder, rules)
    check_strangers(batch, folder, rules)
    folder.extend(batch.map(duplicate => duplicate.target.name()))
  }
}

// Returns the positions of the free names that join no stranger, and fit as their companions do.
fn keepable(sources: [Text], place: [Text], rules: Rules) -> List<Int> {
  readings = split_all(place + sources, rules)
  List.filled_by(sources.size, at => at).filter(at => {
    stem = readings[place.size + at].stem()
    not (place + sources[..at]).any(name => are_same(name, sources[at], rules))
      and not readings[..place.size].any(other => are_same(other.stem(), stem, rules))
      and readings[place.size..].all(other => {
        not are_same(other.stem(), stem, rules) or fits(other.name(), rules)
      })
  })
}

// Whether keeping all of those would leave another copy with a shorter base than one of them, or
// make one a stranger's companion.
fn breaks_a_rule(free: [Int], sources: [Text], place: [Text], rules: Rules) -> Bool {
  others = List.filled_by(sources.size, at => at).filter(at => not free.has(at))
  marked = plan_copies(others.map(at => sources[at]), place + sources, rules) catch _ {
    return false
  }

  kept = free.map(at => sources[at])
  before = split_all(kept + place + others.map(at => sources[at]), rules)
  after = split_all(kept + place + marked.map(other => other.target.name()), rules)
  before[..kept.size].any(own => marked.any(other => {
    are_same(other.source.base, own.base, rules)
      and not are_same(other.target.base, own.base, rules)
  }))
    or after[..kept.size].any(own => {
      after[kept.size..][..place.size].any(other => are_same(other.stem(), own.stem(), rules))
    })
}

fn check_paste(batch: [Duplicate], place: [Text], rules: Rules) {
  sources = batch.map(duplicate => duplicate.source.name())
  free = keepable(sources, place, rules)
  expect free.all(at => batch[at].is_kept()) != breaks_a_rule(free, sources, place, rules)
  for at, duplicate in batch {
    Duplicate { source, target } = duplicate
    if target == source { expect free.has(at) }
    expect fits(target.name(), rules)
    for other in batch[..at] {
      expect not are_same(other.target.name(), target.name(), rules)
      if are_same(other.source.base, source.base, rules) {
        expect are_same(other.target.base, target.base, rules)
      }
    }
  }

  // The others are named as a batch of their own is with the setting off.
  kept = batch.filter(duplicate => duplicate.target == duplicate.source)
  others = batch.filter(duplicate => duplicate.target != duplicate.source)
  expect others
    == plan_copies(
      others.map(duplicate => duplicate.source.name()),
      place + kept.map(duplicate => duplicate.target.name()),
      Rules { ..rules, keeps_free_names: false },
    )
}

// Pastes batches from one folder into another, which starts with some of the same names.
fn run_pastes(seed: Int, choices: [Text], declared: [tags.Tag]) {
  var rng = random.new(seed)
  rules = Rules { ..any_rules(edit rng), tags: declared, keeps_free_names: true }
  origin = any_folder(edit rng, choices)
  var place = origin.filter(_ => rng.below(4) == 0)
  for round in 0..3 {
    sources = List.filled_by(1 + rng.below(6), _ => pick(edit rng, origin))
    if round == seed % 3 { check_left_out(sources, place, rules) }
    batch = plan_copies(sources, place, rules) catch e {
      check_refusal(e, sources, place, rules)
      continue
    }

    expect batch.map(duplicate => duplicate.source.name()) == sources
    check_paste(batch, place, rules)
    check_strangers(batch, place, rules)
    place.extend(batch.map(duplicate => duplicate.target.name()))
  }
}

test "any text at all can be copied, and its copy can be too" (names: List<Text>, seed: u16) {
  var rng = random.new(seed)
  rules = Rules { ..any_rules(edit rng), comparison: :normalized }
  var folder = names.filter(name => not name.is_empty())
  for _ in 0..2 {
    batch = plan_copies(folder, [], rules) catch e {
      check_refusal(e, folder, folder, rules)
      return
    }

    check_names(batch, folder, rules)
    folder.extend(batch.map(duplicate => duplicate.target.name()))
  }
}

test "every batch keeps the rules" {
  set_time_limit(120s)
  for seed in 0..300 { run_history(seed, endings) }
}

test "every batch keeps the rules where something follows an extension" {
  set_time_limit(120s)
  for seed in 0..300 { run_history(seed, endings + late_endings) }
}

test "every batch keeps the rules with tags" {
  set_time_limit(120s)
  for seed in 0..300 {
    run_history(seed, endings + late_endings + tagged_endings, tags.common)
  }
}

test "every paste keeps the rules" {
  set_time_limit(120s)
  for seed in 0..300 {
    run_pastes(seed, endings + late_endings, [])
    run_pastes(seed, endings + late_endings + tagged_endings, tags.common)
  }
}

test "keeping free names changes nothing where every source's name is in use" {
  var rng = random.new(each(0..100))
  off = Rules { ..any_rules(edit rng), tags: tags.common }
  on = Rules { ..off, keeps_free_names: true }
  folder = any_folder(edit rng, endings + late_endings + tagged_endings)
  sources = List.filled_by(1 + rng.below(6), _ => pick(edit rng, folder))
  batch = plan_copies(sources, folder, off) catch refusal {
    expect plan_copies(sources, folder, on) fails refusal
    return
  }

  expect plan_copies(sources, folder, on) == batch
}
