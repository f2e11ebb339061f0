// Copies batches in a folder again and again, and compares every new name with a plain model's.
//
// The model never reads a name. It builds each one from a base, a marker, tags and an extension,
// and remembers which was which. So it knows that 2024 is part of "Budget 2024", and that a copy of
// a copy has the same base, whatever the package makes of them. It calls none of the package's
// code.

import copynames { CannotName, Comparison, Rules, companions_left_out, name_copies }
import random
import unicode

import ../languages
import ../patterns { Pattern }
import ../tags
import ./helpers { pick }

// `late` is an end of the stem that another program wrote after the tags or the extension.
type Item {
  base: Text,
  stem: Text,
  tags: Text = "",
  extension: Text,
  late: Text = "",
  is_late_after_tags: Bool = false,
}

fn Item.name(self) -> Text {
  front = @stem.trim_suffix(@late) + @tags
  if @is_late_after_tags { front + @late + @extension } else { front + @extension + @late }
}

fn Item.ending(self) -> Text { @tags + @extension }

type Style = word | dash | phrase | brackets | bare | underscore

fn Style.pattern(self) -> Pattern {
  match self {
    :word => languages.pattern(:english)
    :dash => languages.pattern(:german, :dash)
    :phrase => languages.pattern(:spanish, :phrase)
    :brackets => languages.number_in_brackets
    :bare => languages.bare_number
    :underscore => Pattern.numbered("<base>_<n>") catch e { panic("{e}") }
  }
}

fn Style.first_number(self) -> Int {
  if self is :bare | :underscore { 2 } else { 1 }
}

fn Style.stem(self, base: Str, n: Int) -> Text {
  match self {
    :word => if n == 1 { "{base} copy" } else { "{base} copy {n}" }
    :dash => if n == 1 { "{base} - Kopie" } else { "{base} - Kopie ({n})" }
    :phrase => if n == 1 { "Copia de {base}" } else { "Copia ({n}) de {base}" }
    :brackets => "{base} ({n})"
    :bare => "{base} {n}"
    :underscore => "{base}_{n}"
  }
}

type Folder {
  style: Style,
  most_bytes: Size?,
  ignores_case: Bool,
  has_tags: Bool,
  items: List<Item> = [],
}

fn Folder.rules(self) -> Rules {
  Rules {
    pattern: @style.pattern(),
    limit: if @most_bytes is some(most) { :bytes(most) } else { :unlimited },
    comparison: if @ignores_case { Comparison.ignore_case } else { :exact },
    tags: if @has_tags { tags.common } else { [] },
  }
}

fn Folder.same(self, a: Str, b: Str) -> Bool {
  if @ignores_case { a.equals_no_case_ascii(b) } else { a == b }
}

fn Folder.fits(self, name: Str) -> Bool { name.size <= (@most_bytes else name.size) }

// Adds a copy of each source and returns them, or returns none if there's no room.
fn Folder.copy_all(edit self, sources: [Item]) -> List<Item>? {
  var copies = List<Item?>.filled(sources.size, none)
  for first, source in sources {
    if copies[first] is not none { continue }
    members =
      List.filled_by(sources.size, at => at).filter(at => @same(sources[at].base, source.base))
    for member, item in try @copies_of_family(members.map(at => sources[at])) {
      copies[members[member]] = item
      @items.push(item)
    }
  }

  copies.filter_map(item => item)
}

// Does the same for sources from another place, which keep their names where they can.
fn Folder.paste_all(edit self, sources: [Item]) -> List<Item>? {
  positions = List.filled_by(sources.size, at => at)
  var kept = positions.filter(at => @may_keep(sources, at))
  loop {
    others = positions.filter(at => not kept.has(at))
    var trial = Folder { ..self, items: @items + sources }
    var pasted = copy sources
    for other, item in try trial.copy_all(others.map(at => sources[at])) {
      pasted[others[other]] = item
    }

    parted = kept.filter(at => others.any(other => {
      @same(sources[at].base, sources[other].base)
        and not @same(pasted[at].base, pasted[other].base)
    }))

    if parted.is_empty() {
      @items.extend(pasted)
      return pasted
    }

    kept.retain(at => not parted.has(at))
  }
}

fn Folder.may_keep(self, sources: [Item], at: Int) -> Bool {
  source = sources[at]
  not (@items + sources[..at]).any(item => @same(item.name(), source.name()))
    and not @items.any(item => @same(item.stem, source.stem))
    and sources.all(other => not @same(other.stem, source.stem) or @fits(other.name()))
}

fn Folder.copies_of_family(self, family: [Item]) -> List<Item>? {
  var base = copy family[0].base, lowest = @style.first_number()
  loop {
    numbers = @numbers(family, base, lowest)
    copies = List.filled_by(family.size, at => Item {
      base,
      stem: @style.stem(base, numbers[at]),
      tags: family[at].tags,
      extension: family[at].extension,
    })

    too_long = copies.first_where(item => not @fits(item.name())) else return copies
    base = try @cut(base, too_long.name().size - (try @most_bytes))
    lowest = numbers[0]
  }
}

// Companions that have been listed equally often share a number. Any other source gets the next one
// that's free, or that shows the base to be too long.
fn Folder.numbers(self, family: [Item], base: Str, lowest: Int) -> List<Int> {
  rounds = List.filled_by(family.size, at => {
    family[..at].count(
      other => @same(other.stem + other.ending(), family[at].stem + family[at].ending())
    )
  })

  var numbers = List<Int?>.filled(family.size, none), next = lowest
  for at, source in family {
    if numbers[at] is not none { continue }
    companions = List
      .filled_by(family.size, other => other)
      .filter(other => @same(family[other].stem, source.stem) and rounds[other] == rounds[at])
    while @items.any(item => @same(item.stem, @style.stem(base, next)))
        and companions.all(other => @fits(@style.stem(base, next) + family[other].ending())) {
      next += 1
    }

    for other in companions { numbers[other] = next }
    next += 1
  }

  numbers.filter_map(number => number)
}

fn Folder.left_out(self, selection: [Item]) -> List<Text> {
  var counted = copy selection
  for item in @items {
    if selection.any(selected => @same(selected.stem, item.stem))
        and not counted.any(
          other => @same(other.stem + other.ending(), item.stem + item.ending())
        ) {
      counted.push(item)
    }
  }

  counted[selection.size..].map(item => item.name())
}

// Returns the longest start of the base that saves enough bytes and ends well.
fn Folder.cut(self, base: Str, excess: Int) -> Text? {
  var kept = copy base
  while kept.size > base.size - excess or not ends_well(kept) or @style.renumbers(base, kept) {
    _ = try kept.pop()
  }

  kept
}

// Whether a copy of `kept` with only a number would have it where `base` has one of its own.
fn Style.renumbers(self, base: Str, kept: Str) -> Bool {
  lead = match self {
    :brackets => " ("
    :bare => " "
    :underscore => "_"
    else => return false
  }

  base.strip_prefix(kept + lead) is some(rest) and rest.get(0) is some('0'..='9')
}

// In the bases below, any other cut splits a number, or leaves a separator, a tag or a possible
// marker.
fn ends_well(kept: Str) -> Bool {
  if kept.ends_with("-poster") { return false }
  kept.ends_with("007")
    or kept.ends_with("(1850")
    or (kept.char_list().last() is some(last) and unicode.is_letter(last))
}

// Each number here belongs to its name, even beside a name that lacks it.
const bases: List<Text> = [
  "Budget",
  "BUDGET",
  "Budget 2024",
  "Budget 2025",
  "Budget 2024 draft",
  "Budget (1850)",
  "Budget_2024",
  "Agent",
  "Agent 007",
  "Agent 007 returns",
  "Photocopy",
  "Résumé of 500",
  "報告書 1999",
]

// The tags and the extension of what may go with a file.
const tagged_endings: List<(Text, Text)> = [
  ("-poster", ".jpg"),
  ("-Trailer", ".en.srt"),
  ("_files", ""),
  ("-fanart@2x", ".png"),
  (".part01", ".rar"),
  (".7z.001", ""),
  (".7z.002", ""),
]

// What other programs put before and after a base.
const old_markers: List<(Text, Text)> = [
  ("", ""),
  ("", " copy"),
  ("", " copy 7"),
  ("", " - Copy (2)"),
  ("", " (3)"),
  ("", " (copie 2)"),
  ("", " — копия"),
  ("", "のコピー"),
  ("", " 的副本 2"),
  ("Copy of ", ""),
  ("Kopie (4) von ", ""),
]

fn any_folder(edit rng: random.Rng, has_tags: Bool) -> Folder {
  var folder = Folder {
    style: pick(edit rng, Style.all),
    most_bytes: if rng.below(3) == 0 { none } else { 14 + rng.below(20) },
    ignores_case: rng.below(2) == 0,
    has_tags,
  }

  // Once "Copia de Film.en.srt" is shortened, nothing says that ".en" isn't part of its base.
  has_open_end = folder.style is :phrase and folder.most_bytes is not none
  endings: List<Text> = ["", ".c", ".tar.gz"] + if has_open_end { [] } else { [".en.srt"] }
  for _ in 0..=rng.below(5) {
    base = pick(edit rng, bases + if has_tags { ["Agent-poster final"] } else { [] })
    var stem = copy base, late = ""
    for _ in 0..rng.below(4) {
      (before, after) = pick(edit rng, old_markers)
      stem = before + stem + after
      if not late.is_empty() or rng.below(3) == 0 { late.add(after) }
    }

    for extension in [".mkv"] + endings.filter(_ => rng.below(3) == 0) {
      folder.items.push(Item {
        base,
        stem,
        extension,
        late: if rng.below(4) == 0 { "" } else { late },
      })
    }

    for (tag, extension) in tagged_endings {
      // Nor does anything say that a tag without a dot isn't.
      if not has_tags or rng.below(3) > 0 or (has_open_end and not tag.starts_with(".")) {
        continue
      }

      folder.items.push(Item {
        base,
        stem,
        tags: tag,
        extension,
        late: if rng.below(4) == 0 { "" } else { late },
        is_late_after_tags: rng.below(2) == 0,
      })
    }
  }

  folder
}

fn run_history(seed: Int, has_tags: Bool = false) {
  var rng = random.new(seed)
  var folder = any_folder(edit rng, has_tags)
  for _ in 0..6 {
    in_use = folder.items.map(item => item.name())
    sources = List.filled_by(1 + rng.below(6), _ => pick(edit rng, folder.items))
    names = sources.map(item => item.name())
    expect companions_left_out(names, in_use, folder.rules()) == folder.left_out(sources)
    if folder.copy_all(sources) is some(expected) {
      expect name_copies(names, in_use, folder.rules()) == expected.map(item => item.name())
    } else {
      expect name_copies(names, in_use, folder.rules()) fails CannotName { reason: :no_room, .. }
      return
    }
  }
}

test "every new name is the model's" { run_history(each(0..300)) }

test "every new name is the model's with tags" { run_history(each(0..300), has_tags: true) }

// Pastes from one folder into another, which starts with some of the same items. A tag or a dotted
// word needs its ".mkv" to show where the stem ends, so that's always there or in the batch.
fn run_pastes(seed: Int, has_tags: Bool) {
  var rng = random.new(seed)
  origin = any_folder(edit rng, has_tags)
  films = origin.items.filter(item => item.extension == ".mkv")
  shared_stems = films.filter(_ => rng.below(3) == 0).map(item => copy item.stem)
  var folder = Folder {
    ..origin,
    items: origin.items.filter(item => {
      shared_stems.has(item.stem) and (item.extension == ".mkv" or rng.below(2) == 0)
    }),
  }

  rules = Rules { ..folder.rules(), keeps_free_names: true }
  for _ in 0..3 {
    var sources = List.filled_by(1 + rng.below(6), _ => pick(edit rng, origin.items))
    for film in films {
      if sources.any(item => item.stem == film.stem) and not (folder.items + sources).has(film) {
        sources.push(film)
      }
    }

    in_use = folder.items.map(item => item.name())
    names = sources.map(item => item.name())
    if folder.paste_all(sources) is some(expected) {
      expect name_copies(names, in_use, rules) == expected.map(item => item.name())
    } else {
      expect name_copies(names, in_use, rules) fails CannotName { reason: :no_room, .. }
    }
  }
}

test "every pasted name is the model's" { run_pastes(each(0..300), each(false, true)) }

// `stet test --for 5m` goes on to histories that haven't been tried.
test "every new name is the model's in any history" (seed: u32) {
  run_history(seed)
  run_history(seed, has_tags: true)
  run_pastes(seed, has_tags: seed % 2 == 0)
}
