// A sidecar is named after a whole file, and goes with that one, even where another file's name
// differs only in where its marker stands.

import copynames { Rules, companions_left_out, name_copies, plan_copies }
import random

import ../languages
import ./helpers { english, tagged }

const folder: List<Text> = ["IMG (1).jpg", "IMG.jpg (1)", "IMG.jpg (1).xmp"]

test "a sidecar's copy goes with that of its own photo" {
  expect name_copies(folder, folder, english)
    == ["IMG copy.jpg", "IMG copy 2.jpg", "IMG copy 2.jpg.xmp"]
  expect name_copies(folder.reversed(), folder, english)
    == ["IMG copy.jpg.xmp", "IMG copy.jpg", "IMG copy 2.jpg"]
  other: List<Text> = ["IMG.jpg (1)", "IMG (1).jpg", "IMG (1).jpg.xmp"]
  expect name_copies(other, other, english)
    == ["IMG copy.jpg", "IMG copy 2.jpg", "IMG copy 2.jpg.xmp"]
}

test "a sidecar doesn't go with its photo's twin, even if its own photo isn't copied" {
  expect name_copies([folder[0], folder[2]], folder, english)
    == ["IMG copy.jpg", "IMG copy 2.jpg.xmp"]
}

test "a sidecar is left out along with its own photo, and not with that photo's twin" {
  expect companions_left_out(["IMG.jpg (1).xmp"], folder, english) == ["IMG.jpg (1)"]
  expect companions_left_out(["IMG (1).jpg"], folder, english).is_empty()
}

test "a companion that isn't named after either photo goes with the first that's listed" {
  in_use = folder + ["IMG (1).txt"]
  expect name_copies([folder[2], folder[0], folder[1], in_use[3]], in_use, english)
    == ["IMG copy.jpg.xmp", "IMG copy 2.jpg", "IMG copy.jpg", "IMG copy 2.txt"]
  expect name_copies([folder[2], in_use[3]], in_use, english)
    == ["IMG copy.jpg.xmp", "IMG copy.txt"]
  expect companions_left_out(["IMG (1).txt"], in_use, english) == ["IMG (1).jpg"]
}

test "another companion stays with a sidecar whose file isn't copied, though its twins are" {
  batch: List<Text> = ["IMG.jpg (1).xmp", "IMG.jpg.xmp (1)", "IMG (1).jpg.xmp", "IMG (1).txt"]
  expect name_copies(batch, folder + batch, english)
    == ["IMG copy.jpg.xmp", "IMG copy 2.jpg.xmp", "IMG copy 3.jpg.xmp", "IMG copy.txt"]
}

test "a photo's sidecars stay together, even if it isn't copied" {
  batch: List<Text> = ["IMG (1).jpg.aae", "IMG.jpg (1).xmp", "IMG (1).jpg.xmp"]
  expect name_copies(batch, folder + batch, english)
    == ["IMG copy.jpg.aae", "IMG copy 2.jpg.xmp", "IMG copy.jpg.xmp"]
}

test "a sidecar that's pasted into another place goes with its own photo" {
  expect name_copies(folder, ["IMG (1).txt"], Rules { ..english, keeps_free_names: true })
    == ["IMG copy.jpg", "IMG copy 2.jpg", "IMG copy 2.jpg.xmp"]
}

test "a twin that's in the batch has first pick of the numbers, before a sidecar whose file isn't" {
  batch: List<Text> = ["IMG (1).txt", "IMG.jpg (1).xmp", "IMG (1).jpg"]
  expect name_copies(batch, folder + ["IMG (1).txt"], english)
    == ["IMG copy.txt", "IMG copy 2.jpg.xmp", "IMG copy.jpg"]
}

test "a photo and its sidecar are left out, though a twin of that sidecar is listed before them" {
  in_use: List<Text> = [
    "IMG (1).txt", "IMG.jpg.xmp (1)", "IMG.jpg (1)", "IMG.jpg (1).xmp", "IMG (1).jpg",
  ]
  expect companions_left_out(["IMG (1).txt"], in_use, english) == ["IMG.jpg (1)", "IMG.jpg (1).xmp"]
}

test "a name that adds a tag to a whole file's is its sidecar, unless extensions are turned off" {
  in_use: List<Text> = ["a (1).part1", "a.part1 (1)", "a.part1 (1).part2"]
  expect companions_left_out(in_use[2..], in_use, tagged) == ["a.part1 (1)"]
  expect companions_left_out(in_use[2..], in_use, Rules { ..tagged, has_extensions: false })
    == ["a (1).part1"]
}

// `usual` is the name with its marker before its tags and its extension.
type File { name: Text, usual: Text }

// Returns files with one stem, whose marker stands at each "*" in turn, and their sidecars.
fn files_of(shape: Str) -> List<File> {
  pieces = shape.split('*').list()
  usual = pieces[0] + " (1)" + pieces[1..].join("")
  var files = List<File>()
  for gap in 1..pieces.size {
    name = pieces[..gap].join("") + " (1)" + pieces[gap..].join("")
    for added in ["", ".xmp", ".xmp.bak", ".aae"] {
      files.push(File { name: name + added, usual: usual + added })
    }
  }

  files + [File { name: shape.replace("*", "") + ".xmp (1)", usual: usual + ".xmp" }]
}

fn File.is_sidecar_of(self, file: File) -> Bool { @name.starts_with(file.name + ".") }

fn File.is_twin_of(self, other: File) -> Bool { @usual == other.usual and @name != other.name }

// Whether it's named after a file in the place that `other` only looks like.
fn File.is_wrong_for(self, other: File, place: [File]) -> Bool {
  place.any(file => @is_sidecar_of(file) and file.is_twin_of(other))
}

// A sidecar is only there with its file. The first name shows where the stem ends.
fn any_place(edit rng: random.Rng) -> List<File> {
  shapes: List<Text> = ["IMG*.jpg*", "IMG*.tar.gz*", "IMG*-poster*.jpg*"]
  all = files_of(shapes[rng.below(3)]) + files_of("IMG*.raw*").first_items(rng.below(9))
  var place: List<File> = [File { name: "IMG (1).txt", usual: "IMG (1).txt" }]
  for file in all {
    if rng.below(3) > 0 and all.all(other => not file.is_sidecar_of(other) or place.has(other)) {
      place.push(file)
    }
  }

  rng.shuffle(edit place)
  place
}

const brackets_only = Rules { ..tagged, recognized: [languages.number_in_brackets] }

fn markers_of(batch: [File], place: [File]) -> List<Text> {
  plan_copies(batch.map(file => file.name), place.map(file => file.name), brackets_only)
    .map(duplicate => duplicate.target.stem())
}

test "in any batch, a sidecar gets its own file's marker, and never that of one that looks like it" {
  var rng = random.new(each(0..1000))
  place = any_place(edit rng)
  batch = List.filled_by(2 + rng.below(8), _ => place[rng.below(place.size)])
  markers = markers_of(batch, place)
  for a, sidecar in batch {
    for b, other in batch {
      if sidecar.is_wrong_for(other, place) { expect markers[a] != markers[b] }
      if sidecar.is_sidecar_of(other)
          and batch[..a].count(file => file == sidecar) == batch[..b].count(file => file == other) {
        expect markers[a] == markers[b]
      }
    }
  }
}

test "companions go by the order in which they're listed, if that misplaces no sidecar" {
  var rng = random.new(each(0..1000))
  place = any_place(edit rng)
  batch = place.first_items(2 + rng.below(5))
  rounds =
    List.filled_by(batch.size, at => batch[..at].count(file => file.usual == batch[at].usual))
  for a, sidecar in batch {
    for b, other in batch {
      is_wrong = sidecar.is_wrong_for(other, place)
        or place.any(file => other.is_sidecar_of(file) and sidecar.is_wrong_for(file, place))
      belong_together = sidecar.is_sidecar_of(other) or place.any(file => {
        sidecar.is_sidecar_of(file)
          and other.is_sidecar_of(file)
          and place.any(twin => twin.is_twin_of(file))
      })

      if (if rounds[a] == rounds[b] { is_wrong } else { belong_together }) { return }
    }
  }

  expect markers_of(batch, place)
    == rounds.map(round => "IMG" + english.pattern.marker(round + 1).after)
}

test "a file that has a twin is left out just when its sidecars are, and then they all match" {
  var rng = random.new(each(0..1000))
  place = any_place(edit rng)
  in_use = place.map(file => file.name)
  selection = List.filled_by(1 + rng.below(3), _ => place[rng.below(place.size)])
  left_out = companions_left_out(selection.map(file => file.name), in_use, brackets_only)
  batch = selection + place.filter(file => left_out.has(file.name))
  for file in place.filter(file => place.any(other => other.is_twin_of(file))) {
    for sidecar in place.filter(other => other.is_sidecar_of(file)) {
      expect batch.has(sidecar) == batch.has(file)
    }
  }

  markers = markers_of(batch, place)
  expect markers[selection.size..].all(marker => markers[..selection.size].has(marker))
  expect companions_left_out(batch.map(file => file.name), in_use, brackets_only).is_empty()
}
