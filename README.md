# copynames
A Stet package that names copies of things, such as files, layers and documents. It knows earlier copy markers in twelve languages, and tells them from numbers that belong to the name. So a copy of "Budget 2024" isn't "Budget 2025", and a copy of that copy has no pile of labels.

Add it to a program with `stet add PATH/TO/THIS/FOLDER my/copynames`.

```stet
import my/copynames { Rules }
import my/copynames/languages

fn main() {
  rules = Rules { pattern: languages.pattern(:english), limit: :bytes(255), comparison: :ignore_case }
  in_use: List<Text> = ["Budget 2024.xlsx", "IMG.jpg", "IMG.xmp", "IMG copy.xmp"]

  // Budget 2024 copy.xlsx
  Console.print(copynames.name_copy("Budget 2024.xlsx", in_use, rules))

  // IMG copy 2.jpg, IMG copy 2.xmp
  Console.print(copynames.name_copies(["IMG.jpg", "IMG.xmp"], in_use, rules).join(", "))

  // Plan
  Console.print(copynames.split("Kopie von Plan - Copie (2).txt", in_use, rules).base)
}
```

demo/main.stet is a longer program.

| Call | What it returns |
|-|-|
| `name_copy(source, in_use, rules)` | A name for one copy. |
| `name_copies(sources, in_use, rules)` | A name for each source, in order. List a source several times for several copies. |
| `plan_copies(sources, in_use, rules)` | The same batch, as the `Parts` of each `source` and `target`. |
| `split(name, in_use, rules)` | A name's `Parts`: its `base`, `marker`, `tags` and `extension`, any `inner_marker` among the last two, and any `late_marker` after them. |
| `split_all(names, rules)` | The `Parts` of every name in one place. |
| `companions_left_out(selection, in_use, rules)` | The names in use that share a selected name's stem and aren't selected, each once and in order. Add them to the batch to keep sets together. |

A marker after an extension is read as if it stood before it, so "Report.pdf (1)" gives "Report copy.pdf". A bare number there stays in the base. Beside that name, "Report.pdf (1).xmp" is its companion, and gives "Report copy.pdf.xmp". Such a sidecar goes with the very file that it's named after, and never with a "Report (1).pdf" that's there too.

The first three fail with `CannotName` if a source's name is empty, if the limit leaves no room for a base, or if your own comparison can't tell the new names apart. Then the whole batch fails.

The package keeps nothing between calls and touches no files. Add the new names to `in_use` before the next call, and if others may write to the same place, create each copy in a way that fails if its name exists. Each call reads all of `in_use`, so prefer one batch to many calls: 100,000 files take about two seconds, or up to about five with tags or if all have to be shortened. The time and memory for one copy grow in proportion to the place. A batch that keeps some names and marks others reads the place twice, and takes up to about seven. The exception is thousands of names that are cut to one base but differ in its case, where twice as many take four times as long.

## Rules
| Field | What it says |
|-|-|
| `pattern` | How new names are written. |
| `limit` | `:bytes(n)`, `:utf16_units(n)`, `:code_points(n)`, `:graphemes(n)` or `:unlimited`, for the whole name. |
| `comparison` | `:exact`, `:normalized` (an accent may be a separate character), `:ignore_case` (that too), or `:by_key(f)` with a function of yours. |
| `recognized` | The other patterns to look for in old names. By default it's all the ready-made ones, and `languages.patterns_of([:english, :german])` gives fewer. |
| `has_extensions` | True by default. Turn it off for things that aren't files. |
| `special_extensions` | Extensions that are more than a dot and a word, such as ".tar.gz". |
| `tags` | What may stand between a stem and its extension. There are none by default. |
| `keeps_free_names` | False by default. Turn it on to paste into another place, where a free name needs no marker. |

| Pattern | The first two copies of "Plan" |
|-|-|
| `languages.pattern(:english)` | Plan copy, Plan copy 2 |
| `languages.pattern(:german, :dash)` | Plan - Kopie, Plan - Kopie (2) |
| `languages.pattern(:french, :brackets)` | Plan (copie), Plan (copie 2) |
| `languages.pattern(:spanish, :phrase)` | Copia de Plan, Copia (2) de Plan |
| `languages.number_in_brackets` | Plan (1), Plan (2) |
| `languages.bare_number` | Plan 2, Plan 3 |
| `Pattern("<base> draft", "<base> draft <n>")` | Plan draft, Plan draft 2 |
| `Pattern.numbered("<base>_v<n>")` | Plan_v2, Plan_v3 |

`Pattern` is in `my/copynames/patterns`. The languages are English, German, Dutch, Swedish, French, Spanish, Italian, Portuguese, Russian, Japanese, Chinese and Korean.

Declaring a pattern fails with `BadTemplate`, which gives the reason. One is that the numbered form only adds a bare number next to the base, as "Copy of <base> <n>" does to "Copy of <base>", since "Copy of Week 5" could then be a copy of "Week 5" or of "Week". Give the number brackets or a word of its own, or number every copy.

## Pasting into another place
With `keeps_free_names`, `in_use` is just the place that you paste into, and a source's own name counts only if you list it.

```stet
pasting = Rules { ..rules, keeps_free_names: true }

// Plan copy.txt, Memo.txt
Console.print(copynames.name_copies(["Plan.txt", "Memo.txt"], ["Plan.txt"], pasting).join(", "))
```

A source keeps a name that isn't in use, spelled as it was, with any old markers. Of sources with equal names, only the first does. In a plan, its `target` equals its `source`. The other sources are named as a batch of their own, with the kept names in use too. Splitting and `companions_left_out` don't depend on the setting.

A free name still gets a marker where keeping it would break another rule:
- It's longer than the limit.
- It would be the companion of a name in use. Beside "Film.mkv", "Film.srt" gives "Film copy.srt".
- A companion in the batch can't keep its name, or another copy with its base has to be cut. Then they all get markers, so that they still match.

So paste a set in one batch. With nothing in use, "index.html", "index.css" and "index.js" then all keep their names. Pasted one at a time, they give "index.html", "index copy.css" and "index copy 2.js", which breaks whatever refers to them.

## Tags
A tag ties a file to a shorter stem, as "-poster" does in "Film-poster.jpg". A copy has its marker before its tags, so "page.html" and "page_files" give "page copy.html" and "page copy_files".

```stet
import my/copynames/tags { Tag }

rules = Rules { ..rules, tags: tags.common + [Tag("-dark")] }
```

`tags.common` has "-poster", "-fanart", "-trailer", "_files", "@<n>x", ".part<n>", ".7z.<n>" and ".zip.<n>", where `<n>` is any ASCII digits. `Tag` fails with `BadTag` if its text has two `<n>`, has no letter outside `<n>`, or begins with a letter, a digit or `<n>`.

Tags match in any case, may follow one another, and may have dotted words after them. One that begins with a dot always comes off. Any other comes off if it follows a certain marker or one in your pattern, or if another name has the stem that's left, markers aside, with another tag or none. So "wanted-poster.jpg" alone gives "wanted-poster copy.jpg". A marker after a tag is read as if it stood before it. A bare number there is a marker wherever it would be with no tags declared, so beside "page.html" and "page_files", "page_files 2" gives "page copy_files".

## Which numbers count copies
A number under 1000 always does if it comes with a word, as in "Plan copy 7", or in brackets. Any other counts copies only if the original is among the siblings, and so are more than half of the numbers up to it, in any pattern. Otherwise it stays in the base, with its word, as in "Marketing copy 2024". "Photo 2" beside "Photo" is a copy. "Apollo 13" beside "Apollo" isn't, and nor is "Chapter 2" beside "Chapter 1". But "Budget 2024" is a copy where "Budget" and over a thousand of its numbered copies really are there.

A labeled copy stands in for its original, and so does a name that would be cut to it. The numbers still have to be there, on that name's base, whole or cut. How many other names there are never matters.

A title with a bare 1 beside it, as in "Week 1", is a series. Only "Week" itself is then an original for its bare numbers, and no name is cut so that its copy passes for another week. The names can't settle this if the series lacks its 1, or if your `pattern` would write "Week 1" itself. There, "Week copy" or a name that would be cut to "Week" makes the weeks pass for copies. And with bare numbers, a copy of "Week copy" itself is still "Week" with the next free number.

## Limits
- Which dotted words are the extension is a guess. Beside "john.pdf", "john.smith.pdf" gives "john copy.smith.pdf", and the folder "my.project (1)" gives "my copy.project". Without tags, "a.7z.001" and "a.part1.rar" get their markers after those words, which parts them from their sets.
- A cut may leave a bracket open, as in "Budget (1850 copy". With bare numbers, "A 12" may be refused, since its only cut would give "A 2".
- A marker's spaces and brackets have to be as a pattern has them, so "Plan(1)" isn't recognized unless you add that pattern.
- **Words and numbers that look like markers are taken for them.** "Hard copy" and "Form (401)" are copies, and so is "Rocky 2" beside "Rocky". Under "<base>_v<n>", "Plan_v7" alone gives "Plan_v2". A series isn't protected if it starts at "01", or if a file has just its title.
- **Markers can stack where one is taken for the middle of a base.** That's mostly a bare number among dotted words, as in "Film 2.1080p.mkv", "backup.tar 2.gz" or, under another pattern, "IMG 2.jpg.xmp". It's also a bare number whose original isn't there, as after a paste.
- **A marker in front doesn't show where a base ends.** A copy with dotted words or a tag may then be read with those in its base, above all if it was shortened. It can lose its companions, join a stranger, have those words cut or get a second marker.
- **Some companions aren't known as such.** That goes for dotted words such as ".español" or ".1", for a checksum after a special extension such as ".7z.001", and with bare numbers for a tag that ends in a space and a number.
- **New names are evidence too,** so a copy can be read as a stranger's companion once the rest of its batch is there, or once its source is gone.
- **A pattern that spells out part of a name is accepted.** Under `Pattern("<base> copy 7", "<base> 5 copy <n>")`, "Week 5" gives "Week 5 copy 7", which is also the seventh copy of "Week".
- **Equal bases share one spelling,** even if they're different words, as "Maße" and "Masse" are when case is ignored.
- **One name's cost can grow with the cube of its length.** A contrived name of 4,000 bytes, at a limit as long, takes over half a minute. So refuse untrusted names that are kilobytes long.

NOTES.md has the finer rules.

## What's proved
Bases, markers and stems here are those that a call finds or makes. New names are evidence too, so a later call may read a copy, or an old name, differently.

For any names and rules, if a batch is named, whether by `name_copy`, `name_copies` or `plan_copies`:
- No new name equals one in use or another new name, under your comparison, and only a kept one equals a source's. For names with a new marker, the search avoids them, and this rule is also checked on every call.
- No new name exceeds the limit, even a kept one.
- Sources that share a base get copies that share one. Only a kept name may spell it differently.

Of kept names:
- A kept name is its source's, character for character, and has its parts.
- None is kept with the setting off, if it's in use, or if an earlier source has it.
- None has the stem of a name in use, as those are read beside the sources.
- If a name is kept, so is that of each source with its base and stem, where that's first listed.
- If a batch is named with the setting on, and its names all differ, fit the limit, and have neither the name nor the stem of one in use, they're all kept.

Of the other copies, taken as a batch of their own, which with the setting off is all of them:
- Each new name is a base that isn't empty, one whole marker of your pattern, and then its source's whole tags and extension, which end it. That base is the start of the source's base, as the source or one with an equal base spells it. The marker's number isn't below the pattern's first.
- Certain markers don't stack: the new base doesn't begin or end with one. A marker is certain if it has a word or brackets, and no number from 1000 up. This doesn't cover a bare number, or a marker that's taken for the middle of the base.
- If there's room, the base is whole and the number is the lowest that no old or new name has taken. So a copy gets 2025 only after every lower number, whatever its source's was. Room here means enough for each source with that base to get a number of its own, although companions share one.
- Companions get one marker, and so one number. They're the sources with an equal base and stem that have been listed equally often before, wherever their markers stand. This leaves out a stem that has both a sidecar and twins, which are names that differ only in where their markers stand.
- No copy is given a stem that a name in use or a source has taken. A name takes its own stem, and any other that was found to make a copy its companion, such as one that it has a tag after.

Of every split, including a source's:
- The parts spell the name, with nothing lost or added where markers stand among its tags and extension. Only an empty name has an empty base.
- A bare number, or any from 1000 up, comes off only at the end of a run. Otherwise it stays in the base, as in "Budget 2024" and "Mr.Robot (2015)". A run is the original, or a copy of it with a certain marker, and more than half of the numbers up to this one. The original and the name itself count as two of those, so "Rocky" alone is enough for "Rocky 2" or "Rocky 3".
- If there's a limit, a number in your pattern may come off without an original. The numbers still have to be there, on one base or on starts of it.
- In a series, a bare number comes off only if the title itself is there. It takes a bare 1 to show a series, and "01" isn't one.
- With tags, it's enough for a bare number to pass those tests among the names as they're read with none.
- Apart from that, a number at the end of a run does come off, unless it follows an extension.

Of `companions_left_out`, with the names split as they would be for the batch:
- It returns, in their order, just those names in use that have a selected name's base and stem, and aren't the same as a selected name or an earlier such one. Two are the same if they're equal, or differ only in where their markers stand. For a stem that has both a sidecar and twins, it's only proved that those returned have a selected name's base and stem, and that none equals a selected name or another of them.

Every call ends, provided that your own comparison does, but its time and memory aren't proved. A refusal names one of the sources, blames an empty name exactly when there is one, and never blames the room if there's no limit.

### Where the proofs stop
The proofs are about the markers, numbers, tags and extensions that are found in a name, which includes which tags come off, a marker after a tag or an extension, and the 1 that shows a series. **Finding them is only tested.** So is what each limit counts, what each comparison overlooks, and the text of each pattern's markers. These are only tested too:
- Where a base that has to be cut is cut, that the cut leaves no bare number, tag or false extension at its end, that the copy's number doesn't take the place of the name's own or pass for one in a series, and that its number is then the lowest that's free.
- That a name which stands in for a shortened copy's original is really there and would be cut so, and that unrelated names change nothing.
- That companions keep their whole base whenever the one number that they share fits.
- That a shortened copy with a bare or large number is known as a copy, and that a new name is read back as it was made. NOTES.md has cases where it isn't.
- That a file and its companions are found to have one stem, and that copies in one batch that aren't companions get different stems.
- Which stems an old name takes besides its own, and so that no copy is read as its companion in a later call.
- That adding what was left out doesn't change how any name is read, so that each gets a selected name's marker and none is left out any more.
- That a batch which marks some names keeps the rest where it can, and that the others get exactly the names that they would with the setting off.
- That a kept name isn't a stranger's companion once the batch's new names are there too.
- That a sidecar goes with the file that it's named after and not with that file's twin, in a batch and in what's left out.
- That a bare number after a tag comes off wherever it would with no tags, and that no other number comes off on that evidence.
- Which patterns and tags are refused.
- That the time and memory for one copy grow in proportion to the place.
- That a batch is only refused when it lacks room or names look alike, and that no call panics.

The limits above are where some of those fail, and REVIEWS.md has the inputs.

Besides examples, the tests run random histories of copying. They run with and without tags, and paste from one place into another too. Those in tests/model.tests compare every new name, and what's left out, with a plain model's, which knows how each name was built and never reads one. Those in copynames.tests use more ambiguous names, and check the rules. tests/series.tests, tests/companions.tests, tests/stacking.tests and tests/sidecars.tests judge copies of numbered series, dotted and tagged names and sidecars by their text alone, and tests/years.tests tries large numbers in every ready-made pattern that has a word. test/large_folder.stet copies one name among 100,000.
