# copynames
This Stet package names copies of things, such as files, layers and documents. It recognizes the marks that earlier copying left in twelve languages, and tells them from numbers that belong to a name. So a copy of "Budget 2024" isn't "Budget 2025", and a copy of a copy doesn't pile up labels.

## Naming copies
Add the package to your program with `stet add PATH/TO/THIS/FOLDER my/copynames`. Then give it the names to copy, the names that are in use where the copies will go, and your rules.

```stet
import my/copynames { Rules }
import my/copynames/languages

fn main() {
  rules = Rules {
    pattern: languages.pattern(:english),
    limit: :bytes(255),
    comparison: :ignore_case,
  }

  in_use: List<Text> = ["Budget 2024.xlsx", "IMG.jpg", "IMG.xmp", "IMG copy.xmp"]
  Console.print(copynames.name_copy("Budget 2024.xlsx", in_use, rules))
  Console.print(copynames.name_copies(["IMG.jpg", "IMG.xmp"], in_use, rules).join(", "))
}
```

That prints:

```text
Budget 2024 copy.xlsx
IMG copy 2.jpg, IMG copy 2.xmp
```

The package touches no files and remembers nothing, so add the new names to `in_use` before the next call. If others may write to the same place, create each copy in a way that fails if its name exists.

In "IMG copy 2.jpg", "IMG" is the *base*, " copy 2" is the *marker* and ".jpg" is the *extension*. The base and the marker together are the *stem*. Names with one stem, such as "IMG.jpg" and "IMG.xmp", are *companions*. You may also declare *tags*, which stand between a stem and its extension, as "-poster" does in "Film-poster.jpg". The names that you copy in one call are the *sources* of a *batch*.

## What's proved and what's only tested
These rules are proved for all names and settings, whenever a batch isn't refused:
- No new name exceeds your limit, or equals a name in use or another in its batch. That a name with a new marker is free is also checked on every call.
- A marked copy has the start of its source's base, or of an equal one, with one marker in your pattern, and its source's whole tags and extension. If there's room for every source with that base to get a number of its own, it has the whole base and the lowest free number.
- Its base doesn't begin or end with another marker that has a word or brackets, unless that one's number is 1000 or more.
- It doesn't have the stem of a source or of a name in use.
- Sources that shared a base still share one, and marked companions with one base get the same marker if they're listed equally often.
- A bare number, or any from 1000 up, is only taken for a marker at the end of a *run*, which is the original and more than half of the numbers up to it. A shortened copy's run may lack its original.
- A pasted source only keeps its name if you ask for that, and no name in use has its stem. Its companions with the same base then keep theirs, where they're first listed.

It's also proved that a name's parts spell it, that `companions_left_out` returns just the companions that aren't selected, and that every call ends if your own comparison does. The rules for companions leave out one case, which is among the tested ones below. The claims in copynames.stet have the exact terms.

**The proofs are about the markers, tags and extensions that were found in a name. Finding them is only tested.** So is each of these:
- The limits count, the comparisons compare and the patterns write as they should, and the right patterns and tags are refused.
- A base is cut in a good place, its copy then gets the lowest free number, and a run only goes without its original beside a name that would be cut to it.
- Copies of names that aren't companions get different stems. A later call reads a copy as it was made, and doesn't take it for a stranger's companion.
- Companions are matched and left out rightly where two names differ only in where their marker stands and a third is named after one of them, as "IMG (1).jpg", "IMG.jpg (1)" and "IMG.jpg (1).xmp" do.
- A batch that marks some pasted names keeps the rest where it can, and adding the left-out companions to a batch leaves none out.
- A batch is only refused for good reason, no call panics, and time and memory grow in proportion to the names.

The [limits](#limits) below are where some of those fail.

## The calls
| Call | What it returns |
|-|-|
| `name_copy(source, in_use, rules)` | A name for one copy. |
| `name_copies(sources, in_use, rules)` | A name for each source, in order. List a source several times for several copies. |
| `plan_copies(sources, in_use, rules)` | The same batch, as the `Parts` of each `source` and `target`. |
| `split(name, in_use, rules)` | A name's `Parts`: its `base`, `marker`, `tags` and `extension`, any `inner_marker` among the last two, and any `late_marker` after them. |
| `split_all(names, rules)` | The `Parts` of every name in one place. |
| `companions_left_out(selection, in_use, rules)` | The selection's companions that are in use and aren't selected, each once and in order. |

The first three refuse the whole batch with `CannotName` if a source's name is empty, if the limit leaves no room for a base, or if your own comparison can't tell the new names apart. Each call reads all of `in_use`, so prefer one batch to many calls. A batch of 100,000 takes a few seconds. demo/main.stet is a longer example.

## The settings
| Field of `Rules` | What it says |
|-|-|
| `pattern` | How new names are written. |
| `limit` | `:bytes(n)`, `:utf16_units(n)`, `:code_points(n)`, `:graphemes(n)` or `:unlimited`, for the whole name. |
| `comparison` | `:exact`, `:normalized` (an accent may be a separate character), `:ignore_case` (that too), or `:by_key(f)` with a function of yours. |
| `recognized` | The other patterns to look for in old names. By default it's all the ready-made ones, and `languages.patterns_of([:english, :german])` gives fewer. |
| `has_extensions` | It's true by default. Turn it off for things that aren't files. |
| `special_extensions` | Extensions that are more than a dot and a word, such as ".tar.gz". |
| `tags` | There are none by default. Try `tags.common + [Tag("-dark")]`, from `my/copynames/tags`. |
| `keeps_free_names` | It's false by default. Turn it on to paste into another place. |

| Pattern | The first two copies of "Plan" |
|-|-|
| `languages.pattern(:english)` | Plan copy, Plan copy 2 |
| `languages.pattern(:german, :dash)` | Plan - Kopie, Plan - Kopie (2) |
| `languages.pattern(:french, :brackets)` | Plan (copie), Plan (copie 2) |
| `languages.pattern(:spanish, :phrase)` | Copia de Plan, Copia (2) de Plan |
| `languages.number_in_brackets` | Plan (1), Plan (2) |
| `languages.bare_number` | Plan 2, Plan 3 |
| `Pattern("<base> draft", "<base> draft <n>")` | Plan draft, Plan draft 2 |
| `Pattern.numbered("<base>_v<n>")` | Plan_v2, Plan_v3 |

**Patterns.** The languages are English, German, Dutch, Swedish, French, Spanish, Italian, Portuguese, Russian, Japanese, Chinese and Korean. `Pattern` is in `my/copynames/patterns`, and fails with a `BadTemplate` that says what's wrong.

**Numbers.** A marker is *certain* if it has a word or brackets, and no number from 1000 up. Any other number is *doubtful*, and only counts copies at the end of a run, whose numbers may be in any pattern. So "Photo 2" beside "Photo" is a copy, but "Apollo 13" beside "Apollo" isn't, and nor is "Chapter 2" beside "Chapter 1".

**Tags.** A copy has its marker before its tags, so "page.html" and "page_files" give "page copy.html" and "page copy_files". `tags.common` has "-poster", "-fanart", "-trailer", "_files", "@\<n>x", ".part\<n>", ".7z.\<n>" and ".zip.\<n>", where `<n>` is any ASCII digits. Most tags need another name with their stem, so "wanted-poster.jpg" alone gives "wanted-poster copy.jpg".

**Pasting.** With `keeps_free_names`, `in_use` is just the place that you paste into, and a source keeps a name that's free there, so that its `target` in a plan equals its `source`. Beside "Plan.txt", "Plan.txt" and "Memo.txt" give "Plan copy.txt" and "Memo.txt". A free name still gets a marker if it's too long, would be the companion of a name in use, or would no longer match another copy in its batch.

## Limits
Unless an example says otherwise, the pattern is `languages.pattern(:english)`, case is ignored, and there's no limit and no tags.
- **Words and numbers that look like markers are taken for them.** "Hard copy" and "Form (401)" are read as copies, and so is "Rocky 2" beside "Rocky". Under `<base>_v<n>`, "Plan_v7" alone gives "Plan_v2".
- **A numbered series isn't always known as one.** Beside "Week copy", "Week 2" gives "Week copy 2" unless "Week 1" is there, and "Week 01" won't do. Beside "Week" itself, it's always read as a copy. With bare numbers, "Week copy" beside "Week 1" and "Week 2" gives "Week 3".
- **A marker's spaces and brackets have to be as a pattern has them.** "Plan(1)" gives "Plan(1) copy" unless you add that pattern.
- **Which dotted words are the extension is a guess.** Beside "john.pdf", "john.smith.pdf" gives "john copy.smith.pdf", and the folder "my.project (1)" gives "my copy.project". Without tags, "a.part1.rar" gives "a.part1 copy.rar", which parts it from its set.
- **Markers can stack where one is taken for part of a base.** With bare numbers, "Film 2.1080p.mkv" gives "Film 2.1080p 2.mkv", and "Film 2.srt" without its original gives "Film 2 2.srt".
- **A marker in front doesn't show where a base ends,** so a copy can lose its companions, join a stranger, have its tag cut or get a second marker. Under `Copy of <base>` with `tags.common` at 24 bytes, "Copy of Holid-poster.jpg" gives "Copy (2) of Holid-po.jpg".
- **Some companions aren't known as such.** Copied with "Film.mkv", "Film.español.srt" gives "Film.español copy.srt". The same goes for "Film.1.srt", for a checksum after a special extension such as ".7z.001", and with bare numbers for a tag such as `" - Disc <n>"`.
- **New names are evidence too,** so a copy can turn out to be a stranger's companion once its batch is there, or its source is gone. With `tags.common` and numbers in brackets, beside "page (1)_files", the batch of "page_files" and "page 2.html" gives the first "page_files (1)".
- **A set only keeps its names if it's pasted in one batch.** Pasted beside "index.html", "index.css" gives "index copy.css", which breaks whatever refers to it.
- **A cut may be ugly or impossible.** At 17 bytes, "Budget (1850)" gives "Budget (1850 copy". With bare numbers at 4 bytes, "A 12" is refused, since its only cut would give "A 2".
- **Equal bases share one spelling,** even if they're different words. "Maße.txt" and "Masse.pdf" give "Maße copy.txt" and "Maße copy.pdf".
- **A pattern whose templates spell out part of a name is accepted.** Under `Pattern("<base> copy 7", "<base> 5 copy <n>")`, "Week 5" gives "Week 5 copy 7", which is also the seventh copy of "Week".
- **Contrived names can be slow,** so refuse untrusted ones that are kilobytes long. With `tags.common` and `Copy of <base>`, at a limit of its own length, "1 1- 1- 1-…" takes time that grows with the cube of that length, to many seconds at 4,000 bytes. Thousands of names that are cut to one base but differ in its case, as "Holiday…" and "hOLiday…" do, take time that grows with the square of their number.

## Changing the package
NOTES.md has the rules that must always hold, and the finer ones. Each file in tests/ is named after the rule that it tests, and says which at its top. The tests of one module, such as patterns.tests, stand beside it. copynames.tests checks the rules on random histories of copying, tests/model.tests compares such histories with a plain model, and test/large_folder.stet copies one name among 100,000.
