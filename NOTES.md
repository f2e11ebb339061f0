# Notes

## What must always hold
1. A copy never gets a name that's in use, or the name of another copy in its batch, under my comparison.
2. A copy's name is never longer than my limit.
3. A copy of a copy has one marker, on whichever side of the tags and the extension the old ones stood. A kept name is the exception (rule 10).
4. A number that belongs to the name is never counted up: "Budget 2024" doesn't become "Budget 2025". A number of 1000 or more, or a bare one, comes off a name only where related names show a run of copies up to it.
5. Shortening takes only from the base. The marker, the tags and the extension stay whole.
6. Items that shared a base still share one after I copy them together, and companion files get matching names.
7. A copy has its source's tags whole, and, unless its name is kept, its one marker before them.
8. A copy never becomes the companion of a name in use, tagged or not.
9. If I add the left-out companions to my batch, each gets the base and marker of a selected name's copy, and none is left out any more.
10. A name that's kept is its source's, character for character, with whatever old markers it has.
11. Where every source's name is in use, `keeps_free_names` changes no answer.
12. A pattern is refused if its numbered template is its first one with just a bare number added next to the base, since the first copy of "Week 5" would then be spelled like the fifth of "Week".
13. A sidecar that's named after a whole file gets that file's marker, whatever the batch's order.

## Other rules
Markers:
- A marker is recognized under any comparison, whatever its case, its kind of dash or space, or how its accents are stored. It's only looked for at the ends of a stem, and is never the whole name.
- Stray spaces and dashes after a marker go with it. So do spaces before a ready-made one that has no separator, as in "Plan のコピー", unless they're the whole base.
- A marker after a tag or an extension is read as if it stood before it, so "Report.pdf (1)" gives "Report copy.pdf". One with a number from 1000 up and no run stays in the base with all that it follows, as in "Mr.Robot (2015)".
- Each call reads the names afresh, with the sources as evidence even where they aren't in use. So "Plan - copy" is a copy of "Plan" even if it was made from "Plan -".

Numbers that count copies:
- A number is bare unless its marker has a letter or a closing bracket, so that of `#<n>` is and that of `<n>)` isn't. One without a word is never a marker if it's 0, has a leading zero, or isn't in ASCII digits.
- A word stays in the base along with its doubtful number. In "Копия (2024) Plan", it comes off alone only beside "(2024) Plan".
- A run ignores tags, extensions and unrelated names. The original and the name itself are two of its numbers, and a copy with a certain marker stands in for its original.
- For numbers in the caller's pattern, a name that would be cut to the original stands in for it too. The numbers have to be on that name's base, whole or cut, and its cut for a longer number only counts if there are enough of them to get that far.
- A title with a bare 1 beside it, as in "Week 1" or "Week 1 copy", is a series, unless the caller's pattern would write that 1. Nothing stands in for the original of its bare numbers.
- A bare number after an extension stays in the base, even if that's a tag too, as in "Film.part1 2". It can come off if a file has that whole name as its stem, so that "john.smith 2" and "john.smith 2.zip" match.
- A bare number after a tag counts wherever it would with no tags declared. So "Film-poster 2.jpg" needs a "Film-poster", and "Film.mkv" isn't enough.

Extensions:
- An extension is a last dot and an ASCII word with a letter in it. "v1.2" and ".gitignore" have none.
- More dotted words join it if they follow a marker. Up to three do if they follow a sibling's stem, as in "Film.en.srt" beside "Film.mkv", and then so do any that join that sibling's extension.
- Before dotted words, a number with a word or in the caller's pattern passes for a marker without a run. If a digit follows its dot, as in "Release 1.0rc1.zip", a sibling needs that stem, or the same name without the number.
- A number in front, in the caller's pattern, only stops hiding a sibling's stem if it counts copies. Beside "IMG.jpg", "2-IMG.jpg.xmp" has the base "IMG", and "13-IMG.jpg.xmp" has "13-IMG.jpg".
- A name with a marker after its extension is the stem of any name that adds an extension to it. So "IMG.jpg (1).xmp" has the base "IMG" beside "IMG.jpg (1)", and "IMG.jpg" without it.

Tags:
- A tag matches in any case, under any comparison, with or without extensions, and the longest that applies wins. Other tags may follow it, and come off with it. So may any number of dotted words, unless extensions are turned off.
- A tag comes off if it begins with a dot, or comes straight after a marker that's certain or in the caller's pattern. Otherwise another name needs the stem that's left, markers aside, with another first tag or none.
- In looking for that name, a doubtful number before the tag is set aside only if it counts copies, so beside "Film.mkv", "Film 2-poster.jpg" has a tag and "Film 13-poster.jpg" doesn't. The other name's is only set aside if it's in front, and in the caller's pattern.
- A tag never leaves an empty base, or takes any part of a marker that's certain or in the caller's pattern.
- A tag after a dotted word that joins the extension is part of it, as in "video.mp4.part1" beside "video.mp4". It needs no other name if those words follow a certain marker or a number that counts copies, as in "icon copy.dark@2x.png".

Naming a copy:
- A copy's number may be below its source's. A number is taken by any name that has that stem or could come to have it: by a tag that doesn't come off yet, by dotted words that would join either name's extension, or by a bare number that a new copy could be the original of, as in "icon copy@2x 2.png".
- Sources with equal bases all get the spelling of the first that gets a marker.
- A base is cut at its end, between graphemes, and keeps at least one. Where it can, the cut doesn't split a number or leave a separator. It never leaves a tag or what looks like a marker, or gives an extension to a name that had none.
- No cut puts a copy's number in the place of the name's own, so "Week 12" is cut to "Wee 2" and not to "Week 13", and "Marketing copy 2024" isn't cut to "Marketing". If new names get bare numbers, no base is cut to the title of a series.
- When a longer number forces a shorter base, the numbers go on and don't start over. None is skipped to save room, so a copy is refused if its marker leaves none, even where another number's would.

Declarations:
- A template whose number touches the base or another digit is refused. Rule 12 overlooks case, kinds of dash or space, and how accents are stored.
- A first template that's the numbered one with 1 or 2 filled in just says where the numbers start. One with another number filled in, or with digits and no word, is refused.
- A tag is refused with `BadTag` if it has two `<n>`, has no letter outside `<n>`, or begins with a letter, a digit or `<n>`.

Twins and sidecars:
- Twins are names that differ only in where their marker stands. In a batch they count as one name that's listed twice, but both can be kept. Other companions go with the first that's listed.
- A sidecar has the base and the stem of a name that has a tag or an extension, and is that whole name with a dot and more. With extensions turned off there are none.
- A sidecar's first listing goes with its file's first, and so on, and a twin of the sidecar gives way to it. It never gets the marker of its file's twin or of that twin's sidecars, even if its own file is only in use.

Keeping free names:
- Of sources with equal names, only the first can keep its name, even if that one is too long and a later spelling would fit.
- The sources that don't keep their names are named as a batch of their own, with every source's name and stem taken. With too little room for a marker, the whole batch is refused.
- Whether a name would join a stranger is judged among the sources and the names in use, and again as the place would be after the paste. So "Film.de.srt" is kept beside "Film.en.srt", unless a "Film.mkv" is there or in the batch, or another source is cut to "Film copy.mkv".
- Where a cut or a new name rules out a kept name, every source with its base gets a marker. They all do so at once, and stay so even if fewer would have been enough.

Companions left out:
- Of equal names or twins, just the selected one counts, or else the first.
- A file that has a twin counts along with all of its sidecars, or not at all, and selecting one of those selects which twin counts. A file isn't left out if a twin of its sidecar is selected, since rule 9 would then fail.
- A name with the same stem but another base, as "Копия.pdf (1)" has beside "Копия (1).txt", isn't left out, since its copy wouldn't match.
