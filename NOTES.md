# Notes

## What must always hold
1. A copy never gets a name that's in use, or the name of another copy in its batch, under my comparison.
2. A copy's name is never longer than my limit.
3. A copy of a copy has one marker, on whichever side of the tags and the extension the old ones stood. A kept name is the exception (rule 10).
4. A number that belongs to the name is never counted up: "Budget 2024" doesn't become "Budget 2025". A number of 1000 or more, or a bare one, comes off a name only where related names show a run of copies up to it.
5. Shortening takes only from the base. The marker, the tags and the extension stay whole.
6. Items that shared a base still share one after I copy them together, and companion files get matching names.
7. A copy has its source's tags whole, and, unless its name is kept, its one marker before them.
8. A copy never becomes the companion of a name in use, tagged or not.
9. If I add the left-out companions to my batch, each gets the base and marker of a selected name's copy, and none is left out any more.
10. A name that's kept is its source's, character for character, with whatever old markers it has.
11. Where every source's name is in use, `keeps_free_names` changes no answer.
12. A pattern is refused if its numbered template is its first one with just a bare number added next to the base, since the first copy of "Week 5" would then be spelled like the fifth of "Week".
13. A sidecar that's named after a whole file gets that file's marker, whatever the batch's order.

## Other rules
Reading a name:
- A marker is recognized whatever its case, its kind of dash or space, or how its accents are stored, under any comparison. Stray spaces and dashes after it go with it.
- Spaces before a ready-made marker that has no separator go with it, unless they're the whole base. So "Plan のコピー" has the base "Plan", even if it was made from "Plan ". Any other marker takes just the spaces that its pattern has.
- A name that only looks like a copy, such as "Hard copy", is read as one. A marker is never the whole name.
- A number without a word is never a marker if it's 0, has a leading zero, or isn't in ASCII digits.
- Where a doubtful number makes two readings, as in "Копия (2024) Plan", the word alone comes off only beside its original, "(2024) Plan".
- Evidence ignores tags and extensions, and a labeled copy such as "Photo copy" stands in for its original. So "Week 1 copy" shows a series as "Week 1" does, while "Week copy 1" and "Week (1)" don't.
- A name that would be cut stands in for an original only for numbers in the caller's pattern. Its cut for a number of two digits or more counts only if its base, whole or cut, has enough numbers for a run to get that far.
- An extension is a last dot and an ASCII word with a letter in it. "v1.2" and ".gitignore" have none.
- More dotted words join the extension if they follow a marker. Up to three do if they follow a sibling's stem, as in "Film.en.srt" beside "Film.mkv", and then so do any that join that sibling's extension.
- There, a number with a word or in the caller's own pattern passes for a marker without evidence, unless a digit follows its dot, as in "Release 1.0rc1.zip". Then a sibling needs that stem, or the same name without the number.
- A number in front, in the caller's pattern, is set aside in looking for a sibling's stem only if it counts copies. Beside "IMG.jpg", "2-IMG.jpg.xmp" has the base "IMG", and "13-IMG.jpg.xmp" has "13-IMG.jpg".
- After an extension, a number from 1000 up with a word or in brackets is a marker only where a run leads to it, as in "Scan.png (1000)". Otherwise the name has no extension, as with "Mr.Robot (2015)".
- A bare number after what looks like an extension can come off if a file has that whole name as its stem, so that "john.smith 2" and "john.smith 2.zip" get matching copies.
- A name with a marker after its extension is the stem of any name that adds an extension to it. So "IMG.jpg (1).xmp" has the base "IMG" beside "IMG.jpg (1)", and "IMG.jpg" without it.
- A name is read afresh in each call, so new siblings can change how it's read. A copy isn't always read back as it was made, either: "Plan - copy" made from "Plan -" is a copy of "Plan", and "Copy of Film.en.srt" with no "Film" beside it has the base "Film.en".
- The sources are evidence even where they aren't in the place. So rule 8 can fail once they're gone: at 11 characters with numbers in brackets, "Plan v1.2" gives "Plan v1 (1)", and without that source, "Plan v1.2_files (1)" is read as its companion.
- Markers are only looked for at the ends of a stem. One in the middle of a base stays.
- A caller's pattern with any closing bracket counts as a number in brackets, so under "<n>) <base>", "1) Intro" is a copy.

Reading tags:
- A tag matches in any case, under any comparison, and with extensions turned off. The longest that applies wins. Tags may follow one another, and dotted words may follow them.
- A tag that begins with a dot always comes off. Any other needs to follow a certain marker or one in the caller's pattern, or another name needs the stem that's left, markers aside, with another tag or none.
- A tag never leaves an empty base, and never takes any part of a certain marker or of one in the caller's pattern.
- A marker after a tag is read as if it stood before it, just as one after an extension is. One from 1000 up with no run stays in the base with the tag.
- A bare number after a tag counts copies wherever it would with no tags declared, whatever the names without that tag show. So "Film-poster 2.jpg" needs a "Film-poster", and "Film.mkv" isn't enough. "Film.part1 2" keeps its 2, since ".part1" would be an extension.
- "Follows a marker" means straight after one. A marker in front of the base, or after the tag, doesn't make a tag come off. So "Copy of Film-poster.jpg" with no "Film" beside it has the base "Film-poster".
- "Another tag" is judged by the first tag after that stem, whatever its case. When a tag comes off, so do all that follow it.
- A doubtful number before a tag is set aside only if it counts copies. Beside "Film.mkv", "Film 2-poster.jpg" has a tag and "Film 13-poster.jpg" doesn't, unless bare numbers are the caller's pattern. The other name's doubtful number is only set aside if it's in front, and in the caller's pattern.
- Any number of dotted words may follow a tag, but none with extensions turned off.
- A tag after a dotted word that joins the extension is part of the extension. Beside "video.mp4", "video.mp4.part1" gives "video copy.mp4.part1".
- A tag needs no other name for that if the dotted words before it follow a certain marker, as in "icon copy.dark@2x.png", since a shortened copy has no name with its stem. If they follow a doubtful number that passes for a marker, it's enough that the number counts copies.

Naming a copy:
- Unless its name is kept, a copy gets a marker, even where its source's name is free, and it's in the caller's pattern whatever the source's was.
- It gets the lowest free number, which may be below its source's. A number is taken if any name has that stem, whatever its tags and extension, so that a copy never adopts a stranger's companion. That goes for a tag that doesn't come off yet too, for dotted words that would then join either name's extension, and for a bare number that a new copy could be the original of, as in "icon copy@2x 2.png".
- Sources whose bases are equal under the comparison all get the spelling of the first that gets a marker. A kept name has its own.
- A base is cut at its end, between graphemes, and keeps at least one. Where it can, the cut doesn't split a number or leave a separator at the end. It never leaves a declared tag or what looks like a marker, or gives an extension to a name that had none.
- A cut never puts a copy's number that has no word in the place of the name's own, so "Week 12" is cut to "Wee 2" and not to "Week 13". Nor does the marker replace a word and number like it that end the base, as in "Marketing copy 2024".
- If new names get bare numbers, no base is cut to the title of a series, whatever sets that series' numbers off, and even if the title itself is there.
- When a longer number forces a shorter base, the numbers go on and don't start over. No number is skipped to save room, so a copy is refused if its marker leaves none, even where another number's would.
- A template whose number touches the base or another digit is refused, since "Budget 20242" couldn't be read back.
- A numbered template that's the first one with a bare number next to the base is refused, even if they also differ in case, in their kinds of dash or space, or in how accents are stored. A number is bare unless what's added has a letter or a closing bracket, so "#<n>" is.
- A first copy's template that's the numbered one with 1 or 2 filled in just says where the numbers start. One with another number filled in, or with digits and no word, is refused.

Sidecars:
- A sidecar has the base and the stem of another name, which has a tag or an extension, and is that whole name with a dot and more. Its first listing goes with that file's first, and so on. With extensions turned off there are none.
- It never gets the marker of a twin of its file, or of that twin's sidecars, even if its own file is only in use. Twins are names that differ only in where their marker stands.
- Other companions go with the first twin that's listed, as "IMG (1).txt" does. A twin of a sidecar, such as "IMG.jpg.xmp (1)", gives way to it.

Keeping free names:
- A free name gets a marker where keeping it would break rule 2, 6, 8 or 9. With too little room for that marker, the batch is refused.
- Of sources with equal names, only the first can keep its name, even if that one is too long and a later spelling would fit.
- Names that differ only in where their marker stands, as "Report (1).pdf" and "Report.pdf (1)" do, aren't equal, so both can be kept.
- Whether a source has the stem of a name in use is judged with all the sources and the names in use as evidence. So "Film.de.srt" is kept beside "Film.en.srt", unless a "Film.mkv" is there or in the batch.
- It's judged again as the place would be after the paste, since new names are evidence too. So that name isn't kept either if another source is cut to "Film copy.mkv".
- Where the other sources' new names rule out a kept name, every source with its base gets a marker. They all do so at once, and stay so even if fewer would have been enough.
- A source that doesn't keep its name still takes that name and its stem, so no other copy gets them.

Companions left out:
- Of names that are equal under the comparison, or differ only in where their marker stands, just the selected one counts, or else the first.
- A file that has a twin counts along with all of its sidecars, or not at all, and selecting one of those selects which twin counts. So beside "IMG (1).jpg" and then "IMG.jpg (1)", "IMG (1).txt" leaves out the first, and no sidecar of the second. Nor is a file left out if a twin of its sidecar is selected, since rule 9 would then fail.
- A name with the same stem but another base isn't one, since its copy wouldn't match. That takes an overlap of markers, as in "Копия (1).txt" and "Копия.pdf (1)".
