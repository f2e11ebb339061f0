# Reviews

Bugs 1, 2, 5, 6 and 8 below have been mended. The owner has left the other cases as they are, and README.md has them among its limits.

## 2027-01-08, at 1b29521
I called the built package from a throwaway program. I tried the edges of the rules by hand, and batches of 100,000 names with cuts, tags and pastes. About 130,000 random batches, in up to 15 patterns, were read back, copied again, and repeated with the names in use shuffled and with unrelated ones added. Another 60,000 calls used odd text under every kind of limit and comparison. None of those panicked, and neither order nor unrelated names changed an answer.

Unless a case says otherwise, the pattern is "<base> copy", case is ignored, and there's no limit and no tags. The rules' numbers are those in NOTES.md.

### Bugs
**1. Markers stack on a name with a tag after a dotted word.** With `tags.common`, a folder has "icon.png", "icon.dark.png" and "icon.dark@2x.png". Copy the last, which gives "icon copy.dark@2x.png". Add that to the folder, and copy it.
- Right: one marker, as in "icon copy 2.dark@2x.png". SPEC.md and rule 3 say that markers don't stack.
- Got: "icon copy.dark@2x copy.png". Other patterns give "icon (1).dark@2x (1).png" and "icon 2.dark@2x 2.png".

In that folder of four, copy "icon.dark.png" instead.
- Right: "icon copy 2.dark.png", since a copy never becomes the companion of a name in use (rule 8).
- Got: "icon copy.dark.png". Once it's there, `companions_left_out` gives "icon copy.dark@2x.png" as its companion.

**2. One copy takes gigabytes after a large batch was shortened.** At 31 bytes with `languages.bare_number`, a folder has N names, "Holiday photo of the family 000000 (2).jpg", "… 000001 (2).jpg" and so on. Copy them all in one batch, which takes under a second, and add the copies to the folder. Then copy just the first name again.
- Right: about a second and tens of megabytes. README.md gives a few seconds for 100,000 names, and its one exception doesn't apply. Without the " (2)", N = 12,500 takes 0.6 s and 28 MB.
- Got: 290 MB at N = 3,000, 1.1 GB at 6,000, and 9.6 GB and 7.5 s at 12,500. At 25,000 the process died with no message, presumably out of memory, so **try it small**. With "<base> copy", 12,500 takes 1.2 GB. My one try with such names at 255 bytes was fine.

**3. A copy becomes the companion of a name in use once the rest of its batch is there.** Rule 8 forbids that. In both cases every source is in the place, so NOTES.md's exception doesn't apply.
- With `tags.common` and numbers in brackets, beside "page (1)_files", copy "page_files" and "page 2.html". Right: the first gets a stem of its own, such as "page (3)". Got: "page_files (1)" and "page (2).html". `split_all` then gives "page_files (1)" and "page (1)_files" the same stem, "page (1)".
- Under "Copy of <base>" at 20 bytes, beside "Copy of Film.de.srt", copy "Film.en.srt", "Filmography.mkv" and "Filmography.mkv". Right: the first gets another number, or the batch is refused. Got: "Copy of Film.en.srt", "Copy (2) of Film.mkv" and "Copy (3) of Film.mkv". `companions_left_out` then gives "Copy of Film.de.srt" as the first one's companion.

**4. With the marker in front, sources that aren't companions get copies that are.** Under "Copy of <base>", copy "Report.docx" and "Report.final copy.pdf" in one batch.
- Right: "Copy of Report.docx" and "Copy (2) of Report.final.pdf", which is what two calls give. README.md says that copies in one batch that aren't companions get different stems.
- Got: "Copy of Report.docx" and "Copy of Report.final.pdf", and `companions_left_out` then pairs them. So it is with "Film.mkv" and "Film.en (1).srt".

### For the owner to decide
README.md or NOTES.md allows each of these, but they could hurt a user.
- **A free name is often not kept,** though the ticket says that it is. This is NOTES.md's open question. With `keeps_free_names`, "index.html" beside "index.css" gives "index copy.html", "main.c" beside "main.h" gives "main copy.c", and "jquery.min.js" beside "jquery.js" gives "jquery copy.min.js". That breaks whatever refers to them. At 9 bytes, "Plan.txt" beside "Plan.c" is refused, though it's free and fits.
- **A series with leading zeros isn't known as one.** Among "Week 01.txt" to "Week 52.txt" and "Week copy.txt", "Week 30.txt" gives "Week copy 2.txt", or "Week 2.txt" with bare numbers. With bare numbers at 18 bytes, "Week_20240101.txt" among those weeks gives "Week 2.txt". README.md says that names can't settle a series without its 1, but this one has "01".
- **A 2 or a 3 needs only its title to come off, and brackets need nothing.** With bare numbers, "Rocky 2.mkv" beside "Rocky.mkv" and "Rocky 3.mkv" gives "Rocky 4.mkv", and "Python 3.pdf" beside "Python.png" gives "Python 2.pdf". "Form (401).pdf" alone gives "Form copy.pdf".
- **Bare numbers stack after a paste.** With `keeps_free_names`, "Film.srt" pasted beside "Film.en.srt" gives "Film 2.srt". Copied there, that gives "Film 2 2.srt".
- **Rule 8 can fail once a source is gone.** NOTES.md's case with "Plan v1.2" still happens. A source that's pasted was never in the place, so there it needs no deletion.
- **Some subtitles part from their film.** Copied with "Film.mkv", "Film.español.srt" gives "Film.español copy.srt", and likewise "Film.中文.srt", "Film.English (SDH).srt" and "Film.1.srt".
- **With the marker in front, copies of companions may not be read as companions.** "Film (1).en.srt" and "Film (1).de.srt" give "Copy of Film.en.srt" and "Copy of Film.de.srt". With no "Film" there, those have different bases, and `companions_left_out` doesn't pair them.

## 2027-01-08, second review, at 3c22a19
I looked where the first review didn't: at callers' own patterns, tags and special extensions, at dotted words that begin with a digit, and at sidecars of names with late markers. From a throwaway caller, I ran about a million batches in random histories of copying, in 49 patterns, and judged each copy by its text. Some had batches of over 1,000. About 440,000 batches were read back, and checked against rule 9 or the ticket's "batch of their own", which both held. Another 430,000 calls had odd text, tags, special extensions and `:by_key`, and none panicked. Ten more shapes of large folder, at two sizes, took time in proportion to their size.

The defaults and the rules' numbers are as above. The first review's four bugs haven't been mended, so these go on from 5.

### Bugs
**5. A sidecar's copy goes with the wrong photo.** A folder has "IMG (1).jpg", "IMG.jpg (1)" and "IMG.jpg (1).xmp". Copy all three, in that order, which is how they sort.
- Right: the sidecar's copy matches that of "IMG.jpg (1)", whose companion README.md says it is (rule 6). It does if "IMG (1).jpg" is listed last.
- Got: "IMG copy.jpg", "IMG copy 2.jpg" and "IMG copy.jpg.xmp". So the other photo gets the sidecar, with no warning. The claim on companions permits this, since it pairs names "wherever their markers stand".

**6. A name's own number is lost or counted up where the pattern's number follows the base and its word doesn't.** Use `Pattern("Copy of <base>", "Copy of <base> <n>")`, which is accepted. Copy "Week 1.txt" to "Week 12.txt", add the copies to the folder, and copy those.
- Right: "Copy of Week 5.txt" gives "Copy of Week 5 2.txt", as "Week 5.txt" does there. Its original and the whole series are beside it, and no "Week" is. SPEC.md and rule 4 say that such a number is never counted up. Refusing the pattern would do too.
- Got: "Copy of Week.txt", and then "Copy of Week 13.txt" to "Copy of Week 23.txt". "Apollo 13.txt" gives "Copy of Apollo 13.txt", and that gives "Copy of Apollo.txt". So it is with "<base> copy" and "<base> <n> copy". README.md's rule that a number with a word always counts leads to this, but here the package wrote the name itself.

**7. A special extension parts a file from its checksum or signature.** With `special_extensions: [".7z.001"]`, copy "Backup.7z.001" and "Backup.7z.001.md5" together.
- Right: "Backup copy.7z.001" and "Backup copy.7z.001.md5" (rule 6), as with "Code.tar.gz" and "Code.tar.gz.sig". If the extension isn't declared, the two still match.
- Got: "Backup copy.7z.001" and "Backup.7z.001 copy.md5". For the first alone, `companions_left_out` gives nothing. So it is with ".001", ".so.1" and ".док".

**8. Markers stack on a companion when the marker is a bare number in front.** With `Pattern.numbered("<n>-<base>")`, a folder has "IMG.jpg" and "IMG.jpg.xmp". Copy the second, which gives "2-IMG.jpg.xmp". Add that to the folder, and copy it.
- Right: "3-IMG.jpg.xmp" (rule 3). Its original is still there.
- Got: "2-2-IMG.jpg.xmp". So it is with "Film.en.srt" beside "Film.mkv", and "jquery.min.js" beside "jquery.js".

**9. With bare numbers, markers stack and companions part where a dotted word begins with a digit.** With `languages.bare_number`, copy "Film (1).1080p.mkv" and "Film (1).en.srt", which gives "Film 2.1080p.mkv" and "Film 2.en.srt". Add those to the folder, and copy them.
- Right: "Film 3.1080p.mkv" and "Film 3.en.srt" (rules 3 and 6).
- Got: "Film 2.1080p 2.mkv" and "Film 3.en.srt". NOTES.md describes that reading, but not that the package's own copies meet it.
- A cut leads there too. At 19 bytes, beside "Quarterly.7z", "Quarterly.7z.sha256" gives "Quarter 2.7z.sha256". That gives "Quarte 2.sha256", without its ".7z" (rule 5).

**10. Two more rules fail under `Pattern("Copy of <base>", "Copy of <base> (<n>)")`.**
- Beside "Copy of Film.mkv", copy "Film.en (1).srt". Right: a number of its own, as in the ticket's case 8 (rule 8). Got: "Copy of Film.en.srt", for which `companions_left_out` then gives "Copy of Film.mkv".
- Copy "Film (2015).en.srt", and then its copy, with both in the folder. Right: one marker (rule 3). Got: "Copy of Copy of Film (2015).en.srt".

### For the owner to decide
README.md or NOTES.md allows all but the last of these, but they could hurt a user.
- **With the marker in front, a shortened copy's tag can be cut.** With `tags.common` and "Copy of <base>" at 24 bytes, beside "Holiday.mkv", "Holiday-poster.jpg" gives "Copy of Holid-poster.jpg". That gives "Copy (2) of Holid-po.jpg".
- **One file with a series' title undoes the series.** Among "Chapter 1.docx" to "Chapter 12.docx" and the template "Chapter.dotx", "Chapter 5.docx" gives "Chapter copy.docx", or "Chapter 13.docx" with bare numbers.
- **Ordinary phrases lose their words.** "Copia de seguridad.zip" (backup) gives "seguridad copy.zip", and "Копия паспорта.pdf" gives "паспорта copy.pdf". With numbers in brackets, "Hard copy.pdf" gives "Hard (1).pdf".
- **Versions go backward or get split.** Under README.md's "<base>_v<n>", "Plan_v7.txt" alone gives "Plan_v2.txt". The folder "Release 2.0rc1" gives "Release 2 copy.0rc1", or "Release 3.0rc1" with bare numbers beside "Release".
- **A bare number inside a double extension stacks.** With bare numbers, "backup.tar 2.gz" beside "backup.tar.gz" gives "backup.tar 2 2.gz".
- **A tag that ends in a space and a number never comes off with bare numbers.** With `Tag(" - Disc <n>")`, "Film.nfo" and "Film - Disc 1.mkv" give "Film 2.nfo" and "Film - Disc 1 2.mkv".
- **Equal bases share one spelling, even as different words.** "Maße.txt" and "Masse.pdf" give "Maße copy.txt" and "Maße copy.pdf".
- **One name's cost can grow with the cube of its length,** where README.md says the square. With `tags.common` and "Copy of <base>", "1 1- 1- 1-…" at a limit of its own length takes 0.3 s at 1,000 bytes, 2 s at 2,000 and 17 s at 4,000. It's quick at a limit of 255, and no real name looks like that, so I don't count it as a bug.
