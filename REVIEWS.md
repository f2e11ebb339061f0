# Reviews

## 2027-01-08, at 1b29521
I called the built package from a throwaway program. I tried the edges of the rules by hand, and batches of 100,000 names with cuts, tags and pastes. About 130,000 random batches, in up to 15 patterns, were read back, copied again, and repeated with the names in use shuffled and with unrelated ones added. Another 60,000 calls used odd text under every kind of limit and comparison. None of those panicked, and neither order nor unrelated names changed an answer.

Unless a case says otherwise, the pattern is "<base> copy", case is ignored, and there's no limit and no tags. The rules' numbers are those in NOTES.md.

### Bugs
**1. Markers stack on a name with a tag after a dotted word.** With `tags.common`, a folder has "icon.png", "icon.dark.png" and "icon.dark@2x.png". Copy the last, which gives "icon copy.dark@2x.png". Add that to the folder, and copy it.
- Right: one marker, as in "icon copy 2.dark@2x.png". SPEC.md and rule 3 say that markers don't stack.
- Got: "icon copy.dark@2x copy.png". Other patterns give "icon (1).dark@2x (1).png" and "icon 2.dark@2x 2.png".

In that folder of four, copy "icon.dark.png" instead.
- Right: "icon copy 2.dark.png", since a copy never becomes the companion of a name in use (rule 8).
- Got: "icon copy.dark.png". Once it's there, `companions_left_out` gives "icon copy.dark@2x.png" as its companion.

**2. One copy takes gigabytes after a large batch was shortened.** At 31 bytes with `languages.bare_number`, a folder has N names, "Holiday photo of the family 000000 (2).jpg", "… 000001 (2).jpg" and so on. Copy them all in one batch, which takes under a second, and add the copies to the folder. Then copy just the first name again.
- Right: about a second and tens of megabytes. README.md gives a few seconds for 100,000 names, and its one exception doesn't apply. Without the " (2)", N = 12,500 takes 0.6 s and 28 MB.
- Got: 290 MB at N = 3,000, 1.1 GB at 6,000, and 9.6 GB and 7.5 s at 12,500. At 25,000 the process died with no message, presumably out of memory, so **try it small**. With "<base> copy", 12,500 takes 1.2 GB. My one try with such names at 255 bytes was fine.

**3. A copy becomes the companion of a name in use once the rest of its batch is there.** Rule 8 forbids that. In both cases every source is in the place, so NOTES.md's exception doesn't apply.
- With `tags.common` and numbers in brackets, beside "page (1)_files", copy "page_files" and "page 2.html". Right: the first gets a stem of its own, such as "page (3)". Got: "page_files (1)" and "page (2).html". `split_all` then gives "page_files (1)" and "page (1)_files" the same stem, "page (1)".
- Under "Copy of <base>" at 20 bytes, beside "Copy of Film.de.srt", copy "Film.en.srt", "Filmography.mkv" and "Filmography.mkv". Right: the first gets another number, or the batch is refused. Got: "Copy of Film.en.srt", "Copy (2) of Film.mkv" and "Copy (3) of Film.mkv". `companions_left_out` then gives "Copy of Film.de.srt" as the first one's companion.

**4. With the marker in front, sources that aren't companions get copies that are.** Under "Copy of <base>", copy "Report.docx" and "Report.final copy.pdf" in one batch.
- Right: "Copy of Report.docx" and "Copy (2) of Report.final.pdf", which is what two calls give. README.md says that copies in one batch that aren't companions get different stems.
- Got: "Copy of Report.docx" and "Copy of Report.final.pdf", and `companions_left_out` then pairs them. So it is with "Film.mkv" and "Film.en (1).srt".

### For the owner to decide
README.md or NOTES.md allows each of these, but they could hurt a user.
- **A free name is often not kept,** though the ticket says that it is. This is NOTES.md's open question. With `keeps_free_names`, "index.html" beside "index.css" gives "index copy.html", "main.c" beside "main.h" gives "main copy.c", and "jquery.min.js" beside "jquery.js" gives "jquery copy.min.js". That breaks whatever refers to them. At 9 bytes, "Plan.txt" beside "Plan.c" is refused, though it's free and fits.
- **A series with leading zeros isn't known as one.** Among "Week 01.txt" to "Week 52.txt" and "Week copy.txt", "Week 30.txt" gives "Week copy 2.txt", or "Week 2.txt" with bare numbers. With bare numbers at 18 bytes, "Week_20240101.txt" among those weeks gives "Week 2.txt". README.md says that names can't settle a series without its 1, but this one has "01".
- **A 2 or a 3 needs only its title to come off, and brackets need nothing.** With bare numbers, "Rocky 2.mkv" beside "Rocky.mkv" and "Rocky 3.mkv" gives "Rocky 4.mkv", and "Python 3.pdf" beside "Python.png" gives "Python 2.pdf". "Form (401).pdf" alone gives "Form copy.pdf".
- **Bare numbers stack after a paste.** With `keeps_free_names`, "Film.srt" pasted beside "Film.en.srt" gives "Film 2.srt". Copied there, that gives "Film 2 2.srt".
- **Rule 8 can fail once a source is gone.** NOTES.md's case with "Plan v1.2" still happens. A source that's pasted was never in the place, so there it needs no deletion.
- **Some subtitles part from their film.** Copied with "Film.mkv", "Film.español.srt" gives "Film.español copy.srt", and likewise "Film.中文.srt", "Film.English (SDH).srt" and "Film.1.srt".
- **With the marker in front, copies of companions may not be read as companions.** "Film (1).en.srt" and "Film (1).de.srt" give "Copy of Film.en.srt" and "Copy of Film.de.srt". With no "Film" there, those have different bases, and `companions_left_out` doesn't pair them.
