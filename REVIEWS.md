# Reviews

## 2027-01-08, at 8cf7d61

**Two small bugs were found, and neither loses work or changes an export.** This review looked where
the one below didn't. The built page was tried in Chromium, with:

- 1,200 random edits, Undos and Redos. After every third, the verdict, the drawing and the tables
  agreed with a fresh page that had the same layout.
- 150 layouts on phones, projectors, wide screens and the ends of every range. Nothing panicked. Of
  1.7 million lines of sight, from heads anywhere in their range, none landed outside its region.
- Entries ended by a click or a tap, keys and scrolling during a drag, drags on a portrait screen,
  130 Undos, replacing work and getting it back, and going Back after another tab's edit.
- Tables shaped as R writes them, joined tables, invisible characters, layout files edited by hand,
  blocked or unreadable storage, and windows down to 320 px wide.
- **Find rings that fit** on 200 sets of 24 words, sorted and not. The longest wait was 3.3 s.

### Bugs

1. **After a renaming, a click on another item in the side panel can be lost.** In the first example,
   in a window of 1440 × 900, click candle under Ring 1. Type `hippopotamus` as its name, without
   Enter, and click candy beside it. The name should be kept and candy selected, as happens with
   `strawberry`. The name is kept, but hippopotamus stays selected, so an edit meant for candy would
   go to it. A second click works. The same goes for pear, sandal and lamp.
2. **A cell that looks empty is said to be too long.** With an item named target, load `set,target`
   and the row `s1,` followed by a zero-width space (U+200B, or U+2060). The dialog should say that
   the cell is empty, as it does for a no-break space. It says "Line 2: The cell for “target” has
   more than 40 characters." A last line with only that character gets "The set's name has more than
   40 characters."

### For the owner to decide

Each of these agrees with README.md, but could hurt a study. The settings and "the four words" are as
in the review below, whose five questions are still open.

1. **A second heading line is loaded as a set, and can swap roles.** With the four words, load these
   two tables, one under the other:

       set,target,cohort,rhyme,unrelated
       s1,beaker,beetle,speaker,ox
       set,cohort,target,rhyme,unrelated
       s2,hammock,hammer,clamor,pear

   The page says "Loaded 3 sets." Every list has a trial named `set` that shows the words "target"
   and "cohort", and s2's target is hammock. Should a row that repeats the headings be refused?
2. **A table with no heading line can lose its first set.** Name the words beaker, beetle, speaker
   and ox, and load just the rows `s1,beaker,beetle,speaker,ox` and `s2,hammer,hammock,clamor,pear`.
   The first is taken for the headings, and the page says "Loaded 1 set." Should it warn when the
   first heading isn't `set`? That would catch question 1 below too.
3. **Removing an item drops its column from every set, with no notice.** Load a table with a column
   for target, click that word in the drawing, and press Delete. Its words go from all the sets, and
   after a reload there's no Undo. Should the page ask first, or say what went?
4. **An empty ring can stop Find rings that fit.** Put the four words on a ring of 2°, and add an
   empty ring of 20°. The page says "Scaling the rings doesn't clear this. Try smaller or fewer
   items, or a steadier head." Remove the empty ring, and it says "It fits at 5.9°." Should a ring
   with no items count?

## 2027-01-08, at 876b373

**No bug was found.** The built page was tried in Chromium, with:

- 70 random layouts, with odd names, tables of sets, and Equal regions on and off. Their 3,752
  exported rows agreed with a separate model on angles, margins, overlaps, equal sizes, rotations
  and lists, and each table survived its dialog and a reload.
- Numbers typed in four languages, unfinished entries, drags off the drawing, Undo, two tabs, full
  storage, damaged layout files, tables that aren't UTF-8, and a window 390 px wide.
- 200 sets of 24 words. The longest wait was 13 s, and the 89 MB regions.json was whole.

A copy of the search for the tolerated error, in Python, was run on about 26,000 layouts with equal
regions and wide screens. None overlapped in the 0.15° below the error that it gave.

### For the owner to decide

Each of these agrees with README.md, but could hurt a study. All use the page's first settings, and
words with a line height of 60 px. "The four words" are target, cohort, rhyme and unrelated, at 45°,
135°, 225° and 315°.

1. **A table with no column of set names loses its first role, with no warning.** With the four words
   at 6°, load `target,cohort,rhyme,unrelated` and the row `caterpillar,beetle,speaker,ox`. The page
   says "Loaded 1 set." and "Every item can be told apart". But caterpillar became the set's name,
   and the word that's checked and exported is "target". With a `set` column added, the same words
   overlap. Should the page warn when the first heading is an item's label?
2. **A table sets aside measured widths, even for the same word.** At 7.5°, WOMAN at 30° with a width
   of 395 and HAMMER at 330° with 445 overlap in both rotations. Load `set,WOMAN,HAMMER` and the row
   `s1,WOMAN,HAMMER`, and the verdict turns clear. You asked for this rule, and the Export dialog
   counts 2 words in Courier. Should loading the table say so too?
3. **A cell with a line break is sized as one line.** The cell `"ice`, a line break and `cream"` is
   taken, and exported with its break in a rectangle of 240 × 60 px. On two lines it needs 120 px of
   height, and with a space it needs 270 px of width. Should such a cell be refused?
4. **Between tabs, two cells that are just `"` swallow a set.** With the headings `set`, `target` and
   `cohort`, paste the rows `s1 " x`, `s2 " y` and `s3 ! z`. The page says "Loaded 2 sets.", s2 is
   gone, and s1's target is "x", a line break and "s2". That's CSV's quoting. Refusing line breaks
   would catch it too.
5. **Escape in the Stimulus sets dialog drops what was typed there,** without asking, and Undo
   doesn't bring it back.

These limits in README.md were tried too, and are as it says. None gives a warning.

- The build from before equal regions opens a layout that has the switch on, exports unequal
  regions, and turns the switch off at the next edit.
- The names `-ing` and `=1+1` are exported bare, so a spreadsheet may take them for formulas.
- A Latin A and a Cyrillic А get labels that look the same.
- An error field that's emptied goes back to its value.
