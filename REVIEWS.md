# Reviews

## 2027-01-08, at 876b373

**No bug was found.** The built page was tried in Chromium, with:

- 70 random layouts, with odd names, tables of sets, and Equal regions on and off. Their 3,752
  exported rows agreed with a separate model on angles, margins, overlaps, equal sizes, rotations
  and lists, and each table survived its dialog and a reload.
- Numbers typed in four languages, unfinished entries, drags off the drawing, Undo, two tabs, full
  storage, damaged layout files, tables that aren't UTF-8, and a window 390 px wide.
- 200 sets of 24 words. The longest wait was 13 s, and the 89 MB regions.json was whole.

A copy of the search for the tolerated error, in Python, was run on about 26,000 layouts with equal
regions and wide screens. None overlapped in the 0.15° below the error that it gave.

### For the owner to decide

Each of these agrees with README.md, but could hurt a study. All use the page's first settings, and
words with a line height of 60 px. "The four words" are target, cohort, rhyme and unrelated, at 45°,
135°, 225° and 315°.

1. **A table with no column of set names loses its first role, with no warning.** With the four words
   at 6°, load `target,cohort,rhyme,unrelated` and the row `caterpillar,beetle,speaker,ox`. The page
   says "Loaded 1 set." and "Every item can be told apart". But caterpillar became the set's name,
   and the word that's checked and exported is "target". With a `set` column added, the same words
   overlap. Should the page warn when the first heading is an item's label?
2. **A table sets aside measured widths, even for the same word.** At 7.5°, WOMAN at 30° with a width
   of 395 and HAMMER at 330° with 445 overlap in both rotations. Load `set,WOMAN,HAMMER` and the row
   `s1,WOMAN,HAMMER`, and the verdict turns clear. You asked for this rule, and the Export dialog
   counts 2 words in Courier. Should loading the table say so too?
3. **A cell with a line break is sized as one line.** The cell `"ice`, a line break and `cream"` is
   taken, and exported with its break in a rectangle of 240 × 60 px. On two lines it needs 120 px of
   height, and with a space it needs 270 px of width. Should such a cell be refused?
4. **Between tabs, two cells that are just `"` swallow a set.** With the headings `set`, `target` and
   `cohort`, paste the rows `s1 " x`, `s2 " y` and `s3 ! z`. The page says "Loaded 2 sets.", s2 is
   gone, and s1's target is "x", a line break and "s2". That's CSV's quoting. Refusing line breaks
   would catch it too.
5. **Escape in the Stimulus sets dialog drops what was typed there,** without asking, and Undo
   doesn't bring it back.

These limits in README.md were tried too, and are as it says. None gives a warning.

- The build from before equal regions opens a layout that has the switch on, exports unequal
  regions, and turns the switch off at the next edit.
- The names `-ing` and `=1+1` are exported bare, so a spreadsheet may take them for formulas.
- A Latin A and a Cyrillic А get labels that look the same.
- An error field that's emptied goes back to its value.
