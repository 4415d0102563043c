# Eye Tracking Screen Layout

A page for laying out an eye tracking experiment's words and pictures in degrees of vision. It grows
a margin around each for the tracker's error and the head's movement, and shows which ones could be
confused. It has no server, and keeps your layout in the browser.

It's written in Stet, whose pages are experimental. It has been tried only in Chromium.

    stet run      # serves the page, and prints its address
    stet prove
    stet test

## Using it

1. Enter the screen, the viewing distance, the tracker's error and how far the head may shift.
2. Add words, and boxes that stand for pictures. Size them in degrees or pixels. Drag items, rings
   and the starting cross, or type where they go.
3. To check a whole study, load its table of **Stimulus sets** (see below).
4. Look for red, in every rotation. A long word may be clear in one position and not in the next.
   **Find rings that fit** scales the rings, and spaces the items evenly if it has to.
5. **Export** the rectangles as CSV or JSON, with **Equal regions** if you like (see below), and the
   rotations as a trial list. **Save** and **Open** move the layout itself between computers.

The browser keeps one layout for all its tabs, so **New** and **Open** ask before they replace your
own work. A file that lacks a setting, or has a value out of range, isn't opened.

A word is counted in Courier, unless you enter its **Width at font size 100**. Measure that in your
experiment's own font, as a whole number from 1 to 10000 px. In each rotation the word is then
entry × `font_px` / 100 wide, rounded up, and at least 1 px. Changing its name empties the field,
and a notice says so. The Export dialog says how many words are still counted in Courier.

An exported item has two rectangles: where to draw it, and its *region*, which includes the margin.
Pixels count from 0 at the top left, and `right` and `bottom` are just outside. Regions are rounded
outward, and aren't cut off at the screen's edge. Position 0 is the cross, which is 0.5° wide and
doesn't rotate.

Overlaps are listed by *label*, with `;` between them, and `&` between the two of a pair. A label is
usually the item's name. If that's shared or could be misread, it gets the item's number, as in
`L #2`, stray spaces are dropped, and a `;` or `&` in it becomes `,` or `+`. trials.csv has the name
in each position, as `position_1`, and its label, as `label_1`.

White space at either end of a name that you enter is dropped, before its 40 characters are counted.
A name in a saved or stored layout stays as it is until you edit it.

One click or tap on a button keeps what you were typing, and then does that button's job.

An entry that's refused changes nothing, and a notice says what the field takes. If the field takes
decimals, the entry has a comma and the browser's language writes a point, it says to write one. The
notice stays until you dismiss it or mend the entry. It covers no other notice, and waits behind any
dialog that's open.

## Equal regions

A larger region catches more stray looks. With **Equal regions** on, in the Export dialog, every
item's region is as wide as the widest item's region in that rotation, and as tall as the tallest.
Each rotation of each set has its own size.

- A region grows by the same amount on opposite sides, and an odd pixel goes to the right, or below.
- The cross's region stays as it is, and doesn't count toward the size. The rectangles for drawing,
  the font sizes, the degrees, `off_screen` and the files' columns stay as they are too.
- Regions that have grown may overlap where their margins don't, and an overlap is always reported.
  So the overlaps in every file, trials.csv and lists.csv included, are those of the grown regions.
  So are the warnings, the verdict, the tolerated error and **Find rings that fit**.
- The drawing outlines each grown region around its margin, and **Measurements** gives its size. An
  overlap that the margins alone wouldn't have is marked "Only with equal regions".

The switch is stored and saved with the layout, counts as your own work, and is one step for Undo.
It's off in the examples, and in a layout from before there was one.

## Stimulus sets

**Stimulus sets** takes a table of 1 to 200 sets, pasted or from a UTF-8 file:

    set,target,cohort,rhyme,unrelated,target width
    s1,beaker,beetle,speaker,carriage,
    s4,HAMMER,hammock,clamor,telescope,445

- Cells are separated by tabs if the heading line has one, and otherwise by commas. Both have CSV's
  quoting, but between tabs a cell may also have a quote inside it, as in `5" nail`. A byte order
  mark, empty rows, empty cells at a row's end and white space at a cell's ends are ignored.
- A cell with only white space and invisible characters, such as a zero-width space, is empty. A
  cell with a visible character keeps its invisible ones.
- A row is one line. A cell with a line break anywhere inside its quotes is refused, on the line
  where it starts.
- The first column names the sets, which have to differ. Its heading is `set`, in any letter case,
  or is empty. A later row whose first cell is `set`, in any letter case, is refused as a second
  heading line.
- Each other heading is an item's label in the layout, which is its *role*, and a cell is that
  item's name in that set. An item with no column is the same in every set.
- A word that has a column may have another for its width at font size 100, such as `target width`.
  With no width there, the cell's word is counted in Courier: a table sets aside the side panel's
  width, even for the same word. If another item is labeled `target width`, that heading is its own,
  and the word's widths go by its number, as in `target #1 width`.
- A table with a mistake is refused whole, and the dialog gives the first mistake and its line.
- A table may have only the sets' names. A notice then warns that no item has a column.
- The dialog shows the sets with commas, `set` as the first heading, and any widths last.
- Escape in the dialog is **Cancel**, and drops what was typed there.

Each set is checked and exported as the layout would be with those names and widths. The layout's
own names aren't a set. The verdict counts sets, and the tolerated error, **Find rings that fit**
and the count of words in Courier cover them all. The side panel edits the layout's items, for all
sets. A column follows its item through renaming and moving. Removing an item removes its column
without asking.

The sets are listed under the drawing, with those that have a problem in red. Choose one to show it.
During a drag the verdict is only for that set, and says so. All are checked when you let go.

While there are sets, the exports go by set. regions.csv has `set` first and `role` last, and
trials.csv has `set` first and `role_1` to `role_n` last. regions.json has `sets`, each with its
`set` and its `rotations`, and each target has a `role`. The cross's role is `start cross`.

With n items, lists.csv has n lists, one for each group of participants. Each has every set once, in
the table's order, so shuffle its trials. List 1 gives the sets rotations 1, 2, 3 and so on,
starting over after n, and list 2 starts at rotation 2. Its columns are `list` and then those of
trials.csv.

Sets are stored and saved with the layout, and count as your own work. Loading a table, or **Remove
sets**, is one step for Undo. A file with invalid sets isn't opened.

## What it takes for granted

- The screen is flat, and the eye is straight in front of its center at calibration.
- The tracker's error is a bound in any direction, and is the same all over the screen.
- The head may shift by the full amounts on all three axes at once. It doesn't turn or tilt.
- A tracker either corrects for that shift perfectly, or not at all. This is a geometric model, and
  hasn't been compared with recordings from a real tracker.
- A word is set at the exported `font_px`, and its width grows in proportion to that. With no
  entered width it's in Courier, where a letter is half as wide as its line is high. It keeps its
  height from one position to another, so its width in degrees may change.

## Limits

- The page never measures a word, since a layout has to export the same pixels on every computer.
  One that's counted in Courier may be wider in another font or script, and so hide an overlap.
- A word that's only a pixel high has a font size of 0.
- **Find rings that fit** scales empty rings too, so one may stop it.
- Rotations move items through the positions on all the rings, in one order. They don't balance
  which items are neighbors.
- There's no separate CSV for spreadsheets, which may take a name such as `-ing` or `=` for a
  formula. Import the names as text.
- In a table, a second heading line that starts with another word than `set` is taken for a set.
- Notices that go by themselves show at the top of the window while a dialog is open. On a phone,
  two at once cover the **Equal regions** switch until one goes. In a browser without CSS anchor
  positioning, one may also cover a refusal.
- The notice that your changes couldn't be saved may cover an open dialog's buttons until you
  dismiss it.
- A required field that's left blank goes back to its value without a notice.
- Labels with look-alike letters from two alphabets, such as a Latin and a Cyrillic A, may read the
  same.
- A layout has up to 24 items and 6 rings.
- With 200 sets of four words, an edit took about 0.3 s to check. With 200 sets of 24, the page
  stands still for about 4 s after each edit, and about 16 s while it writes regions.json.
- With **Equal regions** on, an edit to 200 sets of 24 took about 7 s, since finding the tolerated
  error takes more tries.
- A version of the page from before stimulus sets drops them when it saves. One from before equal
  regions ignores that switch, and turns it off when it saves.

## The rules, and how they're checked

The proofs cover the calculations and the text of each file, and don't rule out a crash. These are
only tested, for all the rules below:

- All that the page shows and does, including the verdict, the notices and the downloads.
- That no set is left out of the verdict or the page's advice. That none is left out of the files
  is proved.
- Where the screen's edges are, which decides what runs off it.
- The CSV files' headings and the order of their lines, the degrees in a row, and the cells for
  `kind` and `off_screen` in regions.csv.

**Visual angles account for how far an object is from the screen's center.** This is only tested,
against the law of cosines and answers worked out by hand. The tests follow words and boxes from the
degrees that are entered to their rows, on generated screens whose pixels needn't be square. It's
proved that each rotation works out an item's rectangle at the place that it has there, but not that
the formula is right.

**Exported regions use whole pixels.** It's proved that each edge in regions.csv and regions.json
reads back as the integer that was worked out, and that a region contains its item. The margin's size
is only tested: a separate model traces single lines of sight, none of which may land outside the
region on any generated equipment. On one screen, some also have to come near each edge.

**A word is at least as wide as the width that you entered.** For a word with a column, that's the
table's width. It's proved that:

- In every rotation, the word's rectangle has that width, scaled to its `font_px` and rounded up.
  regions.csv and regions.json give that rectangle, and the margin is grown around it.
- A new name empties the width, and entering the same name keeps it. **Find rings that fit** keeps
  it too.

That other edits and saving keep it is only tested, and so is the width in Courier.

**Equal regions have one size, and lose no pixel.** It's proved that in regions.csv and regions.json,
for every rotation of every set:

- With the switch on, the items' regions all have the width of the widest and the height of the
  tallest. Each is padded evenly, with an odd pixel to the right or below.
- Each contains the region that it has with the switch off, which is just its margin.
- The switch doesn't change the cross's region, a rectangle for drawing or a font size.

That it leaves the degrees and the columns alone is only tested, and so are its saving and its Undo.

**Overlapping regions are always reported.** With **Equal regions** on or off, it's proved that:

- A rotation lists two regions as overlapping exactly when they share a pixel.
- In regions.csv and regions.json, a row names every region that overlaps its own, the cross's
  included, and no other.
- trials.csv lists every overlap of every rotation, and no other.
- No two regions in a rotation have the same label, and no label has a `;` or an `&`. That labels
  differ in more than spacing or invisible characters is only tested.
- A rotation counts as clear exactly when no regions overlap, and the items and the cross are wholly
  on the screen. Their regions may still reach past its edge.

**Across a full set of rotations, each item takes each position exactly once.** That's proved, and so
are these:

- A position is the same place on the same ring in every rotation. No rotation has an item twice, or
  changes its name or the size that you gave it, and the first has each item where you put it.
- regions.csv and regions.json have a row for each position of each rotation, with the name, label
  and rectangles of what's there. An item's label is in each position exactly once.
- trials.csv has a line for each rotation, with the name and label of the item in each position.

That positions are numbered ring by ring, and clockwise from the top, is only tested.

**An overlap in any rotation of any set is always reported.** It's proved that:

- A set is the layout with its cells' names and widths, and is otherwise the same. So all that's
  proved above holds for each set.
- A set counts as clear exactly when all its rotations do, and as confusable if any has an overlap.
- regions.csv, regions.json and trials.csv have all of each set's rows, and no others.
- In every set, a position has an item's role just when that item is there.
- Every column belongs to an item. Renaming or moving an item leaves the table's cells as they are,
  and removing one removes just its column.

Sets from a file or the browser's storage are checked at run time.

**A table is refused whole, with its line and a true reason, or gives exactly one set for each line
under its headings that isn't empty.** This is only tested: on tables that are headed and joined in
different ways, on every two short rows of quotes and separators, and with invisible characters in
each place that a cell can be. Writing the table back for the dialog is only tested too.

**The lists are balanced.** It's proved that across the lists each set has each rotation exactly
once, and that within a list a role takes every position equally often, give or take one. It's also
proved that lists.csv has just one line for each list and set, copied from trials.csv for the
rotation that the list gives that set.

**The page's advice holds.** It's proved that no regions overlap, in any set, at the error that a
layout is said to tolerate, and that some do at 0.01° more, unless it's the limit of 10°. That a
smaller error is safe too is only tested. Rounding can move an equal region by a pixel, so two may
overlap at one error and not at the next, and the page then gives the error before the first overlap.

It's proved that a layout from **Find rings that fit** is clear in every rotation of every set, and
differs from yours only in the rings' radii and the items' places. That the search finds one is only
tested.

**A layout has up to 24 items and 6 rings.** It's proved that no edit breaks this. A layout that's
opened, or read from the browser's storage, is checked at run time, and so is each entry's range.

**A layout that was saved or stored before still opens, and exports the same files.** That holds
even if it has a set named `set`, or a cell that has a line break or looks empty, though its table
has to be mended before it loads as those sets again. This is only tested, against the files that
earlier versions wrote for four layouts. `stet check` also compares the saved types with those in
saved/.

## The code

- `site/src/rules/` has the geometry, rotations, sets and exports, with their claims and no page in
  them.
- `site/src/editor.stet` has the open layout, its saving and Undo. `pointer.stet` and `keys.stet`
  turn drags and keys into changes to it, and `presses.stet` keeps a click that ends an entry from
  being lost.
- `site/src/views/` draws it.

The page uses Stet's look, data_table, code_view, undo, uploads, icons, dialog, menus, tabs, toasts,
notices, tooltips and shortcuts. It leaves out these parts that might have fitted:

- zoomable, since a drag on the drawing moves an item, and the whole screen should stay in sight.
- sortable, since the items' order comes from their directions on the rings.
- panes, since the side panels are short forms that gain nothing from being wider, and have to stack
  on a phone.
- code_view's CodeField for the table of sets, since it keeps the Tab key until Escape is pressed,
  and in a dialog that closes it and loses the text.
- data_table's grid for that table, since a refused table has to be mended as the text that it was.
- combobox for choosing a set, since the sets with a problem should show without opening a list.
