# Eye Tracking Screen Layout

This page helps you lay out an eye tracking experiment, so that you can tell which thing on the
screen a participant is looking at. You place words and pictures on rings around the starting point
of gaze, in degrees of vision. The page grows a margin around each for the tracker's error and the
head's movement, and shows which ones could be confused. It then exports their rectangles in pixels,
with rotated versions of the layout for balancing trials.

It has no server, and keeps your layout in the browser. It's written in Stet, whose pages are
experimental, and it has been tried only in Chromium.

## Running it

    stet run      # serves the page, and prints its address
    stet prove    # proves the claims
    stet test     # runs the tests

### An example

1. Open the address. A first visit shows three pictures and three words on one ring, and the verdict
   above them says "Looks could be confused in 4 of 6 rotations". Each *rotation* moves every item
   on by one position, so a long word may be clear in one and not in the next. Overlaps are red.
2. Click **Find rings that fit**. The page says "It fits at 9.1°." The verdict now says that the
   regions stay apart for a tracker error of up to 0.53°.
3. Click **Export**, and then **Download regions.csv**. The file has 43 lines: a heading, and then
   the starting cross and the six items in each rotation. Its first, third and fourth lines are:

       rotation,position,label,name,kind,left,top,right,bottom,region_left,region_top,region_right,region_bottom,font_px,eccentricity_deg,width_deg,height_deg,off_screen,overlaps_with
       1,1,candle,candle,box,1065,130,1232,298,1005,58,1300,362,,9.11,4.01,4.01,false,
       1,2,candy,candy,word,1259,509,1414,571,1194,449,1488,631,51,9.10,3.68,1.49,false,

So in rotation 1, you draw the candle from (1065, 130) to (1232, 298). You count a look at it
anywhere in its *region*, from (1005, 58) to (1300, 362), which includes the margin. The last cell
is empty, since no other region overlaps that one.

### Your own study

1. Enter the screen, the viewing distance, the tracker's error and how far the head may shift.
2. Add words, and boxes that stand for pictures. Size them in degrees or pixels. Drag items, rings
   and the starting cross, or type where they go.
3. If your trials show different words, load them as a table of [stimulus sets](#stimulus-sets).
4. Look for red in every rotation, and mend it by hand or with **Find rings that fit**.
5. **Export** [the files](#the-exported-files), with [equal regions](#equal-regions) if you like.

## What's proved, and what's only tested

The proofs cover the calculations and the text of each file, for every layout and every stimulus
set. They don't rule out a crash. All that the page shows and does is only tested, including the
verdict, the notices and the downloads.

### Proved

**Overlapping regions are always reported,** with equal regions on or off.

- A rotation lists two regions as overlapping exactly when they share a pixel. It counts as clear
  exactly when none overlap, and the items and the cross are wholly on the screen.
- A set counts as clear exactly when all its rotations do, and as confusable if any has an overlap.
- A row of regions.csv or regions.json names every region that overlaps its own, the cross's
  included, and no other. trials.csv lists every overlap of every rotation, and no other.
- No two regions in a rotation have the same label, and no label has a `;` or an `&`.

**Exported regions use whole pixels.** Each edge in regions.csv and regions.json reads back as the
integer that was worked out. A region contains its item, whose rectangle is worked out at the place
that it has in that rotation.

**Across a full set of rotations, each item takes each position exactly once,** and so does its
label.

- A position is the same place in every rotation. No rotation has an item twice, or changes its name
  or the size that you gave it, and the first has each item where you put it.
- regions.csv and regions.json have a row for each position of each rotation of each set, with the
  name, label and rectangles of what's there. trials.csv has a line for each rotation of each set,
  in order, with each position's name and label. The files have no other rows.

**A word is at least as wide as the width that you entered,** scaled to its font size, in every
rotation. That's the rectangle that's exported and given a margin. A new name empties the width, and
entering the same name keeps it.

**Equal regions have one size, and lose no pixel.** In regions.csv and regions.json, they're sized
and padded as [their rule](#equal-regions) says, and each contains the region that it has with the
switch off. The switch doesn't change the cross's region, a rectangle for drawing or a font size.

**A set is the layout with its cells' names and widths,** and is otherwise the same. A position has
an item's role just when that item is there. Every column belongs to an item, renaming or moving an
item leaves the cells as they are, and removing one removes just its column.

**The lists are balanced.** Across the lists, each set has each rotation exactly once. Within a
list, a role takes every position equally often, give or take one. lists.csv has just one line for
each list and set, copied from trials.csv for the rotation that the list gives that set.

**The page's advice holds.** No regions overlap at the error that a layout is said to tolerate, and
some do at 0.01° more, unless it's the limit of 10°. A layout from **Find rings that fit** is clear,
and differs from yours only in the rings' radii and the items' places.

**No edit goes past the [limits](#limits) on items and rings.**

### Only tested

- **Visual angles account for how far an object is from the screen's center.** The tests compare
  them with the law of cosines and with answers worked out by hand. They follow words and boxes from
  the entered degrees to their rows, on generated screens whose pixels needn't be square.
- **A margin has the right size.** A separate model traces single lines of sight, and none may land
  outside it on any generated equipment. On one screen, some also have to come near each edge.
- **A table is refused whole, with its line and a true reason, or gives exactly one set for each
  line under its headings that isn't empty.** The tests head and join tables in different ways, try
  every two short rows of quotes and separators, and put invisible characters wherever a cell can
  be. They also read back the table that's written for the dialog.
- **Old layouts still open, and export the same files.** The tests compare the files that earlier
  versions wrote for four layouts. `stet check` also compares the saved types with those in saved/.

These smaller parts are only tested too:

- where the screen's edges are, how positions are numbered, and a word's width in Courier;
- that labels differ in more than spacing or invisible characters;
- the CSV files' headings, the order of the lines in regions.csv and lists.csv, the degrees in a
  row, and the cells for `kind` and `off_screen` in regions.csv;
- that saving and the other edits keep an entered width;
- that the switch for equal regions leaves the degrees and the columns alone, and can be saved and
  undone;
- that no set is left out of the verdict or the page's advice;
- that an error below the tolerated one is safe too, and that **Find rings that fit** succeeds.

The range of each entry is checked at run time. So are a layout and its sets, when they're opened or
read from the browser's storage.

## The rules in detail

### What the page takes for granted

- The screen is flat, and the eye is straight in front of its center at calibration.
- The tracker's error is a bound in any direction, and is the same all over the screen.
- The head may shift by the full amounts on all three axes at once. It doesn't turn or tilt.
- A tracker either corrects for that shift perfectly, or not at all. This is a geometric model, and
  hasn't been compared with recordings from a real tracker.

### Positions and rotations

Position 0 is the cross, which is 0.5° wide and doesn't rotate. The other positions are numbered
ring by ring, and clockwise from the top. Rotations move the items through the positions on all the
rings in one order, so they don't balance which items are neighbors.

### Names and labels

White space at either end of a name that you enter is dropped, before its 40 characters are counted.
A name in a saved or stored layout stays as it is until you edit it.

An item's *label* is usually its name. If that's shared or could be misread, the label gets the
item's number, as in `L #2`. It then loses any stray spaces, and a `;` or `&` becomes `,` or `+`.

### The width of a word

The page never measures a word, since a layout has to export the same pixels on every computer. It
counts the word in Courier, where a letter is half as wide as its line is high. The word may be
wider in another font or script, and so hide an overlap. The Export dialog says how many words are
counted this way.

For another font, measure the word in it, and enter its **Width at font size 100** as a whole number
from 1 to 10000 px. The page takes it that you set the word at the exported `font_px`, and that its
width grows in proportion. So in each rotation it's entry × `font_px` / 100 wide, rounded up, and at
least 1 px. Changing the word's name empties the field, and a notice says so.

A word keeps its height from one position to another, so its width in degrees may change. One that's
only a pixel high has a font size of 0.

### The verdict and its advice

With stimulus sets, the verdict counts sets. The tolerated error, **Find rings that fit** and the
count of words in Courier cover them all. During a drag the verdict is only for the set that's
shown, and says so. All are checked when you let go.

**Find rings that fit** scales the rings, and spaces the items evenly if it has to. It scales empty
rings too, so one of those may stop it.

### The exported files

| File | What it has | What stimulus sets add |
|-|-|-|
| regions.csv | It has a row for each position of each rotation. | `set` comes first, and `role` last. |
| regions.json | It has the setup, and the same rows. | It has `sets`, each with its `set` and its `rotations`. Each target has a `role`. |
| trials.csv | It has a line for each rotation, with each position's name and label, as in `position_1` and `label_1`. | `set` comes first, and `role_1` to `role_n` last. |
| lists.csv | It's offered only with sets. | It has `list`, and then the columns of trials.csv. |

Pixels count from 0 at the top left, and `right` and `bottom` are just outside a rectangle. Regions
are rounded outward. One may reach past the screen's edge, where it isn't cut off and isn't a
problem. Overlaps are listed by label, with `;` between them, and `&` between the two of a pair.

With sets, the files go set by set, and the cross's role is `start cross`. With n items, lists.csv
has n lists, one for each group of participants. Each has every set once, in the table's order, so
shuffle its trials. List 1 gives the sets rotations 1, 2, 3 and so on, starting over after n, and
list 2 starts at rotation 2.

### Equal regions

A larger region catches more stray looks. With **Equal regions** on, in the Export dialog, every
item's region is as wide as the widest item's region in that rotation, and as tall as the tallest.
Each rotation of each set has its own size. The switch is off in the examples, and in a layout from
before there was one.

- A region grows by the same amount on opposite sides, and an odd pixel goes to the right, or below.
- The cross's region stays as it is, and doesn't count toward the size. The rectangles for drawing,
  the font sizes, the degrees, `off_screen` and the files' columns stay as they are too.
- Grown regions may overlap where their margins don't, and such an overlap is marked "Only with
  equal regions". Every file, the warnings, the verdict and its advice go by the grown regions.
- The drawing outlines each grown region around its margin, and **Measurements** gives its size.
- Rounding can move a grown region by a pixel, so two may overlap at one tracker error and not at
  the next. The tolerated error is then the one before the first overlap.

### Stimulus sets

**Stimulus sets** takes a table of 1 to 200 sets, pasted or from a UTF-8 file. This one suits a
layout with the words target, cohort, rhyme and unrelated:

    set,target,cohort,rhyme,unrelated,target width
    s1,beaker,beetle,speaker,carriage,
    s4,HAMMER,hammock,clamor,telescope,445

Each set is checked and exported as the layout would be with those names and widths. The layout's
own names aren't a set. The sets are listed under the drawing, with those that have a problem in
red, and you can choose one to show it.

The side panel edits the layout's items, for all sets. A column follows its item through renaming
and moving. Removing an item removes its column without asking.

#### The table's columns

- The first column names the sets, which have to differ. Its heading is `set`, in any letter case,
  or is empty. A later row whose first cell is `set`, in any letter case, is refused as a second
  heading line. A second heading line that starts with another word is taken for a set.
- Each other heading is an item's label in the layout, which is its *role*, and a cell is that
  item's name in that set. An item with no column is the same in every set. If no item has one, a
  notice warns you.
- A word that has a column may have another for its width at font size 100, such as `target width`.
  With no width there, the cell's word is counted in Courier: a table sets aside the side panel's
  width, even for the same word. If another item is labeled `target width`, that heading is its own,
  and the word's widths go by its number, as in `target #1 width`.

#### The table's text

- Cells are separated by tabs if the heading line has one, and otherwise by commas. Both have CSV's
  quoting, but between tabs a cell may also have a quote inside it, as in `5" nail`.
- A byte order mark, empty rows, empty cells at a row's end and white space at a cell's ends are
  ignored.
- A cell is empty if it has only white space and invisible characters. Those are Unicode's
  default-ignorable ones, such as a zero-width space. A cell with a visible character keeps them.
- A row is one line. A cell with a line break (LF or CR) anywhere inside its quotes is refused, on
  the line where it starts.

#### The dialog

A table with a mistake is refused whole, and the dialog gives the first mistake and its line. It
shows the sets that you have with commas, `set` as the first heading, and any widths last. Escape is
**Cancel**, and drops what was typed there.

### Saving and Undo

The browser keeps one layout for all its tabs, and **Save** and **Open** move it between computers.
The sets and the switch for equal regions are kept with it, and count as your own work. **New** and
**Open** ask before they replace your own work. A file isn't opened if it lacks a setting, or has a
value out of range or invalid sets.

Loading a table, **Remove sets** and flipping the switch are each one step for Undo.

A layout from an earlier version opens even if it has a set named `set`, or a cell that has a line
break or looks empty. Its table has to be mended before it loads as those sets again.

### Entries and notices

One click or tap on a button keeps what you were typing, and then does that button's job. A required
field that's left blank goes back to its value without a notice.

An entry that's refused changes nothing, and a notice says what the field takes. If the field takes
decimals, the entry has a comma and the browser's language writes a point, it says to write one. The
notice stays until you dismiss it or mend the entry. It covers no other notice, and waits behind any
dialog that's open. While a dialog is open, the notices that go by themselves show at the top of the
window.

## Limits

- A layout has up to 24 items and 6 rings.
- With 200 sets of four words, an edit took about 0.3 s to check. With 200 sets of 24, the page
  stands still for about 4 s after each edit, and about 16 s while it writes regions.json. With
  equal regions on, that edit took about 7 s, since finding the tolerated error takes more tries.
- There's no separate CSV for spreadsheets, which may take a name such as `-ing` or `=` for a
  formula. Import the names as text.
- Labels with look-alike letters from two alphabets, such as a Latin and a Cyrillic A, may read the
  same.
- On a phone, two at once of the notices that go by themselves cover the **Equal regions** switch
  until one goes. In a browser without CSS anchor positioning, one may also cover a refusal.
- The notice that your changes couldn't be saved may cover an open dialog's buttons until you
  dismiss it.
- A version of the page from before stimulus sets drops them when it saves. One from before equal
  regions ignores that switch, and turns it off when it saves.

## The code

`site/src/rules/` has the rules and their claims, with no page in them.

| For | Read |
|-|-|
| A layout, its edits and its file | `design`, `item`, `setup`, `drag`, `examples`, `design_file` |
| Angles, pixels and margins | `sight`, `points`, `pixels`, `margin` |
| What each rotation shows | `rotation`, `layout`, `label`, `measurement`, `rotation_rows` |
| The verdict and its advice | `faults`, `advice` |
| Stimulus sets | `sets`, `variants`, `roles`, `lists` |
| Their table | `set_table`, `set_table_rows`, `set_table_headings`, `set_table_writer` |
| The exported files | `exports`, `regions_csv`, `regions_json`, `trials_csv` (which has lists.csv too) |

In `site/src/`, `editor.stet` has the open layout, its saving and Undo. `pointer.stet` and
`keys.stet` turn drags and keys into changes to it. `presses.stet` keeps a click that ends an entry
from being lost, and `chosen_file.stet` reads a file. `app.stet` and `views/` draw the page.

Tests are beside what they test, and share the files whose names end in `helpers.tests`.
`old_layout/` has the files that earlier versions wrote.

The page uses Stet's look, data_table, code_view, undo, uploads, icons, dialog, menus, tabs, toasts,
notices, tooltips and shortcuts. It leaves out these parts that might have fitted:

- zoomable, since a drag on the drawing moves an item, and the whole screen should stay in sight.
- sortable, since the items' order comes from their directions on the rings.
- panes, since the side panels are short forms that gain nothing from being wider, and have to stack
  on a phone.
- code_view's CodeField for the table of sets, since it keeps the Tab key until Escape is pressed,
  and in a dialog that closes it and loses the text.
- data_table's grid for that table, since a refused table has to be mended as the text that it was.
- combobox for choosing a set, since the sets with a problem should show without opening a list.
