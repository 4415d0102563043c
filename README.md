# Eye Tracking Screen Layout

A page for laying out an eye tracking experiment's words and pictures in degrees of vision. It grows
a margin around each for the tracker's error and the head's movement, and shows which ones could be
confused. It has no server, and keeps your layout in the browser.

It's written in Stet, whose pages are experimental. It has been tried only in Chromium.

    stet run      # serves the page, and prints its address
    stet prove
    stet test

## Using it

1. Enter the screen, the viewing distance, the tracker's error and how far the head may shift.
2. Add words, and boxes that stand for pictures. Size them in degrees or pixels. Drag items, rings
   and the starting cross, or type where they go.
3. Look for red, in every rotation. A long word may be clear in one position and not in the next.
   **Find rings that fit** scales the rings, and spaces the items evenly if it has to.
4. **Export** the rectangles as CSV or JSON, and the rotations as a trial list. **Save** and **Open**
   move the layout itself between computers.

An exported item has two rectangles: where to draw it, and its *region*, which includes the margin.
Pixels count from 0 at the top left, and `right` and `bottom` are just outside. Regions are rounded
outward, and aren't cut off at the screen's edge. Position 0 is the cross, which is 0.5° wide and
doesn't rotate. The CSV has names just as they were typed, so import them into a spreadsheet as text.

## What it takes for granted

- The screen is flat, and the eye is straight in front of its center at calibration.
- The tracker's error is a bound in any direction, and is the same all over the screen.
- The head may shift by the full amounts on all three axes at once. It doesn't turn or tilt.
- A tracker either corrects for that shift perfectly, or not at all. This is a geometric model, and
  hasn't been compared with recordings from a real tracker.
- A word is set in Courier at the exported `font_px`, where a letter is half as wide as its line is
  high. It keeps its height from one position to another, so its width in degrees may change.
- Rotations move items through the positions on all the rings, in one order. They don't balance
  which items are neighbors.
- A layout has up to 24 items and 6 rings.

## The rules, and how they're checked

**Visual angles account for how far an object is from the screen's center.** This is only tested,
against the law of cosines and answers worked out by hand.

**Exported regions use whole pixels.** Their edges are integers, by their type. It's proved that a
region contains its item. The margin's size is only tested: a separate model traces single lines of
sight, none of which may land outside the region, and some of which have to come near each edge.

**Overlapping regions are always reported.** It's proved that a rotation lists two regions as
overlapping exactly when they share a pixel, and that the two then name each other in the rows that
regions.csv and regions.json are made from. It's also proved that a rotation counts as clear exactly
when nothing overlaps and every item is on the screen.

**Across a full set of rotations, each item takes each position exactly once.** That's proved. It's
also proved that a position is the same place on the same ring in every rotation, that none has an
item twice, and that the first has each item where you put it. Turning places into pixels is only
tested.

Writing the files is only tested, by reading them back. So are the largest error that a layout
tolerates, the search for rings that fit, and all that the page shows and does.

## The code

- `site/src/rules/` has the geometry, rotations and exports, with their claims and no page in them.
- `site/src/editor.stet` has the open layout, its saving and Undo. `pointer.stet` and `keys.stet`
  turn drags and keys into changes to it.
- `site/src/views/` draws it.

The page uses Stet's look, data_table, code_view, undo, uploads, icons, dialog, menus, tabs, toasts,
tooltips and shortcuts. It leaves out three parts that might have fitted:

- zoomable, since a drag on the drawing moves an item, and the whole screen should stay in sight.
- sortable, since the items' order comes from their directions on the rings.
- panes, since the side panels are short forms that gain nothing from being wider, and have to stack
  on a phone.
