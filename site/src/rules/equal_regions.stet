// What equal regions promise of the rows that regions.csv and regions.json are written from. A
// set's rows are those of its variant, so this holds for each set too.
import ./design { Design }
import ./full_set { rows_by_rotation }
import ./layout { layouts, size_of }
import ./margin
import ./rotation

// No item catches more stray looks than another in its display.
pub proof fn have_one_size(design: Design, index: Size, a: Size, b: Size) {
  require design.equal_regions, rows_by_rotation(design) returns _
  require index < design.items.size, 1 <= a <= design.items.size, 1 <= b <= design.items.size

  spec rows = rows_by_rotation(design)[index]
  claim size_of(rows[a].region) == size_of(rows[b].region)
}

// Turning them on loses no look that counted for an item, and changes nothing that's shown.
pub proof fn lose_no_pixel(off: Design, on: Design, index: Size, position: Size) {
  require not off.equal_regions, on.setup == off.setup, on.start == off.start
  require identical(on.rings, off.rings), identical(on.items, off.items)
  require rows_by_rotation(off) returns _, rows_by_rotation(on) returns _
  require index < off.items.size, position <= off.items.size

  spec before = rows_by_rotation(off)[index][position]
  spec after = rows_by_rotation(on)[index][position]
  claim after.stimulus == before.stimulus and after.font_px == before.font_px
  claim before.region == margin.region_around(off.setup, before.stimulus)
  claim after.region.covers(before.region)
  claim if position == 0 { after.region == before.region }

  (was, now) = (layouts(off)[index].targets[position], layouts(on)[index].targets[position])
  if position > 0 { rotation.only_items_matter(off, on, index, position - 1) }
  prove now.item == was.item
  prove now.body == was.body
  prove now.shifted == was.region
}
