// The figures for each target, which the table shows and the exports carry.
import fields { Fields }
import ./design { Design }
import ./item
import ./layout { Layout, Target, label_is_unique }
import ./pixels { Rect }
import ./points { start_point }
import ./sight

pub type Degrees = Decimal(2)
pub type Kind = cross | box | word

// The degrees are measured from the whole pixels, so they describe what will really be shown.
pub data Measurement {
  position: Int,
  // Unlike the name, this tells apart two items that have the same one.
  label: Text,
  name: Text,
  kind: Kind,
  stimulus: Rect,
  region: Rect,
  font_px: Int?,
  eccentricity_deg: Degrees,
  width_deg: Degrees,
  height_deg: Degrees,
  off_screen: Bool,
  overlaps_with: List<Text>,
  // Only the rows of a stimulus set have this.
  role: Text? = none,
}

pub Measurement is Fields

pub fn measurements(design: Design, layout: Layout) -> List<Measurement> {
  claim describe(result, layout)
  claim have_own_labels(result)
  claim report_overlaps(result)
  claim every row in result {
    row.off_screen == not design.setup.screen().covers(row.stimulus)
  }

  rows = List.filled_by(layout.targets.size, position => measure(design, layout, position))
  prove every a in 0..rows.size {
    every b in 0..rows.size { (rows[a].label == rows[b].label) == (a == b) }
  } by {
    label_is_unique(layout, a, b)
  }

  // A label stands for one position, so a row names just the positions that it's confused with.
  prove every a in 0..rows.size {
    every b in 0..rows.size {
      rows[a].overlaps_with.has(rows[b].label) == layout.confused_with(a).has(b)
    }
  }

  prove every a in 0..rows.size {
    every b in 0..rows.size {
      layout.confused_with(a).has(b) == (a != b and rows[a].region.overlaps(rows[b].region))
    }
  }

  rows
}

// There's a row for each position, and it's about the target that's there.
pub spec fn describe(rows: [Measurement], layout: Layout) -> Bool {
  rows.size == layout.targets.size and every at, row in rows {
    row.position == at and row.label == layout.label(at) and is_about(row, layout.targets[at])
  }
}

pub spec fn is_about(row: Measurement, target: Target) -> Bool {
  is_named = match target.item {
    some(shown) => row.name == shown.name
      and row.kind == if shown.shape is :box(_, _) { Kind.box } else { Kind.word }
    none => row.name == "+" and row.kind == :cross
  }

  has_font = row.font_px == if row.kind == :word { item.font_size(target.body) } else { none }
  is_named and has_font and row.stimulus == target.body and row.region == target.region
}

pub spec fn have_own_labels(rows: [Measurement]) -> Bool {
  every b in 0..rows.size {
    every a in 0..b { rows[a].label != rows[b].label }
  }
}

// A row names every other row whose region overlaps its own, and nothing else.
pub spec fn report_overlaps(rows: [Measurement]) -> Bool {
  every a, row in rows {
    (every b, other in rows {
      row.overlaps_with.has(other.label) == (a != b and row.region.overlaps(other.region))
    })
      and every named in row.overlaps_with {
        any other in rows { other.label == named }
      }
  }
}

fn measure(design: Design, layout: Layout, position: Int) -> Measurement {
  (setup, target) = (design.setup, layout.targets[position])
  (x, y) = target.body.center()
  from_start = sight.degrees_between(setup, start_point(design), setup.point_at(x, y))
  (width, height) = sight.size_in_degrees(setup, target.body)
  kind = kind_of(target)
  Measurement {
    position,
    label: layout.label(position),
    name: target.item?.name else "+",
    kind,
    stimulus: target.body,
    region: target.region,
    font_px: if kind == :word { item.font_size(target.body) } else { none },
    eccentricity_deg: if kind == :cross { 0 } else { rounded(from_start) },
    width_deg: rounded(width),
    height_deg: rounded(height),
    off_screen: layout.cut_off(setup).has(position),
    overlaps_with: layout.confused_with(position).map(other => layout.label(other)),
  }
}

fn kind_of(target: Target) -> Kind {
  shape = target.item?.shape else return :cross
  if shape is :word(_) { :word } else { :box }
}

fn rounded(degrees: F64) -> Degrees {
  Degrees.from_float(degrees, :half_up) else panic("an angle is at most 180°")
}
