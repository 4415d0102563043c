// The figures for each target, which the table shows and the exports carry.
import fields { Fields }
import ./design { Design }
import ./item
import ./layout { Layout, Target }
import ./pixels { Rect }
import ./sight

pub type Degrees = Decimal(2)
pub type Kind = cross | box | word

// The degrees are measured from the whole pixels, so they describe what will really be shown.
pub data Measurement {
  position: Int,
  // Unlike the name, this tells apart two items that have the same one.
  label: Text,
  name: Text,
  kind: Kind,
  stimulus: Rect,
  region: Rect,
  font_px: Int?,
  eccentricity_deg: Degrees,
  width_deg: Degrees,
  height_deg: Degrees,
  off_screen: Bool,
  overlaps_with: List<Text>,
}

pub Measurement is Fields

pub fn measurements(design: Design, layout: Layout) -> List<Measurement> {
  claim result.size == layout.targets.size
  claim every at, row in result {
    row.position == at and row.region == layout.targets[at].region
  }

  // If two regions overlap, each one names the other.
  claim every a, first in result {
    every b, second in result {
      if a != b and first.region.overlaps(second.region) { first.overlaps_with.has(second.label) }
    }
  }

  List.filled_by(layout.targets.size, position => measure(design, layout, position))
}

fn measure(design: Design, layout: Layout, position: Int) -> Measurement {
  (setup, target) = (design.setup, layout.targets[position])
  (x, y) = target.body.center()
  from_start = sight.degrees_between(setup, design.start_point(), setup.point_at(x, y))
  (width, height) = sight.size_in_degrees(setup, target.body)
  kind = kind_of(target)
  Measurement {
    position,
    label: layout.label(position),
    name: target.item?.name else "+",
    kind,
    stimulus: target.body,
    region: target.region,
    font_px: if kind == :word { item.font_size(target.body) } else { none },
    eccentricity_deg: if kind == :cross { 0 } else { rounded(from_start) },
    width_deg: rounded(width),
    height_deg: rounded(height),
    off_screen: layout.cut_off(setup).has(position),
    overlaps_with: layout.confused_with(position).map(other => layout.label(other)),
  }
}

fn kind_of(target: Target) -> Kind {
  shape = target.item?.shape else return :cross
  if shape is :word(_) { :word } else { :box }
}

fn rounded(degrees: F64) -> Degrees {
  Degrees.from_float(degrees, :half_up) else panic("an angle is at most 180°")
}
