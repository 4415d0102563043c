// What dragging something across the screen does to a design.
import ./design { Design, Offset, Start, radius_near }
import ./item { Place, direction_near }
import ./points { start_point }
import ./setup { Point }
import ./sight

const direction_step = 5.0

pub type Grip = item(id: Int) | ring(index: Size) | start
pub data Drag { grip: Grip, to: Point }

pub fn Drag.apply(self, edit design: Design) {
  from_start = sight.degrees_between(design.setup, start_point(design), @to)
  match @grip {
    :item(id) => {
      degrees = sight.direction_of(design.setup, start_point(design), @to)
      direction = direction_near((degrees / direction_step).round() * direction_step)
      design.move(id, Place { ring: nearest_ring(design, from_start), direction })
    }
    :ring(index) => design.set_radius(index, radius_near(from_start))
    :start => design.start = Start {
      right: offset_near(design, @to.x),
      up: offset_near(design, -@to.y),
    }
  }
}

fn nearest_ring(design: Design, degrees: F64) -> Size {
  var nearest: Size = 0
  for ring, radius in design.rings {
    if (F64(radius) - degrees).abs() < (F64(design.rings[nearest]) - degrees).abs() {
      nearest = ring
    }
  }

  nearest
}

// This goes by half degrees, so that the center is easy to find again.
fn offset_near(design: Design, centimeters: F64) -> Offset {
  degrees = centimeters.atan2(F64(design.setup.distance_cm)).to_degrees()
  Offset.units(5 * (degrees * 2.0).round().to_int_clamped(-60, 60))
}
