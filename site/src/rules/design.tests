import ./helpers { bench, with_boxes }
import ./item { usual_box }
import ./points { point_of }

fn directions(design: Design) -> List<F64> { design.items.map(item => F64(item.place.direction)) }

test "a new item goes in the widest gap" {
  expect directions(with_boxes(5)) == [0.0, 180.0, 90.0, 270.0, 45.0]
}

test "spacing a ring keeps its first item and its order" {
  var design = with_boxes(3)
  design.move(1, Place { ring: 0, direction: 30 })
  design.space_evenly(0)
  expect directions(design) == [30.0, 270.0, 150.0]
}

test "a full design takes another item once one is removed" {
  var design = with_boxes(24)
  expect design.add("more", usual_box, 0) is none
  design.remove(7)
  expect design.add("more", usual_box, 0) == 7
}

test "only an empty ring can be removed, and the items stay where they are" {
  var design = Design(bench, 5)
  design.remove_ring(0)
  design.add_ring(45)
  _ = design.add("box", usual_box, 1)
  design.remove_ring(1)
  expect design.rings.size == 2
  design.remove_ring(0)
  expect design.rings.size == 1 and point_of(design, design.items[0].place).y.is_near(-50.0, 1e-9)
}

test "a design takes six rings, and removing one moves no item" {
  var design = Design(bench, 1)
  for radius in 2..=7 { design.add_ring(radius_near(F64(radius))) }

  expect design.rings.size == 6
  for ring in [0, 1, 3, 5] { _ = design.add("box", usual_box, ring) }

  design.remove_ring(2)
  expect design.rings.size == 5
  expect design.items.map(item => F64(design.rings[item.place.ring])) == [1.0, 2.0, 4.0, 6.0]
}
