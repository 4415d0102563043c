// Layouts to start from.
import ./design { Design }
import ./item { Direction, Name, Place, Shape, usual_box, usual_word }
import ./layout
import ./setup { Setup }

pub table Example    | label: Str {
  pictures_and_words | "Pictures and words"
  visual_world       | "Visual world, four pictures"
  search             | "Search on two rings"
  empty              | "An empty ring"
}

pub fn Example.design(self, setup: Setup) -> Design {
  match self {
    :pictures_and_words => pictures_and_words(setup)
    :visual_world => visual_world(setup)
    :search => search(setup)
    :empty => Design(setup, 8)
  }
}

// Says whether `current` has anything that's neither in `next` nor in an example.
pub fn loses_work(current: Design, next: Design) -> Bool {
  keeps_setup = current.setup == next.setup or current.setup == Setup {}
  is_example = Example.all.any(example => example.design(current.setup) == current)
  current != next and not (keeps_setup and is_example)
}

// This is a little too tight on purpose, so that a first visit shows what the page finds.
fn pictures_and_words(setup: Setup) -> Design {
  var design = Design(setup, 7.5)
  fill_ring(edit design, 0, 30, [
    ("candle", usual_box),
    ("candy", usual_word),
    ("pear", usual_box),
    ("sandal", usual_word),
    ("lamp", usual_box),
    ("candlestick", usual_word),
  ])
  design
}

fn visual_world(setup: Setup) -> Design {
  picture = Shape.box(:pixels(260), :pixels(260))
  names: List<Name> = ["target", "cohort", "rhyme", "unrelated"]
  var design = Design(setup, 9)
  fill_ring(edit design, 0, 45, names.map(name => (name, picture)))
  design
}

fn search(setup: Setup) -> Design {
  inner: List<Name> = ["T", "L", "F", "E"]
  outer: List<Name> = ["H", "K", "N", "V", "X", "Y", "Z", "A"]
  var design = Design(setup, 5)
  design.add_ring(10)
  fill_ring(edit design, 0, 0, inner.map(name => (name, usual_word)))
  fill_ring(edit design, 1, 22.5, outer.map(name => (name, usual_word)))
  design
}

// Spaces the items evenly, clockwise from `first`.
fn fill_ring(edit design: Design, ring: Size, first: Direction, items: [(Name, Shape)]) {
  for index, (name, shape) in items {
    id = design.add(name, shape, ring) else panic("an example has only a few items")
    direction = item.direction_near(F64(first) + 360.0 * F64(index) / F64(items.size))
    design.move(id, Place { ring, direction })
  }
}

test "only the first example has something to mend" (example: Example) {
  is_clear = layout.layouts(example.design(Setup {})).all(shown => shown.is_clear(Setup {}))
  expect is_clear == (example != :pictures_and_words)
}
