import ./design { Design, Radius }
import ./item { Direction, Item, Place, Name, WordWidth, usual_box, usual_word }
import ./set_table
import ./setup { Point, Setup }

// This has 40 pixels to a centimeter and no error, so answers are easy to work out by hand.
pub const bench = Setup {
  width_px: 2000,
  height_px: 1200,
  width_cm: 50,
  height_cm: 30,
  distance_cm: 50,
  error_degrees: 0,
  sideways_cm: 0,
  lean_cm: 0,
}

// The same screen with pixels that aren't square: 20 to a centimeter across, and 40 down.
pub const stretched = Setup { ..bench, width_px: 1000 }

// The law of cosines, which shares nothing with the code that it checks.
pub fn plain_angle(setup: Setup, a: Point, b: Point) -> F64 {
  to_a = a.x.hypot(a.y).hypot(F64(setup.distance_cm))
  to_b = b.x.hypot(b.y).hypot(F64(setup.distance_cm))
  apart = (a.x - b.x).hypot(a.y - b.y)
  cosine = (to_a * to_a + to_b * to_b - apart * apart) / (2.0 * to_a * to_b)
  min(cosine, 1.0).acos().to_degrees()
}

// An item's ring, its direction, and whether it's a word.
pub data Sketch { is_outer: Bool, direction: Direction, is_word: Bool }

// Builds a design with two rings from generated values.
pub fn sketched(setup: Setup, sketches: [Sketch]) -> Design {
  var design = Design(setup, 6)
  design.add_ring(12)
  for index, sketch in sketches {
    shape = if sketch.is_word { usual_word } else { usual_box }
    id = design.add("item {index}", shape, 0) else break
    design.move(id, Place {
      ring: if sketch.is_outer { 1 } else { 0 },
      direction: sketch.direction,
    })
  }

  design
}

// Two words side by side, which are clear in Courier with little to spare.
pub fn woman_and_hammer() -> Design {
  var design = Design(Setup {}, 7.5)
  _ = design.add("WOMAN", :word(:pixels(60)), 0)
  _ = design.add("HAMMER", :word(:pixels(60)), 0)
  design.move(1, Place { ring: 0, direction: 30 })
  design.move(2, Place { ring: 0, direction: 330 })
  design
}

pub fn with_width(take design: Design, id: Int, width: WordWidth?) -> Design {
  design.update(Item { ..design.find(id) else panic("no item has that id"), width_at_100: width })
  design
}

pub fn with_equal_regions(take design: Design) -> Design {
  design.equal_regions = true
  design
}

// The usual layout for stimulus sets. By itself it's clear.
pub fn four_words() -> Design { on_diagonals(["target", "cohort", "rhyme", "unrelated"], 6) }

// At 9° these are clear, whether their regions are equal or not.
pub fn beaker_to_ox(radius: Radius) -> Design {
  on_diagonals(["beaker", "beetle", "speaker", "ox"], radius)
}

pub fn on_diagonals(names: [Name], radius: Radius) -> Design {
  var design = Design(Setup {}, radius)
  for index, name in names {
    _ = design.add(name, :word(:pixels(60)), 0)
    design.move(index + 1, Place { ring: 0, direction: Direction.units(450 + 900 * index) })
  }

  design
}

pub const five_sets = """
  set,target,cohort,rhyme,unrelated,target width
  s1,beaker,beetle,speaker,carriage,
  s2,candle,candy,handle,pear,
  s3,cat,caterpillar,acrobat,moon,
  s4,HAMMER,hammock,clamor,telescope,445
  s5,lamp,lamb,stamp,lamp,
  """

// The same sets, as a spreadsheet might save them.
pub const five_sets_with_tabs = "\u{feff}Set\ttarget width\tunrelated\trhyme\tcohort\ttarget\r\n"
  + "s1\t\tcarriage\tspeaker\tbeetle\t beaker \r\n"
  + "s2\t\tpear\thandle\tcandy\tcandle\r\n"
  + "s3\t\tmoon\tacrobat\tcaterpillar\tcat\r\n"
  + "s4\t445\ttelescope\tclamor\thammock\tHAMMER\r\n"
  + "s5\t\tlamp\tstamp\tlamb\tlamp\r\n"
  + "\t\t\t\t\t\r\n"

// A table for four_words, in which every set is clear.
pub fn many_sets(count: Size) -> Text {
  rows = List.filled_by(count, index => "s{index + 1},a{index},b{index},c{index},d{index}\n")
  "set,target,cohort,rhyme,unrelated\n{rows.join("")}"
}

pub fn with_table(take design: Design, text: Str) -> Design {
  design.use_sets(set_table.read(text, design) catch e { panic("line {e.line}: {e.problem}") })
  design
}

// The four words, with the five sets.
pub fn study() -> Design { with_table(four_words(), five_sets) }

pub fn with_boxes(count: Int) -> Design {
  var design = Design(bench, 8)
  for _ in 0..count { _ = design.add("box", usual_box, 0) }

  design
}
