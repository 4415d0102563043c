import json
import ./design { Design }
import ./design_file
import ./examples { Example, loses_work }
import ./helpers { four_words, with_width }
import ./item { Place, usual_box, usual_word }
import ./setup { Setup }
import ./variants { variant_count, variant_of, variants_of, words_in_courier }

// The columns aren't in the items' order, and cohort and rhyme have none.
fn two_sets() -> Sets {
  unrelated = Column { item_id: 4, cells: [Cell { name: "carriage" }, Cell { name: "moon" }] }
  target = Column {
    item_id: 1,
    cells: [Cell { name: "target" }, Cell { name: "HAMMER", width_at_100: 445 }],
  }

  Sets.of(["s1", "s2"], [unrelated, target]) else panic("these sets are valid")
}

fn with_two_sets() -> Design {
  var design = four_words()
  design.use_sets(two_sets())
  design
}

fn names_in(design: Design, set: Size) -> Text {
  variant_of(design, set).items.map(item => item.name).join(" ")
}

test "a set has its cells' names, and the layout's for an item with no column" {
  expect variant_count(with_two_sets()) == 2
  expect names_in(with_two_sets(), 0) == "target cohort rhyme carriage"
  expect names_in(with_two_sets(), 1) == "HAMMER cohort rhyme moon"
  expect variants_of(four_words()) == [four_words()]
}

test "a cell never takes the layout's width, even if it has the same name" {
  design = with_width(with_width(with_two_sets(), 1, 900), 2, 300)
  expect variants_of(design).map(it => it.items.map(item => item.width_at_100 else 0))
    == [[0, 300, 0, 0], [445, 300, 0, 0]]
}

test "a word is counted in Courier in each set where it has no width, and a box never is" {
  expect words_in_courier(four_words()) == 4 and words_in_courier(with_two_sets()) == 7
  expect words_in_courier(with_width(with_width(with_two_sets(), 1, 900), 2, 300)) == 5
  expect words_in_courier(Example.visual_world.design(Setup {})) == 0
}

test "a column follows its item through renaming and moving" {
  var design = with_two_sets()
  design.update((try design.find(1)).renamed("filler"))
  design.move(1, Place { ring: 0, direction: 200 })
  expect design.sets == two_sets()
  moved = try variant_of(design, 1).find(1)
  expect moved.name == "HAMMER" and moved.width_at_100 == 445 and moved.place.direction == 200
}

test "a column goes with its item, and the next item with that id doesn't get it" {
  var design = with_two_sets()
  design.remove(4)
  expect design.add("word", usual_word, 0) == 4
  expect names_in(design, 0) == "target cohort rhyme word"

  design.remove(1)
  expect variant_count(design) == 2 and names_in(design, 1) == "cohort rhyme word"
}

test "a box never gets a column of widths" {
  var pictures = Example.visual_world.design(Setup {})
  pictures.use_sets(two_sets())
  expect pictures.sets is none

  var design = with_two_sets()
  design.update(Item { ..try design.find(1), shape: usual_box })
  expect design == with_two_sets()
}

test "sets count as the experimenter's own work" {
  var pictures = Example.visual_world.design(Setup {})
  expect not loses_work(pictures, Example.empty.design(Setup {}))
  pictures.use_sets(try Sets.of(["a"], []))
  expect loses_work(pictures, each(Example.empty, Example.visual_world).design(Setup {}))
}

test "sets read back as they were saved, and a design without them doesn't mention them" {
  expect design_file.read(json.encode(with_two_sets())) == with_two_sets()
  expect not json.encode(four_words()).contains("sets")
}

test "a saved design with invalid sets isn't read" {
  saved = json.encode(with_two_sets())
  (good, bad) = each(
    (`"s2"`, `"s1"`),
    (`"s2"`, `" s1"`),
    (`"s2"`, `""`),
    (`"s2"`, `"s2","s3"`),
    (`,"s2"`, ""),
    (`"moon"`, `" "`),
    ("moon", "the moon and the sun and all of the stars"),
    ("445", "0"),
    ("445", "10001"),
    (`"item_id":4`, `"item_id":1`),
    (`"item_id":4`, `"item_id":5`),
    (`"columns"`, `"colums"`),
    (`"word":{"pixels":60}`, `"box":[{"pixels":60},{"pixels":60}]`),
  )
  expect saved.contains(good) and design_file.read(saved.replace(good, bad)) is none
}

test "a saved design is read just if it has 1 to 200 sets" {
  var design = four_words()
  design.use_sets(try Sets.of(["only"], []))
  count = each(0, 1, 200, 201)
  names = List.filled_by(count, index => "s{index}")
  saved = json.encode(design).replace(`["only"]`, json.encode(names))
  expect (design_file.read(saved) is not none) == (1 <= count <= 200)
}
