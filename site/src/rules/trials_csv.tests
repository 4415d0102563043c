import ./export_helpers { exported, share_a_pixel, table_in }
import ./exports { Export }
import ./helpers { Sketch, bench, five_sets, four_words, sketched, study, with_table }
import ./setup { Setup }

test "the trial list has every overlap of every rotation" (setup: Setup, sketches: [Sketch; 5]) {
  var design = sketched(setup, sketches)
  design.equal_regions = each(false, true)
  trials = table_in(:trials, design)
  expect trials.size == 6
  for rotation in 1..=5 {
    rows = exported(design).filter(row => row.rotation == rotation)
    var pairs = List<Text>()
    for later in rows {
      for earlier in rows[..later.position] {
        if share_a_pixel(earlier, later) { pairs.push("{earlier.label} & {later.label}") }
      }
    }

    (names, labels) = (rows[1..].map(row => row.name), rows[1..].map(row => row.label))
    expect trials[rotation] == ["{rotation}"] + names + [pairs.join("; ")] + labels
  }
}

test "the trial list tells apart two items of one name" {
  var design = Design(bench, 8)
  _ = design.add("candle", :box(:pixels(100), :pixels(100)), 0)
  _ = design.add("candle", :word(:pixels(48)), 0)
  expect Export.trials.contents(design).lines() == [
    "rotation,position_1,position_2,overlaps,label_1,label_2",
    "1,candle,candle,,candle #1,candle #2",
    "2,candle,candle,,candle #2,candle #1",
  ]
}

test "trials.csv has the set first and the roles last" {
  lines = Export.trials.contents(study()).lines().map(line => Text(line))
  expect lines.size == 21
  expect lines[0]
    == "set,rotation,position_1,position_2,position_3,position_4,overlaps,"
      + "label_1,label_2,label_3,label_4,role_1,role_2,role_3,role_4"
  expect lines[11]
    == "s3,3,acrobat,moon,cat,caterpillar,acrobat & caterpillar,acrobat,moon,cat,caterpillar,"
      + "rhyme,unrelated,target,cohort"
  expect lines[18]
    == "s5,2,lamp,lamp,lamb,stamp,,lamp #4,lamp #1,lamb,stamp,unrelated,target,cohort,rhyme"
}

test "items that share a name in the layout have their labels as roles" {
  var design = study()
  design.update((try design.find(3)).renamed("cohort"))
  expect table_in(:trials, design)[1][7..]
    == ["beaker", "beetle", "speaker", "carriage", "target", "cohort #2", "cohort #3", "unrelated"]
}

test "lists.csv gives the sets their rotations in turn, and each list starts one later" {
  lines = table_in(:lists, study())
  expect lines.size == 21 and lines[0] == ["list"] + table_in(:trials, study())[0]
  expect lines[1..].chunks(5).map(list => list.map(line => line[..3].join(":")).join(" ")) == [
    "1:s1:1 1:s2:2 1:s3:3 1:s4:4 1:s5:1",
    "2:s1:2 2:s2:3 2:s3:4 2:s4:1 2:s5:2",
    "3:s1:3 3:s2:4 3:s3:1 3:s4:2 3:s5:3",
    "4:s1:4 4:s2:1 4:s3:2 4:s4:3 4:s5:4",
  ]
  expect lines[19].join(",")
    == "4,s4,3,clamor,telescope,HAMMER,hammock,telescope & HAMMER,clamor,telescope,HAMMER,hammock,"
      + "rhyme,unrelated,target,cohort"
}

test "with four sets, each role takes each position once in each list" {
  lines = table_in(:lists, with_table(four_words(), five_sets.lines()[..5].join("\n")))
  expect lines.size == 17
  for list in lines[1..].chunks(4) {
    for column in 12..16 {
      expect list.map(line => line[column]).sorted() == ["cohort", "rhyme", "target", "unrelated"]
    }
  }
}

type Sketches = List<Sketch> where 1 <= it.size <= 5
type SetCount = Int where 1 <= it <= 11

test "the lists have each trial once, and balance each role" (
  sketches: Sketches,
  set_count: SetCount,
) {
  rows = List.filled_by(set_count, index => "s{index},{"w".repeat(3 * index + 1)}")
  design = with_table(sketched(Setup {}, sketches), "set,item 0\n{rows.join("\n")}")
  (count, lines) = (sketches.size, table_in(:lists, design))
  expect lines[1..].map(line => line[1..].join(",")).sorted()
    == table_in(:trials, design)[1..].map(line => line.join(",")).sorted()

  for number in 1..=count {
    list = lines.filter(line => line[0] == "{number}")
    expect list.map(line => line[1]) == List.filled_by(set_count, index => "s{index}")
    for item in design.items {
      times = List.filled_by(count, at => list.count(line => line[4 + 2 * count + at] == item.name))
      expect times.sum() == set_count and (try times.max()) - (try times.min()) <= 1
    }
  }
}
