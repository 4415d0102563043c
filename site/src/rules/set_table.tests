import ./examples { Example }
import ./helpers { five_sets, five_sets_with_tabs, four_words, many_sets, study, with_table }
import ./item { Item, Name, usual_word }
import ./set_table_rows { looks_empty }
import ./set_table_writer { write_table }
import ./setup { Setup }
import ./variants { variant_of, variants_of }

// Lists each set's items, with any width after a colon.
fn shown(design: Design) -> List<Text> {
  variants_of(design).map(variant => variant.items.map(described).join("|"))
}

fn described(item: Item) -> Text { item.name + (item.width_at_100.map(it => ":{it}") else "") }

fn loaded(text: Str) -> List<Text> { shown(with_table(four_words(), text)) }

fn refusal(text: Str, design: Design) -> Text {
  _ = read(text, design) catch e { return "{e.line}: {e.problem}" }
  "taken"
}

test "a table gives each set its names and widths, however it's spelled" {
  text = each(five_sets, five_sets_with_tabs, five_sets.replace("\n", "\r"))
  expect read(text, four_words()).names == ["s1", "s2", "s3", "s4", "s5"]
  expect loaded(text) == [
    "beaker|beetle|speaker|carriage",
    "candle|candy|handle|pear",
    "cat|caterpillar|acrobat|moon",
    "HAMMER:445|hammock|clamor|telescope",
    "lamp|lamb|stamp|lamp",
  ]
}

test "a cell may be quoted, and white space around it is dropped" {
  (text, name) = each(
    ("set,cohort\na,\"salt, fine\"", "salt, fine"),
    ("set,cohort\na , \" salt, fine \" ", "salt, fine"),
    ("\u{feff}\"set\",\"cohort\"\na,\"say \"\"ah\"\"\"", "say \"ah\""),
    ("set,cohort\na,\u{a0}ice\tcream\u{3000}", "ice\tcream"),
    ("set\tcohort\na\tsalt, fine", "salt, fine"),
    ("set\tcohort\na\t\"salt, fine\"", "salt, fine"),
    ("set\tcohort\na\t5\" nail", "5\" nail"),
    ("set\tcohort width\tcohort\na\t\t\"x\"", "x"),
    ("set,cohort\na, {"蜡".repeat(40)} ", "蜡".repeat(40)),
  )
  expect loaded(text) == ["target|{name}|rhyme|unrelated"]
}

test "empty rows, empty cells at a row's end and an empty first heading don't matter" {
  text = each(
    "\n\t\t\n,,\n\"\",\"\"\nset,cohort\n , \na,beetle",
    "\u{feff}\n \t\nset\tcohort\n\na\tbeetle\n",
    "set,cohort,,\na,beetle,,,,",
    "set,cohort,cohort width\na,beetle",
    "\tcohort\na\tbeetle",
  )
  expect loaded(text) == ["target|beetle|rhyme|unrelated"]
}

test "an item's heading can't be the first" {
  heading = each("cohort", "cohort width")
  expect refusal("{heading},cohort\n7,beetle", four_words())
    .starts_with("1: The first heading is “{heading}”, but")
}

test "a table with a mistake is refused, with its line" {
  bad_width = "5: The width for “target” has to be a whole number from 1 to 10000, or empty."
  labels = "isn't an item's label. The layout has: target; cohort; rhyme; unrelated."
  (good, bad, message) = each(
    ("set,target", "set,targte", "1: The heading “targte” {labels}"),
    ("rhyme", "", "1: The heading “” {labels}"),
    ("rhyme", "cohort", "1: The heading “cohort” is there twice."),
    ("rhyme", "target width", "1: The heading “target width” is there twice."),
    ("set,target,", "set,", "1: The column “target width” needs a column “target”."),
    ("handle", "", "3: The cell for “rhyme” is empty."),
    (",handle,pear,", "", "3: The cell for “rhyme” is empty."),
    ("handle", "h".repeat(41), "3: The cell for “rhyme” has more than 40 characters."),
    ("handle", "\"handle", "3: A quote isn't closed."),
    ("moon,", "moon,,x", "4: There are 7 cells, but only 6 headings."),
    ("445", "0", bad_width),
    ("445", "10001", bad_width),
    ("445", "44.5", bad_width),
    ("445", "wide", bad_width),
    ("s5", "s1", "6: The set on line 2 is named “s1” too."),
    ("s5", "\n,,\n s1 ", "8: The set on line 2 is named “s1” too."),
    ("s5", " ", "6: The set's name is empty."),
    ("s5", "s".repeat(41), "6: The set's name has more than 40 characters."),
    ("pear,\ns3,cat", "\"pe\nar\",\ns3,", "3: A cell has a line break or a stray quote."),
  )
  text = five_sets.replace(good, bad).replace("\n", each("\n", "\r\n"))
  expect refusal(text, four_words()) == message
}

test "a stray quote between commas is refused" {
  text = five_sets.replace("handle", each("han\"dle", "\"han\"dle"))
  expect refusal(text, four_words()).starts_with("3: A quote is out of place.")
}

test "a line break is refused anywhere inside a cell's quotes, on the line where the cell starts" {
  cell = each(
    "\"a\nb\"",
    "\"a\n\"",
    "\"\na\"",
    "\"\n\"",
    "\"a\n\nb\"",
    "\"a\nb\"c",
    " \"a\nb\" ",
    "\"a\"\"\nb\"",
  )
  (text, line) = each(
    ("{cell},target\ns1,cat", 1),
    ("set,target,{cell}\ns1,cat", 1),
    ("set,target\n{cell},cat", 2),
    ("set,target,target width\ns1,cat,{cell}", 2),
    ("set,target\ns1,cat\n\n{cell}", 4),
  )
  spelled = text.replace(",", each(",", "\t")).replace("\n", each("\n", "\r\n", "\r"))
  expect refusal(spelled, four_words()) == "{line}: A cell has a line break or a stray quote."
}

test "a mistake in the quotes doesn't hide an earlier mistake" {
  expect refusal("item,target\ns1,\"cat", four_words()).starts_with("1: The first heading is")
}

test "a table has 1 to 200 sets" {
  expect refusal(" \n", four_words()) == "1: The table is empty."
  expect refusal(many_sets(0), four_words()) == "1: There are no sets under the headings."
  expect loaded(many_sets(200)).size == 200
  expect refusal(many_sets(201), four_words()) == "202: A table can have at most 200 sets."
}

test "a box takes a name and keeps its size, and can't have a width" {
  pictures = Example.visual_world.design(Setup {})
  design = with_table(pictures, "set,cohort\na,beetle")
  expect shown(design) == ["target|beetle|rhyme|unrelated"]
  expect variant_of(design, 0).items.all(item => item.shape == :box(:pixels(260), :pixels(260)))
  expect refusal("set,cohort,cohort width\na,beetle,", pictures)
    == "1: “cohort” is a box, so there can't be a column “cohort width”."
}

test "the table is written as it was loaded, or as just the headings" {
  expect write_table(study()) == "{five_sets}\n"
  expect write_table(four_words()) == "set,target,cohort,rhyme,unrelated\n"
}

fn words(names: [Name]) -> Design {
  var design = Design(Setup {}, 6)
  for name in names { _ = design.add(name, usual_word, 0) }

  design
}

test "items that share a name go by their labels" {
  design = words(["L", "L"])
  expect shown(with_table(design, "set,L #2,L #2 width\na,T,50")) == ["L|T:50"]
  expect refusal("set,L\na,T", design).ends_with("The layout has: L #1; L #2.")
}

test "an item's label isn't mistaken for another's widths" {
  design = words(["bar", "bar width"])
  expect shown(with_table(design, "set,bar,bar width\na,T,50")) == ["T|50"]
  expect shown(with_table(design, "set,bar,bar #1 width\na,T,50")) == ["T:50|bar width"]
}

fn reads_back(roles: [Name], names: [TrimmedName], cells: [Cell]) -> Bool {
  var design = words(roles)
  columns = design.items[1..].map(item => Column { item_id: item.id, cells })
  sets = Sets.of(names, columns) else return true
  design.use_sets(sets)

  // Only an earlier version could have loaded such sets.
  texts = names.map(name => Text(name)) + cells.map(cell => Text(cell.name))
  if texts.any(text => looks_empty(text)) { return true }
  has_line_break = texts.any(text => text.has('\n') or text.has('\r'))
  if has_line_break or names.any(name => name.lower_ascii() == "set") {
    return refusal(write_table(design), design) != "taken"
  }

  read(write_table(design), design) == sets
}

test "any sets read back from the table that's written" (
  roles: [Name; 3],
  names: [TrimmedName; 2],
  cells: [Cell; 2],
) {
  expect reads_back(roles, names, cells)
}

fn awkward() -> Name {
  each("a", "a width", "a #2 width", "a, \"b\"", "set", "a\tb", "a\nb", "\u{feff}a", " a")
}

test "the table reads back whatever the items are called" {
  cells = [Cell { name: "x,\"y\"", width_at_100: 7 }, Cell { name: "-ing\ts" }]
  expect reads_back([awkward(), "a", awkward()], [",", "\""], cells)
}

// How one of the tables that are pasted together begins.
type Start = set | capitals | empty_heading | no_set_names | no_heading_line

// The first set's words are the layout's own, so they could pass for headings.
const meant = [("target", "cohort"), ("beaker", "beetle"), ("hammock", "hammer"), ("set", "sit")]

test "tables that are pasted together are refused, or give each role the words meant for it" {
  design = words(["target", "cohort"])
  separator = each(",", "\t")
  table_count = each(1, 2)
  var lines = List<Text>(), starts = List<Start>(), is_swapped = false
  for table in 0..table_count {
    start = Start.all[each(0..Start.all.size)]
    starts.push(start)
    if start != :no_heading_line { is_swapped = each(false, true) }
    roles = if is_swapped { "cohort,target" } else { "target,cohort" }
    lines.push(match start {
      :set => "set,{roles}"
      :capitals => " SET ,{roles}"
      :empty_heading => ",{roles}"
      :no_set_names => roles
      :no_heading_line => ""
    })

    for index in 2 * table..2 * table + 2 {
      (target, cohort) = meant[index]
      cells = if is_swapped { "{cohort},{target}" } else { "{target},{cohort}" }
      lines.push(if start == :no_set_names { cells } else { "s{index},{cells}" })
    }
  }

  text = lines.join("\n").replace(",", separator)
  has_headings = starts[0] is :set | :capitals | :empty_heading
  if refusal(text, design) == "taken" {
    expect shown(with_table(design, text))
      == meant[..2 * table_count].map(((target, cohort)) => "{target}|{cohort}")
  } else {
    expect not has_headings or starts[1..].any(start => start != :no_heading_line)
  }
}

// Returns every text of up to three of these pieces.
fn jumbles(pieces: [Str]) -> List<Text> {
  pairs = pieces.flat_map(first => pieces.map(second => "{first}{second}"))
  Set.of(pairs.flat_map(pair => pieces.map(third => "{pair}{third}"))).keys()
}

test "each line gives the one set or the mistake that it would alone, whatever is around it" {
  set_time_limit(2m)
  design = words(["target"])
  separator = each(",", "\t")
  headings = "set{separator}target"
  cells = jumbles(["", "a", " ", "\"", separator])
  first = "s1{separator}{cells[each(0..cells.size)]}"
  is_first_taken = refusal("{headings}\n{first}", design) == "taken"
  for cell in cells {
    second = "s2{separator}{cell}"
    text = "{headings}\n{first}\n\n{second}"
    if not is_first_taken {
      expect refusal(text, design).starts_with("2: ")
    } else if refusal("{headings}\n{second}", design) != "taken" {
      expect refusal(text, design).starts_with("4: ")
    } else {
      alone = [first, second].flat_map(row => shown(with_table(design, "{headings}\n{row}")))
      expect read(text, design).names == ["s1", "s2"] and shown(with_table(design, text)) == alone
    }
  }
}

fn outcome(text: Str) -> Text {
  design = words(["target", "cohort"])
  sets = read(text, design) catch e { return "{e.line}: {e.problem}" }
  "{sets.names.join("|")}: {shown(with_table(design, text)).join(" ")}"
}

// Each _ is a place where a cell can be empty.
const tables_with_gaps: List<Text> = [
  "_", "set,target\n_", "_\n_,_\nset,target\ns1,cat", "_,target\ns1,cat", "set,_,target\ns1,a,cat",
  "set,target,_\ns1,cat", "set,target\ns1,cat,_,_", "set,target\n_,cat", "set,target\ns1,_",
  "set,target,cohort\ns1,_,cat", "set,target width,target\ns1,_,cat",
  "set,target\ns1,cat\n_,_\ns2,dog\n_",
]

test "white space and invisible characters are an empty cell, wherever it is" {
  // These take in spaces, joiners, marks of direction, a soft hyphen, a filler, selectors and tags.
  unseen = each(
    "\u{200b}",
    "\u{2060}",
    "\u{200d}",
    "\u{feff}",
    "\u{a0}",
    "\u{200e}",
    "\u{202a}",
    "\u{ad}",
    "\u{34f}",
    "\u{180e}",
    "\u{3164}",
    "\u{fe0f}",
    "\u{e0020}",
  )
  cell = each(unseen, "\"{unseen}\"", " {unseen}\u{3000}\u{200c} ", unseen.repeat(41))
  separator = each(",", "\t")
  for table in tables_with_gaps {
    text = table.replace(",", separator)
    expect outcome(text.replace("_", cell)) == outcome(text.replace("_", ""))
  }
}

test "no short cell is called too long, and one with a visible character keeps the others" {
  for code in 0..0x10000 {
    text = "{Char.of(code) else continue}"
    if TrimmedName.of(text) is none and not "\"\n\r".contains(text) {
      expect outcome("set,target\ns1,{text}") == "2: The cell for “target” is empty."
    }
  }

  expect outcome("set,target\n\u{200b}s1,\u{200e}a\u{ad}b\u{2060} ")
    == "\u{200b}s1: \u{200e}a\u{ad}b\u{2060}|cohort"
}
