import json
import ./rules/design { Design }
import ./rules/design_file
import ./rules/helpers { bench, with_table }
import ./rules/item { max_items, usual_word }

test "the largest study is small enough to open again, even from an indented file" {
  set_time_limit(2m)
  var design = Design(bench, 8)
  for index in 0..max_items { _ = design.add("w{index}", usual_word, 0) }

  // JSON takes six bytes for this character.
  cell = "{"\u{1}".repeat(40)},10000"
  var text = "set,{design.items.map(it => "{it.name},{it.name} width").join(",")}"
  for index in 0..200 { text.add("\ns{index}{",{cell}".repeat(max_items)}") }

  study = with_table(design, text)
  saved = json.pretty(json.encode(study))
  expect saved.size <= max_file_bytes and design_file.read(saved) == study
}
