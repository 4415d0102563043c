import ./export_helpers { lines_from_json, table_in }
import ./exports { Export }
import ./helpers { Sketch, sketched, study }

data WithSetup is Json { setup: Setup }

test "the JSON has the setup and every row of the CSV" (setup: Setup, sketches: [Sketch; 5]) {
  var design = sketched(setup, sketches)
  design.equal_regions = each(false, true)
  file = json.parse(Export.regions_json.contents(design))
  expect file.root().decode<WithSetup>().setup == setup

  rows = lines_from_json(design)
  expect rows.size == 30 and rows == table_in(:regions, design)[1..]
}

test "regions.json has each set's rotations, with the rectangles and roles of regions.csv" {
  file = json.parse(Export.regions_json.contents(study()))
  expect not file.at("rotations").has_value() and file.at("setup").at("width_px").int() == 1920
  expect lines_from_json(study()) == table_in(:regions, study())[1..]
}
