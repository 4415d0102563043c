// The files that an experiment's script and its analysis read. Each goes set by set. A design
// without sets is exported as if it were one set, with no name and no roles.
import csv
import json
import ./design { Design }
import ./regions_csv { region_table }
import ./regions_json { report }
import ./trials_csv { list_table, trial_table }

pub table Export | label: Str   | file_name: Str {
  regions        | "Regions"    | "regions.csv"
  trials         | "Trial list" | "trials.csv"
  lists          | "Lists"      | "lists.csv"
  regions_json   | "JSON"       | "regions.json"
}

pub fn offered(design: Design) -> List<Export> {
  Export.all.filter(file => file != :lists or design.sets is not none)
}

pub fn Export.contents(self, design: Design) -> Text {
  // Each file reads back as the whole of its table or its report.
  claim match self {
    :regions => reads_as(result, region_table(design))
    :trials => reads_as(result, trial_table(design))
    :lists => reads_as(result, list_table(design))
    :regions_json => json.means(result, report(design))
  }

  match self {
    :regions => csv_text(region_table(design))
    :trials => csv_text(trial_table(design))
    :lists => csv_text(list_table(design))
    :regions_json => json.pretty(json.encode(report(design)))
  }
}

spec fn reads_as(text: Str, lines: [List<Text>]) -> Bool {
  csv.is_written_table(text, lines, ',', false)
}

fn csv_text(lines: [List<Text>]) -> Text {
  proved require every line in lines { line.size > 0 }
  claim reads_as(result, lines)

  // A writer for spreadsheets would put a quote before a word such as "-ing", and the experiment
  // would then show it.
  var file = csv.Writer.for_programs(',', line_ending: :lf)
  for done, line in lines {
    // What's been written so far reads back as the lines that are done.
    invariant csv.is_written_table(file.pending_text(), lines[..done], ',', false)

    spec before = file.pending_text()
    file.write_row(line)
    proof csv.written_table_grows(file.pending_text(), before, lines, done, file)
  }

  file.take_text()
}
