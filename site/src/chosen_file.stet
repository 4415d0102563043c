// Reads a file that the experimenter has chosen: a layout, or a table of sets.
import browser

// The largest layout, with its sets, takes under 2 MB. This keeps a recording that's chosen by
// mistake from being read.
const max_file_bytes = 4_000_000

// Returns none if the file is too large, or isn't UTF-8 text.
pub fn read_text(file: File) -> Text? {
  if Files.size(file) <= max_file_bytes { await Files.read_text(file) } else { none }
}
