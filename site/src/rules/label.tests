import ./design { Design }
import ./helpers { bench }
import ./item { Name, usual_word }
import ./layout

// The parts of a name, as they're typed and as a reader sees them.
table Piece      | typed: Str    | seen: Str {
  plain          | "e"           | "e"
  accented       | "\u{e9}"      | "é"
  combined       | "e\u{301}"    | "é"
  space          | " "           | " "
  no_break_space | "\u{a0}"      | " "
  line_break     | "\n"          | " "
  no_width       | "\u{200b}"    | ""
  direction_mark | "\u{200e}"    | ""
  number         | "#1"          | "#1"
  cross          | "start cross" | "start cross"
}

fn as_seen(label: Str) -> Text {
  var text: Text = label
  for piece in Piece.all { text = text.replace(piece.typed, piece.seen) }

  text.split(' ').list().filter(word => not word.is_empty()).join(" ")
}

fn labels_for(names: [Name]) -> List<Text> {
  var design = Design(bench, 8)
  for name in names { _ = design.add(name, usual_word, 0) }

  shown = layout.lay_out(design, design.items)
  List.filled_by(shown.targets.size, position => shown.label(position))
}

test "labels differ to a reader, and not just in their bytes" (names: [List<Piece>; 24]) {
  labels = labels_for(names.filter_map(pieces => {
    Name.of(pieces[..min(pieces.size, 3)].map(piece => piece.typed).join(""))
  }))

  expect Set.of(labels.map(label => as_seen(label))).size == labels.size
  expect labels.all(label => label == label.trim() and not label.has('\n'))
}

test "an ordinary name is its own label" {
  names: List<Name> = ["L", "l", "ice cream", "café", "cafe", "C#", "蜡烛"]
  expect labels_for(names)[1..].join("|") == names.join("|")
}
