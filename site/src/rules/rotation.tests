import ./helpers { Sketch, bench, sketched }

test "items move clockwise, and then on to the next ring" {
  design = sketched(bench, [
    Sketch { is_outer: true, direction: 10, is_word: false },
    Sketch { is_outer: false, direction: 200, is_word: true },
    Sketch { is_outer: false, direction: 90, is_word: false },
  ])
  ids = rotations(design).map(rotation => rotation.map(item => "{item.id}").join(""))
  expect ids == ["321", "132", "213"]
}

test "the first rotation is the design as it was drawn" (sketches: List<Sketch>) {
  design = sketched(bench, sketches)
  for item in design.items { expect rotations(design)[0].has(item) }
}
