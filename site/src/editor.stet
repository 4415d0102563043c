// The design that's open, and all that follows from it. It's saved in the browser at each change.
import storage
import ./rules/design { Design }
import ./rules/examples { Example }
import ./rules/layout
import ./rules/setup { Setup }

var chosen_rotation = 0

live saved = storage.slot("design", Example.pictures_and_words.design(Setup {}))

pub live design = @saved.value
pub live layouts = layout.layouts(@design)

// There may be fewer rotations than when this one was chosen. With no items, there are none.
pub live rotation = if @chosen_rotation < @layouts.size { @chosen_rotation } else { 0 }
pub live shown = @layouts.get(@rotation) else layout.lay_out(@design, [])

pub fn show_rotation(index: Int) { @chosen_rotation = index }

pub fn change(make_change: pure fn(edit Design)) { @saved.change(make_change) }
