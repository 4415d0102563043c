// The tabs under the drawing. The tables have no footers, since the most rows fit on one page.
import fields { Fields }
import extra/data_table { Column, column }
import widgets/tabs
import ../editor
import ../rules/measurement { measurements }
import ./problems { Problems }
import ./shapes { tint }

table Detail | label: Str {
  problems   | "Problems"
  sizes      | "Measurements"
  order      | "Rotation order"
}

pub view Details() {
  var open = Detail.problems

  <section class="details">
    <tabs.Tabs
      id="details"
      aria-label="Details"
      items={Detail.all}
      selected={@open}
      on.select={@open = value}
    >
      view label(detail) { {detail.label} }
    </tabs.Tabs>
    <tabs.Panel id="details">
      match @open {
        :problems => <Problems/>
        :sizes => <Sizes/>
        :order => <Order/>
      }
    </tabs.Panel>
  </section>
}

view Sizes() {
  live region_heading = if editor.design.equal_regions { "Exported region" } else { "With margin" }
  live columns = [
    column("position", "Position"),
    column("label", "Item"),
    column("eccentricity_deg", "From start"),
    column("width_deg", "Degrees"),
    column("pixels", "Pixels", numeric: true, has_data: false),
    column("region_size", @region_heading, numeric: true, has_data: false),
  ]
  live rows = measurements(editor.design, editor.shown)
  live table = data_table.table(@rows, row => "{row.position}", @columns)

  <data_table.Table table={@table} label="Measurements" cards={false}>
    view cell(row, field) {
      match field {
        "eccentricity_deg" => "{row.eccentricity_deg}°"
        "width_deg" => "{row.width_deg}° × {row.height_deg}°"
        "pixels" => "{row.stimulus.width()} × {row.stimulus.height()}"
        "region_size" => "{row.region.width()} × {row.region.height()}"
        else => "{@table.cell_text(row, field)}"
      }
    }
  </data_table.Table>
}

data OrderRow is Fields { rotation: Int }

// Each column after the first is named by its position's number.
fn order_columns(count: Int) -> List<Column> {
  var columns: List<Column> = [column("rotation", "Rotation", width: 84)]
  for position in 1..=count {
    columns.push(column("{position}", "Position {position}", has_data: false))
  }

  columns
}

view Order() {
  live count = editor.layouts.size
  live columns = order_columns(@count)
  live rows = List.filled_by(@count, index => OrderRow { rotation: index + 1 })
  live table = data_table.table(@rows, row => "{row.rotation}", @columns)

  <data_table.Table
    table={@table}
    label="Rotation order"
    empty="There are no items to rotate."
    cards={false}
    class="pin-first"
  >
    view cell(row, field) {
      if field.to_int() is some(position) {
        <Occupant rotation={row.rotation} position={position}/>
      } else {
        "{row.rotation}"
      }
    }
  </data_table.Table>
}

view Occupant(rotation: Int, position: Int) {
  layout = editor.layouts.get(rotation - 1) else return
  item = layout.targets.get(position)?.item else return

  <span class="occupant {tint(item)}">
    <span class="swatch" class.word={item.shape is :word(_)}></span>
    {layout.label(position)}
  </span>
}
