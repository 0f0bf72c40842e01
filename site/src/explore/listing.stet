// The table of reflections.
import fields
import extra/data_table
import ../picture/rays { tone }
import ../rules/reflection { Path }
import ../rules/timing { Journey }
import ../setup/saved_plan
import ../setup/scene
import ../setup/surface_button { SurfaceButton }
import ../words
import ./choice

data Row { surface: Text, micrometres: Int, length: Text, delay_ms: Int, is_echo: Bool }
Row is fields.Fields

fn row_for(path: Path) -> Row {
  journey = Journey(path)
  Row {
    surface: path.surface.name,
    micrometres: journey.full(),
    length: words.lengths(journey).full,
    delay_ms: journey.delay_ms,
    is_echo: journey.is_echo(),
  }
}

pub view Listing() {
  live columns = [
    data_table.column("surface", "Surface", cell_class: "wrap"),
    data_table.column("micrometres", "Path"),
    data_table.column("delay_ms", "Delay"),
  ]
  live table = data_table.table(
    scene.paths.map(row_for),
    row => row.surface,
    @columns,
    default_sort: "delay_ms",
  )
  live other_advice = if saved_plan.lined.names.is_empty() {
    ""
  } else {
    ", or stripping a surface"
  }

  <data_table.Table
    table={@table}
    class="reflections"
    label="Reflections"
    cards={false}
    empty="No single bounce reaches the listener here. Try moving one of them into the open{@other_advice}."
  >
    view cell(row, field) {
      match field {
        "surface" => {
          <SurfaceButton
            name={row.surface}
            is_chosen={choice.name == row.surface}
            on.choose={choice.choose(row.surface)}
          />
        }
        "micrometres" => "{row.length}"
        else => {
          <span class="delay {tone(row.is_echo)}">
            if row.is_echo { <span class="echo-badge">"Echo"</span> }
            " {row.delay_ms} ms"
          </span>
        }
      }
    }
  </data_table.Table>
}
