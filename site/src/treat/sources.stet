// The table of the surfaces that send echoes or are lined.
import fields
import extra/data_table { Query }
import widgets/toasts
import ../rules/hall { Surface }
import ../rules/treatment/congregation { Source }
import ../rules/treatment/lining { cost_of }
import ../setup/saved_plan
import ../setup/surface_button { SurfaceButton }
import ../words
import ./treatment

data Row { surface: Text, length: Text, echoes: Int, early: Int }
Row is fields.Fields

fn row_for(source: Source) -> Row {
  Row {
    surface: source.surface.name,
    length: words.metres(cost_of(source.surface)),
    echoes: source.echoes,
    early: source.early,
  }
}

pub view Sources() {
  live columns = [
    data_table.column("surface", "Surface", sortable: false, cell_class: "wrap"),
    data_table.column("length", "Length", sortable: false, numeric: true),
    data_table.column("echoes", "Echo", sortable: false),
    data_table.column("early", "Early", sortable: false),
    data_table.column("lining", "Lining", has_data: false),
  ]
  live table = data_table.table(
    treatment.sources.map(row_for),
    row => row.surface,
    @columns,
    Query { page_size: hall.surfaces.size },
  )

  // A row can go when it's stripped, and the table then takes the focus.
  <data_table.Table table={@table} class="sources" tabindex="-1" label="Surfaces" cards={false}>
    view cell(row, field) {
      match field {
        "surface" => {
          <SurfaceButton
            name={row.surface}
            is_chosen={treatment.chosen?.surface.name == row.surface}
            on.choose={treatment.choose(row.surface)}
          />
        }
        "lining" => <Toggle surface={hall.surface_named(row.surface)}/>
        else => "{@table.cell_text(row, field)}"
      }
    }
  </data_table.Table>
  <p class="hint">
    "Echo and Early count the places that get a surface's reflection in the bare hall. Choose a "
    "surface to pick out those that get its echo."
  </p>
}

view Toggle(surface: Surface) {
  live is_lined = saved_plan.lined.has(surface)
  live verb = if @is_lined { "Strip" } else { "Line" }

  <button
    class="small toggle"
    class.strip={@is_lined}
    aria-label="{@verb} {surface.name}"
    on.click={if @is_lined { saved_plan.strip(surface) } else { try_to_line(surface) }}
  >
    {@verb}
  </button>
}

// A toast is in view however far down the table she is.
fn try_to_line(surface: Surface) {
  saved_plan.line(surface) catch refusal {
    excess = words.metres(refusal.decimetres)
    toasts.show("Lining {surface.name} would be {excess} over the budget.", kind: :warning)
  }
}
