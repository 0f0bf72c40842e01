// The table of the surfaces that send echoes or are lined.
import fields
import extra/data_table { Query }
import ../rules/hall
import ../rules/treatment/congregation { Source }
import ../rules/treatment/lining { cost_of }
import ../words
import ./treatment

data Line { surface: Text, length: Text, echoes: Int, early: Int }
Line is fields.Fields

fn line_for(source: Source) -> Line {
  Line {
    surface: source.surface.name,
    length: words.metres(cost_of(source.surface)),
    echoes: source.echoes,
    early: source.early,
  }
}

pub view Sources() {
  live columns = [
    data_table.column("surface", "Surface", sortable: false, cell_class: "wrap"),
    data_table.column("length", "Length", sortable: false, numeric: true),
    data_table.column("echoes", "Echo", sortable: false),
    data_table.column("early", "Early", sortable: false),
  ]
  live table = data_table.table(
    treatment.sources.map(line_for),
    line => line.surface,
    @columns,
    Query { page_size: hall.surfaces.size },
  )

  <data_table.Table table={@table} class="sources" label="Surfaces" cards={false}>
    view cell(line, field) {
      match field {
        "surface" => {
          <button
            class="link"
            aria-pressed={treatment.chosen?.surface.name == line.surface}
            on.click={treatment.choose(line.surface)}
          >
            {line.surface}
          </button>
        }
        else => "{@table.cell_text(line, field)}"
      }
    }
  </data_table.Table>
  <p class="hint">
    "Echo and Early count the places that get a surface's reflection in the bare hall. Choose a "
    "surface to pick out those that get its echo."
  </p>
}
