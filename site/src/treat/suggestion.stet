// The best plan, beside her own.
import fields
import extra/data_table
import ../rules/treatment/lining { Lining }
import ../setup/saved_plan
import ../words
import ./treatment

pub view Suggestion() {
  // The button goes when it's pressed, so the focus moves to what it showed.
  fn show() {
    treatment.show_best()
    Window.focus("best")
    Window.scroll_into_view("best")
  }

  if treatment.best is some(best) {
    <section class="best" id="best" tabindex="-1" aria-label="The best plan">
      <Best best={best}/>
    </section>
  } else {
    <button on.click={show()}>"Show the best plan"</button>
  }
}

view Best(best: Lining) {
  live sources = treatment.congregation.sources(best).filter(source => best.has(source.surface))

  <h3>"The best plan"</h3>
  if @sources.is_empty() {
    <p>
      "Line nothing. No lining within {saved_plan.budget} m leaves more places clear than the bare hall."
    </p>
  } else {
    <p>"Line {@sources.size.with_noun("surface")}, for {words.metres(best.cost())}:"</p>
    <ul>
      for source in @sources key source.surface.name { <li>{source.surface.name}</li> }
    </ul>
  }
  <Comparison best={best}/>

  <button on.click={treatment.use_best()}>"Use this plan"</button>
}

data Row { plan: Text, cost: Text, clear: Int, echo: Int, cut_off: Int }
Row is fields.Fields

view Comparison(best: Lining) {
  fn row_for(name: Str, lined: Lining) -> Row {
    Row {
      plan: name,
      cost: words.metres(lined.cost()),
      clear: treatment.congregation.count(lined, :clear),
      echo: treatment.congregation.count(lined, :echo),
      cut_off: treatment.congregation.count(lined, :cut_off),
    }
  }

  live columns = [
    data_table.column("plan", "Plan", sortable: false),
    data_table.column("cost", "Cost", sortable: false, numeric: true),
    data_table.column("clear", "Clear", sortable: false),
    data_table.column("echo", "Echo", sortable: false),
    data_table.column("cut_off", "Cut off", sortable: false),
  ]
  live table = data_table.table(
    [row_for("Best", best), row_for("Yours", saved_plan.lined)],
    row => row.plan,
    @columns,
  )

  <data_table.Table
    table={@table}
    class="comparison"
    label="The best plan and yours"
    cards={false}
  />
}
