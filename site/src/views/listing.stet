// The candidates as a table to search and sort, with the most similar first.
import fields
import extra/data_table { DataTable, Query }
import ../catalog
import ../laptop { Feature, Laptop }
import ../session
import ../words

// The table sorts by a row's fields, so this has one named after each feature.
data Row {
  id: Int,
  name: Text,
  price: Int,
  weight: Int,
  battery: Int,
  screen: Int,
  speed: Int,
  memory: Int,
  storage: Int,
}

Row is fields.Fields

fn row_for(model: Laptop) -> Row {
  Row {
    id: model.id,
    name: model.name,
    price: model.dollars,
    weight: model.grams,
    battery: model.battery_minutes,
    screen: model.screen_tenths,
    speed: model.speed_points,
    memory: model.memory_gb,
    storage: model.storage_gb,
  }
}

// These are outside the view, so that they last while the map is showing.
var query = Query {}
live choices = data_table.column_choices()

// `table.show` would scroll to the list too, away from the button that was pressed.
task return_to_first_page {
  restart on session.current, session.here.held, session.here.limits

  @query = @query.with_page(1)
}

pub view Listing() {
  live columns = [data_table.column("name", "Model")] + Feature.all.map(
    feature => data_table.column(feature.name, words.title(feature), searchable: false)
  )
  live rows = session.candidates.sorted_by(model => session.current.distance(model)).map(row_for)
  live table = data_table.table(
    @rows,
    row => "{row.id}",
    @columns,
    @query,
    choices: @choices,
    on.query: @query = value,
  )
  live advice = if session.here.limits.is_empty() {
    "Let go of a hold"
  } else if session.here.held.is_empty() {
    "Loosen a limit"
  } else {
    "Let go of a hold, loosen a limit"
  }

  <DataTable table={@table} label="Models" empty="Nothing is left. {@advice}, or step back.">
    view cell(row, field) {
      if Feature.from_name(field) is some(feature) {
        <Figure model={catalog.models[row.id]} feature={feature}/>
      } else {
        <button class="link" on.click={session.make_and_show(:ask(:model(row.id)))}>
          {row.name}
        </button>
      }
    }
  </DataTable>
}

view Figure(model: Laptop, feature: Feature) {
  <span
    class.gain={model.beats(session.current, feature)}
    class.loss={session.current.beats(model, feature)}
  >
    {words.figure(model, feature)}
  </span>
}
