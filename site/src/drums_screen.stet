// Every drum in one table, for the crew.
import fields
import time { Date }
import extra/data_table { DataTable, FilterOption, column }
import ../../share/drum_days { day_full }
import ../../src/status { Status, Urgency }
import ./gauges { LevelBar, UrgencyBadge }
import ./layout { Shell }
import ./wording

// A column sorts by the field that has its name.
data Row {
  restaurant: Text,
  label: Text,
  urgency: Urgency,
  liters: Int?,
  rate: F64?,
  full_on: Date?,
  read_on: Date?,
  drum: Status,
}

Row is fields.Fields

fn Row.new(drum: Status) -> Row {
  Row {
    restaurant: drum.restaurant,
    label: drum.label,
    urgency: gauges.shown_urgency(drum),
    liters: drum.forecast?.today,
    rate: wording.liters_a_day(drum),
    full_on: day_full(drum.forecast?.full_on, drum.found_full_on),
    read_on: drum.latest?.day,
    drum,
  }
}

fn columns() -> List<data_table.Column> {
  in_use = Urgency.all.filter(urgency => urgency is not :retired)
  options =
    in_use.map(urgency => FilterOption { value: urgency.name, label: gauges.describe(urgency) })
  [
    column("restaurant", "Drum", cell_class: "wrap", also_shows: ["label"]),
    column("urgency", "Status", options: options, cell_class: "card-top"),
    column("liters", "Holds today"),
    column("full_on", "Full"),
    column("rate", "Fills by"),
    column("read_on", "Latest reading", cell_class: "wide-only"),
  ]
}

view DrumsScreen() at "/drums" in Shell {
  live all = await Server.status.all()
  live rows = @all.filter(drum => drum.urgency is not :retired).map(drum => Row(drum))
  live table =
    data_table.table(@rows, row => row.drum.id, columns(), default_sort: "urgency,full_on")

  <title>"Drums"</title>
  <hgroup>
    <h1>"Drums"</h1>
    <p>
      "{@rows.size.with_noun("drum", "drums")} in use. Retired ones are on their restaurants' screens."
    </p>
  </hgroup>
  <DataTable
    table={@table}
    label="All drums"
    empty="There are no drums yet. A dispatcher adds them on a restaurant's screen."
  >
    view cell(row, field) { <DrumCell drum={row.drum} field={field}/> }
  </DataTable>
}

view DrumCell(drum: Status, field: Str) {
  match field {
    "restaurant" => <DrumLink drum={drum} class="row-link"/>
    "urgency" => <UrgencyBadge drum={drum}/>
    "liters" => if drum.forecast is some(forecast) {
      <LevelBar liters={forecast.today} size={drum.size}/>
    } else {
      "Unknown"
    }
    "full_on" => "{wording.when_full(drum)}"
    "rate" => "{wording.filling_rate(drum)}"
    else => "{wording.latest_reading(drum)}"
  }
}

pub view DrumLink(drum: Status, ...a) {
  <span class="drum-name">
    <a href="/drums/{drum.id}" aria-label={wording.name(drum)} ...>{drum.restaurant}</a>
    <small>" {drum.label} · {wording.liters(drum.size)}"</small>
  </span>
}
