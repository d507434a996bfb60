// The crew's screens for today's run, tomorrow's and the earlier ones.
import fields
import locale
import time { Date }
import extra/data_table { column }
import widgets/tabs
import ../../src/company
import ../../src/runs { Totals }
import ./layout { Shell }
import ./run_sheet { RunSheet }
import ./wording

table Period | label: Str {
  today      | "Today's run"
  tomorrow   | "Tomorrow's"
  earlier    | "Earlier"
}

view RunsScreen(edit show: Period = :today) at "/runs" in Shell {
  live today = await Server.company.today()

  <title>"Runs"</title>
  <hgroup><h1>"Runs"</h1><p>"Today is {locale.date(@today, :full)}."</p></hgroup>
  <tabs.Tabs
    id="runs"
    aria-label="Which run"
    items={Period.all}
    selected={@show}
    on.select={@show = value}
  >
    view label(period) { {period.label} }
  </tabs.Tabs>
  <tabs.Panel id="runs" class="stack">
    match @show {
      :today => <RunSheet day={@today} today={@today}/>
      :tomorrow => if @today.plus_days(1) is some(day) { <RunSheet day={day} today={@today}/> }
      :earlier => <EarlierRuns today={@today}/>
    }
  </tabs.Panel>
}

view RunScreen(day: Date) at "/runs/{day}" in Shell {
  live today = await Server.company.today()

  <title>"The run for {wording.short_date(day)}"</title>
  <h1>"The run for {wording.short_date(day)}"</h1>
  <RunSheet day={day} today={@today}/>
}

data Row { run: Totals }

Row is fields.Fields

view EarlierRuns(today: Date) {
  live earlier = Server.runs.earlier(today)
  live rows = @earlier.map(found => found.map(run => Row { run }))
  live columns = [
    column("run.day", "Day"), column("run.done", "Stops made"), column("run.expected", "Expected"),
    column("run.pumped", "Pumped"),
  ]
  live table = data_table.table(@rows, row => "{row.run.day}", @columns, default_sort: "-run.day")

  <data_table.Table table={@table} label="Earlier runs" empty="There has been no run before today.">
    view cell(row, field) {
      match field {
        "run.day" => <a class="row-link" href="/runs/{row.run.day}">
          {wording.short_date(row.run.day)}
        </a>
        "run.done" => "{row.run.done} of {row.run.stops}"
        "run.expected" => "{wording.liters(row.run.expected)}"
        else => "{wording.liters(row.run.pumped)}"
      }
    }
  </data_table.Table>
  if @table.page_count > 1 { <data_table.Footer table={@table}/> }
}
