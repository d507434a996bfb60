// The crew's screens for today's run, the next one and the earlier ones.
import fields
import locale
import time { Date }
import extra/data_table { column }
import widgets/tabs
import ../../src/company
import ../../src/runs { Totals }
import ./layout { Shell }
import ./run_sheet { RunSheet }
import ./wording

// The names are in addresses that people have saved, so the next run is still `tomorrow` there.
type Period = today | tomorrow | earlier

fn title_of(period: Period, today: Date, list_day: Date) -> Text {
  match period {
    :today => "Today's run"
    :tomorrow if wording.is_tomorrow(list_day, today) => "Tomorrow's"
    :tomorrow => wording.short_date(list_day)
    :earlier => "Earlier"
  }
}

view RunsScreen(edit show: Period = :today) at "/runs" in Shell {
  live today = await Server.company.today()
  live list_day = await Server.runs.list_day()

  <title>"Runs"</title>
  <hgroup>
    <h1>"Runs"</h1>
    <p>
      "Today is {locale.date(@today, :full)}. The next run is {wording.when_due(@list_day, @today)}."
    </p>
  </hgroup>
  <tabs.Tabs
    id="runs"
    aria-label="Which run"
    items={Period.all}
    selected={@show}
    on.select={@show = value}
  >
    view label(period) { {title_of(period, @today, @list_day)} }
  </tabs.Tabs>
  <tabs.Panel id="runs" class="stack">
    match @show {
      :today => <RunSheet day={@today} today={@today}/>
      :tomorrow => <RunSheet day={@list_day} today={@today}/>
      :earlier => <EarlierRuns today={@today}/>
    }
  </tabs.Panel>
}

view RunScreen(day: Date) at "/runs/{day}" in Shell {
  live today = await Server.company.today()

  <title>"The run for {wording.short_date(day)}"</title>
  <h1>"The run for {wording.short_date(day)}"</h1>
  <RunSheet day={day} today={@today}/>
}

data Row { run: Totals }

Row is fields.Fields

view EarlierRuns(today: Date) {
  live earlier = Server.runs.earlier(today)
  live rows = @earlier.map(found => found.map(run => Row { run }))
  live columns = [
    column("run.day", "Day"), column("run.done", "Stops made"), column("run.expected", "Expected"),
    column("run.pumped", "Pumped"),
  ]
  live table = data_table.table(@rows, row => "{row.run.day}", @columns, default_sort: "-run.day")

  <data_table.Table table={@table} label="Earlier runs" empty="There has been no run before today.">
    view cell(row, field) {
      match field {
        "run.day" => <a class="row-link" href="/runs/{row.run.day}">
          {wording.short_date(row.run.day)}
        </a>
        "run.done" => "{row.run.done} of {row.run.stops}"
        "run.expected" => "{wording.liters(row.run.expected)}"
        else => "{wording.liters(row.run.pumped)}"
      }
    }
  </data_table.Table>
  if @table.page_count > 1 { <data_table.Footer table={@table}/> }
}
