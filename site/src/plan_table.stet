// One of the lists on the dispatcher's screen, with the buttons that overrule the proposal.
import fields
import locale
import time { Date }
import extra/data_table { actions_column, column }
import ../../src/plan { Plan }
import ../../src/planning { Line }
import ./drums_screen { DrumLink }
import ./gauges { LevelBar }
import ./plan_note { Note }
import ./wording

data Row { place: Int, line: Line }

Row is fields.Fields

fn numbered(lines: [Line]) -> List<Row> {
  List.filled_by(lines.size, i => Row { place: i + 1, line: lines[i] })
}

// The order is the point of these lists, so no column sorts them.
fn columns(next: Plan) -> List<data_table.Column> {
  when: Text = if wording.is_tomorrow(next.day, next.today) {
    "tomorrow"
  } else {
    "on {locale.date(next.day, :month_and_day)}"
  }

  [
    column("drum", "Drum", cell_class: "wrap", has_data: false),
    column("full", "Full", width: 140, has_data: false),
    column("liters", "Holds {when}", width: 180, has_data: false),
    column("note", "Note", width: 220, cell_class: "wrap", has_data: false),
    actions_column("Changes", width: 110),
  ]
}

// The children say what the list is. With no `empty` text, an empty list isn't drawn.
pub view PlanTable(
  title: Str,
  next: Plan,
  lines: List<Line>,
  are_stops: Bool = false,
  empty: Str = "",
  children: view(),
  ...section,
) {
  live table = data_table.table(numbered(lines), row => row.line.drum.id, columns(next))

  if lines.is_empty() and empty.is_empty() { return }
  <section ...>
    <hgroup><h2>{title}</h2><p>children()</p></hgroup>
    <data_table.Table table={@table} label={title} empty={empty} class="in-pane">
      view cell(row, field) {
        <PlanCell next={next} row={row} field={field} is_stop={are_stops}/>
      }
    </data_table.Table>
    if @table.page_count > 1 { <data_table.Footer table={@table} label={title}/> }
  </section>
}

view PlanCell(next: Plan, row: Row, field: Str, is_stop: Bool) {
  drum = row.line.drum

  match field {
    "drum" => <span class="numbered">
      if is_stop { <span class="place">"{row.place} "</span> }
      <DrumLink drum={drum}/>
    </span>
    "full" => <span class="badge {gauges.tone(drum.urgency)}">{wording.when_full(drum)}</span>
    "liters" => if drum.forecast is none {
      "Unknown"
    } else {
      <LevelBar liters={row.line.liters} size={drum.size}/>
    }
    "note" => <Note next={next} line={row.line} is_stop={is_stop}/>
    else => <ChoiceButton day={next.day} line={row.line} is_stop={is_stop}/>
  }
}

view ChoiceButton(day: Date, line: Line, is_stop: Bool) {
  live id = line.drum.id
  live name = wording.name(line.drum)

  if line.standing is :closed { return }
  if line.standing is :added | :left_out {
    <button
      class="small"
      aria-label="Undo {@name}"
      on.click={await Server.plan.choose(day, @id, none)}
    >
      "Undo"
    </button>
  } else if is_stop {
    <button
      class="small ghost"
      aria-label="Leave out {@name}"
      on.click={await Server.plan.choose(day, @id, :leave_out)}
    >
      "Leave out"
    </button>
  } else {
    <button
      class="small"
      aria-label="Add {@name}"
      on.click={await Server.plan.choose(day, @id, :add)}
    >
      "Add"
    </button>
  }
}
