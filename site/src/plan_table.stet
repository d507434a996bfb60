// One of the lists on the dispatcher's screen, with the buttons that overrule the proposal.
import fields
import locale
import time { Date }
import extra/data_table { actions_column, column }
import ../../share/drum_days { is_still_to_come_today }
import ../../src/plan { Plan }
import ../../src/planning { Line, Standing }
import ../../src/status { Status }
import ./drums_screen { DrumLink }
import ./gauges { LevelBar, UrgencyBadge }
import ./truck_load { room_to_spare }
import ./wording

data Row { place: Int, line: Line }

Row is fields.Fields

fn numbered(lines: [Line]) -> List<Row> {
  List.filled_by(lines.size, i => Row { place: i + 1, line: lines[i] })
}

// The order is the point of these lists, so no column sorts them.
fn columns(next: Plan) -> List<data_table.Column> {
  when: Text = if wording.is_tomorrow(next.day, next.today) {
    "tomorrow"
  } else {
    "on {locale.date(next.day, :month_and_day)}"
  }

  [
    column("drum", "Drum", cell_class: "wrap", has_data: false),
    column("full", "Full", width: 140, has_data: false),
    column("liters", "Holds {when}", width: 180, has_data: false),
    column("note", "Note", width: 220, cell_class: "wrap", has_data: false),
    actions_column("Changes", width: 110),
  ]
}

// The children say what the list is. With no `empty` text, an empty list isn't drawn.
pub view PlanTable(
  title: Str,
  next: Plan,
  lines: List<Line>,
  are_stops: Bool = false,
  empty: Str = "",
  children: view(),
  ...section,
) {
  live table = data_table.table(numbered(lines), row => row.line.drum.id, columns(next))

  if lines.is_empty() and empty.is_empty() { return }
  <section ...>
    <hgroup><h2>{title}</h2><p>children()</p></hgroup>
    <data_table.Table table={@table} label={title} empty={empty} class="in-pane">
      view cell(row, field) {
        <PlanCell next={next} row={row} field={field} is_stop={are_stops}/>
      }
    </data_table.Table>
    if @table.page_count > 1 { <data_table.Footer table={@table} label={title}/> }
  </section>
}

view PlanCell(next: Plan, row: Row, field: Str, is_stop: Bool) {
  drum = row.line.drum

  match field {
    "drum" => <span class="numbered">
      if is_stop { <span class="place">"{row.place} "</span> }
      <DrumLink drum={drum}/>
    </span>
    "full" => <span class="badge {gauges.tone(drum.urgency)}">{wording.when_full(drum)}</span>
    "liters" => if drum.forecast is none {
      "Unknown"
    } else {
      <LevelBar liters={row.line.liters} size={drum.size}/>
    }
    "note" => <span class="muted">
      if drum.found_full_on is some(day) {
        <UrgencyBadge drum={drum}/> " on {locale.date(day, :month_and_day)} " <br/>
      } else if drum.urgency is :needs_reading and not is_stop {
        <UrgencyBadge drum={drum}/> " " <br/>
      }
      {note(next, row.line, is_stop)}
      if is_at_risk_by_gap(next, drum) and row.line.standing is not :closed {
        ". {next_call(drum)}"
      }
    </span>
    else => <ChoiceButton day={next.day} line={row.line} is_stop={is_stop}/>
  }
}

// For a drum with no gap. The days of warning count from the eve of the list's day.
pub fn last_day_of_warning(next: Plan) -> Date {
  next.day.plus_days(next.warning_days - 1) else panic("the calendar has run out")
}

fn is_at_risk_by_gap(next: Plan, drum: Status) -> Bool {
  known = drum.forecast else return false
  drum.urgency is :at_risk and known.full_on > last_day_of_warning(next)
}

fn note(next: Plan, line: Line, is_stop: Bool) -> Text {
  is_along = next.proposal.along.has(line.drum.id)
  if is_along and is_stop {
    if line.drum.forecast is none {
      return "Goes along, and counted as {wording.liters(line.liters)}"
    }

    return "Goes along, as the truck is there"
  }

  match line.standing {
    :due | :added if not is_stop => why_left(next, line, "No room on the truck")
    :due if line.drum.forecast is none => "Counted as {wording.liters(line.liters)}"
    :due => "Fills by {wording.filling_rate(line.drum)}"
    :added if line.drum.forecast is none => "Added, and counted as {wording.liters(line.liters)}"
    :added => "Added by hand"
    :closed if is_still_to_come_today(line.drum.truck_due, line.drum.as_of) =>
      "Still on today's run. {closed_note(line.drum)}"
    :closed => closed_note(line.drum)
    :left_out => "Left out by hand"
    :on_todays_run => "Still on today's run"
    :too_empty if is_along => why_left(next, line, "No room to go along")
    :too_empty => "Not worth a stop yet"
    :unknown if is_along =>
      "{wording.latest_reading(line.drum)}. {why_left(next, line, "No room to go along")}"
    :unknown => wording.latest_reading(line.drum)
  }
}

fn why_left(next: Plan, line: Line, no_room: Str) -> Text {
  if line.liters <= room_to_spare(next) { "Waits behind a drum that doesn't fit" } else { no_room }
}

fn closed_note(drum: Status) -> Text {
  "Closed on {locale.date(drum.schedule.list_day, :weekday)}s. {next_call(drum)}"
}

fn next_call(drum: Status) -> Text {
  "The truck could next call on {wording.short_date(drum.schedule.next_call)}"
}

view ChoiceButton(day: Date, line: Line, is_stop: Bool) {
  live id = line.drum.id
  live name = wording.name(line.drum)

  if line.standing is :closed { return }
  if line.standing is :added | :left_out {
    <button
      class="small"
      aria-label="Undo {@name}"
      on.click={await Server.plan.choose(day, @id, none)}
    >
      "Undo"
    </button>
  } else if is_stop {
    <button
      class="small ghost"
      aria-label="Leave out {@name}"
      on.click={await Server.plan.choose(day, @id, :leave_out)}
    >
      "Leave out"
    </button>
  } else {
    <button
      class="small"
      aria-label="Add {@name}"
      on.click={await Server.plan.choose(day, @id, :add)}
    >
      "Add"
    </button>
  }
}
