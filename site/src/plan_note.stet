// The note in a row on the dispatcher's screen.
import locale
import time { Date }
import ../../share/drum_days { is_still_to_come_today }
import ../../src/plan { Plan }
import ../../src/planning { Line }
import ../../src/status { Status }
import ./gauges { UrgencyBadge, is_reported_full }
import ./truck_load { room_to_spare }
import ./wording

// A note has up to three parts: a badge, why the drum is listed or left, and the truck's next call.
pub view Note(next: Plan, line: Line, is_stop: Bool) {
  drum = line.drum

  <span class="muted">
    if is_reported_full(drum) or (drum.urgency is :needs_reading and not is_stop) {
      <UrgencyBadge drum={drum}/>
      if drum.found_full_on is some(day) { " on {locale.date(day, :month_and_day)}" }
      " " <br/>
    }
    {if is_stop { why_listed(next, line) } else { why_left(next, line) }}
    if line.standing is :closed or is_at_risk_by_gap(next, drum) {
      ". The truck could next call on {wording.short_date(drum.schedule.next_call)}"
    }
  </span>
}

// A drum is only listed if it goes along, was added by hand or is due.
fn why_listed(next: Plan, line: Line) -> Text {
  is_known = line.drum.forecast is not none
  liters = wording.liters(line.liters)
  match line.standing {
    _ if goes_along(next, line) and is_known => "Goes along, as the truck is there"
    _ if goes_along(next, line) => "Goes along, and counted as {liters}"
    :added if is_known => "Added by hand"
    :added => "Added, and counted as {liters}"
    _ if is_known => "Fills by {wording.filling_rate(line.drum)}"
    else => "Counted as {liters}"
  }
}

const waits_behind = "Waits behind a drum that doesn't fit"

fn why_left(next: Plan, line: Line) -> Text {
  drum = line.drum
  match line.standing {
    :due | :added if would_fit(next, line) => waits_behind
    :due | :added => "No room on the truck"

    :too_empty if not goes_along(next, line) => "Not worth a stop yet"
    :too_empty if would_fit(next, line) => waits_behind
    :too_empty => "No room to go along"

    :unknown if not goes_along(next, line) => wording.latest_reading(drum)
    :unknown if would_fit(next, line) => "{wording.latest_reading(drum)}. {waits_behind}"
    :unknown => "{wording.latest_reading(drum)}. No room to go along"

    :closed if is_still_to_come_today(drum.truck_due, drum.as_of) =>
      "Still on today's run. Closed on {locale.date(next.day, :weekday)}s"
    :closed => "Closed on {locale.date(next.day, :weekday)}s"

    :on_todays_run => "Still on today's run"
    :left_out => "Left out by hand"
  }
}

// Whether it's wanted because the truck is at its restaurant, with or without room for it.
fn goes_along(next: Plan, line: Line) -> Bool { next.proposal.along.has(line.drum.id) }

fn would_fit(next: Plan, line: Line) -> Bool { line.liters <= room_to_spare(next) }

fn is_at_risk_by_gap(next: Plan, drum: Status) -> Bool {
  known = drum.forecast else return false
  drum.urgency is :at_risk and known.full_on > last_day_of_warning(next)
}

// For a drum with no gap. The days of warning count from the eve of the list's day.
pub fn last_day_of_warning(next: Plan) -> Date {
  next.day.plus_days(next.warning_days - 1) else panic("the calendar has run out")
}
