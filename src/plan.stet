// The next proposed list, and the dispatcher's changes to it. The list isn't saved, but is worked
// out afresh from the latest estimates.
import calls
import time { Date }
import server/backend { Now, Staff, User }
import ../share/drum_days { is_still_to_come_today }
import ../share/weekdays
import ./access
import ./plan_spec {
  are_right, follows_the_queue, forgets_no_drum, has_every_drum, is_dispatcher, is_in_use,
  lets_none_overflow_unseen, meets_no_locked_door, names_those_at_risk, overlooks_no_full_drum,
  overrules_nobody, puts_risk_first, takes_others_along, waits_behind_one_too_large,
  wastes_no_drive, wastes_no_room,
}
import ./planning { Line, Proposal, Standing }
import ./planning_spec { all_lines }
import ./rows { Choice }
import ./state { State }
import ./status { Status }

pub data Plan { today: Date, day: Date, truck_size: Int, warning_days: Int, proposal: Proposal }

// The list is for the next day that the truck works, which may be later than tomorrow.
export query tomorrow(staff: Staff, db: State, now: Now) -> Plan {
  claim if succeeds {
    result.proposal.stops.sum(stop => Int(stop.liters)) <= db.settings.truck_size
  }

  claim if succeeds { db.calendar.is_next_call([], db.today(now), result.day) }
  claim if succeeds and is_dispatcher(staff) { has_every_drum(db, all_lines(result.proposal)) }
  claim if succeeds { are_right(db, db.today(now), all_lines(result.proposal)) }
  claim if succeeds { follows_the_queue(db.settings.truck_size, result.proposal) }
  claim if succeeds { takes_others_along(db.settings.truck_size, result.proposal) }
  claim if succeeds { names_those_at_risk(db, db.today(now), result.proposal) }
  claim if succeeds { overlooks_no_full_drum(result.day, result.proposal) }
  claim if succeeds { lets_none_overflow_unseen(db, result.day, result.proposal) }
  claim if succeeds { meets_no_locked_door(db, result.day, result.proposal) }
  claim if succeeds { forgets_no_drum(db.today(now), result.proposal) }
  claim if succeeds { puts_risk_first(db, db.today(now), result.proposal) }
  claim if succeeds { wastes_no_drive(db, db.today(now), result.proposal) }
  claim if succeeds { wastes_no_room(db.settings.truck_size, result.proposal) }
  claim if succeeds {
    waits_behind_one_too_large(db.settings.truck_size, result.proposal)
  }

  claim if succeeds { overrules_nobody(db, db.today(now), result.proposal) }

  (today, day) = (db.today(now), db.list_day(now))
  lines = drums_in_use(staff, db, today)
  truck_size = db.settings.truck_size
  proposal = planning.propose(truck_size, lines)
  proof plan_spec.order_is_ignored(db, today, lines, proposal)
  proof plan_spec.rules_prevent_harm(db, today, day, proposal)
  proof plan_spec.queue_explains_the_wait(truck_size, proposal)
  Plan { today, day, truck_size, warning_days: db.settings.warning_days, proposal }
}

fn drums_in_use(staff: Staff, db: State, today: Date) -> List<Line> {
  claim if succeeds and is_dispatcher(staff) { has_every_drum(db, result) }
  claim if succeeds { are_right(db, today, result) }

  visible = status.visible(db, User.of_staff(staff), today)
  prove every drum in visible {
    if is_in_use(db, drum.id) { drum.urgency is not :retired }
  }

  in_use = visible.filter(drum => drum.urgency is not :retired)
  prove every id: Text {
    if is_dispatcher(staff) and is_in_use(db, id) {
      any drum in in_use { drum.id == id }
    }
  }

  lines = in_use.map(drum => Line(drum, standing(db, drum)))
  prove every i, drum in in_use { lines[i].drum.id == drum.id }
  lines
}

fn standing(db: State, drum: Status) -> Standing {
  claim if drum.is_true_of(db, drum.as_of) and drum.urgency is not :retired {
    plan_spec.is_standing(db, drum.as_of, drum, result)
  }

  if drum.schedule.is_closed { return :closed }
  if db.choices.get((drum.schedule.list_day, drum.id)) is some(choice) {
    return if choice is :add { :added } else { :left_out }
  }

  if is_still_to_come_today(drum.truck_due, drum.as_of) { return :on_todays_run }
  if drum.found_full_on is not none { return :due }
  liters = drum.on_list_day else return :unknown
  is_worth_a_stop = liters * 100 >= drum.size * db.settings.least_percent
  if is_worth_a_stop or drum.urgency is :full | :at_risk { :due } else { :too_empty }
}

// With no `choice`, the drum goes by its estimate again.
export mutation choose(
  staff: Staff,
  edit db: State,
  now: Now,
  day: Date,
  drum_id: Text,
  choice: Choice?,
) {
  check_is_list_day(db, now, day)
  placed = access.drum(db, User.of_staff(staff), drum_id)
  if placed.drum.is_retired { fail calls.invalid("This drum has been retired.") }
  chosen = choice else return db.choices.remove((day, drum_id))
  if chosen is :add and placed.restaurant.closed_on.has(weekdays.of(day)) {
    fail calls.invalid("{placed.restaurant.name} is closed on {weekdays.of(day).title()}s.")
  }

  db.choices.put((day, drum_id), chosen)
  if chosen is :add and not added_drums_fit(tomorrow(staff, db, now).proposal) {
    fail calls.invalid(
      "The truck can't hold that drum along with any others that were added by hand."
    )
  }
}

fn added_drums_fit(proposal: Proposal) -> Bool {
  (proposal.at_risk + proposal.unknown + proposal.can_wait).all(line => line.standing is not :added)
}

// A screen from before midnight, or before the calendar changed, mustn't change another day's list.
pub fn check_is_list_day(db: State, now: Moment, day: Date) {
  if day != db.list_day(now) {
    fail calls.invalid("That isn't the next list any more, so it can't be changed.")
  }
}
