// What the dispatcher has to be shown, given the saved drums, choices and settings. Only claims use
// this, and it calls none of plan.stet's functions.
import time { Date }
import server/backend { Staff }
import server/private_rows
import ./planning { Line, Proposal, Standing }
import ./planning_spec {
  all_lines, is_most_urgent_first, marks_those_along, next_does_not_fit, nobody_jumps_the_queue,
  own_stops, shares_the_room,
}
import ./roles { Role }
import ./rows { Choice, TruckSize }
import ./state { State }
import ./status { Status }

// ## The rules

// The router lets nobody else in as `Staff`, but a proof doesn't know that.
pub spec fn is_dispatcher(staff: Staff) -> Bool { staff.role >= Role.dispatcher.rank() }

pub spec fn has_every_drum(db: State, lines: [Line]) -> Bool {
  every id: Text {
    if is_in_use(db, id) {
      any line in lines { line.drum.id == id }
    }
  }
}

pub spec fn is_in_use(db: State, id: Text) -> Bool {
  db.drums.row(id) is some(stored)
    and db.restaurants.row(stored.owner) is not none
    and stored.read(private_rows.read_as(stored.owner))?.is_retired == false
}

// Each line is for a different drum that's in use, and has the right mark and standing.
pub spec fn are_right(db: State, today: Date, lines: [Line]) -> Bool {
  lines.all_distinct(line => line.drum.id) and every line in lines {
    line.drum.is_true_of(db, today)
      and line.drum.urgency is not :retired
      and is_standing(db, today, line.drum, line.standing)
  }
}

// A known drum joins the queue if it's at risk or holds enough, and an unknown one if it was last
// seen full, unless the dispatcher has decided otherwise or today's truck is still to come. None
// does if its restaurant is closed.
pub spec fn is_standing(db: State, today: Date, drum: Status, standing: Standing) -> Bool {
  if drum.schedule.is_closed { return standing is :closed }
  choice = choice_for(db, drum)
  is_free = choice is none and not db.awaits_truck(drum.id, today)
  is_wanted = is_worth_a_stop(db, today, drum)
  match standing {
    :added => choice is some(:add)
    :closed => false
    :left_out => choice is some(:leave_out)
    :on_todays_run => choice is none and not is_free
    :unknown => is_free and drum.forecast is none and not is_wanted
    :due => is_free and is_wanted
    :too_empty => is_free and drum.forecast is not none and not is_wanted
  }
}

spec fn is_worth_a_stop(db: State, today: Date, drum: Status) -> Bool {
  liters = drum.on_list_day else return drum.was_last_seen_full()
  drum.is_at_risk(today, db.settings.warning_days)
    or 100 * liters >= db.settings.least_percent * drum.size
}

spec fn choice_for(db: State, drum: Status) -> Choice? {
  db.choices.row((drum.schedule.list_day, drum.id))
}

pub spec fn follows_the_queue(truck_size: TruckSize, proposal: Proposal) -> Bool {
  is_most_urgent_first(proposal.stops)
    and nobody_jumps_the_queue(truck_size, all_lines(proposal), own_stops(proposal))
    and next_does_not_fit(truck_size, all_lines(proposal), own_stops(proposal))
}

pub spec fn takes_others_along(truck_size: TruckSize, proposal: Proposal) -> Bool {
  marks_those_along(all_lines(proposal), proposal)
    and shares_the_room(truck_size, all_lines(proposal), proposal)
}

// Each drum that's at risk is listed or named, and no other is named.
pub spec fn names_those_at_risk(db: State, today: Date, proposal: Proposal) -> Bool {
  every line in all_lines(proposal) {
    if line.drum.is_at_risk(today, db.settings.warning_days) {
      proposal.stops.has(line) or proposal.at_risk.has(line)
    } else {
      not proposal.at_risk.has(line)
    }
  }
}

// ## What must never happen, whatever the rules are

// The dispatcher is never told that a drum can wait when it's expected to be full on the list's
// day, or was full when last seen. Nor is one that was seen full left among the unknown.
pub spec fn overlooks_no_full_drum(list_day: Date, proposal: Proposal) -> Bool {
  if list_day.plus_days(1) is none { return true }  // The calendar ends with the year 9999.
  every line in proposal.can_wait + proposal.unknown {
    line.drum.on_list_day != line.drum.size
      and if line.drum.latest is some(seen) { seen.liters < line.drum.size }
  }
}

// Nor is the dispatcher told that a drum can wait when it would be full before the truck has
// another chance to call.
pub spec fn lets_none_overflow_unseen(db: State, list_day: Date, proposal: Proposal) -> Bool {
  every line in proposal.can_wait {
    line.drum.forecast is some(known)
      and db.restaurant_row(line.drum.restaurant_id) is some(restaurant)
      and any day: Date {
        list_day < day <= known.full_on and db.calendar.can_call(restaurant.closed_on, day)
      }
  }
}

// The truck is never sent where it can't call that day.
pub spec fn meets_no_locked_door(db: State, day: Date, proposal: Proposal) -> Bool {
  every stop in proposal.stops {
    db.drums.row(stop.drum.id) is some(stored)
      and db.restaurant_row(stored.owner) is some(restaurant)
      and db.calendar.can_call(restaurant.closed_on, day)
  }
}

// No drum drops out of sight. One that's neither listed nor named has a forecast, or someone has
// looked inside it in the last two weeks.
pub spec fn forgets_no_drum(today: Date, proposal: Proposal) -> Bool {
  every line in proposal.can_wait + proposal.unknown {
    line.drum.forecast is not none
      or (line.drum.latest is some(seen) and today.day_number() - seen.day.day_number() <= 13)
  }
}

// Unless someone decided so, the truck never goes to a drum that could wait while it leaves one
// that's about to overflow, and that it could have reached and held.
pub spec fn puts_risk_first(db: State, today: Date, proposal: Proposal) -> Bool {
  every line in proposal.at_risk {
    is_passed_over = (line.drum.forecast is not none or line.drum.was_last_seen_full())
      and line.liters <= db.settings.truck_size
      and not line.drum.schedule.is_closed
      and choice_for(db, line.drum) is none
      and not db.awaits_truck(line.drum.id, today)
    if is_passed_over {
      every stop in proposal.stops {
        choice_for(db, stop.drum) is some(:add)
          or stop.drum.is_at_risk(today, db.settings.warning_days)
      }
    }
  }
}

// The truck never drives to a restaurant unless a drum on the list there was added by hand, is at
// risk or is full enough to be worth a stop.
pub spec fn wastes_no_drive(db: State, today: Date, proposal: Proposal) -> Bool {
  every stop in proposal.stops {
    any reason in proposal.stops {
      db.drums.row(reason.drum.id)?.owner == db.drums.row(stop.drum.id)?.owner
        and not proposal.along.has(reason.drum.id)
        and (choice_for(db, reason.drum) is some(:add) or is_worth_a_stop(db, today, reason.drum))
    }
  }
}

// When no drum is left at risk, the truck never leaves one that could have gone along and would
// fit.
pub spec fn wastes_no_room(truck_size: TruckSize, proposal: Proposal) -> Bool {
  load = proposal.stops.sum(stop => Int(stop.liters))
  not proposal.at_risk.is_empty() or every line in proposal.unknown + proposal.can_wait {
    if proposal.along.has(line.drum.id) { load + line.liters > truck_size }
  }
}

// The screen says that a drum that's wanted, and would fit, waits behind one that doesn't. There
// always is such a one in the queue.
pub spec fn waits_behind_one_too_large(truck_size: TruckSize, proposal: Proposal) -> Bool {
  room = truck_size - proposal.stops.sum(stop => Int(stop.liters))
  every line in all_lines(proposal) {
    is_wanted = line.standing is :due | :added or proposal.along.has(line.drum.id)
    if is_wanted and not proposal.stops.has(line) and line.liters <= room {
      any other in all_lines(proposal) {
        planning_spec.is_waiting(other, truck_size, proposal.stops) and other.liters > room
      }
    }
  }
}

// A drum that's left out by hand is never listed. Nor is one that today's truck is still to empty,
// unless it was added by hand.
pub spec fn overrules_nobody(db: State, today: Date, proposal: Proposal) -> Bool {
  every stop in proposal.stops {
    match choice_for(db, stop.drum) {
      some(choice) => choice is :add
      none => not db.awaits_truck(stop.drum.id, today)
    }
  }
}

// ## Lemmas

pub proof fn order_is_ignored(db: State, today: Date, lines: [Line], proposal: Proposal) {
  spec truck_size = db.settings.truck_size
  spec shown = all_lines(proposal)
  spec stops = own_stops(proposal)

  require is_permutation(shown, lines)
  require are_right(db, today, lines)
  require nobody_jumps_the_queue(truck_size, lines, stops)
  require next_does_not_fit(truck_size, lines, stops)
  require marks_those_along(lines, proposal) and shares_the_room(truck_size, lines, proposal)

  claim if has_every_drum(db, lines) { has_every_drum(db, shown) }
  claim are_right(db, today, shown)
  claim nobody_jumps_the_queue(truck_size, shown, stops)
  claim next_does_not_fit(truck_size, shown, stops)
  claim takes_others_along(truck_size, proposal)
  claim every line in shown { lines.has(line) }

  permutation_has_same_items(shown, lines)
}

pub proof fn queue_explains_the_wait(truck_size: TruckSize, proposal: Proposal) {
  spec lines = all_lines(proposal)
  spec own = own_stops(proposal)

  require next_does_not_fit(truck_size, lines, own) and shares_the_room(truck_size, lines, proposal)
  require proposal.stops.sum(stop => Int(stop.liters)) <= truck_size

  claim waits_behind_one_too_large(truck_size, proposal)

  prove every stop in proposal.stops {
    own.has(stop)
      or own.sum(it => Int(it.liters)) + stop.liters <= proposal.stops.sum(it => Int(it.liters))
  }

  prove own.sum(it => Int(it.liters)) <= proposal.stops.sum(it => Int(it.liters))
}

pub proof fn rules_prevent_harm(db: State, today: Date, list_day: Date, proposal: Proposal) {
  require every line in all_lines(proposal) { line.drum.schedule.list_day == list_day }
  require are_right(db, today, all_lines(proposal))
  require nobody_jumps_the_queue(db.settings.truck_size, all_lines(proposal), own_stops(proposal))
  require takes_others_along(db.settings.truck_size, proposal)
  require every line in proposal.at_risk { line.drum.is_marked_at_risk() }

  require every line in proposal.unknown { line.drum.urgency is :unknown }
  require every line in proposal.can_wait { line.drum.urgency is :filling }
  claim names_those_at_risk(db, today, proposal)
  claim overlooks_no_full_drum(list_day, proposal)
  claim meets_no_locked_door(db, list_day, proposal)
  claim lets_none_overflow_unseen(db, list_day, proposal)
  claim forgets_no_drum(today, proposal)
  claim puts_risk_first(db, today, proposal)
  claim wastes_no_drive(db, today, proposal)
  claim wastes_no_room(db.settings.truck_size, proposal)
  claim overrules_nobody(db, today, proposal)

  prove every line in proposal.at_risk { not proposal.stops.has(line) }

  // Of the drums that have a day to be due on, those at risk come before all the rest.
  prove every line in all_lines(proposal) {
    if planning_spec.day_due(line) is some(due) {
      line.drum.is_at_risk(today, db.settings.warning_days)
        == (due < list_day.day_number() + db.settings.warning_days)
    }
  }
}
