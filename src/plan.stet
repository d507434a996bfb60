// Tomorrow's proposed list, and the dispatcher's changes to it. The list isn't saved, but is worked
// out afresh from the latest estimates.
import calls
import time { Date }
import server/backend { Now, Staff, User }
import ./access
import ./planning { Line, Proposal, Standing }
import ./rows { Choice }
import ./state { State, day_after }
import ./status { Status }

pub data Plan { day: Date, truck_size: Int, warning_days: Int, proposal: Proposal }

export query tomorrow(staff: Staff, db: State, now: Now) -> Plan {
  claim if succeeds {
    result.proposal.stops.sum(stop => Int(stop.liters)) <= db.settings.truck_size
  }

  today = db.today(now)
  day = day_after(today)
  lines = status.visible(db, User.of_staff(staff), today)
    .filter(drum => drum.urgency is not :retired)
    .map(drum => Line(drum, standing(db, day, drum)))

  truck_size = db.settings.truck_size
  Plan {
    day,
    truck_size,
    warning_days: db.settings.warning_days,
    proposal: planning.propose(truck_size, lines),
  }
}

fn standing(db: State, day: Date, drum: Status) -> Standing {
  if db.choices.get((day, drum.id)) is some(choice) {
    return if choice is :add { :added } else { :left_out }
  }

  if drum.truck_due == drum.as_of { return :on_todays_run }
  forecast = drum.forecast else return :unknown
  is_worth_a_stop = forecast.tomorrow * 100 >= drum.size * db.settings.least_percent
  if is_worth_a_stop or drum.urgency is :full | :at_risk { :due } else { :too_empty }
}

// With no `choice`, the drum goes by its estimate again.
export mutation choose(
  staff: Staff,
  edit db: State,
  now: Now,
  day: Date,
  drum_id: Text,
  choice: Choice?,
) {
  check_is_tomorrow(db, now, day)
  placed = access.drum(db, User.of_staff(staff), drum_id)
  if placed.drum.is_retired { fail calls.invalid("This drum has been retired.") }
  chosen = choice else return db.choices.remove((day, drum_id))
  db.choices.put((day, drum_id), chosen)
  if chosen is :add and not added_drums_fit(tomorrow(staff, db, now).proposal) {
    fail calls.invalid(
      "The truck can't hold that drum along with any others that were added by hand."
    )
  }
}

fn added_drums_fit(proposal: Proposal) -> Bool {
  (proposal.at_risk + proposal.unknown + proposal.can_wait).all(line => line.standing is not :added)
}

// A screen that was left open overnight mustn't change the next day's list.
pub fn check_is_tomorrow(db: State, now: Moment, day: Date) {
  if day != day_after(db.today(now)) {
    fail calls.invalid("That isn't tomorrow's list any more, so it can't be changed.")
  }
}
