// A day's run as the crew see it. A stop is done when its drum has a pickup for that day, so
// striking out the pickup opens the stop again.
import calls
import time { Date }
import server/backend { Now, User }
import ./access
import ./restaurants
import ./rows { Reason, Run, Stop }
import ./state { State }
import ./status { Status }

pub type Outcome = open | done(pumped: Int, left: Int) | skipped(reason: Text) | retired

// What was known of a drum when the list was sent. An unknown one might have been full.
pub type Expected = about(Int) | up_to(Int)

pub data Visit {
  drum: Status,
  restaurant: restaurants.Details,
  expected: Expected,
  outcome: Outcome,
}

// `pumped` includes drums that weren't on the list, and `to_come` is what the open stops are
// expected to hold.
pub data Totals {
  day: Date,
  stops: Int = 0,
  done: Int = 0,
  expected: Int = 0,
  pumped: Int = 0,
  to_come: Int = 0,
}

pub data Sheet { visits: List<Visit>, totals: Totals, truck_size: Int }

// The day that the next list is for, whether or not it has been sent.
export query list_day(user: User, db: State, now: Now) -> Date {
  access.check_crew(user)
  db.list_day(now)
}

// Returns none if no list was sent for that day.
export query sheet(user: User, db: State, now: Now, day: Date) -> Sheet? {
  run = try access.run(db, user, day)
  today = db.today(now)
  visits = run.stops.map(stop => {
    placed = access.drum(db, user, stop.drum_id)
    drum = Status(db, user, placed, today)
    Visit {
      drum,
      restaurant: restaurants.Details(placed.restaurant),
      expected: expected_of(stop, drum),
      outcome: outcome_of(db, user, day, stop.drum_id),
    }
  })

  Sheet { visits, totals: totals_of(db, user, day, run), truck_size: run.truck_size }
}

fn expected_of(stop: Stop, drum: Status) -> Expected {
  is_unknown = stop.is_unknown else (drum.forecast is none and stop.liters == drum.size)
  if is_unknown { :up_to(stop.liters) } else { :about(stop.liters) }
}

const earlier_runs_shown = 100

export query earlier(user: User, db: State, before: Date) -> List<Totals> {
  access.runs_before(db, user, before, earlier_runs_shown)
    .map(((day, run)) => totals_of(db, user, day, run))
}

fn outcome_of(db: State, user: User, day: Date, drum_id: Str) -> Outcome {
  if access.pickup_on(db, user, drum_id, day)?.measure is some(:pickup(pumped, left)) {
    return :done(pumped, left)
  }

  if db.skips.get((day, drum_id)) is some(reason) { return :skipped(reason) }
  if access.drum(db, user, drum_id).drum.is_retired { :retired } else { :open }
}

fn totals_of(db: State, user: User, day: Date, run: Run) -> Totals {
  var totals = Totals {
    day,
    stops: run.stops.size,
    expected: rows.load_of(run.stops),
    pumped: access.pumped_on(db, user, day),
  }

  for stop in run.stops {
    match outcome_of(db, user, day, stop.drum_id) {
      :done(_, _) => totals.done += 1
      :open => totals.to_come += stop.liters
      :skipped(_) | :retired => {}
    }
  }

  totals
}

// A skipped drum goes back in the queue for the next list. The driver can still record its pickup.
export mutation skip(
  user: User,
  edit db: State,
  now: Now,
  day: Date,
  drum_id: Text,
  reason: Reason,
) {
  access.check_crew(user)
  if day != db.today(now) { fail calls.invalid("Only today's stops can be skipped.") }
  if not db.awaits_truck(drum_id, day) {
    fail calls.invalid("That stop isn't open. Someone may have just made it or skipped it.")
  }

  db.skips.put((day, drum_id), reason)
}
