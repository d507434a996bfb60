// The dispatcher's changes to the truck's calendar: the weekdays that it works, and its days off.
import calls { Edit }
import time { Date }
import server/backend { Now, Staff, User }
import ../share/weekdays { Weekday }
import ./access
import ./calendar { Calendar, WorkingDays }
import ./restaurants
import ./state { State }

const max_days_ahead = 365

pub data Week { working_days: List<Weekday> }

export query week(_: Staff, db: State) -> Week { Week { working_days: db.calendar.working_days } }

// Those that are still to come, soonest first.
export query days_off(_: Staff, db: State, now: Now) -> List<Date> {
  today = db.today(now)
  db.calendar.days_off.keys().filter(day => day > today).sorted()
}

export mutation set_week(staff: Staff, edit db: State, now: Now, change: Edit<Week>) -> Week {
  edited = change.over(Week { working_days: db.calendar.working_days })
  working_days = WorkingDays.of(weekdays.in_order(edited.working_days))
    else fail calls.invalid("Tick at least one weekday.")
  changed = Calendar { ..db.calendar, working_days }
  check_every_restaurant(db, User.of_staff(staff), changed)
  save(edit db, now, changed)
  prove every stored in db.restaurants.all().values() { state.has_weekday(db.calendar, stored) }
  Week { working_days }
}

fn check_every_restaurant(db: State, user: User, changed: Calendar) {
  claim if succeeds {
    every id: Text {
      if db.restaurants.row(id) is some(stored) { state.has_weekday(changed, stored) }
    }
  }

  for id in db.restaurants.all().keys() {
    restaurants.check_has_weekday(changed, access.restaurant(db, user, id))
  }
}

export mutation add_day_off(_: Staff, edit db: State, now: Now, day: Date) {
  if not (1 <= time.days_between(db.today(now), day) <= max_days_ahead) {
    fail calls.invalid("Choose a day from tomorrow to {max_days_ahead} days ahead.", field: "day")
  }

  var changed = db.calendar
  changed.days_off.add(day)
  save(edit db, now, changed)
}

export mutation remove_day_off(_: Staff, edit db: State, now: Now, day: Date) {
  if day <= db.today(now) {
    fail calls.invalid("That day has come, so it can't be changed.")
  }

  var changed = db.calendar
  changed.days_off.swap_remove(day)
  save(edit db, now, changed)
}

fn save(edit db: State, now: Moment, take changed: Calendar) {
  list_day = db.list_day(now)
  db.calendar = changed
  if db.runs.has(list_day) and db.list_day(now) != list_day {
    fail calls.invalid("That would move the day of the list that was sent. Take it back first.")
  }
}
