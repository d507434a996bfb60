// The collector's settings: the truck, when a drum is worth a stop, and the time zone.
import calls { Edit }
import time { Date }
import tzdata
import server/backend { Now, Staff, Tx, User }
import ./rows { Percent, Settings, TruckSize, WarningDays }
import ./state { State }

pub data Details {
  truck_size: TruckSize,
  warning_days: WarningDays,
  least_percent: Percent,
  zone: Text,
}

fn Details.new(saved: Settings) -> Details {
  Settings { truck_size, warning_days, least_percent, zone } = saved
  Details { truck_size, warning_days, least_percent, zone }
}

// Everyone goes by the collector's date, whatever their own device says.
export query today(_: User, db: State, now: Now) -> Date { db.today(now) }

export query settings(_: Staff, db: State) -> Details { Details(db.settings) }

export query zones(_: Staff, _db: State) -> List<Text> { tzdata.names() }

export mutation update(_: Staff, edit db: State, edit tx: Tx, change: Edit<Details>) -> Details {
  edited = change.over(Details(db.settings))
  Details { truck_size, warning_days, least_percent, zone } = edited
  if tzdata.load(zone) is none { fail calls.invalid("Choose a time zone from the list.") }

  old_today = db.today(tx.now)
  db.settings = Settings { truck_size, warning_days, least_percent, zone }
  check_change_of_day(db, old_today, db.today(tx.now))
  if not db.next_run_fits(tx.now) {
    fail calls.invalid("The list that was sent wouldn't fit. Take it back first.")
  }

  // Today's run keeps the truck that it set out with.
  _ = db.runs.update(db.list_day(tx.now), run => { run.truck_size = truck_size })
  edited
}

// A new time zone can make it another day at once.
fn check_change_of_day(db: State, old_today: Date, today: Date) {
  if today == old_today { return }
  if db.has_run_between(today, old_today) {
    fail calls.invalid(
      "It's an earlier day in that time zone, so a run that has begun would be reopened."
    )
  }

  if today < old_today and db.last_entry_after(today) is some(day) {
    date = "{time.month_names[day.month - 1]} {day.day}"
    fail calls.invalid(
      "It's an earlier day in that time zone, so a level or pickup dated {date} would overrule newer ones. You can change the zone once that date has come there."
    )
  }

  if db.runs.has(db.calendar.list_day(old_today)) {
    fail calls.invalid(
      "It's another day in that time zone, and the next list has been sent. Take it back first."
    )
  }
}
