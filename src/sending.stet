// Sending the next list to the drivers, which saves it as that day's run.
import calls { Seen }
import time { Date }
import server/backend { Now, Staff }
import ./account
import ./plan
import ./rows { Run, Stop }
import ./state { State }

// Each drum's id and liters, in order. This is all that a dispatcher agrees to by sending a list.
pub data Manifest { day: Date, stops: List<(Text, Int)> }

pub data Sent { manifest: Manifest, sender: Text }

// Returns none if the next list hasn't been sent.
export query sent(_: Staff, db: State, now: Now) -> Sent? {
  day = db.list_day(now)
  run = try db.runs.get(day)
  Sent { manifest: manifest_of(day, run.stops), sender: account.name_of(db, run.sender_id) }
}

fn manifest_of(day: Date, stops: [Stop]) -> Manifest {
  Manifest { day, stops: stops.map(stop => (stop.drum_id, Int(stop.liters))) }
}

// This replaces any list that was sent earlier. `seen` is only compared, and never saved.
export mutation send(staff: Staff, edit db: State, now: Now, seen: Seen<Manifest>) {
  // The drivers get just what the dispatcher saw, with no drum twice.
  claim if succeeds {
    db.runs.row(seen.value.day) is some(run)
      and run.stops.map(stop => (stop.drum_id, Int(stop.liters))) == seen.value.stops
      and run.stops.all_distinct(stop => stop.drum_id)
  }

  day = seen.value.day
  plan.check_is_list_day(db, now, day)
  stops = plan.tomorrow(staff, db, now).proposal.stops.map(line => Stop {
    drum_id: line.drum.id,
    liters: line.liters,
    is_unknown: line.drum.forecast is none,
  })

  seen.check_unchanged(
    manifest_of(day, stops),
    message: "The list has just changed. Look it over, and send it again.",
  )
  if stops.is_empty() { fail calls.invalid("There's no drum on the list.") }
  db.runs.put(day, Run { stops, truck_size: db.settings.truck_size, sender_id: staff.id })
}

export mutation take_back(staff: Staff, edit db: State, now: Now, seen: Seen<Sent>) {
  day = seen.value.manifest.day
  plan.check_is_list_day(db, now, day)
  seen.check_unchanged(sent(staff, db, now) else return)
  db.runs.remove(day)
}
