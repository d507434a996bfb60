// A drum's history: the pickups that drivers record, and the levels that people report.
import calls
import time { Date }
import server/backend { Tx, User }
import server/private_rows { Private }
import ./access { PlacedDrum }
import ./account
import ./roles { Role }
import ./rows { Entry, Liters, Measure, Percent }
import ./state { State }

// An older date is far more likely to be a slip in the year than a late entry.
const max_age_days = 180

// Why an entry doesn't count. Only a level can be overtaken by a pickup.
pub type Outdated = before_break | overtaken

pub data Listed {
  key id: Text,
  day: Date,
  measure: Measure,
  author: Text,
  struck_by: Text?,
  outdated: Outdated?,
  may_strike: Bool,
}

// The newest comes first.
export query history(user: User, db: State, drum_id: Text) -> List<Listed> {
  claim if succeeds { access.may_see_drum(db, user, drum_id) }

  placed = access.drum(db, user, drum_id)
  access.entries(db, user, drum_id).map((id, entry) => Listed {
    id,
    day: entry.day,
    measure: entry.measure,
    author: account.name_of(db, entry.author_id),
    struck_by: entry.struck_by.map(striker => account.name_of(db, striker)),
    outdated: why_outdated(db, placed, entry.day, entry.measure),
    may_strike: entry.struck_by is none and access.may_strike(user, entry),
  })
}

fn why_outdated(db: State, placed: PlacedDrum, day: Date, measure: Measure) -> Outdated? {
  if placed.drum.was_put_back_after(day) { return :before_break }
  if measure is :level(_) and db.has_pickup_since(placed.id, day) { :overtaken } else { none }
}

export mutation record_pickup(
  user: User,
  edit db: State,
  edit tx: Tx,
  drum_id: Text,
  day: Date,
  pumped: Liters,
  left: Liters,
) {
  access.check_crew(user)
  placed = access.drum(db, user, drum_id)
  if pumped + left > placed.drum.size {
    fail calls.invalid("This drum only holds {placed.drum.size} L.", field: "pumped")
  }

  if access.pickup_on(db, user, drum_id, day) is some(earlier) {
    author = account.name_of(db, earlier.author_id)
    fail calls.invalid(
      "{author} has already recorded this drum's pickup for that day. To correct it, strike it out of the drum's history first."
    )
  }

  add(edit db, edit tx, placed, day, :pickup(pumped, left))
}

// Returns false if the level is already outdated, and so is only kept for the record.
export mutation report_level(
  user: User,
  edit db: State,
  edit tx: Tx,
  drum_id: Text,
  day: Date,
  percent: Percent,
) -> Bool {
  placed = access.drum(db, user, drum_id)
  access.check_may_report(db, user, placed.id, db.today(tx.now))
  add(edit db, edit tx, placed, day, :level(percent))
  why_outdated(db, placed, day, :level(percent)) is none
}

pub fn add(edit db: State, edit tx: Tx, placed: PlacedDrum, day: Date, measure: Measure) {
  // The store's rules on new entries are proved from these claims.
  spec is_own_level =
    measure is :level(_) and (old db).managers.has(((old tx).user_id, placed.restaurant_id))
  claim if succeeds
      and access.is_saved(db, placed)
      and (is_own_level or tx.role >= Role.driver.rank()) {
    every id: Text {
      if (old db.entries).row(id) is none and db.entries.row(id) is some(stored) {
        state.is_genuine(db, tx, db.today(tx.now), stored)
      }
    }
  }

  // Only this drum gets an entry, and its author's count of reports for it rises by one at most.
  claim if succeeds {
    every id: Text {
      if (old db.entries).row(id) is none and db.entries.row(id) is some(stored) {
        stored.read(private_rows.read_as(stored.owner))?.drum_id == placed.id
      }
    }
  }

  claim if succeeds {
    db.reports_entered(tx.user_id, placed.id, db.today(tx.now))
      <= (old db).reports_entered(tx.user_id, placed.id, db.today(tx.now)) + 1
  }

  if placed.drum.is_retired { fail calls.invalid("This drum has been retired.") }
  today = db.today(tx.now)
  if day > today {
    fail calls.invalid("That day hasn't come yet.", field: "day")
  }

  if time.days_between(day, today) > max_age_days {
    fail calls.invalid("That's more than {max_age_days} days ago.", field: "day")
  }

  entry = Entry { drum_id: placed.id, day, measure, author_id: tx.user_id, entered_on: today }
  db.entries.insert(tx.new_id(), Private(placed.restaurant_id, entry))
}

export mutation strike(user: User, edit db: State, edit tx: Tx, id: Text) {
  entry = access.entry_to_strike(db, user, id)
  if entry.struck_by is not none { return }
  _ = db.entries.update(id, stored => {
    stored = Private(stored.owner, Entry { ..entry, struck_by: tx.user_id })
  })
}
