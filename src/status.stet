// What each drum is thought to hold today, and how urgent that makes it.
import time { Date }
import server/backend { Now, User }
import ./access { PlacedDrum }
import ./filling { Forecast, Reading }
import ./rows { Drum, DrumSize, Label }
import ./state { State, day_after }

// A kitchen's trade changes, so only this much of a drum's history is learned from.
const recent_pickups = 5
const recent_levels = 30

// `reported_high` is an unknown drum that was at least three quarters full at its latest reading.
pub type Urgency = full | at_risk | reported_high | filling | unknown | retired

// A drum with no `forecast` is unknown.
pub data Status {
  key id: Text,
  restaurant_id: Text,
  restaurant: Text,
  label: Label,
  size: DrumSize,
  latest: Reading?,
  forecast: Forecast?,
  urgency: Urgency,
  as_of: Date,
  truck_due: Date? = none,
}

pub fn Status.new(db: State, user: User, placed: PlacedDrum, today: Date) -> Status {
  Drum { label, size, is_retired } = placed.drum
  pickups = access.latest_pickups(db, user, placed.id, recent_pickups)
  levels = access.latest_levels(db, user, placed.id, recent_levels)
  estimate = filling.estimate(size, pickups, levels, today)
  Status {
    id: placed.id,
    restaurant_id: placed.restaurant_id,
    restaurant: placed.restaurant.name,
    label,
    size,
    latest: estimate.latest,
    forecast: if is_retired { none } else { estimate.forecast },
    urgency: if is_retired {
      :retired
    } else {
      urgency_of(estimate, size, today, db.settings.warning_days)
    },
    as_of: today,
    truck_due: [today, day_after(today)].first_where(
      day => not is_retired and db.awaits_truck(placed.id, day)
    ),
  }
}

fn urgency_of(
  estimate: filling.Estimate,
  size: DrumSize,
  today: Date,
  warning_days: Int,
) -> Urgency {
  claim (result is :unknown | :reported_high) == (estimate.forecast is none)

  forecast = estimate.forecast else {
    is_high = estimate.latest is some(reading) and reading.liters >= size * 3 / 4
    return if is_high { :reported_high } else { :unknown }
  }

  days_left = time.days_between(today, forecast.full_on)
  if days_left <= 0 { :full } else if days_left <= warning_days { :at_risk } else { :filling }
}

// Every drum that the user may see, including the retired ones.
pub fn visible(db: State, user: User, today: Date) -> List<Status> {
  access.drums(db, user).map(placed => Status(db, user, placed, today))
}

export query all(user: User, db: State, now: Now) -> List<Status> {
  visible(db, user, db.today(now))
}

export query at_restaurant(user: User, db: State, now: Now, restaurant_id: Text) -> List<Status> {
  today = db.today(now)
  access.drums_at(db, user, restaurant_id).map(placed => Status(db, user, placed, today))
}

export query one(user: User, db: State, now: Now, id: Text) -> Status {
  Status(db, user, access.drum(db, user, id), db.today(now))
}
