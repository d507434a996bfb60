// What each drum is thought to hold today, and how urgent that makes it.
import time { Date }
import server/backend { Now, User }
import server/private_rows
import ./access { PlacedDrum }
import ./calendar { Schedule }
import ./filling { Forecast, Level, Pickup, Reading }
import ./filling_spec
import ./rows { Drum, DrumSize, Label, Liters }
import ./state { State }

// A kitchen's trade changes, so only this much of a drum's history is learned from.
const recent_pickups = 5
const recent_levels = 30

// An unknown drum that has gone this long without a reading could hold anything.
const days_until_stale = 14

// Two kinds of unknown drum are at risk. One that's `reported_high` was at least three quarters
// full at its latest reading, and one that `needs_reading` has no recent one.
pub type Urgency = full | at_risk | reported_high | needs_reading | filling | unknown | retired

// A drum with no `forecast` is unknown, and has a `found_full_on` if it was last seen full. A known
// one is expected to hold `on_list_day` when the next list is driven.
pub data Status {
  key id: Text,
  restaurant_id: Text,
  restaurant: Text,
  label: Label,
  size: DrumSize,
  counts_from: Date? = none,
  latest: Reading?,
  forecast: Forecast?,
  on_list_day: Liters? = none,
  found_full_on: Date? = none,
  urgency: Urgency,
  as_of: Date,
  schedule: Schedule,
  truck_due: Date? = none,
}

pub fn Status.new(db: State, user: User, placed: PlacedDrum, today: Date) -> Status {
  claim result.id == placed.id and result.restaurant_id == placed.restaurant_id
  claim if access.is_saved(db, placed) { result.is_true_of(db, today) }

  Drum { label, size, is_retired, counts_from, .. } = placed.drum
  pickups = latest_pickups(db, user, placed)
  levels = levels_since(db, user, placed, pickups.first()?.day, today)
  estimate = filling.estimate(size, pickups, levels, today)
  forecast: Forecast? = if is_retired { none } else { estimate.forecast }
  schedule = db.calendar.schedule(placed.restaurant.closed_on, today)
  if forecast is some(known) {
    proof filling.later_levels_agree(size, known, today, schedule.list_day)
  }

  status = Status {
    id: placed.id,
    restaurant_id: placed.restaurant_id,
    restaurant: placed.restaurant.name,
    label,
    size,
    counts_from,
    latest: estimate.latest,
    forecast,
    on_list_day: forecast.map(known => known.liters_on(size, schedule.list_day)),
    found_full_on: if is_retired { none } else { estimate.found_full_on },
    urgency: if is_retired {
      :retired
    } else {
      urgency_of(estimate, size, today, schedule, db.settings.warning_days)
    },
    as_of: today,
    schedule,
    truck_due: if is_retired {
      none
    } else {
      day_truck_is_due(db, placed.id, today, schedule.list_day)
    },
  }

  prove is_retired or status.is_marked_right(today, db.settings.warning_days)
  prove is_retired or (status.truck_due == today) == db.awaits_truck(placed.id, today)
  status
}

fn day_truck_is_due(db: State, drum_id: Str, today: Date, list_day: Date) -> Date? {
  if db.awaits_truck(drum_id, today) { return today }
  if db.awaits_truck(drum_id, list_day) { list_day } else { none }
}

// The newest comes first. One that left the drum full doesn't use up the limit, or a few visits by
// a truck with no room would push out all that's known about the drum.
fn latest_pickups(db: State, user: User, placed: PlacedDrum) -> List<Pickup> {
  var pickups = List<Pickup>(), left_full = 0
  while pickups.size < recent_pickups + left_full {
    pickup = access.latest_pickup(db, user, placed.id, before: pickups.last()?.day) else break
    if placed.drum.was_put_back_after(pickup.day) { break }
    if pickup.left >= placed.drum.size { left_full += 1 }
    pickups.push(pickup)
  }

  pickups
}

// One level a day, newest first, up to the limit. Reports that a drum is still full don't use that
// up, or they would push out the levels that show when it filled.
fn levels_since(
  db: State,
  user: User,
  placed: PlacedDrum,
  pickup_day: Date?,
  today: Date,
) -> List<Level> {
  var levels = List<Level>(), counted = 0, before: Date? = none
  while counted < recent_levels {
    level = access.latest_level(db, user, placed.id, before: before) else break
    if placed.drum.was_put_back_after(level.day) { break }
    if pickup_day is some(day) and level.day <= day { break }
    before = level.day
    if levels.is_empty() or level.day != today {
      is_still_full = level.percent == 100 and counted == 0
      if not is_still_full { counted += 1 }
      levels.push(level)
    } else {
      add_behind_levels_dated_ahead(edit levels, level)
    }
  }

  levels
}

// Only old data has levels after today's (see `filling.today_if_dated_ahead`). They stand in for
// today's, so a report of full today mustn't make the drum look slower. It would if today's level
// pushed an older one past the limit, so that doesn't count toward it. It also would if it
// corrected the lowest level, so today's is left out when a later one has room.
fn add_behind_levels_dated_ahead(edit ahead: List<Level>, todays: Level) {
  if ahead.all(level => level.percent == 100) { ahead.push(todays) }
}

fn urgency_of(
  estimate: filling.Estimate,
  size: DrumSize,
  today: Date,
  schedule: Schedule,
  warning_days: Int,
) -> Urgency {
  claim (result is :unknown | :reported_high | :needs_reading) == (estimate.forecast is none)

  forecast = estimate.forecast else {
    seen = estimate.latest else return :needs_reading
    if seen.liters >= size * 3 / 4 { return :reported_high }
    is_stale = time.days_between(seen.day, today) >= days_until_stale
    return if is_stale { :needs_reading } else { :unknown }
  }

  if forecast.full_on <= today { return :full }
  days_from_eve = time.days_between(schedule.list_day, forecast.full_on) + 1
  if days_from_eve - schedule.gap() <= warning_days { :at_risk } else { :filling }
}

// Every drum that the user may see, including the retired ones.
pub fn visible(db: State, user: User, today: Date) -> List<Status> {
  claim if succeeds { result.all_distinct(drum => drum.id) }
  claim if succeeds {
    every drum in result {
      drum.is_true_of(db, today) and access.may_see(db, user, drum.restaurant_id)
    }
  }

  claim if succeeds {
    every id: Text {
      if db.drums.row(id) is some(stored) and access.may_see_restaurant(db, user, stored.owner) {
        any drum in result { drum.id == id }
      }
    }
  }

  access.drums(db, user).map(placed => Status(db, user, placed, today))
}

export query all(user: User, db: State, now: Now) -> List<Status> {
  claim if succeeds {
    every drum in result {
      access.may_see_drum(db, user, drum.id) and drum.is_true_of(db, db.today(now))
    }
  }

  visible(db, user, db.today(now))
}

export query at_restaurant(user: User, db: State, now: Now, restaurant_id: Text) -> List<Status> {
  claim if succeeds {
    every drum in result {
      access.may_see_drum(db, user, drum.id) and drum.is_true_of(db, db.today(now))
    }
  }

  today = db.today(now)
  access.drums_at(db, user, restaurant_id).map(placed => Status(db, user, placed, today))
}

export query one(user: User, db: State, now: Now, id: Text) -> Status {
  claim if succeeds {
    result.id == id and access.may_see_drum(db, user, id) and result.is_true_of(db, db.today(now))
  }

  Status(db, user, access.drum(db, user, id), db.today(now))
}

// ## What a status has to say
// Only claims use these. They give the rules in terms of the estimate, and not of `urgency_of`.

pub spec fn Status.was_last_seen_full(self) -> Bool {
  @latest is some(seen) and seen.liters >= @size
}

// The day that it's full, less its gap, is within the days of warning, counted from the eve of the
// list's day. Or it's unknown, and was last seen three quarters full, or 14 days ago or more, or
// never.
pub spec fn Status.is_at_risk(self, today: Date, warning_days: Int) -> Bool {
  known = @forecast else return @was_last_seen_high() or not @was_seen_lately(today)
  eve = @schedule.list_day.day_number() - 1
  known.full_on.day_number() - @days_out_of_reach() <= eve + warning_days
}

// Its gap is all the days between the list's and the next call.
pub spec fn Status.days_out_of_reach(self) -> Int {
  @schedule.next_call.day_number() - (@schedule.list_day.day_number() + 1)
}

spec fn Status.was_last_seen_high(self) -> Bool {
  @latest is some(seen) and seen.liters >= @size * 75 / 100
}

spec fn Status.was_seen_lately(self, today: Date) -> Bool {
  @latest is some(seen) and time.days_between(seen.day, today) < 14
}

pub spec fn Status.is_marked_at_risk(self) -> Bool {
  @urgency is :full | :at_risk | :reported_high | :needs_reading
}

spec fn Status.is_marked_right(self, today: Date, warning_days: Int) -> Bool {
  @is_marked_at_risk() == @is_at_risk(today, warning_days)
    and (@urgency is :unknown | :reported_high | :needs_reading) == (@forecast is none)
    and (if @forecast is none { (@urgency is :reported_high) == @was_last_seen_high() })
    and (@on_list_day is none) == (@forecast is none)
    and (@found_full_on is not none) == (@forecast is none and @was_last_seen_full())
    and (if @found_full_on is some(day) { day <= today })
    and if @forecast is some(known) {
      (@urgency is :full) == (time.days_between(today, known.full_on) <= 0)
        and filling_spec.agrees_with_day_named(@size, known, today)
        and @latest is some(seen)
        and min(@size, seen.liters) <= known.today <= @size
        and @on_list_day is some(liters)
        and liters == filling_spec.held_on(@size, known, @schedule.list_day)
        and liters >= known.today
        and filling_spec.agrees_on(@size, known, @schedule.list_day, liters)
    }
}

// It describes a saved drum, and is marked by the saved calendar and days of warning.
pub spec fn Status.is_true_of(self, db: State, today: Date) -> Bool {
  stored = db.drums.row(@id) else return false
  drum = stored.read(private_rows.read_as(@restaurant_id)) else return false
  restaurant = db.restaurant_row(@restaurant_id) else return false
  stored.owner == @restaurant_id
    and drum.label == @label
    and drum.size == @size
    and drum.counts_from == @counts_from
    and drum.is_retired == (@urgency is :retired)
    and @as_of == today
    and db.calendar.is_schedule(restaurant.closed_on, today, @schedule)
    and if drum.is_retired {
      @forecast is none and @truck_due is none
    } else {
      @is_marked_right(today, db.settings.warning_days)
        and (@truck_due == today) == db.awaits_truck(@id, today)
    }
}
