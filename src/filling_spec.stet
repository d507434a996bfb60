// What an estimate has to be, as NOTES.md gives it. Only claims use this. It calls none of
// filling.stet's functions and has its own numbers, so a slip there can't change the rule too.
import time { Date }
import ./filling { Estimate, Forecast, Level, Pickup, Rate, Reading, Stretch }
import ./rows { DrumSize }

// `all` is the readings that count.
pub spec fn is_estimate(
  size: DrumSize,
  pickups: [Pickup],
  all: [Reading],
  today: Date,
  estimate: Estimate,
) -> Bool {
  latest = estimate.latest
    else return all.is_empty() and estimate.forecast is none and estimate.found_full_on is none
  is_latest(all, latest) and any first in all {
    any last in all {
      is_earliest(all, first)
        and is_latest_news(size, pickups, all, first, today, last)
        and is_rate_of(
          stretches(size, pickups, first, lowest(pickups, all, last), last),
          estimate.forecast?.rate,
        )
        and if estimate.forecast is some(known) { fills_from(size, last, today, known) }
        and if estimate.forecast is none and latest.liters >= size {
          is_first_found_full(size, all, last) and estimate.found_full_on == min(last.day, today)
        } else {
          estimate.found_full_on is none
        }
    }
  }
}

// ## Which readings count

// A level only counts if it's dated after every pickup.
pub spec fn readings(size: DrumSize, pickups: [Pickup], levels: [Level]) -> [Reading] {
  levels
      .filter(level => pickups.all(pickup => pickup.day < level.day))
      .map(level => Reading { day: level.day, liters: size * level.percent / 100 })
    + pickups.map(pickup => Reading { day: pickup.day, liters: pickup.left })
}

// Of one day's readings, the first in the list corrects the rest.
pub spec fn stands(all: [Reading], reading: Reading) -> Bool {
  all.first_where(it => it.day == reading.day) == reading
}

pub spec fn is_earliest(all: [Reading], reading: Reading) -> Bool {
  stands(all, reading) and every other in all { reading.day <= other.day }
}

pub spec fn is_latest(all: [Reading], reading: Reading) -> Bool {
  stands(all, reading) and every other in all { other.day <= reading.day }
}

pub spec fn is_full_since(size: DrumSize, all: [Reading], reading: Reading) -> Bool {
  stands(all, reading) and reading.liters >= size and every other in all {
    if stands(all, other) and other.day > reading.day { other.liters >= size }
  }
}

pub spec fn is_first_found_full(size: DrumSize, all: [Reading], reading: Reading) -> Bool {
  is_full_since(size, all, reading) and every other in all {
    if is_full_since(size, all, other) { reading.day <= other.day }
  }
}

pub spec fn is_last_with_room(size: DrumSize, all: [Reading], reading: Reading) -> Bool {
  stands(all, reading) and reading.liters < size and every other in all {
    if stands(all, other) and other.liters < size { other.day <= reading.day }
  }
}

// It's no later than `last`, and no pickup comes between them. So it may be what the latest left.
pub spec fn is_since_pickup(pickups: [Pickup], last: Reading, reading: Reading) -> Bool {
  reading.day <= last.day and every pickup in pickups { not (reading.day < pickup.day <= last.day) }
}

// Of the readings since the latest pickup, it has the least oil, and on a tie it's the latest.
pub spec fn is_lowest(pickups: [Pickup], all: [Reading], last: Reading, reading: Reading) -> Bool {
  stands(all, reading) and is_since_pickup(pickups, last, reading) and every other in all {
    if stands(all, other) and is_since_pickup(pickups, last, other) {
      reading.liters < other.liters or (reading.liters == other.liters and other.day <= reading.day)
    }
  }
}

pub spec fn lowest(pickups: [Pickup], all: [Reading], last: Reading) -> Reading {
  all.first_where(reading => is_lowest(pickups, all, last, reading)) else last
}

// Whether the readings from `first` to `last` have the drum full by that day.
pub spec fn foresees_full(
  size: DrumSize,
  pickups: [Pickup],
  first: Reading,
  low: Reading,
  last: Reading,
  day: Date,
) -> Bool {
  all = stretches(size, pickups, first, low, last)
  shows_rate(all)
    and days_counted(all) > 0
    and last.liters + oil_in(all) * max(0, time.days_between(last.day, day)) / days_counted(all)
      >= size
}

// The latest reading, leaving out those that found the drum full when it was already seen or
// estimated to be.
pub spec fn is_latest_news(
  size: DrumSize,
  pickups: [Pickup],
  all: [Reading],
  first: Reading,
  today: Date,
  reading: Reading,
) -> Bool {
  if reading.liters < size {
    is_last_with_room(size, all, reading) and every full in all {
      if is_first_found_full(size, all, full) {
        foresees_full(
          size,
          pickups,
          first,
          lowest(pickups, all, reading),
          reading,
          min(full.day, today),
        )
      }
    }
  } else {
    is_first_found_full(size, all, reading) and every before in all {
      if is_last_with_room(size, all, before) {
        not foresees_full(
          size,
          pickups,
          first,
          lowest(pickups, all, before),
          before,
          min(reading.day, today),
        )
      }
    }
  }
}

// ## What follows from them

// There's a stretch from each pickup to the next, and one from the `low` reading to the `last`,
// which is empty unless that's a level.
pub spec fn stretches(
  size: DrumSize,
  pickups: [Pickup],
  first: Reading,
  low: Reading,
  last: Reading,
) -> [Stretch] {
  ends = in_order(pickups, first, last)
  range_list(0, ends.size).map(i => up_to_pickup(size, start_of(first, ends, i), ends[i])) + [
    Stretch {
      gained: last.liters - low.liters,
      days: time.days_between(low.day, last.day),
      is_halved: false,
    },
  ]
}

pub spec fn in_order(pickups: [Pickup], first: Reading, last: Reading) -> [Pickup] {
  pickups.filter(it => first.day < it.day <= last.day).sorted()
}

pub spec fn start_of(first: Reading, ends: [Pickup], position: Int) -> Reading {
  previous = ends.get(position - 1) else return first
  Reading { day: previous.day, liters: previous.left }
}

pub spec fn up_to_pickup(size: DrumSize, start: Reading, end: Pickup) -> Stretch {
  Stretch {
    gained: end.pumped + end.left - start.liters,
    days: time.days_between(start.day, end.day),
    is_halved: end.pumped + end.left >= size,
  }
}

spec fn with_new_oil(all: [Stretch]) -> [Stretch] { all.filter(it => it.gained > 0) }

spec fn oil_in(all: [Stretch]) -> Int { with_new_oil(all).sum(it => it.gained) }

spec fn days_counted(all: [Stretch]) -> Int {
  with_new_oil(all).sum(it => if it.is_halved { (it.days + 1) / 2 } else { it.days })
}

pub spec fn shows_rate(all: [Stretch]) -> Bool { with_new_oil(all).sum(it => it.days) >= 3 }

// The rate is the oil in the stretches that show new oil, over their days. One whose pickup found
// the drum full counts for half its days, rounded up. There's a rate just when they last three days
// before any halving.
pub spec fn is_rate_of(all: [Stretch], rate: Rate?) -> Bool {
  if shows_rate(all) {
    rate is some(known) and known.liters == oil_in(all) and known.days == days_counted(all)
  } else {
    rate is none
  }
}

pub spec fn held_after(size: DrumSize, last: Reading, rate: Rate, days: Int) -> Int {
  min(size, last.liters + rate.liters * days / rate.days)
}

pub spec fn held_on(size: DrumSize, known: Forecast, day: Date) -> Int {
  held_after(size, known.start, known.rate, time.days_between(known.start.day, day))
}

// The drum fills at its rate from the `last` reading, and the day that's named is the first on
// which it's full. If the calendar ends sooner, its last day is named.
pub spec fn fills_from(size: DrumSize, last: Reading, today: Date, known: Forecast) -> Bool {
  days_since = max(0, time.days_between(last.day, today))
  full_after = days_since + time.days_between(today, known.full_on)
  known.today == held_after(size, last, known.rate, days_since)
    and known.start == Reading { day: min(last.day, today), liters: last.liters }
    and full_after >= 0
    and (held_after(size, last, known.rate, full_after) == size
      or known.full_on.plus_days(1) is none)
    and (full_after == 0 or held_after(size, last, known.rate, full_after - 1) < size)
}

pub spec fn agrees_with_day_named(size: DrumSize, known: Forecast, today: Date) -> Bool {
  agrees_on(size, known, today, known.today)
}

// Whether that level, for today or a later day, fits with the day that's named.
pub spec fn agrees_on(size: DrumSize, known: Forecast, day: Date, liters: Int) -> Bool {
  if day.plus_days(1) is none { return true }  // The calendar ends with the year 9999.
  (liters == size) == (time.days_between(day, known.full_on) <= 0)
}

// The day that a drum's place in the queue goes by, whether or not it's known.
pub spec fn day_full(estimate: Estimate) -> Date? {
  if estimate.forecast is some(known) { known.full_on } else { estimate.found_full_on }
}

pub spec fn is_no_less_urgent(before: Estimate, after: Estimate) -> Bool {
  day = day_full(before) else return true
  day_full(after) is some(new_day) and new_day <= day
}
