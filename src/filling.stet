// Learns how fast a drum fills from its history, and works out what it holds and when it'll be
// full. Nothing here reads the store or the clock.
import time { Date }
import ./filling_spec {
  agrees_with_day_named, fills_from, is_earliest, is_estimate, is_latest, stands, is_full_since,
  is_latest_news, is_no_less_urgent, is_rate_of, is_since_pickup,
}
import ./rows { DrumSize, Liters, Percent }

part filling_rules
part filling_lemmas

// Over a shorter time, one emptied fryer would look like a flood.
const least_days = 3

const end_of_calendar = Date { year: 9999, month: 12, day: 31 }

pub data Pickup { day: Date, pumped: Liters, left: Liters = 0 }

Pickup is Ordered

pub data Level { day: Date, percent: Percent }

// What a drum held at the end of a day, according to a pickup or a level.
pub data Reading { day: Date, liters: Liters }

// This is negative if oil went missing. A pickup can find what it pumps and what it leaves.
pub type Gain = Int where -5_000 <= it <= 10_000

// The time from one pickup to the next, or from the lowest reading since then up to a level.
pub data Stretch { gained: Gain, days: Int, is_halved: Bool }

// The drum gained `liters` over `days`. Keeping the fraction saves rounding twice.
pub data Rate { liters: Int, days: u32 } where liters >= 1 and days >= 1

// The drum fills at `rate` from `start`, which is never dated after today.
pub data Forecast { rate: Rate, start: Reading, today: Liters, full_on: Date }

// What the drum will hold on a later day, if nobody empties it.
pub fn Forecast.liters_on(self, size: DrumSize, day: Date) -> Liters {
  require @start.day <= day
  claim result == filling_spec.held_on(size, self, day)

  liters_after(size, @start.liters, @rate, time.days_between(@start.day, day))
}

// A drum with no `forecast` is unknown. If such a drum was last seen full, `found_full_on` is the
// day that it was first found so since it last had room.
pub data Estimate { latest: Reading?, forecast: Forecast?, found_full_on: Date? = none }

// The lists may be in any order, but of two levels for one day, the first one counts.
pub fn estimate(size: DrumSize, pickups: [Pickup], levels: [Level], today: Date) -> Estimate {
  claim if result.forecast is some(known) { known.today <= size }
  claim if pickups.size + levels.size < 2 { result.forecast is none }

  // The rate is learned from the stretches up to the latest reading, and the drum fills on from
  // there.
  claim is_estimate(size, pickups, filling_spec.readings(size, pickups, levels), today, result)

  claim if result.forecast is some(known) {
    known.start.day <= today and fills_from(size, known.start, today, known)
  }

  // Oil that was seen in the drum is still there, up to the drum's size.
  claim if result.forecast is some(known) {
    result.latest is some(seen) and known.today >= min(size, seen.liters)
  }

  // The levels agree with the day that's named, so a full drum never seems to have days to spare.
  claim if result.forecast is some(known) { agrees_with_day_named(size, known, today) }

  estimate_from(size, pickups, readings_of(size, pickups, after_pickups(levels, pickups)), today)
}

fn after_pickups(levels: [Level], pickups: [Pickup]) -> List<Level> {
  levels.filter(level => pickups.all(pickup => pickup.day < level.day))
}

fn readings_of(size: DrumSize, pickups: [Pickup], levels: [Level]) -> List<Reading> {
  levels.map(level => Reading { day: level.day, liters: size * level.percent / 100 })
    + pickups.map(pickup => Reading { day: pickup.day, liters: pickup.left })
}

fn estimate_from(size: DrumSize, pickups: [Pickup], readings: [Reading], today: Date) -> Estimate {
  claim is_estimate(size, pickups, readings, today, result)
  claim if result.forecast is some(known) {
    result.latest is some(seen)
      and min(size, seen.liters) <= known.today <= size
      and agrees_with_day_named(size, known, today)
  }

  claim if result.forecast is not none {
    any early in readings {
      any late in readings { late.day.day_number() - early.day.day_number() >= least_days }
    }
  }

  latest = readings.max_by(reading => reading.day)
    else return Estimate { latest: none, forecast: none }
  first = readings.min_by(reading => reading.day) else latest
  last = if latest.liters >= size {
    news_of_full_drum(size, pickups, readings, first, today)
  } else {
    latest
  }

  // These are the three readings that `is_estimate` asks for.
  prove is_latest(readings, latest)
    and is_earliest(readings, first)
    and is_latest_news(size, pickups, readings, first, today, last)

  rate = rate_between(size, first, lowest(pickups, readings, last), last, pickups) else {
    found_full_on: Date? = if last.liters >= size { min(last.day, today) } else { none }
    return Estimate { latest, forecast: none, found_full_on }
  }

  Estimate { latest, forecast: forecast_from(size, last, rate, today) }
}

// A full drum can't rise, so finding it full only shows that it had filled by then. That's no news
// if the readings before had already said so, and it mustn't make the drum look slower or less
// overdue. Nor must saying "still full".
fn news_of_full_drum(
  size: DrumSize,
  pickups: [Pickup],
  readings: [Reading],
  first: Reading,
  today: Date,
) -> Reading {
  proved require is_earliest(readings, first)
  proved require any latest in readings { is_latest(readings, latest) and latest.liters >= size }
  claim readings.has(result) and is_latest_news(size, pickups, readings, first, today, result)
  claim if result.liters < size {
    rate_between(size, first, lowest(pickups, readings, result), result, pickups) is some(rate)
      and forecast_from(size, result, rate, today).today == size
  }

  full = first_found_full(size, readings) else panic("the latest reading is full")
  with_room = last_with_room(size, readings) else return full
  low = lowest(pickups, readings, with_room)
  rate = rate_between(size, first, low, with_room, pickups) else return full
  days_to_spare = max(0, time.days_between(with_room.day, min(full.day, today)))
  proof is_full_from_the_day_named(size, with_room.liters, rate, days_to_spare)
  if days_to_fill(size, with_room.liters, rate) <= days_to_spare { with_room } else { full }
}

fn uncorrected(readings: [Reading]) -> List<Reading> {
  claim every reading in readings { stands(readings, reading) == result.has(reading) }

  readings.filter(reading => readings.first_where(it => it.day == reading.day) == reading)
}

fn last_with_room(size: DrumSize, readings: [Reading]) -> Reading? {
  claim if result is some(found) {
    readings.has(found) and filling_spec.is_last_with_room(size, readings, found)
  } else {
    every reading in readings { not stands(readings, reading) or reading.liters >= size }
  }

  uncorrected(readings).filter(reading => reading.liters < size).max_by(reading => reading.day)
}

fn first_found_full(size: DrumSize, readings: [Reading]) -> Reading? {
  claim if result is some(found) {
    readings.has(found) and filling_spec.is_first_found_full(size, readings, found)
  } else {
    every reading in readings { not is_full_since(size, readings, reading) }
  }

  with_room = last_with_room(size, readings)
  uncorrected(readings)
    .filter(reading => reading.liters >= size and (with_room?.day else reading.day) <= reading.day)
    .min_by(reading => reading.day)
}

// The stretch that ends in `last` starts here. Oil may have been stolen before then, so that time
// says nothing about the kitchen.
fn lowest(pickups: [Pickup], readings: [Reading], last: Reading) -> Reading {
  proved require stands(readings, last)
  claim readings.has(result) and filling_spec.is_lowest(pickups, readings, last, result)
  claim result == filling_spec.lowest(pickups, readings, last)

  uncorrected(readings)
      .filter(
        it => it.day <= last.day and not pickups.any(pickup => it.day < pickup.day <= last.day)
      )
      .min_by(it => (it.liters, -it.day.day_number()))
    else panic("`last` is among them")
}

fn rate_between(
  size: DrumSize,
  first: Reading,
  low: Reading,
  last: Reading,
  pickups: [Pickup],
) -> Rate? {
  proved require first.day <= low.day and is_since_pickup(pickups, last, low)
  claim is_rate_of(filling_spec.stretches(size, pickups, first, low, last), result)
  claim if result is not none { time.days_between(first.day, last.day) >= least_days }

  rate_of(stretches_between(size, first, low, last, pickups))
}

// A stretch that shows no new oil says nothing about the kitchen, since its oil may have been
// stolen. Returns none if too few days are left.
fn rate_of(stretches: [Stretch]) -> Rate? {
  proved require every stretch in stretches { stretch.days >= 0 }
  proved require stretches.sum(stretch => stretch.days) < 4_000_000  // The calendar has fewer days.
  claim is_rate_of(stretches, result)
  claim if result is not none { stretches.sum(stretch => stretch.days) >= least_days }
  claim never panics

  gains = stretches.filter(stretch => stretch.gained > 0)
  proof gains_add_up(stretches)
  prove every stretch in gains { stretch.days >= 0 and days_filling(stretch) >= 0 }
  prove gains.sum(stretch => stretch.days) < 4_000_000
  if gains.sum(stretch => stretch.days) < least_days { return none }
  Rate { liters: gains.sum(stretch => stretch.gained), days: u32(gains.sum(days_filling)) }
}

// Nobody knows when a drum that was found full had filled, so we take it to be halfway.
fn days_filling(stretch: Stretch) -> Int {
  if stretch.is_halved { stretch.days.ceil_div(2) } else { stretch.days }
}

// The final one is empty if `last` is a pickup's reading.
fn stretches_between(
  size: DrumSize,
  first: Reading,
  low: Reading,
  last: Reading,
  pickups: [Pickup],
) -> List<Stretch> {
  proved require first.day <= low.day and is_since_pickup(pickups, last, low)
  claim result == filling_spec.stretches(size, pickups, first, low, last)

  // No day counts twice, and none between the latest pickup and `low` counts at all.
  spec in_order = filling_spec.in_order(pickups, first, last)
  spec pickups_end = filling_spec.start_of(first, in_order, in_order.size).day
  claim pickups_end <= low.day
  claim result.sum(stretch => stretch.days)
    == time.days_between(first.day, pickups_end) + time.days_between(low.day, last.day)
  claim every stretch in result { stretch.days >= 0 }
  claim never panics

  ends = pickups.filter(it => first.day < it.day <= last.day).sorted()
  var stretches = List<Stretch>(), start = first
  for done, pickup in ends {
    invariant start == filling_spec.start_of(first, ends, done) and stretches.size == done
    invariant every i in 0..done {
      stretches[i]
        == filling_spec.up_to_pickup(size, filling_spec.start_of(first, ends, i), ends[i])
    }

    invariant every stretch in stretches { stretch.days >= 0 }
    invariant stretches.sum(stretch => stretch.days) == time.days_between(first.day, start.day)

    found = Int(pickup.pumped) + pickup.left
    stretches.push(Stretch(start, pickup.day, found, is_halved: found >= size))
    start = Reading { day: pickup.day, liters: pickup.left }
  }

  stretches.push(Stretch(low, last.day, last.liters))
  stretches
}

fn Stretch.new(start: Reading, end: Date, found: Int, is_halved: Bool = false) -> Stretch {
  Stretch { gained: found - start.liters, days: time.days_between(start.day, end), is_halved }
}

fn forecast_from(size: DrumSize, last: Reading, rate: Rate, today: Date) -> Forecast {
  claim min(size, last.liters) <= result.today <= size
  claim agrees_with_day_named(size, result, today)
  claim result.rate == rate and fills_from(size, last, today, result)

  // A reading can be dated ahead, as earlier releases let a change of time zone leave it. It has
  // already been taken, so it counts as today's.
  read_on = min(last.day, today)
  days_since = time.days_between(read_on, today)
  proof is_full_from_the_day_named(size, last.liters, rate, days_since)
  Forecast {
    rate,
    start: Reading { day: read_on, liters: last.liters },
    today: liters_after(size, last.liters, rate, days_since),
    full_on: read_on.plus_days(days_to_fill(size, last.liters, rate)) else end_of_calendar,
  }
}

fn liters_after(size: DrumSize, start: Liters, rate: Rate, days: Size) -> Liters {
  Int(min(i128(size), i128(start) + i128(rate.liters) * days / rate.days))
}

fn days_to_fill(size: DrumSize, start: Liters, rate: Rate) -> Int {
  if start >= size { return 0 }
  ((size - start) * rate.days).ceil_div(rate.liters)
}
