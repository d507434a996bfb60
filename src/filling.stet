// Learns how fast a drum fills from its history, and works out what it holds and when it'll be
// full. Nothing here reads the store or the clock.
import time { Date }
import ./filling_spec {
  agrees_with_day_named, fills_from, is_earliest, is_estimate, is_latest, stands, is_full_since,
  is_latest_news, is_rate_of,
}
import ./rows { DrumSize, Liters, Percent }

// Over a shorter time, one emptied fryer would look like a flood.
const least_days = 3

const end_of_calendar = Date { year: 9999, month: 12, day: 31 }

pub data Pickup { day: Date, pumped: Liters, left: Liters = 0 }
pub data Level { day: Date, percent: Percent }

// What a drum held at the end of a day, according to a pickup or a level.
pub data Reading { day: Date, liters: Liters }

// The time from one pickup to the next, or up to a level. `gained` is negative if oil went missing.
pub data Stretch { gained: Int, days: Int, is_halved: Bool }

// The drum gained `liters` over `days`. Keeping the fraction saves rounding twice.
pub data Rate { liters: Size, days: u32 } where liters >= 1 and days >= 1

pub data Forecast { rate: Rate, today: Liters, tomorrow: Liters, full_on: Date }

// A drum with no `forecast` is unknown. If such a drum was last seen full, `found_full_on` is the
// day that it was first found so since it last had room.
pub data Estimate { latest: Reading?, forecast: Forecast?, found_full_on: Date? = none }

// The lists may be in any order, but of two levels for one day, the first one counts.
pub fn estimate(size: DrumSize, pickups: [Pickup], levels: [Level], today: Date) -> Estimate {
  claim if result.forecast is some(known) { known.today <= known.tomorrow <= size }
  claim if pickups.size + levels.size < 2 { result.forecast is none }

  // The rate is learned from the earliest reading to the latest, and the drum fills on from there.
  claim is_estimate(size, pickups, filling_spec.readings(size, pickups, levels), today, result)

  // Oil that was seen in the drum is still there, up to the drum's size.
  claim if result.forecast is some(known) {
    result.latest is some(seen) and known.today >= min(size, seen.liters)
  }

  // The levels agree with the day that's named, so a full drum never seems to have days to spare.
  claim if result.forecast is some(known) { agrees_with_day_named(size, known, today) }

  estimate_from(size, pickups, readings_of(size, pickups, after_pickups(levels, pickups)), today)
}

fn after_pickups(levels: [Level], pickups: [Pickup]) -> List<Level> {
  levels.filter(level => pickups.all(pickup => pickup.day < level.day))
}

fn readings_of(size: DrumSize, pickups: [Pickup], levels: [Level]) -> List<Reading> {
  levels.map(level => Reading { day: level.day, liters: size * level.percent / 100 })
    + pickups.map(pickup => Reading { day: pickup.day, liters: pickup.left })
}

fn estimate_from(size: DrumSize, pickups: [Pickup], readings: [Reading], today: Date) -> Estimate {
  claim is_estimate(size, pickups, readings, today, result)
  claim if result.forecast is some(known) {
    result.latest is some(seen)
      and min(size, seen.liters) <= known.today <= known.tomorrow <= size
      and agrees_with_day_named(size, known, today)
  }

  claim if result.forecast is not none {
    any early in readings {
      any late in readings { late.day.day_number() - early.day.day_number() >= least_days }
    }
  }

  latest = readings.max_by(reading => reading.day)
    else return Estimate { latest: none, forecast: none }
  first = readings.min_by(reading => reading.day) else latest
  last = if latest.liters >= size {
    news_of_full_drum(size, pickups, readings, first, today)
  } else {
    latest
  }

  // These are the three readings that `is_estimate` asks for.
  prove is_latest(readings, latest)
    and is_earliest(readings, first)
    and is_latest_news(size, pickups, readings, first, today, last)

  rate = rate_between(size, first, last, pickups) else {
    found_full_on: Date? = if last.liters >= size { min(last.day, today) } else { none }
    return Estimate { latest, forecast: none, found_full_on }
  }

  Estimate { latest, forecast: forecast_from(size, last, rate, today) }
}

// A full drum can't rise, so finding it full only shows that it had filled by then. That's no news
// if the readings before had already said so, and it mustn't make the drum look slower or less
// overdue. Nor must saying "still full".
fn news_of_full_drum(
  size: DrumSize,
  pickups: [Pickup],
  readings: [Reading],
  first: Reading,
  today: Date,
) -> Reading {
  proved require any latest in readings { is_latest(readings, latest) and latest.liters >= size }
  claim readings.has(result) and is_latest_news(size, pickups, readings, first, today, result)
  claim if result.liters < size {
    rate_between(size, first, result, pickups) is some(rate)
      and forecast_from(size, result, rate, today).today == size
  }

  full = first_found_full(size, readings) else panic("the latest reading is full")
  with_room = last_with_room(size, readings) else return full
  rate = rate_between(size, first, with_room, pickups) else return full
  days_to_spare = max(0, time.days_between(with_room.day, min(full.day, today)))
  proof is_full_from_the_day_named(size, with_room.liters, rate, days_to_spare)
  if days_to_fill(size, with_room.liters, rate) <= days_to_spare { with_room } else { full }
}

fn uncorrected(readings: [Reading]) -> List<Reading> {
  claim every reading in readings { stands(readings, reading) == result.has(reading) }

  readings.filter(reading => readings.first_where(it => it.day == reading.day) == reading)
}

fn last_with_room(size: DrumSize, readings: [Reading]) -> Reading? {
  claim if result is some(found) {
    readings.has(found) and filling_spec.is_last_with_room(size, readings, found)
  } else {
    every reading in readings { not stands(readings, reading) or reading.liters >= size }
  }

  uncorrected(readings).filter(reading => reading.liters < size).max_by(reading => reading.day)
}

fn first_found_full(size: DrumSize, readings: [Reading]) -> Reading? {
  claim if result is some(found) {
    readings.has(found) and filling_spec.is_first_found_full(size, readings, found)
  } else {
    every reading in readings { not is_full_since(size, readings, reading) }
  }

  with_room = last_with_room(size, readings)
  uncorrected(readings)
    .filter(reading => reading.liters >= size and (with_room?.day else reading.day) <= reading.day)
    .min_by(reading => reading.day)
}

// A stretch that shows no new oil says nothing about the kitchen, since its oil may have been
// stolen. Returns none if too few days are left.
fn rate_between(size: DrumSize, first: Reading, last: Reading, pickups: [Pickup]) -> Rate? {
  claim is_rate_of(filling_spec.stretches(size, pickups, first, last), result)

  gains = stretches_between(size, first, last, pickups).filter(stretch => stretch.gained > 0)
  if gains.sum(stretch => stretch.days) < least_days { return none }
  Rate { liters: gains.sum(stretch => stretch.gained), days: u32(gains.sum(days_filling)) }
}

// Nobody knows when a drum that was found full had filled, so we take it to be halfway.
fn days_filling(stretch: Stretch) -> Int {
  if stretch.is_halved { stretch.days.ceil_div(2) } else { stretch.days }
}

// The final one is empty if `last` is a pickup's reading.
fn stretches_between(
  size: DrumSize,
  first: Reading,
  last: Reading,
  pickups: [Pickup],
) -> List<Stretch> {
  claim result == filling_spec.stretches(size, pickups, first, last)

  var stretches = List<Stretch>(), start = first
  for pickup in pickups.filter(it => first.day < it.day <= last.day).sorted_by(it => it.day) {
    found = Int(pickup.pumped) + pickup.left
    stretches.push(Stretch(start, pickup.day, found, is_halved: found >= size))
    start = Reading { day: pickup.day, liters: pickup.left }
  }

  stretches.push(Stretch(start, last.day, last.liters))
  stretches
}

fn Stretch.new(start: Reading, end: Date, found: Int, is_halved: Bool = false) -> Stretch {
  Stretch { gained: found - start.liters, days: time.days_between(start.day, end), is_halved }
}

fn forecast_from(size: DrumSize, last: Reading, rate: Rate, today: Date) -> Forecast {
  claim min(size, last.liters) <= result.today <= result.tomorrow <= size
  claim agrees_with_day_named(size, result, today)
  claim result.rate == rate and fills_from(size, last, today, result)

  // A reading can be dated ahead, just after the collector's time zone has been changed. It has
  // already been taken, so it counts as today's.
  read_on = min(last.day, today)
  days_since = time.days_between(read_on, today)
  proof is_full_from_the_day_named(size, last.liters, rate, days_since)
  proof is_full_from_the_day_named(size, last.liters, rate, days_since + 1)
  Forecast {
    rate,
    today: liters_after(size, last.liters, rate, days_since),
    tomorrow: liters_after(size, last.liters, rate, days_since + 1),
    full_on: read_on.plus_days(days_to_fill(size, last.liters, rate)) else end_of_calendar,
  }
}

fn liters_after(size: DrumSize, start: Liters, rate: Rate, days: Size) -> Liters {
  Int(min(i128(size), i128(start) + i128(rate.liters) * days / rate.days))
}

fn days_to_fill(size: DrumSize, start: Liters, rate: Rate) -> Int {
  if start >= size { return 0 }
  ((size - start) * rate.days).ceil_div(rate.liters)
}

// ## Rules that compare estimates

// Wherever it comes among the levels, one that's dated before a pickup changes nothing at all. Nor
// does one for the pickup's own day.
pub proof fn old_level_changes_nothing(
  size: DrumSize,
  pickups: [Pickup],
  without: [Level],
  with_old: [Level],
  at: Size,
  today: Date,
) {
  require at < with_old.size and without == with_old[..at] + with_old[at + 1..]
  require any pickup in pickups { with_old[at].day <= pickup.day }
  claim estimate(size, pickups, with_old, today) == estimate(size, pickups, without, today)

  prove after_pickups(with_old, pickups) == after_pickups(without, pickups)
}

// Nobody is punished for saying that their drum is full: it stays known, and no less urgent.
pub proof fn full_report_never_delays(
  size: DrumSize,
  pickups: [Pickup],
  without: [Level],
  with_full: [Level],
  today: Date,
) {
  require pickups.size <= 4_000_000 and with_full.size <= 4_000_000  // The calendar has fewer days.
  require with_full.size > 0 and with_full[0].percent == 100 and without == with_full[1..]
  require every level in without { level.day < with_full[0].day }
  claim if estimate(size, pickups, without, today).forecast is some(before) {
    estimate(size, pickups, with_full, today).forecast is some(after)
      and after.full_on <= before.full_on
  }

  if any pickup in pickups { with_full[0].day <= pickup.day } {
    old_level_changes_nothing(size, pickups, without, with_full, 0, today)
    return
  }

  readings = readings_of(size, pickups, after_pickups(without, pickups))
  more = readings_of(size, pickups, after_pickups(with_full, pickups))
  prove more == [Reading { day: with_full[0].day, liters: size }] + readings
  prove every reading in readings { reading.day < with_full[0].day }

  full_reading_never_delays(size, pickups, readings, more, today)
}

// However many readings there are, a drum is unknown if they all fall on three days in a row.
pub proof fn short_history_is_unknown(
  size: DrumSize,
  pickups: [Pickup],
  levels: [Level],
  start: time.DayNumber,
  today: Date,
) {
  require every pickup in pickups { start <= pickup.day.day_number() <= start + 2 }
  require every level in levels { start <= level.day.day_number() <= start + 2 }
  claim estimate(size, pickups, levels, today).forecast is none

  prove every reading in readings_of(size, pickups, after_pickups(levels, pickups)) {
    start <= reading.day.day_number() <= start + 2
  }
}

// A drum isn't unknown for ever: it's known once it has been emptied twice, three days apart.
pub proof fn two_pickups_are_enough(size: DrumSize, pickups: [Pickup], today: Date) {
  require pickups.size == 2 and pickups[0].left == 0 and pickups[1].left == 0
  require pickups[0].pumped > 0
  require pickups[0].day.day_number() >= pickups[1].day.day_number() + 3
  claim estimate(size, pickups, [], today).forecast?.rate.liters == pickups[0].pumped
}

// A drum that stood full may have filled long before, so it isn't given as long again.
pub proof fn full_drum_is_due_in_half_the_time(size: DrumSize, pickups: [Pickup], today: Date) {
  spec days = time.days_between(pickups[1].day, pickups[0].day)

  require pickups.size == 2 and pickups[0].left == 0 and pickups[1].left == 0
  require pickups[0].pumped >= size and days >= 3

  claim estimate(size, pickups, [], today).forecast is some(known)
    and time.days_between(pickups[0].day, known.full_on) <= (days + 1) / 2
}

// The day that's named is the first on which the estimated level reaches the top.
pub proof fn is_full_from_the_day_named(size: DrumSize, start: Liters, rate: Rate, days: Size) {
  claim (liters_after(size, start, rate, days) == size) == (days >= days_to_fill(size, start, rate))
}

// ## Lemmas
// Here `more` is the `readings` and a later one that found the drum full.

proof fn full_reading_never_delays(
  size: DrumSize,
  pickups: [Pickup],
  readings: [Reading],
  more: [Reading],
  today: Date,
) {
  require pickups.size <= 4_000_000
  require every pickup in pickups {
    any reading in readings { reading.day == pickup.day }
  }

  require more.size > 0 and more[0].liters == size and readings == more[1..]
  require every reading in readings { reading.day < more[0].day }
  claim if estimate_from(size, pickups, readings, today).forecast is some(before) {
    estimate_from(size, pickups, more, today).forecast is some(after)
      and after.full_on <= before.full_on
  }

  latest = readings.max_by(reading => reading.day) else return
  first = readings.min_by(reading => reading.day) else return
  prove more.max_by(reading => reading.day) == more[0]
  prove more.min_by(reading => reading.day) == first
  full_reading_keeps_the_rest(size, readings, more)

  // If it had already been seen full, nothing changes.
  if latest.liters >= size {
    prove first_found_full(size, readings) is not none
    prove news_of_full_drum(size, pickups, more, first, today)
      == news_of_full_drum(size, pickups, readings, first, today)
    prove estimate_from(size, pickups, more, today).forecast
      == estimate_from(size, pickups, readings, today).forecast
    return
  }

  // Nor does anything if it was expected to be full by then.
  prove last_with_room(size, readings) == latest and first_found_full(size, readings) is none
  rate = rate_between(size, first, latest, pickups) else return
  if days_to_fill(size, latest.liters, rate)
      <= time.days_between(latest.day, min(more[0].day, today)) {
    prove news_of_full_drum(size, pickups, more, first, today) == latest
    prove estimate_from(size, pickups, more, today).forecast
      == estimate_from(size, pickups, readings, today).forecast
    return
  }

  // Otherwise it has filled sooner than expected.
  prove news_of_full_drum(size, pickups, more, first, today) == more[0]
  early_full_reading_is_sooner(size, pickups, first, latest, more[0], rate, today)
}

proof fn full_reading_keeps_the_rest(size: DrumSize, readings: [Reading], more: [Reading]) {
  require more.size > 0 and more[0].liters == size and readings == more[1..]
  require every reading in readings { reading.day < more[0].day }
  claim last_with_room(size, more) == last_with_room(size, readings)
  claim first_found_full(size, more) == (first_found_full(size, readings) else more[0])

  prove every reading in readings { stands(readings, reading) == stands(more, reading) }
  prove every reading in readings {
    is_full_since(size, readings, reading) == is_full_since(size, more, reading)
  }

  prove is_full_since(size, more, more[0])
}

proof fn early_full_reading_is_sooner(
  size: DrumSize,
  pickups: [Pickup],
  first: Reading,
  latest: Reading,
  full: Reading,
  rate: Rate,
  today: Date,
) {
  require pickups.size <= 4_000_000 and pickups.all(pickup => pickup.day <= latest.day)
  require latest.day < full.day and latest.liters < size and full.liters == size
  require rate_between(size, first, latest, pickups) == rate
  require days_to_fill(size, latest.liters, rate)
    > time.days_between(latest.day, min(full.day, today))
  claim rate_between(size, first, full, pickups) is some(faster)
    and forecast_from(size, full, faster, today).full_on
      <= forecast_from(size, latest, rate, today).full_on

  faster = rate_between(size, first, full, pickups) else return
  prove forecast_from(size, full, faster, today).full_on == min(full.day, today)
}
