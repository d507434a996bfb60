// Learns how fast a drum fills from its history, and works out what it holds and when it'll be
// full. Nothing here reads the store or the clock.
import time { Date }
import ./filling_spec {
  agrees_with_day_named, fills_from, is_earliest, is_estimate, is_latest, stands, is_full_since,
  is_latest_news, is_no_less_urgent, is_rate_of, is_since_pickup,
}
import ./rows { DrumSize, Liters, Percent }

// Over a shorter time, one emptied fryer would look like a flood.
const least_days = 3

const end_of_calendar = Date { year: 9999, month: 12, day: 31 }

pub data Pickup { day: Date, pumped: Liters, left: Liters = 0 }

Pickup is Ordered

pub data Level { day: Date, percent: Percent }

// What a drum held at the end of a day, according to a pickup or a level.
pub data Reading { day: Date, liters: Liters }

// This is negative if oil went missing. A pickup can find what it pumps and what it leaves.
pub type Gain = Int where -5_000 <= it <= 10_000

// The time from one pickup to the next, or from the lowest reading since then up to a level.
pub data Stretch { gained: Gain, days: Int, is_halved: Bool }

// The drum gained `liters` over `days`. Keeping the fraction saves rounding twice.
pub data Rate { liters: Int, days: u32 } where liters >= 1 and days >= 1

// The drum fills at `rate` from `start`, which is never dated after today.
pub data Forecast { rate: Rate, start: Reading, today: Liters, full_on: Date }

// What the drum will hold on a later day, if nobody empties it.
pub fn Forecast.liters_on(self, size: DrumSize, day: Date) -> Liters {
  require @start.day <= day
  claim result == filling_spec.held_on(size, self, day)

  liters_after(size, @start.liters, @rate, time.days_between(@start.day, day))
}

// A drum with no `forecast` is unknown. If such a drum was last seen full, `found_full_on` is the
// day that it was first found so since it last had room.
pub data Estimate { latest: Reading?, forecast: Forecast?, found_full_on: Date? = none }

// The lists may be in any order, but of two levels for one day, the first one counts.
pub fn estimate(size: DrumSize, pickups: [Pickup], levels: [Level], today: Date) -> Estimate {
  claim if result.forecast is some(known) { known.today <= size }
  claim if pickups.size + levels.size < 2 { result.forecast is none }

  // The rate is learned from the stretches up to the latest reading, and the drum fills on from
  // there.
  claim is_estimate(size, pickups, filling_spec.readings(size, pickups, levels), today, result)

  claim if result.forecast is some(known) {
    known.start.day <= today and fills_from(size, known.start, today, known)
  }

  // Oil that was seen in the drum is still there, up to the drum's size.
  claim if result.forecast is some(known) {
    result.latest is some(seen) and known.today >= min(size, seen.liters)
  }

  // The levels agree with the day that's named, so a full drum never seems to have days to spare.
  claim if result.forecast is some(known) { agrees_with_day_named(size, known, today) }

  estimate_from(size, pickups, readings_of(size, pickups, after_pickups(levels, pickups)), today)
}

fn after_pickups(levels: [Level], pickups: [Pickup]) -> List<Level> {
  levels.filter(level => pickups.all(pickup => pickup.day < level.day))
}

fn readings_of(size: DrumSize, pickups: [Pickup], levels: [Level]) -> List<Reading> {
  levels.map(level => Reading { day: level.day, liters: size * level.percent / 100 })
    + pickups.map(pickup => Reading { day: pickup.day, liters: pickup.left })
}

fn estimate_from(size: DrumSize, pickups: [Pickup], readings: [Reading], today: Date) -> Estimate {
  claim is_estimate(size, pickups, readings, today, result)
  claim if result.forecast is some(known) {
    result.latest is some(seen)
      and min(size, seen.liters) <= known.today <= size
      and agrees_with_day_named(size, known, today)
  }

  claim if result.forecast is not none {
    any early in readings {
      any late in readings { late.day.day_number() - early.day.day_number() >= least_days }
    }
  }

  latest = readings.max_by(reading => reading.day)
    else return Estimate { latest: none, forecast: none }
  first = readings.min_by(reading => reading.day) else latest
  last = if latest.liters >= size {
    news_of_full_drum(size, pickups, readings, first, today)
  } else {
    latest
  }

  // These are the three readings that `is_estimate` asks for.
  prove is_latest(readings, latest)
    and is_earliest(readings, first)
    and is_latest_news(size, pickups, readings, first, today, last)

  rate = rate_between(size, first, lowest(pickups, readings, last), last, pickups) else {
    found_full_on: Date? = if last.liters >= size { min(last.day, today) } else { none }
    return Estimate { latest, forecast: none, found_full_on }
  }

  Estimate { latest, forecast: forecast_from(size, last, rate, today) }
}

// A full drum can't rise, so finding it full only shows that it had filled by then. That's no news
// if the readings before had already said so, and it mustn't make the drum look slower or less
// overdue. Nor must saying "still full".
fn news_of_full_drum(
  size: DrumSize,
  pickups: [Pickup],
  readings: [Reading],
  first: Reading,
  today: Date,
) -> Reading {
  proved require is_earliest(readings, first)
  proved require any latest in readings { is_latest(readings, latest) and latest.liters >= size }
  claim readings.has(result) and is_latest_news(size, pickups, readings, first, today, result)
  claim if result.liters < size {
    rate_between(size, first, lowest(pickups, readings, result), result, pickups) is some(rate)
      and forecast_from(size, result, rate, today).today == size
  }

  full = first_found_full(size, readings) else panic("the latest reading is full")
  with_room = last_with_room(size, readings) else return full
  low = lowest(pickups, readings, with_room)
  rate = rate_between(size, first, low, with_room, pickups) else return full
  days_to_spare = max(0, time.days_between(with_room.day, min(full.day, today)))
  proof is_full_from_the_day_named(size, with_room.liters, rate, days_to_spare)
  if days_to_fill(size, with_room.liters, rate) <= days_to_spare { with_room } else { full }
}

fn uncorrected(readings: [Reading]) -> List<Reading> {
  claim every reading in readings { stands(readings, reading) == result.has(reading) }

  readings.filter(reading => readings.first_where(it => it.day == reading.day) == reading)
}

fn last_with_room(size: DrumSize, readings: [Reading]) -> Reading? {
  claim if result is some(found) {
    readings.has(found) and filling_spec.is_last_with_room(size, readings, found)
  } else {
    every reading in readings { not stands(readings, reading) or reading.liters >= size }
  }

  uncorrected(readings).filter(reading => reading.liters < size).max_by(reading => reading.day)
}

fn first_found_full(size: DrumSize, readings: [Reading]) -> Reading? {
  claim if result is some(found) {
    readings.has(found) and filling_spec.is_first_found_full(size, readings, found)
  } else {
    every reading in readings { not is_full_since(size, readings, reading) }
  }

  with_room = last_with_room(size, readings)
  uncorrected(readings)
    .filter(reading => reading.liters >= size and (with_room?.day else reading.day) <= reading.day)
    .min_by(reading => reading.day)
}

// The stretch that ends in `last` starts here. Oil may have been stolen before then, so that time
// says nothing about the kitchen.
fn lowest(pickups: [Pickup], readings: [Reading], last: Reading) -> Reading {
  proved require stands(readings, last)
  claim readings.has(result) and filling_spec.is_lowest(pickups, readings, last, result)
  claim result == filling_spec.lowest(pickups, readings, last)

  uncorrected(readings)
      .filter(
        it => it.day <= last.day and not pickups.any(pickup => it.day < pickup.day <= last.day)
      )
      .min_by(it => (it.liters, -it.day.day_number()))
    else panic("`last` is among them")
}

fn rate_between(
  size: DrumSize,
  first: Reading,
  low: Reading,
  last: Reading,
  pickups: [Pickup],
) -> Rate? {
  proved require first.day <= low.day and is_since_pickup(pickups, last, low)
  claim is_rate_of(filling_spec.stretches(size, pickups, first, low, last), result)
  claim if result is not none { time.days_between(first.day, last.day) >= least_days }

  rate_of(stretches_between(size, first, low, last, pickups))
}

// A stretch that shows no new oil says nothing about the kitchen, since its oil may have been
// stolen. Returns none if too few days are left.
fn rate_of(stretches: [Stretch]) -> Rate? {
  proved require every stretch in stretches { stretch.days >= 0 }
  proved require stretches.sum(stretch => stretch.days) < 4_000_000  // The calendar has fewer days.
  claim is_rate_of(stretches, result)
  claim if result is not none { stretches.sum(stretch => stretch.days) >= least_days }
  claim never panics

  gains = stretches.filter(stretch => stretch.gained > 0)
  proof gains_add_up(stretches)
  prove every stretch in gains { stretch.days >= 0 and days_filling(stretch) >= 0 }
  prove gains.sum(stretch => stretch.days) < 4_000_000
  if gains.sum(stretch => stretch.days) < least_days { return none }
  Rate { liters: gains.sum(stretch => stretch.gained), days: u32(gains.sum(days_filling)) }
}

// Nobody knows when a drum that was found full had filled, so we take it to be halfway.
fn days_filling(stretch: Stretch) -> Int {
  if stretch.is_halved { stretch.days.ceil_div(2) } else { stretch.days }
}

// The final one is empty if `last` is a pickup's reading.
fn stretches_between(
  size: DrumSize,
  first: Reading,
  low: Reading,
  last: Reading,
  pickups: [Pickup],
) -> List<Stretch> {
  proved require first.day <= low.day and is_since_pickup(pickups, last, low)
  claim result == filling_spec.stretches(size, pickups, first, low, last)

  // No day counts twice, and none between the latest pickup and `low` counts at all.
  spec in_order = filling_spec.in_order(pickups, first, last)
  spec pickups_end = filling_spec.start_of(first, in_order, in_order.size).day
  claim pickups_end <= low.day
  claim result.sum(stretch => stretch.days)
    == time.days_between(first.day, pickups_end) + time.days_between(low.day, last.day)
  claim every stretch in result { stretch.days >= 0 }
  claim never panics

  ends = pickups.filter(it => first.day < it.day <= last.day).sorted()
  var stretches = List<Stretch>(), start = first
  for done, pickup in ends {
    invariant start == filling_spec.start_of(first, ends, done) and stretches.size == done
    invariant every i in 0..done {
      stretches[i]
        == filling_spec.up_to_pickup(size, filling_spec.start_of(first, ends, i), ends[i])
    }

    invariant every stretch in stretches { stretch.days >= 0 }
    invariant stretches.sum(stretch => stretch.days) == time.days_between(first.day, start.day)

    found = Int(pickup.pumped) + pickup.left
    stretches.push(Stretch(start, pickup.day, found, is_halved: found >= size))
    start = Reading { day: pickup.day, liters: pickup.left }
  }

  stretches.push(Stretch(low, last.day, last.liters))
  stretches
}

fn Stretch.new(start: Reading, end: Date, found: Int, is_halved: Bool = false) -> Stretch {
  Stretch { gained: found - start.liters, days: time.days_between(start.day, end), is_halved }
}

fn forecast_from(size: DrumSize, last: Reading, rate: Rate, today: Date) -> Forecast {
  claim min(size, last.liters) <= result.today <= size
  claim agrees_with_day_named(size, result, today)
  claim result.rate == rate and fills_from(size, last, today, result)

  // A reading can be dated ahead, as earlier releases let a change of time zone leave it. It has
  // already been taken, so it counts as today's.
  read_on = min(last.day, today)
  days_since = time.days_between(read_on, today)
  proof is_full_from_the_day_named(size, last.liters, rate, days_since)
  Forecast {
    rate,
    start: Reading { day: read_on, liters: last.liters },
    today: liters_after(size, last.liters, rate, days_since),
    full_on: read_on.plus_days(days_to_fill(size, last.liters, rate)) else end_of_calendar,
  }
}

fn liters_after(size: DrumSize, start: Liters, rate: Rate, days: Size) -> Liters {
  Int(min(i128(size), i128(start) + i128(rate.liters) * days / rate.days))
}

fn days_to_fill(size: DrumSize, start: Liters, rate: Rate) -> Int {
  if start >= size { return 0 }
  ((size - start) * rate.days).ceil_div(rate.liters)
}

// ## Rules that compare estimates

// Wherever it comes among the levels, one that's dated before a pickup changes nothing at all. Nor
// does one for the pickup's own day.
pub proof fn old_level_changes_nothing(
  size: DrumSize,
  pickups: [Pickup],
  without: [Level],
  with_old: [Level],
  at: Size,
  today: Date,
) {
  require at < with_old.size and without == with_old[..at] + with_old[at + 1..]
  require any pickup in pickups { with_old[at].day <= pickup.day }
  claim estimate(size, pickups, with_old, today) == estimate(size, pickups, without, today)

  prove after_pickups(with_old, pickups) == after_pickups(without, pickups)
}

// Nobody is punished for saying that their drum is full: it stays known, and no less urgent.
pub proof fn full_report_never_delays(
  size: DrumSize,
  pickups: [Pickup],
  without: [Level],
  with_full: [Level],
  today: Date,
) {
  spec before = estimate(size, pickups, without, today)
  spec after = estimate(size, pickups, with_full, today)

  require pickups.size <= 4_000_000 and with_full.size <= 4_000_000  // The calendar has fewer days.
  require with_full.size > 0 and with_full[0].percent == 100 and without == with_full[1..]
  require every level in without { level.day < with_full[0].day }

  claim if before.forecast is not none { after.forecast is not none }
  claim is_no_less_urgent(before, after)

  if any pickup in pickups { with_full[0].day <= pickup.day } {
    old_level_changes_nothing(size, pickups, without, with_full, 0, today)
    return
  }

  readings = readings_of(size, pickups, after_pickups(without, pickups))
  more = readings_of(size, pickups, after_pickups(with_full, pickups))
  full_reading_never_delays(size, pickups, readings, more, today)
}

// That goes for a report that corrects one of today's, too, though the drum may then be unknown.
pub proof fn full_report_today_never_delays(
  size: DrumSize,
  pickups: [Pickup],
  without: [Level],
  with_full: [Level],
  today: Date,
) {
  require pickups.size <= 4_000_000 and with_full.size <= 4_000_000
  require with_full == [Level { day: today, percent: 100 }] + without
  require every level in without { level.day <= today }
  claim is_no_less_urgent(
    estimate(size, pickups, without, today),
    estimate(size, pickups, with_full, today),
  )

  if any pickup in pickups { today <= pickup.day } {
    old_level_changes_nothing(size, pickups, without, with_full, 0, today)
    return
  }

  if every level in without { level.day < today } {
    full_report_never_delays(size, pickups, without, with_full, today)
    return
  }

  readings = readings_of(size, pickups, after_pickups(without, pickups))
  more = readings_of(size, pickups, after_pickups(with_full, pickups))
  prove every reading in readings {
    reading.day <= today and (reading.day < today or reading.liters <= size)
  }

  prove any reading in readings { reading.day == today }

  full_correction_never_delays(size, pickups, readings, more, today)
}

// Once a drum has been seen `empty`, all the oil that it then shows counts, and the only days that
// count are those since then and those between its pickups. So a theft can't hide a fast drum.
pub proof fn empty_report_is_believed(
  size: DrumSize,
  pickups: [Pickup],
  levels: [Level],
  empty: Reading,
  pickups_from: Date,
  pickups_until: Date,
  today: Date,
) {
  spec found = estimate(size, pickups, levels, today)

  require stands(filling_spec.readings(size, pickups, levels), empty) and empty.liters == 0
  require pickups_from <= pickups_until <= empty.day
  require every pickup in pickups { pickups_from <= pickup.day <= pickups_until }

  claim if found.forecast is some(known) {
    known.rate.liters >= known.start.liters
      and found.latest is some(seen)
      and known.rate.days
        <= time.days_between(pickups_from, pickups_until) + time.days_between(empty.day, seen.day)
  }

  readings = readings_of(size, pickups, after_pickups(levels, pickups))
  span = time.days_between(pickups_from, pickups_until)
  prove readings == filling_spec.readings(size, pickups, levels)
  prove every pickup in pickups {
    every reading in readings { time.days_between(reading.day, pickup.day) <= span }
  }

  empty_reading_is_believed(size, pickups, readings, empty, span, today)
}

// However many readings there are, a drum is unknown if they all fall on three days in a row.
pub proof fn short_history_is_unknown(
  size: DrumSize,
  pickups: [Pickup],
  levels: [Level],
  start: time.DayNumber,
  today: Date,
) {
  require every pickup in pickups { start <= pickup.day.day_number() <= start + 2 }
  require every level in levels { start <= level.day.day_number() <= start + 2 }
  claim estimate(size, pickups, levels, today).forecast is none

  prove every reading in readings_of(size, pickups, after_pickups(levels, pickups)) {
    start <= reading.day.day_number() <= start + 2
  }
}

// A drum isn't unknown for ever: it's known once it has been emptied twice, three days apart.
pub proof fn two_pickups_are_enough(size: DrumSize, pickups: [Pickup], today: Date) {
  require pickups.size == 2 and pickups[0].left == 0 and pickups[1].left == 0
  require pickups[0].pumped > 0
  require pickups[0].day.day_number() >= pickups[1].day.day_number() + 3
  claim estimate(size, pickups, [], today).forecast?.rate.liters == pickups[0].pumped

  two_pickups_make_one_stretch(size, pickups, today)
}

// A drum that stood full may have filled long before, so it isn't given as long again.
pub proof fn full_drum_is_due_in_half_the_time(size: DrumSize, pickups: [Pickup], today: Date) {
  spec days = time.days_between(pickups[1].day, pickups[0].day)

  require pickups.size == 2 and pickups[0].left == 0 and pickups[1].left == 0
  require pickups[0].pumped >= size and days >= 3

  claim estimate(size, pickups, [], today).forecast is some(known)
    and time.days_between(pickups[0].day, known.full_on) <= (days + 1) / 2

  two_pickups_make_one_stretch(size, pickups, today)
  known = estimate(size, pickups, [], today).forecast else return
  is_full_from_the_day_named(size, 0, known.rate, known.rate.days)
  prove days_to_fill(size, 0, known.rate) <= known.rate.days
}

// The day that's named is the first on which the estimated level reaches the top.
pub proof fn is_full_from_the_day_named(size: DrumSize, start: Liters, rate: Rate, days: Size) {
  claim (liters_after(size, start, rate, days) == size) == (days >= days_to_fill(size, start, rate))
}

// On any later day, the drum holds no less than today, and is full just if the day named has come.
pub proof fn later_levels_agree(size: DrumSize, known: Forecast, today: Date, day: Date) {
  require known.start.day <= today <= day and fills_from(size, known.start, today, known)
  claim filling_spec.held_on(size, known, day) >= known.today
  claim filling_spec.agrees_on(size, known, day, filling_spec.held_on(size, known, day))

  days = time.days_between(known.start.day, day)
  full_after = time.days_between(known.start.day, known.full_on)
  level_never_falls(known.rate, time.days_between(known.start.day, today), days)
  if days >= full_after {
    level_never_falls(known.rate, full_after, days)
  } else {
    level_never_falls(known.rate, days, full_after - 1)
  }
}

// ## Lemmas
// Here `more` is the `readings` and a later one that found the drum full.

proof fn full_reading_never_delays(
  size: DrumSize,
  pickups: [Pickup],
  readings: [Reading],
  more: [Reading],
  today: Date,
) {
  spec before = estimate_from(size, pickups, readings, today)
  spec after = estimate_from(size, pickups, more, today)

  require every pickup in pickups {
    any reading in readings { reading.day == pickup.day }
  }

  require more.size > 0 and more[0].liters == size and readings == more[1..]
  require every reading in readings { reading.day < more[0].day }

  claim if before.forecast is not none { after.forecast is not none }
  claim is_no_less_urgent(before, after)

  latest = readings.max_by(reading => reading.day) else return
  first = readings.min_by(reading => reading.day) else return
  prove more.max_by(reading => reading.day) == more[0]
  prove more.min_by(reading => reading.day) == first
  full_reading_keeps_the_rest(size, readings, more)

  // If it had already been seen full, nothing changes.
  if latest.liters >= size {
    prove first_found_full(size, readings) is not none
    if last_with_room(size, readings) is some(with_room) {
      lowest_is_kept(pickups, readings, more, with_room)
    }

    lowest_is_kept(
      pickups,
      readings,
      more,
      news_of_full_drum(size, pickups, readings, first, today),
    )
    prove news_of_full_drum(size, pickups, more, first, today)
      == news_of_full_drum(size, pickups, readings, first, today)
    prove after.forecast == before.forecast and after.found_full_on == before.found_full_on
    return
  }

  // Nor does anything if it was expected to be full by then.
  prove last_with_room(size, readings) == latest and first_found_full(size, readings) is none
  low = lowest(pickups, readings, latest)
  lowest_is_kept(pickups, readings, more, latest)
  rate = rate_between(size, first, low, latest, pickups) else return
  if days_to_fill(size, latest.liters, rate)
      <= time.days_between(latest.day, min(more[0].day, today)) {
    prove news_of_full_drum(size, pickups, more, first, today) == latest
    goes_by_its_news(size, pickups, readings, first, latest, today)
    goes_by_its_news(size, pickups, more, first, latest, today)
    prove after.forecast == before.forecast
    return
  }

  // Otherwise it has filled sooner than expected.
  prove news_of_full_drum(size, pickups, more, first, today) == more[0]
  prove filling_spec.is_lowest(pickups, more, more[0], low)
  prove lowest(pickups, more, more[0]) == low
  early_full_reading_is_sooner(size, pickups, first, low, latest, more[0], rate, today)
  goes_by_its_news(size, pickups, readings, first, latest, today)
  goes_by_its_news(size, pickups, more, first, more[0], today)
}

// Here the reading that found the drum full is today's, and takes the place of another.
proof fn full_correction_never_delays(
  size: DrumSize,
  pickups: [Pickup],
  readings: [Reading],
  more: [Reading],
  today: Date,
) {
  spec before = estimate_from(size, pickups, readings, today)
  spec after = estimate_from(size, pickups, more, today)

  require more == [Reading { day: today, liters: size }] + readings
  require every reading in readings {
    reading.day <= today and (reading.day < today or reading.liters <= size)
  }

  require any reading in readings { reading.day == today }

  claim is_no_less_urgent(before, after)

  latest = readings.max_by(reading => reading.day) else return
  first = readings.min_by(reading => reading.day) else return
  prove latest.day == today and more.max_by(reading => reading.day) == more[0]

  // A drum that had room today wasn't yet due, and now it is.
  if latest.liters < size {
    prove if filling_spec.day_full(before) is some(day) { today <= day }
    full_drum_is_due(size, pickups, more, today)
    return
  }

  // Otherwise the same has been said twice.
  prove latest == more[0]
  prove more.min_by(reading => reading.day) == first
  repeat_keeps_the_rest(size, readings, more)
  if last_with_room(size, readings) is some(with_room) {
    lowest_is_kept(pickups, readings, more, with_room)
  }

  prove news_of_full_drum(size, pickups, more, first, today)
    == news_of_full_drum(size, pickups, readings, first, today)
  last = news_of_full_drum(size, pickups, readings, first, today)
  lowest_is_kept(pickups, readings, more, last)
  goes_by_its_news(size, pickups, readings, first, last, today)
  goes_by_its_news(size, pickups, more, first, last, today)
}

proof fn goes_by_its_news(
  size: DrumSize,
  pickups: [Pickup],
  readings: [Reading],
  first: Reading,
  last: Reading,
  today: Date,
) {
  spec found = estimate_from(size, pickups, readings, today)

  require readings.min_by(reading => reading.day) == first and first.day <= last.day
  require readings.max_by(reading => reading.day) is some(latest)
    and last
      == if latest.liters >= size {
        news_of_full_drum(size, pickups, readings, first, today)
      } else {
        latest
      }

  claim if rate_between(size, first, lowest(pickups, readings, last), last, pickups) is some(rate) {
    found.forecast == forecast_from(size, last, rate, today) and found.found_full_on is none
  } else {
    found.forecast is none
      and if last.liters >= size {
        found.found_full_on == min(last.day, today)
      } else {
        found.found_full_on is none
      }
  }
}

proof fn full_drum_is_due(size: DrumSize, pickups: [Pickup], readings: [Reading], today: Date) {
  require readings.max_by(reading => reading.day) is some(latest) and latest.liters >= size
  claim filling_spec.day_full(estimate_from(size, pickups, readings, today)) is some(day)
    and day <= today

  first = readings.min_by(reading => reading.day) else return
  last = news_of_full_drum(size, pickups, readings, first, today)
  goes_by_its_news(size, pickups, readings, first, last, today)
  rate = rate_between(size, first, lowest(pickups, readings, last), last, pickups) else return
  is_full_from_the_day_named(
    size,
    last.liters,
    rate,
    time.days_between(min(last.day, today), today),
  )
  prove forecast_from(size, last, rate, today).today == size
}

proof fn lowest_is_kept(pickups: [Pickup], readings: [Reading], more: [Reading], last: Reading) {
  require more.size > 0 and readings == more[1..] and stands(readings, last)
  require last.day < more[0].day or stands(readings, more[0])
  claim stands(more, last) and lowest(pickups, more, last) == lowest(pickups, readings, last)

  prove every reading in more {
    if reading.day <= last.day {
      readings.has(reading) and stands(readings, reading) == stands(more, reading)
    }
  }

  prove filling_spec.is_lowest(pickups, more, last, lowest(pickups, readings, last))
}

proof fn repeat_keeps_the_rest(size: DrumSize, readings: [Reading], more: [Reading]) {
  require more.size > 0 and readings == more[1..] and stands(readings, more[0])
  claim last_with_room(size, more) == last_with_room(size, readings)
  claim first_found_full(size, more) == first_found_full(size, readings)

  prove every reading in more { readings.has(reading) }
  prove every reading in readings { stands(readings, reading) == stands(more, reading) }
  prove every reading in readings {
    is_full_since(size, readings, reading) == is_full_since(size, more, reading)
  }
}

proof fn full_reading_keeps_the_rest(size: DrumSize, readings: [Reading], more: [Reading]) {
  require more.size > 0 and more[0].liters == size and readings == more[1..]
  require every reading in readings { reading.day < more[0].day }
  claim last_with_room(size, more) == last_with_room(size, readings)
  claim first_found_full(size, more) == (first_found_full(size, readings) else more[0])

  prove every reading in readings { stands(readings, reading) == stands(more, reading) }
  prove every reading in readings {
    is_full_since(size, readings, reading) == is_full_since(size, more, reading)
  }

  prove is_full_since(size, more, more[0])
}

proof fn early_full_reading_is_sooner(
  size: DrumSize,
  pickups: [Pickup],
  first: Reading,
  low: Reading,
  latest: Reading,
  full: Reading,
  rate: Rate,
  today: Date,
) {
  require pickups.all(pickup => pickup.day <= low.day)
  require first.day <= low.day <= latest.day < full.day
    and latest.liters < size
    and full.liters == size
  require rate_between(size, first, low, latest, pickups) == rate
  require days_to_fill(size, latest.liters, rate)
    > time.days_between(latest.day, min(full.day, today))
  claim rate_between(size, first, low, full, pickups) is some(faster)
    and forecast_from(size, full, faster, today).full_on
      <= forecast_from(size, latest, rate, today).full_on

  later_level_keeps_the_rate(size, pickups, first, low, latest, full)
  faster = rate_between(size, first, low, full, pickups) else return
  prove forecast_from(size, full, faster, today).full_on == min(full.day, today)
}

// Only the final stretch changes, and it gains both oil and days.
proof fn later_level_keeps_the_rate(
  size: DrumSize,
  pickups: [Pickup],
  first: Reading,
  low: Reading,
  latest: Reading,
  full: Reading,
) {
  spec before = filling_spec.stretches(size, pickups, first, low, latest)
  spec after = filling_spec.stretches(size, pickups, first, low, full)

  require every pickup in pickups { pickup.day <= low.day }
  require first.day <= low.day <= latest.day < full.day and latest.liters < full.liters

  claim if filling_spec.shows_rate(before) { filling_spec.shows_rate(after) }

  filter_same(pickups, it => first.day < it.day <= full.day, it => first.day < it.day <= latest.day)
  ends = filling_spec.in_order(pickups, first, latest)
  (earlier, short, long) = (before[..ends.size], before[ends.size], after[ends.size])
  prove after == earlier + [long]
  prove long.gained > short.gained and long.days > short.days >= 0
}

// No pickup is more than `span` days after any reading.
proof fn empty_reading_is_believed(
  size: DrumSize,
  pickups: [Pickup],
  readings: [Reading],
  empty: Reading,
  span: Size,
  today: Date,
) {
  spec found = estimate_from(size, pickups, readings, today)

  require stands(readings, empty) and empty.liters == 0
  require every pickup in pickups { pickup.day <= empty.day }
  require every pickup in pickups {
    every reading in readings { time.days_between(reading.day, pickup.day) <= span }
  }

  claim if found.forecast is some(known) {
    known.rate.liters >= known.start.liters
      and found.latest is some(seen)
      and known.rate.days <= span + time.days_between(empty.day, seen.day)
  }

  latest = readings.max_by(reading => reading.day) else return
  first = readings.min_by(reading => reading.day) else return
  last = if latest.liters >= size {
    news_of_full_drum(size, pickups, readings, first, today)
  } else {
    latest
  }

  prove is_latest_news(size, pickups, readings, first, today, last)
  prove empty.day <= last.day <= latest.day
  goes_by_its_news(size, pickups, readings, first, last, today)
  low = lowest(pickups, readings, last)
  prove is_since_pickup(pickups, last, empty)
  prove low.liters == 0 and empty.day <= low.day
  rate = rate_between(size, first, low, last, pickups) else return
  only_pickups_add_days(size, pickups, first, low, last, rate, span)
  prove found.latest == latest
    and forecast_from(size, last, rate, today).start.liters == last.liters
}

proof fn only_pickups_add_days(
  size: DrumSize,
  pickups: [Pickup],
  first: Reading,
  low: Reading,
  last: Reading,
  rate: Rate,
  span: Size,
) {
  require first.day <= low.day and is_since_pickup(pickups, last, low)
  require every pickup in pickups { time.days_between(first.day, pickup.day) <= span }
  require rate_between(size, first, low, last, pickups) == rate
  claim rate.liters >= last.liters - low.liters
  claim rate.days <= span + time.days_between(low.day, last.day)

  ends = filling_spec.in_order(pickups, first, last)
  prove ends.is_empty() or pickups.has(ends[ends.size - 1])
  prove time.days_between(first.day, filling_spec.start_of(first, ends, ends.size).day) <= span
  all = stretches_between(size, first, low, last, pickups)
  rate_is_bounded(all, rate)
  prove all[all.size - 1].gained == last.liters - low.liters
}

proof fn rate_is_bounded(all: [Stretch], rate: Rate) {
  require is_rate_of(all, rate) and every stretch in all { stretch.days >= 0 }
  claim rate.days <= all.sum(stretch => stretch.days)
  claim every stretch in all { stretch.gained <= rate.liters }

  gains_add_up(all)
}

proof fn level_never_falls(rate: Rate, days: Size, more_days: Size) {
  require days <= more_days
  claim rate.liters * days / rate.days <= rate.liters * more_days / rate.days
}

proof fn gains_add_up(all: [Stretch]) {
  spec gains = all.filter(stretch => stretch.gained > 0)
  spec days = gains.sum(stretch => stretch.days)

  require every stretch in all { stretch.days >= 0 }

  claim 0 <= gains.sum(days_filling) <= days <= all.sum(stretch => stretch.days)
  claim if days > 0 {
    gains.sum(days_filling) > 0 and gains.sum(stretch => stretch.gained) > 0
  }
}

proof fn two_pickups_make_one_stretch(size: DrumSize, pickups: [Pickup], today: Date) {
  require pickups.size == 2 and pickups[0].left == 0 and pickups[1].left == 0

  spec days = time.days_between(pickups[1].day, pickups[0].day)
  spec first = Reading { day: pickups[1].day, liters: 0 }
  spec last = Reading { day: pickups[0].day, liters: 0 }

  require pickups[0].pumped > 0 and days >= 3

  claim estimate(size, pickups, [], today).forecast is some(known)
    and known.rate.liters == pickups[0].pumped
    and known.rate.days == (if pickups[0].pumped >= size { (days + 1) / 2 } else { days })
    and known == forecast_from(size, last, known.rate, today)

  prove readings_of(size, pickups, after_pickups([], pickups)) == [last, first]
  prove pickups.filter(it => first.day < it.day <= last.day) == [pickups[0]]
  prove filling_spec.in_order(pickups, first, last) == [pickups[0]]
  stretch = Stretch { gained: pickups[0].pumped, days, is_halved: pickups[0].pumped >= size }
  prove lowest(pickups, [last, first], last) == last
  prove filling_spec.stretches(size, pickups, first, last, last)
    == [stretch, Stretch { gained: 0, days: 0, is_halved: false }]
  prove rate_between(size, first, last, last, pickups) is some(rate)
    and rate.liters == stretch.gained
    and rate.days == days_filling(stretch)
}
