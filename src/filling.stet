// Learns how fast a drum fills from its history, and works out what it holds and when it'll be
// full. Nothing here reads the store or the clock.
import time { Date }
import ./filling_spec {
  agrees_with_day_named, fills_from, is_earliest, is_estimate, is_latest, stands, is_full_since,
  is_latest_news, is_no_less_urgent, is_rate_of, is_since_pickup,
}
import ./rows { DrumSize, Liters, Percent }

part filling_rules
part filling_lemmas

// Over a shorter time, one emptied fryer would look like a flood.
const least_days = 3

const end_of_calendar = Date { year: 9999, month: 12, day: 31 }

pub data Pickup { day: Date, pumped: Liters, left: Liters = 0 }

Pickup is Ordered

pub data Level { day: Date, percent: Percent }

// What a drum held at the end of a day, according to a pickup or a level.
pub data Reading { day: Date, liters: Liters }

// This is negative if oil went missing. A pickup can find what it pumps and what it leaves.
pub type Gain = Int where -5_000 <= it <= 10_000

// The time from one pickup to the next, or from the lowest reading since then up to a level.
pub data Stretch { gained: Gain, days: Int, is_halved: Bool }

// The drum gained `liters` over `days`. Keeping the fraction saves rounding twice.
pub data Rate { liters: Int, days: u32 } where liters >= 1 and days >= 1

// The drum fills at `rate` from `start`, which is never dated after today.
pub data Forecast { rate: Rate, start: Reading, today: Liters, full_on: Date }

// What the drum will hold on a later day, if nobody empties it.
pub fn Forecast.liters_on(self, size: DrumSize, day: Date) -> Liters {
  require @start.day <= day
  claim result == filling_spec.held_on(size, self, day)

  liters_after(size, @start.liters, @rate, time.days_between(@start.day, day))
}

// A drum with no `forecast` is unknown. If such a drum was last seen full, `found_full_on` is the
// day that it was first found so since it last had room.
pub data Estimate { latest: Reading?, forecast: Forecast?, found_full_on: Date? = none }

// The lists may be in any order, but of two levels for one day, the first one counts.
pub fn estimate(size: DrumSize, pickups: [Pickup], levels: [Level], today: Date) -> Estimate {
  claim if result.forecast is some(known) { known.today <= size }
  claim if pickups.size + levels.size < 2 { result.forecast is none }

  // The rate is learned from the stretches up to the latest reading, and the drum fills on from
  // there.
  claim is_estimate(size, pickups, filling_spec.readings(size, pickups, levels), today, result)

  claim if result.forecast is some(known) {
    known.start.day <= today and fills_from(size, known.start, today, known)
  }

  // Oil that was seen in the drum is still there, up to the drum's size.
  claim if result.forecast is some(known) {
    result.latest is some(seen) and known.today >= min(size, seen.liters)
  }

  // The levels agree with the day that's named, so a full drum never seems to have days to spare.
  claim if result.forecast is some(known) { agrees_with_day_named(size, known, today) }

  history = History.of(size, pickups, readings_of(size, pickups, after_pickups(levels, pickups)))
    else return Estimate { latest: none, forecast: none }
  history.estimate(today)
}

fn after_pickups(levels: [Level], pickups: [Pickup]) -> List<Level> {
  levels.filter(level => pickups.all(pickup => pickup.day < level.day))
}

fn readings_of(size: DrumSize, pickups: [Pickup], levels: [Level]) -> List<Reading> {
  levels.map(level => Reading { day: level.day, liters: size * level.percent / 100 })
    + pickups.map(pickup => Reading { day: pickup.day, liters: pickup.left })
}

// Earlier releases let a change of time zone leave a reading dated after today. It has already been
// taken, so it counts as today's.
fn today_if_dated_ahead(day: Date, today: Date) -> Date { min(day, today) }

// ## A drum's history

// `readings` has the levels that count, and what each pickup left. A method that takes a `last`
// reading leaves out all that came after it.
type History {
  size: DrumSize,
  pickups: [Pickup],
  readings: [Reading],
  first: Reading,
  latest: Reading,
}
  claim is_earliest(@readings, @first) and is_latest(@readings, @latest)

// Returns none if there's no reading.
fn History.of(size: DrumSize, pickups: [Pickup], readings: [Reading]) -> History? {
  first = try readings.min_by(reading => reading.day)
  latest = try readings.max_by(reading => reading.day)
  History { size, pickups, readings, first, latest }
}

fn History.estimate(self, today: Date) -> Estimate {
  claim is_estimate(@size, @pickups, @readings, today, result)
  claim if result.forecast is some(known) {
    result.latest is some(seen)
      and min(@size, seen.liters) <= known.today <= @size
      and agrees_with_day_named(@size, known, today)
  }

  claim if result.forecast is not none { time.days_between(@first.day, @latest.day) >= least_days }

  last = @latest_news(today)
  rate = @rate_learned_by(last) else {
    found_full_on: Date? = if last.liters >= @size {
      today_if_dated_ahead(last.day, today)
    } else {
      none
    }

    return Estimate { latest: @latest, forecast: none, found_full_on }
  }

  Estimate { latest: @latest, forecast: forecast_from(@size, last, rate, today) }
}

// The reading that the estimate goes by. That's the latest, unless it found the drum full. A full
// drum can't rise, so finding it full only shows that it had filled by then. That's no news if the
// readings before had already said so, and it mustn't make the drum look slower or less overdue.
// Nor must saying "still full".
fn History.latest_news(self, today: Date) -> Reading {
  claim @readings.has(result) and is_latest_news(@size, @pickups, @readings, @first, today, result)
  claim if result.liters < @size <= @latest.liters {
    @rate_learned_by(result) is some(rate)
      and forecast_from(@size, result, rate, today).today == @size
  }

  if @latest.liters < @size { return @latest }
  full = @first_found_full() else panic("the latest reading is full")
  with_room = @last_with_room() else return full
  rate = @rate_learned_by(with_room) else return full
  days_to_spare = max(0, time.days_between(with_room.day, today_if_dated_ahead(full.day, today)))
  proof is_full_from_the_day_named(@size, with_room.liters, rate, days_to_spare)
  if days_to_fill(@size, with_room.liters, rate) > days_to_spare { return full }
  proof foreseen_drum_is_full(@size, with_room, rate, today)
  with_room
}

fn History.uncorrected(self) -> List<Reading> {
  claim every reading in @readings { stands(@readings, reading) == result.has(reading) }

  @readings.filter(reading => @readings.first_where(it => it.day == reading.day) == reading)
}

fn History.last_with_room(self) -> Reading? {
  claim if result is some(found) {
    @readings.has(found) and filling_spec.is_last_with_room(@size, @readings, found)
  } else {
    every reading in @readings { not stands(@readings, reading) or reading.liters >= @size }
  }

  @uncorrected().filter(reading => reading.liters < @size).max_by(reading => reading.day)
}

fn History.first_found_full(self) -> Reading? {
  claim if result is some(found) {
    @readings.has(found) and filling_spec.is_first_found_full(@size, @readings, found)
  } else {
    every reading in @readings { not is_full_since(@size, @readings, reading) }
  }

  with_room = @last_with_room()
  @uncorrected()
    .filter(reading => reading.liters >= @size and (with_room?.day else reading.day) <= reading.day)
    .min_by(reading => reading.day)
}

// ## The rate

// What the history up to the `last` reading teaches. Returns none if that's too little.
fn History.rate_learned_by(self, last: Reading) -> Rate? {
  proved require stands(@readings, last)
  claim is_rate_of(@stretches_by_spec(last), result)
  claim if result is not none { time.days_between(@first.day, last.day) >= least_days }

  rate_of(@stretches_that_count(last))
}

// There's one from each pickup to the next, and a final one from the lowest reading since then up
// to `last`. That's empty if `last` is a pickup's reading.
fn History.stretches_that_count(self, last: Reading) -> List<Stretch> {
  proved require stands(@readings, last)
  claim result == @stretches_by_spec(last)

  // No day counts twice, and none between the latest pickup and the lowest reading counts at all.
  spec in_order = filling_spec.in_order(@pickups, @first, last)
  spec pickups_end = filling_spec.start_of(@first, in_order, in_order.size).day
  spec lowest_on = @lowest_by(last).day
  claim pickups_end <= lowest_on
  claim result.sum(stretch => stretch.days)
    == time.days_between(@first.day, pickups_end) + time.days_between(lowest_on, last.day)
  claim every stretch in result { stretch.days >= 0 }
  claim never panics

  ends = @pickups.filter(it => @first.day < it.day <= last.day).sorted()
  var stretches = List<Stretch>(), start = @first
  for done, pickup in ends {
    invariant start == filling_spec.start_of(@first, ends, done) and stretches.size == done
    invariant every i in 0..done {
      stretches[i]
        == filling_spec.up_to_pickup(@size, filling_spec.start_of(@first, ends, i), ends[i])
    }

    invariant every stretch in stretches { stretch.days >= 0 }
    invariant stretches.sum(stretch => stretch.days) == time.days_between(@first.day, start.day)

    found = Int(pickup.pumped) + pickup.left
    stretches.push(Stretch(start, pickup.day, found, is_halved: found >= @size))
    start = Reading { day: pickup.day, liters: pickup.left }
  }

  stretches.push(Stretch(@lowest_by(last), last.day, last.liters))
  stretches
}

spec fn History.stretches_by_spec(self, last: Reading) -> [Stretch] {
  low = filling_spec.lowest(@pickups, @readings, last)
  filling_spec.stretches(@size, @pickups, @first, low, last)
}

// The lowest reading from the latest pickup up to `last`. Oil may have been stolen before then, so
// that time says nothing about the kitchen.
fn History.lowest_by(self, last: Reading) -> Reading {
  proved require stands(@readings, last)
  claim @readings.has(result) and filling_spec.is_lowest(@pickups, @readings, last, result)
  claim result == filling_spec.lowest(@pickups, @readings, last)

  @uncorrected()
      .filter(
        it => it.day <= last.day and not @pickups.any(pickup => it.day < pickup.day <= last.day)
      )
      .min_by(it => (it.liters, -it.day.day_number()))
    else panic("`last` is among them")
}

fn Stretch.new(start: Reading, end: Date, found: Int, is_halved: Bool = false) -> Stretch {
  Stretch { gained: found - start.liters, days: time.days_between(start.day, end), is_halved }
}

// A stretch that shows no new oil says nothing about the kitchen, since its oil may have been
// stolen. Returns none if too few days are left.
fn rate_of(stretches: [Stretch]) -> Rate? {
  proved require every stretch in stretches { stretch.days >= 0 }
  proved require stretches.sum(stretch => stretch.days) < 4_000_000  // The calendar has fewer days.
  claim is_rate_of(stretches, result)
  claim if result is not none { stretches.sum(stretch => stretch.days) >= least_days }
  claim never panics

  gains = stretches.filter(stretch => stretch.gained > 0)
  proof gains_add_up(stretches)
  prove every stretch in gains { stretch.days >= 0 and days_filling(stretch) >= 0 }
  prove gains.sum(stretch => stretch.days) < 4_000_000
  if gains.sum(stretch => stretch.days) < least_days { return none }
  Rate { liters: gains.sum(stretch => stretch.gained), days: u32(gains.sum(days_filling)) }
}

// Nobody knows when a drum that was found full had filled, so we take it to be halfway.
fn days_filling(stretch: Stretch) -> Int {
  if stretch.is_halved { stretch.days.ceil_div(2) } else { stretch.days }
}

// ## The forecast

fn forecast_from(size: DrumSize, last: Reading, rate: Rate, today: Date) -> Forecast {
  claim min(size, last.liters) <= result.today <= size
  claim agrees_with_day_named(size, result, today)
  claim result.rate == rate and fills_from(size, last, today, result)

  read_on = today_if_dated_ahead(last.day, today)
  days_since = time.days_between(read_on, today)
  proof is_full_from_the_day_named(size, last.liters, rate, days_since)
  Forecast {
    rate,
    start: Reading { day: read_on, liters: last.liters },
    today: liters_after(size, last.liters, rate, days_since),
    full_on: read_on.plus_days(days_to_fill(size, last.liters, rate)) else end_of_calendar,
  }
}

fn liters_after(size: DrumSize, start: Liters, rate: Rate, days: Size) -> Liters {
  Int(min(i128(size), i128(start) + i128(rate.liters) * days / rate.days))
}

fn days_to_fill(size: DrumSize, start: Liters, rate: Rate) -> Int {
  if start >= size { return 0 }
  ((size - start) * rate.days).ceil_div(rate.liters)
}
