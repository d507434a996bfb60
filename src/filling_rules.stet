// What's proved of the estimator beyond its own claims, such as how one more reading can change an
// estimate. None of this runs.
part of filling

// Wherever it comes among the levels, one that's dated before a pickup changes nothing at all. Nor
// does one for the pickup's own day.
pub proof fn old_level_changes_nothing(
  size: DrumSize,
  pickups: [Pickup],
  without: [Level],
  with_old: [Level],
  at: Size,
  today: Date,
) {
  require at < with_old.size and without == with_old[..at] + with_old[at + 1..]
  require any pickup in pickups { with_old[at].day <= pickup.day }
  claim estimate(size, pickups, with_old, today) == estimate(size, pickups, without, today)

  prove after_pickups(with_old, pickups) == after_pickups(without, pickups)
}

// Nobody is punished for saying that their drum is full: it stays known, and no less urgent.
pub proof fn full_report_never_delays(
  size: DrumSize,
  pickups: [Pickup],
  without: [Level],
  with_full: [Level],
  today: Date,
) {
  spec before = estimate(size, pickups, without, today)
  spec after = estimate(size, pickups, with_full, today)

  require pickups.size <= 4_000_000 and with_full.size <= 4_000_000  // The calendar has fewer days.
  require with_full.size > 0 and with_full[0].percent == 100 and without == with_full[1..]
  require every level in without { level.day < with_full[0].day }

  claim if before.forecast is not none { after.forecast is not none }
  claim is_no_less_urgent(before, after)

  if any pickup in pickups { with_full[0].day <= pickup.day } {
    old_level_changes_nothing(size, pickups, without, with_full, 0, today)
    return
  }

  readings = readings_of(size, pickups, after_pickups(without, pickups))
  more = readings_of(size, pickups, after_pickups(with_full, pickups))
  history = History.of(size, pickups, readings) else return
  longer = History.of(size, pickups, more) else return
  prove identical(more[1..], readings) and every reading in readings { reading.day < more[0].day }
  prove longer.latest == more[0]
  full_reading_never_delays(history, longer, today)
}

// That goes for a report that corrects one of today's, too, though the drum may then be unknown.
pub proof fn full_report_today_never_delays(
  size: DrumSize,
  pickups: [Pickup],
  without: [Level],
  with_full: [Level],
  today: Date,
) {
  require pickups.size <= 4_000_000 and with_full.size <= 4_000_000
  require with_full == [Level { day: today, percent: 100 }] + without
  require every level in without { level.day <= today }
  claim is_no_less_urgent(
    estimate(size, pickups, without, today),
    estimate(size, pickups, with_full, today),
  )

  if any pickup in pickups { today <= pickup.day } {
    old_level_changes_nothing(size, pickups, without, with_full, 0, today)
    return
  }

  if every level in without { level.day < today } {
    full_report_never_delays(size, pickups, without, with_full, today)
    return
  }

  readings = readings_of(size, pickups, after_pickups(without, pickups))
  more = readings_of(size, pickups, after_pickups(with_full, pickups))
  prove every reading in readings {
    reading.day <= today and (reading.day < today or reading.liters <= size)
  }

  prove any reading in readings { reading.day == today }

  history = History.of(size, pickups, readings) else return
  longer = History.of(size, pickups, more) else return
  full_correction_never_delays(history, longer, today)
}

// Once a drum has been seen `empty`, all the oil that it then shows counts, and the only days that
// count are those since then and those between its pickups. So a theft can't hide a fast drum.
pub proof fn empty_report_is_believed(
  size: DrumSize,
  pickups: [Pickup],
  levels: [Level],
  empty: Reading,
  pickups_from: Date,
  pickups_until: Date,
  today: Date,
) {
  spec found = estimate(size, pickups, levels, today)

  require stands(filling_spec.readings(size, pickups, levels), empty) and empty.liters == 0
  require pickups_from <= pickups_until <= empty.day
  require every pickup in pickups { pickups_from <= pickup.day <= pickups_until }

  claim if found.forecast is some(known) {
    known.rate.liters >= known.start.liters
      and found.latest is some(seen)
      and known.rate.days
        <= time.days_between(pickups_from, pickups_until) + time.days_between(empty.day, seen.day)
  }

  readings = readings_of(size, pickups, after_pickups(levels, pickups))
  span = time.days_between(pickups_from, pickups_until)
  prove readings == filling_spec.readings(size, pickups, levels)
  prove every pickup in pickups {
    every reading in readings { time.days_between(reading.day, pickup.day) <= span }
  }

  history = History.of(size, pickups, readings) else return
  empty_reading_is_believed(history, empty, span, today)
}

// However many readings there are, a drum is unknown if they all fall on three days in a row.
pub proof fn short_history_is_unknown(
  size: DrumSize,
  pickups: [Pickup],
  levels: [Level],
  start: time.DayNumber,
  today: Date,
) {
  require every pickup in pickups { start <= pickup.day.day_number() <= start + 2 }
  require every level in levels { start <= level.day.day_number() <= start + 2 }
  claim estimate(size, pickups, levels, today).forecast is none

  prove every reading in readings_of(size, pickups, after_pickups(levels, pickups)) {
    start <= reading.day.day_number() <= start + 2
  }
}

// A drum isn't unknown for ever: it's known once it has been emptied twice, three days apart.
pub proof fn two_pickups_are_enough(size: DrumSize, pickups: [Pickup], today: Date) {
  require pickups.size == 2 and pickups[0].left == 0 and pickups[1].left == 0
  require pickups[0].pumped > 0
  require pickups[0].day.day_number() >= pickups[1].day.day_number() + 3
  claim estimate(size, pickups, [], today).forecast?.rate.liters == pickups[0].pumped

  two_pickups_make_one_stretch(size, pickups, today)
}

// A drum that stood full may have filled long before, so it isn't given as long again.
pub proof fn full_drum_is_due_in_half_the_time(size: DrumSize, pickups: [Pickup], today: Date) {
  spec days = time.days_between(pickups[1].day, pickups[0].day)

  require pickups.size == 2 and pickups[0].left == 0 and pickups[1].left == 0
  require pickups[0].pumped >= size and days >= 3

  claim estimate(size, pickups, [], today).forecast is some(known)
    and time.days_between(pickups[0].day, known.full_on) <= (days + 1) / 2

  two_pickups_make_one_stretch(size, pickups, today)
  known = estimate(size, pickups, [], today).forecast else return
  is_full_from_the_day_named(size, 0, known.rate, known.rate.days)
  prove days_to_fill(size, 0, known.rate) <= known.rate.days
}

// The day that's named is the first on which the estimated level reaches the top.
pub proof fn is_full_from_the_day_named(size: DrumSize, start: Liters, rate: Rate, days: Size) {
  claim (liters_after(size, start, rate, days) == size) == (days >= days_to_fill(size, start, rate))
}

// On any later day, the drum holds no less than today, and is full just if the day named has come.
pub proof fn later_levels_agree(size: DrumSize, known: Forecast, today: Date, day: Date) {
  require known.start.day <= today <= day and fills_from(size, known.start, today, known)
  claim filling_spec.held_on(size, known, day) >= known.today
  claim filling_spec.agrees_on(size, known, day, filling_spec.held_on(size, known, day))

  days = time.days_between(known.start.day, day)
  full_after = time.days_between(known.start.day, known.full_on)
  level_never_falls(known.rate, time.days_between(known.start.day, today), days)
  if days >= full_after {
    level_never_falls(known.rate, full_after, days)
  } else {
    level_never_falls(known.rate, days, full_after - 1)
  }
}
