// Steps toward the claims in filling.stet and filling_rules.stet. None of this runs.
part of filling

// Here `more` is the `readings` and a later one that found the drum full.
proof fn full_reading_never_delays(
  size: DrumSize,
  pickups: [Pickup],
  readings: [Reading],
  more: [Reading],
  today: Date,
) {
  spec before = estimate_from(size, pickups, readings, today)
  spec after = estimate_from(size, pickups, more, today)

  require every pickup in pickups {
    any reading in readings { reading.day == pickup.day }
  }

  require more.size > 0 and more[0].liters == size and readings == more[1..]
  require every reading in readings { reading.day < more[0].day }

  claim if before.forecast is not none { after.forecast is not none }
  claim is_no_less_urgent(before, after)

  latest = readings.max_by(reading => reading.day) else return
  first = readings.min_by(reading => reading.day) else return
  prove more.max_by(reading => reading.day) == more[0]
  prove more.min_by(reading => reading.day) == first
  full_reading_keeps_the_rest(size, readings, more)

  // If it had already been seen full, nothing changes.
  if latest.liters >= size {
    prove first_found_full(size, readings) is not none
    if last_with_room(size, readings) is some(with_room) {
      lowest_is_kept(pickups, readings, more, with_room)
    }

    lowest_is_kept(
      pickups,
      readings,
      more,
      news_of_full_drum(size, pickups, readings, first, today),
    )
    prove news_of_full_drum(size, pickups, more, first, today)
      == news_of_full_drum(size, pickups, readings, first, today)
    prove after.forecast == before.forecast and after.found_full_on == before.found_full_on
    return
  }

  // Nor does anything if it was expected to be full by then.
  prove last_with_room(size, readings) == latest and first_found_full(size, readings) is none
  low = lowest(pickups, readings, latest)
  lowest_is_kept(pickups, readings, more, latest)
  rate = rate_between(size, first, low, latest, pickups) else return
  if days_to_fill(size, latest.liters, rate)
      <= time.days_between(latest.day, min(more[0].day, today)) {
    prove news_of_full_drum(size, pickups, more, first, today) == latest
    goes_by_its_news(size, pickups, readings, first, latest, today)
    goes_by_its_news(size, pickups, more, first, latest, today)
    prove after.forecast == before.forecast
    return
  }

  // Otherwise it has filled sooner than expected.
  prove news_of_full_drum(size, pickups, more, first, today) == more[0]
  prove filling_spec.is_lowest(pickups, more, more[0], low)
  prove lowest(pickups, more, more[0]) == low
  early_full_reading_is_sooner(size, pickups, first, low, latest, more[0], rate, today)
  goes_by_its_news(size, pickups, readings, first, latest, today)
  goes_by_its_news(size, pickups, more, first, more[0], today)
}

// Here the reading that found the drum full is today's, and takes the place of another.
proof fn full_correction_never_delays(
  size: DrumSize,
  pickups: [Pickup],
  readings: [Reading],
  more: [Reading],
  today: Date,
) {
  spec before = estimate_from(size, pickups, readings, today)
  spec after = estimate_from(size, pickups, more, today)

  require more == [Reading { day: today, liters: size }] + readings
  require every reading in readings {
    reading.day <= today and (reading.day < today or reading.liters <= size)
  }

  require any reading in readings { reading.day == today }

  claim is_no_less_urgent(before, after)

  latest = readings.max_by(reading => reading.day) else return
  first = readings.min_by(reading => reading.day) else return
  prove latest.day == today and more.max_by(reading => reading.day) == more[0]

  // A drum that had room today wasn't yet due, and now it is.
  if latest.liters < size {
    prove if filling_spec.day_full(before) is some(day) { today <= day }
    full_drum_is_due(size, pickups, more, today)
    return
  }

  // Otherwise the same has been said twice.
  prove latest == more[0]
  prove more.min_by(reading => reading.day) == first
  repeat_keeps_the_rest(size, readings, more)
  if last_with_room(size, readings) is some(with_room) {
    lowest_is_kept(pickups, readings, more, with_room)
  }

  prove news_of_full_drum(size, pickups, more, first, today)
    == news_of_full_drum(size, pickups, readings, first, today)
  last = news_of_full_drum(size, pickups, readings, first, today)
  lowest_is_kept(pickups, readings, more, last)
  goes_by_its_news(size, pickups, readings, first, last, today)
  goes_by_its_news(size, pickups, more, first, last, today)
}

proof fn goes_by_its_news(
  size: DrumSize,
  pickups: [Pickup],
  readings: [Reading],
  first: Reading,
  last: Reading,
  today: Date,
) {
  spec found = estimate_from(size, pickups, readings, today)

  require readings.min_by(reading => reading.day) == first and first.day <= last.day
  require readings.max_by(reading => reading.day) is some(latest)
    and last
      == if latest.liters >= size {
        news_of_full_drum(size, pickups, readings, first, today)
      } else {
        latest
      }

  claim if rate_between(size, first, lowest(pickups, readings, last), last, pickups) is some(rate) {
    found.forecast == forecast_from(size, last, rate, today) and found.found_full_on is none
  } else {
    found.forecast is none
      and if last.liters >= size {
        found.found_full_on == min(last.day, today)
      } else {
        found.found_full_on is none
      }
  }
}

proof fn full_drum_is_due(size: DrumSize, pickups: [Pickup], readings: [Reading], today: Date) {
  require readings.max_by(reading => reading.day) is some(latest) and latest.liters >= size
  claim filling_spec.day_full(estimate_from(size, pickups, readings, today)) is some(day)
    and day <= today

  first = readings.min_by(reading => reading.day) else return
  last = news_of_full_drum(size, pickups, readings, first, today)
  goes_by_its_news(size, pickups, readings, first, last, today)
  rate = rate_between(size, first, lowest(pickups, readings, last), last, pickups) else return
  is_full_from_the_day_named(
    size,
    last.liters,
    rate,
    time.days_between(min(last.day, today), today),
  )
  prove forecast_from(size, last, rate, today).today == size
}

proof fn lowest_is_kept(pickups: [Pickup], readings: [Reading], more: [Reading], last: Reading) {
  require more.size > 0 and readings == more[1..] and stands(readings, last)
  require last.day < more[0].day or stands(readings, more[0])
  claim stands(more, last) and lowest(pickups, more, last) == lowest(pickups, readings, last)

  prove every reading in more {
    if reading.day <= last.day {
      readings.has(reading) and stands(readings, reading) == stands(more, reading)
    }
  }

  prove filling_spec.is_lowest(pickups, more, last, lowest(pickups, readings, last))
}

proof fn repeat_keeps_the_rest(size: DrumSize, readings: [Reading], more: [Reading]) {
  require more.size > 0 and readings == more[1..] and stands(readings, more[0])
  claim last_with_room(size, more) == last_with_room(size, readings)
  claim first_found_full(size, more) == first_found_full(size, readings)

  prove every reading in more { readings.has(reading) }
  prove every reading in readings { stands(readings, reading) == stands(more, reading) }
  prove every reading in readings {
    is_full_since(size, readings, reading) == is_full_since(size, more, reading)
  }
}

proof fn full_reading_keeps_the_rest(size: DrumSize, readings: [Reading], more: [Reading]) {
  require more.size > 0 and more[0].liters == size and readings == more[1..]
  require every reading in readings { reading.day < more[0].day }
  claim last_with_room(size, more) == last_with_room(size, readings)
  claim first_found_full(size, more) == (first_found_full(size, readings) else more[0])

  prove every reading in readings { stands(readings, reading) == stands(more, reading) }
  prove every reading in readings {
    is_full_since(size, readings, reading) == is_full_since(size, more, reading)
  }

  prove is_full_since(size, more, more[0])
}

proof fn early_full_reading_is_sooner(
  size: DrumSize,
  pickups: [Pickup],
  first: Reading,
  low: Reading,
  latest: Reading,
  full: Reading,
  rate: Rate,
  today: Date,
) {
  require pickups.all(pickup => pickup.day <= low.day)
  require first.day <= low.day <= latest.day < full.day
    and latest.liters < size
    and full.liters == size
  require rate_between(size, first, low, latest, pickups) == rate
  require days_to_fill(size, latest.liters, rate)
    > time.days_between(latest.day, min(full.day, today))
  claim rate_between(size, first, low, full, pickups) is some(faster)
    and forecast_from(size, full, faster, today).full_on
      <= forecast_from(size, latest, rate, today).full_on

  later_level_keeps_the_rate(size, pickups, first, low, latest, full)
  faster = rate_between(size, first, low, full, pickups) else return
  prove forecast_from(size, full, faster, today).full_on == min(full.day, today)
}

// Only the final stretch changes, and it gains both oil and days.
proof fn later_level_keeps_the_rate(
  size: DrumSize,
  pickups: [Pickup],
  first: Reading,
  low: Reading,
  latest: Reading,
  full: Reading,
) {
  spec before = filling_spec.stretches(size, pickups, first, low, latest)
  spec after = filling_spec.stretches(size, pickups, first, low, full)

  require every pickup in pickups { pickup.day <= low.day }
  require first.day <= low.day <= latest.day < full.day and latest.liters < full.liters

  claim if filling_spec.shows_rate(before) { filling_spec.shows_rate(after) }

  filter_same(pickups, it => first.day < it.day <= full.day, it => first.day < it.day <= latest.day)
  ends = filling_spec.in_order(pickups, first, latest)
  (earlier, short, long) = (before[..ends.size], before[ends.size], after[ends.size])
  prove after == earlier + [long]
  prove long.gained > short.gained and long.days > short.days >= 0
}

// No pickup is more than `span` days after any reading.
proof fn empty_reading_is_believed(
  size: DrumSize,
  pickups: [Pickup],
  readings: [Reading],
  empty: Reading,
  span: Size,
  today: Date,
) {
  spec found = estimate_from(size, pickups, readings, today)

  require stands(readings, empty) and empty.liters == 0
  require every pickup in pickups { pickup.day <= empty.day }
  require every pickup in pickups {
    every reading in readings { time.days_between(reading.day, pickup.day) <= span }
  }

  claim if found.forecast is some(known) {
    known.rate.liters >= known.start.liters
      and found.latest is some(seen)
      and known.rate.days <= span + time.days_between(empty.day, seen.day)
  }

  latest = readings.max_by(reading => reading.day) else return
  first = readings.min_by(reading => reading.day) else return
  last = if latest.liters >= size {
    news_of_full_drum(size, pickups, readings, first, today)
  } else {
    latest
  }

  prove is_latest_news(size, pickups, readings, first, today, last)
  prove empty.day <= last.day <= latest.day
  goes_by_its_news(size, pickups, readings, first, last, today)
  low = lowest(pickups, readings, last)
  prove is_since_pickup(pickups, last, empty)
  prove low.liters == 0 and empty.day <= low.day
  rate = rate_between(size, first, low, last, pickups) else return
  only_pickups_add_days(size, pickups, first, low, last, rate, span)
  prove found.latest == latest
    and forecast_from(size, last, rate, today).start.liters == last.liters
}

proof fn only_pickups_add_days(
  size: DrumSize,
  pickups: [Pickup],
  first: Reading,
  low: Reading,
  last: Reading,
  rate: Rate,
  span: Size,
) {
  require first.day <= low.day and is_since_pickup(pickups, last, low)
  require every pickup in pickups { time.days_between(first.day, pickup.day) <= span }
  require rate_between(size, first, low, last, pickups) == rate
  claim rate.liters >= last.liters - low.liters
  claim rate.days <= span + time.days_between(low.day, last.day)

  ends = filling_spec.in_order(pickups, first, last)
  prove ends.is_empty() or pickups.has(ends[ends.size - 1])
  prove time.days_between(first.day, filling_spec.start_of(first, ends, ends.size).day) <= span
  all = stretches_between(size, first, low, last, pickups)
  rate_is_bounded(all, rate)
  prove all[all.size - 1].gained == last.liters - low.liters
}

proof fn rate_is_bounded(all: [Stretch], rate: Rate) {
  require is_rate_of(all, rate) and every stretch in all { stretch.days >= 0 }
  claim rate.days <= all.sum(stretch => stretch.days)
  claim every stretch in all { stretch.gained <= rate.liters }

  gains_add_up(all)
}

proof fn level_never_falls(rate: Rate, days: Size, more_days: Size) {
  require days <= more_days
  claim rate.liters * days / rate.days <= rate.liters * more_days / rate.days
}

proof fn gains_add_up(all: [Stretch]) {
  spec gains = all.filter(stretch => stretch.gained > 0)
  spec days = gains.sum(stretch => stretch.days)

  require every stretch in all { stretch.days >= 0 }

  claim 0 <= gains.sum(days_filling) <= days <= all.sum(stretch => stretch.days)
  claim if days > 0 {
    gains.sum(days_filling) > 0 and gains.sum(stretch => stretch.gained) > 0
  }
}

proof fn two_pickups_make_one_stretch(size: DrumSize, pickups: [Pickup], today: Date) {
  require pickups.size == 2 and pickups[0].left == 0 and pickups[1].left == 0

  spec days = time.days_between(pickups[1].day, pickups[0].day)
  spec first = Reading { day: pickups[1].day, liters: 0 }
  spec last = Reading { day: pickups[0].day, liters: 0 }

  require pickups[0].pumped > 0 and days >= 3

  claim estimate(size, pickups, [], today).forecast is some(known)
    and known.rate.liters == pickups[0].pumped
    and known.rate.days == (if pickups[0].pumped >= size { (days + 1) / 2 } else { days })
    and known == forecast_from(size, last, known.rate, today)

  prove readings_of(size, pickups, after_pickups([], pickups)) == [last, first]
  prove pickups.filter(it => first.day < it.day <= last.day) == [pickups[0]]
  prove filling_spec.in_order(pickups, first, last) == [pickups[0]]
  stretch = Stretch { gained: pickups[0].pumped, days, is_halved: pickups[0].pumped >= size }
  prove lowest(pickups, [last, first], last) == last
  prove filling_spec.stretches(size, pickups, first, last, last)
    == [stretch, Stretch { gained: 0, days: 0, is_halved: false }]
  prove rate_between(size, first, last, last, pickups) is some(rate)
    and rate.liters == stretch.gained
    and rate.days == days_filling(stretch)
}
