// Steps toward the claims in filling.stet and filling_rules.stet. None of this runs.
part of filling

// ## One more reading

// Whether `after` is the same history as `before`, but for one more reading. That's its latest, and
// it corrects any other for its day.
spec fn adds_a_reading(before: History, after: History) -> Bool {
  after.size == before.size
    and identical(after.pickups, before.pickups)
    and after.readings.size > 0
    and after.readings[0] == after.latest
    and identical(after.readings[1..], before.readings)
}

// The new reading found the drum full, on a later day than any other.
proof fn full_reading_never_delays(before: History, after: History, today: Date) {
  require adds_a_reading(before, after)
  require after.latest.liters == after.size and before.latest.day < after.latest.day
  require every pickup in before.pickups {
    any reading in before.readings { reading.day == pickup.day }
  }

  claim if before.estimate(today).forecast is not none {
    after.estimate(today).forecast is not none
  }

  claim is_no_less_urgent(before.estimate(today), after.estimate(today))

  (size, latest, full) = (before.size, before.latest, after.latest)
  full_reading_keeps_the_rest(before, after)
  goes_by_its_news(before, today)
  goes_by_its_news(after, today)

  // If it had already been seen full, nothing changes.
  if latest.liters >= size {
    prove before.first_found_full() is not none
    news_is_kept(before, after, today)
    return
  }

  // Nor does anything if it was expected to be full by then.
  prove before.last_with_room() == latest and before.first_found_full() is none
  prove before.latest_news(today) == latest
  rate_is_kept(before, after, latest)
  rate = before.rate_learned_by(latest) else return
  if days_to_fill(size, latest.liters, rate)
      <= time.days_between(latest.day, today_if_dated_ahead(full.day, today)) {
    prove after.latest_news(today) == latest
    return
  }

  // Otherwise it has filled sooner than expected.
  prove after.latest_news(today) == full
  higher_level_keeps_the_rate(before, after)
  faster = after.rate_learned_by(full) else return
  prove forecast_from(size, full, faster, today).full_on == today_if_dated_ahead(full.day, today)
  prove today_if_dated_ahead(full.day, today) <= forecast_from(size, latest, rate, today).full_on
}

// The new reading found the drum full today, and takes the place of another.
proof fn full_correction_never_delays(before: History, after: History, today: Date) {
  require adds_a_reading(before, after)
  require after.latest == Reading { day: today, liters: after.size }
  require before.latest.day == today and before.latest.liters <= before.size
  claim is_no_less_urgent(before.estimate(today), after.estimate(today))

  // A drum that had room today wasn't yet due, and now it is.
  if before.latest.liters < before.size {
    prove if filling_spec.day_full(before.estimate(today)) is some(day) { today <= day }
    full_drum_is_due(after, today)
    return
  }

  // Otherwise the same has been said twice.
  repeat_keeps_the_rest(before, after)
  news_is_kept(before, after, today)
  goes_by_its_news(before, today)
  goes_by_its_news(after, today)
}

// Saying again that a drum is full changes neither the reading that it goes by nor its rate.
proof fn news_is_kept(before: History, after: History, today: Date) {
  spec last = before.latest_news(today)

  require adds_a_reading(before, after)
  require before.latest.liters >= before.size and after.latest.liters >= after.size
  require before.latest.day < after.latest.day or before.latest == after.latest
  require after.last_with_room() == before.last_with_room()
  require after.first_found_full() == before.first_found_full()

  claim after.latest_news(today) == last
  claim after.rate_learned_by(last) == before.rate_learned_by(last)

  if before.last_with_room() is some(with_room) { rate_is_kept(before, after, with_room) }
  rate_is_kept(before, after, last)
}

// What was learned by the `last` reading stays so, if the new one comes later or repeats another.
proof fn rate_is_kept(before: History, after: History, last: Reading) {
  require adds_a_reading(before, after) and stands(before.readings, last)
  require before.latest.day < after.latest.day or before.latest == after.latest
  claim stands(after.readings, last) and after.first == before.first
  claim after.lowest_by(last) == before.lowest_by(last)
  claim after.rate_learned_by(last) == before.rate_learned_by(last)

  prove every reading in after.readings {
    if reading.day <= last.day {
      before.readings.has(reading)
        and stands(before.readings, reading) == stands(after.readings, reading)
    }
  }

  prove after.first == before.first
  prove filling_spec.is_lowest(after.pickups, after.readings, last, before.lowest_by(last))
  prove after.lowest_by(last) == before.lowest_by(last)
  prove identical(after.stretches_by_spec(last), before.stretches_by_spec(last))
}

// A repeat of the latest reading moves neither the last with room nor the first that was full.
proof fn repeat_keeps_the_rest(before: History, after: History) {
  require adds_a_reading(before, after) and before.latest == after.latest
  claim after.last_with_room() == before.last_with_room()
  claim after.first_found_full() == before.first_found_full()

  (size, readings, more) = (before.size, before.readings, after.readings)
  prove every reading in more { readings.has(reading) }
  prove every reading in readings { stands(readings, reading) == stands(more, reading) }
  prove every reading in readings {
    is_full_since(size, readings, reading) == is_full_since(size, more, reading)
  }
}

// Nor does a later reading that's full, unless it's the first.
proof fn full_reading_keeps_the_rest(before: History, after: History) {
  require adds_a_reading(before, after)
  require after.latest.liters == after.size and before.latest.day < after.latest.day
  claim after.last_with_room() == before.last_with_room()
  claim after.first_found_full() == (before.first_found_full() else after.latest)

  (size, readings, more) = (before.size, before.readings, after.readings)
  prove every reading in readings { stands(readings, reading) == stands(more, reading) }
  prove every reading in readings {
    is_full_since(size, readings, reading) == is_full_since(size, more, reading)
  }

  prove is_full_since(size, more, after.latest)
}

// A later, higher level leaves a known drum known. Only the final stretch changes, and it gains
// both oil and days.
proof fn higher_level_keeps_the_rate(before: History, after: History) {
  require adds_a_reading(before, after)
  require before.latest.day < after.latest.day and before.latest.liters < after.latest.liters
  require every pickup in before.pickups { pickup.day <= before.latest.day }
  require before.rate_learned_by(before.latest) is not none
  claim after.rate_learned_by(after.latest) is not none

  (first, latest, higher) = (before.first, before.latest, after.latest)
  rate_is_kept(before, after, latest)
  low = after.lowest_by(latest)
  prove filling_spec.is_lowest(after.pickups, after.readings, higher, low)
  prove after.lowest_by(higher) == low

  filter_same(
    after.pickups,
    it => first.day < it.day <= higher.day,
    it => first.day < it.day <= latest.day,
  )
  (shorter, longer) = (after.stretches_by_spec(latest), after.stretches_by_spec(higher))
  at = filling_spec.in_order(after.pickups, first, latest).size
  prove longer == shorter[..at] + [longer[at]]
  prove longer[at].gained > shorter[at].gained and longer[at].days > shorter[at].days >= 0
  prove filling_spec.shows_rate(shorter)
  prove filling_spec.shows_rate(longer)
}

// ## One history

// An estimate depends on nothing but the latest news and the rate that was learned by then. So two
// histories that agree on those have the same one.
proof fn goes_by_its_news(history: History, today: Date) {
  spec found = history.estimate(today)
  spec last = history.latest_news(today)

  claim if history.rate_learned_by(last) is some(rate) {
    found.forecast == forecast_from(history.size, last, rate, today) and found.found_full_on is none
  } else {
    found.forecast is none
      and if last.liters >= history.size {
        found.found_full_on == today_if_dated_ahead(last.day, today)
      } else {
        found.found_full_on is none
      }
  }
}

// A drum is estimated to be full once it has had the days that it needs.
proof fn foreseen_drum_is_full(size: DrumSize, last: Reading, rate: Rate, today: Date) {
  spec days_since = time.days_between(today_if_dated_ahead(last.day, today), today)

  require days_to_fill(size, last.liters, rate) <= days_since

  claim forecast_from(size, last, rate, today).today == size

  is_full_from_the_day_named(size, last.liters, rate, days_since)
}

// A drum that was last seen full is due by today, whether or not it's known.
proof fn full_drum_is_due(history: History, today: Date) {
  require history.latest.liters >= history.size
  claim filling_spec.day_full(history.estimate(today)) is some(day) and day <= today

  goes_by_its_news(history, today)
  last = history.latest_news(today)
  rate = history.rate_learned_by(last) else return
  days_since = time.days_between(today_if_dated_ahead(last.day, today), today)
  is_full_from_the_day_named(history.size, last.liters, rate, days_since)
  prove forecast_from(history.size, last, rate, today).today == history.size
  prove days_to_fill(history.size, last.liters, rate) <= days_since
  prove forecast_from(history.size, last, rate, today).full_on <= today
}

// This is `empty_report_is_believed` for a history in which no pickup is more than `span` days
// after any reading.
proof fn empty_reading_is_believed(history: History, empty: Reading, span: Size, today: Date) {
  spec found = history.estimate(today)

  require stands(history.readings, empty) and empty.liters == 0
  require every pickup in history.pickups { pickup.day <= empty.day }
  require every pickup in history.pickups {
    every reading in history.readings { time.days_between(reading.day, pickup.day) <= span }
  }

  claim if found.forecast is some(known) {
    known.rate.liters >= known.start.liters
      and found.latest is some(seen)
      and known.rate.days <= span + time.days_between(empty.day, seen.day)
  }

  goes_by_its_news(history, today)
  last = history.latest_news(today)
  prove empty.day <= last.day <= history.latest.day
  low = history.lowest_by(last)
  prove is_since_pickup(history.pickups, last, empty)
  prove low.liters == 0 and empty.day <= low.day
  rate = history.rate_learned_by(last) else return
  only_pickups_add_days(history, last, rate, span)
  prove found.latest == history.latest
    and forecast_from(history.size, last, rate, today).start.liters == last.liters
}

// A rate has all the oil of the final stretch, and no days but that one's and the pickups' `span`.
proof fn only_pickups_add_days(history: History, last: Reading, rate: Rate, span: Size) {
  require stands(history.readings, last) and history.rate_learned_by(last) == rate
  require every pickup in history.pickups {
    time.days_between(history.first.day, pickup.day) <= span
  }

  spec low = history.lowest_by(last)
  claim rate.liters >= last.liters - low.liters
  claim rate.days <= span + time.days_between(low.day, last.day)

  first = history.first
  ends = filling_spec.in_order(history.pickups, first, last)
  prove ends.is_empty() or history.pickups.has(ends[ends.size - 1])
  prove time.days_between(first.day, filling_spec.start_of(first, ends, ends.size).day) <= span
  all = history.stretches_that_count(last)
  rate_is_bounded(all, rate)
  prove all[all.size - 1].gained == last.liters - low.liters
}

// A drum that was emptied twice has one stretch, and its forecast starts at the second pickup.
proof fn two_pickups_make_one_stretch(size: DrumSize, pickups: [Pickup], today: Date) {
  require pickups.size == 2 and pickups[0].left == 0 and pickups[1].left == 0

  spec days = time.days_between(pickups[1].day, pickups[0].day)
  spec first = Reading { day: pickups[1].day, liters: 0 }
  spec last = Reading { day: pickups[0].day, liters: 0 }

  require pickups[0].pumped > 0 and days >= 3

  claim estimate(size, pickups, [], today).forecast is some(known)
    and known.rate.liters == pickups[0].pumped
    and known.rate.days == (if pickups[0].pumped >= size { (days + 1) / 2 } else { days })
    and known == forecast_from(size, last, known.rate, today)

  prove readings_of(size, pickups, after_pickups([], pickups)) == [last, first]
  prove pickups.filter(it => first.day < it.day <= last.day) == [pickups[0]]
  prove filling_spec.in_order(pickups, first, last) == [pickups[0]]
  stretch = Stretch { gained: pickups[0].pumped, days, is_halved: pickups[0].pumped >= size }
  readings = readings_of(size, pickups, after_pickups([], pickups))
  history = History.of(size, pickups, readings) else return
  prove history.first == first and history.latest == last
  prove history.lowest_by(last) == last
  prove filling_spec.stretches(size, pickups, first, last, last)
    == [stretch, Stretch { gained: 0, days: 0, is_halved: false }]
  prove history.rate_learned_by(last) is some(rate)
    and rate.liters == stretch.gained
    and rate.days == days_filling(stretch)
}

// ## Sums

// A rate has no more days than its stretches, and no less oil than any one of them.
proof fn rate_is_bounded(all: [Stretch], rate: Rate) {
  require is_rate_of(all, rate) and every stretch in all { stretch.days >= 0 }
  claim rate.days <= all.sum(stretch => stretch.days)
  claim every stretch in all { stretch.gained <= rate.liters }

  gains_add_up(all)
}

// Rounding down never makes a later day's level lower.
proof fn level_never_falls(rate: Rate, days: Size, more_days: Size) {
  require days <= more_days
  claim rate.liters * days / rate.days <= rate.liters * more_days / rate.days
}

// Halving leaves no more days than there were, but at least one, so that they make a `Rate`.
proof fn gains_add_up(all: [Stretch]) {
  spec gains = all.filter(stretch => stretch.gained > 0)
  spec days = gains.sum(stretch => stretch.days)

  require every stretch in all { stretch.days >= 0 }

  claim 0 <= gains.sum(days_filling) <= days <= all.sum(stretch => stretch.days)
  claim if days > 0 {
    gains.sum(days_filling) > 0 and gains.sum(stretch => stretch.gained) > 0
  }
}
