// A drum here holds 200 liters unless its test says otherwise, and the answers were worked out by
// hand.
import ./calendar { march }

fn pickup(day: Int, pumped: Liters, left: Liters = 0) -> Pickup {
  Pickup { day: march(day), pumped, left }
}

fn level(day: Int, percent: Percent) -> Level { Level { day: march(day), percent } }

fn on_the_20th(pickups: [Pickup], levels: [Level] = []) -> Forecast? {
  estimate(200, pickups, levels, march(20)).forecast
}

test "the rate is what was pumped since the first pickup, over the days between" {
  known = on_the_20th([pickup(16, 90), pickup(1, 200), pickup(8, 60)]) else panic("it's known")
  expect known == Forecast {
    rate: Rate { liters: 150, days: 15 },
    start: Reading { day: march(16), liters: 0 },
    today: 40,
    full_on: Date { year: 2027, month: 4, day: 5 },
  }

  expect known.liters_on(200, march(21)) == 50
}

test "oil that's left behind is still in the drum, and isn't counted as new twice" {
  known =
    on_the_20th([pickup(6, 100, left: 30), pickup(16, 120, left: 60)]) else panic("it's known")
  expect known == Forecast {
    rate: Rate { liters: 150, days: 10 },
    start: Reading { day: march(16), liters: 60 },
    today: 120,
    full_on: march(26),
  }

  expect known.liters_on(200, march(21)) == 135
}

test "a level after the latest pickup corrects both the contents and the rate" {
  known = on_the_20th([pickup(4, 180), pickup(14, 100)], [level(19, 70), level(16, 10)])
    else panic("it's known")
  expect known == Forecast {
    rate: Rate { liters: 240, days: 15 },
    start: Reading { day: march(19), liters: 140 },
    today: 156,
    full_on: march(23),
  }

  expect known.liters_on(200, march(21)) == 172
}

test "a later day's level is rounded only once, and stops at the drum's size" {
  known = on_the_20th([pickup(15, 0), pickup(18, 50)]) else panic("it's known")
  expect known.today == 33 and known.full_on == march(30)
  expect [21, 23, 29, 30, 31].map(day => Int(known.liters_on(200, march(day))))
    == [50, 83, 183, 200, 200]
}

test "a level from before the latest pickup, or from its day, is left out" {
  pickups = [pickup(4, 180), pickup(14, 100)]
  expect on_the_20th(pickups, [level(each(1, 4, 13, 14), each(0, 100))]) == on_the_20th(pickups)
  expect on_the_20th([pickup(14, 100)], [level(2, 0)]) is none
}

test "it takes two readings, three days apart, to know a drum" {
  expect on_the_20th([]) is none and on_the_20th([pickup(10, 100)]) is none
  expect on_the_20th([pickup(10, 100)], [level(12, 15)]) is none
  expect on_the_20th([pickup(10, 100)], [level(13, 15)])?.today == 100
  expect on_the_20th([], [level(10, 10), level(13, 25)])?.today == 120
}

test "a rate takes three days in all, in stretches that show new oil" {
  pickups = [pickup(1, 0), pickup(3, 40), pickup(13, 0)]
  expect on_the_20th(pickups) is none
  expect on_the_20th(pickups, [level(14, 10)])?.rate == Rate { liters: 60, days: 3 }
}

test "a drum with no pickup learns from its lowest level to its last" {
  levels = [level(1, 10), level(5, 60), level(8, 0), level(11, 20)]
  expect on_the_20th([], levels)?.rate == Rate { liters: 40, days: 3 }
}

test "what the latest pickup left can be the lowest reading, and on a tie the latest is" {
  pickups = [pickup(1, 0), pickup(6, 10, left: 40)]
  rates = [21, 20, 19].map(low => on_the_20th(pickups, [level(16, low), level(20, 50)])?.rate)
  expect rates == [
    some(Rate { liters: 50 + 60, days: 5 + 14 }),
    Rate { liters: 50 + 60, days: 5 + 4 },
    Rate { liters: 50 + 62, days: 5 + 4 },
  ]
}

test "a level that was corrected the same day isn't the lowest" {
  levels = [level(10, 10), level(15, 30), level(15, 0), level(20, 50)]
  expect on_the_20th([], levels)?.rate == Rate { liters: 80, days: 10 }
}

test "a theft is only left out until the next pickup" {
  levels = [level(11, 0), level(15, 20)]
  expect on_the_20th([pickup(1, 0)], levels)?.rate == Rate { liters: 40, days: 4 }
  expect on_the_20th([pickup(1, 0), pickup(16, 50)], levels)?.rate == Rate { liters: 50, days: 15 }
}

test "after a theft, finding a drum full only counts if its new rate didn't foresee that" {
  levels = [level(1, 50), level(10, 0), level(14, 50)]  // It's expected to be full on the 18th.
  expect on_the_20th([], [level(19, 100)] + levels) == on_the_20th([], levels)
  expect on_the_20th([], [level(16, 100)] + levels)?.rate == Rate { liters: 200, days: 6 }
}

test "a drum whose level has only fallen is unknown" {
  expect on_the_20th([], [level(10, 60), level(15, 20)]) is none
}

test "a drum that has never been seen to gain oil is unknown, and not safe for ever" {
  expect on_the_20th([pickup(1, 50), pickup(10, 0)]) is none
  expect on_the_20th([pickup(1, 0)], [level(5, 0)]) is none
}

test "of two levels for one day, the first in the list counts" {
  expect on_the_20th([pickup(10, 100)], [level(20, 50), level(20, 100)])?.today == 100
  expect on_the_20th([pickup(10, 100)], [level(20, 100), level(20, 50)])?.today == 200
}

test "an overdue drum stays at its size, and keeps the day that it filled" {
  overdue = on_the_20th([pickup(1, 100), pickup(5, 160)]) else panic("it's known")
  expect (overdue.today, overdue.liters_on(200, march(21))) == (200, 200)
    and overdue.full_on == march(10)
}

test "saying that a drum is still full doesn't make it less urgent" {
  once = on_the_20th([pickup(10, 100)], [level(15, 100)])
  expect once?.full_on == march(15)
  expect on_the_20th([pickup(10, 100)], [level(19, 100), level(15, 100)]) == once
}

test "finding a drum full only counts if it wasn't expected to be full yet" {
  pickups = [pickup(1, 100), pickup(5, 160)]  // It's expected to be full on the 10th.
  expect on_the_20th(pickups, [level(each(10, 11, 20, 21), 100)]) == on_the_20th(pickups)
  early = on_the_20th(pickups, [level(9, 100)]) else panic("it's known")
  expect early.full_on == march(9) and early.rate == Rate { liters: 360, days: 8 }
}

test "an unknown drum goes by the day that it was first found full since it last had room" {
  found_full =
    estimate(200, [], [level(19, 100), level(18, 100), level(17, 90), level(9, 100)], march(20))
  expect found_full.forecast is none and found_full.found_full_on == march(18)
  expect estimate(200, [pickup(15, 0, left: 200)], [], march(20)).found_full_on == march(15)
  expect estimate(200, [], [level(21, 100)], march(20)).found_full_on == march(20)
  expect estimate(200, [], [level(19, 99), level(18, 100)], march(20)).found_full_on is none
}

test "a report of full that was corrected the same day doesn't make a drum overdue" {
  levels = [level(19, 100), level(15, 50), level(15, 100)]
  expect on_the_20th([pickup(10, 100)], levels)?.full_on == march(19)
}

test "a reading that a change of time zone has left in the future counts as today's" {
  expect on_the_20th([pickup(10, 100)], [level(each(21, 22), 100)])?.full_on == march(20)
  nearly_full = on_the_20th([pickup(11, 100)], [level(21, 95)]) else panic("it's known")
  expect (nearly_full.today, nearly_full.liters_on(200, march(21))) == (190, 200)
  expect nearly_full.full_on == march(21)
}

test "oil that's pumped after a drum is first found full isn't squeezed into the days before" {
  // This much can be left in a drum whose size was corrected afterward.
  pickups = [pickup(1, 50), pickup(5, 100, left: 200), pickup(15, 100, left: 200)]
  expect on_the_20th(pickups)?.rate == Rate { liters: 300, days: 2 }
}

test "a pickup finds a drum full if what it pumps and leaves come to its size" {
  expect on_the_20th([pickup(1, 0), pickup(10, 150, left: 50)])?.rate.days == 5
  expect on_the_20th([pickup(1, 0), pickup(10, 150, left: 49)])?.rate.days == 9
}

test "a stretch that ends in a level is never halved" {
  expect on_the_20th([pickup(1, 200)], [level(10, 100)])?.rate.days == 9
  expect on_the_20th([], [level(1, 0), level(10, 100)])?.rate.days == 9
}

test "a drum that would outlast the calendar is given its last day" {
  pickups = [Pickup { day: Date { year: 2025, month: 3, day: 1 }, pumped: 0 }, pickup(1, 1)]
  expect estimate(5_000, pickups, [], march(20)).forecast?.full_on == Date.of(9999, 12, 31)
}

type Gap = Int where 3 <= it <= 20
type Flow = Int where 1 <= it <= 10

test "a steady kitchen is learned exactly, whenever the truck comes" (
  flow: Flow,
  first: Gap,
  visits: List<(Gap, Percent)>,
  wait: Gap,
) {
  var day = march(1), held = 0
  var pickups: List<Pickup> = [Pickup { day, pumped: 77 }]
  for (gap, share_left) in [(first, Percent(0))] + visits {
    day = day.plus_days(gap) else panic("that's a date")
    held += flow * gap
    left = held * share_left / 200
    pickups.push(Pickup { day, pumped: held - left, left })
    held = left
  }

  today = day.plus_days(wait) else panic("that's a date")
  expect estimate(1_000, pickups, [], today).forecast?.today == held + flow * wait
}

// A thief leaves no more than the last pickup did. The final visit is a manager's look inside.
test "a steady kitchen is learned exactly, however often its new oil is stolen" (
  flow: Flow,
  first: Gap,
  visits: List<(Gap, Percent?)>,
  wait: Gap,
) {
  var day = march(1), held = 0
  var pickups: List<Pickup> = [Pickup { day, pumped: 77 }]
  for (gap, share_not_stolen) in [(first, none)] + visits {
    day = day.plus_days(gap) else panic("that's a date")
    found = if share_not_stolen is some(share) { held * share / 100 } else { held + flow * gap }
    held = found / 2
    pickups.push(Pickup { day, pumped: found - held, left: held })
  }

  seen = Level { day: day.plus_days(wait) else panic("that's a date"), percent: held / 10 }
  today = seen.day.plus_days(wait) else panic("that's a date")
  expect estimate(1_000, pickups, [seen], today).forecast?.today == 10 * seen.percent + flow * wait
}

type Looks = List<(Gap, Percent?)> where it.size <= 7
type Trickle = Int where 1 <= it <= 4

// Each look comes some days after the one before. It may find that a thief has just left only a
// share of the least that the drum has held since its pickups. A percent is a liter here.
test "a steady kitchen is learned exactly from its levels, however often a thief drains it" (
  flow: Trickle,
  looks: Looks,
  wait: Gap,
) {
  var day = march(6), held = 5 * flow, least = 5 * flow
  var pickups = List<Pickup>(), levels = List<Level>()
  if each(false, true) {
    pickups = [pickup(1, 0), pickup(6, 0, left: held)]
  } else {
    levels.push(Level { day, percent: held })
  }

  for (gap, share_not_stolen) in looks + [(wait, none)] {
    day = day.plus_days(gap) else panic("that's a date")
    held += flow * gap
    if share_not_stolen is some(share) {
      least = least * share / 100
      held = least
    } else if held >= 100 {
      return  // It has overflowed, which hides its rate.
    }

    levels.push(Level { day, percent: held })
  }

  rate = estimate(100, pickups, levels, day).forecast?.rate else panic("it's known")
  expect rate.liters == flow * rate.days
}
