// Estimates that were worked out by hand, from entries that are made through the server.
import test_tabs { css }
import server/scenarios
import ./entries
import ./estimates { figures, outlook }
import ./main { play }
import ./next_list { outline }
import ./town { Town, add_drum, add_steady_drum, day, level, pickup }

test "a stretch that ends with a pickup of a full drum counts for half its days" with scenarios {
  play(() => {
    Town { office, meg, diner, .. } = Town()
    full = add_drum(office, diner, "Full", pickups: [(-22, 0), (-2, 200)])
    expect outlook(meg, full) == (200, 10, 40, 8)
    _ = meg.send(level(full, -17, 100))
    expect outlook(meg, full) == (200, 10, 40, 8)
    nearly = add_drum(office, diner, "Nearly", pickups: [(-22, 0), (-2, 199)])
    expect outlook(meg, nearly) == (199, 20, 19, 19)
  })
}

test "halving rounds up, spares the other stretches, and still leaves enough history"
    with scenarios {
  play(() => {
    Town { office, meg, diner, .. } = Town()
    twice = add_drum(office, diner, "Twice", pickups: [(-15, 0), (-9, 120), (-2, 200)])
    expect outlook(meg, twice) == (320, 6 + 4, 64, 5)
    quick = add_drum(office, diner, "Quick", pickups: [(-3, 0), (0, 200)])
    expect outlook(meg, quick) == (200, 2, 0, 2)
  })
}

test "a drum whose oil was stolen keeps its rate, and fills on from its latest reading"
    with scenarios {
  play(() => {
    Town { office, meg, diner, .. } = Town()
    robbed = add_drum(office, diner, "Robbed", pickups: [(-40, 0), (-30, 180), (-20, 0), (-10, 0)])
    expect outlook(meg, robbed) == (180, 10, 180, 2)

    reported = add_drum(office, diner, "Reported", pickups: [(-20, 0), (-12, 160)])
    for (offset, percent) in [(-4, 80), (-2, 0)] { _ = meg.send(level(reported, offset, percent)) }

    expect outlook(meg, reported) == (160, 8, 40, 8)
  })
}

test "a new drum that was reported empty is learned from then on" with scenarios, test_tabs {
  first = each(50, 90)
  play(() => {
    Town { office, meg, diner, .. } = Town()
    id = add_drum(office, diner, "Robbed", levels: [(-20, first), (-6, 0), (0, 70)])
    expect figures(meg.open_tab("/drums/{id}"))
      == ["140 L", "70% full", "In 3 days", "Thu, Mar 4", "23.3 L a day", "Learned over 6 days"]
    expect outlook(meg, id) == (140, 6, 140, 3)
    expect meg.send(Server.status.one(id)).urgency is :at_risk

    lately = add_drum(office, diner, "Lately", levels: [(-20, first), (-2, 0), (0, 70)])
    expect meg.send(Server.status.one(lately)).forecast is none
  })
}

test "oil that's reported after a drum was seen empty moves it up" with scenarios {
  play(() => {
    Town { office, meg, diner, .. } = Town()
    id = add_drum(office, diner, "Alley", pickups: [(-26, 0), (-21, 50)])
    _ = meg.send(level(id, -1, 0))
    expect outlook(meg, id) == (50, 5, 10, 19)
    _ = meg.send(level(id, 0, 25))
    expect outlook(meg, id) == (100, 6, 50, 9)
    _ = meg.send(level(id, -10, 0))
    expect outlook(meg, id) == (100, 6, 50, 9)
  })
}

test "a drum whose level has only risen is learned over all that time" with scenarios {
  play(() => {
    Town { office, meg, diner, .. } = Town()
    id = add_drum(office, diner, "Alley", pickups: [(-26, 0), (-21, 50)])
    for (offset, percent) in [(-1, 5), (0, 25)] { _ = meg.send(level(id, offset, percent)) }
    expect outlook(meg, id) == (100, 26, 50, 39)
    new = add_drum(office, diner, "New", levels: [(-20, 10), (-10, 40), (0, 70)])
    expect outlook(meg, new) == (120, 20, 140, 10)
  })
}

test "no number of levels from before the latest pickup changes a drum's status" with scenarios {
  play(() => {
    Town { office, dan, meg, diner, .. } = Town()
    id = add_steady_drum(office, diner, "Alley", a_day: 10, days_ago: 5)
    expect dan.send(level(id, -4, 20))
    before = meg.send(Server.status.one(id))
    for offset in -40..=-5 { expect not dan.send(level(id, offset, 100)) }
    expect meg.send(Server.status.one(id)) == before
  })
}

test "the newer of one day's levels counts, until it's struck out" with scenarios {
  play(() => {
    Town { office, meg, diner, .. } = Town()
    id = add_steady_drum(office, diner, "Alley", a_day: 10, days_ago: 5)
    for percent in [40, 90] { _ = meg.send(level(id, 0, percent)) }
    for position, liters in [180, 80, 50] {
      expect meg.send(Server.status.one(id)).forecast?.today == liters
      office.send(Server.entries.strike(meg.send(Server.entries.history(id))[position].id))
    }

    expect meg.send(Server.status.one(id)).urgency is :unknown
  })
}

test "only the five latest pickups are learned from" with scenarios {
  play(() => {
    Town { office, dan, diner, .. } = Town()
    id = add_drum(office, diner, "Alley")
    for weeks, pumped in [70, 70, 70, 126, 200, 200] { dan.send(pickup(id, -7 * weeks, pumped)) }
    expect dan.send(Server.status.one(id)).on_list_day == 12
  })
}

test "no number of reports that a drum is still full moves the day that it filled" with scenarios {
  (has_pickup, is_daily) = (each(true, false), each(true, false))
  play(() => {
    Town { office, dan, meg, diner, .. } = Town()
    id = add_drum(office, diner, "Alley")
    if has_pickup { office.send(pickup(id, -50, 100)) } else { _ = dan.send(level(id, -50, 0)) }
    _ = dan.send(level(id, -40, 100))
    before = meg.send(Server.status.one(id)).forecast
    expect before?.full_on == day(-40)
    for offset in -39..=0 {
      _ = dan.send(level(id, if is_daily { offset } else { 0 }, 100))
    }

    expect meg.send(Server.status.one(id)).forecast == before
  })
}

test "a drum stays overdue, however often a truck with no room leaves it full" with scenarios {
  play(() => {
    Town { office, dan, diner, .. } = Town()
    id = add_steady_drum(office, diner, "Alley", a_day: 20, days_ago: 18)
    for offset in -5..=0 {
      dan.send(pickup(id, offset, 0, left: 200))
      expect dan.send(Server.status.one(id)).forecast?.full_on == day(-8)
    }
  })
}

test "with no pickup, the rate comes from the 30 latest levels that count" with scenarios {
  play(() => {
    Town { office, dan, meg, diner, .. } = Town()
    id = add_drum(office, diner, "Alley")
    for offset in -40..=-2 {
      for percent in [99, 60 + offset] { _ = dan.send(level(id, offset, percent)) }
    }

    // These count like any others, since the drum was later seen to have room.
    for offset in [-11, -10] { _ = dan.send(level(id, offset, 100)) }
    expect meg.send(Server.status.one(id)).forecast?.rate == filling.Rate { liters: 58, days: 29 }

    // Finding it full adds to those 30.
    for offset in -1..=0 {
      _ = dan.send(level(id, offset, 100))
      expect meg.send(Server.status.one(id)).forecast?.rate
        == filling.Rate { liters: 142, days: 30 }
    }
  })
}

test "the lowest level is looked for among the 30 latest" with scenarios {
  play(() => {
    Town { office, dan, meg, diner, .. } = Town()
    id = add_drum(office, diner, "Alley", pickups: [(-55, 0)])
    dan.send(pickup(id, -50, 0, left: 50))
    _ = dan.send(level(id, -30, 0))
    for offset in -29..=-1 { _ = dan.send(level(id, offset, 60 + offset)) }
    expect outlook(meg, id) == (50 + 118, 5 + 29, 122, 16)
    _ = dan.send(level(id, 0, 100))
    expect outlook(meg, id) == (50 + 200, 5 + 30, 200, 0)
    _ = dan.send(level(id, 0, 60))
    expect outlook(meg, id) == (50 + 70, 5 + 50, 120, 37)
  })
}

test "a known drum is never said to need a reading, however old its latest is"
    with scenarios, test_tabs {
  play(() => {
    Town { office, diner, .. } = Town()
    id = add_drum(office, diner, "Alley", levels: [(-180, 0), (-150, 5)])
    known = office.send(Server.status.one(id)).forecast else panic("it's known")
    expect known.today == 60 and known.full_on == Date.of(2028, 4, 24)
    expect office.open_tab("/drums/{id}").texts(css(".badge")) == ["Has room"]
    expect outline(office) == "March 2: Alley 60 | "
  })
}
