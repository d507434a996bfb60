import test_tabs { BrowserTab, css }
import server/scenarios { becomes_true, move_clock }
import ./entries
import ./main { play }
import ./next_list { outline }
import ./plan
import ./rows { Measure }
import ./town { Town, add_drum, add_steady_drum, day, level, pickup, strike_newest }
import ./drums

fn figures(tab: BrowserTab) -> List<Text> { tab.texts(css(".stats dd")) }

test "the table has each drum's figures, most urgent first" with scenarios, test_tabs {
  play(() => {
    Town { office, dan, diner, bistro, .. } = Town()
    _ = add_drum(office, diner, "New")
    _ = add_steady_drum(office, diner, "Slow", a_day: 10, days_ago: 16)
    _ = add_steady_drum(office, bistro, "Near", a_day: 10, days_ago: 17)
    _ = add_steady_drum(office, bistro, "Over", a_day: 20, days_ago: 12)
    _ = dan.send(level(add_drum(office, diner, "High"), -1, 75))
    _ = dan.send(level(add_drum(office, diner, "Young"), -1, 10))
    expect dan.open_tab("/drums").texts(css("tbody td")).chunks(6).map(row => row.join(" | ")) == [
      "Bistro Over · 200 L | Full | 200 L | For 2 days | 20 L a day | Last seen empty on Feb 17",
      "Bistro Near · 200 L | At risk | 170 L | In 3 days | 10 L a day | Last seen empty on Feb 12",
      "Diner High · 200 L | Reported high | Unknown | Unknown | Unknown | Last seen at 150 L on Feb 28",
      "Diner New · 200 L | Needs a reading | Unknown | Unknown | Unknown | No readings yet",
      "Diner Slow · 200 L | Has room | 160 L | In 4 days | 10 L a day | Last seen empty on Feb 13",
      "Diner Young · 200 L | Unknown | Unknown | Unknown | Unknown | Last seen at 20 L on Feb 28",
    ]
  })
}

test "an unknown drum that was last seen full says so, and sorts with the full ones"
    with scenarios, test_tabs {
  play(() => {
    Town { office, dan, meg, diner, bistro, .. } = Town()
    _ = dan.send(level(add_drum(office, diner, "High"), -1, 99))
    _ = dan.send(level(add_drum(office, diner, "Seen"), -1, 100))
    _ = add_steady_drum(office, bistro, "Near", a_day: 10, days_ago: 17)
    _ = add_steady_drum(office, bistro, "Just", a_day: 20, days_ago: 10)
    _ = add_steady_drum(office, bistro, "Over", a_day: 20, days_ago: 12)
    cells = dan.open_tab("/drums").texts(css("tbody td"))
    expect cells.chunks(6).map(row => row[..4].join(" | ")) == [
      "Bistro Over · 200 L | Full | 200 L | For 2 days",
      "Diner Seen · 200 L | Reported full | Unknown | Unknown",
      "Bistro Just · 200 L | Full | 200 L | Today",
      "Bistro Near · 200 L | At risk | 170 L | In 3 days",
      "Diner High · 200 L | Reported high | Unknown | Unknown",
    ]
    expect meg.open_tab("/").texts(css(".badge")) == ["Reported high", "Reported full"]
  })
}

test "a drum's screen follows its history, and the passing days" with scenarios, test_tabs {
  play(() => {
    Town { office, dan, meg, diner, .. } = Town()
    id = add_drum(office, diner, "Alley")
    dan.send(pickup(id, -14, 180))
    tab = meg.open_tab("/drums/{id}")
    expect figures(tab) == ["Unknown", "Unknown", "Unknown"] and tab.count(css(".oil")) == 0

    dan.send(pickup(id, -4, 105, left: 20))
    expect becomes_true(5s, () => tab.is_visible("70 L"))
    expect figures(tab)
      == ["70 L", "35% full", "In 11 days", "Fri, Mar 12", "12.5 L a day", "Learned over 10 days"]
    expect tab.attribute(css(".oil"), "height") == "35" and tab.attribute(css(".oil"), "y") == "73"

    move_clock(48h)
    expect becomes_true(5s, () => tab.is_visible("95 L")) and tab.is_visible("In 9 days")
  })
}

// Gives the rate's liters and days, what the drum holds today, and the days until it's full.
fn outlook(caller: scenarios.TestClient, id: Str) -> (Int, Int, Int, Int) {
  drum = caller.send(Server.status.one(id))
  Forecast { rate, today, full_on, .. } = drum.forecast else panic("it's known")
  (rate.liters, rate.days, today, time.days_between(drum.as_of, full_on))
}

test "a stretch that ends with a pickup of a full drum counts for half its days" with scenarios {
  play(() => {
    Town { office, meg, diner, .. } = Town()
    full = add_drum(office, diner, "Full", pickups: [(-22, 0), (-2, 200)])
    expect outlook(meg, full) == (200, 10, 40, 8)
    _ = meg.send(level(full, -17, 100))
    expect outlook(meg, full) == (200, 10, 40, 8)
    nearly = add_drum(office, diner, "Nearly", pickups: [(-22, 0), (-2, 199)])
    expect outlook(meg, nearly) == (199, 20, 19, 19)
  })
}

test "only that stretch is halved, rounding up, and it's still enough history" with scenarios {
  play(() => {
    Town { office, meg, diner, .. } = Town()
    twice = add_drum(office, diner, "Twice", pickups: [(-15, 0), (-9, 120), (-2, 200)])
    expect outlook(meg, twice) == (320, 6 + 4, 64, 5)
    quick = add_drum(office, diner, "Quick", pickups: [(-3, 0), (0, 200)])
    expect outlook(meg, quick) == (200, 2, 0, 2)
  })
}

test "a drum whose oil was stolen keeps its rate, and fills on from its latest reading"
    with scenarios {
  play(() => {
    Town { office, meg, diner, .. } = Town()
    robbed = add_drum(office, diner, "Robbed", pickups: [(-40, 0), (-30, 180), (-20, 0), (-10, 0)])
    expect outlook(meg, robbed) == (180, 10, 180, 2)

    reported = add_drum(office, diner, "Reported", pickups: [(-20, 0), (-12, 160)])
    for (offset, percent) in [(-4, 80), (-2, 0)] { _ = meg.send(level(reported, offset, percent)) }

    expect outlook(meg, reported) == (160, 8, 40, 8)
  })
}

test "a new drum that was reported empty is learned from then on" with scenarios, test_tabs {
  first = each(50, 90)
  play(() => {
    Town { office, meg, diner, .. } = Town()
    id = add_drum(office, diner, "Robbed", levels: [(-20, first), (-6, 0), (0, 70)])
    expect figures(meg.open_tab("/drums/{id}"))
      == ["140 L", "70% full", "In 3 days", "Thu, Mar 4", "23.3 L a day", "Learned over 6 days"]
    expect outlook(meg, id) == (140, 6, 140, 3)
    expect meg.send(Server.status.one(id)).urgency is :at_risk

    lately = add_drum(office, diner, "Lately", levels: [(-20, first), (-2, 0), (0, 70)])
    expect meg.send(Server.status.one(lately)).forecast is none
  })
}

test "oil that's reported after a drum was seen empty moves it up" with scenarios {
  play(() => {
    Town { office, meg, diner, .. } = Town()
    id = add_drum(office, diner, "Alley", pickups: [(-26, 0), (-21, 50)])
    _ = meg.send(level(id, -1, 0))
    expect outlook(meg, id) == (50, 5, 10, 19)
    _ = meg.send(level(id, 0, 25))
    expect outlook(meg, id) == (100, 6, 50, 9)
    _ = meg.send(level(id, -10, 0))
    expect outlook(meg, id) == (100, 6, 50, 9)
  })
}

test "a drum whose level has only risen is learned over all that time" with scenarios {
  play(() => {
    Town { office, meg, diner, .. } = Town()
    id = add_drum(office, diner, "Alley", pickups: [(-26, 0), (-21, 50)])
    for (offset, percent) in [(-1, 5), (0, 25)] { _ = meg.send(level(id, offset, percent)) }
    expect outlook(meg, id) == (100, 26, 50, 39)
    new = add_drum(office, diner, "New", levels: [(-20, 10), (-10, 40), (0, 70)])
    expect outlook(meg, new) == (120, 20, 140, 10)
  })
}

test "no number of levels from before the latest pickup changes a drum's status" with scenarios {
  play(() => {
    Town { office, dan, meg, diner, .. } = Town()
    id = add_steady_drum(office, diner, "Alley", a_day: 10, days_ago: 5)
    expect dan.send(level(id, -4, 20))
    before = meg.send(Server.status.one(id))
    for offset in -40..=-5 { expect not dan.send(level(id, offset, 100)) }
    expect meg.send(Server.status.one(id)) == before
  })
}

test "the newer of one day's levels counts, until it's struck out" with scenarios {
  play(() => {
    Town { office, meg, diner, .. } = Town()
    id = add_steady_drum(office, diner, "Alley", a_day: 10, days_ago: 5)
    for percent in [40, 90] { _ = meg.send(level(id, 0, percent)) }
    for position, liters in [180, 80, 50] {
      expect meg.send(Server.status.one(id)).forecast?.today == liters
      office.send(Server.entries.strike(meg.send(Server.entries.history(id))[position].id))
    }

    expect meg.send(Server.status.one(id)).urgency is :unknown
  })
}

test "only the five latest pickups are learned from" with scenarios {
  play(() => {
    Town { office, dan, diner, .. } = Town()
    id = add_drum(office, diner, "Alley")
    for weeks, pumped in [70, 70, 70, 126, 200, 200] { dan.send(pickup(id, -7 * weeks, pumped)) }
    expect dan.send(Server.status.one(id)).on_list_day == 12
  })
}

test "no number of reports that a drum is still full moves the day that it filled" with scenarios {
  (has_pickup, is_daily) = (each(true, false), each(true, false))
  play(() => {
    Town { office, dan, meg, diner, .. } = Town()
    id = add_drum(office, diner, "Alley")
    if has_pickup { office.send(pickup(id, -50, 100)) } else { _ = dan.send(level(id, -50, 0)) }
    _ = dan.send(level(id, -40, 100))
    before = meg.send(Server.status.one(id)).forecast
    expect before?.full_on == day(-40)
    for offset in -39..=0 {
      _ = dan.send(level(id, if is_daily { offset } else { 0 }, 100))
    }

    expect meg.send(Server.status.one(id)).forecast == before
  })
}

test "a drum stays overdue, however often a truck with no room leaves it full" with scenarios {
  play(() => {
    Town { office, dan, diner, .. } = Town()
    id = add_steady_drum(office, diner, "Alley", a_day: 20, days_ago: 18)
    for offset in -5..=0 {
      dan.send(pickup(id, offset, 0, left: 200))
      expect dan.send(Server.status.one(id)).forecast?.full_on == day(-8)
    }
  })
}

test "with no pickup, the rate comes from the 30 latest levels that count" with scenarios {
  play(() => {
    Town { office, dan, meg, diner, .. } = Town()
    id = add_drum(office, diner, "Alley")
    for offset in -40..=-2 {
      for percent in [99, 60 + offset] { _ = dan.send(level(id, offset, percent)) }
    }

    // These count like any others, since the drum was later seen to have room.
    for offset in [-11, -10] { _ = dan.send(level(id, offset, 100)) }
    expect meg.send(Server.status.one(id)).forecast?.rate == filling.Rate { liters: 58, days: 29 }

    // Finding it full adds to those 30.
    for offset in -1..=0 {
      _ = dan.send(level(id, offset, 100))
      expect meg.send(Server.status.one(id)).forecast?.rate
        == filling.Rate { liters: 142, days: 30 }
    }
  })
}

test "the lowest level is looked for among the 30 latest" with scenarios {
  play(() => {
    Town { office, dan, meg, diner, .. } = Town()
    id = add_drum(office, diner, "Alley", pickups: [(-55, 0)])
    dan.send(pickup(id, -50, 0, left: 50))
    _ = dan.send(level(id, -30, 0))
    for offset in -29..=-1 { _ = dan.send(level(id, offset, 60 + offset)) }
    expect outlook(meg, id) == (50 + 118, 5 + 29, 122, 16)
    _ = dan.send(level(id, 0, 100))
    expect outlook(meg, id) == (50 + 200, 5 + 30, 200, 0)
    _ = dan.send(level(id, 0, 60))
    expect outlook(meg, id) == (50 + 70, 5 + 50, 120, 37)
  })
}

type DaysAgo = Int where 0 <= it <= 12
type Amount = Int where 0 <= it <= 100
type Step = pump(DaysAgo, Amount, Amount) | report(DaysAgo, Amount) | strike(u8)
type Steps = List<(Bool, Step)> where it.size <= 24

// The estimator is proved, so this tests what it's given. Each step is for one of two drums.
test "a status is estimated from the drum's own history, in whatever order that's entered" (
  steps: Steps,
) with scenarios {
  set_time_limit(2m)
  play(() => {
    Town { office, dan, meg, diner, .. } = Town()
    ids = [add_drum(office, diner, "Alley"), add_drum(office, diner, "Yard")]
    var model = List<(Text, Date, Measure)>()  // The one entered last comes first.
    for (is_yard, step) in steps {
      id = ids[if is_yard { 1 } else { 0 }]
      match step {
        :pump(ago, pumped, left) => {
          is_repeat = model.any(it => it.0 == id and it.1 == day(-ago) and it.2 is :pickup(_, _))
          expect is_repeat == (office.send(pickup(id, -ago, pumped, left: left)) fails _)
          if not is_repeat { model.insert(0, (id, day(-ago), :pickup(pumped, left))) }
        }
        :report(ago, percent) => {
          _ = dan.send(level(id, -ago, percent))
          model.insert(0, (id, day(-ago), :level(percent)))
        }
        :strike(choice) => {
          standing = office.send(Server.entries.history(id)).filter(it => it.struck_by is none)
          if standing.is_empty() { continue }
          chosen_day = standing[choice % standing.size].day
          office.send(
            Server.entries.strike(standing.first_where(it => it.day == chosen_day)?.id else never)
          )
          model.remove(model.find_where(it => it.0 == id and it.1 == chosen_day) else never)
        }
      }

      shown = meg.send(Server.status.all())
      expect shown.map(drum => drum.id) == ids
      for drum in shown {
        history = model.filter(it => it.0 == drum.id).map(it => (it.1, it.2))
        expect estimate_in(drum) == plain_estimate(history, day(0))
      }
    }
  })
}

pub fn estimate_in(drum: Status) -> filling.Estimate {
  Status { latest, forecast, found_full_on, .. } = drum
  filling.Estimate { latest, forecast, found_full_on }
}

pub fn plain_estimate(history: [(Date, Measure)], today: Date) -> filling.Estimate {
  var pickups = List<filling.Pickup>(), levels = List<Level>()
  for (date, measure) in history {
    match measure {
      :pickup(pumped, left) => pickups.push(filling.Pickup { day: date, pumped, left })
      :level(percent) => levels.push(Level { day: date, percent })
    }
  }

  pickups.sort_by(it => -it.day.day_number())
  filling.estimate(200, pickups[..min(5, pickups.size)], levels, today)
}

// Each visit is the days since the one before, and what was pumped or else the level that was seen.
type Visits = List<(DaysAgo, Bool, Amount)> where it.size <= 8

// This goes through the server, so that it covers what's fetched as well as the estimator.
test "reporting that a drum is full never makes it less urgent" (visits: Visits) with scenarios {
  set_time_limit(2m)
  play(() => {
    Town { office, dan, meg, diner, .. } = Town()
    id = add_steady_drum(office, diner, "Alley", a_day: 20, days_ago: 140)
    var offset = -140
    for (gap, is_pickup, amount) in visits {
      offset += gap + 1
      if is_pickup {
        office.send(pickup(id, offset, 2 * amount))
      } else {
        _ = dan.send(level(id, offset, amount))
      }

      for wait in [0, 5, 30] {
        expect_no_less_urgent(meg, id, () => { _ = dan.send(level(id, offset + wait, 100)) })
        strike_newest(dan, id)
      }
    }
  })
}

type Sighting =
  | pump(DaysAgo, Amount)
  | leave_full(DaysAgo)
  | report(DaysAgo, Amount)
  | full(DaysAgo)

type Sightings = List<Sighting> where it.size <= 8

fn day_full(drum: Status) -> Date? {
  if drum.forecast is some(known) { known.full_on } else { drum.found_full_on }
}

test "reporting a drum as full today never puts it later in the queue, known or not" (
  sightings: Sightings,
) with scenarios {
  set_time_limit(2m)
  play(() => {
    Town { office, meg, diner, .. } = Town()
    id = add_drum(office, diner, "Alley")
    for seen in sightings {
      match seen {
        :pump(ago, amount) => _ = office.post_call(pickup(id, -ago, 2 * amount))
        :leave_full(ago) => _ = office.post_call(pickup(id, -ago, 0, left: 200))
        :report(ago, percent) => _ = office.send(level(id, -ago, percent))
        :full(ago) => _ = office.send(level(id, -ago, 100))
      }

      before = day_full(meg.send(Server.status.one(id)))
      has_counted = meg.send(level(id, 0, 100))
      after = day_full(meg.send(Server.status.one(id)))
      if before is some(due) { expect after is some(now_due) and now_due <= due }
      if has_counted {
        expect office.send(Server.plan.tomorrow()).proposal.stops.map(it => it.drum.id) == [id]
      }

      strike_newest(meg, id)
    }
  })
}

// Adds a drum whose latest level is dated tomorrow, as an earlier release's change of time zone
// could leave it. The other levels are one a day, going back from the `newest`.
fn add_drum_read_ahead(place: Town, ahead: Int, newest: Int, percents: [Int]) -> Text {
  id = add_drum(place.office, place.diner, "Alley")
  move_clock(16h)
  _ = place.dan.send(level(id, 1, ahead))
  move_clock(-2h)
  expect place.dan.send(Server.status.one(id)).as_of == day(0)
  for i, percent in percents { _ = place.dan.send(level(id, newest - i, percent)) }
  id
}

test "a report of full doesn't push out the oldest level when the latest is dated ahead"
    with scenarios {
  play(() => {
    place = Town()
    id = add_drum_read_ahead(place, 60, -1, List.filled(28, 50) + [0])
    expect_no_less_urgent(place.meg, id, () => { _ = place.meg.send(level(id, 0, 100)) })
  })
}

test "whatever a drum's levels are, a report of full is harmless when the latest is dated ahead" (
  ahead: Amount,
  percents: [Amount; 32],
) with scenarios {
  set_time_limit(2m)
  newest = each(-1, 0)
  play(() => {
    place = Town()
    id = add_drum_read_ahead(place, ahead, newest, percents.map(percent => Int(percent)))
    if ahead < 100 {
      expect_no_less_urgent(place.meg, id, () => { _ = place.meg.send(level(id, 0, 100)) })
      return
    }

    // The report shows that it filled a day sooner, which can leave too few days for a rate.
    before = day_full(place.meg.send(Server.status.one(id))) else panic("it was last seen full")
    _ = place.meg.send(level(id, 0, 100))
    expect day_full(place.meg.send(Server.status.one(id))) is some(after) and after <= before
  })
}

test "a drum that's full ahead, and then reported full today, keeps its place though it's unknown"
    with scenarios {
  play(() => {
    place = Town()
    id = add_drum_read_ahead(place, 100, -1, [1] + List.filled(31, 0))
    expect outlook(place.meg, id) == (200, 3, 200, 0)
    _ = place.meg.send(level(id, 0, 100))
    drum = place.meg.send(Server.status.one(id))
    expect drum.forecast is none and drum.found_full_on == day(0)
    expect outline(place.office) == "March 2: Alley 200 | "
  })
}

test "a report of full doesn't take away the lowest level when the latest is dated ahead"
    with scenarios {
  (ahead, today) = (each(90, 100), each(10, 55, 95))
  play(() => {
    place = Town()
    id = add_drum_read_ahead(place, ahead, 0, [today, 60])
    place.dan.send(pickup(id, -15, 0))
    place.dan.send(pickup(id, -10, 0, left: 100))
    expect_no_less_urgent(place.meg, id, () => { _ = place.meg.send(level(id, 0, 100)) })
  })
}

type Flow = Int where 5 <= it <= 20
type Repeats = Int where 1 <= it <= 8

// The histories reach past both limits on what's fetched, and their rate changes as they go.
test "readings that only confirm that a drum is full never change its forecast" (
  flow: Flow,
  repeats: Repeats,
) with scenarios {
  set_time_limit(2m)
  (is_learned_from_pickups, is_confirmed_by_pickups) =
    each((true, true), (true, false), (false, false))
  play(() => {
    Town { office, dan, meg, diner, .. } = Town()
    id = add_drum(office, diner, "Alley")
    for days in 0..32 {
      if is_learned_from_pickups {
        office.send(pickup(id, days - 120, flow + days))
      } else {
        _ = dan.send(level(id, days - 120, flow + days + days * days / 20))
      }
    }

    before = meg.send(Server.status.one(id)).forecast
    expect before is some(known) and known.full_on <= day(-repeats)
    for offset in -repeats..0 {
      if is_confirmed_by_pickups {
        office.send(pickup(id, offset, 0, left: 200))
      } else {
        _ = dan.send(level(id, offset, 100))
      }

      expect meg.send(Server.status.one(id)).forecast == before
    }
  })
}

fn expect_no_less_urgent(caller: scenarios.TestClient, id: Str, change: fn()) {
  before = caller.send(Server.status.one(id)).forecast
  change()
  if before is some(known) {
    expect caller.send(Server.status.one(id)).forecast is some(after)
      and after.full_on <= known.full_on
  }
}

test "the chart draws what counts, and the forecast up to the day it's full"
    with scenarios, test_tabs {
  play(() => {
    Town { office, dan, meg, diner, .. } = Town()
    id = add_drum(office, diner, "Alley")
    dan.send(pickup(id, -20, 5))
    strike_newest(dan, id)
    dan.send(pickup(id, -21, 180))
    dan.send(pickup(id, -11, 80, left: 20))
    _ = meg.send(level(id, -14, 90))
    _ = meg.send(level(id, -7, 30))

    // Today is at 42, and the drum's bottom at 200. It gains 10 L a day, so it's full in a week.
    tab = meg.open_tab("/drums/{id}")
    expect tab.attribute(css(".recorded"), "points") == "21,20 21,200 31,100 31,180 35,140"
    expect tab.attribute(css(".estimated"), "points") == "35,140 49,0 56,0"
    expect tab.attribute(css(".outdated"), "cx") == "50%"
      and tab.attribute(css(".outdated"), "cy") == "10%"
    expect tab.texts(css(".chart text"))
      == ["200 L", "100 L", "0 L", "Jan 18", "Feb 1", "Feb 15", "Now", "Mar 15"]
  })
}

test "the table draws a bar for each drum in use, and leaves out a retired one"
    with scenarios, test_tabs {
  play(() => {
    Town { office, diner, .. } = Town()
    _ = add_steady_drum(office, diner, "Kept", a_day: 10, days_ago: 7)
    gone = add_steady_drum(office, diner, "Gone", a_day: 10, days_ago: 9)
    office.send(Server.drums.set_retired(gone, true))
    tab = office.open_tab("/drums")
    expect tab.count(css("tbody tr")) == 1
    expect tab.attribute(css(".fill"), "style")?.contains("width: 35%") == true
  })
}
