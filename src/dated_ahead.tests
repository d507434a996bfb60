// An earlier release let a change of time zone leave a level dated after today. Saved data may
// still have one.
import time { Date }
import server/scenarios { move_clock }
import ./estimates { day_full, estimate_in, expect_no_less_urgent, outlook, plain_estimate }
import ./main { play }
import ./next_list { outline }
import ./rows { Measure, Percent }
import ./status
import ./town { Town, add_drum, day, level, pickup }

// Adds a drum whose latest level is dated tomorrow. The other levels are one a day, going back from
// the `newest`.
fn add_drum_read_ahead(place: Town, ahead: Int, newest: Int, percents: [Int]) -> Text {
  id = add_drum(place.office, place.diner, "Alley")
  move_clock(16h)
  _ = place.dan.send(level(id, 1, ahead))
  move_clock(-2h)
  expect place.dan.send(Server.status.one(id)).as_of == day(0)
  for i, percent in percents { _ = place.dan.send(level(id, newest - i, percent)) }
  id
}

test "a report of full doesn't push out the oldest level when the latest is dated ahead"
    with scenarios {
  play(() => {
    place = Town()
    id = add_drum_read_ahead(place, 60, -1, List.filled(28, 50) + [0])
    expect_no_less_urgent(place.meg, id, () => { _ = place.meg.send(level(id, 0, 100)) })
  })
}

test "whatever a drum's levels are, a report of full is harmless when the latest is dated ahead" (
  ahead: Percent,
  percents: [Percent; 32],
) with scenarios {
  set_time_limit(2m)
  newest = each(-1, 0)
  play(() => {
    place = Town()
    id = add_drum_read_ahead(place, ahead, newest, percents.map(percent => Int(percent)))
    if ahead < 100 {
      expect_no_less_urgent(place.meg, id, () => { _ = place.meg.send(level(id, 0, 100)) })
      return
    }

    // The report shows that it filled a day sooner, which can leave too few days for a rate.
    before = day_full(place.meg.send(Server.status.one(id))) else panic("it was last seen full")
    _ = place.meg.send(level(id, 0, 100))
    expect day_full(place.meg.send(Server.status.one(id))) is some(after) and after <= before
  })
}

test "a drum that's full ahead, and then reported full today, keeps its place though it's unknown"
    with scenarios {
  play(() => {
    place = Town()
    id = add_drum_read_ahead(place, 100, -1, [1] + List.filled(31, 0))
    expect outlook(place.meg, id) == (200, 3, 200, 0)
    _ = place.meg.send(level(id, 0, 100))
    drum = place.meg.send(Server.status.one(id))
    expect drum.forecast is none and drum.found_full_on == day(0)
    expect outline(place.office) == "March 2: Alley 200 | "
  })
}

test "a report of full doesn't take away the lowest level when the latest is dated ahead"
    with scenarios {
  (ahead, today) = (each(90, 100), each(10, 55, 95))
  play(() => {
    place = Town()
    id = add_drum_read_ahead(place, ahead, 0, [today, 60])
    place.dan.send(pickup(id, -15, 0))
    place.dan.send(pickup(id, -10, 0, left: 100))
    expect_no_less_urgent(place.meg, id, () => { _ = place.meg.send(level(id, 0, 100)) })
  })
}

// The earlier levels rise day by day, so the rate shows which is the oldest that's learned from.
test "today's level is in addition to the 30, and is left out if the one dated ahead has room"
    with scenarios {
  (ahead, today, yesterday) = (each(90, 100), each(5, 70, 100), each(65, 100))
  play(() => {
    place = Town()
    earlier = List.filled_by(33, i => if i == 0 { yesterday } else { 60 - i })
    id = add_drum_read_ahead(place, ahead, 0, [today] + earlier)

    // Leaving today's aside, the newest levels don't count toward the 30 while they're all full.
    kept = if ahead < 100 { 29 } else if yesterday < 100 { 30 } else { 31 }
    var history: List<(Date, Measure)> = [(day(1), :level(ahead))]
    if ahead == 100 { history.push((day(0), :level(today))) }
    for i in 0..kept { history.push((day(-1 - i), :level(earlier[i]))) }
    expect estimate_in(place.meg.send(Server.status.one(id))) == plain_estimate(history, day(0))
  })
}
