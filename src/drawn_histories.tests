// What has to hold of an estimate, whatever a drum's history is. These go through the server, so
// that they cover which entries are fetched as well as the estimator.
import time { Date }
import server/scenarios { TestClient }
import ./entries
import ./estimates { day_full, estimate_in, expect_no_less_urgent, plain_estimate }
import ./main { play }
import ./plan
import ./rows { Measure }
import ./status
import ./town { Town, add_drum, add_steady_drum, day, level, pickup, strike_newest }

type Days = Int where 0 <= it <= 12
type Amount = Int where 0 <= it <= 100

// What someone finds at a 200 L drum. A full one has cases of its own, so that it's often drawn.
type Sighting = emptied(Amount) | pumped_some(Amount, Amount) | left_full | seen(Amount) | seen_full
type Sightings = List<(Days, Sighting)> where it.size <= 8

fn Sighting.measure(self) -> Measure {
  match self {
    :emptied(percent) => :pickup(2 * percent, 0)
    :pumped_some(pumped, left) => :pickup(pumped, left)
    :left_full => :pickup(0, 200)
    :seen(percent) => :level(percent)
    :seen_full => :level(100)
  }
}

// Returns false if it's a pickup, and that's refused.
fn Sighting.enter(self, caller: TestClient, id: Str, offset: Int) -> Bool {
  match @measure() {
    :pickup(pumped, left) => not (caller.send(pickup(id, offset, pumped, left: left)) fails _)
    :level(percent) => {
      _ = caller.send(level(id, offset, percent))
      true
    }
  }
}

// The estimator is proved, so this tests what it's given. Each step is for one of two drums. It
// enters a sighting from some days ago, or on one roll in three it strikes out an entry instead.
test "a status is estimated from the drum's own history, in whatever order that's entered" (
  steps: [(Bool, Days, Sighting, u8); 24],
) with scenarios {
  set_time_limit(2m)
  play(() => {
    Town { office, dan, meg, diner, .. } = Town()
    ids = [add_drum(office, diner, "Alley"), add_drum(office, diner, "Yard")]
    var model = List<(Text, Date, Measure)>()  // The one entered last comes first.
    for (is_yard, ago, found, roll) in steps {
      id = ids[if is_yard { 1 } else { 0 }]
      if roll % 3 < 2 {
        is_repeat = found.measure() is :pickup(_, _)
          and model.any(it => it.0 == id and it.1 == day(-ago) and it.2 is :pickup(_, _))
        expect found.enter(dan, id, -ago) == not is_repeat
        if not is_repeat { model.insert(0, (id, day(-ago), found.measure())) }
      } else {
        standing = office.send(Server.entries.history(id)).filter(it => it.struck_by is none)
        if standing.is_empty() { continue }
        chosen_day = standing[roll / 3 % standing.size].day
        office.send(
          Server.entries.strike(standing.first_where(it => it.day == chosen_day)?.id else never)
        )
        model.remove(model.find_where(it => it.0 == id and it.1 == chosen_day) else never)
      }

      shown = meg.send(Server.status.all())
      expect shown.map(drum => drum.id) == ids
      for drum in shown {
        history = model.filter(it => it.0 == drum.id).map(it => (it.1, it.2))
        expect estimate_in(drum) == plain_estimate(history, day(0))
      }
    }
  })
}

// Each sighting comes some days after the one before.
test "reporting that a drum is full never makes it less urgent" (sightings: Sightings)
    with scenarios {
  set_time_limit(2m)
  play(() => {
    Town { office, dan, meg, diner, .. } = Town()
    id = add_steady_drum(office, diner, "Alley", a_day: 20, days_ago: 140)
    var offset = -140
    for (gap, found) in sightings {
      offset += gap + 1
      expect found.enter(dan, id, offset)
      for wait in [0, 5, 30] {
        expect_no_less_urgent(meg, id, () => { _ = dan.send(level(id, offset + wait, 100)) })
        strike_newest(dan, id)
      }
    }
  })
}

test "reporting a drum as full today never puts it later in the queue, known or not" (
  sightings: Sightings,
) with scenarios {
  set_time_limit(2m)
  play(() => {
    Town { office, meg, diner, .. } = Town()
    id = add_drum(office, diner, "Alley")
    for (ago, found) in sightings {
      _ = found.enter(office, id, -ago)
      before = day_full(meg.send(Server.status.one(id)))
      has_counted = meg.send(level(id, 0, 100))
      after = day_full(meg.send(Server.status.one(id)))
      if before is some(due) { expect after is some(now_due) and now_due <= due }
      if has_counted {
        expect office.send(Server.plan.tomorrow()).proposal.stops.map(it => it.drum.id) == [id]
      }

      strike_newest(meg, id)
    }
  })
}

type Flow = Int where 5 <= it <= 20
type Repeats = Int where 1 <= it <= 8

// The histories reach past both limits on what's fetched, and their rate changes as they go.
test "readings that only confirm that a drum is full never change its forecast" (
  flow: Flow,
  repeats: Repeats,
) with scenarios {
  set_time_limit(2m)
  (is_learned_from_pickups, is_confirmed_by_pickups) =
    each((true, true), (true, false), (false, false))
  play(() => {
    Town { office, dan, meg, diner, .. } = Town()
    id = add_drum(office, diner, "Alley")
    for days in 0..32 {
      if is_learned_from_pickups {
        office.send(pickup(id, days - 120, flow + days))
      } else {
        _ = dan.send(level(id, days - 120, flow + days + days * days / 20))
      }
    }

    before = meg.send(Server.status.one(id)).forecast
    expect before is some(known) and known.full_on <= day(-repeats)
    for offset in -repeats..0 {
      if is_confirmed_by_pickups {
        office.send(pickup(id, offset, 0, left: 200))
      } else {
        _ = dan.send(level(id, offset, 100))
      }

      expect meg.send(Server.status.one(id)).forecast == before
    }
  })
}
