import test_tabs { css }
import server/scenarios { move_clock }
import ./account
import ./estimates { estimate_in, plain_estimate }
import ./filling { Rate }
import ./main { play }
import ./entries
import ./rows { Measure }
import ./status
import ./town { Town, add_drum, add_steady_drum, day, level, pickup }

test "a dispatcher adds a drum, corrects it, retires it and brings it back"
    with scenarios, test_tabs {
  play(() => {
    Town { office, diner, .. } = Town()
    tab = office.open_tab("/restaurants/{diner}")
    tab.click("Add a drum")
    tab.type("Label", "Alley")
    tab.click("Add")
    tab.click("Alley")
    expect tab.has_text(css("main hgroup"), "200 L drum")

    tab.click("Change this drum")
    tab.click("Edit")
    tab.type("Size, in liters", "120")
    tab.click("Save")
    expect tab.has_text(css("main hgroup"), "120 L drum")

    tab.click("Change this drum")
    tab.click("Retire")
    expect tab.has_text(css(".alert"), "This drum has been retired")
    tab.click("Change this drum")
    tab.click("Put back in use")
    expect tab.count(css(".alert")) == 0
  })
}

test "no two of a restaurant's drums in use share a label" with scenarios {
  play(() => {
    Town { office, diner, bistro, .. } = Town()
    first = add_drum(office, diner, "Alley")
    _ = add_drum(office, bistro, "Alley")
    expect add_drum(office, diner, " alley") fails e and e.message.contains("another drum")
    office.send(Server.drums.set_retired(first, true))
    _ = add_drum(office, diner, "Alley")
    expect office.send(Server.drums.set_retired(first, false)) fails e
      and e.message.contains("another drum")
  })
}

test "managers and drivers aren't offered changes to a drum, and can't make them"
    with scenarios, test_tabs {
  play(() => {
    Town { office, dan, meg, diner, .. } = Town()
    id = add_drum(office, diner, "Alley")
    change = Edit.of(Details { label: "Alley" }, Details { label: "Alley", size: 10 })
    for caller in [dan, meg] {
      expect not caller.open_tab("/restaurants/{diner}").is_visible("Add a drum")
      expect not caller.open_tab("/drums/{id}").is_visible("Change this drum")
      expect add_drum(caller, diner, "Yard") fails e and e.kind is :forbidden
      expect caller.send(Server.drums.update(id, change)) fails e and e.kind is :forbidden
      expect caller.send(Server.drums.set_retired(id, true)) fails e and e.kind is :forbidden
    }
  })
}

test "a drum that's put back in use doesn't learn from its idle months" with scenarios, test_tabs {
  play(() => {
    Town { office, diner, .. } = Town()
    id = add_drum(office, diner, "Alley", pickups: [(-9, 0), (-1, 160)])
    office.send(Server.drums.set_retired(id, true))
    move_clock(149 * 24h)
    office_later = account.signed_in("admin")
    office_later.send(Server.drums.set_retired(id, false))
    tab = office_later.open_tab("/drums/{id}")
    expect tab.texts(css(".stats dd")) == ["Unknown", "Unknown", "Unknown"]
    expect tab.is_visible("Needs a reading")
    expect tab.texts(css("tbody td:nth-child(2)")) == [
      "Pumped 160 L (doesn't count, as the drum was put back later)",
      "Found empty (doesn't count, as the drum was put back later)",
    ]

    office_later.send(pickup(id, 149, 0))
    move_clock(4 * 24h)
    expect office_later.send(level(id, 153, 50))
    expect office_later.send(Server.status.one(id)).forecast?.rate == Rate { liters: 100, days: 4 }
  })
}

test "a drum that's retired and put back on one day keeps its estimate" with scenarios {
  play(() => {
    Town { office, diner, .. } = Town()
    id = add_steady_drum(office, diner, "Alley", a_day: 20, days_ago: 3)
    before = office.send(Server.status.one(id))
    for is_retired in [true, false] { office.send(Server.drums.set_retired(id, is_retired)) }
    expect office.send(Server.status.one(id)) == before and before.forecast?.today == 60
  })
}

type DaysAgo = Int where 0 <= it <= 3
type Amount = Int where 0 <= it <= 100
type Event = pump(DaysAgo, Amount) | report(DaysAgo, Amount) | retire | put_back

// Each event comes after a wait of some days. An old screen may retire a drum or put it back twice.
type Life = List<(DaysAgo, Event)> where it.size <= 12

test "a drum goes by the entries since it last came back from a night or more away" (life: Life)
    with scenarios {
  set_time_limit(2m)
  play(() => {
    Town { office, diner, .. } = Town()
    id = add_steady_drum(office, diner, "Alley", a_day: 20, days_ago: 4)
    var history: List<(Int, Measure)> = [(-4, :pickup(100, 0)), (-9, :pickup(0, 0))]
    var today = 0, start = -9, left_on: Int? = none
    for (wait, event) in [(0, Event.retire)] + life + [(0, Event.put_back)] {
      move_clock(wait * 24h)
      today += wait
      match event {
        :pump(ago, pumped) => if not (office.send(pickup(id, today - ago, pumped)) fails _) {
          history.insert(0, (today - ago, :pickup(pumped, 0)))
        }
        :report(ago, percent) => if left_on is none {
          _ = office.send(level(id, today - ago, percent))
          history.insert(0, (today - ago, :level(percent)))
        }
        :retire => {
          office.send(Server.drums.set_retired(id, true))
          left_on = left_on else today
        }
        :put_back => {
          office.send(Server.drums.set_retired(id, false))
          if left_on.take() is some(left) and left < today { start = today }
        }
      }

      if left_on is not none { continue }
      counted = history.filter(it => it.0 >= start).map(it => (day(it.0), it.1))
      expect estimate_in(office.send(Server.status.one(id))) == plain_estimate(counted, day(today))
      expect office.send(Server.entries.history(id)).size == history.size
    }
  })
}

test "a drum that an earlier release retired counts as retired on an earlier day" {
  saved = Drum { label: "Alley", size: 200, is_retired: true }
  expect put_back(saved, day(0)) == Drum { label: "Alley", size: 200, counts_from: day(0) }
}

test "a level that's dated before a drum was put back is kept, and its author is told why"
    with scenarios, test_tabs {
  play(() => {
    Town { office, meg, diner, .. } = Town()
    id = add_steady_drum(office, diner, "Alley", a_day: 20, days_ago: 3)
    office.send(Server.drums.set_retired(id, true))
    move_clock(24h)
    office.send(Server.drums.set_retired(id, false))
    tab = meg.open_tab("/drums/{id}")
    tab.click("Report the level")
    tab.click("¾")
    tab.type("Seen on", "{day(0)}")
    tab.click("Send")
    expect tab.has_text(css(".toast"), "The drum was put back in use after that day.")
    expect tab.texts(css("tbody td:nth-child(2)"))[0]
      == "Reported 75% full (doesn't count, as the drum was put back later)"
    expect tab.attribute(css(".recorded"), "points") == "" and tab.count(css(".outdated")) == 1
  })
}
