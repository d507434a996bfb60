import tasks
import test_tabs { css }
import server/scenarios { becomes_true, move_clock }
import ./calendar { march }
import ./drums
import ./main { play }
import ./managers
import ./next_list { outline, rows_in, send_list }
import ./town {
  Round, Town, add_drum, add_drum_holding, add_restaurant, add_steady_drum, change_settings, day,
  level, on_march, pickup, set_closed, set_truck_size,
}
import ./status
import ./workdays

test "the list stops at the truck's capacity, and names what it leaves" with scenarios, test_tabs {
  play(() => {
    place = Town()
    _ = Round(place)
    tab = place.office.open_tab("/tomorrow")
    expect tab.is_visible("Tuesday, March 2, 2027")
    expect rows_in(tab, "stops") == [
      "1 Bistro Over · 200 L | For 2 days | 200 L | Fills by 20 L a day",
      "2 Diner Soon · 200 L | In 2 days | 190 L | Fills by 10 L a day",
    ]
    expect rows_in(tab, "at-risk") == [
      "Bistro Near · 200 L | In 3 days | 160 L | No room on the truck",
      "Diner New · 120 L | Unknown | Unknown | Needs a reading No readings yet. No room to go along",
    ]
    expect rows_in(tab, "unknown").is_empty()
    expect rows_in(tab, "can-wait") == [
      "Diner Slow · 200 L | In 31 days | 50 L | Waits behind a drum that doesn't fit",
      "Bistro Low · 200 L | In 32 days | 45 L | Waits behind a drum that doesn't fit",
    ]
    expect tab.is_visible("2 drums are left at risk: Bistro, Near; Diner, New.")
    expect tab.texts(css(".stats dd")) == ["390 L", "from 2 drums", "110 L", "of 500 L"]

    // The tank is 300 units long.
    second_slice = css(".slice:last-of-type")
    expect tab.attribute(second_slice, "x") == "120"
      and tab.attribute(second_slice, "width") == "114"
  })
}

test "a dispatcher leaves a drum out, adds an unknown one, and undoes it"
    with scenarios, test_tabs {
  play(() => {
    place = Town()
    _ = Round(place)
    tab = place.office.open_tab("/tomorrow")
    tab.click("Leave out Bistro, Over")
    expect tab.is_visible("445 L")
      and tab.is_visible("2 drums are left at risk: Bistro, Over; Diner, New.")
    tab.click("Add Diner, New")
    expect tab.is_visible("470 L") and tab.is_visible("1 drum is left at risk: Bistro, Over.")
    expect rows_in(tab, "stops")[2]
      == "3 Diner New · 120 L | Unknown | Unknown | Added, and counted as 120 L"
    tab.click("Undo Bistro, Over")  // Soon no longer fits, but Near goes along with Over.
    expect tab.is_visible("480 L") and tab.is_visible("1 drum is left at risk: Diner, Soon.")
  })
}

test "a manager's report reaches the list while the dispatcher watches" with scenarios, test_tabs {
  play(() => {
    place = Town()
    round = Round(place)
    tab = place.office.open_tab("/tomorrow")
    place.office.send(Server.drums.set_retired(round.over, true))
    _ = place.meg.send(level(round.slow, 0, 100))
    _ = place.meg.send(level(round.unknown, 0, 90))
    expect becomes_true(
      5s,
      () => tab.is_visible("Last seen at 108 L on Mar 1. No room to go along"),
    )
    expect tab.is_visible("2 drums are left at risk: Bistro, Near; Diner, New.")
    expect rows_in(tab, "stops")[0].starts_with("1 Diner Slow · 200 L | Today | 200 L")
    expect rows_in(tab, "at-risk")[1]
      == "Diner New · 120 L | Unknown | Unknown | Last seen at 108 L on Mar 1. No room to go along"

    _ = place.meg.send(level(round.unknown, 0, 100))
    expect becomes_true(
      5s,
      () => tab.is_visible("2 drums are left at risk: Diner, Soon; Bistro, Near."),
    )
    expect rows_in(tab, "stops")[1]
      == "2 Diner New · 120 L | Unknown | Unknown | Reported full on Mar 1 Counted as 120 L"
  })
}

test "an overdue drum keeps its place when its manager reports that it's full"
    with scenarios, test_tabs {
  play(() => {
    Town { office, meg, diner, bistro, .. } = Town()
    set_truck_size(office, 200)
    overdue = add_steady_drum(office, diner, "Alley", a_day: 20, days_ago: 18)
    _ = add_steady_drum(office, bistro, "Yard", a_day: 20, days_ago: 11)
    _ = meg.send(level(overdue, 0, 100))
    expect rows_in(office.open_tab("/tomorrow"), "stops")
      == ["1 Diner Alley · 200 L | For 8 days | 200 L | Fills by 20 L a day"]
  })
}

test "a drum that filled too soon to have a rate is proposed, however long it stays full"
    with scenarios {
  play(() => {
    Town { office, meg, diner, .. } = Town()
    id = add_drum(office, diner, "Alley")
    office.send(pickup(id, -10, 100))
    for offset in [-8, 0] { _ = meg.send(level(id, offset, 100)) }
    proposal = copy office.send(Server.plan.tomorrow()).proposal
    expect proposal.stops.map(line => (line.drum.id, line.drum.forecast)) == [(id, none)]
    expect proposal.stops[0].drum.found_full_on == day(-8) and proposal.at_risk.is_empty()
  })
}

test "an unknown drum that's full is as urgent as the day that it was first found so"
    with scenarios, test_tabs {
  play(() => {
    Town { office, meg, diner, bistro, .. } = Town()
    set_truck_size(office, 400)
    id = add_drum(office, diner, "A")
    office.send(pickup(id, -6, 0))
    for offset in [-4, 0] { _ = meg.send(level(id, offset, 100)) }
    _ = add_steady_drum(office, bistro, "B", a_day: 20, days_ago: 15)
    _ = add_steady_drum(office, bistro, "C", a_day: 20, days_ago: 13)
    tab = office.open_tab("/tomorrow")
    expect rows_in(tab, "stops") == [
      "1 Bistro B · 200 L | For 5 days | 200 L | Fills by 20 L a day",
      "2 Diner A · 200 L | Unknown | Unknown | Reported full on Feb 25 Counted as 200 L",
    ]
    expect rows_in(tab, "at-risk")
      == ["Bistro C · 200 L | For 3 days | 200 L | No room on the truck"]

    tab.click("Send to the drivers")
    expect office.open_tab("/runs/{day(1)}").texts(css(".stop hgroup p"))
      == ["Expect about 200 L", "Level unknown, up to 200 L"]
  })
}

test "an unknown drum's row says that it was reported full, listed or not"
    with scenarios, test_tabs {
  play(() => {
    Town { office, dan, diner, .. } = Town()
    set_truck_size(office, 390)
    _ = add_steady_drum(office, diner, "Alley", a_day: 20, days_ago: 13)
    cafe = add_restaurant(office, "Cafe")
    brim = add_drum(office, cafe, "Brim")
    for offset in [-1, 0] { _ = dan.send(level(brim, offset, 100)) }
    tab = office.open_tab("/tomorrow")
    row = "Cafe Brim · 200 L | Unknown | Unknown | Reported full on Feb 28"
    expect rows_in(tab, "stops")
      == ["1 Diner Alley · 200 L | For 3 days | 200 L | Fills by 20 L a day"]
    expect rows_in(tab, "at-risk") == ["{row} No room on the truck"]

    set_truck_size(office, 400)
    tab.reload()
    expect rows_in(tab, "stops")[1] == "2 {row} Counted as 200 L"
    tab.click("Leave out Cafe, Brim")
    expect rows_in(tab, "at-risk") == ["{row} Left out by hand"]

    tab.click("Undo Cafe, Brim")
    set_closed(office, cafe, [:tuesday])
    tab.reload()
    expect rows_in(tab, "at-risk")
      == ["{row} Closed on Tuesdays. The truck could next call on Wed, Mar 3"]
  })
}

// Each of the ways that a drum can come to be on the list, or off it.
type Fate = listed | added | goes_along | no_room | too_large | left_out | closed | on_todays_run

// A known drum that's more urgent stands at the diner, and another at the bistro.
fn bring_about(place: Town, id: Str, fate: Fate) {
  Town { office, diner, bistro, .. } = place
  _ = add_steady_drum(office, diner, "Alley", a_day: 20, days_ago: 19)
  _ = add_steady_drum(office, bistro, "Yard", a_day: 20, days_ago: 18)
  match fate {
    :listed => {}
    :added => office.send(Server.plan.choose(day(1), id, :add))
    :goes_along => set_truck_size(office, 320)
    :no_room => set_truck_size(office, 319)
    :too_large => set_truck_size(office, 119)
    :left_out => office.send(Server.plan.choose(day(1), id, :leave_out))
    :closed => set_closed(office, diner, [:tuesday])
    :on_todays_run => {
      office.send(Server.plan.choose(day(1), id, :add))
      send_list(office)
      move_clock(24h)
    }
  }
}

test "whatever becomes of an unknown drum, its row says so just if it was reported full"
    with scenarios, test_tabs {
  (fate, percent) = (each(Fate.all), each(100, 99))
  play(() => {
    place = Town()
    id = add_drum(place.office, place.diner, "Brim", size: 120)
    for (offset, seen) in [(-4, 100), (-3, 50), (-2, 100), (-1, percent)] {
      _ = place.meg.send(level(id, offset, seen))
    }

    bring_about(place, id, fate)
    tab = place.office.open_tab("/tomorrow")
    rows = (rows_in(tab, "stops") + rows_in(tab, "at-risk")).filter(row => row.contains("Brim"))
    expect rows.size == 1 and rows[0].contains(" | Unknown | Unknown | ")
    expect rows[0].contains("Reported full on Feb 27") == (percent == 100)
    expect tab.count(css("td .badge", text: "Reported full")) == if percent == 100 { 1 } else { 0 }
  })
}

test "an unknown drum is named once its latest reading is 14 days old, but isn't proposed"
    with scenarios, test_tabs {
  play(() => {
    Town { office, meg, diner, .. } = Town()
    _ = meg.send(level(add_drum(office, diner, "Alley"), -13, 70))
    tab = office.open_tab("/tomorrow")
    expect rows_in(tab, "at-risk").is_empty()
    expect rows_in(tab, "unknown")
      == ["Diner Alley · 200 L | Unknown | Unknown | Last seen at 140 L on Feb 16"]

    _ = meg.send(level(add_drum(office, diner, "High"), -40, 75))
    _ = add_drum(office, diner, "New")
    move_clock(24h)
    tab.reload()
    expect rows_in(tab, "at-risk") == [
      "Diner Alley · 200 L | Unknown | Unknown | Needs a reading Last seen at 140 L on Feb 16",
      "Diner High · 200 L | Unknown | Unknown | Last seen at 150 L on Jan 20",
      "Diner New · 200 L | Unknown | Unknown | Needs a reading No readings yet",
    ]
    expect rows_in(tab, "unknown").is_empty()
    expect office.send(Server.plan.tomorrow()).proposal.stops.is_empty()
  })
}

test "drums that are added at the same moment can't overfill the truck" with scenarios {
  play(() => {
    place = Town()
    round = Round(place)
    place.office.send(Server.drums.set_retired(round.unknown, true))  // or it might go along
    ids = [round.over, round.soon, round.near]
    replies = simulate(only: [], () => {
      tasks.map_index(3, i => place.office.post_call(Server.plan.choose(day(1), ids[i], :add)))
    })

    expect replies.count(reply => reply.contains("The truck can't hold that drum")) == 1
    expect place.office.send(Server.plan.tomorrow()).proposal.stops.size == 2
  })
}

test "only a dispatcher sees the list or changes it, and only until midnight" with scenarios {
  play(() => {
    place = Town()
    leaving_out = Server.plan.choose(day(1), Round(place).soon, :leave_out)
    for caller in [place.dan, place.meg] {
      expect caller.send(Server.plan.tomorrow()) fails e and e.kind is :forbidden
      expect caller.send(leaving_out) fails e and e.kind is :forbidden
    }

    move_clock(15h)
    expect place.office.send(leaving_out) fails e and e.message.contains("isn't the next list")
  })
}

test "a longer warning puts more drums at risk, and those are proposed however empty"
    with scenarios, test_tabs {
  play(() => {
    place = Town()
    (_, office) = (Round(place), place.office)
    change_settings(office, it => {
      (it.truck_size, it.warning_days, it.least_percent) = (50, 30, 100)
    })

    move_clock(48h)
    expect office.open_tab("/tomorrow").is_visible(
      "6 drums are left at risk: Bistro, Over; Diner, Soon; Bistro, Near; Diner, Slow; and 2 more."
    )

    set_truck_size(office, 2_000)
    expect office.send(Server.plan.tomorrow()).proposal.stops.map(stop => Int(stop.liters))
      == [200, 200, 200, 60, 55, 120]
  })
}

test "a drum that was emptied today is only worth a stop if any share is"
    with scenarios, test_tabs {
  play(() => {
    Town { office, diner, .. } = Town()
    _ = add_drum_holding(office, diner, "Alley", 0)
    tab = office.open_tab("/tomorrow")
    row = "Diner Alley · 200 L | In 20 days | 10 L"
    expect rows_in(tab, "can-wait") == ["{row} | Not worth a stop yet"]
    change_settings(office, it => { it.least_percent = 0 })
    tab.reload()
    expect rows_in(tab, "stops") == ["1 {row} | Fills by 10 L a day"]
  })
}

test "a drum that was added by hand loses its room to another that's then reported full"
    with scenarios, test_tabs {
  play(() => {
    Town { office, meg, diner, bistro, .. } = Town()
    set_truck_size(office, 300)
    alley = add_drum_holding(office, diner, "Alley", 100)
    yard = add_drum_holding(office, bistro, "Yard", 140)
    for id in [alley, yard] { office.send(Server.plan.choose(day(1), id, :add)) }
    expect outline(office) == "March 2: Yard 150, Alley 110 | "

    _ = meg.send(level(alley, 0, 100))
    expect outline(office) == "March 2: Alley 200 | "
    tab = office.open_tab("/tomorrow")
    expect rows_in(tab, "can-wait")
      == ["Bistro Yard · 200 L | In 6 days | 150 L | No room on the truck"]
    expect tab.texts(css("#can-wait tbody button")) == ["Undo"]
  })
}

test "room and risk go by the list's day" with scenarios {
  play(() => {
    Town { office, diner, .. } = on_march(5)
    _ = add_drum_holding(office, diner, "A", 120, a_day: 20)
    b = add_drum_holding(office, diner, "B", 100, a_day: 20)
    set_truck_size(office, 339)
    expect outline(office) == "March 8: A 180 | B"
    expect office.send(Server.status.one(b)).forecast?.full_on == march(10)
    set_truck_size(office, 340)
    expect outline(office) == "March 8: A 180, B 160 | "
  })
}

test "whether a drum is worth a stop goes by what it holds on the list's day" with scenarios {
  play(() => {
    Town { office, diner, bistro, .. } = on_march(5)
    _ = (add_drum_holding(office, diner, "A", 20), add_drum_holding(office, bistro, "B", 10))
    expect outline(office) == "March 8: A 50 | "
  })
}

test "a choice by hand stays with its date" with scenarios {
  play(() => {
    Town { office, diner, .. } = on_march(5)
    leaving_out =
      Server.plan.choose(march(8), add_drum_holding(office, diner, "A", 100), :leave_out)
    office.send(leaving_out)
    office.send(Server.workdays.add_day_off(march(8)))
    expect outline(office) == "March 9: A 140 | "
    expect office.send(leaving_out) fails e and e.message.contains("isn't the next list")
    office.send(Server.workdays.remove_day_off(march(8)))
    expect outline(office) == "March 8:  | "
  })
}

test "a closed restaurant's drums aren't listed, and are shown with their next call"
    with scenarios, test_tabs {
  play(() => {
    Town { office, dan, diner, bistro, .. } = on_march(5)
    set_closed(office, bistro, [:monday])
    full = add_drum_holding(office, bistro, "Full", 200)
    low = add_drum_holding(office, bistro, "Low", 60)
    _ = add_drum_holding(office, diner, "Alley", 100)
    for id in [full, low] {
      expect office.send(Server.plan.choose(march(8), id, :add)) fails e
        and e.message == "Bistro is closed on Mondays."
    }

    tab = office.open_tab("/tomorrow")
    note = "Closed on Mondays. The truck could next call on Tue, Mar 9"
    expect rows_in(tab, "stops")
      == ["1 Diner Alley · 200 L | In 10 days | 130 L | Fills by 10 L a day"]
    expect rows_in(tab, "at-risk") == ["Bistro Full · 200 L | Today | 200 L | {note}"]
    expect rows_in(tab, "can-wait") == ["Bistro Low · 200 L | In 14 days | 90 L | {note}"]
    expect tab.is_visible("1 drum is left at risk: Bistro, Full.")
    expect not tab.is_visible("Add Bistro, Full")

    move_clock(72h)
    dan.send(pickup(full, 7, 200))
  })
}

test "a drum that was added before its restaurant closed takes no room" with scenarios {
  play(() => {
    Town { office, diner, bistro, .. } = on_march(5)
    set_truck_size(office, 200)
    office.send(Server.plan.choose(march(8), add_drum(office, bistro, "New"), :add))
    set_closed(office, bistro, [:monday])
    alley = add_drum_holding(office, diner, "Alley", 100)
    expect outline(office) == "March 8: Alley 130 | New"
    office.send(Server.plan.choose(march(8), alley, :add))
    office.send(Server.plan.choose(march(8), alley, none))
    set_closed(office, bistro, [])
    expect outline(office) == "March 8: New 200 | "
  })
}

test "a drum is at risk if a weekend or a day off would keep the truck from it"
    with scenarios, test_tabs {
  play(() => {
    Town { office, dan, meg, meg_id, diner, bistro } = on_march(4)
    office.send(Server.managers.add(bistro, meg_id))
    change_settings(office, it => { it.least_percent = 100 })
    _ = (add_drum_holding(office, bistro, "D", 140), add_drum_holding(office, diner, "C", 150))
    tab = office.open_tab("/tomorrow")
    note = "Fills by 10 L a day. The truck could next call on"
    expect rows_in(tab, "stops") == ["1 Diner C · 200 L | In 5 days | 160 L | {note} Mon, Mar 8"]
    expect rows_in(tab, "can-wait")
      == ["Bistro D · 200 L | In 6 days | 150 L | Not worth a stop yet"]
    expect meg.open_tab("/").texts(css(".badge")) == ["Has room", "At risk"]

    office.send(Server.workdays.add_day_off(march(8)))
    tab.reload()
    expect rows_in(tab, "stops") == [
      "1 Diner C · 200 L | In 5 days | 160 L | {note} Tue, Mar 9",
      "2 Bistro D · 200 L | In 6 days | 150 L | {note} Tue, Mar 9",
    ]
    expect dan.open_tab("/drums").texts(css(".badge")) == ["At risk", "At risk"]
    expect meg.send(Server.status.all()).map(drum => drum.forecast?.full_on)
      == [some(march(9)), march(10)]
  })
}

test "a drum that's about to be out of reach goes before one that's full sooner"
    with scenarios, test_tabs {
  play(() => {
    Town { office, diner, bistro, .. } = on_march(1)
    set_closed(office, bistro, [:wednesday, :thursday, :friday])
    _ = add_drum_holding(office, diner, "Alley", 180)
    yard = add_drum_holding(office, bistro, "Yard", 150)
    expect office.send(Server.status.one(yard)).schedule.gap() == 5
    set_truck_size(office, 200)
    expect outline(office) == "March 2: Yard 160 | Alley"
    set_truck_size(office, 400)
    tab = office.open_tab("/tomorrow")
    expect rows_in(tab, "stops") == [
      "1 Bistro Yard · 200 L | In 5 days | 160 L | Fills by 10 L a day. The truck could next call on Mon, Mar 8",
      "2 Diner Alley · 200 L | In 2 days | 190 L | Fills by 10 L a day",
    ]
    expect tab.is_visible("350 L")

    tab.click("Leave out Bistro, Yard")
    expect rows_in(tab, "at-risk") == [
      "Bistro Yard · 200 L | In 5 days | 160 L | Left out by hand. The truck could next call on Mon, Mar 8",
    ]
  })
}

test "a gap moves up an unknown drum that's full, but puts no other at risk" with scenarios {
  play(() => {
    Town { office, dan, diner, bistro, .. } = on_march(1)
    set_truck_size(office, 200)
    _ = add_steady_drum(office, diner, "Over", a_day: 20, days_ago: 12)
    _ = dan.send(level(add_drum(office, bistro, "Seen"), 0, 100))
    _ = dan.send(level(add_drum(office, bistro, "Half"), -13, 50))
    set_closed(office, bistro, [:wednesday])
    expect outline(office) == "March 2: Over 200 | Seen"
    set_closed(office, bistro, [:wednesday, :thursday, :friday])
    expect outline(office) == "March 2: Seen 200 | Over"
  })
}
