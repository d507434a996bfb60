// A restaurant's other drums go along with one that's on the list. Every drum gains 10 L a day.
import test_tabs { BrowserTab, css }
import server/scenarios { move_clock }
import ./drums
import ./main { play }
import ./next_list { outline, rows_in, send_list }
import ./plan
import ./runs
import ./town {
  Town, add_drum, add_drum_holding, add_restaurant, day, level, pickup, set_closed, set_truck_size,
}

// Today the diner's Alley holds 150 L and its Spare 20 L, and the bistro's Yard holds 20 L.
data Block { town: Town, alley: Text, spare: Text, yard: Text }

fn Block.new() -> Block {
  place = Town()
  Block {
    alley: add_drum_holding(place.office, place.diner, "Alley", 150),
    spare: add_drum_holding(place.office, place.diner, "Spare", 20),
    yard: add_drum_holding(place.office, place.bistro, "Yard", 20),
    town: place,
  }
}

const alley_row = "1 Diner Alley · 200 L | In 5 days | 160 L | Fills by 10 L a day"
const spare_row = "2 Diner Spare · 200 L | In 18 days | 30 L | Goes along, as the truck is there"
const yard_row = "Bistro Yard · 200 L | In 18 days | 30 L | Not worth a stop yet"

test "a drum that isn't worth a stop goes along with the one beside it" with scenarios, test_tabs {
  play(() => {
    tab = Block().town.office.open_tab("/tomorrow")
    expect rows_in(tab, "stops") == [alley_row, spare_row]
    expect rows_in(tab, "can-wait") == [yard_row]
    expect tab.texts(css(".stats dd")) == ["190 L", "from 2 drums", "1,810 L", "of 2,000 L"]
  })
}

test "a known drum goes along from a tenth full" with scenarios, test_tabs {
  liters = each(20, 19)
  play(() => {
    Block { town: Town { office, .. }, spare, .. } = Block()
    office.send(pickup(spare, 0, 30 - liters, left: liters - 10))  // It held 20 L in all.
    tab = office.open_tab("/tomorrow")
    if liters == 20 {
      expect outline(office) == "March 2: Alley 160, Spare 20 | "
    } else {
      expect rows_in(tab, "stops") == [alley_row]
      expect rows_in(tab, "can-wait")
        == [yard_row, "Diner Spare · 200 L | In 20 days | 19 L | Not worth a stop yet"]
    }
  })
}

test "an unknown drum goes along, counted as full, and is still shown as unknown"
    with scenarios, test_tabs {
  play(() => {
    Town { office, diner, bistro, .. } = Block().town
    _ = (add_drum(office, diner, "New", size: 120), add_drum(office, bistro, "Bare"))
    tab = office.open_tab("/tomorrow")
    expect rows_in(tab, "stops") == [
      alley_row,
      spare_row,
      "3 Diner New · 120 L | Unknown | Unknown | Goes along, and counted as 120 L",
    ]
    expect tab.is_visible("310 L")
    expect rows_in(tab, "at-risk")
      == ["Bistro Bare · 200 L | Unknown | Unknown | Needs a reading No readings yet"]
  })
}

test "a drum that's left out or retired doesn't go along, and takes none along"
    with scenarios, test_tabs {
  play(() => {
    Block { town: Town { office, .. }, spare, .. } = Block()
    tab = office.open_tab("/tomorrow")
    tab.click("Leave out Diner, Spare")
    expect rows_in(tab, "stops") == [alley_row]
    tab.click("Undo Diner, Spare")
    tab.click("Leave out Diner, Alley")
    expect tab.is_visible("No drum is on the list.")
    expect rows_in(tab, "can-wait")
      .has("Diner Spare · 200 L | In 18 days | 30 L | Not worth a stop yet")

    tab.click("Undo Diner, Alley")
    office.send(Server.drums.set_retired(spare, true))
    expect outline(office) == "March 2: Alley 160 | "
  })
}

test "a drum goes along with one that's added by hand, until that's undone"
    with scenarios, test_tabs {
  play(() => {
    Town { office, bistro, .. } = Block().town
    _ = add_drum_holding(office, bistro, "Porch", 10)
    tab = office.open_tab("/tomorrow")
    expect rows_in(tab, "stops") == [alley_row, spare_row]
    tab.click("Add Bistro, Yard")
    expect rows_in(tab, "stops") == [
      alley_row,
      "2 Bistro Yard · 200 L | In 18 days | 30 L | Added by hand",
      "3 Diner Spare · 200 L | In 18 days | 30 L | Goes along, as the truck is there",
      "4 Bistro Porch · 200 L | In 19 days | 20 L | Goes along, as the truck is there",
    ]
    expect tab.is_visible("240 L")
    tab.click("Undo Bistro, Yard")
    expect rows_in(tab, "stops") == [alley_row, spare_row]
  })
}

// Today's run has to be sent the day before, so this begins on a Sunday.
test "a drum that's still to come today doesn't go along, until it's skipped" with scenarios {
  play(() => {
    Town { office, dan, diner, .. } = Town()
    move_clock(24h * 6)
    spare = add_drum_holding(office, diner, "Spare", 10)
    office.send(Server.plan.choose(day(7), spare, :add))
    send_list(office)
    move_clock(24h)
    _ = add_drum_holding(office, diner, "Alley", 150)
    expect outline(office) == "March 9: Alley 160 | "
    dan.send(Server.runs.skip(day(7), spare, "Blocked by a van"))
    expect outline(office) == "March 9: Alley 160, Spare 30 | "
  })
}

test "nothing goes along at a restaurant that's closed" with scenarios, test_tabs {
  play(() => {
    Town { office, diner, .. } = Block().town
    set_closed(office, diner, [:tuesday])
    tab = office.open_tab("/tomorrow")
    note = "Closed on Tuesdays. The truck could next call on Wed, Mar 3"
    expect tab.is_visible("No drum is on the list.")
    expect rows_in(tab, "can-wait") == [
      "Diner Alley · 200 L | In 5 days | 160 L | {note}",
      "Diner Spare · 200 L | In 18 days | 30 L | {note}",
      yard_row,
    ]
  })
}

test "a drum that goes along can't overfill the truck, and gives way to one that's added"
    with scenarios, test_tabs {
  play(() => {
    office = Block().town.office
    set_truck_size(office, 189)
    tab = office.open_tab("/tomorrow")
    no_room = "Diner Spare · 200 L | In 18 days | 30 L | No room to go along"
    expect rows_in(tab, "stops") == [alley_row] and rows_in(tab, "can-wait").has(no_room)

    set_truck_size(office, 190)
    tab.reload()
    expect rows_in(tab, "stops") == [alley_row, spare_row]
    tab.click("Add Bistro, Yard")
    expect outline(office) == "March 2: Alley 160, Yard 30 | "
    expect rows_in(tab, "can-wait") == [no_room]
  })
}

// Tank and Vat fit when they're added. Then Tank is reported fuller, and the queue stops at Vat.
test "a drum that could wait is only held back while one at risk ends up off the list"
    with scenarios {
  has_yard = each(false, true)
  play(() => {
    Town { office, meg, diner, bistro, .. } = Town()
    set_truck_size(office, 1_000)
    _ = add_drum_holding(office, diner, "Alley", 190)
    _ = add_drum_holding(office, diner, "Spare", 20)
    if has_yard { _ = add_drum_holding(office, bistro, "Yard", 190) }
    tank = add_drum_holding(office, diner, "Tank", 440, size: 1_000)
    vat = add_drum_holding(office, bistro, "Vat", 390, size: 1_000)
    for id in [tank, vat] { office.send(Server.plan.choose(day(1), id, :add)) }
    _ = meg.send(level(tank, 0, 60))
    if has_yard {
      expect outline(office) == "March 2: Alley 200, Tank 613 | Yard"
    } else {
      expect outline(office) == "March 2: Alley 200, Spare 30, Tank 613 | "
    }
  })
}

const waits_behind = "Waits behind a drum that doesn't fit"

test "a drum that would fit is said to wait, and not to have no room" with scenarios, test_tabs {
  (spare_holds, truck_size) = each((100, 390), (20, 390), (20, 230), (20, 229))
  play(() => {
    Town { office, diner, bistro, .. } = Town()
    set_truck_size(office, truck_size)
    _ = add_drum_holding(office, diner, "Alley", 200)
    _ = add_drum_holding(office, diner, "Spare", spare_holds)
    _ = add_drum_holding(office, bistro, "Yard", 190)
    _ = add_drum_holding(office, add_restaurant(office, "Cafe"), "Small", 110, size: 120)

    tab = office.open_tab("/tomorrow")
    expect outline(office) == "March 2: Alley 200 | Yard, Small"
    expect tab.texts(css(".stats dd"))[2] == "{truck_size - 200} L"
    small_note = if truck_size == 390 { waits_behind } else { "No room on the truck" }
    expect rows_in(tab, "at-risk") == [
      "Bistro Yard · 200 L | Tomorrow | 200 L | No room on the truck",
      "Cafe Small · 120 L | Tomorrow | 120 L | {small_note}",
    ]

    spare_note = if truck_size == 229 { "No room to go along" } else { waits_behind }
    expect rows_in(tab, "can-wait") == [
      "Diner Spare · 200 L | In {20 - spare_holds / 10} days | {spare_holds + 10} L | {spare_note}",
    ]
  })
}

type Tens = Int where 2 <= it <= 20
type SmallTruck = Int where 200 <= it <= 500

// A drum is at the diner or the bistro. It holds that many tens of liters, or it's unknown and
// that's its size. One is always about to overflow at the cafe, so the queue tends to stop.
test "a note says that there's no room just when a drum needs more than there is to spare" (
  truck_size: SmallTruck,
  drums: [(Bool, Bool, Tens); 6],
) with scenarios, test_tabs {
  set_time_limit(2m)
  play(() => {
    Town { office, diner, bistro, .. } = Town()
    set_truck_size(office, truck_size)
    _ = add_drum_holding(office, diner, "Alley", 200)
    _ = add_drum_holding(office, add_restaurant(office, "Cafe"), "Yard", 190)
    for i, (is_at_diner, is_known, tens) in drums {
      place = if is_at_diner { diner } else { bistro }
      _ = if is_known {
        add_drum_holding(office, place, "Drum {i}", 10 * tens)
      } else {
        add_drum(office, place, "Drum {i}", size: 10 * tens)
      }
    }

    proposal = copy office.send(Server.plan.tomorrow()).proposal
    room = truck_size - proposal.stops.sum(stop => Int(stop.liters))
    tab = office.open_tab("/tomorrow")
    expect tab.texts(css(".stats dd"))[2] == "{room} L"
    rows = rows_in(tab, "at-risk") + rows_in(tab, "unknown") + rows_in(tab, "can-wait")
    for i, line in proposal.at_risk + proposal.unknown + proposal.can_wait {
      is_wanted = line.standing is :due or proposal.along.has(line.drum.id)
      expect rows[i].contains("No room") == (is_wanted and line.liters > room)
      expect rows[i].contains(waits_behind) == (is_wanted and line.liters <= room)
    }
  })
}

// Gives each stop's name, and the line that names the other drums there.
fn stops_in(tab: BrowserTab) -> List<Text> { tab.texts(css(".stop :is(h3, .also-here)")) }

test "once it's sent, a drum that went along is an ordinary stop, which names the other"
    with scenarios, test_tabs {
  is_skipped = each(false, true)
  play(() => {
    Block { town: Town { office, dan, meg, .. }, yard, .. } = Block()
    office.send(Server.plan.choose(day(1), yard, :add))
    send_list(office)
    stops: List<Text> = [
      "Diner, Alley", "Also here: Spare", "Bistro, Yard", "Diner, Spare", "Also here: Alley",
    ]
    expect stops_in(dan.open_tab("/runs?show=tomorrow")) == stops
    due = "The truck is due tomorrow, Tuesday, March 2"
    expect meg.open_tab("/").texts(css(".truck")) == [due, due]

    move_clock(24h)
    tab = dan.open_tab("/runs")
    if is_skipped {
      tab.click("Skip Diner, Spare")
      tab.type("Reason", "Blocked")
      tab.click("Skip this stop")
    } else {
      tab.click("Record a pickup at Diner, Spare")
      tab.type("Liters pumped", "28")
      tab.click("Record")
    }

    outcome = if is_skipped { runs.Outcome.skipped("Blocked") } else { :done(28, 0) }
    expect dan.send(Server.runs.sheet(day(1)))?.visits.map(visit => visit.outcome)
      == [runs.Outcome.open, :open, outcome]
    expect stops_in(tab) == stops
  })
}

test "a stop names only its own restaurant's drums, and only those that were sent"
    with scenarios, test_tabs {
  play(() => {
    Town { office, dan, diner, .. } = Block().town
    _ = add_drum(office, diner, "New")
    _ = add_drum_holding(office, add_restaurant(office, "Diner"), "Namesake", 190)
    send_list(office)
    _ = add_drum(office, diner, "Late")
    expect stops_in(dan.open_tab("/runs/{day(1)}")) == [
      "Diner, Namesake",
      "Diner, Alley", "Also here: Spare, New",
      "Diner, Spare", "Also here: Alley, New",
      "Diner, New", "Also here: Alley, Spare",
    ]
    expect office.open_tab("/tomorrow").is_visible("The proposal has changed since.")
  })
}

test "a drum that's retired once the list is sent stays on it, and keeps its restaurant open"
    with scenarios, test_tabs {
  play(() => {
    Block { town: Town { office, dan, diner, .. }, alley, spare, .. } = Block()
    send_list(office)
    office.send(Server.drums.set_retired(alley, true))
    tab = dan.open_tab("/runs/{day(1)}")
    expect stops_in(tab) == ["Diner, Alley", "Also here: Spare", "Diner, Spare", "Also here: Alley"]
    expect tab.texts(css(".stop:first-child .status")) == ["This drum has been retired"]
    expect tab.texts(css(".stats dd")) == ["0 of 2", "0 L", "30 L", "2,000 L"]

    office.send(Server.drums.set_retired(spare, true))
    expect set_closed(office, diner, [:tuesday]) fails e
      and e.message.ends_with("Take it back first.")
  })
}
