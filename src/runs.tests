import test_tabs { css }
import server/scenarios { becomes_true, kill, move_clock, start }
import ./drums
import ./entries
import ./main { play }
import ./next_list { send_list }
import ./plan
import ./status
import ./town { Round, Town, day, level, pickup, set_truck_size, strike_newest }

// Sends a list of Over, Soon and Near, which are expected to fill a 550 L truck exactly.
fn sent_round(place: Town) -> Round {
  round = Round(place)
  set_truck_size(place.office, 550)
  send_list(place.office)
  round
}

test "a driver works through a run, and a skipped drum heads the next list"
    with scenarios, test_tabs {
  play(() => {
    place = Town()
    round = sent_round(place)
    move_clock(24h)
    kill()
    start([])
    tab = place.dan.open_tab("/runs")
    expect tab.texts(css(".stop h3")) == ["Bistro, Over", "Diner, Soon", "Bistro, Near"]
    expect tab.texts(css(".stop hgroup p"))
      == ["Expect about 200 L", "Expect about 190 L", "Expect about 160 L"]
    expect tab.texts(css(".stats dd")) == ["0 of 3", "0 L", "550 L", "550 L"]
      and tab.count(css(".alert")) == 0

    tab.click("Record a pickup at Bistro, Near")
    tab.type("Liters pumped", "185")
    tab.click("Record")
    expect tab.has_text(css(".alert"), "25 L too much")

    tab.click("Skip Bistro, Over")
    tab.type("Reason", "Locked")
    tab.click("Skip this stop")
    expect tab.texts(css(".stop .status")) == ["Skipped: Locked", "Pumped 185 L"]
    expect tab.texts(css(".stats dd")) == ["1 of 3", "185 L", "190 L", "365 L"]

    // Near will be a tenth full again, so it goes along, and so does the unknown drum.
    stops = place.office.send(Server.plan.tomorrow()).proposal.stops
    expect stops.map(stop => stop.drum.id)
      == [round.over, round.near, round.slow, round.low, round.unknown]
  })
}

test "a run can be read the day before, and completed the day after" with scenarios, test_tabs {
  play(() => {
    place = Town()
    round = sent_round(place)
    tab = place.dan.open_tab("/runs")
    expect tab.has_text(css(".empty"), "No list has been sent for Mon, Mar 1")
    tab.click("Tomorrow's")
    expect tab.count(css(".stop")) == 3 and tab.count(css(".stop button")) == 0

    move_clock(48h)
    place.dan.send(pickup(round.over, 1, 200))
    tab.visit("/runs?show=earlier")
    expect becomes_true(
      5s,
      () => tab.texts(css("tbody td")) == ["Tue, Mar 2", "1 of 3", "550 L", "200 L"],
    )
    tab.click("Tue, Mar 2")
    tab.click("Record a pickup at Diner, Soon")
    tab.type("Liters pumped", "170")
    tab.click("Record")
    expect tab.texts(css(".stop .status")) == ["Pumped 200 L", "Pumped 170 L", "Not recorded"]
  })
}

test "a driver is given the truck that the dispatcher chose after sending the list"
    with scenarios, test_tabs {
  play(() => {
    place = Town()
    _ = Round(place)
    send_list(place.office)
    set_truck_size(place.office, 400)
    move_clock(24h)
    set_truck_size(place.office, 900)  // This is for the next day, as the truck may have left.
    expect place.dan.open_tab("/runs").texts(css(".stats dd"))
      == ["0 of 2", "0 L", "390 L", "400 L"]
  })
}

test "oil from a drum that isn't on the list takes room in the truck too"
    with scenarios, test_tabs {
  play(() => {
    place = Town()
    round = sent_round(place)
    move_clock(24h)
    place.dan.send(pickup(round.unknown, 1, 120))
    tab = place.dan.open_tab("/runs")
    expect tab.texts(css(".stats dd")) == ["0 of 3", "120 L", "550 L", "430 L"]
    expect tab.has_text(css(".alert"), "120 L too much")
  })
}

type Amount = Int where 0 <= it <= 120

// Each of the six drums may be pumped on the run's day, and that entry may then be struck out.
test "a run's total is all that was pumped on its day, and on no other" (
  amounts: [Amount; 6],
  shift: u8,
) with scenarios {
  set_time_limit(2m)
  play(() => {
    place = Town()
    Round { over, soon, near, slow, low, unknown } = sent_round(place)
    move_clock(48h)
    var pumped = 0
    for i, id in [over, soon, near, slow, low, unknown] {
      place.dan.send(pickup(id, 1, amounts[i]))
      if (i + Int(shift)) % 3 == 0 { strike_newest(place.dan, id) } else { pumped += amounts[i] }

      for offset in [0, 2] { place.dan.send(pickup(id, offset, 7)) }
      expect place.dan.send(Server.runs.sheet(day(1)))?.totals.pumped == pumped
      expect place.dan.send(Server.runs.earlier(day(2))).map(run => run.pumped) == [pumped]
    }
  })
}

test "only the crew see a run, and they skip only today's open stops" with scenarios {
  play(() => {
    place = Town()
    round = sent_round(place)
    skipping = Server.runs.skip(day(1), round.soon, "Locked")
    expect place.dan.send(skipping) fails e and e.message == "Only today's stops can be skipped."

    move_clock(24h)
    expect place.meg.send(skipping) fails e and e.kind is :forbidden
    expect place.meg.send(Server.runs.sheet(day(1))) fails e and e.kind is :forbidden
    expect place.meg.send(Server.runs.earlier(day(9))) fails e and e.kind is :forbidden
    place.office.send(pickup(round.soon, 1, 190))
    for call in [skipping, Server.runs.skip(day(1), round.low, "Locked")] {
      expect place.dan.send(call) fails e and e.message.contains("That stop isn't open")
    }
  })
}

test "a stop opens again if its pickup is struck out, and closes if its drum is retired"
    with scenarios {
  play(() => {
    place = Town()
    (round, office) = (sent_round(place), place.office)
    move_clock(24h)
    office.send(pickup(round.over, 1, 200))
    strike_newest(office, round.over)
    office.send(Server.drums.set_retired(round.soon, true))
    expect office.send(Server.runs.sheet(day(1)))?.totals.to_come == 200 + 160
  })
}

test "a driver isn't given an unknown drum's size as if it were an estimate"
    with scenarios, test_tabs {
  play(() => {
    place = Town()
    place.office.send(Server.plan.choose(day(1), Round(place).unknown, :add))
    send_list(place.office)
    tab = place.dan.open_tab("/runs/{day(1)}")
    expect tab.texts(css(".stop hgroup p"))
      == ["Expect about 200 L", "Expect about 160 L", "Level unknown, up to 120 L"]
  })
}

test "an unknown drum's size doesn't turn into an estimate when the drum becomes known"
    with scenarios, test_tabs {
  play(() => {
    place = Town()
    id = Round(place).unknown
    place.office.send(pickup(id, -10, 0))
    place.office.send(Server.plan.choose(day(1), id, :add))
    send_list(place.office)
    move_clock(24h)
    _ = place.meg.send(level(id, 1, 10))
    expect place.dan.open_tab("/runs").texts(css(".stop hgroup p"))
      == ["Expect about 200 L", "Expect about 160 L", "Level unknown, up to 120 L"]
  })
}

test "a stop from the first release is unknown only if its drum is, and was counted as full"
    with scenarios {
  play(() => {
    place = Town()
    Round { over, unknown, .. } = Round(place)
    shown = [(over, 200), (unknown, 120), (unknown, 90)].map(((drum_id, liters)) => {
      expected_of(Stop { drum_id, liters }, place.dan.send(Server.status.one(drum_id)))
    })

    expect shown == [Expected.about(200), :up_to(120), :about(90)]
  })
}

type Change = pump | report | strike_latest
type Changes = List<(Bool, Change)> where it.size <= 6

// Each change is to a drum that was sent as known, or else to one that was sent as unknown.
test "a driver is told what was known when the list was sent, whatever is recorded later" (
  changes: Changes,
) with scenarios, test_tabs {
  set_time_limit(2m)
  play(() => {
    place = Town()
    (round, office) = (Round(place), place.office)
    office.send(pickup(round.unknown, -10, 0))
    office.send(Server.plan.choose(day(1), round.unknown, :add))
    send_list(office)
    move_clock(24h)
    for i, (is_known, change) in changes {
      id = if is_known { round.over } else { round.unknown }
      standing = office.send(Server.entries.history(id)).first_where(it => it.struck_by is none)
      match change {
        :pump => office.send(pickup(id, i - 5, 40))
        :report => _ = office.send(level(id, i - 5, 40))
        :strike_latest => if standing is some(entry) {
          office.send(Server.entries.strike(entry.id))
        }
      }

      expect place.dan.open_tab("/runs").texts(css(".stop hgroup p"))
        == ["Expect about 200 L", "Expect about 160 L", "Level unknown, up to 120 L"]
    }
  })
}
