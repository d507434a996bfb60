import test_tabs { css }
import server/scenarios { becomes_true, move_clock, wait }
import ./company
import ./main { play }
import ./next_list { current_list, outline, rows_in, send_list, sent_list }
import ./town { Round, Town, add_drum_holding, day, level, set_truck_size, set_zone }

test "a dispatcher sends the list, is told when it changes, and sends it again"
    with scenarios, test_tabs {
  play(() => {
    place = Town()
    round = Round(place)
    tab = place.office.open_tab("/tomorrow")
    tab.click("Send to the drivers")
    expect tab.is_visible("Admin sent the drivers 2 drums, for 390 L.")

    _ = place.meg.send(level(round.soon, 0, 100))
    expect becomes_true(5s, () => tab.is_visible("The proposal has changed since."))
    wait(1s)
    tab.click("Send the new list")
    expect tab.is_visible("Admin sent the drivers 2 drums, for 400 L.")
    tab.click("Take it back")
    expect tab.is_visible("Send to the drivers") and tab.count(css(".alert.success")) == 0
  })
}

test "a list isn't sent if it's empty, made up, or no longer what the dispatcher saw"
    with scenarios {
  play(() => {
    place = Town()
    expect send_list(place.office) fails e and e.message == "There's no drum on the list."
    round = Round(place)
    seen = current_list(place.office)
    _ = place.meg.send(level(round.slow, 0, 100))
    for list in [seen, Seen.of(Manifest { day: day(1), stops: [(round.over, 9_000)] })] {
      expect place.office.send(Server.sending.send(list)) fails e
        and e.message.contains("has just changed")
    }

    expect place.office.send(Server.sending.sent()) is none
  })
}

test "the truck can't shrink under a list that's been sent" with scenarios {
  play(() => {
    place = Town()
    _ = Round(place)
    send_list(place.office)
    expect set_truck_size(place.office, 389) fails e and e.message.contains("Take it back")
    set_truck_size(place.office, 390)
  })
}

test "a change of time zone can't put a sent list out of the dispatcher's reach" with scenarios {
  play(() => {
    place = Town()
    (_, office) = (Round(place), place.office)
    send_list(office)
    set_zone(office, "Europe/Berlin")  // It's the same day there, but not in Honolulu.
    expect set_zone(office, "Pacific/Honolulu") fails e and e.message.contains("Take it back")
    expect set_truck_size(office, 50) fails e and e.message.contains("Take it back")
    next_list.take_back(office)
    set_zone(office, "Pacific/Honolulu")
  })
}

test "a time zone can't move the date back while today has a run" with scenarios {
  has_run = each(true, false)
  play(() => {
    place = Town()
    (_, office) = (Round(place), place.office)
    if has_run { send_list(office) }
    move_clock(17h)  // It's 02:00 in UTC.
    if has_run {
      expect set_zone(office, "America/Los_Angeles") fails e
        and e.message
          == "It's an earlier day in that time zone, so a run that has begun would be reopened."
    } else {
      set_zone(office, "America/Los_Angeles")
    }

    set_zone(office, "Europe/Paris")
    expect office.send(Server.company.today()) == day(1)
  })
}

test "a leap across the date line can't make a run that has begun tomorrow's" with scenarios {
  play(() => {
    place = Town()
    (_, office) = (Round(place), place.office)
    send_list(office)
    move_clock(25h)  // Just after 10:00 in UTC, these two zones are two days apart.
    set_zone(office, "Pacific/Kiritimati")
    expect set_zone(office, "Pacific/Pago_Pago") fails e and e.message.contains("earlier day")
    set_zone(office, "UTC")
  })
}

test "after midnight the list is fixed, and its drums aren't proposed twice"
    with scenarios, test_tabs {
  play(() => {
    place = Town()
    _ = Round(place)
    sending = Server.sending.send(current_list(place.office))
    place.office.send(sending)
    taking_back = Server.sending.take_back(sent_list(place.office))
    move_clock(24h)
    for call in [sending, taking_back] {
      expect place.dan.send(call) fails e and e.kind is :forbidden
      expect place.office.send(call) fails e and e.message.contains("isn't the next list")
    }

    tab = place.office.open_tab("/tomorrow")
    expect rows_in(tab, "at-risk") == [
      "Bistro Over · 200 L | For 3 days | 200 L | Still on today's run",
      "Diner Soon · 200 L | Tomorrow | 200 L | Still on today's run",
    ]
    expect outline(place.office) == "March 3: Near 180, Slow 55, Low 50, New 120 | Over, Soon"
  })
}

test "a stop that's neither made nor skipped misses the next run too, unless it's added by hand"
    with scenarios, test_tabs {
  play(() => {
    Town { office, dan, diner, .. } = Town()
    _ = add_drum_holding(office, diner, "Alley", 190)
    send_list(office)
    move_clock(24h)
    tab = office.open_tab("/tomorrow")
    row = "Diner Alley · 200 L | Today | 200 L"
    expect rows_in(tab, "at-risk") == ["{row} | Still on today's run"]
    tab.click("Add Diner, Alley")
    expect rows_in(tab, "stops") == ["1 {row} | Added by hand"]
    tab.click("Undo Diner, Alley")
    expect outline(office) == "March 3:  | Alley"

    move_clock(24h)
    expect dan.open_tab("/runs/{day(1)}").texts(css(".stop .status")) == ["Not recorded"]
    expect outline(office) == "March 4: Alley 200 | "
  })
}
