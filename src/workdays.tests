import calls { Seen }
import tasks
import test_tabs { css }
import server/scenarios { TestClient, move_clock }
import ./calendar { march, monday_to_friday }
import ./main { play }
import ./people
import ./plan { outline, rows_in }
import ./runs
import ./restaurants
import ./sending { current_list, send_list }
import ./status
import ./town {
  Town, add_drum, add_drum_holding, day, on_march, pickup, set_closed, set_truck_size,
  set_working_days, set_zone,
}

pub fn take_back(office: TestClient) {
  office.send(Server.sending.take_back(Seen.of(office.send(Server.sending.sent()) else never)))
}

test "Monday's list is sent on Friday, and can be taken back until Monday" with scenarios {
  is_taken_back = each(false, true)
  play(() => {
    Town { office, dan, meg, diner, .. } = on_march(5)
    id = add_drum_holding(office, diner, "Alley", 100)
    send_list(office)
    for today in 5..=7 {
      if today > 5 { move_clock(24h) }
      expect outline(office) == "March 8: Alley 130 | "
      expect dan.send(Server.runs.sheet(march(8)))?.totals.to_come == 130
      expect meg.send(Server.status.one(id)).truck_due == march(8)
    }

    if is_taken_back { take_back(office) }
    move_clock(24h)
    expect (dan.send(Server.runs.sheet(march(8))) is none) == is_taken_back
    expect office.send(Server.sending.sent()) is none
    expect outline(office) == if is_taken_back { "March 9: Alley 140 | " } else { "March 9:  | " }
  })
}

test "screens give the list's weekday and date, and say tomorrow only when it is"
    with scenarios, test_tabs {
  play(() => {
    Town { office, dan, meg, diner, .. } = on_march(5)
    _ = (add_drum_holding(office, diner, "Alley", 100), add_drum(office, diner, "New"))
    desk = office.open_tab("/")
    expect desk.texts(css("header hgroup > *")) == ["Monday's truck", "Monday, March 8, 2027"]
    expect desk.is_visible("Holds on Mon, Mar 8")
    expect desk.has_text(css("#at-risk hgroup"), "These are full by Wednesday, March 10,")
    desk.click("Send to the drivers")

    cab = dan.open_tab("/")
    expect cab.is_visible("Today is Friday, March 5, 2027. The next run is on Monday, March 8.")
    cab.click("Mon, Mar 8")
    expect cab.texts(css(".stop hgroup > *")) == ["Diner, Alley", "Expect about 130 L"]
    kitchen = meg.open_tab("/")
    expect kitchen.texts(css(".truck")) == ["The truck is due on Monday, March 8"]
    for tab in [desk, cab, kitchen] {
      expect not tab.texts(css(".shell"))[0].lower_ascii().contains("tomorrow")
    }

    move_clock(48h)
    for tab in [desk, cab, kitchen] { tab.reload() }
    expect desk.texts(css("header hgroup > *")) == ["Tomorrow's truck", "Monday, March 8, 2027"]
    expect desk.is_visible("Holds tomorrow")
    expect cab.is_visible("Tomorrow's") and cab.count(css(".stop")) == 1
    expect kitchen.texts(css(".truck")) == ["The truck is due tomorrow, Monday, March 8"]
  })
}

test "the rules on capacity and time zones hold for a list that's sent days ahead" with scenarios {
  play(() => {
    Town { office, dan, diner, .. } = on_march(6)
    _ = add_drum_holding(office, diner, "Alley", 110)
    send_list(office)
    expect set_truck_size(office, 129) fails e and e.message.contains("Take it back first")
    set_truck_size(office, 130)
    expect dan.send(Server.runs.sheet(march(8)))?.truck_size == 130
    expect set_zone(office, "Pacific/Honolulu") fails e and e.message.contains("Take it back first")
    take_back(office)
    set_zone(office, "Pacific/Honolulu")
  })
}

test "a list that's been sent keeps its day, and its restaurants stay open" with scenarios {
  play(() => {
    Town { office, dan, diner, bistro, .. } = on_march(5)
    _ = add_drum_holding(office, diner, "Alley", 100)
    full = add_drum_holding(office, bistro, "Full", 200)
    office.send(Server.plan.choose(march(8), full, :leave_out))
    send_list(office)
    before = (office.send(Server.plan.tomorrow()), dan.send(Server.runs.sheet(march(8))))
    advice = "Take it back first."
    expect office.send(Server.workdays.add_day_off(march(8))) fails e
      and e.message.ends_with(advice)
    expect set_working_days(office, monday_to_friday + [:saturday]) fails e
      and e.message.ends_with(advice)
    expect set_closed(office, diner, [:monday]) fails e and e.message.ends_with(advice)
    expect set_truck_size(office, 129) fails e and e.message.ends_with(advice)
    expect (office.send(Server.plan.tomorrow()), dan.send(Server.runs.sheet(march(8)))) == before

    office.send(Server.workdays.add_day_off(march(10)))
    set_closed(office, bistro, [:monday])
    take_back(office)
    office.send(Server.workdays.add_day_off(march(8)))
    expect outline(office) == "March 9: Full 200, Alley 140 | "
  })
}

test "a list that's sent as the calendar changes is either refused, or keeps its day and its doors"
    with scenarios {
  is_closing = each(false, true)
  play(() => {
    Town { office, diner, .. } = on_march(5)
    _ = add_drum_holding(office, diner, "Alley", 100)
    sending = Server.sending.send(current_list(office))
    saved = office.send(Server.restaurants.details(diner))
    closing = Edit.of(saved, restaurants.Details { ..saved, closed_on: [:monday] })
    replies = simulate(only: [], () => {
      tasks.map_index(2, i => match i {
        0 => office.post_call(sending)
        _ if is_closing => office.post_call(Server.restaurants.update(diner, closing))
        else => office.post_call(Server.workdays.add_day_off(march(8)))
      })
    })

    is_sent = office.send(Server.runs.sheet(march(8))) is not none
    expect replies.map(reply => reply.status() < 300) == [is_sent, not is_sent]
    expect (outline(office) == "March 8: Alley 130 | ") == is_sent
  })
}

test "no calendar change alters today's run" with scenarios, test_tabs {
  is_skipped = each(false, true)
  play(() => {
    Town { office, dan, meg, diner, .. } = on_march(5)
    id = add_drum_holding(office, diner, "Alley", 100)
    send_list(office)
    move_clock(72h)
    set_closed(office, diner, [:monday, :tuesday])
    set_working_days(office, monday_to_friday[1..])
    expect dan.send(Server.runs.sheet(march(8)))?.totals.to_come == 130
    expect meg.send(Server.status.one(id)).truck_due == march(8)
    expect rows_in(office.open_tab("/tomorrow"), "can-wait")[0].ends_with(
      "Still on today's run. Closed on Tuesdays. The truck could next call on Wed, Mar 10"
    )

    dan.send(if is_skipped { Server.runs.skip(march(8), id, "Shut") } else { pickup(id, 7, 130) })
    expect dan.send(Server.runs.sheet(march(8)))?.visits[0].outcome
      == if is_skipped { runs.Outcome.skipped("Shut") } else { :done(130, 0) }
  })
}

test "removing a day off can't move a list that's been sent" with scenarios {
  play(() => {
    Town { office, diner, .. } = on_march(5)
    _ = add_drum_holding(office, diner, "Alley", 100)
    for date in [10, 8] { office.send(Server.workdays.add_day_off(march(date))) }
    send_list(office)
    expect office.send(Server.workdays.remove_day_off(march(8))) fails e
      and e.message == "That would move the day of the list that was sent. Take it back first."
    office.send(Server.workdays.remove_day_off(march(10)))
    expect office.send(Server.workdays.days_off()) == [march(8)]
  })
}

test "a day off is from tomorrow to 365 days ahead, and can be removed until it comes"
    with scenarios {
  play(() => {
    office = on_march(1).office
    for offset in [-1, 0, 366] {
      expect office.send(Server.workdays.add_day_off(day(offset))) fails e
        and e.message == "Choose a day from tomorrow to 365 days ahead."
    }

    for offset in [365, 2, 1, 2] { office.send(Server.workdays.add_day_off(day(offset))) }
    expect office.send(Server.workdays.days_off()) == [day(1), day(2), day(365)]
    move_clock(24h)
    expect office.send(Server.workdays.remove_day_off(day(1))) fails e
      and e.message.contains("has come")
    office.send(Server.workdays.remove_day_off(day(2)))
    expect office.send(Server.workdays.days_off()) == [day(365)]

    set_zone(office, "Pacific/Honolulu")  // It's still Monday there.
    expect outline(office) == "March 3:  | "
  })
}

test "only a dispatcher or an admin changes the truck's calendar" with scenarios {
  play(() => {
    Town { office, dan, meg, .. } = on_march(1)
    office.send(Server.workdays.add_day_off(march(3)))
    week = Week { working_days: monday_to_friday }
    for caller in [dan, meg] {
      expect caller.send(Server.workdays.set_week(Edit.of(week, Week {
        working_days: [:sunday],
      }))) fails e and e.kind is :forbidden

      for call in [
        Server.workdays.add_day_off(march(2)), Server.workdays.remove_day_off(march(3)),
      ] {
        expect caller.send(call) fails e and e.kind is :forbidden
      }
    }

    set_working_days(people.invited("di", :dispatcher).0, [:sunday, :wednesday, :sunday])
    expect office.send(Server.workdays.week()).working_days == [Weekday.wednesday, :sunday]
    expect outline(office) == "March 7:  | "
  })
}

test "a dispatcher ticks the truck's weekdays, and has to leave one" with scenarios, test_tabs {
  play(() => {
    office = Town().office
    tab = office.open_tab("/settings")
    expect Weekday.all.all(weekday => tab.is_checked(weekday.title()))
    for weekday in Weekday.all { tab.click(weekday.title()) }
    tab.click("Save the weekdays")
    expect tab.is_visible("Tick at least one weekday.")
    expect office.send(Server.workdays.week()).working_days.size == 7

    for title in ["Friday", "Monday"] { tab.click(title) }
    tab.click("Save the weekdays")
    expect office.send(Server.workdays.week()).working_days == [Weekday.monday, :friday]
    expect outline(office) == "March 5:  | "
  })
}

test "a dispatcher adds days off, and removes one" with scenarios, test_tabs {
  play(() => {
    office = Town().office
    tab = office.open_tab("/settings")
    expect tab.is_visible("No day off is coming.")
    for date in ["2027-03-09", "2027-03-02", "2027-03-01"] {
      tab.type("New day off", date)
      tab.click("Add the day off")
    }

    expect tab.is_visible("Choose a day from tomorrow to 365 days ahead.")
    expect tab.texts(css("#days-off li div"))
      == ["Tuesday, March 2, 2027", "Tuesday, March 9, 2027"]
    tab.click("Remove Tuesday, March 2, 2027")
    expect tab.texts(css("#days-off li div")) == ["Tuesday, March 9, 2027"]
  })
}
