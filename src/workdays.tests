import tasks
import test_tabs { css }
import server/scenarios { move_clock }
import ./calendar { march, monday_to_friday }
import ./main { play }
import ./next_list { current_list, outline, rows_in, send_list, take_back }
import ./people
import ./plan
import ./runs
import ./restaurants
import ./sending
import ./status
import ./town {
  Town, add_drum, add_drum_holding, add_steady_drum, change_settings, day, on_march, pickup,
  set_closed, set_truck_size, set_working_days, set_zone,
}

test "Monday's list is sent on Friday, and can be taken back until Monday" with scenarios {
  is_taken_back = each(false, true)
  play(() => {
    Town { office, dan, meg, diner, .. } = on_march(5)
    id = add_drum_holding(office, diner, "Alley", 100)
    send_list(office)
    for today in 5..=7 {
      if today > 5 { move_clock(24h) }
      expect outline(office) == "March 8: Alley 130 | "
      expect dan.send(Server.runs.sheet(march(8)))?.totals.to_come == 130
      expect meg.send(Server.status.one(id)).truck_due == march(8)
    }

    if is_taken_back { take_back(office) }
    move_clock(24h)
    expect (dan.send(Server.runs.sheet(march(8))) is none) == is_taken_back
    expect office.send(Server.sending.sent()) is none
    expect outline(office) == if is_taken_back { "March 9: Alley 140 | " } else { "March 9:  | " }
  })
}

test "screens give the list's weekday and date, and say tomorrow only when it is"
    with scenarios, test_tabs {
  play(() => {
    Town { office, dan, meg, diner, bistro, .. } = on_march(5)
    _ = (add_drum_holding(office, diner, "Alley", 100), add_drum(office, bistro, "New"))
    desk = office.open_tab("/")
    expect desk.texts(css("header hgroup > *")) == ["Monday's truck", "Monday, March 8, 2027"]
    expect desk.is_visible("Holds on Mar 8")
    expect desk.has_text(css("#at-risk hgroup"), "These are full by Wednesday, March 10,")
    desk.click("Send to the drivers")

    cab = dan.open_tab("/")
    expect cab.is_visible("Today is Friday, March 5, 2027. The next run is on Monday, March 8.")
    cab.click("Mon, Mar 8")
    expect cab.texts(css(".stop hgroup > *")) == ["Diner, Alley", "Expect about 130 L"]
    kitchen = meg.open_tab("/")
    expect kitchen.texts(css(".truck")) == ["The truck is due on Monday, March 8"]
    for tab in [desk, cab, kitchen] {
      expect not tab.texts(css(".shell"))[0].lower_ascii().contains("tomorrow")
    }

    move_clock(48h)
    for tab in [desk, cab, kitchen] { tab.reload() }
    expect desk.texts(css("header hgroup > *")) == ["Tomorrow's truck", "Monday, March 8, 2027"]
    expect desk.is_visible("Holds tomorrow")
    expect cab.is_visible("Tomorrow's") and cab.count(css(".stop")) == 1
    expect kitchen.texts(css(".truck")) == ["The truck is due tomorrow, Monday, March 8"]
  })
}

test "the rules on capacity and time zones hold for a list that's sent days ahead" with scenarios {
  play(() => {
    Town { office, dan, diner, .. } = on_march(6)
    _ = add_drum_holding(office, diner, "Alley", 110)
    send_list(office)
    expect set_truck_size(office, 129) fails e and e.message.contains("Take it back first")
    set_truck_size(office, 130)
    expect dan.send(Server.runs.sheet(march(8)))?.truck_size == 130
    expect set_zone(office, "Pacific/Honolulu") fails e and e.message.contains("Take it back first")
    take_back(office)
    set_zone(office, "Pacific/Honolulu")
  })
}

test "a list that's been sent keeps its day, and its restaurants stay open" with scenarios {
  play(() => {
    Town { office, dan, diner, bistro, .. } = on_march(5)
    _ = add_drum_holding(office, diner, "Alley", 100)
    full = add_drum_holding(office, bistro, "Full", 200)
    office.send(Server.plan.choose(march(8), full, :leave_out))
    send_list(office)
    before = (office.send(Server.plan.tomorrow()), dan.send(Server.runs.sheet(march(8))))
    advice = "Take it back first."
    expect office.send(Server.workdays.add_day_off(march(8))) fails e
      and e.message.ends_with(advice)
    expect set_working_days(office, monday_to_friday + [:saturday]) fails e
      and e.message.ends_with(advice)
    expect set_closed(office, diner, [:monday]) fails e and e.message.ends_with(advice)
    expect set_truck_size(office, 129) fails e and e.message.ends_with(advice)
    expect (office.send(Server.plan.tomorrow()), dan.send(Server.runs.sheet(march(8)))) == before

    office.send(Server.workdays.add_day_off(march(10)))
    set_closed(office, bistro, [:monday])
    take_back(office)
    office.send(Server.workdays.add_day_off(march(8)))
    expect outline(office) == "March 9: Full 200, Alley 140 | "
  })
}

test "a list that's sent as the calendar changes is either refused, or keeps its day and its doors"
    with scenarios {
  is_closing = each(false, true)
  play(() => {
    Town { office, diner, .. } = on_march(5)
    _ = add_drum_holding(office, diner, "Alley", 100)
    sending = Server.sending.send(current_list(office))
    saved = office.send(Server.restaurants.details(diner))
    closing = Edit.of(saved, restaurants.Details { ..saved, closed_on: [:monday] })
    replies = simulate(only: [], () => {
      tasks.map_index(2, i => match i {
        0 => office.post_call(sending)
        _ if is_closing => office.post_call(Server.restaurants.update(diner, closing))
        else => office.post_call(Server.workdays.add_day_off(march(8)))
      })
    })

    is_sent = office.send(Server.runs.sheet(march(8))) is not none
    expect replies.map(reply => reply.status() < 300) == [is_sent, not is_sent]
    expect (outline(office) == "March 8: Alley 130 | ") == is_sent
  })
}

test "no calendar change alters today's run" with scenarios, test_tabs {
  is_skipped = each(false, true)
  play(() => {
    Town { office, dan, meg, diner, .. } = on_march(5)
    id = add_drum_holding(office, diner, "Alley", 100)
    send_list(office)
    move_clock(72h)
    set_closed(office, diner, [:monday, :tuesday])
    set_working_days(office, monday_to_friday[1..])
    expect dan.send(Server.runs.sheet(march(8)))?.totals.to_come == 130
    expect meg.send(Server.status.one(id)).truck_due == march(8)
    expect rows_in(office.open_tab("/tomorrow"), "can-wait")[0].ends_with(
      "Still on today's run. Closed on Tuesdays. The truck could next call on Wed, Mar 10"
    )

    dan.send(if is_skipped { Server.runs.skip(march(8), id, "Shut") } else { pickup(id, 7, 130) })
    expect dan.send(Server.runs.sheet(march(8)))?.visits[0].outcome
      == if is_skipped { runs.Outcome.skipped("Shut") } else { :done(130, 0) }
  })
}

test "removing a day off can't move a list that's been sent" with scenarios {
  play(() => {
    Town { office, diner, .. } = on_march(5)
    _ = add_drum_holding(office, diner, "Alley", 100)
    for date in [10, 8] { office.send(Server.workdays.add_day_off(march(date))) }
    send_list(office)
    expect office.send(Server.workdays.remove_day_off(march(8))) fails e
      and e.message == "That would move the day of the list that was sent. Take it back first."
    office.send(Server.workdays.remove_day_off(march(10)))
    expect office.send(Server.workdays.days_off()) == [march(8)]
  })
}

test "a day off is from tomorrow to 365 days ahead, and can be removed until it comes"
    with scenarios {
  play(() => {
    office = on_march(1).office
    for offset in [-1, 0, 366] {
      expect office.send(Server.workdays.add_day_off(day(offset))) fails e
        and e.message == "Choose a day from tomorrow to 365 days ahead."
    }

    for offset in [365, 2, 1, 2] { office.send(Server.workdays.add_day_off(day(offset))) }
    expect office.send(Server.workdays.days_off()) == [day(1), day(2), day(365)]
    move_clock(24h)
    expect office.send(Server.workdays.remove_day_off(day(1))) fails e
      and e.message.contains("has come")
    office.send(Server.workdays.remove_day_off(day(2)))
    expect office.send(Server.workdays.days_off()) == [day(365)]

    set_zone(office, "Pacific/Honolulu")  // It's still Monday there.
    expect outline(office) == "March 3:  | "
  })
}

test "only a dispatcher or an admin changes the truck's calendar" with scenarios {
  play(() => {
    Town { office, dan, meg, .. } = on_march(1)
    office.send(Server.workdays.add_day_off(march(3)))
    week = Week { working_days: monday_to_friday }
    for caller in [dan, meg] {
      expect caller.send(Server.workdays.set_week(Edit.of(week, Week {
        working_days: [:sunday],
      }))) fails e and e.kind is :forbidden

      for call in [
        Server.workdays.add_day_off(march(2)), Server.workdays.remove_day_off(march(3)),
      ] {
        expect caller.send(call) fails e and e.kind is :forbidden
      }
    }

    set_working_days(people.invited("di", :dispatcher).0, [:sunday, :wednesday, :sunday])
    expect office.send(Server.workdays.week()).working_days == [Weekday.wednesday, :sunday]
    expect outline(office) == "March 7:  | "
  })
}

test "a dispatcher ticks the truck's weekdays, and has to leave one" with scenarios, test_tabs {
  play(() => {
    office = Town().office
    tab = office.open_tab("/settings")
    expect Weekday.all.all(weekday => tab.is_checked(weekday.title()))
    for weekday in Weekday.all { tab.click(weekday.title()) }
    tab.click("Save the weekdays")
    expect tab.is_visible("Tick at least one weekday.")
    expect office.send(Server.workdays.week()).working_days.size == 7

    for title in ["Friday", "Monday"] { tab.click(title) }
    tab.click("Save the weekdays")
    expect office.send(Server.workdays.week()).working_days == [Weekday.monday, :friday]
    expect outline(office) == "March 5:  | "
  })
}

test "a dispatcher adds days off, and removes one" with scenarios, test_tabs {
  play(() => {
    office = Town().office
    tab = office.open_tab("/settings")
    expect tab.is_visible("No day off is coming.")
    for date in ["2027-03-09", "2027-03-02", "2027-03-01"] {
      tab.type("New day off", date)
      tab.click("Add the day off")
    }

    expect tab.is_visible("Choose a day from tomorrow to 365 days ahead.")
    expect tab.texts(css("#days-off li div"))
      == ["Tuesday, March 2, 2027", "Tuesday, March 9, 2027"]
    tab.click("Remove Tuesday, March 2, 2027")
    expect tab.texts(css("#days-off li div")) == ["Tuesday, March 9, 2027"]
  })
}

// ## A plain model of the calendar
// It follows NOTES.md's rules on the calendar and on lists, and counts days as town.day does, so 0
// is a Monday.

type Ahead = Int where 0 <= it <= 4

type Step =
  | toggle_working(Weekday)
  | toggle_closed(Bool, Weekday)
  | toggle_day_off(Ahead)
  | send
  | take_back
  | sleep

type Steps = List<Step> where it.size <= 24

// The lists of closed days are the diner's and the bistro's. A sent list has its day and its drums.
data Model {
  today: Int,
  working: List<Weekday>,
  closed: [List<Weekday>; 2],
  days_off: List<Int> = [],
  sent: List<(Int, List<Sample>)> = [],
}

// `emptied` is the day that it last was.
data Sample { label: Text, place: Int, a_day: Int, emptied: Int }

const samples: List<Sample> = [
  Sample { label: "A", place: 0, a_day: 20, emptied: -3 },
  Sample { label: "B", place: 1, a_day: 15, emptied: -5 },
  Sample { label: "C", place: 0, a_day: 9, emptied: -9 },
  Sample { label: "D", place: 1, a_day: 11, emptied: -4 },
]

fn Sample.full_on(self) -> Int { @emptied + 200.ceil_div(@a_day) }

fn Sample.liters_on(self, offset: Int) -> Int { min(200, @a_day * (offset - @emptied)) }

fn Model.works(self, offset: Int) -> Bool {
  @working.has(Weekday.all[offset % 7]) and not @days_off.has(offset)
}

fn Model.can_call(self, place: Int, offset: Int) -> Bool {
  @works(offset) and not @closed[place].has(Weekday.all[offset % 7])
}

fn Model.list_day(self) -> Int {
  var offset = @today + 1
  while not @works(offset) { offset += 1 }
  offset
}

fn Model.due(self, drum: Sample) -> Int {
  var gap = 0
  while not @can_call(drum.place, @list_day() + 1 + gap) { gap += 1 }
  drum.full_on() - gap
}

fn Model.is_at_risk(self, drum: Sample) -> Bool { @due(drum) - (@list_day() - 1) <= 3 }

// The truck holds 400 L. A drum is worth a stop from 150 L, and goes along from 20 L.
fn Model.stops(self) -> List<Sample> {
  offset = @list_day()
  todays_run = @sent.first_where(run => run.0 == @today)?.1 else []
  free = samples
    .filter(drum => @can_call(drum.place, offset) and not todays_run.has(drum))
    .sorted_by(drum => (@due(drum), -drum.liters_on(offset)))
  queue = free.filter(drum => @is_at_risk(drum) or drum.liters_on(offset) >= 150)
  var count = queue.size
  while queue[..count].sum(drum => drum.liters_on(offset)) > 400 { count -= 1 }

  var stops = List<Sample>()
  stops.extend(queue[..count])
  for drum in free {
    if stops.has(drum) or drum.liters_on(offset) < 20 { continue }
    if not stops.any(stop => stop.place == drum.place) { continue }
    if not @is_at_risk(drum) and queue[count..].any(left => @is_at_risk(left)) { continue }
    if (stops + [drum]).sum(stop => stop.liters_on(offset)) <= 400 { stops.push(drum) }
  }

  stops.sorted_by(drum => @due(drum))
}

fn Model.is_allowed(self) -> Bool {
  [0, 1].all(place => @working.any(weekday => not @closed[place].has(weekday)))
    and @sent.filter(run => run.0 > @today).all(run => {
      run.0 == @list_day() and run.1.all(drum => @can_call(drum.place, run.0))
    })
}

fn toggled<T: Equal + Copy + Owned>(items: [T], item: T) -> List<T> {
  if items.has(item) { items.filter(it => it != item) } else { items + [item] }
}

// Takes the step on the server, and in the model if that allows it.
fn Model.follow(edit self, place: Town, step: Step) {
  office = place.office
  var next = copy self
  is_refused = match step {
    :toggle_working(weekday) => {
      next.working = toggled(@working, weekday)
      set_working_days(office, next.working) fails _
    }
    :toggle_closed(is_bistro, weekday) => {
      (i, id) = if is_bistro { (1, place.bistro) } else { (0, place.diner) }
      next.closed[i] = toggled(@closed[i], weekday)
      set_closed(office, id, next.closed[i]) fails _
    }
    :toggle_day_off(ahead) => {
      offset = @today + ahead
      next.days_off = toggled(@days_off, offset)
      if @days_off.has(offset) {
        office.send(Server.workdays.remove_day_off(day(offset))) fails _
      } else {
        office.send(Server.workdays.add_day_off(day(offset))) fails _
      }
    }
    :send => {
      next.sent = @sent.filter(run => run.0 <= @today) + [(@list_day(), @stops())]
      send_list(office) fails _
    }
    :take_back => {
      next.sent.retain(run => run.0 <= @today)
      if next.sent != @sent { take_back(office) }
      false
    }
    :sleep => {
      next.today += 1
      move_clock(24h)
      false
    }
  }

  is_pointless = step is :toggle_day_off(0) or (step is :send and @stops().is_empty())
  expect is_refused == (is_pointless or not next.is_allowed())
  if not is_refused { self = next }
}

test "the list and the refusals agree with a plain model of the calendar" (steps: Steps)
    with scenarios {
  set_time_limit(2m)
  play(() => {
    place = on_march(4)
    office = place.office
    change_settings(office, it => { (it.truck_size, it.least_percent) = (400, 75) })
    for drum in samples {
      restaurant_id = if drum.place == 0 { place.diner } else { place.bistro }
      _ = add_steady_drum(office, restaurant_id, drum.label, drum.a_day, -drum.emptied)
    }

    var model = Model { today: 3, working: monday_to_friday, closed: [[], []] }
    for step in steps {
      model.follow(place, step)
      next = office.send(Server.plan.tomorrow())
      stops = model.stops()
      expect next.day == day(model.list_day())
      expect next.proposal.stops.map(line => (Text(line.drum.label), Int(line.liters)))
        == stops.map(drum => (drum.label, drum.liters_on(model.list_day())))
      expect next.proposal.at_risk.map(line => Text(line.drum.label)).sorted()
        == samples
          .filter(drum => model.is_at_risk(drum) and not stops.has(drum))
          .map(it => it.label)

      // Nothing has changed a drum's own figures, or a list that was sent.
      for shown in office.send(Server.status.all()) {
        drum = samples.first_where(it => it.label == shown.label) else never
        expect shown.forecast?.full_on == day(drum.full_on())
        expect shown.forecast?.today == drum.liters_on(model.today)
      }

      for (offset, drums) in model.sent {
        expect office.send(Server.runs.sheet(day(offset)))?.visits.map(it => Text(it.drum.label))
          == drums.map(drum => drum.label)
      }
    }
  })
}
