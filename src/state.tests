// These tests break each rule in `State.rules` on purpose. The mutations never do, so nothing else
// would notice if a rule were weakened or removed.

import ../share/weekdays { Weekday }

fn diner(id: Str = "diner", closed_on: List<Weekday> = [:sunday]) -> Private<Restaurant> {
  Private(id, Restaurant {
    name: "Diner",
    address: "1 Main St",
    phone: "",
    directions: "",
    closed_on,
  })
}

fn drum_at(restaurant_id: Str) -> Private<Drum> {
  Private(restaurant_id, Drum { label: "Alley", size: 200 })
}

// Meg reports the diner's drum as half full, on the day that these changes are made.
fn half_full() -> Entry {
  day = time.date(Moment.epoch())
  Entry { drum_id: "alley", day, measure: :level(50), author_id: "meg", entered_on: day }
}

fn run_of(amounts: [rows.Liters]) -> Run {
  stops = amounts.map(liters => rows.Stop { drum_id: "alley", liters })
  Run { stops, truck_size: 2_000, sender_id: "di" }
}

const tomorrow = Date.from_day_number(1)  // a Friday

fn sample_state() -> State {
  var sample = State {}
  sample.restaurants.insert("diner", diner())
  sample.drums.insert("alley", drum_at("diner"))
  sample.managers.insert(("meg", "diner"), Moment.epoch())
  sample.entries.insert("old", Private("diner", half_full()))
  sample.runs.insert(Date.from_day_number(0), run_of([50]))
  sample.runs.insert(tomorrow, run_of([200]))
  sample
}

// Returns whether the rules let this user make this edit to the sample.
fn is_allowed(user_id: Str, role: Role, make_edit: fn(edit State)) -> Bool {
  before = sample_state()
  var after = copy before, tx = saved_state.fake_tx(user_id, Moment.epoch(), role.rank())
  make_edit(edit after)
  saved_state.run_rules(before, after, edit tx)
  tx.broken_rule is none
}

fn is_only_for_dispatchers(make_edit: fn(edit State)) -> Bool {
  is_allowed("di", :dispatcher, make_edit)
    and not is_allowed("dan", :driver, make_edit)
    and not is_allowed("meg", :manager, make_edit)
}

test "only a dispatcher can set someone else's name" {
  expect is_allowed("ann", :manager, db => db.names.put("ann", "Ann"))
  expect is_only_for_dispatchers(db => db.names.put("ann", "Ann"))
}

test "only a dispatcher changes the setup" {
  expect is_only_for_dispatchers(db => db.drums.put("yard", drum_at("diner")))
  expect is_only_for_dispatchers(db => { db.settings.warning_days = 9 })
  expect is_only_for_dispatchers(db => { db.calendar.days_off.add(Date.from_day_number(5)) })
  expect is_only_for_dispatchers(db => { db.calendar.working_days = [:friday] })
  expect is_only_for_dispatchers(db => db.restaurants.put("another", diner(id: "another")))
  expect is_only_for_dispatchers(db => db.managers.put(("meg", "bistro"), Moment.epoch()))
}

test "a drum stays with its restaurant" {
  expect not is_allowed("di", :admin, db => db.drums.put("alley", drum_at("bistro")))
  expect not is_allowed("di", :admin, db => db.drums.remove("alley"))
}

test "a drum's restaurant exists, and is never removed" {
  expect not is_allowed("di", :admin, db => db.drums.put("yard", drum_at("nowhere")))
  expect not is_allowed("di", :admin, db => db.restaurants.remove("diner"))
  expect not is_allowed("di", :admin, db => db.restaurants.put("diner", diner(id: "bistro")))
}

// No list has been sent, so the calendar is free to change.
fn may_keep_hours(working_days: calendar.WorkingDays, closed_on: List<Weekday>) -> Bool {
  var before = State {}, tx = saved_state.fake_tx("di", Moment.epoch(), Role.admin.rank())
  before.restaurants.insert("diner", diner())
  var after = copy before
  after.calendar.working_days = working_days
  if closed_on != [Weekday.sunday] { after.restaurants.put("diner", diner(closed_on: closed_on)) }
  saved_state.run_rules(before, after, edit tx)
  tx.broken_rule is none
}

test "every restaurant has a weekday to be called on" {
  expect may_keep_hours([:monday], [:sunday]) and not may_keep_hours([:sunday], [:sunday])
  week = Calendar {}.working_days
  expect may_keep_hours(week, week[1..]) and not may_keep_hours(week, week)
}

fn may_save(user_id: Str, role: Role, id: Str, entry: Entry, owner: Str = "diner") -> Bool {
  is_allowed(user_id, role, db => db.entries.put(id, Private(owner, entry)))
}

test "an entry is its author's to make, and its day has come" {
  emptied = Entry { ..half_full(), measure: :pickup(100, 0) }
  expect may_save("meg", :manager, "new", half_full()) and may_save("meg", :driver, "new", emptied)
  expect not may_save("meg", :manager, "new", emptied)
  expect not may_save("dan", :admin, "new", half_full())
  expect not may_save("bo", :manager, "new", Entry { ..half_full(), author_id: "bo" })
  expect not may_save("meg", :admin, "new", half_full(), owner: "bistro")
  expect not may_save("meg", :admin, "new", Entry { ..half_full(), day: tomorrow })
  expect not may_save("meg", :manager, "new", Entry { ..half_full(), entered_on: none })
  expect not may_save("meg", :manager, "new", Entry { ..half_full(), entered_on: tomorrow })
}

// The sample already has one of Meg's.
fn may_report(role: Role, count: Int) -> Bool {
  is_allowed("meg", role, db => {
    for i in 0..count { db.entries.insert("new-{i}", Private("diner", half_full())) }
  })
}

test "a manager's reports for a drum are limited each day" {
  expect may_report(:manager, 19) and not may_report(:manager, 20) and may_report(:driver, 20)
}

test "history is only struck out, by its author or a dispatcher" {
  struck = Entry { ..half_full(), struck_by: "di" }
  expect may_save("meg", :manager, "old", Entry { ..half_full(), struck_by: "meg" })
  expect may_save("di", :dispatcher, "old", struck)
  expect not may_save("di", :driver, "old", struck) and not may_save("meg", :admin, "old", struck)
  expect not may_save("di", :admin, "old", Entry { ..struck, measure: :level(10) })
  expect not is_allowed("di", :admin, db => db.entries.remove("old"))
}

test "only a dispatcher changes a list" {
  expect is_only_for_dispatchers(db => db.choices.put((tomorrow, "alley"), :add))
  expect is_only_for_dispatchers(db => db.runs.remove(tomorrow))
}

test "only the next list is sent or taken back" {
  expect is_allowed("di", :admin, db => db.runs.put(tomorrow, run_of([100])))
  day = Date.from_day_number(each(-1, 0, 2))
  expect not is_allowed("di", :admin, db => db.runs.put(day, run_of([100])))
  expect not is_allowed("di", :admin, db => db.runs.remove(Date.from_day_number(0)))
}

// The date is day 0 in UTC and in Berlin, and the day before in New York.
fn may_change_zone(from: Str, to: Str, run_on: time.DayNumber) -> Bool {
  var before = State {}, tx = saved_state.fake_tx("di", Moment.epoch(), Role.admin.rank())
  before.settings.zone = from
  before.runs.insert(Date.from_day_number(run_on), run_of([200]))
  var after = copy before
  after.settings.zone = to
  saved_state.run_rules(before, after, edit tx)
  tx.broken_rule is none
}

test "a list that's sent stays the next until its day begins" {
  expect may_change_zone("UTC", "Europe/Berlin", 1)
  expect not may_change_zone("UTC", "America/New_York", 1)
  expect not is_allowed("di", :admin, db => { db.calendar.days_off.add(tomorrow) })
  expect not is_allowed("di", :admin, db => { db.calendar.working_days = [:thursday] })
}

test "a run whose day has come is never to come again" {
  expect not may_change_zone("UTC", "America/New_York", 0)
  expect may_change_zone("UTC", "Europe/Berlin", 0)
  expect may_change_zone("UTC", "America/New_York", -1)
  expect may_change_zone("America/New_York", "UTC", -1)
}

// Meg's entry is dated day 0, which in New York is still to come.
fn may_change_zone_over(entry: Entry, from: Str, to: Str) -> Bool {
  var before = State {}, tx = saved_state.fake_tx("di", Moment.epoch(), Role.admin.rank())
  before.settings.zone = from
  before.entries.insert("old", Private("diner", entry))
  var after = copy before
  after.settings.zone = to
  saved_state.run_rules(before, after, edit tx)
  tx.broken_rule is none
}

test "an entry's day is never to come again" {
  entry = Entry { ..half_full(), measure: each(rows.Measure.level(50), :pickup(100, 0)) }
  expect not may_change_zone_over(entry, "UTC", "America/New_York")
  expect may_change_zone_over(entry, "UTC", "Europe/Berlin")
  expect may_change_zone_over(Entry { ..entry, struck_by: "di" }, "UTC", "America/New_York")

  // One that's already in the future only stops the date from moving back.
  expect may_change_zone_over(entry, "America/New_York", "America/Chicago")
  expect may_change_zone_over(Entry { ..entry, day: tomorrow }, "America/New_York", "UTC")
}

test "a list that's sent fits in the truck" {
  expect is_allowed("di", :admin, db => db.runs.put(tomorrow, run_of([1_000, 1_000])))
  expect not is_allowed("di", :admin, db => db.runs.put(tomorrow, run_of([1_000, 1_001])))
  expect is_allowed("di", :admin, db => change_truck(edit db, 200))
  expect not is_allowed("di", :admin, db => change_truck(edit db, 199))
}

fn change_truck(edit db: State, truck_size: rows.TruckSize) {
  db.settings.truck_size = truck_size
  db.runs.put(tomorrow, Run { ..run_of([200]), truck_size })
}

test "the next list is for the truck in the settings" {
  truck_size = each(1_999, 2_001)
  expect is_only_for_dispatchers(db => change_truck(edit db, truck_size))
  expect not is_allowed("di", :admin, db => { db.settings.truck_size = truck_size })
  expect not is_allowed("di", :admin, db => db.runs.put(tomorrow, Run {
    ..run_of([200]),
    truck_size,
  }))
}

test "a list that's sent has no closed restaurant" {
  expect is_only_for_dispatchers(db => db.restaurants.put("diner", diner(closed_on: [:thursday])))
  expect not is_allowed("di", :admin, db => db.restaurants.put("diner", diner(closed_on: [
    :friday,
  ])))
  weekday = each(Weekday.thursday, :friday)
  expect (weekday is :thursday) == is_allowed("di", :admin, db => {
    db.restaurants.put("bistro", diner(id: "bistro", closed_on: [weekday]))
    db.drums.put("yard", drum_at("bistro"))
    db.runs.put(tomorrow, Run { ..run_of([]), stops: [rows.Stop { drum_id: "yard", liters: 9 }] })
  })
}

test "only the crew skip a stop" {
  expect is_allowed("dan", :driver, db => db.skips.put((tomorrow, "alley"), "Locked"))
  expect not is_allowed("meg", :manager, db => db.skips.put((tomorrow, "alley"), "Locked"))
}
