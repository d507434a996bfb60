// The people and places that most scenes begin with. A scene starts on Monday, March 1, 2027.
import calls { Edit, ExportCall }
import time { Date }
import server/scenarios { TestClient, move_clock }
import ../share/weekdays { Weekday }
import ./account { signed_in }
import ./company
import ./drums
import ./entries
import ./managers
import ./people { invited }
import ./calendar { monday_to_friday }
import ./restaurants
import ./workdays

// Meg manages the diner and not the bistro. Dan drives, and the office dispatches.
pub data Town {
  office: TestClient,
  dan: TestClient,
  meg: TestClient,
  meg_id: Text,
  diner: Text,
  bistro: Text,
}

pub fn Town.new() -> Town {
  office = signed_in("admin")
  (diner, bistro) = (add_restaurant(office, "Diner"), add_restaurant(office, "Bistro"))
  (meg, meg_id) = invited("meg")
  office.send(Server.managers.add(diner, meg_id))
  Town { office, dan: invited("dan", :driver).0, meg, meg_id, diner, bistro }
}

pub fn add_restaurant(office: TestClient, name: Str) -> Text {
  office.send(Server.restaurants.add(restaurants.Details { name, address: "1 {name} St" }))
}

// ## Settings and the calendar

pub fn change_settings(office: TestClient, change: fn(edit company.Details)) {
  saved = office.send(Server.company.settings())
  var edited = copy saved
  change(edit edited)
  _ = office.send(Server.company.update(Edit.of(saved, edited)))
}

pub fn set_truck_size(office: TestClient, truck_size: Int) {
  change_settings(office, it => { it.truck_size = truck_size })
}

pub fn set_zone(office: TestClient, zone: Str) {
  change_settings(office, it => { it.zone = zone })
}

pub fn set_working_days(office: TestClient, working_days: [Weekday]) {
  saved = office.send(Server.workdays.week())
  _ = office.send(Server.workdays.set_week(Edit.of(saved, workdays.Week { working_days })))
}

pub fn set_closed(office: TestClient, id: Str, closed_on: [Weekday]) {
  saved = office.send(Server.restaurants.details(id))
  edited = restaurants.Details { ..saved, closed_on }
  _ = office.send(Server.restaurants.update(id, Edit.of(saved, edited)))
}

// The town on that day of March, with a truck that works from Monday to Friday.
pub fn on_march(today: Int) -> Town {
  place = Town()
  set_working_days(place.office, monday_to_friday)
  move_clock(24h * (today - 1))
  place
}

// ## Drums and their histories

// Days are counted from the one that a scene starts on, so -1 is February 28.
pub fn day(offset: Int) -> Date {
  Date.of(2027, 3, 1)?.plus_days(offset) else panic("that's a date")
}

pub fn pickup(drum_id: Str, offset: Int, pumped: Int, left: Int = 0) -> ExportCall<()> {
  Server.entries.record_pickup(drum_id, day(offset), pumped, left)
}

pub fn level(drum_id: Str, offset: Int, percent: Int) -> ExportCall<Bool> {
  Server.entries.report_level(drum_id, day(offset), percent)
}

// Strikes out the entry at the top of the drum's history.
pub fn strike_newest(caller: TestClient, drum_id: Str) {
  caller.send(Server.entries.strike(caller.send(Server.entries.history(drum_id))[0].id))
}

// Each of the `pickups` has its day and the liters that emptied the drum, and each of the `levels`
// its day and a percentage.
pub fn add_drum(
  office: TestClient,
  restaurant_id: Str,
  label: Str,
  size: Int = 200,
  pickups: [(Int, Int)] = [],
  levels: [(Int, Int)] = [],
) -> Text {
  id = office.send(Server.drums.add(restaurant_id, drums.Details { label, size }))
  for (offset, pumped) in pickups { office.send(pickup(id, offset, pumped)) }
  for (offset, percent) in levels { _ = office.send(level(id, offset, percent)) }
  id
}

// Adds a drum that gains `a_day` liters, and was emptied `days_ago`, counting back from March 1.
pub fn add_steady_drum(
  office: TestClient,
  restaurant_id: Str,
  label: Str,
  a_day: Int,
  days_ago: Int,
  size: Int = 200,
) -> Text {
  pickups = [(-days_ago - 5, 0), (-days_ago, 5 * a_day)]
  add_drum(office, restaurant_id, label, size: size, pickups: pickups)
}

// Adds a steady drum that holds `liters` today, whichever day that is.
pub fn add_drum_holding(
  office: TestClient,
  restaurant_id: Str,
  label: Str,
  liters: Int,
  a_day: Int = 10,
  size: Int = 200,
) -> Text {
  today = time.days_between(day(0), office.send(Server.company.today()))
  add_steady_drum(office, restaurant_id, label, a_day, liters / a_day - today, size: size)
}

// Six drums and a 500 L truck, which has room for the first two.
pub data Round { over: Text, soon: Text, near: Text, slow: Text, low: Text, unknown: Text }

pub fn Round.new(place: Town) -> Round {
  Town { office, diner, bistro, .. } = place
  set_truck_size(office, 500)
  Round {
    unknown: add_drum(office, diner, "New", size: 120),
    low: add_steady_drum(office, bistro, "Low", a_day: 5, days_ago: 8),      // 45 L tomorrow
    slow: add_steady_drum(office, diner, "Slow", a_day: 5, days_ago: 9),     // 50 L
    near: add_steady_drum(office, bistro, "Near", a_day: 20, days_ago: 7),   // 160 L
    soon: add_steady_drum(office, diner, "Soon", a_day: 10, days_ago: 18),   // 190 L
    over: add_steady_drum(office, bistro, "Over", a_day: 20, days_ago: 12),  // 200 L
  }
}
