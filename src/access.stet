// Who may see and do what. Queries and mutations get their rows from these functions, and don't
// test the user themselves. Those that are only for dispatchers also take a `Staff`.
import calls
import time { Date }
import server/backend { User }
import server/private_rows { Private }
import ./filling { Level, Pickup }
import ./roles { Role }
import ./rows { Drum, Entry, Restaurant, Run }
import ./state { State, max_reports_a_day }

// The crew are the collector's own people: drivers, dispatchers and admins.
pub fn is_crew(user: User) -> Bool { user.role >= Role.driver.rank() }

pub fn is_dispatcher(user: User) -> Bool { user.role >= Role.dispatcher.rank() }

pub fn check_crew(user: User) {
  if not is_crew(user) {
    fail calls.forbidden("That's only for the collector's crew.")
  }
}

// Who may see a restaurant's rows, for claims.
pub spec fn may_see(db: State, user: User, restaurant_id: Text) -> Bool {
  user.role > Role.manager.rank() or db.managers.row((user.id, restaurant_id)) is not none
}

// Looks inside one of a restaurant's rows. Returns none if the user may not.
pub fn open<T>(db: State, user: User, stored: Private<T>) -> read T? {
  from stored

  claim (result is not none) == may_see(db, user, stored.owner)

  if not is_crew(user) and not db.managers.has((user.id, stored.owner)) { return none }
  stored.read(private_rows.read_as(stored.owner))
}

// Someone else's row gets the same answer as one that doesn't exist.
fn found<T: Copy + Owned>(db: State, user: User, stored: Private<T>?, noun: Str) -> T {
  if stored is some(row) and open(db, user, row) is some(opened) { return opened }
  fail calls.not_found("That {noun} can't be found.")
}

// ## Restaurants and drums

pub fn restaurant(db: State, user: User, id: Str) -> Restaurant {
  found(db, user, db.restaurants.get(id), "restaurant")
}

pub spec fn may_see_restaurant(db: State, user: User, id: Text) -> Bool {
  db.restaurants.row(id) is some(stored) and may_see(db, user, stored.owner)
}

// The restaurants that the user may see, by id.
pub fn restaurants(db: State, user: User) -> Map<Text, Restaurant> {
  claim every id: Text { result.has(id) == may_see_restaurant(db, user, id) }

  var visible = Map<Text, Restaurant>()
  for row in db.restaurants.all() {
    if open(db, user, row.value()) is some(saved) { visible[row.key()] = saved }
  }

  visible
}

// A drum, with the restaurant that it stands at.
pub data PlacedDrum { id: Text, drum: Drum, restaurant_id: Text, restaurant: Restaurant }

pub spec fn may_see_drum(db: State, user: User, id: Text) -> Bool {
  db.drums.row(id) is some(stored) and may_see(db, user, stored.owner)
}

pub spec fn is_saved(db: State, placed: PlacedDrum) -> Bool {
  db.drums.row(placed.id) == Private(placed.restaurant_id, placed.drum)
    and db.restaurant_row(placed.restaurant_id) == placed.restaurant
}

pub fn drum(db: State, user: User, id: Str) -> PlacedDrum {
  claim if succeeds {
    result.id == id and is_saved(db, result) and may_see(db, user, result.restaurant_id)
  }

  stored = db.drums.get(id)
  opened = found(db, user, stored, "drum")
  restaurant_id = stored?.owner else panic("it has just been found")
  PlacedDrum { id, drum: opened, restaurant_id, restaurant: restaurant(db, user, restaurant_id) }
}

// This includes the retired ones.
pub fn drums_at(db: State, user: User, restaurant_id: Str) -> List<PlacedDrum> {
  claim if succeeds { result.all_distinct(placed => placed.id) }
  claim if succeeds {
    every placed in result {
      is_saved(db, placed)
        and placed.restaurant_id == restaurant_id
        and may_see(db, user, placed.restaurant_id)
    }
  }

  claim if succeeds {
    every id: Text {
      if db.drums.row(id)?.owner == restaurant_id {
        any placed in result { placed.id == id }
      }
    }
  }

  _ = restaurant(db, user, restaurant_id)
  db.drums.all_with_key(it => it.restaurant, restaurant_id).keys().map(id => drum(db, user, id))
}

pub fn drums(db: State, user: User) -> List<PlacedDrum> {
  claim if succeeds { result.all_distinct(placed => placed.id) }
  claim if succeeds {
    every placed in result {
      is_saved(db, placed) and may_see(db, user, placed.restaurant_id)
    }
  }

  claim if succeeds {
    every id: Text {
      if db.drums.row(id) is some(stored) and may_see_restaurant(db, user, stored.owner) {
        any placed in result { placed.id == id }
      }
    }
  }

  places = restaurants(db, user).keys()
  var all = List<PlacedDrum>()
  for done, restaurant_id in places {
    // No drum comes twice, since those so far are all at other restaurants.
    invariant all.all_distinct(placed => placed.id)
    invariant every placed in all {
      is_saved(db, placed)
        and may_see(db, user, placed.restaurant_id)
        and places[..done].has(placed.restaurant_id)
    }

    invariant every id: Text {
      if db.drums.row(id) is some(stored) and places[..done].has(stored.owner) {
        any placed in all { placed.id == id }
      }
    }

    all.append(drums_at(db, user, restaurant_id))
  }

  all
}

// ## History

// A drum's whole history by id, newest first.
pub fn entries(db: State, user: User, drum_id: Str) -> Map<Text, Entry> {
  ids = db.entries.all_by(it => it.history).under(drum_id).reversed().keys()
  Map.of(ids, id => (id, entry(db, user, id)))
}

pub fn entry(db: State, user: User, id: Str) -> Entry {
  found(db, user, db.entries.get(id), "entry")
}

// This leaves out what's been struck out.
pub fn latest_pickup(db: State, user: User, drum_id: Str, before: Date?) -> Pickup? {
  var walk = db.entries.all_by(it => it.pickups).under(drum_id)
  if before is some(day) { walk = walk.before((drum_id, day)) }
  newest = walk.reversed().limit(1).values()
  Entry { day, measure: :pickup(pumped, left), .. } =
    (try open(db, user, try newest.first())) else return none
  Pickup { day, pumped, left }
}

// Of two levels for one day, this gives the one entered last. It leaves out what's been struck out.
pub fn latest_level(db: State, user: User, drum_id: Str, before: Date?) -> Level? {
  var walk = db.entries.all_by(it => it.levels).under(drum_id)
  if before is some(day) { walk = walk.before((drum_id, day)) }
  newest = walk.reversed().limit(1).values()
  Entry { day, measure: :level(percent), .. } =
    (try open(db, user, try newest.first())) else return none
  Level { day, percent }
}

pub fn pickup_on(db: State, user: User, drum_id: Str, day: Date) -> Entry? {
  (_, stored) = try db.entries.find(it => it.pickups, (drum_id, day))
  open(db, user, stored)
}

// The crew have no limit. A struck report counts, since it's kept all the same.
pub fn check_may_report(db: State, user: User, drum_id: Text, today: Date) {
  if not is_crew(user) and db.reports_entered(user.id, drum_id, today) >= max_reports_a_day {
    fail calls.invalid(
      "You've entered {max_reports_a_day} reports for this drum today, which is the limit. You can report again tomorrow."
    )
  }
}

pub fn may_strike(user: User, saved: Entry) -> Bool {
  saved.author_id == user.id or is_dispatcher(user)
}

pub fn entry_to_strike(db: State, user: User, id: Str) -> Entry {
  saved = entry(db, user, id)
  if not may_strike(user, saved) {
    fail calls.forbidden("Only its author or a dispatcher can strike that out.")
  }

  saved
}

// ## Runs
// A run names other restaurants, so only the crew see one.

pub fn run(db: State, user: User, day: Date) -> Run? {
  check_crew(user)
  db.runs.get(day)
}

// There's one truck, so it carries all of this, whether or not the drums were on its list.
pub fn pumped_on(db: State, user: User, day: Date) -> Int {
  check_crew(user)
  db.entries.all_with_key(it => it.pickups_by_day, day).keys().sum(id => {
    :pickup(pumped, _) = entry(db, user, id).measure else panic("only pickups are in this index")
    Int(pumped)
  })
}

// The newest comes first.
pub fn runs_before(db: State, user: User, day: Date, limit: Size) -> List<(Date, Run)> {
  check_crew(user)
  db.runs.all().before(day).reversed().limit(limit).to_list()
}
