// Who may see and do what. Queries and mutations get their rows from these functions, and don't
// test the user themselves. Those that are only for dispatchers also take a `Staff`.
import server/backend { User }
import server/private_rows { Private }
import ./roles { Role }
import ./rows { Restaurant }
import ./state { State }

// The crew are the collector's own people: drivers, dispatchers and admins.
pub fn is_crew(user: User) -> Bool { user.role >= Role.driver.rank() }

pub fn is_dispatcher(user: User) -> Bool { user.role >= Role.dispatcher.rank() }

// Looks inside one of a restaurant's rows. Returns none if the user may not.
pub fn open<T>(user: User, stored: Private<T>) -> read T? {
  from stored

  if not is_crew(user) { return none }
  stored.read(private_rows.read_as(stored.owner))
}

// The restaurants that the user may see, by id.
pub fn restaurants(db: State, user: User) -> Map<Text, Restaurant> {
  var found = Map<Text, Restaurant>()
  for row in db.restaurants.all() {
    if open(user, row.value()) is some(saved) { found[row.key()] = saved }
  }

  found
}
