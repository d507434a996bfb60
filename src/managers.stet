// Who manages which restaurant. A restaurant may have several managers, and a manager several
// restaurants.
import calls
import server/backend { Staff, Tx, User }
import ./access
import ./state { State }

export query ids(staff: Staff, db: State, restaurant_id: Text) -> List<Text> {
  _ = access.restaurant(db, User.of_staff(staff), restaurant_id)
  db.managers.all().keys().filter(key => key.1 == restaurant_id).map(key => key.0)
}

export mutation add(staff: Staff, edit db: State, edit tx: Tx, restaurant_id: Text, user_id: Text) {
  link(staff, edit db, tx.now, restaurant_id, user_id)
}

pub fn link(staff: Staff, edit db: State, now: Moment, restaurant_id: Str, user_id: Str) {
  _ = access.restaurant(db, User.of_staff(staff), restaurant_id)
  if not db.names.has(user_id) {
    fail calls.not_found("That person no longer has an account.")
  }

  db.managers.put((user_id, restaurant_id), now)
}

export mutation remove(_: Staff, edit db: State, restaurant_id: Text, user_id: Text) {
  db.managers.remove((user_id, restaurant_id))
}
