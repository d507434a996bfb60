// The restaurants where the collector leaves drums.
import calls { Edit }
import unicode
import server/backend { Now, Staff, Tx, User }
import server/private_rows { Private }
import ../share/weekdays { Weekday }
import ./access
import ./calendar { Calendar }
import ./rows { Address, Name, Note, Phone, Restaurant }
import ./state { State }

pub data Details {
  name: Name,
  address: Address,
  phone: Phone = "",
  directions: Note = "",
  closed_on: List<Weekday> = [],
}

pub fn Details.new(saved: Restaurant) -> Details {
  Restaurant { name, address, phone, directions, closed_on } = saved
  Details { name, address, phone, directions, closed_on }
}

fn Details.to_row(self) -> Restaurant {
  Restaurant {
    name: @name,
    address: @address,
    phone: @phone,
    directions: @directions,
    closed_on: weekdays.in_order(@closed_on),
  }
}

pub data Listed { key id: Text, details: Details }

export query list(user: User, db: State) -> List<Listed> {
  claim if succeeds {
    every listed in result { access.may_see_restaurant(db, user, listed.id) }
  }

  access.restaurants(db, user)
    .map((id, saved) => Listed { id, details: Details(saved) })
    .sorted_by(listed => unicode.lower(listed.details.name))
}

export query details(user: User, db: State, id: Text) -> Details {
  claim succeeds == access.may_see_restaurant(db, user, id)

  Details(access.restaurant(db, user, id))
}

export mutation add(_: Staff, edit db: State, edit tx: Tx, new: Details) -> Text {
  (id, row) = (tx.new_id(), new.to_row())
  check_has_weekday(db.calendar, row)
  db.restaurants.insert(id, Private(id, row))
  id
}

export mutation update(
  staff: Staff,
  edit db: State,
  now: Now,
  id: Text,
  change: Edit<Details>,
) -> Details {
  row = change.over(Details(access.restaurant(db, User.of_staff(staff), id))).to_row()
  check_has_weekday(db.calendar, row)
  db.restaurants.put(id, Private(id, row))
  list_day = db.list_day(now)
  if row.closed_on.has(weekdays.of(list_day)) and db.has_stop_at(id, list_day) {
    fail calls.invalid("The list that was sent has a stop there on that day. Take it back first.")
  }

  prove state.has_weekday(db.calendar, Private(id, row))
  prove state.is_open(Private(id, row), list_day) or not db.has_stop_at(id, list_day)
  Details(row)
}

pub fn check_has_weekday(calendar: Calendar, restaurant: Restaurant) {
  claim succeeds == calendar.has_weekday_for(restaurant.closed_on)

  if not calendar.has_weekday_for(restaurant.closed_on) {
    fail calls.invalid(
      "That would leave no weekday on which the truck can call at {restaurant.name}."
    )
  }
}
