// The restaurants where the collector leaves drums.
import calls { Edit }
import unicode
import server/backend { Staff, Tx, User }
import server/private_rows { Private }
import ./access
import ./rows { Address, Name, Note, Phone, Restaurant }
import ./state { State }

pub data Details { name: Name, address: Address, phone: Phone = "", directions: Note = "" }

pub fn Details.new(saved: Restaurant) -> Details {
  Restaurant { name, address, phone, directions } = saved
  Details { name, address, phone, directions }
}

fn Details.to_row(self) -> Restaurant {
  Restaurant { name: @name, address: @address, phone: @phone, directions: @directions }
}

pub data Listed { key id: Text, details: Details }

export query list(user: User, db: State) -> List<Listed> {
  claim if succeeds {
    every listed in result { access.may_see_restaurant(db, user, listed.id) }
  }

  access.restaurants(db, user)
    .map((id, saved) => Listed { id, details: Details(saved) })
    .sorted_by(listed => unicode.lower(listed.details.name))
}

export query details(user: User, db: State, id: Text) -> Details {
  claim succeeds == access.may_see_restaurant(db, user, id)

  Details(access.restaurant(db, user, id))
}

export mutation add(_: Staff, edit db: State, edit tx: Tx, new: Details) -> Text {
  id = tx.new_id()
  db.restaurants.insert(id, Private(id, new.to_row()))
  id
}

export mutation update(staff: Staff, edit db: State, id: Text, change: Edit<Details>) -> Details {
  edited = change.over(Details(access.restaurant(db, User.of_staff(staff), id)))
  db.restaurants.put(id, Private(id, edited.to_row()))
  edited
}
