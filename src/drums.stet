// Leaving a drum at a restaurant, describing it, and taking it away.
import calls { Edit }
import unicode
import server/backend { Staff, Tx, User }
import server/private_rows { Private }
import ./access { PlacedDrum }
import ./rows { Drum, DrumSize, Label }
import ./state { State }

pub data Details { label: Label, size: DrumSize = 200 }

pub data Listed {
  key id: Text,
  restaurant_id: Text,
  restaurant: Text,
  details: Details,
  is_retired: Bool,
}

pub fn Listed.new(placed: PlacedDrum) -> Listed {
  Drum { label, size, is_retired } = placed.drum
  Listed {
    id: placed.id,
    restaurant_id: placed.restaurant_id,
    restaurant: placed.restaurant.name,
    details: Details { label, size },
    is_retired,
  }
}

export query at_restaurant(user: User, db: State, restaurant_id: Text) -> List<Listed> {
  access.drums_at(db, user, restaurant_id).map(placed => Listed(placed))
}

export query one(user: User, db: State, id: Text) -> Listed { Listed(access.drum(db, user, id)) }

export mutation add(
  staff: Staff,
  edit db: State,
  edit tx: Tx,
  restaurant_id: Text,
  new: Details,
) -> Text {
  id = tx.new_id()
  save(User.of_staff(staff), edit db, restaurant_id, id, Drum { label: new.label, size: new.size })
  id
}

export mutation update(staff: Staff, edit db: State, id: Text, change: Edit<Details>) -> Details {
  user = User.of_staff(staff)
  placed = access.drum(db, user, id)
  edited = change.over(Listed(placed).details)
  save(user, edit db, placed.restaurant_id, id, Drum {
    ..placed.drum,
    label: edited.label,
    size: edited.size,
  })

  edited
}

export mutation set_retired(staff: Staff, edit db: State, id: Text, is_retired: Bool) {
  user = User.of_staff(staff)
  placed = access.drum(db, user, id)
  save(user, edit db, placed.restaurant_id, id, Drum { ..placed.drum, is_retired })
}

// A driver tells a restaurant's drums apart by their labels, so no two that are in use may share
// one.
fn save(user: User, edit db: State, restaurant_id: Str, id: Str, take drum: Drum) {
  is_taken = access.drums_at(db, user, restaurant_id).any(other => {
    other.id != id
      and not other.drum.is_retired
      and unicode.name_key(other.drum.label) == unicode.name_key(drum.label)
  })

  if is_taken and not drum.is_retired {
    fail calls.invalid("This restaurant has another drum with that label.")
  }

  db.drums.put(id, Private(restaurant_id, drum))
}
