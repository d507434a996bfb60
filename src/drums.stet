// Leaving a drum at a restaurant, describing it, and taking it away.
import calls { Edit }
import time { Date }
import unicode
import server/backend { Now, Staff, Tx, User }
import server/private_rows { Private }
import ./access { PlacedDrum }
import ./rows { Drum, DrumSize, Label }
import ./state { State }

pub data Details { label: Label, size: DrumSize = 200 }

export mutation add(
  staff: Staff,
  edit db: State,
  edit tx: Tx,
  restaurant_id: Text,
  new: Details,
) -> Text {
  (id, drum) = (tx.new_id(), Drum { label: new.label, size: new.size })
  check_label_is_free(access.drums_at(db, User.of_staff(staff), restaurant_id), id, drum)
  db.drums.insert(id, Private(restaurant_id, drum))
  id
}

export mutation update(staff: Staff, edit db: State, id: Text, change: Edit<Details>) -> Details {
  user = User.of_staff(staff)
  var placed = access.drum(db, user, id)
  edited = change.over(Details { label: placed.drum.label, size: placed.drum.size })
  (placed.drum.label, placed.drum.size) = (edited.label, edited.size)
  save(user, edit db, placed)
  edited
}

export mutation set_retired(staff: Staff, edit db: State, now: Now, id: Text, is_retired: Bool) {
  user = User.of_staff(staff)
  var placed = access.drum(db, user, id)
  if placed.drum.is_retired == is_retired { return }  // An old screen mustn't move either date.
  today = db.today(now)
  placed.drum = if is_retired {
    Drum { ..placed.drum, is_retired, retired_on: today }
  } else {
    put_back(placed.drum, today)
  }

  save(user, edit db, placed)
}

// A drum with no `retired_on` counts as retired on an earlier day.
fn put_back(drum: Drum, today: Date) -> Drum {
  was_brief = drum.retired_on is some(day) and today <= day
  counts_from: Date? = if was_brief { drum.counts_from } else { today }
  Drum { ..drum, is_retired: false, retired_on: none, counts_from }
}

fn save(user: User, edit db: State, placed: PlacedDrum) {
  check_label_is_free(access.drums_at(db, user, placed.restaurant_id), placed.id, placed.drum)
  db.drums.put(placed.id, Private(placed.restaurant_id, placed.drum))
}

// A driver tells a restaurant's drums apart by their labels, so no two in use may share one.
fn check_label_is_free(neighbors: [PlacedDrum], id: Str, drum: Drum) {
  if drum.is_retired { return }
  others = neighbors.filter(other => other.id != id and not other.drum.is_retired)
  if others.any(other => unicode.name_key(other.drum.label) == unicode.name_key(drum.label)) {
    fail calls.invalid("This restaurant has another drum with that label.")
  }
}
