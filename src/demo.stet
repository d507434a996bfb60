// A made-up round, since the app has little to show until it has some weeks of history.
import calls
import time { Date }
import server/backend { Staff, Tx, User }
import ./access
import ./drums
import ./entries
import ./restaurants
import ./roles
import ./rows { DrumSize, Measure, Percent }
import ./state { State }

table Place | title: Str         | address: Str        | directions: Str {
  wok       | "Golden Wok"       | "18 Canal Street"   | "Side gate, code 4471"
  fryer     | "Harbor Fish Fry"  | "2 Pier Road"       | "Before 11, please"
  coop      | "The Chicken Coop" | "240 Mill Avenue"   | "Behind the dumpsters"
  tacos     | "Taquería Luna"    | "77 Orchard Street" | "Ring at the kitchen door"
  donuts    | "Dot's Donuts"     | "5 Station Square"  | ""
  hotel     | "Hotel Meridian"   | "1 Park Lane"       | "Loading dock B"
  samosa    | "Samosa House"     | "132 Elm Street"    | ""
  burgers   | "Burger Barn"      | "900 County Road"   | "The key is at the counter"
}

// `reported` is a level from yesterday.
data Sample {
  place: Place,
  label: Text,
  size: DrumSize = 200,
  a_day: Int,
  days_ago: Int,
  pickups: Int = 5,
  reported: Percent? = none,
}

const samples: List<Sample> = [
  Sample { place: :wok, label: "Alley", a_day: 16, days_ago: 14 },
  Sample { place: :wok, label: "Basement", size: 120, a_day: 4, days_ago: 5 },
  Sample { place: :fryer, label: "Yard tank", size: 600, a_day: 48, days_ago: 11, reported: 90 },
  Sample { place: :coop, label: "Tank", size: 400, a_day: 33, days_ago: 11 },
  Sample { place: :coop, label: "Spare", a_day: 9, days_ago: 11 },
  Sample { place: :tacos, label: "Patio", a_day: 11, days_ago: 14, reported: 100 },
  Sample { place: :donuts, label: "Back door", a_day: 19, days_ago: 9 },
  Sample { place: :hotel, label: "Main kitchen", size: 400, a_day: 22, days_ago: 16 },
  Sample { place: :hotel, label: "Rooftop bar", size: 120, a_day: 5, days_ago: 9, pickups: 1 },
  Sample { place: :samosa, label: "Courtyard", a_day: 14, days_ago: 13 },
  Sample { place: :burgers, label: "Left", a_day: 17, days_ago: 10 },
  Sample { place: :burgers, label: "Right", a_day: 12, days_ago: 10, reported: 50 },
]

export mutation load(staff: Staff, edit db: State, edit tx: Tx) {
  roles.check_at_least(staff.role, :admin)
  if db.restaurants.size() > 0 {
    fail calls.invalid("The demo can't be mixed with other restaurants.")
  }

  history = add_drums(staff, edit db, edit tx)
  add_entries(User.of_staff(staff), edit db, edit tx, history)
}

fn add_entries(user: User, edit db: State, edit tx: Tx, history: [(Text, Date, Measure)]) {
  require tx.role >= roles.Role.driver.rank()

  spec today = db.today(tx.now)
  spec earlier = db.entries
  for (drum_id, day, measure) in history {
    invariant every id: Text {
      if earlier.row(id) is none and db.entries.row(id) is some(stored) {
        state.is_genuine(db, tx, today, stored)
      }
    }

    placed = access.drum(db, user, drum_id)
    entries.add(edit db, edit tx, placed, day, measure)
  }
}

// Returns the history that they're to be given.
fn add_drums(staff: Staff, edit db: State, edit tx: Tx) -> List<(Text, Date, Measure)> {
  var history = List<(Text, Date, Measure)>()
  today = db.today(tx.now).day_number()
  spec earlier = db.restaurants
  for place in Place.all {
    invariant every id: Text {
      if earlier.row(id) is none and db.restaurants.row(id) is some(stored) {
        state.has_weekday(db.calendar, stored)
      }
    }

    restaurant_id = restaurants.add(staff, edit db, edit tx, details_of(place))
    for sample in samples.filter(it => it.place == place) {
      drum = drums.Details { label: sample.label, size: sample.size }
      drum_id = drums.add(staff, edit db, edit tx, restaurant_id, drum)
      for (days_ago, measure) in history_of(sample) {
        history.push((drum_id, Date.from_day_number(today - days_ago), measure))
      }
    }
  }

  history
}

fn details_of(place: Place) -> restaurants.Details {
  restaurants.Details {
    name: place.title,
    address: place.address,
    phone: "555-01{Int(place)}4",
    directions: place.directions,
    closed_on: if place is :samosa { [:sunday, :monday] } else { [] },
  }
}

// How busy the kitchen was before each pickup, as a percentage of its usual trade.
const trade = [104, 88, 112, 96, 100]

// Each entry comes with how many days ago it was.
fn history_of(sample: Sample) -> List<(Int, Measure)> {
  gap = sample.size * 4 / 5 / sample.a_day
  var history = List.filled_by(sample.pickups, i => {
    (sample.days_ago + i * gap, Measure.pickup(gap * sample.a_day * trade[i] / 100, 0))
  })

  if sample.reported is some(percent) {
    history.push((sample.days_ago + 2, :level(75)))
    history.push((1, :level(percent)))
  }

  history
}
