// A made-up round, since the app has little to show until it has some weeks of history.
import calls
import time { Date }
import server/backend { Staff, Tx, User }
import ./drums
import ./entries
import ./restaurants
import ./roles
import ./rows { DrumSize, Percent }
import ./state { State }

table Place | title: Str         | address: Str        | directions: Str {
  wok       | "Golden Wok"       | "18 Canal Street"   | "Side gate, code 4471"
  fryer     | "Harbor Fish Fry"  | "2 Pier Road"       | "Before 11, please"
  coop      | "The Chicken Coop" | "240 Mill Avenue"   | "Behind the dumpsters"
  tacos     | "Taquería Luna"    | "77 Orchard Street" | "Ring at the kitchen door"
  donuts    | "Dot's Donuts"     | "5 Station Square"  | ""
  hotel     | "Hotel Meridian"   | "1 Park Lane"       | "Loading dock B"
  samosa    | "Samosa House"     | "132 Elm Street"    | ""
  burgers   | "Burger Barn"      | "900 County Road"   | "The key is at the counter"
}

// `reported` is a level from yesterday.
data Sample {
  place: Place,
  label: Text,
  size: DrumSize = 200,
  a_day: Int,
  days_ago: Int,
  pickups: Int = 5,
  reported: Percent? = none,
}

const samples: List<Sample> = [
  Sample { place: :wok, label: "Alley", a_day: 16, days_ago: 14 },
  Sample { place: :wok, label: "Basement", size: 120, a_day: 4, days_ago: 5 },
  Sample { place: :fryer, label: "Yard tank", size: 600, a_day: 48, days_ago: 11, reported: 90 },
  Sample { place: :coop, label: "Tank", size: 400, a_day: 33, days_ago: 11 },
  Sample { place: :coop, label: "Spare", a_day: 9, days_ago: 11 },
  Sample { place: :tacos, label: "Patio", a_day: 11, days_ago: 14, reported: 100 },
  Sample { place: :donuts, label: "Back door", a_day: 19, days_ago: 9 },
  Sample { place: :hotel, label: "Main kitchen", size: 400, a_day: 22, days_ago: 16 },
  Sample { place: :hotel, label: "Rooftop bar", size: 120, a_day: 5, days_ago: 9, pickups: 1 },
  Sample { place: :samosa, label: "Courtyard", a_day: 14, days_ago: 13 },
  Sample { place: :burgers, label: "Left", a_day: 17, days_ago: 10 },
  Sample { place: :burgers, label: "Right", a_day: 12, days_ago: 10, reported: 50 },
]

export mutation load(staff: Staff, edit db: State, edit tx: Tx) {
  roles.check_at_least(staff.role, :admin)
  if db.restaurants.size() > 0 {
    fail calls.invalid("The demo can't be mixed with other restaurants.")
  }

  for place in Place.all {
    details = restaurants.Details {
      name: place.title,
      address: place.address,
      phone: "555-01{Int(place)}4",
      directions: place.directions,
    }

    restaurant_id = restaurants.add(staff, edit db, edit tx, details)
    for sample in samples.filter(it => it.place == place) {
      drum = drums.Details { label: sample.label, size: sample.size }
      drum_id = drums.add(staff, edit db, edit tx, restaurant_id, drum)
      add_history(User.of_staff(staff), edit db, edit tx, drum_id, sample)
    }
  }
}

// How busy the kitchen was before each pickup, as a percentage of its usual trade.
const trade = [104, 88, 112, 96, 100]

fn add_history(user: User, edit db: State, edit tx: Tx, drum_id: Text, sample: Sample) {
  today = db.today(tx.now)
  gap = sample.size * 4 / 5 / sample.a_day
  for i in reverse 0..sample.pickups {
    day = days_before(today, sample.days_ago + i * gap)
    entries.record_pickup(
      user,
      edit db,
      edit tx,
      drum_id,
      day,
      gap * sample.a_day * trade[i] / 100,
      0,
    )
  }

  if sample.reported is some(percent) {
    _ = entries.report_level(
      user,
      edit db,
      edit tx,
      drum_id,
      days_before(today, sample.days_ago + 2),
      75,
    )
    _ = entries.report_level(user, edit db, edit tx, drum_id, days_before(today, 1), percent)
  }
}

fn days_before(day: Date, count: Int) -> Date { Date.from_day_number(day.day_number() - count) }
