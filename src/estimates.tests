// How scenes read a drum's estimate, and a plain model to compare it with.
import test_tabs { BrowserTab, css }
import time { Date }
import server/scenarios { TestClient }
import ./filling { Estimate, Forecast, Level, Pickup }
import ./rows { Measure }
import ./status { Status }

// Gives the rate's liters and days, what the drum holds today, and the days until it's full.
pub fn outlook(caller: TestClient, id: Str) -> (Int, Int, Int, Int) {
  drum = caller.send(Server.status.one(id))
  Forecast { rate, today, full_on, .. } = drum.forecast else panic("it's known")
  (rate.liters, rate.days, today, time.days_between(drum.as_of, full_on))
}

// Gives the large figures at the top of a screen, and the lines under them.
pub fn figures(tab: BrowserTab) -> List<Text> { tab.texts(css(".stats dd")) }

pub fn day_full(drum: Status) -> Date? {
  if drum.forecast is some(known) { known.full_on } else { drum.found_full_on }
}

pub fn expect_no_less_urgent(caller: TestClient, id: Str, change: fn()) {
  before = caller.send(Server.status.one(id)).forecast
  change()
  if before is some(known) {
    expect caller.send(Server.status.one(id)).forecast is some(after)
      and after.full_on <= known.full_on
  }
}

pub fn estimate_in(drum: Status) -> Estimate {
  Status { latest, forecast, found_full_on, .. } = drum
  Estimate { latest, forecast, found_full_on }
}

// Estimates a 200 L drum from a plain list of its entries, in which the one entered last comes
// first.
pub fn plain_estimate(history: [(Date, Measure)], today: Date) -> Estimate {
  var pickups = List<Pickup>(), levels = List<Level>()
  for (date, measure) in history {
    match measure {
      :pickup(pumped, left) => pickups.push(Pickup { day: date, pumped, left })
      :level(percent) => levels.push(Level { day: date, percent })
    }
  }

  // A pickup is forgotten once five later ones have left room in the drum.
  recent = pickups.filter(it => pickups.count(later => later.day > it.day and later.left < 200) < 5)
  filling.estimate(200, recent, levels, today)
}
