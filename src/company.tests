import test_tabs { css }
import server/scenarios { move_clock }
import ./account { signed_in }
import ./drums
import ./entries
import ./main { play }
import ./next_list { outline, rows_in }
import ./town { Town, add_drum, add_drum_holding, day, level, pickup, set_zone, strike_newest }

test "the date follows the collector's time zone" with scenarios, test_tabs {
  play(() => {
    office = signed_in("admin")
    expect office.send(Server.company.today()) == Date.of(2027, 3, 1)
    tab = office.open_tab("/settings")
    tab.type("Time zone", "Atlantis")
    tab.click("Save")
    expect tab.is_visible("Choose a time zone from the list.")
    tab.type("Time zone", "honol")
    tab.click("Pacific/Honolulu")
    tab.click("Save")
    expect office.send(Server.company.today()) == Date.of(2027, 2, 28)
  })
}

test "a truck has to hold something" with scenarios, test_tabs {
  play(() => {
    office = signed_in("admin")
    tab = office.open_tab("/settings")
    tab.type("Truck's capacity, in liters", "0")
    tab.click("Save")
    expect tab.is_visible("Enter whole liters, from 50 to 50,000.")
    tab.type("Truck's capacity, in liters", "900")
    tab.type("Days of warning", "5")
    tab.type("Worth a stop from, in percent", "40")
    tab.click("Save")
    expect office.send(Server.company.settings())
      == Details { truck_size: 900, warning_days: 5, least_percent: 40, zone: "UTC" }
  })
}

// At 01:00 UTC on March 2, it's still March 1 in Los Angeles. Returns the drum's id.
fn enter_after_midnight(place: Town, offset: Int, is_pickup: Bool) -> Text {
  id = add_drum(place.office, place.diner, "Alley")
  move_clock(16h)
  if is_pickup {
    place.dan.send(pickup(id, offset, 50))
  } else {
    _ = place.meg.send(level(id, offset, 25))
  }

  id
}

const entry_is_ahead = "It's an earlier day in that time zone, so a level or pickup dated March 2 would overrule newer ones. You can change the zone once that date has come there."

test "a time zone can't leave a level or a pickup in the future" with scenarios, test_tabs {
  is_pickup = each(false, true)
  play(() => {
    place = Town()
    _ = enter_after_midnight(place, 1, is_pickup)
    saved = place.office.send(Server.company.settings())
    tab = place.office.open_tab("/settings")
    tab.type("Days of warning", "5")
    tab.type("Time zone", "los ang")
    tab.click("America/Los_Angeles")
    tab.click("Save")
    expect tab.is_visible(entry_is_ahead)
    expect place.office.send(Server.company.settings()) == saved
    set_zone(place.office, "Europe/Paris")
  })
}

test "a time zone isn't refused for an entry that's struck out, or whose date has come there"
    with scenarios {
  (is_pickup, is_struck) = (each(false, true), each(false, true))
  play(() => {
    place = Town()
    id = enter_after_midnight(place, if is_struck { 1 } else { 0 }, is_pickup)
    if is_struck { strike_newest(place.office, id) }

    set_zone(place.office, "America/Los_Angeles")
    expect place.office.send(Server.company.today()) == day(0)
  })
}

test "a time zone that was refused for an entry is accepted from midnight in that zone"
    with scenarios {
  is_pickup = each(false, true)
  play(() => {
    place = Town()
    _ = enter_after_midnight(place, 1, is_pickup)
    move_clock(6h + 59m)
    expect set_zone(place.office, "America/Los_Angeles") fails e and e.message == entry_is_ahead
    move_clock(1m)
    set_zone(place.office, "America/Los_Angeles")
  })
}

test "a time zone may leave the day that a drum was put back in the future, and the drum waits for it"
    with scenarios, test_tabs {
  play(() => {
    Town { office, meg, diner, .. } = Town()
    id = add_drum_holding(office, diner, "Alley", 100)
    office.send(Server.drums.set_retired(id, true))
    move_clock(16h)  // It's 01:00 UTC on March 2.
    office.send(Server.drums.set_retired(id, false))
    set_zone(office, "America/Los_Angeles")
    expect not meg.send(level(id, 0, 100))
    expect meg.open_tab("/drums/{id}").texts(css("tbody td:nth-child(2)"))[0]
      == "Reported 100% full (doesn't count, as the drum was put back later)"
    expect rows_in(office.open_tab("/tomorrow"), "at-risk")
      == ["Diner Alley · 200 L | Unknown | Unknown | Needs a reading No readings yet"]

    move_clock(7h)
    expect meg.send(level(id, 1, 100))
    expect outline(office) == "March 3: Alley 200 | "
  })
}

table Zone    | id: Str               | hours_ahead: Int {
  pago_pago   | "Pacific/Pago_Pago"   | -11
  los_angeles | "America/Los_Angeles" | -8
  utc         | "UTC"                 | 0
  kiritimati  | "Pacific/Kiritimati"  | 14
}

type Hours = Int where 0 <= it <= 23
type Deed = report | pump | strike_latest

// Each entry is for a new drum, which is then retired, since a retired drum's entries count too.
test "however the zone moves, it's refused just when it would leave an entry in the future" (
  steps: [(Hours, Deed, Zone); 12],
) with scenarios {
  set_time_limit(2m)
  play(() => {
    Town { office, diner, .. } = Town()
    var hour = 9, zone = Zone.utc, standing = List<(Int, Text)>()
    for (hours, deed, other) in steps {
      move_clock(1h * hours)
      hour += hours
      today = (hour + zone.hours_ahead).floor_div(24)
      expect office.send(Server.company.today()) == day(today)
      if deed is not :strike_latest {
        id = add_drum(office, diner, "Alley")
        if deed is :pump { office.send(pickup(id, today, 50)) }
        if deed is :report { _ = office.send(level(id, today, 25)) }
        standing.push((today, office.send(Server.entries.history(id))[0].id))
        office.send(Server.drums.set_retired(id, true))
      } else if standing.pop() is some((_, id)) {
        office.send(Server.entries.strike(id))
      }

      if standing.any(entry => entry.0 > (hour + other.hours_ahead).floor_div(24)) {
        expect set_zone(office, other.id) fails e and e.message.contains("once that date has come")
      } else {
        set_zone(office, other.id)
        zone = other
      }
    }
  })
}
