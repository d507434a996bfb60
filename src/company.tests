import test_tabs
import server/scenarios
import ./account { signed_in }
import ./main { play }

test "the date follows the collector's time zone" with scenarios, test_tabs {
  play(() => {
    office = signed_in("admin")
    expect office.send(Server.company.today()) == Date.of(2027, 3, 1)
    tab = office.open_tab("/settings")
    tab.type("Time zone", "Atlantis")
    tab.click("Save")
    expect tab.is_visible("Choose a time zone from the list.")
    tab.type("Time zone", "honol")
    tab.click("Pacific/Honolulu")
    tab.click("Save")
    expect office.send(Server.company.today()) == Date.of(2027, 2, 28)
  })
}

test "a truck has to hold something" with scenarios, test_tabs {
  play(() => {
    office = signed_in("admin")
    tab = office.open_tab("/settings")
    tab.type("Truck's capacity, in liters", "0")
    tab.click("Save")
    expect tab.is_visible("Enter whole liters, from 50 to 50,000.")
    tab.type("Truck's capacity, in liters", "900")
    tab.type("Days of warning", "5")
    tab.type("Worth a stop from, in percent", "40")
    tab.click("Save")
    expect office.send(Server.company.settings())
      == Details { truck_size: 900, warning_days: 5, least_percent: 40, zone: "UTC" }
  })
}
