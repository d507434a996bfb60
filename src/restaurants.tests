import test_tabs { css }
import server/scenarios
import ./account { signed_in }
import ./calendar { monday_to_friday }
import ./main { play }
import ./people { invited }
import ./town { Town, on_march, set_closed, set_working_days }
import ./workdays

test "a dispatcher adds a restaurant, but not one with a blank name" with scenarios, test_tabs {
  play(() => {
    tab = signed_in("admin").open_tab("/restaurants")
    tab.click("Add a restaurant")
    tab.type("Name", " ")
    tab.type("Address", "1 Main St")
    tab.click("Add")
    expect tab.is_visible("Enter a name of up to 100 characters.")
    tab.type("Name", "Diner")
    tab.click("Add")
    tab.visit("/restaurants")
    expect tab.texts(css("tbody tr")).size == 1 and tab.is_visible("1 Main St")
  })
}

test "a driver sees the restaurants, and can't add one" with scenarios, test_tabs {
  play(() => {
    adding = Server.restaurants.add(Details { name: "Diner", address: "1 Main St" })
    _ = signed_in("admin").send(adding)
    (dan, _) = invited("dan", :driver)
    tab = dan.open_tab("/restaurants")
    expect tab.is_visible("Diner") and not tab.is_visible("Add a restaurant")
    expect dan.send(adding) fails e and e.kind is :forbidden
  })
}

test "two people edit a restaurant at once, and neither undoes the other"
    with scenarios, test_tabs {
  play(() => {
    Town { office, diner, .. } = Town()
    desk = office.open_tab("/restaurants/{diner}")
    phone = office.open_tab("/restaurants/{diner}", browser: "phone")
    desk.click("Edit")
    phone.click("Edit")
    desk.type("Phone", "555 0101")
    phone.type("Directions for the driver", "Gate 1234")
    desk.click("Save")
    phone.click("Save")  // This press is stopped, to show the other change.
    phone.click("Save")
    expect phone.texts(css(".whereabouts li")) == ["1 Diner St", "555 0101", "Gate 1234"]
  })
}

test "a restaurant's closed days are shown to the crew and its own managers"
    with scenarios, test_tabs {
  play(() => {
    Town { office, dan, meg, diner, bistro, .. } = Town()
    set_closed(office, bistro, [:friday, :tuesday, :friday])
    desk = office.open_tab("/restaurants/{diner}")
    expect desk.count(css(".closed-days")) == 0
    for field in ["Sunday", "Monday"] {
      desk.click("Edit")
      desk.click(field)
      desk.click("Save")
    }

    for tab in [desk, meg.open_tab("/")] {
      expect tab.texts(css(".closed-days")) == ["Closed on Mondays and Sundays"]
    }

    expect dan.open_tab("/restaurants/{bistro}").is_visible("Closed on Tuesdays and Fridays")
    expect meg.send(Server.restaurants.details(bistro)) fails e and e.kind is :not_found
    for caller in [dan, meg] {
      expect set_closed(caller, diner, []) fails e and e.kind is :forbidden
    }
  })
}

test "no change leaves a restaurant with no weekday to be called on" with scenarios {
  play(() => {
    Town { office, bistro, .. } = on_march(1)
    refusal = "That would leave no weekday on which the truck can call at Bistro."
    expect set_closed(office, bistro, monday_to_friday) fails e and e.message == refusal
    new = Details { name: "Bistro", address: "2 Quay", closed_on: monday_to_friday }
    expect office.send(Server.restaurants.add(new)) fails e and e.message == refusal

    set_closed(office, bistro, Weekday.all.filter(weekday => weekday is not :wednesday))
    expect set_working_days(office, [:monday, :tuesday, :thursday, :friday]) fails e
      and e.message == refusal
    expect office.send(Server.workdays.week()).working_days == monday_to_friday
    set_working_days(office, [:wednesday])
  })
}
