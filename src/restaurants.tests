import test_tabs { css }
import server/scenarios
import ./account { signed_in }
import ./main { play }
import ./people { invited }
import ./town { Town }

test "a dispatcher adds a restaurant, but not one with a blank name" with scenarios, test_tabs {
  play(() => {
    tab = signed_in("admin").open_tab("/restaurants")
    tab.click("Add a restaurant")
    tab.type("Name", " ")
    tab.type("Address", "1 Main St")
    tab.click("Add")
    expect tab.is_visible("Enter a name of up to 100 characters.")
    tab.type("Name", "Diner")
    tab.click("Add")
    tab.visit("/restaurants")
    expect tab.texts(css("tbody tr")).size == 1 and tab.is_visible("1 Main St")
  })
}

test "a driver sees the restaurants, and can't add one" with scenarios, test_tabs {
  play(() => {
    adding = Server.restaurants.add(Details { name: "Diner", address: "1 Main St" })
    _ = signed_in("admin").send(adding)
    (dan, _) = invited("dan", :driver)
    tab = dan.open_tab("/restaurants")
    expect tab.is_visible("Diner") and not tab.is_visible("Add a restaurant")
    expect dan.send(adding) fails e and e.kind is :forbidden
  })
}

test "two people edit a restaurant at once, and neither undoes the other"
    with scenarios, test_tabs {
  play(() => {
    Town { office, diner, .. } = Town()
    desk = office.open_tab("/restaurants/{diner}")
    phone = office.open_tab("/restaurants/{diner}", browser: "phone")
    desk.click("Edit")
    phone.click("Edit")
    desk.type("Phone", "555 0101")
    phone.type("Directions for the driver", "Gate 1234")
    desk.click("Save")
    phone.click("Save")  // This press is stopped, to show the other change.
    phone.click("Save")
    expect phone.texts(css(".whereabouts li")) == ["1 Diner St", "555 0101", "Gate 1234"]
  })
}
