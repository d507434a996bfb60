// Adding to a drum's history through the page.
import test_tabs { css }
import server/scenarios { wait }
import ./entries
import ./main { play }
import ./town { Town, add_steady_drum }

test "a driver records a pickup, makes a slip, and strikes it out" with scenarios, test_tabs {
  play(() => {
    Town { office, dan, diner, .. } = Town()
    tab = dan.open_tab("/drums/{add_steady_drum(office, diner, "Alley", a_day: 10, days_ago: 15)}")
    tab.click("Record a pickup")
    tab.type("Liters pumped", "1200")
    tab.type("Liters left behind", "30")
    tab.click("Record")
    expect tab.is_visible("This drum only holds 200 L.") and tab.value("Liters pumped") == "1200"
    tab.type("Liters pumped", "120")
    tab.click("Record")
    expect tab.texts(css("tbody td:nth-child(2)"))
      == ["Pumped 120 L, left 30 L", "Pumped 50 L", "Found empty"]
    expect tab.texts(css("tbody td:nth-child(3)")) == ["dan", "Admin", "Admin"]
    expect tab.is_visible("30 L") and tab.count(css("tbody button")) == 1

    tab.click("Strike out Pumped 120 L, left 30 L, Mar 1")
    tab.click("Strike it out")
    expect tab.is_visible("Struck out by dan") and tab.is_visible("150 L")
  })
}

test "a manager is told whether their level has counted" with scenarios, test_tabs {
  play(() => {
    Town { office, meg, diner, .. } = Town()
    tab = meg.open_tab("/drums/{add_steady_drum(office, diner, "Alley", a_day: 10, days_ago: 4)}")
    expect not tab.is_visible("Record a pickup")
    tab.click("Report the level")
    tab.click("Send")
    expect tab.is_visible("Choose how full the drum is.")
    tab.click("¾")
    tab.type("Seen on", "2027-02-24")
    tab.click("Send")
    expect tab.has_text(css(".toast"), "the estimate hasn't changed") and tab.is_visible("40 L")
    expect tab.texts(css("tbody td:nth-child(2)"))[1] == "Reported 75% full (overtaken by a pickup)"

    tab.click("Report the level")
    tab.type("Percent full", "45")
    expect tab.is_visible("45%, or about 90 L") and tab.value("Seen on") == "2027-03-01"
    tab.click("Send")
    expect tab.is_visible("90 L") and tab.is_visible("Reported 45% full")
  })
}

test "a pickup is recorded once, whatever the driver's signal does" with scenarios, test_tabs {
  play(() => {
    Town { office, dan, diner, .. } = Town()
    id = add_steady_drum(office, diner, "Alley", a_day: 10, days_ago: 15)
    tab = dan.open_tab("/drums/{id}")
    tab.click("Record a pickup")
    tab.type("Liters pumped", "150")
    tab.set_network(each(:lost_request(1), :lost_reply(1), :repeat(5s)))
    tab.click("Record")
    wait(45s)
    expect dan.send(Server.entries.history(id)).size == 3 and not tab.is_visible("Liters pumped")
  })
}
