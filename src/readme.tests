// Follows the example in README.md, step by step.
import test_tabs { BrowserTab, css }
import server/scenarios
import ./account { signed_in }
import ./estimates { figures }
import ./main { play }
import ./next_list { rows_in }
import ./town { day }

fn save_capacity(tab: BrowserTab, liters: Int) {
  tab.click("Settings")
  tab.type("Truck's capacity, in liters", "{liters}")
  tab.click("Save")
}

// Opens the drum from its restaurant's screen, and records its two pickups.
fn record_pickups(tab: BrowserTab, label: Str, second: Int) {
  tab.click(label)
  for (offset, pumped) in [(-28, 0), (-14, second)] {
    tab.click("Record a pickup")
    tab.type("Liters pumped", "{pumped}")
    tab.type("Picked up on", "{day(offset)}")
    tab.click("Record")
  }
}

test "README.md's example goes from an empty app to a sent list" with scenarios, test_tabs {
  play(() => {
    tab = signed_in("admin").open_tab("/")
    save_capacity(tab, 300)
    tab.click("Restaurants")
    tab.click("Add a restaurant")
    tab.type("Name", "Diner")
    tab.type("Address", "1 Main St")
    tab.click("Add")
    for label in ["Alley", "Yard"] {
      tab.click("Add a drum")
      tab.type("Label", label)
      tab.click("Add")
    }

    record_pickups(tab, "Alley", 168)
    expect figures(tab)
      == ["168 L", "84% full", "In 3 days", "Thu, Mar 4", "12 L a day", "Learned over 14 days"]
    tab.click("Diner")
    record_pickups(tab, "Yard", 182)
    expect figures(tab)
      == ["182 L", "91% full", "In 2 days", "Wed, Mar 3", "13 L a day", "Learned over 14 days"]

    tab.click("Next list")
    yard = "1 Diner Yard · 200 L | In 2 days | 195 L | Fills by 13 L a day"
    alley = "Diner Alley · 200 L | In 3 days | 180 L"
    expect rows_in(tab, "stops") == [yard] and figures(tab)[2] == "105 L"
    expect rows_in(tab, "at-risk") == ["{alley} | No room on the truck"]

    save_capacity(tab, 400)
    tab.click("Next list")
    expect rows_in(tab, "stops") == [yard, "2 {alley} | Fills by 12 L a day"]
    expect figures(tab)[2] == "25 L"
    tab.click("Send to the drivers")
    expect tab.is_visible("Admin sent the drivers 2 drums, for 375 L.")
    tab.click("Runs")
    tab.click("Tomorrow's")
    expect tab.texts(css(".stop h3")) == ["Diner, Yard", "Diner, Alley"]
  })
}
