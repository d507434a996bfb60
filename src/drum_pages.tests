// What the Drums screen and a drum's own screen show.
import test_tabs { css }
import server/scenarios { becomes_true, move_clock }
import ./drums
import ./estimates { figures }
import ./main { play }
import ./town { Town, add_drum, add_steady_drum, level, pickup, strike_newest }

test "the table has each drum's figures, most urgent first" with scenarios, test_tabs {
  play(() => {
    Town { office, dan, diner, bistro, .. } = Town()
    _ = add_drum(office, diner, "New")
    _ = add_steady_drum(office, diner, "Slow", a_day: 10, days_ago: 16)
    _ = add_steady_drum(office, bistro, "Near", a_day: 10, days_ago: 17)
    _ = add_steady_drum(office, bistro, "Over", a_day: 20, days_ago: 12)
    _ = dan.send(level(add_drum(office, diner, "High"), -1, 75))
    _ = dan.send(level(add_drum(office, diner, "Young"), -1, 10))
    expect dan.open_tab("/drums").texts(css("tbody td")).chunks(6).map(row => row.join(" | ")) == [
      "Bistro Over · 200 L | Full | 200 L | For 2 days | 20 L a day | Last seen empty on Feb 17",
      "Bistro Near · 200 L | At risk | 170 L | In 3 days | 10 L a day | Last seen empty on Feb 12",
      "Diner High · 200 L | Reported high | Unknown | Unknown | Unknown | Last seen at 150 L on Feb 28",
      "Diner New · 200 L | Needs a reading | Unknown | Unknown | Unknown | No readings yet",
      "Diner Slow · 200 L | Has room | 160 L | In 4 days | 10 L a day | Last seen empty on Feb 13",
      "Diner Young · 200 L | Unknown | Unknown | Unknown | Unknown | Last seen at 20 L on Feb 28",
    ]
  })
}

test "an unknown drum that was last seen full says so, and sorts with the full ones"
    with scenarios, test_tabs {
  play(() => {
    Town { office, dan, meg, diner, bistro, .. } = Town()
    _ = dan.send(level(add_drum(office, diner, "High"), -1, 99))
    _ = dan.send(level(add_drum(office, diner, "Seen"), -1, 100))
    _ = add_steady_drum(office, bistro, "Near", a_day: 10, days_ago: 17)
    _ = add_steady_drum(office, bistro, "Just", a_day: 20, days_ago: 10)
    _ = add_steady_drum(office, bistro, "Over", a_day: 20, days_ago: 12)
    cells = dan.open_tab("/drums").texts(css("tbody td"))
    expect cells.chunks(6).map(row => row[..4].join(" | ")) == [
      "Bistro Over · 200 L | Full | 200 L | For 2 days",
      "Diner Seen · 200 L | Reported full | Unknown | Unknown",
      "Bistro Just · 200 L | Full | 200 L | Today",
      "Bistro Near · 200 L | At risk | 170 L | In 3 days",
      "Diner High · 200 L | Reported high | Unknown | Unknown",
    ]
    expect meg.open_tab("/").texts(css(".badge")) == ["Reported high", "Reported full"]
  })
}

test "filtering by Full leaves the drums that are full, and those that were reported so"
    with scenarios, test_tabs {
  play(() => {
    Town { office, meg, diner, bistro, .. } = Town()
    _ = add_steady_drum(office, diner, "Alley", a_day: 10, days_ago: 21)
    _ = add_drum(office, bistro, "Brim", levels: [(0, 100)])
    _ = add_drum(office, bistro, "High", levels: [(0, 99)])
    expect meg.open_tab("/").texts(css(".outlook")) == ["Full since yesterday"]

    tab = office.open_tab("/drums")
    tab.click("Filter by Status")
    tab.click(css("input[aria-label=Full]"))
    expect tab.texts(css("tbody td")).chunks(6).map(row => row[..4].join(" | ")) == [
      "Diner Alley · 200 L | Full | 200 L | Since yesterday",
      "Bistro Brim · 200 L | Reported full | Unknown | Unknown",
    ]
  })
}

test "a drum's screen follows its history, and the passing days" with scenarios, test_tabs {
  play(() => {
    Town { office, dan, meg, diner, .. } = Town()
    id = add_drum(office, diner, "Alley")
    dan.send(pickup(id, -14, 180))
    tab = meg.open_tab("/drums/{id}")
    expect figures(tab) == ["Unknown", "Unknown", "Unknown"] and tab.count(css(".oil")) == 0

    dan.send(pickup(id, -4, 105, left: 20))
    expect becomes_true(5s, () => tab.is_visible("70 L"))
    expect figures(tab)
      == ["70 L", "35% full", "In 11 days", "Fri, Mar 12", "12.5 L a day", "Learned over 10 days"]
    expect tab.attribute(css(".oil"), "height") == "35" and tab.attribute(css(".oil"), "y") == "73"

    move_clock(48h)
    expect becomes_true(5s, () => tab.is_visible("95 L")) and tab.is_visible("In 9 days")
  })
}

test "the chart draws what counts, and the forecast up to the day it's full"
    with scenarios, test_tabs {
  play(() => {
    Town { office, dan, meg, diner, .. } = Town()
    id = add_drum(office, diner, "Alley")
    dan.send(pickup(id, -20, 5))
    strike_newest(dan, id)
    dan.send(pickup(id, -21, 180))
    dan.send(pickup(id, -11, 80, left: 20))
    _ = meg.send(level(id, -14, 90))
    _ = meg.send(level(id, -7, 30))

    // Today is at 42, and the drum's bottom at 200. It gains 10 L a day, so it's full in a week.
    tab = meg.open_tab("/drums/{id}")
    expect tab.attribute(css(".recorded"), "points") == "21,20 21,200 31,100 31,180 35,140"
    expect tab.attribute(css(".estimated"), "points") == "35,140 49,0 56,0"
    expect tab.attribute(css(".outdated"), "cx") == "50%"
      and tab.attribute(css(".outdated"), "cy") == "10%"
    expect tab.texts(css(".chart text"))
      == ["200 L", "100 L", "0 L", "Jan 18", "Feb 1", "Feb 15", "Now", "Mar 15"]
  })
}

test "the table draws a bar for each drum in use, and leaves out a retired one"
    with scenarios, test_tabs {
  play(() => {
    Town { office, diner, .. } = Town()
    _ = add_steady_drum(office, diner, "Kept", a_day: 10, days_ago: 7)
    gone = add_steady_drum(office, diner, "Gone", a_day: 10, days_ago: 9)
    office.send(Server.drums.set_retired(gone, true))
    tab = office.open_tab("/drums")
    expect tab.count(css("tbody tr")) == 1
    expect tab.attribute(css(".fill"), "style")?.contains("width: 35%") == true
  })
}
