import test_tabs { css }
import server/scenarios { anonymous, becomes_true, checkpoint, move_clock }
import ./account { joined, mailed_code, signed_in }
import ./main { play }
import ./next_list { send_list }
import ./town { Round, Town, add_drum, pickup }
import ./restaurants
import ./reset
import ./people

test "a manager sees a restaurant only while they're its manager" with scenarios, test_tabs {
  play(() => {
    Town { office, meg, bistro, .. } = Town()
    expect meg.send(Server.restaurants.list()).map(it => it.details.name) == ["Diner"]
    expect meg.open_tab("/restaurants/{bistro}").is_visible("That restaurant can't be found.")

    desk = office.open_tab("/restaurants/{bistro}")
    desk.type("Who manages it", "me")
    desk.click(css("[role=option]"))
    phone = meg.open_tab("/restaurants/{bistro}")
    expect phone.texts(css("h1")) == ["Bistro"]

    desk.click(css(".chip-remove"))
    expect becomes_true(5s, () => phone.is_visible("That restaurant can't be found."))
  })
}

test "a manager who is invited from a restaurant's screen sees it at once"
    with scenarios, test_tabs {
  play(() => {
    Town { office, bistro, .. } = Town()
    (desk, since) = (office.open_tab("/restaurants/{bistro}"), checkpoint())
    desk.click("Invite a manager")
    desk.type("Their name", "bo")
    desk.type("Their email", "bo@example.com")
    desk.click("Invite")
    anonymous().send(Server.reset.set_password(mailed_code("bo", since), "a-password"))
    expect signed_in("bo").send(Server.restaurants.list()).map(it => it.id) == [bistro]
  })
}

test "a withdrawn invitation leaves no manager behind" with scenarios {
  play(() => {
    Town { office, bistro, .. } = Town()
    office.send(Server.people.invite("bo", "bo@example.com", :manager, restaurant_id: bistro))
    bo_id = copy office.send(Server.managers.ids(bistro))[0]
    office.send(Server.people.withdraw(bo_id))
    expect office.send(Server.managers.ids(bistro)).is_empty()
    expect office.send(Server.managers.add(bistro, bo_id)) fails e and e.kind is :not_found
  })
}

test "neither a manager nor a driver can say who manages a restaurant" with scenarios {
  play(() => {
    Town { dan, meg, meg_id, diner, bistro, .. } = Town()
    for caller in [dan, meg] {
      expect caller.send(Server.managers.add(bistro, meg_id)) fails e and e.kind is :forbidden
      expect caller.send(Server.managers.remove(diner, meg_id)) fails e and e.kind is :forbidden
    }
  })
}

test "each kind of person starts on their own screen" with scenarios, test_tabs {
  play(() => {
    Town { office, dan, meg, .. } = Town()
    expect [office, dan, meg].map(person => person.open_tab("/").address())
      == ["/tomorrow", "/runs", "/my-drums"]
    expect joined("bo").open_tab("/").has_text(css(".empty"), "You haven't been added")
  })
}

test "a manager sees their own drums, and when the truck is due" with scenarios, test_tabs {
  play(() => {
    place = Town()
    round = Round(place)
    tab = place.meg.open_tab("/")
    expect tab.texts(css(".drum-card h3")) == ["New", "Slow", "Soon"]
    expect tab.texts(css(".drum-card p")) == [
      "Not enough history", "No readings yet",
      "Full in 31 days", "About 45 L of 200 L", "Last seen empty on Feb 20",
      "Full in 2 days", "About 180 L of 200 L", "Last seen empty on Feb 11",
    ]

    send_list(place.office)
    expect becomes_true(
      5s,
      () => tab.texts(css(".truck")) == ["The truck is due tomorrow, Tuesday, March 2"],
    )
    move_clock(24h)
    expect becomes_true(5s, () => tab.texts(css(".truck")) == ["The truck is due today"])
    place.dan.send(pickup(round.soon, 1, 190))
    expect becomes_true(5s, () => tab.count(css(".truck")) == 0)

    tab.visit("/drums/{round.over}")
    expect tab.is_visible("That drum can't be found.")
  })
}

test "a manager of two restaurants sees each drum under its own" with scenarios, test_tabs {
  play(() => {
    Town { office, meg, meg_id, diner, bistro, .. } = Town()
    office.send(Server.managers.add(bistro, meg_id))
    _ = (add_drum(office, diner, "Alley"), add_drum(office, bistro, "Yard"))
    expect meg.open_tab("/").texts(css("h2, h3")) == ["Bistro", "Yard", "Diner", "Alley"]
  })
}
