import test_tabs { css }
import server/scenarios
import ./main { play }
import ./town { Town, add_drum }

test "a dispatcher adds a drum, corrects it, retires it and brings it back"
    with scenarios, test_tabs {
  play(() => {
    Town { office, diner, .. } = Town()
    tab = office.open_tab("/restaurants/{diner}")
    tab.click("Add a drum")
    tab.type("Label", "Alley")
    tab.click("Add")
    tab.click("Alley")
    expect tab.has_text(css("main hgroup"), "200 L drum")

    tab.click("Change this drum")
    tab.click("Edit")
    tab.type("Size, in liters", "120")
    tab.click("Save")
    expect tab.has_text(css("main hgroup"), "120 L drum")

    tab.click("Change this drum")
    tab.click("Retire")
    expect tab.has_text(css(".alert"), "This drum has been retired")
    tab.click("Change this drum")
    tab.click("Put back in use")
    expect tab.count(css(".alert")) == 0
  })
}

test "no two of a restaurant's drums in use share a label" with scenarios {
  play(() => {
    Town { office, diner, bistro, .. } = Town()
    first = add_drum(office, diner, "Alley")
    _ = add_drum(office, bistro, "Alley")
    expect add_drum(office, diner, " alley") fails e and e.message.contains("another drum")
    office.send(Server.drums.set_retired(first, true))
    _ = add_drum(office, diner, "Alley")
    expect office.send(Server.drums.set_retired(first, false)) fails e
      and e.message.contains("another drum")
  })
}

test "managers and drivers aren't offered changes to a drum, and can't make them"
    with scenarios, test_tabs {
  play(() => {
    Town { office, dan, meg, diner, .. } = Town()
    id = add_drum(office, diner, "Alley")
    change = Edit.of(Details { label: "Alley" }, Details { label: "Alley", size: 10 })
    for caller in [dan, meg] {
      expect not caller.open_tab("/restaurants/{diner}").is_visible("Add a drum")
      expect not caller.open_tab("/drums/{id}").is_visible("Change this drum")
      expect add_drum(caller, diner, "Yard") fails e and e.kind is :forbidden
      expect caller.send(Server.drums.update(id, change)) fails e and e.kind is :forbidden
      expect caller.send(Server.drums.set_retired(id, true)) fails e and e.kind is :forbidden
    }
  })
}
