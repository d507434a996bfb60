import test_tabs { css }
import server/scenarios { move_clock }
import ./account { signed_in }
import ./main { play }
import ./next_list { rows_in }
import ./people { invited }

test "only an admin loads the demo, and only into an empty app" with scenarios, test_tabs {
  play(() => {
    (office, (dispatcher, _)) = (signed_in("admin"), invited("di", :dispatcher))
    expect not dispatcher.open_tab("/").is_visible("Load a demo")
    expect dispatcher.send(Server.demo.load()) fails e and e.kind is :forbidden

    tab = office.open_tab("/")
    tab.click("Load a demo")
    tab.click("Load it")
    lists = ["stops", "at-risk", "unknown", "can-wait"]
    expect lists.map(list => tab.count(css("#{list} tbody tr"))) == [7, 1, 1, 3]
    expect office.send(Server.demo.load()) fails e and e.message.contains("can't be mixed")
  })
}

test "one of the demo's restaurants has closed days" with scenarios, test_tabs {
  play(() => {
    office = signed_in("admin")
    move_clock(120h)  // It's Saturday.
    office.send(Server.demo.load())

    // Its drum gained 614 L in 44 days, and by Sunday it will have been filling for 14.
    expect rows_in(office.open_tab("/"), "at-risk").has(
      "Samosa House Courtyard · 200 L | In 2 days | 195 L | Closed on Sundays. The truck could next call on Tue, Mar 9"
    )
  })
}
