import test_tabs { css }
import server/scenarios
import ./account { signed_in }
import ./main { play }
import ./people { invited }

test "only an admin loads the demo, and only into an empty app" with scenarios, test_tabs {
  play(() => {
    (office, (dispatcher, _)) = (signed_in("admin"), invited("di", :dispatcher))
    expect not dispatcher.open_tab("/").is_visible("Load a demo")
    expect dispatcher.send(Server.demo.load()) fails e and e.kind is :forbidden

    tab = office.open_tab("/")
    tab.click("Load a demo")
    tab.click("Load it")
    lists = ["stops", "at-risk", "unknown", "can-wait"]
    expect lists.map(list => tab.count(css("#{list} tbody tr"))) == [7, 1, 1, 3]
    expect office.send(Server.demo.load()) fails e and e.message.contains("can't be mixed")
  })
}
