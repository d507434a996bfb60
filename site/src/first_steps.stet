// What a dispatcher sees before there's any restaurant.
import widgets/dialog
import ../../src/demo

pub view FirstSteps(is_admin: Bool) {
  action load_demo() {
    skip if running

    detail =
      "It adds eight made-up restaurants that can't be removed, so only load it on a trial server."
    if await dialog.confirm("Load a demo?", detail: detail, accept: "Load it") {
      await Server.demo.load()
    }
  }

  <div class="card stack short-form">
    <h2>"Three steps to your first list"</h2>
    <ol>
      <li>
        "Give your truck's capacity and your time zone in "
        <a href="/settings">"the settings"</a> "."
      </li>
      <li>
        <a href="/restaurants">"Add your restaurants"</a> ", and the drums that stand at each."
      </li>
      <li>"Record each drum's last two pickups, which is enough to learn how fast it fills."</li>
    </ol>
    if is_admin {
      <div class="row"><button on.click={load_demo()}>"Load a demo"</button></div>
    }
  </div>
}
