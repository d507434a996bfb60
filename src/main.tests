// Scenes run the real main on a simulated network, disk and clock.
import server/scenarios
import ../share/weekdays { Weekday }
import ./account { joined, signed_in }  // `joined` is for stet eval.
import ./next_list { current_list, outline }
import ./restaurants
import ./sending
import ./workdays

// Put any settings that the server needs here, as in "LIMIT=5".
fn play_on(files: [(Str, [u8])], scene: fn()) {
  settings: [Str] = [
    "ADMIN_EMAIL=admin@example.com",
    "ADMIN_PASSWORD=a-password",
    "SMTP={scenarios.mail_relay_address("smtp")}",
    "MAIL_FROM=app@example.com",
    "SITE_URL=https://app.example",
  ]

  scenarios.run(main, settings: settings, files: files, scene)
}

// Starts the server on an empty disk, and runs a scene.
pub fn play(scene: fn()) { play_on([], scene) }

// The release before the calendar saved this, in a scene that sent the list for town.Round.
const before_calendar = embed "before_calendar/"

test "data from before the calendar opens with all seven days worked, and the same list"
    with scenarios {
  play_on(before_calendar, () => {
    office = signed_in("admin")
    expect office.send(Server.workdays.week()).working_days == Weekday.all
    expect office.send(Server.workdays.days_off()).is_empty()
    expect office.send(Server.restaurants.list()).map(it => it.details.closed_on.size) == [0, 0]
    expect outline(office) == "March 2: Over 200, Soon 190 | Near, New"
    expect office.send(Server.sending.sent())?.manifest == current_list(office).value
  })
}
