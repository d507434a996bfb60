import calls { Seen }
import server/access_test { Customer }
import server/scenarios { TestClient, anonymous }
import server/two_worlds
import ./account { joined, signed_in }
import ./main { play }
import ./people { invited }
import ./town { Town, add_drum, add_restaurant, day, level, pickup }
import ./managers
import ./plan
import ./sending
import ./runs
import ./demo
import ./workdays

// This fails if a user can see or change what's another's, or use what's only for staff. It finds
// each export by itself.
test "each route keeps users apart" with scenarios {
  set_time_limit(5m)
  access_test.run(play, set_up_users, [
    :shared("/_calls/account/join"),
    :shared("/_calls/reset/*"),
    :shared("/_calls/company/today"),
  ])
}

// The test above lets a `:shared` route send anything. This one plays a scene twice, changing only
// a secret, and fails if any route then sends an outsider something different.
test "only staff can tell what a member's email address is" with scenarios {
  set_time_limit(5m)
  two_worlds.run(play, worlds => {
    (admin, (bo, _)) = (signed_in("admin"), invited("bo"))
    _ = worlds.secretly_either(
      owner: admin,
      outsiders: [bo, anonymous()],
      () => admin.post_call(Server.people.invite("Ann", "ann@example.com", :manager)),
      () => admin.post_call(Server.people.invite("Ann", "amy@example.com", :manager)),
    )
    try_crews_calls(bo, "any")
  })
}

test "nothing tells a manager how full another restaurant's drum is" with scenarios {
  set_time_limit(5m)
  two_worlds.run(play, worlds => {
    Town { office, meg, diner, bistro, .. } = Town()
    _ = add_drum(office, diner, "Own")
    other = add_drum(office, bistro, "Other")
    _ = worlds.secretly_either(
      owner: office,
      outsiders: [copy meg, anonymous()],
      () => office.post_call(level(other, 0, 100)),
      () => office.post_call(pickup(other, 0, 150)),
    )
    try_crews_calls(meg, other)
  })
}

// two_worlds can't make up the arguments for these, so each scene has its outsiders send them.
pub fn try_crews_calls(manager: TestClient, drum_id: Str) {
  list = sending.Manifest { day: day(1), stops: [(drum_id, 200)] }
  for outsider in [copy manager, anonymous()] {
    expect outsider.send(Server.demo.load()) fails e and e.kind is :forbidden | :signed_out
    expect outsider.send(Server.sending.send(Seen.of(list))) fails e
      and e.kind is :forbidden | :signed_out
    expect outsider.send(Server.runs.skip(day(0), drum_id, "Locked")) fails e
      and e.kind is :forbidden | :signed_out
    expect outsider.send(Server.workdays.add_day_off(day(9))) fails e
      and e.kind is :forbidden | :signed_out
  }
}

// List what a lower role may use after `except`, so that a route that's added later is refused too.
const only_for_admins = """
  /_calls/people/* except /_calls/people/list /_calls/people/invite /_calls/people/withdraw
  /_calls/people/set_disabled
  """

// This is called for each of two users, on one server. If the test can't make an export work, it
// prints a line to add here, and a release waits for that.
fn set_up_users(name: Str) -> Customer {
  ((user, user_id), signed_out, admin) = (invited(name), joined("old-{name}"), signed_in("admin"))
  restaurant = add_restaurant(admin, name)
  admin.send(Server.managers.add(restaurant, user_id))
  drum = add_drum(admin, restaurant, name)
  admin.send(pickup(drum, -10, 100))
  _ = user.send(level(drum, -1, 90))
  admin.send(Server.plan.choose(day(1), drum, :add))
  expect signed_out.post("/_calls/sign_out", "").status() == 204
  ((clerk, _), (leaver, leaver_id)) =
    (invited("clerk-{name}", :dispatcher), invited("left-{name}", :dispatcher))
  Customer {
    people: [user],
    staff: [copy admin, copy clerk],  // They may see every user's data.
    staff_only: [
      "/_calls/people/*", "/_calls/managers/*", "/_calls/plan/*", "/_calls/demo/*",
      "/_calls/runs/*", "/_calls/sending/*", "/_calls/entries/record_pickup", "/_calls/drums/add",
      "/_calls/drums/update", "/_calls/drums/set_retired", "/_calls/company/settings",
      "/_calls/company/update", "/_calls/company/zones", "/_calls/restaurants/add",
      "/_calls/restaurants/update", "/_calls/workdays/*",
    ],
    refused: [(signed_out, "/_calls/account/me"), (clerk, only_for_admins)],
    leavers: [(leaver, admin.new_call(Server.people.set_disabled(leaver_id, true)))],
  }
}
