// Each test plays a scene in two worlds that differ in one thing about the bistro, and fails if any
// route then sends the diner's manager, or a visitor, something different.
import calls { Edit }
import server/scenarios { Reply, anonymous, move_clock }
import server/two_worlds { Worlds }
import ./access { try_crews_calls }
import ./drums
import ./entries
import ./main { play }
import ./managers
import ./next_list { current_list, send_list }
import ./people { invited }
import ./plan
import ./restaurants
import ./runs
import ./sending
import ./status
import ./town { Town, add_drum, add_steady_drum, day, level, pickup }

// Both drums are at risk, and the truck has room for both.
data Street { town: Town, own: Text, other: Text }

fn Street.new() -> Street {
  place = Town()
  Street {
    own: add_steady_drum(place.office, place.diner, "Own", a_day: 10, days_ago: 18),
    other: add_steady_drum(place.office, place.bistro, "Other", a_day: 20, days_ago: 12),
    town: place,
  }
}

fn Street.hide(self, edit worlds: Worlds, secret: fn() -> Reply) {
  _ = worlds.secretly(owner: @town.office, outsiders: [copy @town.meg, anonymous()], secret)
  @go_on()
}

fn Street.hide_either(self, edit worlds: Worlds, first: fn() -> Reply, second: fn() -> Reply) {
  outsiders = [copy @town.meg, anonymous()]
  _ = worlds.secretly_either(owner: @town.office, outsiders: outsiders, first, second)
  @go_on()
}

// The diner gets new rows after the secret, in case their ids give it away.
fn Street.go_on(self) {
  _ = add_drum(@town.office, @town.diner, "Later")
  expect @town.meg.send(level(@own, 0, 95))
  try_crews_calls(@town.meg, @other)
}

test "nothing tells a manager that a run was sent without their drum" with scenarios {
  set_time_limit(5m)
  two_worlds.run(play, worlds => {
    street = Street()
    office = street.town.office
    office.send(Server.plan.choose(day(1), street.own, :leave_out))
    list = current_list(office)
    street.hide(edit worlds, () => office.post_call(Server.sending.send(list)))
  })
}

test "a manager is told that the truck is coming, and not who else is on its run" with scenarios {
  set_time_limit(5m)
  is_run_day = each(false, true)
  two_worlds.run(play, worlds => {
    street = Street()
    Town { office, meg, .. } = street.town
    street.hide_either(
      edit worlds,
      () => {
        office.send(Server.plan.choose(day(1), street.other, :leave_out))
        office.post_call(Server.sending.send(current_list(office)))
      },
      () => office.post_call(Server.sending.send(current_list(office))),
    )
    if is_run_day { move_clock(24h) }
    expect meg.send(Server.status.one(street.own)).truck_due == day(1)
  })
}

type Instead = open | made | skipped_for_another_reason

test "nothing tells a manager that another stop was skipped, or why" with scenarios {
  set_time_limit(5m)
  instead = each(Instead.open, :made, :skipped_for_another_reason)
  two_worlds.run(play, worlds => {
    street = Street()
    Town { office, dan, meg, .. } = street.town
    send_list(office)
    move_clock(24h)
    street.hide_either(
      edit worlds,
      () => dan.post_call(Server.runs.skip(day(1), street.other, "Unpaid bill")),
      () => match instead {
        :open => dan.post_call(Server.runs.sheet(day(1)))
        :made => dan.post_call(pickup(street.other, 1, 200))
        :skipped_for_another_reason => dan.post_call(Server.runs.skip(day(1), street.other, "Rats"))
      },
    )
    for id in [street.own, street.other] {
      expect meg.send(Server.runs.skip(day(1), id, "Locked")) fails e and e.kind is :forbidden
      expect meg.send(pickup(id, 1, 10)) fails e and e.kind is :forbidden
    }

    expect meg.send(Server.status.one(street.own)).truck_due == day(1)
  })
}

test "nothing tells a manager another restaurant's name, address, phone, gate code or closed days"
    with scenarios {
  set_time_limit(5m)
  two_worlds.run(play, worlds => {
    street = Street()
    Town { office, bistro, .. } = street.town
    saved = office.send(Server.restaurants.details(bistro))

    // The new name sorts on the other side of the diner's.
    edited = restaurants.Details {
      name: "Zinc",
      address: "9 Quay",
      phone: "555-0199",
      directions: "Code 4471",
      closed_on: [:tuesday, :wednesday],
    }

    street.hide(
      edit worlds,
      () => office.post_call(Server.restaurants.update(bistro, Edit.of(saved, edited))),
    )
  })
}

type Change = new_restaurant | new_manager | new_drum | new_entry | resized | retired | struck_out

test "nothing tells a manager that rows were added or changed elsewhere" with scenarios {
  set_time_limit(10m)
  change = each(Change.all)
  two_worlds.run(play, worlds => {
    street = Street()
    (Town { office, bistro, .. }, other) = (street.town, street.other)
    (_, bo_id) = invited("bo")
    entry_id = copy office.send(Server.entries.history(other))[0].id
    (saved, tank) = (drums.Details { label: "Other" }, drums.Details { label: "Later", size: 600 })
    cafe = restaurants.Details { name: "Cafe", address: "2 Quay" }
    street.hide(edit worlds, () => match change {
      :new_restaurant => office.post_call(Server.restaurants.add(cafe))
      :new_manager => office.post_call(Server.managers.add(bistro, bo_id))
      :new_drum => office.post_call(Server.drums.add(bistro, tank))
      :new_entry => office.post_call(level(other, 0, 40))
      :resized => office.post_call(Server.drums.update(other, Edit.of(saved, tank)))
      :retired => office.post_call(Server.drums.set_retired(other, true))
      :struck_out => office.post_call(Server.entries.strike(entry_id))
    })
  })
}
