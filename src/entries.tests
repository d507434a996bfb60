import tasks
import server/scenarios { anonymous, kill, move_clock, start }
import ./drums
import ./main { play }
import ./managers
import ./people { invited }
import ./town { Town, add_drum, day, level, pickup, strike_newest }

test "a pickup is refused if its amount or its day can't be right" with scenarios {
  play(() => {
    Town { office, dan, diner, .. } = Town()
    id = add_drum(office, diner, "Alley")
    expect dan.send(pickup(id, 0, 150, left: 51)) fails e
      and e.message == "This drum only holds 200 L."
    expect dan.send(pickup(id, 1, 150)) fails e and e.message == "That day hasn't come yet."
    expect dan.send(pickup(id, -181, 150)) fails e and e.message == "That's more than 180 days ago."
    dan.send(pickup(id, 0, 150, left: 50))
    office.send(Server.drums.set_retired(id, true))
    expect dan.send(pickup(id, -1, 150)) fails e and e.message == "This drum has been retired."
    expect dan.send(Server.entries.history(id)).size == 1
  })
}

test "a manager reports levels for their own drums, and nothing else" with scenarios {
  play(() => {
    Town { office, meg, diner, bistro, .. } = Town()
    (own, other) = (add_drum(office, diner, "Alley"), add_drum(office, bistro, "Yard"))
    expect meg.send(level(own, 0, 50))
    expect meg.send(level(own, 1, 50)) fails e and e.message == "That day hasn't come yet."
    expect meg.send(pickup(own, 0, 50)) fails e and e.kind is :forbidden
    expect meg.send(level(other, 0, 50)) fails e and e.kind is :not_found
    expect meg.send(Server.entries.history(other)) fails e and e.kind is :not_found
    expect anonymous().send(level(own, 0, 50)) fails e and e.kind is :signed_out
  })
}

test "an entry is struck out by its author or a dispatcher, and can then be entered again"
    with scenarios {
  play(() => {
    Town { office, dan, meg, diner, .. } = Town()
    id = add_drum(office, diner, "Alley")
    for (caller, may) in [(copy dan, true), (office, true), (meg, false)] {
      dan.send(pickup(id, 0, 150))
      newest = copy caller.send(Server.entries.history(id))[0]
      expect newest.may_strike == may
      expect may != (caller.send(Server.entries.strike(newest.id)) fails _)
    }

    expect dan.send(Server.entries.history(id)).map(it => it.struck_by else "")
      == ["", "Admin", "dan"]
  })
}

test "a manager may enter 20 reports a day for each drum" with scenarios {
  last_date = each(0, -30)
  play(() => {
    Town { office, dan, meg, diner, .. } = Town()
    (id, other) = (add_drum(office, diner, "Alley"), add_drum(office, diner, "Yard"))
    for days_ago in 0..20 { _ = meg.send(level(id, -days_ago, 50)) }
    strike_newest(meg, id)
    expect meg.send(level(id, last_date, 100)) fails e
      and e.message
        == "You've entered 20 reports for this drum today, which is the limit. You can report again tomorrow."
    expect meg.send(Server.entries.history(id)).size == 20

    expect meg.send(level(other, 0, 50))
    for _ in 0..21 { expect dan.send(level(id, 0, 50)) }
    move_clock(24h)
    expect meg.send(level(id, 0, 50))
  })
}

test "reports that are sent at the same moment can't pass the limit, which is each manager's own"
    with scenarios {
  play(() => {
    Town { office, meg, diner, .. } = Town()
    id = add_drum(office, diner, "Alley")
    for _ in 0..19 { _ = meg.send(level(id, 0, 50)) }
    replies = simulate(only: [], () => tasks.map_index(3, i => meg.post_call(level(id, -i, 60))))
    expect replies.count(reply => reply.contains("which is the limit")) == 2
    expect meg.send(Server.entries.history(id)).size == 20

    (bo, bo_id) = invited("bo")
    office.send(Server.managers.add(diner, bo_id))
    expect bo.send(level(id, 0, 50))
  })
}

test "of two people who record the same pickup at once, the second is told" with scenarios {
  play(() => {
    Town { office, dan, diner, .. } = Town()
    id = add_drum(office, diner, "Alley")
    crew = [office, copy dan]
    replies =
      simulate(only: [], () => tasks.map_index(2, i => crew[i].post_call(pickup(id, 0, 150))))
    expect replies.count(reply => reply.contains("has already recorded")) == 1
    expect dan.send(Server.entries.history(id)).size == 1
  })
}

test "a pickup is saved once, through a crash, a failing disk and a restart" with scenarios {
  play(() => {
    Town { office, dan, diner, .. } = Town()
    id = add_drum(office, diner, "Alley")
    same_call = dan.with_header("idempotency-key", "first-pickup")
    _ = simulate(() => same_call.post_call(pickup(id, 0, 150)))
    same_call.send(pickup(id, 0, 150))
    kill()
    start([])
    expect dan.send(Server.entries.history(id)).map(it => it.measure) == [Measure.pickup(150, 0)]
  })
}
