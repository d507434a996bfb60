import time { Date }
import ./calendar { Calendar }
import ./filling { Forecast, Rate }
import ./status { Urgency }

// A drum that will hold `liters` tomorrow, and is full in `days`. It has a restaurant to itself.
fn drum(id: Str, liters: Liters, days: Int, standing: Standing = :due) -> Line {
  forecast = Forecast {
    rate: Rate { liters: 1, days: 1 },
    start: filling.Reading { day: Date.from_day_number(0), liters: 0 },
    today: 0,
    full_on: Date.from_day_number(days),
  }

  urgency = if days <= 3 { Urgency.at_risk } else { :filling }
  Line(Status { ..unknown_drum(id), forecast, on_list_day: liters, urgency }, standing)
}

fn unknown_drum(id: Str) -> Status {
  Status {
    id,
    restaurant_id: id,
    restaurant: "",
    label: "Drum",
    size: 200,
    latest: none,
    forecast: none,
    urgency: :unknown,
    as_of: Date.from_day_number(0),
    schedule: Calendar {}.schedule([], Date.from_day_number(0)),
  }
}

// Gives the stops, then those at risk, the unknown ones and those that can wait.
fn outcome(truck_size: TruckSize, lines: [Line]) -> Text {
  Proposal { stops, at_risk, unknown, can_wait, .. } = propose(truck_size, lines)
  [stops, at_risk, unknown, can_wait].map(list => list.map(line => line.drum.id).join("")).join("|")
}

test "the most urgent come first, and may fill the truck exactly" {
  lines = [drum("c", 100, 9), drum("a", 100, -2), drum("b", 100, 1)]
  expect outcome(300, lines) == "abc|||"
  expect outcome(299, lines) == "ab|||c"
  expect outcome(199, lines) == "a|b||c"
  expect outcome(300, []) == "|||"
}

test "the list stops at the first drum that doesn't fit, though a later one would" {
  expect outcome(300, [drum("a", 200, 0), drum("b", 150, 1), drum("c", 50, 2)]) == "a|bc||"
}

test "a truck-sized tank at the end of the queue doesn't cut the list short" {
  lines = [drum("t", 300, 9), drum("a", 100, 0), drum("b", 100, 1), drum("c", 100, 2)]
  expect outcome(300, lines) == "abc|||t"
}

test "of two drums that are full on the same day, the one with more oil goes first" {
  expect outcome(200, [drum("a", 100, 1), drum("b", 150, 1)]) == "b|a||"
}

test "a drum that's too much for the truck is named, and doesn't hold up the rest" {
  expect outcome(150, [drum("a", 151, 0), drum("b", 150, 1)]) == "b|a||"
}

test "an added drum gets its room first, and keeps its place by urgency" {
  expect outcome(200, [drum("a", 100, 0), drum("b", 100, 1), drum("c", 100, 9, :added)]) == "ac|b||"
}

test "a drum that's left out is still named if it's at risk" {
  expect outcome(900, [drum("a", 100, 0, :left_out), drum("b", 10, 30, :too_empty)]) == "|a||b"
}

test "a drum behind a closed door is named if it's at risk, and doesn't hold up the rest" {
  expect outcome(150, [drum("a", 100, 0, :closed), drum("b", 100, 1)]) == "b|a||"
}

test "an unknown drum only goes if it's added, and then counts as full" {
  expect outcome(299, [drum("a", 100, 0), Line(unknown_drum("u"), :unknown)]) == "a||u|"
  expect outcome(299, [drum("a", 100, 0), Line(unknown_drum("u"), :added)]) == "u|a||"
  expect outcome(300, [drum("a", 100, 0), Line(unknown_drum("u"), :added)]) == "au|||"
}

// The same drum, at the restaurant of the one with that id.
fn Line.beside(self, id: Str) -> Line { Line(Status { ..@drum, restaurant_id: id }, @standing) }

test "a drum only goes along in the room that's left" {
  lines = [drum("a", 160, 3), drum("s", 30, 18, :too_empty).beside("a"), drum("b", 100, 20)]
  expect outcome(290, lines) == "asb|||"
  expect outcome(289, lines) == "ab|||s"
  expect outcome(259, lines) == "as|||b"
  expect outcome(190, lines) == "as|||b"
  expect outcome(189, lines) == "a|||sb"
}

test "a drum doesn't go along with one that has no room itself" {
  lines = [drum("a", 100, 8), drum("b", 160, 9), drum("s", 30, 18, :too_empty).beside("b")]
  expect outcome(259, lines) == "a|||bs"
  expect outcome(159, lines[1..]) == "|||bs"
}

test "the most urgent drum that goes along gets room first, and one that's too much is passed" {
  lines = [
    Line(unknown_drum("u"), :unknown).beside("a"),
    drum("t", 20, 19, :too_empty).beside("a"),
    drum("s", 40, 18, :too_empty).beside("a"),
    drum("a", 100, 30),
  ]
  expect outcome(360, lines) == "stau|||"
  expect outcome(359, lines) == "sta||u|"
  expect outcome(159, lines) == "sa||u|t"
  expect outcome(139, lines) == "ta||u|s"
}

test "a drum that the queue stopped short of can go along" {
  lines = [drum("a", 100, 5), drum("b", 200, 6), drum("c", 60, 7), drum("s", 60, 8).beside("a")]
  expect outcome(299, lines) == "as|||bc"
  expect propose(299, lines).along == Set.of([Text("s")])
  expect propose(420, lines).along.is_empty()
}

test "while a drum at risk has no room, only those at risk go along" {
  lines = [drum("a", 100, 0), drum("b", 200, 1), drum("s", 30, 18, :too_empty).beside("a")]
  expect outcome(299, lines) == "a|b||s"
  expect outcome(299, lines + [drum("r", 100, 2).beside("a")]) == "ar|b||s"
  expect outcome(199, lines) == "as|b||"  // No list would have room for that one.
}

test "once the drums at risk have all gone along, the others share what's left" {
  lines = [
    drum("a", 100, 8, :added),
    drum("v", 250, 9, :added),
    drum("r", 100, 1).beside("a"),
    drum("s", 30, 18, :too_empty).beside("a"),
  ]
  expect outcome(250, lines) == "ras|||v"

  // One that needs a reading is last in the queue, but it's at risk.
  unread = Line(Status { ..unknown_drum("u"), size: 50, urgency: :needs_reading }, :unknown)
  expect outcome(279, lines + [unread.beside("a")]) == "rau|||vs"
  expect outcome(280, lines + [unread.beside("a")]) == "rasu|||v"
}

test "every drum is in exactly one list" (
  truck_size: TruckSize,
  drums: List<(Liters, i8, Standing)>,
) {
  var lines = List<Line>()
  for i, (liters, days, standing) in drums { lines.push(drum("{i}", liters, days, standing)) }
  Proposal { stops, at_risk, unknown, can_wait, .. } = propose(truck_size, lines)
  listed = stops + at_risk + unknown + can_wait
  expect listed.map(line => line.drum.id).sorted() == lines.map(line => line.drum.id).sorted()
}

// ## A plain model of going along
// It follows "The list" and "Going along" in NOTES.md, and takes one drum at a time.

type Place = diner | bistro | cafe
type Tens = Int where 0 <= it <= 20
type Days = Int where 0 <= it <= 6
type Kind = due | added | left_out | on_todays_run | too_empty | unknown | needs_reading
type SmallTruck = Int where 50 <= it <= 900

fn sample(id: Str, place: Place, kind: Kind, tens: Tens, days: Days) -> Line {
  line = match kind {
    :due => drum(id, 10 * tens, days)
    :added => drum(id, 10 * tens, days, :added)
    :left_out => drum(id, 10 * tens, days, :left_out)
    :too_empty => drum(id, 2 * tens, 4 + days, :too_empty)
    :unknown => Line(unknown_drum(id), :unknown)
    :needs_reading =>
      Line(Status { ..unknown_drum(id), size: 10 + 9 * tens, urgency: :needs_reading }, :unknown)
    :on_todays_run => {
      known = drum(id, 10 * tens, days).drum
      Line(Status { ..known, truck_due: known.as_of }, :on_todays_run)
    }
  }

  line.beside(place.name)
}

fn model_stops(truck_size: TruckSize, lines: [Line]) -> List<Line> {
  in_turn = lines.sorted_by(line => {
    (line.standing is not :added, line.drum.forecast?.full_on.day_number() else 99, -line.liters)
  })

  queue = in_turn.filter(line => line.standing is :due | :added and line.liters <= truck_size)
  var stops = List<Line>()
  for line in queue {
    if total(stops) + line.liters > truck_size { break }
    stops.push(line)
  }

  // Drums at risk are tried first if the queue stopped short of one, and then all of them are.
  for is_for_risk in [true, false] {
    is_risk_left = queue.any(line => line.drum.urgency is :at_risk and not stops.has(line))
    if is_risk_left != is_for_risk { continue }
    for line in in_turn {
      if stops.has(line) or line.standing is :left_out | :on_todays_run { continue }
      if line.drum.on_list_day is some(liters) and liters < 20 { continue }
      if is_for_risk and line.drum.urgency is not :at_risk | :needs_reading { continue }
      is_there = stops.any(stop => stop.drum.restaurant_id == line.drum.restaurant_id)
      if is_there and total(stops) + line.liters <= truck_size { stops.push(line) }
    }
  }

  stops
}

test "the drums that go along agree with a plain model" (
  truck_size: SmallTruck,
  drums: List<(Place, Kind, Tens, Days)>,
) {
  var lines = List<Line>()
  for i, (place, kind, tens, days) in drums { lines.push(sample("{i}", place, kind, tens, days)) }

  // Of two drums with the same oil and the same day, either may get the room.
  lines = lines.filter(line => {
    lines.first_where(it => (it.liters, it.drum.forecast) == (line.liters, line.drum.forecast))
      == line
  })

  expect propose(truck_size, lines).stops.map(line => line.drum.id).sorted()
    == model_stops(truck_size, lines).map(line => line.drum.id).sorted()
}
