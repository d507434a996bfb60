// Chooses the drums for the truck's next run. Nothing here reads the store or the clock.
import ../share/drum_days { day_full, is_still_to_come_today }
import ./planning_spec {
  all_lines, goes_along, is_ahead, is_most_urgent_first, is_waiting, marks_those_along,
  next_does_not_fit, nobody_jumps_the_queue, own_stops, shares_the_room,
}
import ./rows { Liters, TruckSize }
import ./status { Status }

// Whether a drum is in the queue for the truck, and if not, why.
pub type Standing = due | added | closed | left_out | on_todays_run | too_empty | unknown

// `liters` is the room that a drum needs on the list's day. An unknown one might be full.
pub data Line { drum: Status, standing: Standing, liters: Liters }
  where liters == (drum.on_list_day else drum.size)

pub fn Line.new(take drum: Status, standing: Standing) -> Line {
  liters = drum.on_list_day else drum.size
  Line { drum, standing, liters }
}

// The three lists after `stops` are the drums that the truck leaves. `along` has the ids of the
// drums that are only wanted because the truck is at their restaurant. Those that got room are in
// `stops`.
pub data Proposal {
  stops: List<Line>,
  at_risk: List<Line>,
  unknown: List<Line>,
  can_wait: List<Line>,
  along: Set<Text>,
}

// A known drum has to be this full to go along with another.
const least_percent_along = 10

pub fn total(lines: [Line]) -> Int { lines.sum(line => Int(line.liters)) }

pub fn propose(truck_size: TruckSize, lines: [Line]) -> Proposal {
  proved require lines.all_distinct(line => line.drum.id)
  proved require every line in lines { line.drum.urgency is not :retired }
  claim result.stops.sum(stop => Int(stop.liters)) <= truck_size
  claim every stop in result.stops { lines.has(stop) }
  claim is_most_urgent_first(result.stops) and is_most_urgent_first(result.at_risk)
  claim nobody_jumps_the_queue(truck_size, lines, own_stops(result))
  claim next_does_not_fit(truck_size, lines, own_stops(result))
  claim marks_those_along(lines, result) and shares_the_room(truck_size, lines, result)

  // Each drum is in one of the four lists, once.
  claim is_permutation(all_lines(result), lines)

  // No drum is left to overflow without being named, and no other is named.
  claim every line in lines {
    if line.drum.is_marked_at_risk() { result.stops.has(line) or result.at_risk.has(line) }
  }

  claim every line in result.at_risk { line.drum.is_marked_at_risk() }

  claim every line in result.unknown { line.drum.urgency is :unknown }
  claim every line in result.can_wait { line.drum.urgency is :filling }

  (own, rest) = split_queue(truck_size, lines)
  prove (own + rest).all_distinct(line => line.drum.id)
  along = those_along(own, rest)
  waiting = rest.filter(line => is_queued(line, truck_size) and is_at_risk(line))
  prove every line in lines {
    waiting.has(line) == (line.drum.is_marked_at_risk() and is_waiting(line, truck_size, own))
  }

  taken = share_room(truck_size - total(own), along, waiting)
  left = without(rest, taken)
  proposal = Proposal(own[..] + taken[..], left, along)
  prove is_permutation(own + taken + left, lines)
  prove total(proposal.stops) == total(own) + total(taken)
  proof planning_spec.queue_is_kept(truck_size, lines, own, taken, proposal)
  prove every line in lines { proposal.along.has(line.drum.id) == along.has(line) }
  prove every line in lines { along.has(line) == goes_along(line, own) }
  prove every line in waiting { lines.has(line) }
  proof planning_spec.room_is_shared(truck_size, lines, own, waiting, taken, proposal)
  proposal
}

// Sorts the stops, and shares the drums that are left among the other three lists.
fn Proposal.new(stops: [Line], left: [Line], along: [Line]) -> Proposal {
  proved require every line in left { line.drum.urgency is not :retired }
  claim is_permutation(result.stops, stops) and is_permutation(all_lines(result), stops + left)
  claim is_most_urgent_first(result.stops) and is_most_urgent_first(result.at_risk)
  claim every line in left {
    if is_at_risk(line) { result.at_risk.has(line) }
  }

  claim every line in result.at_risk { is_at_risk(line) }
  claim every line in result.unknown { line.drum.urgency is :unknown }
  claim every line in result.can_wait { line.drum.urgency is :filling }
  claim every id: Text {
    result.along.has(id) == any line in along { line.drum.id == id }
  }

  sorted = by_urgency(left)
  Proposal {
    stops: by_urgency(stops),
    at_risk: sorted.filter(is_at_risk),
    unknown: sorted.filter(line => line.drum.urgency is :unknown),
    can_wait: sorted.filter(line => line.drum.urgency is :filling),
    along: ids_of(along),
  }
}

// Returns the drums that get room in their own right, and all the rest.
fn split_queue(truck_size: TruckSize, lines: [Line]) -> (List<Line>, List<Line>) {
  proved require lines.all_distinct(line => line.drum.id)
  claim total(result.0) <= truck_size
  claim is_permutation(result.0 + result.1, lines)
  claim nobody_jumps_the_queue(truck_size, lines, result.0)
  claim next_does_not_fit(truck_size, lines, result.0)

  queue = lines.filter(line => is_queued(line, truck_size)).sorted_by(place_in_queue)
  count = how_many_fit(truck_size, queue)
  prove queue.all_distinct(line => line.drum.id)
  prove every j in 0..queue.size {
    every i in 0..=j { not is_ahead(queue[j], queue[i]) }
  }

  prove every line in lines {
    if is_waiting(line, truck_size, queue[..count]) { queue[count..].has(line) }
  }

  prove every stop in queue[..count] {
    every line in queue[count..] { not is_ahead(line, stop) }
  }

  prove if count < queue.size {
    lines.has(queue[count]) and is_waiting(queue[count], truck_size, queue[..count])
  }

  (queue[..count], queue[count..] + lines.filter(line => not is_queued(line, truck_size)))
}

fn those_along(own: [Line], rest: [Line]) -> List<Line> {
  proved require (own + rest).all_distinct(line => line.drum.id)
  claim result.all_distinct(line => line.drum.id)
  claim every line in result { rest.has(line) }
  claim every line in rest { result.has(line) == goes_along(line, own) }

  visited = Set.of(own.map(line => line.drum.restaurant_id))
  rest.filter(line => visited.has(line.drum.restaurant_id) and can_go_along(line))
}

// Returns the drums that go along and get room. `waiting` are those at risk that the queue stopped
// short of. The truck takes nothing that could wait unless all of those go along.
fn share_room(room: Int, along: [Line], waiting: [Line]) -> List<Line> {
  proved require room >= 0 and along.all_distinct(line => line.drum.id)
  proved require every line in waiting {
    is_at_risk(line) and every other in along { other.drum.id != line.drum.id or other == line }
  }

  claim total(result) <= room and result.all_distinct(line => line.drum.id)
  claim every line in result { along.has(line) }
  claim every line in along {
    if not is_at_risk(line) and any other in waiting { not result.has(other) } {
      not result.has(line)
    } else {
      result.has(line) or total(result) + line.liters > room
    }
  }

  offered = along.sorted_by(place_in_queue)
  if waiting.is_empty() { return those_that_fit(room, offered) }
  first = those_that_fit(room, offered.filter(is_at_risk))
  ids = ids_of(first)
  if waiting.any(line => not ids.has(line.drum.id)) { return first }
  prove every line in waiting { first.has(line) }
  first + those_that_fit(room - total(first), offered.filter(line => not is_at_risk(line)))
}

fn without(lines: [Line], taken: [Line]) -> List<Line> {
  proved require lines.all_distinct(line => line.drum.id)
    and taken.all_distinct(line => line.drum.id)
  proved require every line in taken { lines.has(line) }
  claim is_permutation(taken + result, lines)

  ids = ids_of(taken)
  proof planning_spec.same_lines_are_permutation(taken, lines.filter(line => ids.has(line.drum.id)))
  lines.filter(line => not ids.has(line.drum.id))
}

fn ids_of(lines: [Line]) -> Set<Text> { Set.of(lines.map(line => line.drum.id)) }

fn is_at_risk(line: Line) -> Bool {
  line.drum.urgency is :full | :at_risk | :reported_high | :needs_reading
}

// An unknown drum counts as full, so it always holds enough.
fn can_go_along(line: Line) -> Bool {
  line.standing is not :left_out
    and not is_still_to_come_today(line.drum.truck_due, line.drum.as_of)
    and line.liters * 100 >= line.drum.size * least_percent_along
}

// A drum that holds more than the whole truck would block the queue for good, so it stays out.
fn is_queued(line: Line, truck_size: TruckSize) -> Bool {
  line.standing is :due | :added and line.liters <= truck_size
}

// A drum is as urgent as the day that it's full, less the days that it would then be out of reach.
// An unknown one that wasn't found full comes last.
fn deadline(line: Line) -> Int {
  claim if planning_spec.day_due(line) is some(day) { result == day }

  full_on =
    day_full(line.drum.forecast?.full_on, line.drum.found_full_on) else return Int.max_value()
  full_on.day_number() - line.drum.schedule.gap()
}

fn place_in_queue(line: Line) -> (Bool, Int, Int) {
  (line.standing is not :added, deadline(line), -line.liters)
}

fn by_urgency(lines: [Line]) -> List<Line> {
  claim is_permutation(result, lines) and is_most_urgent_first(result)

  lines.sorted_by(deadline)
}

fn how_many_fit(truck_size: TruckSize, queue: [Line]) -> Size {
  claim result <= queue.size and total(queue[..result]) <= truck_size
  claim result == queue.size or total(queue[..result]) + queue[result].liters > truck_size

  var loaded = 0
  for position, line in queue {
    if loaded + line.liters > truck_size { return position }
    loaded += line.liters
  }

  queue.size
}

// Passing over a drum that doesn't fit costs no drive here, so the smaller ones after it still go.
fn those_that_fit(room: Int, offered: [Line]) -> List<Line> {
  proved require room >= 0 and offered.all_distinct(line => line.drum.id)
  claim total(result) <= room and result.all_distinct(line => line.drum.id)
  claim every line in result { offered.has(line) }
  claim every line in offered { result.has(line) or total(result) + line.liters > room }

  var taken = List<Line>(), loaded = 0
  for line in offered {
    if loaded + line.liters > room { continue }
    taken.push(line)
    loaded += line.liters
  }

  taken
}
