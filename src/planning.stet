// Chooses the drums for the truck's next run. Nothing here reads the store or the clock.
import ./planning_spec {
  all_lines, is_ahead, is_in_queue, is_most_urgent_first, is_waiting, next_does_not_fit,
  nobody_jumps_the_queue,
}
import ./rows { Liters, TruckSize }
import ./status { Status }

// Whether a drum is in the queue for the truck, and if not, why.
pub type Standing = due | added | closed | left_out | on_todays_run | too_empty | unknown

// `liters` is the room that a drum needs on the list's day. An unknown one might be full.
pub data Line { drum: Status, standing: Standing, liters: Liters }
  where liters == (drum.on_list_day else drum.size)

pub fn Line.new(take drum: Status, standing: Standing) -> Line {
  liters = drum.on_list_day else drum.size
  Line { drum, standing, liters }
}

// The three lists after `stops` are the drums that the truck leaves. `along` has the ids of the
// drums that are only wanted because the truck is at their restaurant. Those that got room are in
// `stops`.
pub data Proposal {
  stops: List<Line>,
  at_risk: List<Line>,
  unknown: List<Line>,
  can_wait: List<Line>,
  along: Set<Text>,
}

// A known drum has to be this full to go along with another.
const least_percent_along = 10

pub fn total(lines: [Line]) -> Int { lines.sum(line => Int(line.liters)) }

pub fn propose(truck_size: TruckSize, lines: [Line]) -> Proposal {
  proved require lines.all_distinct(line => line.drum.id)
  proved require every line in lines { line.drum.urgency is not :retired }
  claim result.stops.sum(stop => Int(stop.liters)) <= truck_size
  claim every stop in result.stops { lines.has(stop) }
  claim is_most_urgent_first(result.stops) and is_most_urgent_first(result.at_risk)
  claim nobody_jumps_the_queue(truck_size, lines, result.stops)
  claim next_does_not_fit(truck_size, lines, result.stops)

  // Each drum is in one of the four lists, once.
  claim is_permutation(all_lines(result), lines)

  // No drum is left to overflow without being named, and no other is named.
  claim every line in lines {
    if line.drum.urgency is :full | :at_risk | :reported_high | :needs_reading {
      result.stops.has(line) or result.at_risk.has(line)
    }
  }

  claim every line in result.at_risk {
    line.drum.urgency is :full | :at_risk | :reported_high | :needs_reading
  }

  claim every line in result.unknown { line.drum.urgency is :unknown }
  claim every line in result.can_wait { line.drum.urgency is :filling }

  queue = lines.filter(line => is_queued(line, truck_size)).sorted_by(place_in_queue)
  count = how_many_fit(truck_size, queue)
  prove queue.all_distinct(line => line.drum.id)
  prove every j in 0..queue.size {
    every i in 0..=j { not is_ahead(queue[j], queue[i]) }
  }

  rest = queue[count..] + lines.filter(line => not is_queued(line, truck_size))
  visited = Set.of(queue[..count].map(line => line.drum.restaurant_id))
  along = rest.filter(line => visited.has(line.drum.restaurant_id) and can_go_along(line))

  // The truck takes nothing that could wait while it has no room for a drum that's at risk.
  is_risk_waiting = queue[count..].any(is_at_risk)
  offered = along.filter(line => is_at_risk(line) or not is_risk_waiting).sorted_by(place_in_queue)
  taken = those_that_fit(truck_size - total(queue[..count]), offered)
  taken_ids = ids_of(taken)
  left = by_urgency(rest.filter(line => not taken_ids.has(line.drum.id)))

  Proposal {
    stops: by_urgency(queue[..count] + taken),
    at_risk: left.filter(is_at_risk),
    unknown: left.filter(line => line.drum.urgency is :unknown),
    can_wait: left.filter(line => line.drum.urgency is :filling),
    along: ids_of(along),
  }
}

fn ids_of(lines: [Line]) -> Set<Text> { Set.of(lines.map(line => line.drum.id)) }

fn is_at_risk(line: Line) -> Bool {
  line.drum.urgency is :full | :at_risk | :reported_high | :needs_reading
}

// An unknown drum counts as full, so it always holds enough.
fn can_go_along(line: Line) -> Bool {
  line.standing is not :left_out
    and line.drum.truck_due != line.drum.as_of
    and line.liters * 100 >= line.drum.size * least_percent_along
}

// A drum that holds more than the whole truck would block the queue for good, so it stays out.
fn is_queued(line: Line, truck_size: TruckSize) -> Bool {
  line.standing is :due | :added and line.liters <= truck_size
}

// A drum is as urgent as the day that it's full, less the days that it would then be out of reach.
// An unknown one that wasn't found full comes last.
fn deadline(line: Line) -> Int {
  claim if planning_spec.day_due(line) is some(day) { result == day }

  full_on = line.drum.forecast?.full_on else line.drum.found_full_on else return Int.max_value()
  full_on.day_number() - line.drum.schedule.gap()
}

fn place_in_queue(line: Line) -> (Bool, Int, Int) {
  (line.standing is not :added, deadline(line), -line.liters)
}

fn by_urgency(lines: [Line]) -> List<Line> { lines.sorted_by(deadline) }

fn how_many_fit(truck_size: TruckSize, queue: [Line]) -> Size {
  claim result <= queue.size and total(queue[..result]) <= truck_size
  claim result == queue.size or total(queue[..result]) + queue[result].liters > truck_size

  var loaded = 0
  for position, line in queue {
    if loaded + line.liters > truck_size { return position }
    loaded += line.liters
  }

  queue.size
}

// Passing over a drum that doesn't fit costs no drive here, so the smaller ones after it still go.
fn those_that_fit(room: Int, offered: [Line]) -> List<Line> {
  var taken = List<Line>(), loaded = 0
  for line in offered {
    if loaded + line.liters > room { continue }
    taken.push(line)
    loaded += line.liters
  }

  taken
}
