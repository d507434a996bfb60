// Chooses the drums for tomorrow's truck. Nothing here reads the store or the clock.
import ./rows { Liters, TruckSize }
import ./status { Status }

// Whether a drum is in the queue for the truck, and if not, why.
pub type Standing = due | added | left_out | on_todays_run | too_empty | unknown

// `liters` is the room that a drum needs tomorrow. An unknown one might be full.
pub data Line { drum: Status, standing: Standing, liters: Liters }
  where liters == (drum.forecast?.tomorrow else drum.size)

pub fn Line.new(take drum: Status, standing: Standing) -> Line {
  liters = drum.forecast?.tomorrow else drum.size
  Line { drum, standing, liters }
}

// The three lists after `stops` are the drums that the truck leaves.
pub data Proposal {
  stops: List<Line>,
  at_risk: List<Line>,
  unknown: List<Line>,
  can_wait: List<Line>,
}

pub fn total(lines: [Line]) -> Int { lines.sum(line => Int(line.liters)) }

pub fn propose(truck_size: TruckSize, lines: [Line]) -> Proposal {
  claim result.stops.sum(stop => Int(stop.liters)) <= truck_size
  claim every stop in result.stops { lines.has(stop) and stop.standing is :due | :added }
  claim every i in 1..result.stops.size {
    deadline(result.stops[i - 1]) <= deadline(result.stops[i])
  }

  // No drum is left to overflow without being named.
  claim every line in lines {
    if line.drum.urgency is :full | :at_risk | :reported_high {
      result.stops.has(line) or result.at_risk.has(line)
    }
  }

  // A drum only loses its place to one that's as urgent, or that the dispatcher has added.
  claim every line in lines {
    if is_queued(line, truck_size) and not result.stops.has(line) {
      every stop in result.stops { stop.standing is :added or deadline(stop) <= deadline(line) }
    }
  }

  // The list only stops short if a drum in the queue doesn't fit.
  claim (every line in lines {
    if is_queued(line, truck_size) { result.stops.has(line) }
  })
    or (any line in lines {
      is_queued(line, truck_size) and total(result.stops) + line.liters > truck_size
    })

  queue = lines.filter(line => is_queued(line, truck_size)).sorted_by(place_in_queue)
  count = how_many_fit(truck_size, queue)
  prove every line in lines {
    if is_queued(line, truck_size) { queue[..count].has(line) or queue[count..].has(line) }
  }

  prove every stop in queue[..count] {
    every line in queue[count..] { stop.standing is :added or deadline(stop) <= deadline(line) }
  }

  left = by_urgency(queue[count..] + lines.filter(line => not is_queued(line, truck_size)))
  prove every line in lines { queue[..count].has(line) or left.has(line) }

  Proposal {
    stops: by_urgency(queue[..count]),
    at_risk: left.filter(line => line.drum.urgency is :full | :at_risk | :reported_high),
    unknown: left.filter(line => line.drum.urgency is :unknown),
    can_wait: left.filter(line => line.drum.urgency is :filling),
  }
}

// A drum that holds more than the whole truck would block the queue for good, so it stays out.
fn is_queued(line: Line, truck_size: TruckSize) -> Bool {
  line.standing is :due | :added and line.liters <= truck_size
}

// The sooner a drum is full, the more urgent it is. An unknown one comes last.
fn deadline(line: Line) -> Int {
  claim if line.drum.forecast?.full_on is some(day) { result == day.day_number() }

  line.drum.forecast?.full_on.day_number() else Int.max_value()
}

fn place_in_queue(line: Line) -> (Bool, Int, Int) {
  (line.standing is not :added, deadline(line), -line.liters)
}

fn by_urgency(lines: [Line]) -> List<Line> { lines.sorted_by(deadline) }

fn how_many_fit(truck_size: TruckSize, queue: [Line]) -> Size {
  claim result <= queue.size and total(queue[..result]) <= truck_size
  claim result == queue.size or total(queue[..result]) + queue[result].liters > truck_size

  var loaded = 0
  for position, line in queue {
    if loaded + line.liters > truck_size { return position }
    loaded += line.liters
  }

  queue.size
}
