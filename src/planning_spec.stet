// What a proposal has to be, as NOTES.md gives it. Only claims use this. It calls none of
// planning.stet's functions, so a slip there can't change the rule too.
import time { Date }
import ./planning { Line, Proposal }
import ./rows { TruckSize }

pub spec fn all_lines(proposal: Proposal) -> [Line] {
  proposal.stops + proposal.at_risk + proposal.unknown + proposal.can_wait
}

pub spec fn is_in_queue(line: Line, truck_size: TruckSize) -> Bool {
  line.standing is :due | :added and line.liters <= truck_size
}

spec fn day_full(line: Line) -> Date? {
  if line.drum.forecast is some(known) { known.full_on } else { line.drum.found_full_on }
}

pub spec fn day_due(line: Line) -> Int? {
  (try day_full(line)).day_number() - line.drum.days_out_of_reach()
}

// An unknown drum counts as the last to be due, unless it was found full.
pub spec fn is_due_sooner(line: Line, other: Line) -> Bool {
  day = day_due(line) else return false
  other_day = day_due(other) else return true
  day < other_day
}

// Room goes to the drums that were added by hand, then to the sooner due, and then to the larger.
pub spec fn is_ahead(line: Line, other: Line) -> Bool {
  if (line.standing is :added) != (other.standing is :added) { return line.standing is :added }
  is_due_sooner(line, other) or (not is_due_sooner(other, line) and line.liters > other.liters)
}

pub spec fn is_waiting(line: Line, truck_size: TruckSize, stops: [Line]) -> Bool {
  is_in_queue(line, truck_size) and not stops.has(line)
}

pub spec fn is_most_urgent_first(lines: [Line]) -> Bool {
  every i in 1..lines.size { not is_due_sooner(lines[i], lines[i - 1]) }
}

pub spec fn nobody_jumps_the_queue(truck_size: TruckSize, lines: [Line], stops: [Line]) -> Bool {
  every stop in stops {
    is_in_queue(stop, truck_size) and every line in lines {
      if is_waiting(line, truck_size, stops) { not is_ahead(line, stop) }
    }
  }
}

// If any drum is left waiting, the very next one in the queue is too much for the room that's left.
pub spec fn next_does_not_fit(truck_size: TruckSize, lines: [Line], stops: [Line]) -> Bool {
  (every line in lines { not is_waiting(line, truck_size, stops) }) or any next in lines {
    is_waiting(next, truck_size, stops)
      and stops.sum(stop => Int(stop.liters)) + next.liters > truck_size
      and every line in lines {
        if is_waiting(line, truck_size, stops) { not is_ahead(line, next) }
      }
  }
}
