// What a proposal has to be, as NOTES.md gives it. Only claims use this. It calls none of
// planning.stet's functions, so a slip there can't change the rule too.
import time { Date }
import ./planning { Line, Proposal }
import ./rows { TruckSize }

pub spec fn all_lines(proposal: Proposal) -> [Line] {
  proposal.stops + proposal.at_risk + proposal.unknown + proposal.can_wait
}

// The stops that the truck would make if nothing went along.
pub spec fn own_stops(proposal: Proposal) -> [Line] {
  proposal.stops.filter(stop => not proposal.along.has(stop.drum.id))
}

pub spec fn is_in_queue(line: Line, truck_size: TruckSize) -> Bool {
  line.standing is :due | :added and line.liters <= truck_size
}

spec fn day_full(line: Line) -> Date? {
  if line.drum.forecast is some(known) { known.full_on } else { line.drum.found_full_on }
}

pub spec fn day_due(line: Line) -> Int? {
  (try day_full(line)).day_number() - line.drum.days_out_of_reach()
}

// An unknown drum counts as the last to be due, unless it was found full.
pub spec fn is_due_sooner(line: Line, other: Line) -> Bool {
  day = day_due(line) else return false
  other_day = day_due(other) else return true
  day < other_day
}

// Room goes to the drums that were added by hand, then to the sooner due, and then to the larger.
pub spec fn is_ahead(line: Line, other: Line) -> Bool {
  if (line.standing is :added) != (other.standing is :added) { return line.standing is :added }
  is_due_sooner(line, other) or (not is_due_sooner(other, line) and line.liters > other.liters)
}

pub spec fn is_waiting(line: Line, truck_size: TruckSize, stops: [Line]) -> Bool {
  is_in_queue(line, truck_size) and not stops.has(line)
}

pub spec fn is_most_urgent_first(lines: [Line]) -> Bool {
  every i in 1..lines.size { not is_due_sooner(lines[i], lines[i - 1]) }
}

pub spec fn nobody_jumps_the_queue(truck_size: TruckSize, lines: [Line], stops: [Line]) -> Bool {
  every stop in stops {
    is_in_queue(stop, truck_size) and every line in lines {
      if is_waiting(line, truck_size, stops) { not is_ahead(line, stop) }
    }
  }
}

// If any drum is left waiting, the very next one in the queue is too much for the room that's left.
pub spec fn next_does_not_fit(truck_size: TruckSize, lines: [Line], stops: [Line]) -> Bool {
  (every line in lines { not is_waiting(line, truck_size, stops) }) or any next in lines {
    is_waiting(next, truck_size, stops)
      and stops.sum(stop => Int(stop.liters)) + next.liters > truck_size
      and every line in lines {
        if is_waiting(line, truck_size, stops) { not is_ahead(line, next) }
      }
  }
}

// ## Going along

// `own` are the drums that got room in their own right.
pub spec fn goes_along(line: Line, own: [Line]) -> Bool {
  not own.has(line)
    and (any stop in own { stop.drum.restaurant_id == line.drum.restaurant_id })
    and line.standing is not :left_out
    and line.drum.truck_due != line.drum.as_of
    and if line.drum.on_list_day is some(liters) { 10 * liters >= line.drum.size }
}

pub spec fn marks_those_along(lines: [Line], proposal: Proposal) -> Bool {
  every line in lines {
    proposal.along.has(line.drum.id) == goes_along(line, own_stops(proposal))
  }
}

// A drum that isn't at risk is held back while a queued one that is ends up off the list.
spec fn is_held_back(line: Line, truck_size: TruckSize, lines: [Line], stops: [Line]) -> Bool {
  not line.drum.is_marked_at_risk() and any other in lines {
    other.drum.is_marked_at_risk() and is_waiting(other, truck_size, stops)
  }
}

// A drum that goes along is listed unless it's held back, or too much for the room that's left.
pub spec fn shares_the_room(truck_size: TruckSize, lines: [Line], proposal: Proposal) -> Bool {
  every line in lines {
    if proposal.along.has(line.drum.id) {
      if is_held_back(line, truck_size, lines, proposal.stops) {
        not proposal.stops.has(line)
      } else {
        proposal.stops.has(line)
          or proposal.stops.sum(stop => Int(stop.liters)) + line.liters > truck_size
      }
    }
  }
}

// ## Lemmas

pub proof fn same_lines_are_permutation(some_lines: [Line], others: [Line]) {
  require some_lines.all_distinct(it => it.drum.id) and others.all_distinct(it => it.drum.id)
  require every line in some_lines { others.has(line) }
  require every line in others { some_lines.has(line) }
  claim is_permutation(some_lines, others)
}

// The drums that go along are only added to the list that there would have been without them.
pub proof fn queue_is_kept(
  truck_size: TruckSize,
  lines: [Line],
  own: [Line],
  taken: [Line],
  proposal: Proposal,
) {
  require is_permutation(proposal.stops, own + taken)
  require every line in own { not proposal.along.has(line.drum.id) }
  require every line in taken { proposal.along.has(line.drum.id) }
  require nobody_jumps_the_queue(truck_size, lines, own)
    and next_does_not_fit(truck_size, lines, own)
  claim is_permutation(own_stops(proposal), own)
  claim every line: Line { own_stops(proposal).has(line) == own.has(line) }
  claim nobody_jumps_the_queue(truck_size, lines, own_stops(proposal))
  claim next_does_not_fit(truck_size, lines, own_stops(proposal))

  prove identical((own + taken).filter(stop => not proposal.along.has(stop.drum.id)), own)
}

// `waiting` are the drums at risk that the queue stopped short of, and `taken` those that went
// along.
pub proof fn room_is_shared(
  truck_size: TruckSize,
  lines: [Line],
  own: [Line],
  waiting: [Line],
  taken: [Line],
  proposal: Proposal,
) {
  spec is_risk_left = any line in waiting { not taken.has(line) }

  require is_permutation(proposal.stops, own + taken)
  require every line in waiting { lines.has(line) }
  require every line in lines {
    waiting.has(line) == (line.drum.is_marked_at_risk() and is_waiting(line, truck_size, own))
  }

  require every line in lines {
    if proposal.along.has(line.drum.id) {
      not own.has(line)
        and if is_risk_left and not line.drum.is_marked_at_risk() {
          not taken.has(line)
        } else {
          taken.has(line) or proposal.stops.sum(stop => Int(stop.liters)) + line.liters > truck_size
        }
    }
  }

  claim shares_the_room(truck_size, lines, proposal)

  prove every line in lines {
    proposal.stops.has(line) == (own.has(line) or taken.has(line))
  }
}
