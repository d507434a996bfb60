// How much of the truck a list takes.
import ../../src/plan { Plan }
import ../../src/planning { Line }

pub fn load_of(stops: [Line]) -> Int { stops.sum(stop => Int(stop.liters)) }

pub fn room_to_spare(next: Plan) -> Int { next.truck_size - load_of(next.proposal.stops) }
