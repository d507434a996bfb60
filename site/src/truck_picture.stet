// The truck, with a slice of its tank for each drum on the list.
import ../../src/planning { Line }
import ./truck_load { load_of }
import ./wording

const tank_length = 300

// Returns how far along the tank the first `count` stops reach.
fn reach(stops: [Line], count: Size, truck_size: Int) -> Int {
  load_of(stops[..count]) * tank_length / truck_size
}

pub view TruckPicture(truck_size: Int, stops: List<Line>) {
  <svg viewBox="-6 -12 400 132" role="img" aria-label="The truck's tank, filled by the list">
    <clipPath id="tank"><rect width="{tank_length}" height="76" rx="18"/></clipPath>
    <g clip-path="url(#tank)">
      <rect class="room" width="{tank_length}" height="76"/>
      for i, stop in stops key stop.drum.id {
        start = reach(stops, i, truck_size)
        width = reach(stops, i + 1, truck_size) - start
        <rect class="slice" x="{start}" width="{width}" height="76">
          <title>"{wording.name(stop.drum)}: {wording.liters(stop.liters)}"</title>
        </rect>
        if width >= 15 { <text x="{start + width / 2}" y="42">"{i + 1}"</text> }
      }
    </g>
    <rect class="shell-plate" width="{tank_length}" height="76" rx="18"/>
    <path class="steel" d="M70 -8h28v8H70zM202 -8h28v8h-28zM4 80h380v12H4z"/>
    <path class="cab" d="M308 86V24q0-8 8-8h36q7 0 11 7l13 25q12 3 12 14v24z"/>
    <path class="room" d="M330 25h21q3 0 4 3l11 21h-36z"/>
    for axle in [52, 92, 250, 350] { <circle cx="{axle}" cy="100" r="11"/> }
  </svg>
}
