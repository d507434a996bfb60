// A drum's level over the last six weeks, and where it's heading in the next two.
import locale
import time { Date }
import ../../src/entries { Listed }
import ../../src/status { Status }
import ./wording

const days_back = 42
const days_ahead = 14
const days_shown = days_back + days_ahead

// `x` is in days from the left edge, and `y` in liters down from the drum's top. A line may run
// past either edge, where it's cut off.
data Point { x: Int, y: Int }

fn point(drum: Status, day: Date, liters: Int) -> Point {
  Point { x: days_back + time.days_between(drum.as_of, day), y: max(0, drum.size - liters) }
}

// A pickup has two points, for before the pump and after it.
fn points_of(drum: Status, entry: Listed) -> List<Point> {
  match entry.measure {
    :pickup(pumped, left) => [point(drum, entry.day, pumped + left), point(drum, entry.day, left)]
    :level(percent) => [point(drum, entry.day, drum.size * percent / 100)]
  }
}

fn recorded_line(drum: Status, history: [Listed]) -> List<Point> {
  counted = history.filter(entry => entry.struck_by is none and entry.outdated is none)
  counted.reversed().flat_map(entry => points_of(drum, entry))
}

fn area_under(line: [Point], bottom: Int) -> List<Point> {
  (some(first), some(last)) = (line.first(), line.last()) else return []
  line + [Point { x: last.x, y: bottom }, Point { x: first.x, y: bottom }]
}

fn estimated_line(drum: Status) -> List<Point> {
  (some(latest), some(forecast)) = (drum.latest, drum.forecast) else return []
  start = point(drum, latest.day, latest.liters)
  top = Point { x: max(start.x, point(drum, forecast.full_on, drum.size).x), y: 0 }
  [start, top, Point { x: max(top.x, days_shown), y: 0 }]
}

fn as_text(points: [Point]) -> Text { points.map(it => "{it.x},{it.y}").join(" ") }

fn across(x: Int) -> F64 { F64(x) * 100.0 / F64(days_shown) }

pub view FillChart(drum: Status, history: List<Listed>) {
  live recorded = recorded_line(drum, history)

  <figure>
    <svg class="chart" role="img" aria-label="The drum's level over time">
      <Axes drum={drum}/>
      <svg viewBox="0 0 {days_shown} {drum.size}" preserveAspectRatio="none">
        <polygon points={as_text(area_under(@recorded, drum.size))}/>
        <polyline class="recorded" points={as_text(@recorded)}/>
        <polyline class="estimated" points={as_text(estimated_line(drum))}/>
      </svg>
      for entry in history if entry.measure is :level(_) and entry.struck_by is none {
        at = points_of(drum, entry)[0]
        if at.x >= 0 {
          <circle
            class.outdated={entry.outdated is not none}
            cx="{across(at.x)}%"
            cy="{at.y * 100 / drum.size}%"
            r="4.5"
          />
        }
      }
    </svg>
    <figcaption class="row">
      <span class="key solid">"Recorded"</span>
      <span class="key dashed">"Estimated"</span>
      <span class="key dot">"Reported level"</span>
      <span class="key dot hollow">"No longer counts"</span>
    </figcaption>
  </figure>
}

view Axes(drum: Status) {
  for half in 0..=2 {
    <line x1="0" x2="100%" y1="{half * 50}%" y2="{half * 50}%"/>
    <text class="amount" x="-8" y="{half * 50}%">{wording.liters(drum.size * (2 - half) / 2)}</text>
  }
  <line class="today" x1="{across(days_back)}%" x2="{across(days_back)}%" y1="0" y2="100%"/>
  for fortnight in 0..=days_shown / 14 {
    x = fortnight * 14
    day = drum.as_of.plus_days(x - days_back) else continue
    <text class="day" x="{across(x)}%" y="100%" dy="20">
      if x == days_back { "Now" } else { {locale.date(day, :month_and_day)} }
    </text>
  }
}
