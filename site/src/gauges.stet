// Pictures of how full a drum is.
import ../../src/status { Status, Urgency }
import ./wording

// A drum from the side. Its inside is 100 units tall, so a percentage is also the oil's height.
pub view DrumPicture(percent: Int?) {
  <svg
    class="drum"
    viewBox="0 0 84 116"
    role="img"
    aria-label={if percent is some(known) { "{known}% full" } else { "Level unknown" }}
  >
    <rect class="inside" x="6" y="8" width="72" height="100"/>
    if percent is some(known) {
      <rect class="oil" x="6" y="{108 - known}" width="72" height="{known}"/>
      <rect class="shine" x="14" y="8" width="7" height="100"/>
    } else {
      <text x="42" y="68">"?"</text>
    }
    <path class="wall" d="M6 8v100M78 8v100M3 41h78M3 75h78"/>
    <path class="rim" d="M4 6h76M4 110h76M58 3h8"/>
  </svg>
}

pub view LevelBar(liters: Int, size: Int) {
  <span class="level">
    <span class="track" aria-hidden="true">
      <span class="fill" style.width="{liters * 100 / size}%"></span>
    </span>
    <span class="number">{wording.liters(liters)}</span>
  </span>
}

pub table tone(urgency: Urgency) -> Literal {
  :full                                        => "danger"
  :at_risk or :reported_high or :needs_reading => "warning"
  :filling                                     => "success"
  :unknown or :retired                         => "muted"
}

pub table describe(urgency: Urgency) -> Str {
  :full          => "Full"
  :at_risk       => "At risk"
  :reported_high => "Reported high"
  :needs_reading => "Needs a reading"
  :filling       => "Has room"
  :unknown       => "Unknown"
  :retired       => "Retired"
}

// Whether the drum is unknown, and was last seen full.
pub fn is_reported_full(drum: Status) -> Bool { drum.found_full_on is not none }

// One that's reported full is colored, sorted and filtered with the full ones.
pub fn shown_urgency(drum: Status) -> Urgency {
  if is_reported_full(drum) { :full } else { drum.urgency }
}

pub view UrgencyBadge(drum: Status) {
  <span class="badge {tone(shown_urgency(drum))}">
    if is_reported_full(drum) { "Reported full" } else { {describe(drum.urgency)} }
  </span>
}
