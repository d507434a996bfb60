// What the days in a drum's status mean, for both the server's list and the page. These take its
// fields, since a Status's methods stay on the server.
import time { Date }

// Whether the drum is on today's run, and its stop is open. The standing `:on_todays_run` can't say
// so, since a closed restaurant or a choice by hand takes its place.
pub fn is_still_to_come_today(truck_due: Date?, today: Date) -> Bool { truck_due == today }

// The day that a drum's place goes by: when it's forecast to be full, or if it's unknown, when it
// was found so. Any other unknown drum has none.
pub fn day_full(full_on: Date?, found_full_on: Date?) -> Date? {
  if full_on is none { found_full_on } else { full_on }
}
