// The rows that the server saves. A form shows the message that follows each `where`.
import time { Date }
import ../share/weekdays { Weekday }

pub type Name = Text
  where not it.is_blank() and it.char_count() <= 100, "Enter a name of up to 100 characters."

pub type Address = Text
  where not it.is_blank() and it.char_count() <= 200, "Enter an address of up to 200 characters."

pub type Phone = Text where it.char_count() <= 40, "Keep the number to 40 characters."
pub type Note = Text where it.char_count() <= 300, "Keep this to 300 characters."

// `directions` tell a driver how to reach the drums, and may hold a gate's code.
pub data Restaurant {
  name: Name,
  address: Address,
  phone: Phone,
  directions: Note,
  closed_on: List<Weekday> = [],
}

// The largest tanks that restaurants keep hold about 1,500 liters, so more than this is a typo.
pub type Liters = Int where 0 <= it <= 5_000, "Enter whole liters, from 0 to 5,000."
pub type DrumSize = Int where 10 <= it <= 5_000, "Enter whole liters, from 10 to 5,000."
pub type Percent = Int where 0 <= it <= 100, "Enter a percentage from 0 to 100."
pub type TruckSize = Int where 50 <= it <= 50_000, "Enter whole liters, from 50 to 50,000."
pub type WarningDays = Int where 1 <= it <= 30, "Enter from 1 to 30 days."

pub data Settings {
  truck_size: TruckSize = 2_000,
  warning_days: WarningDays = 3,  // A drum is at risk if it'll be full this soon.
  least_percent: Percent = 25,    // An emptier drum is only proposed if it's at risk.
  zone: Text = "UTC",             // The collector's day changes at midnight here.
}

pub type Label = Text
  where not it.is_blank() and it.char_count() <= 40, "Enter a label of up to 40 characters."

// A drum that's taken away is retired, and keeps its history.
pub data Drum {
  label: Label,
  size: DrumSize,
  is_retired: Bool = false,
  retired_on: Date? = none,   // Earlier releases didn't save this.
  counts_from: Date? = none,  // When it was last put back after a break.
}

// Whether an entry for that day is from before a break in the drum's use, and so doesn't count.
pub fn Drum.was_put_back_after(self, day: Date) -> Bool {
  @counts_from is some(start) and day < start
}

// `left` is what stayed in the drum, as when the truck ran out of room.
pub type Measure = pickup(pumped: Liters, left: Liters) | level(percent: Percent)

// One line of a drum's history. `struck_by` is whoever struck it out as a mistake.
pub data Entry {
  drum_id: Text,
  day: Date,
  measure: Measure,
  author_id: Text,
  struck_by: Text? = none,
  entered_on: Date? = none,  // Earlier releases didn't save this.
}

// What a dispatcher has decided about one drum for one day, whatever its estimate says.
pub type Choice = add | leave_out

// `liters` is what the drum was expected to hold, or its size if it was unknown. Lists that the
// first release saved don't say which.
pub data Stop { drum_id: Text, liters: Liters, is_unknown: Bool? = none }

pub fn load_of(stops: [Stop]) -> Int { stops.sum(stop => Int(stop.liters)) }

// A day's list, as it was sent to the drivers.
pub data Run { stops: List<Stop>, truck_size: TruckSize, sender_id: Text }

pub type Reason = Text
  where not it.is_blank() and it.char_count() <= 200, "Say why, in up to 200 characters."
