// How amounts and forecasts are put into words.
import locale
import time { Date }
import ../../src/status { Status }

pub fn liters(amount: Int) -> Text { "{amount.with_commas()} L" }

pub fn short_date(day: Date) -> Text {
  "{locale.date(day, :short_weekday)}, {locale.date(day, :month_and_day)}"
}

pub fn long_date(day: Date) -> Text {
  "{locale.date(day, :weekday)}, {locale.date(day, :month)} {day.day}"
}

pub fn is_tomorrow(day: Date, today: Date) -> Bool { today.plus_days(1) == day }

// Says which day a run is on, to follow words such as "The truck is due".
pub fn when_due(day: Date, today: Date) -> Text {
  if day == today { return "today" }
  if is_tomorrow(day, today) { "tomorrow, {long_date(day)}" } else { "on {long_date(day)}" }
}

pub fn name(drum: Status) -> Text { "{drum.restaurant}, {drum.label}" }

pub fn percent_full(drum: Status) -> Int? { (try drum.forecast).today * 100 / drum.size }

pub fn contents(drum: Status) -> Text { liters(drum.forecast?.today else return "Unknown") }

pub fn liters_a_day(drum: Status) -> F64? {
  rate = (try drum.forecast).rate
  F64(rate.liters) / F64(rate.days)
}

pub fn filling_rate(drum: Status) -> Text {
  "{locale.number(liters_a_day(drum) else return "Unknown", max_decimals: 1)} L a day"
}

// Says when the drum will be full, to follow a heading such as "Full".
pub fn when_full(drum: Status) -> Text {
  forecast = drum.forecast else return "Unknown"
  days = time.days_between(drum.as_of, forecast.full_on)
  match days {
    -1 => "Since yesterday"
    0 => "Today"
    1 => "Tomorrow"
    else => if days < 0 { "For {-days} days" } else { "In {days.with_commas()} days" }
  }
}

// The same, to stand alone.
pub fn outlook(drum: Status) -> Text {
  if drum.forecast is none { return "Not enough history" }
  "Full {when_full(drum).lower_ascii()}"
}

pub fn latest_reading(drum: Status) -> Text {
  reading = drum.latest else return "No readings yet"
  amount: Text = if reading.liters == 0 { "empty" } else { "at {liters(reading.liters)}" }
  "Last seen {amount} on {locale.date(reading.day, :month_and_day)}"
}

pub fn pickup(pumped: Int, left: Int) -> Text {
  if left > 0 { return "Pumped {liters(pumped)}, left {liters(left)}" }
  if pumped > 0 { "Pumped {liters(pumped)}" } else { "Found empty" }
}
