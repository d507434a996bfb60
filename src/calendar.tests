// March 1, 2027 is a Monday.
pub fn march(day: Int) -> Date { Date.of(2027, 3, day) else panic("March has no such day") }

pub const monday_to_friday: List<Weekday> = [:monday, :tuesday, :wednesday, :thursday, :friday]

test "with the starting calendar, the list is for tomorrow" {
  today = each(1..=7)
  expect Calendar {}.list_day(march(today)) == march(today + 1)
}

test "the list's day passes over weekends and days off" {
  weekends_off = Calendar { working_days: monday_to_friday }
  expect weekends_off.list_day(march(4)) == march(5)
  expect weekends_off.list_day(march(each(5, 6, 7))) == march(8)
  long_weekend = Calendar { ..weekends_off, days_off: Set.of([march(9), march(8), march(11)]) }
  expect long_weekend.list_day(march(5)) == march(10)
}

test "the list's day is found beyond a whole year off" {
  year_off = Set.of(List.filled_by(365, i => march(2).plus_days(i) else panic("that's a date")))
  expect Calendar { working_days: [:monday], days_off: year_off }.list_day(march(1))
    == Date.of(2028, 3, 6)
}

test "the next call passes over a restaurant's closed days too" {
  weekends_off = Calendar { working_days: monday_to_friday }
  expect weekends_off.next_call([:wednesday, :thursday, :friday], march(2)) == march(8)
  expect weekends_off.next_call([:monday], march(5)) == march(9)
}
