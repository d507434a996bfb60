// The days of the week, for the truck's calendar and the restaurants'.
import time { Date }

pub type Weekday = monday | tuesday | wednesday | thursday | friday | saturday | sunday

pub table Weekday.title(self) -> Str {
  :monday    => "Monday"
  :tuesday   => "Tuesday"
  :wednesday => "Wednesday"
  :thursday  => "Thursday"
  :friday    => "Friday"
  :saturday  => "Saturday"
  :sunday    => "Sunday"
}

pub fn of(day: Date) -> Weekday {
  claim Int(result) + 1 == day.weekday()

  Weekday.all[day.weekday() - 1]
}

// Puts what was ticked in order, with no weekday twice.
pub fn in_order(ticked: [Weekday]) -> List<Weekday> {
  claim every weekday: Weekday { result.has(weekday) == ticked.has(weekday) }

  Weekday.all.filter(weekday => ticked.has(weekday))
}
