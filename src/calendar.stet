// The days on which the truck works, and can call at a restaurant. Nothing here reads the store or
// the clock.
import time { Date }
import ../share/weekdays { Weekday }

pub type WorkingDays = List<Weekday> where not it.is_empty()

// A day off is kept once it has come, since a change of time zone can put it ahead again.
pub data Calendar {
  working_days: WorkingDays = [
    :monday, :tuesday, :wednesday, :thursday, :friday, :saturday, :sunday,
  ],
  days_off: Set<Date> = Set(),
}

// Whether the truck works on a weekday on which the restaurant is open.
pub fn Calendar.has_weekday_for(self, closed_on: [Weekday]) -> Bool {
  claim result == any weekday: Weekday { @working_days.has(weekday) and not closed_on.has(weekday) }

  @working_days.any(weekday => not closed_on.has(weekday))
}

// The first day after today that the truck works.
pub fn Calendar.list_day(self, today: Date) -> Date {
  claim @is_next_call([], today, result)

  @next_call([], today)
}

// When the truck can call at one restaurant. `is_closed` is about the list's day, and `next_call`
// is the first chance after that.
pub data Schedule { list_day: Date, is_closed: Bool, next_call: Date }

// The days in a row, after the list's, on which the truck can't call there.
pub fn Schedule.gap(self) -> Int { time.days_between(@list_day, @next_call) - 1 }

pub fn Calendar.schedule(self, closed_on: [Weekday], today: Date) -> Schedule {
  claim @is_schedule(closed_on, today, result)

  list_day = @list_day(today)
  Schedule {
    list_day,
    is_closed: closed_on.has(weekdays.of(list_day)),
    next_call: @next_call(closed_on, list_day),
  }
}

// The first day after that one on which the truck can call at a restaurant that closes on those
// weekdays. The store's rules leave every restaurant a weekday, so there is one.
fn Calendar.next_call(self, closed_on: [Weekday], after: Date) -> Date {
  claim @is_next_call(closed_on, after, result)

  var day = after
  loop {
    invariant after <= day and every passed: Date {
      if after < passed <= day { not @can_call(closed_on, passed) }
    }

    day = day.plus_days(1) else panic("the calendar has run out")
    weekday = weekdays.of(day)
    if @working_days.has(weekday) and not closed_on.has(weekday) and not @days_off.has(day) {
      return day
    }
  }
}

// ## What the calendar has to say
// Only claims use these, and they call none of the code above.

pub spec fn falls_on(day: Date, listed: [Weekday]) -> Bool {
  any weekday in listed { Int(weekday) + 1 == day.weekday() }
}

pub spec fn Calendar.can_call(self, closed_on: [Weekday], day: Date) -> Bool {
  falls_on(day, @working_days) and not @days_off.has(day) and not falls_on(day, closed_on)
}

pub spec fn Calendar.is_next_call(self, closed_on: [Weekday], after: Date, day: Date) -> Bool {
  after < day and @can_call(closed_on, day) and every sooner: Date {
    if after < sooner < day { not @can_call(closed_on, sooner) }
  }
}

pub spec fn Calendar.is_schedule(
  self,
  closed_on: [Weekday],
  today: Date,
  schedule: Schedule,
) -> Bool {
  @is_next_call([], today, schedule.list_day)
    and schedule.is_closed == not @can_call(closed_on, schedule.list_day)
    and @is_next_call(closed_on, schedule.list_day, schedule.next_call)
}
