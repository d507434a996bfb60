# Notes

## Rules that must always hold
1. The proposed drums' estimated contents on the list's day never exceed the truck's capacity, with
   an unknown drum counted as full. Nor do those of a list when it's sent to the drivers.
2. The list has the most urgent drum first and no drum twice, and every drum that it leaves at risk
   is named, even behind a closed door.
3. A drum without enough history is shown as unknown, and never with a guess.
4. A restaurant's manager sees only their own restaurants and drums.
5. A level dated before the latest pickup never changes today's estimated level.
6. No drum is estimated to hold less than nothing, or more than its size.
7. Nothing is recorded in someone else's name, or for a day that hasn't come. No change of time zone
   makes an entry's day one to come, unless the entry is struck out.
8. A pickup is never counted twice.
9. History is never rewritten. A mistake is struck out, and stays on show.
10. Reporting a drum as full today never makes it less urgent.
11. No list for a day to come, proposed or sent, has a drum where the truck can't call that day.
12. The calendar never changes a rate, today's level or the day that a drum is full, nor today's run
    or an earlier one.
13. A drum that only goes along never sends the truck to a restaurant by itself.
14. A drum that's left out by hand stays off the list.

| Who | Sees | Does |
|-|-|-|
| A visitor | The sign-in form | Nothing. Everyone is invited |
| A restaurant's manager | Their own restaurants' drums, with their history, their closed weekdays, and which day the truck is due | Reports levels, and strikes out their own reports |
| A driver | Every restaurant, drum and run | Records pickups and levels, skips a stop, and strikes out their own entries |
| A dispatcher | All that, the proposed list, the truck's calendar and the people | Also adjusts and sends the list, keeps the restaurants, drums, calendar and settings, strikes out any entry, and invites managers and drivers |
| An admin | The same | Also gives roles |

## Other rules
Estimates
- Amounts are whole liters. A reading is a reported level, or what a pickup left.
- The five latest pickups are learned from, and the 30 latest levels that count. Pickups that left
  the drum full, and reports that it's still full, are in addition to those.
- A level only counts if it's dated after the latest pickup's day, and its author is told if it
  isn't. So a drum that was known only from its levels is unknown after its first pickup, until its
  next reading. Of two levels for one day, the one entered last counts.
- A stretch is the time from one pickup to the next, or up to the latest level from the lowest
  reading since the latest pickup, counting what that pickup left. With no pickup it's from the
  lowest level, and on a tie from the latest.
- The rate is the oil gained over the days, in the stretches that show new oil. Enough history is
  three days in all in those. The drum fills on from its latest reading.
- A pickup finds a drum full if what's pumped and left come to its size or more. The stretch that it
  ends then counts for half its days, rounded up, in the rate and in "Learned over", but counts
  whole toward enough history.
- Finding a drum full doesn't count if it was already seen or estimated to be full by that day. But
  a pickup that leaves it full overtakes the levels before it, and so can put off the day that it
  filled, whether it's known or not.
- A reading that's dated ahead, as an earlier release's change of time zone could leave it, is taken
  as today's. A level that's dated today is then in addition to the 30, and is left out if a later
  one has room.

The calendar
- Days go by the time zone in the settings, which starts as UTC.
- The truck can call at a restaurant on a working weekday that's neither a day off nor closed there.
  At first it works all seven, and no restaurant closes.
- A day off is from tomorrow to 365 days ahead, and can be removed until it comes.
- A change is refused if it leaves no working weekday, or any restaurant with no weekday to call on,
  which it names.
- The list's day is the first day after today that the truck works. A restaurant's gap is the number
  of days in a row, starting the day after that, on which the truck can't call there.
- A time zone in which it's another day is refused until the next list has been taken back. If that
  day is earlier, it's also refused while any run that has begun, or any level or pickup that isn't
  struck out, is dated after it. That includes a retired drum's entries, and those that no longer
  count, and the refusal names their latest date. The day that a drum was put back in use refuses no
  zone. Until that day has come again, the drum needs a reading, and its new entries don't count.

The list
- There's one truck, which makes one run on a day that it works. Screens give a run's weekday and
  date, and say "tomorrow" only when it is.
- A drum is due on the day that it's full, less its gap. An unknown one whose latest reading is full
  goes by the day that it was first found so since it last had room. Any other unknown one is last.
- A known drum is at risk if it's due within the days of warning. Those start at 3, and count from
  the eve of the list's day. If only its gap puts it at risk, the dispatcher is told when the truck
  could next call.
- An unknown drum is at risk if its latest reading was at least three quarters full. Any other is at
  risk, as "Needs a reading", if it has no reading or its latest is 14 days old or more.
- A known drum is worth a stop if it's at risk, or a quarter full on the list's day. The dispatcher
  can change that share, even to 0. An unknown one is only worth a stop if it was last seen full.
- Such an unknown drum is marked "Reported full" on every screen that has its badge. The Drums
  screen sorts and filters it with the full ones, by the day that it was found so, and its row on
  the next list's screen gives that day, listed or not.
- The queue for the truck has the drums that were added by hand, and those worth a stop that are
  neither left out nor still to come on today's run. A stop that's been skipped is no longer to
  come.
- Room goes to those added by hand, then to the sooner due, and on a tie to the one with more oil.
  The queue stops at the first drum that doesn't fit.
- A drum that holds more than the whole truck, or whose restaurant is closed on the list's day, is
  never listed and doesn't stop the queue. The closed one is shown with the truck's next call.
- Adding a drum by hand is refused if its restaurant is closed that day, or if those that were added
  wouldn't all fit.
- A choice by hand stays with its date. It has no effect while the list is for another day or the
  restaurant is closed, and counts again afterward.
- A note only says that there's no room for a drum if it needs more than the room to spare.
  Otherwise it says "Waits behind a drum that doesn't fit", whether the drum is queued or would go
  along.

Going along
- When a drum gets room from the queue, its restaurant's other drums go along, even those that the
  queue stopped short of: a known one if it's at least a tenth full on the list's day, and any
  unknown one. One that's left out by hand or still to come on today's run doesn't.
- They share the room that the queue leaves, in the queue's order. One that doesn't fit is passed
  over, and the next is tried.
- If the queue stopped short of a drum at risk, drums at risk go along first. The others only share
  what's then left if no queued drum at risk is still off the list.
- Such a drum has its place on the list by when it's due, so it can come before the one that it goes
  with. Its note says that it goes along, or why it can't.

A list that's been sent
- Every driver sees it from when it's sent, and it doesn't follow later estimates or choices. The
  dispatcher is told that the proposal has changed, and can send it again or take it back until its
  day begins. None can be sent for today.
- Until its day begins, it has to be taken back before any change that would move that day, close
  one of its restaurants on it (even one whose drums have since been retired), or make the truck too
  small for it.
- A new capacity applies to the next list, even if that's been sent, but not to today's run.
- A driver's stop names its restaurant's other drums on that run, in the run's order, even those
  that have since been pumped, skipped or retired.
- A stop is made when its drum has a pickup for the run's day. Only today's stops can be skipped.
- What a run has pumped, and the room in its truck, count that day's pickups off the list too.
- The list of earlier runs has the latest 100.

History
- A drum has one pickup a day, and what's pumped and left can't add up to more than its size.
- An entry may be dated up to 180 days back. Striking one out can't be undone.
- Each manager may enter 20 reports a day for each drum, whatever dates they bear, and struck ones
  count. The crew have no limit. A report belongs to the day on which it was entered, in the time
  zone of that moment, and those from before the app saved that don't count.
- Restaurants and drums are never deleted or moved. A drum is retired, and then takes no entries and
  is never proposed.
- When a drum is put back on a later day than it was retired, only entries dated from that day count
  toward its estimate. Older ones stay on show, marked as not counting, and can still be added. One
  that was retired before the app saved the day counts as retired on an earlier day.
- No two drums in use at one restaurant have the same label.
