# Notes

## Open questions
Each says what the app does for now.

- **Should a time zone also be refused if a drum was put back in use on a date that hasn't come
  there?** It isn't, since only levels and pickups refuse one. That drum's entries then don't count
  until that date, and are marked so. Meanwhile it's named as needing a reading.

## Rules that must always hold
1. The proposed drums' estimated contents on the list's day never exceed the truck's capacity, with
   an unknown drum counted as full. Nor do those of a list when it's sent to the drivers.
2. The list has the most urgent drum first and no drum twice, and every drum that it leaves at risk
   is named, even behind a closed door.
3. A drum without enough history is shown as unknown, and never with a guess.
4. A restaurant's manager sees only their own restaurants and drums.
5. A level dated before the latest pickup never changes today's estimated level.
6. No drum is estimated to hold less than nothing, or more than its size.
7. Nothing is recorded in someone else's name, or for a day that hasn't come. No change of time zone
   makes an entry's day one to come, unless the entry is struck out.
8. A pickup is never counted twice.
9. History is never rewritten. A mistake is struck out, and stays on show.
10. Reporting a drum as full today never makes it less urgent.
11. No list for a day to come, proposed or sent, has a drum where the truck can't call that day.
12. The calendar never changes a rate, today's level or the day that a drum is full, nor today's run
    or an earlier one.
13. A drum that only goes along never sends the truck to a restaurant by itself.
14. A drum that's left out by hand stays off the list.

| Who | Sees | Does |
|-|-|-|
| A visitor | The sign-in form | Nothing. Everyone is invited |
| A restaurant's manager | Their own restaurants' drums, with their history, their closed weekdays, and which day the truck is due | Reports levels, and strikes out their own reports |
| A driver | Every restaurant, drum and run | Records pickups and levels, skips a stop, and strikes out their own entries |
| A dispatcher | All that, the proposed list, the truck's calendar and the people | Also adjusts and sends the list, keeps the restaurants, drums, calendar and settings, strikes out any entry, and invites managers and drivers |
| An admin | The same | Also gives roles |

## Other rules
Estimates
- Amounts are whole liters, and days go by the time zone in the settings, which starts as UTC.
- The five latest pickups are learned from, and the 30 latest levels that count.
  Pickups that left the drum full, and reports that it's full now, are in addition to those.
- A stretch is the time from one pickup to the next, or up to the latest level that counts. That one
  starts at the lowest reading since the latest pickup, counting what that pickup left, or with no
  pickup at the lowest level. On a tie it's the latest. The time before adds neither oil nor days.
- The rate is the oil gained in the stretches, over their days. If a pickup finds the drum full
  (pumped and left come to its size or more), the stretch that it ends counts for half its days,
  rounded up. One that ends in a level is never halved. "Learned over" gives the days as counted.
- A stretch that shows no new oil, or a loss, adds neither oil nor days. The drum still fills on from
  its latest reading. Enough history is three days in all, before any halving, in the other stretches.
- A level that's dated on a pickup's day counts as before it, and its author is told so. If the drum
  fills again that day, it has to be reported again the next.
- A level from before the latest pickup doesn't teach the rate. So a drum that was known only from
  its levels is unknown again after its first pickup, until its next reading.
- Of two levels for one day, the one entered last counts.
- Finding a drum full doesn't count if it was already seen or estimated to be full by that day, so
  it moves neither the rate nor the day that the drum filled. But a pickup that leaves it full
  still overtakes the levels before it, and so can put that day off. That goes for an unknown drum's
  place in the queue too.
- A reading that an earlier release's change of time zone left in the future is taken as today's
  level. One that's dated today is then in addition to the 30. If the later one has room, today's
  isn't taken as the lowest either, since correcting it to full would make the drum less urgent.

The calendar
- The truck can call at a restaurant on a working weekday that's neither a day off nor closed there.
  At first it works all seven, and no restaurant closes.
- A day off is from tomorrow to 365 days ahead, and can be removed until it comes.
- A change is refused if it leaves no working weekday, or a restaurant with no weekday to call on,
  which it names. That goes for a restaurant with no drums, and for the demo's.
- The list's day is the first day after today that the truck works. A restaurant's gap is the number
  of days in a row, starting the day after that, on which the truck can't call there.
- From when a list is sent until its day begins, a change is refused if it would move that day, or
  close one of the list's restaurants on it, even one whose drum has since been retired.
- Pickups and levels can be recorded for a day on which the truck can't call.

The list
- There's one truck, which makes one run on a day that it works. Every driver sees that run, from
  when it's sent. Screens give its weekday and date, and say "tomorrow" only when it is.
- A drum is as urgent as the day that it's full, less its gap. On a tie, the one with more oil gets
  room first. Screens show the true day that it's full.
- A drum takes the room that it's estimated to need on the list's day.
- The queue for the truck stops at the first drum that doesn't fit. After that, drums only go along.
  The dispatcher can add a smaller one by hand.
- A note only says that there's no room for a drum if it needs more than the room to spare. Otherwise
  it says "Waits behind a drum that doesn't fit", whether the drum is queued or would go along.
- A drum that's under a quarter full on the list's day isn't worth a stop, unless it's at risk. The
  dispatcher can change that share, even to 0.
- A known drum is at risk if the day that it's full, less its gap, is within the days of warning.
  Those start at 3, and count from the eve of the list's day. If only its gap puts it at risk, the
  dispatcher is told when the truck could next call.
- An unknown drum is at risk if its latest reading was at least three quarters full. Any other is at
  risk, as "Needs a reading", if it has no reading or its latest is 14 days old or more today. That
  doesn't propose it.
- An unknown drum whose latest reading is full is proposed like any full drum, and is as urgent as
  the day that it was first found full since it last had room, less its gap. Any other unknown drum
  is only on the list if it's added by hand or goes along. All take their whole size in the truck.
- Such a full one is marked "Reported full" on every screen that has its badge, with its figures
  unknown. The Drums screen sorts and filters it with the full ones, by the day that it was found so.
  On the next list's screen its row always says so, with that day, listed or not.
- Drums that are added by hand get their room first. One is refused if those wouldn't all fit.
- A choice by hand stays with its date. It doesn't follow the list to another day, and counts again
  if the list comes back to that one.
- A drum whose restaurant is closed on the list's day isn't listed, doesn't stop the list, and can't
  be added. It's shown as closed, with the next day that the truck can call. If it was added earlier,
  that counts again should the restaurant open.
- A drum that holds more than the whole truck is never listed, and doesn't stop the list. A driver
  can record a partial pickup on its screen.
- A drum that's still to come on today's run isn't proposed for the next. A skipped one is.
- A list that's been sent doesn't follow later estimates. The dispatcher is told that the proposal
  has changed, and can send it again or take it back until its day begins. None can be sent for today.
  It's never refreshed by itself, even over a long weekend.
- A new capacity applies to the next list, even if that's been sent, but not to today's run.
- A time zone in which it's another day is refused until the next list has been taken back, even if
  that list's day would stay the same.
- One in which it's an earlier day is refused while today has a run. So is one that's two days
  behind while yesterday had a run, which would be to come again.
- One in which it's an earlier day is also refused while any level or pickup is dated after that day,
  unless it's struck out. That includes a retired drum's, and one that no longer counts. The refusal
  names the latest such date, and says that the zone can be changed once that has come there.

Going along
- When a drum gets room on the list, by its estimate or by hand, its restaurant's other drums go
  along: a known one if it's at least a tenth full on the list's day, and any unknown one. One that's
  retired, left out by hand or still to come on today's run doesn't.
- That includes a drum that's worth a stop, but that the queue stopped short of.
- They share the room that the queue leaves, in the queue's order. One that doesn't fit is passed
  over, and the next is tried. None pushes another restaurant's drum off a full truck.
- If the queue stopped short of a drum at risk, drums at risk go along first. The others only share
  what's then left if no queued drum at risk is still off the list. Otherwise they stay off even if
  they would fit, though the dispatcher can add one by hand.
- Such a drum has its place on the list by its urgency, so it can come before the one that it goes
  with. Its note says that it goes along, or why it can't. Once the list is sent, it's an ordinary
  stop.
- A driver's stop names its restaurant's other drums on that run, in the run's order, even those that
  have since been pumped, skipped or retired.

History
- A drum has one pickup a day, and what's pumped and left can't add up to more than its size.
- The list of earlier runs has the latest 100.
- Each manager may enter 20 reports a day for each drum, whatever dates they bear, and struck ones
  count. The next is refused. The limit is each manager's own, so two can enter 40, and the crew have
  none. A report belongs to the day on which it was entered, in the time zone of that moment, and
  those from before the app saved that don't count.
- An entry may be dated up to 180 days back. Striking one out can't be undone.
- A stop is made when its drum has a pickup for the run's day. Only today's stops can be skipped.
- What a run has pumped, and the room in its truck, count that day's pickups off the list too.
- Restaurants and drums are never deleted or moved. A drum is retired, and then takes no entries.
- When a drum is put back on a later day than it was retired, only entries dated from that day count
  toward its estimate. Older ones stay on show, marked as not counting, and can still be added.
  Putting it back the same day changes nothing. One that was retired before the app saved the day
  counts as retired on an earlier day, and one that had already been put back keeps its history.
- No two drums in use at one restaurant have the same label.
