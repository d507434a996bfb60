# Notes

## Open questions
Each says what the app does for now.

- **Should a visit that leaves an unknown drum full put off its place in the queue?** It does, as it
  can for any drum, since that pickup overtakes the earlier report. One that was reported full on
  Monday, and left full by Thursday's truck, is as urgent as Thursday.
- **Are the 20 reports each manager's own, or the restaurant's?** Each manager's, so two managers
  can enter 40 for one drum.

## Rules that must always hold
1. The proposed drums' estimated contents never exceed the truck's capacity, with an unknown drum
   counted as full. Nor do those of a list when it's sent to the drivers.
2. The list has the most urgent drum first and no drum twice, and every drum that it leaves at risk
   is named.
3. A drum without enough history is shown as unknown, and never with a guess.
4. A restaurant's manager sees only their own restaurants and drums.
5. A level dated before the latest pickup never changes today's estimated level.
6. No drum is estimated to hold less than nothing, or more than its size.
7. Nothing is recorded in someone else's name, or for a day that hasn't come.
8. A pickup is never counted twice.
9. History is never rewritten. A mistake is struck out, and stays on show.
10. Reporting a drum as full today never makes it less urgent.

| Who | Sees | Does |
|-|-|-|
| A visitor | The sign-in form | Nothing. Everyone is invited |
| A restaurant's manager | Their own restaurants' drums, with their history, and whether the truck is coming | Reports levels, and strikes out their own reports |
| A driver | Every restaurant, drum and run | Records pickups and levels, skips a stop, and strikes out their own entries |
| A dispatcher | All that, tomorrow's proposed list, and the people | Also adjusts and sends the list, keeps the restaurants, drums and settings, strikes out any entry, and invites managers and drivers |
| An admin | The same | Also gives roles |

## Other rules
Estimates
- Amounts are whole liters, and days go by the time zone in the settings, which starts as UTC.
- The five latest pickups are learned from, or with no pickup, the 30 latest levels that count.
  Pickups that left the drum full, and reports that it's full now, are in addition to those.
- A stretch is the time from one pickup to the next, or from the latest pickup to the latest level
  that counts. A drum with no pickup has one stretch, from the earliest of its levels to the latest.
- The rate is the oil gained in the stretches, over their days. If a pickup finds the drum full
  (pumped and left come to its size or more), the stretch that it ends counts for half its days,
  rounded up. One that ends in a level is never halved. "Learned over" gives the days as counted.
- A stretch that shows no new oil, or a loss, adds neither oil nor days. The drum still fills on from
  its latest reading. Enough history is three days in all, before any halving, in the other stretches.
- A level that's dated on a pickup's day counts as before it, and its author is told so. If the drum
  fills again that day, it has to be reported again the next.
- A level from before the latest pickup doesn't teach the rate. So a drum that was known only from
  its levels is unknown again after its first pickup, until its next reading.
- Of two levels for one day, the one entered last counts.
- Finding a drum full doesn't count if it was already seen or estimated to be full by that day, so
  it moves neither the rate nor the day that the drum filled. But a pickup that leaves it full
  still overtakes the levels before it, and so can put that day off.
- A reading that a change of time zone has left in the future is taken as today's level. One that's
  dated today is then in addition to the 30.

The list
- There's one truck, which makes one run a day. Every driver sees that run.
- A drum is as urgent as the day that it's full. On a tie, the one with more oil gets room first.
- A drum takes the room that it's estimated to need tomorrow.
- The list stops at the first drum that doesn't fit. The dispatcher can add a smaller one by hand.
- A drum that's under a quarter full waits, unless it's at risk. The dispatcher can change that
  share, even to 0.
- A drum is at risk if it's full within the days of warning, which start at 3. So is an unknown one
  whose latest reading was at least three quarters full. Any other unknown drum is at risk, as "Needs
  a reading", if it has no reading or its latest is 14 days old or more. That doesn't propose it.
- An unknown drum whose latest reading is full is proposed like any full drum, and is as urgent as
  the day that it was first found full since it last had room. It's still shown as unknown. Any other
  unknown drum is only on the list if it's added by hand. Both take their whole size in the truck.
- Drums that are added by hand get their room first. One is refused if those wouldn't all fit.
- A drum that holds more than the whole truck is never listed, and doesn't stop the list. A driver
  can record a partial pickup on its screen.
- A drum that's still to come on today's run isn't proposed for tomorrow. A skipped one is.
- A list that's been sent doesn't follow later estimates. The dispatcher is told that the proposal
  has changed, and can send it again or take it back until midnight. None can be sent for today.
- A new capacity applies to tomorrow's list, even if that's been sent, but not to today's run.
- A time zone in which it's another day is refused until tomorrow's list has been taken back.
- One in which it's an earlier day is refused while today has a run. So is one that's two days
  behind while yesterday had a run, which would become tomorrow's.

History
- A drum has one pickup a day, and what's pumped and left can't add up to more than its size.
- The list of earlier runs has the latest 100.
- Each manager may enter 20 reports a day for each drum, whatever dates they bear, and struck ones
  count. The next is refused. The crew have no limit. A report belongs to the day on which it was
  entered, in the time zone of that moment, and those from before the app saved that don't count.
- An entry may be dated up to 180 days back. Striking one out can't be undone.
- A stop is made when its drum has a pickup for the run's day. Only today's stops can be skipped.
- What a run has pumped, and the room in its truck, count that day's pickups off the list too.
- Restaurants and drums are never deleted or moved. A drum is retired, and then takes no entries.
- When a drum is put back on a later day than it was retired, only entries dated from that day count
  toward its estimate. Older ones stay on show, marked as not counting, and can still be added.
  Putting it back the same day changes nothing. One that was retired before the app saved the day
  counts as retired on an earlier day, and one that had already been put back keeps its history.
- No two drums in use at one restaurant have the same label.
