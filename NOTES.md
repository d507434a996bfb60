# Notes

## Open questions
The brief is silent on these. Each says what the app does for now.

- **Is a level that's dated the same day as a pickup before it or after it?** It counts as before,
  since a manager's "it's full" is usually what brought the truck. The manager is told so.
- **May old levels teach the filling rate?** No. The rate feeds today's level, so a level from
  before the latest pickup is left out of both. A drum that was known only from its levels is
  therefore unknown again after its first pickup, until its next reading.
- **How much history is enough?** Two readings that count, at least three days apart.
- **Does the list go on past a drum that doesn't fit?** No, it stops there, so a less urgent drum
  never jumps the queue by being small. The dispatcher can add a small one by hand.
- **Should a nearly empty drum be proposed just because there's room?** No. One that's under a
  quarter full waits, unless it's at risk. The dispatcher can change that share, even to 0.

## Rules that must always hold
1. The proposed drums' estimated contents never exceed the truck's capacity. Nor do those of a list
   that's sent to the drivers.
2. The list has the most urgent drum first, and every drum that it leaves at risk is named.
3. A drum without enough history is shown as unknown, and never with a guess.
4. A restaurant's manager sees only their own restaurants and drums.
5. A level dated before the latest pickup never changes today's estimated level.
6. No drum is estimated to hold less than nothing, or more than its size.
7. Nothing is recorded in someone else's name, or for a day that hasn't come.
8. A pickup is never counted twice.
9. History is never rewritten. A mistake is struck out, and stays on show.

| Who | Sees | Does |
|-|-|-|
| A visitor | The sign-in form | Nothing. Everyone is invited |
| A restaurant's manager | Their own restaurants' drums, with their history, and whether the truck is coming | Reports levels, and strikes out their own reports |
| A driver | Every restaurant, drum and run | Records pickups and levels, skips a stop, and strikes out their own entries |
| A dispatcher | All that, tomorrow's proposed list, and the people | Also adjusts and sends the list, keeps the restaurants, drums and settings, strikes out any entry, and invites managers and drivers |
| An admin | The same | Also gives roles |
