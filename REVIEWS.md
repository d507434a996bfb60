# Reviews

## January 8, 2027, at 96fb0f9
One small bug was found. Nothing lost data, overfilled the truck, left a drum at risk unnamed or showed a manager another restaurant.

### What was tried
- **The built server, over HTTP.** A visitor, a manager and a driver asked for what isn't theirs, and a dispatcher tried to take over an admin's invitation. Also 16 pickups of one drum at once, 40 reports at once, one request repeated 8 times, a kill during writes, bad time zones, and the edges of dates and amounts.
- **A separate model** of the estimates, the calendar and the list agreed with the server on 720 lists, from random histories, settings and choices. It holds drums back from going along as README.md describes, so it shares bug 1.
- **3,000 drums with 18,000 pickups.** A list of 1,125 stops was made, sent and read, each in under 0.2 seconds.
- **The page.** Screens and a dialog left open over midnight, forms canceled and reloaded, a double click, sending after someone else's change, tables that shrink while on page 2, odd addresses, and long names with markup and emoji, on a desktop and a phone.

In the cases below it's Monday, March 1, 2027. Unless a case says otherwise, the settings are the defaults, and a drum's size is 200 L and it makes 10 L a day.

### Bugs
**1. A drum is kept from going along when there's room for it and no drum is left at risk.**
- Input: the truck holds 1,000 L. The Diner has Alley at 190 L, Spare at 20 L, and Tank, a 1,000 L drum with pickups of 0 L on January 11 and 50 L on January 16. The Bistro has Vat, a 1,000 L drum with pickups of 0 L on January 16 and 50 L on January 21. Add Tank and Vat by hand, which is accepted at 450 L and 400 L. Then the Diner's manager reports Tank at 60%, so that Vat no longer fits.
- Right answer: Alley 200 L, Spare 30 L and Tank 613 L, 843 L in all. Spare is over a tenth full, and the truck is at the Diner. NOTES.md and the screen only hold it back while a drum at risk has no room, and the only one at risk, Alley, is on the list.
- What it did: it listed Alley and Tank, with 187 L to spare and nothing left at risk. Spare's note said "No room to go along", and adding it by hand was refused. Leaving Alley out, so that a drum really was left at risk, put Spare on the list.

### For the owner to decide
Each of these was seen, and follows the rules as they're written. The most harmful come first.
1. **After a theft, reporting more oil can make a drum less urgent.** A drum had pickups of 0 L on February 3 and 50 L on February 8, and was reported empty on February 28. It showed 10 L today, and full on March 20. Its manager reported a quarter, 50 L, and that became April 9. Their screen promises "If one is fuller than we think, report its level and it moves up our list."
2. **A drum that nobody has read can take the room of one that's about to overflow.** The truck holds 390 L. The Diner's Alley is full, and the Bistro's Yard (200 L) and the Cafe's Small (120 L) are full tomorrow. The queue stops at Yard. New, a 120 L drum at the Diner with no entries, counts as at risk and goes along. Small would have fit in the same room, but is named with "No room on the truck".
3. **A drum that's known is never said to need a reading.** One was empty on September 2 and at 5% on October 2. Five months later it isn't at risk, and is given until April 2028, whatever the kitchen has done since.
4. **Reporting a large tank as full takes it off the list.** With a 500 L truck, a 600 L tank was listed at 450 L. Once it was reported full, it was only named as at risk, and the list was empty.
5. **A truck that has no room for a drum makes it less urgent.** A drum that was reported full on February 19 was "full since" March 1 once a driver recorded 0 L pumped and 200 L left. That goes for known and unknown drums.
6. **A first pickup discards what the levels had taught.** A drum at 10% on February 21 and 90% on February 28 made 23 L a day. After a pickup of 60 L that left 140 L, it was unknown and not at risk, though at that rate it's full in 3 days.
7. **A pickup discards the day that a drum was reported full.** One that was emptied on February 9 and reported full on the 14th made 40 L a day. Once it was pumped on March 1 it made 20, and was given 10 days to fill.
8. **On a full truck, a new drive beats a second drum,** which is what the ticket set out to avoid (NOTES.md's first question). With a 230 L truck, Alley at 150 L and Spare at 20 L, the truck drove to the Bistro for 50 L and left Spare.
9. **A drum that's held back is said to have no room** (NOTES.md's second question). With the 390 L truck, Alley and Yard of case 2, the Diner's Spare at 110 L said "No room on the truck" under "Room to spare 190 L".
10. **A list that's been sent can take the truck to a drum that nobody wants.** A drum that's left out afterwards stays on the drivers' list until that's sent again. And once Alley was retired, Spare, which only went along with it, was the Diner's one open stop.
11. **Two labels can look the same.** "Back door" with two spaces in it is accepted beside "Back door" with one, and a screen shows both with one.
