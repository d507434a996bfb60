# Reviews
Each review describes the commit that it names. Bugs 1 and 2 have since been fixed, and so have cases 1, 9, 13, 14 and 17. The owner has made case 8 a rule.

## January 8, 2027, at 96fb0f9
One small bug was found. Nothing lost data, overfilled the truck, left a drum at risk unnamed or showed a manager another restaurant.

### What was tried
- **The built server, over HTTP.** A visitor, a manager and a driver asked for what isn't theirs, and a dispatcher tried to take over an admin's invitation. Also 16 pickups of one drum at once, 40 reports at once, one request repeated 8 times, a kill during writes, bad time zones, and the edges of dates and amounts.
- **A separate model** of the estimates, the calendar and the list agreed with the server on 720 lists, from random histories, settings and choices. It holds drums back from going along as README.md describes, so it shares bug 1.
- **3,000 drums with 18,000 pickups.** A list of 1,125 stops was made, sent and read, each in under 0.2 seconds.
- **The page.** Screens and a dialog left open over midnight, forms canceled and reloaded, a double click, sending after someone else's change, tables that shrink while on page 2, odd addresses, and long names with markup and emoji, on a desktop and a phone.

In the cases below it's Monday, March 1, 2027. Unless a case says otherwise, the settings are the defaults, and a drum's size is 200 L and it makes 10 L a day.

### Bugs
**1. A drum is kept from going along when there's room for it and no drum is left at risk.**
- Input: the truck holds 1,000 L. The Diner has Alley at 190 L, Spare at 20 L, and Tank, a 1,000 L drum with pickups of 0 L on January 11 and 50 L on January 16. The Bistro has Vat, a 1,000 L drum with pickups of 0 L on January 16 and 50 L on January 21. Add Tank and Vat by hand, which is accepted at 450 L and 400 L. Then the Diner's manager reports Tank at 60%, so that Vat no longer fits.
- Right answer: Alley 200 L, Spare 30 L and Tank 613 L, 843 L in all. Spare is over a tenth full, and the truck is at the Diner. NOTES.md and the screen only hold it back while a drum at risk has no room, and the only one at risk, Alley, is on the list.
- What it did: it listed Alley and Tank, with 187 L to spare and nothing left at risk. Spare's note said "No room to go along", and adding it by hand was refused. Leaving Alley out, so that a drum really was left at risk, put Spare on the list.

### For the owner to decide
Each of these was seen, and follows the rules as they're written. The most harmful come first.
1. **After a theft, reporting more oil can make a drum less urgent.** A drum had pickups of 0 L on February 3 and 50 L on February 8, and was reported empty on February 28. It showed 10 L today, and full on March 20. Its manager reported a quarter, 50 L, and that became April 9. Their screen promises "If one is fuller than we think, report its level and it moves up our list."
2. **A drum that nobody has read can take the room of one that's about to overflow.** The truck holds 390 L. The Diner's Alley is full, and the Bistro's Yard (200 L) and the Cafe's Small (120 L) are full tomorrow. The queue stops at Yard. New, a 120 L drum at the Diner with no entries, counts as at risk and goes along. Small would have fit in the same room, but is named with "No room on the truck".
3. **A drum that's known is never said to need a reading.** One was empty on September 2 and at 5% on October 2. Five months later it isn't at risk, and is given until April 2028, whatever the kitchen has done since.
4. **Reporting a large tank as full takes it off the list.** With a 500 L truck, a 600 L tank was listed at 450 L. Once it was reported full, it was only named as at risk, and the list was empty.
5. **A truck that has no room for a drum makes it less urgent.** A drum that was reported full on February 19 was "full since" March 1 once a driver recorded 0 L pumped and 200 L left. That goes for known and unknown drums.
6. **A first pickup discards what the levels had taught.** A drum at 10% on February 21 and 90% on February 28 made 23 L a day. After a pickup of 60 L that left 140 L, it was unknown and not at risk, though at that rate it's full in 3 days.
7. **A pickup discards the day that a drum was reported full.** One that was emptied on February 9 and reported full on the 14th made 40 L a day. Once it was pumped on March 1 it made 20, and was given 10 days to fill.
8. **On a full truck, a new drive beats a second drum,** which is what the ticket set out to avoid (NOTES.md's first question). With a 230 L truck, Alley at 150 L and Spare at 20 L, the truck drove to the Bistro for 50 L and left Spare.
9. **A drum that's held back is said to have no room** (NOTES.md's second question). With the 390 L truck, Alley and Yard of case 2, the Diner's Spare at 110 L said "No room on the truck" under "Room to spare 190 L".
10. **A list that's been sent can take the truck to a drum that nobody wants.** A drum that's left out afterwards stays on the drivers' list until that's sent again. And once Alley was retired, Spare, which only went along with it, was the Diner's one open stop.
11. **Two labels can look the same.** "Back door" with two spaces in it is accepted beside "Back door" with one, and a screen shows both with one.

## January 8, 2027, at 8687453
This one looked where the review above didn't. It found one small bug, which needs a change of time zone. The code is unchanged, so bug 1 above is still open.

### What was tried
- **Saved data, on the built server.** Data from two earlier releases (1dde1eb and 69a2ef3) opened with its history and its sent list. The server refused to start on a changed bit, a missing folder under DATA_THERE, a folder in use, a log cut short after a clean stop, and as an older release on newer data. A log cut short after a kill opened without the missing entries, and said so in its log. A linked folder worked.
- **Accounts and mail.** Two admins demoted each other at once 60 times, and one was always left. Also ADMIN_EMAIL set to a member's address, an invitation with the relay down and then a kill, an expired link, inviting twice, and odd addresses.
- **The page.** A form kept its typing through someone else's change and no signal. Also a full disk, adding a restaurant again after lost replies, a slow change followed by Send, two people ticking weekdays, being demoted or disabled with a screen open, Back with a dialog open and after signing out, 13 ways to type an amount, sorting and searching, and browsers in other languages and time zones.
- **Not tried:** out/backup, which this copy of the toolchain can't make.

The cases start as in the review above. A drum that makes 10 L a day had a pickup of 0 L, and five days later one of 50 L.

### Bugs
**2. After the time zone moves back a day, an earlier level overrules that day's reports and pickups, with no warning.** The zone starts as UTC, so this can happen to a collector in the Americas who corrects it in the evening.
- Input: Alley was emptied on February 24. At 01:00 UTC on March 2 its manager reports a quarter, with the date that the form offers. The dispatcher changes the zone to America/Los_Angeles, where it's 17:00 on March 1. The manager then reports "To the top".
- Right answer: 200 L, and full today. NOTES.md says that a reading left in the future "is taken as today's level", and that of two levels for one day, the one entered last counts. Failing that, the manager should be told that it didn't count, as they are for a level that a pickup has overtaken.
- What it did: it said "Thank you. The level has been saved", and showed "Has room", 50 L and "Full in 17 days". The full drum wasn't marked as at risk, that day or the next.
- The same with a pickup: the first report is "To the top", and after the change of zone a driver pumps 200 L. The drum should be empty, since today's level counts as before today's pickup. It was shown as full, and proposed at 200 L, as it still was three days later. The oil was also counted twice, for a rate of 50 L a day where the pickups give 31.

### For the owner to decide
These were seen too, and follow the rules as they're written. The most harmful come first.

12. **A stop that's neither made nor skipped misses the next run too.** Alley was on Tuesday's run, and full that day. Wednesday's list was sent while its stop was open, so it was only named as at risk. The driver never got there. On Wednesday the truck went out for 110 L elsewhere, and Alley was proposed for Thursday.
13. **The dispatcher's list doesn't say that an unknown drum was reported full, if it has no room.** Its row under "Left at risk" read "Unknown", "Unknown" and "No room on the truck". It looked less pressing than a drum that had never been read, which has a "Needs a reading" badge. With room, its note does say "Found full".
14. **With no pickup yet, a theft between two levels hides a fast drum.** One was at 50% on February 9, empty on February 23 and at 70% on March 1, so it made 140 L in 6 days. It showed "Has room" and "Full in 30 days". With 90% as the first level, it was unknown, and neither listed nor at risk.
15. **A slip on Retire costs a drum its estimate.** It takes effect with no question or warning. Alley, at 190 L, was retired and put back the next day. It was then unknown and off the list, named only as needing a reading, and nothing makes its history count again.
16. **A manager can jump the queue by dating a report back.** Alley was emptied on February 19, and estimated at 100 L. Its manager reported it as full on February 20, and it took a 250 L truck's room from a drum that had been full for 5 days.
17. **A pickup that a change of zone leaves in the future closes tomorrow's stop.** After the change in bug 2, a drum that had been pumped at 01:00 UTC was added to the list for March 2. The drivers saw "1 of 1" stops made and 160 L pumped, the day before the run.
18. **Two restaurants of one name look the same on the dispatcher's list,** which has no addresses. Two branches called Diner, each with an Alley, were both "Diner, Alley".
19. **A corrected level isn't marked.** After 100% and then 25% on one day, the estimate used 25%. But the history showed both alike, and the chart didn't mark the first as "No longer counts".
20. **"Invite a manager" demotes a driver who hasn't yet accepted their own invitation,** without saying so.
