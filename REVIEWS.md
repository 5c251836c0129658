# Reviews

## 2027-01-08, after the handover
One bug, in names. None was found in who gets a day, the points, the ranking or the handover.

### Bug: a name with a hidden character passes for a teammate's
- **Input:** Ann and Bo are on the team. Under "Your account", Bo saves the name `Ann` followed by U+FFFC, which is `"Ann\ufffc"` in JSON. He then posts a day, and asks Cy to take it.
- **Right answer:** the name is refused, as it is with U+2800 or U+3164. Rule 15 in NOTES.md says that a new name has no hidden characters and isn't a teammate's. This isn't the known limit on look-alike letters, since nothing is drawn.
- **What it did:** it saved the name, which Chromium draws exactly as "Ann", at the same width. Cy's banner says "Ann asks you to take Wed, Jan 13", and the history says "Ann asked Cy to take Wed, Jan 13". The card, the calendar and the open days call Bo "Ann" too. Only his color differs.

### For the owner to decide
Each of these was seen, and may be deliberate. The worst is first. Dates are in 2027, and the order from Monday, March 1 is Ann, Bo, Cy, Lee.
1. **A new order can open tomorrow, and nobody is asked until that day has begun.** The handover is 9:00, and Cy has Tuesday off. On Monday at 13:00, a new order gives Cy Tuesday. The mail only lists the order, and the first asks come on Tuesday at 9:00, when Cy is already on call. NOTES.md says that such a day waits for the round. Should it ask at once, as a post does?
2. **Mail is dropped after three days, and README.md doesn't say so.** The relay was down for 80 hours, during which a new order canceled Bo's cover. Once it was back, nobody was mailed about the order or the cover.
3. **A later handover is refused between the old hour and the new,** though the ticket says that it applies at once. That's the open question in NOTES.md. It also means that a slip can't be undone: Lee goes from 9:00 to midnight on Tuesday at 3:00, Bo is on call at once, and going back is refused until 9:00.
4. **A mistyped address can use up a name.** Lee invites Di at the wrong address, and puts her in the order. That address is mailed the order, and the invitation can't be deleted. Once it's disabled, inviting "Di" at the right address is refused as a namesake.
5. **A look-alike hyphen gives someone the app's name.** "On‑Call Favors" with U+2011 or U+2010 is accepted, and the history then says "On-Call Favors asked Cy…", without "(a teammate)". README.md's limit speaks only of letters and teammates.
6. **A new team can miss its first round.** A server that's first started at 9:00 UTC makes that date's round at once, with no order. The lead then picks Los Angeles, where it's 1:00, and sets an order. Nothing happens at 8:00 there, so Bo isn't told that he's on call tomorrow.
7. **Two changes in a row can skip a day.** The handover is 12:00, and Cy covers Tuesday. On Tuesday at 11:30 UTC it's still Monday. Setting midnight and then Pacific/Auckland makes it Wednesday, and Cy keeps the point.
8. **The calendar can draw two people alike.** Maya Okafor and Maya Olsen are both "Maya O.", and have the same color if they were invited eight apart. A day's dialog has the whole name.
9. **Smaller ones that README.md or NOTES.md already give.** Saving the same order again mails everyone. Setting the clock back past the handover let Cy take yesterday. When New York skips 2:00, the card and the mail still say 2:00.

### What was tried
- **The built server, with a mail relay:** visitors and engineers calling what isn't theirs, nine takes of one day at once, a kill and a restart, a second server on the same data, and ADMIN_EMAIL set to a member's address. Also odd names, addresses, dates and zones, and a relay that refuses one person or is over its limit.
- **Its page in Chromium, wide and as a phone:** double clicks, a reload or Back during typing, and another lead's order or a new cover arriving while an order is being confirmed. A screen that was left open through a restart and a real handover moved on within a second, and its open Take was refused.
- **Scenes:** six rounds with a noon handover and a cover that was posted again, changes of zone and handover together, a clock change, and a long outage of the relay.
- **A team of 200, half of them off all year:** the slowest query took 0.12 s, and "Show all" on the open days took 8 s to draw.
