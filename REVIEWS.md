# Reviews

## 2027-01-08, after the handover
One bug, in names. None was found in who gets a day, the points, the ranking or the handover.

### Bug: a name with a hidden character passes for a teammate's
- **Input:** Ann and Bo are on the team. Under "Your account", Bo saves the name `Ann` followed by U+FFFC, which is `"Ann\ufffc"` in JSON. He then posts a day, and asks Cy to take it.
- **Right answer:** the name is refused, as it is with U+2800 or U+3164. Rule 15 in NOTES.md says that a new name has no hidden characters and isn't a teammate's. This isn't the known limit on look-alike letters, since nothing is drawn.
- **What it did:** it saved the name, which Chromium draws exactly as "Ann", at the same width. Cy's banner says "Ann asks you to take Wed, Jan 13", and the history says "Ann asked Cy to take Wed, Jan 13". The card, the calendar and the open days call Bo "Ann" too. Only his color differs.

### For the owner to decide
Each of these was seen, and may be deliberate. The worst is first. Dates are in 2027, and the order from Monday, March 1 is Ann, Bo, Cy, Lee.
1. **A new order can open tomorrow, and nobody is asked until that day has begun.** The handover is 9:00, and Cy has Tuesday off. On Monday at 13:00, a new order gives Cy Tuesday. The mail only lists the order, and the first asks come on Tuesday at 9:00, when Cy is already on call. NOTES.md says that such a day waits for the round. Should it ask at once, as a post does?
2. **Mail is dropped after three days, and README.md doesn't say so.** The relay was down for 80 hours, during which a new order canceled Bo's cover. Once it was back, nobody was mailed about the order or the cover.
3. **A later handover is refused between the old hour and the new,** though the ticket says that it applies at once. That's the open question in NOTES.md. It also means that a slip can't be undone: Lee goes from 9:00 to midnight on Tuesday at 3:00, Bo is on call at once, and going back is refused until 9:00.
4. **A mistyped address can use up a name.** Lee invites Di at the wrong address, and puts her in the order. That address is mailed the order, and the invitation can't be deleted. Once it's disabled, inviting "Di" at the right address is refused as a namesake.
5. **A look-alike hyphen gives someone the app's name.** "On‑Call Favors" with U+2011 or U+2010 is accepted, and the history then says "On-Call Favors asked Cy…", without "(a teammate)". README.md's limit speaks only of letters and teammates.
6. **A new team can miss its first round.** A server that's first started at 9:00 UTC makes that date's round at once, with no order. The lead then picks Los Angeles, where it's 1:00, and sets an order. Nothing happens at 8:00 there, so Bo isn't told that he's on call tomorrow.
7. **Two changes in a row can skip a day.** The handover is 12:00, and Cy covers Tuesday. On Tuesday at 11:30 UTC it's still Monday. Setting midnight and then Pacific/Auckland makes it Wednesday, and Cy keeps the point.
8. **The calendar can draw two people alike.** Maya Okafor and Maya Olsen are both "Maya O.", and have the same color if they were invited eight apart. A day's dialog has the whole name.
9. **Smaller ones that README.md or NOTES.md already give.** Saving the same order again mails everyone. Setting the clock back past the handover let Cy take yesterday. When New York skips 2:00, the card and the mail still say 2:00.

### What was tried
- **The built server, with a mail relay:** visitors and engineers calling what isn't theirs, nine takes of one day at once, a kill and a restart, a second server on the same data, and ADMIN_EMAIL set to a member's address. Also odd names, addresses, dates and zones, and a relay that refuses one person or is over its limit.
- **Its page in Chromium, wide and as a phone:** double clicks, a reload or Back during typing, and another lead's order or a new cover arriving while an order is being confirmed. A screen that was left open through a restart and a real handover moved on within a second, and its open Take was refused.
- **Scenes:** six rounds with a noon handover and a cover that was posted again, changes of zone and handover together, a clock change, and a long outage of the relay.
- **A team of 200, half of them off all year:** the slowest query took 0.12 s, and "Show all" on the open days took 8 s to draw.

## 2027-01-08, a second look
This looked where the review above didn't. It found three bugs: one in the mail, and two small ones in search boxes. None was found in who gets a day, the points or the ranking. The order from Friday, January 8, 2027 is Ann, Bo, Cy, Lee.

### Bug 1: after a short outage of the relay, the newest mail gives an order that's been replaced
- **Input:** the mail relay is down for 72 seconds. As that begins, Lee sets the order from January 18 to Ann, Bo, Cy, Lee. 70 seconds later he corrects it to Cy, Bo, Ann, Lee.
- **Right answer:** a reader can tell from the two mails which order stands. People plan their days by these, and NOTES.md has other held-up mail go by what's true when it's sent.
- **What it did:** all four readers got the correction at once, and the replaced order 53 seconds later. Each mail is dated when it was sent, and doesn't say when the change was made. So Cy's newest mail says "Lee set the order from Mon, Jan 18: Ann, Bo, Cy, Lee", though Cy is on call that day. It did so in both runs.
- **Other notices do it too.** Ann got "Bo took Tue, Jan 12 from Ann" after "Lee changed the order, so Bo no longer covers Tue, Jan 12 for Ann". Cy got "Ann asked Cy to take Tue, Jan 12. Take it, or say that you can't" two minutes after Bo had taken it.

### Bug 2: a time zone isn't found by the name that Rotation gives it
- **Input:** on Rotation, a lead types or pastes `America/New_York` as the time zone, and presses "Save time zone".
- **Right answer:** it's found and saved, as `Europe/Paris` is. That's the zone's real name, and it's how the ticket and that same card write it.
- **What it did:** the list says "No matches", and saving says "Choose one of the options." So it is with `America/Los_Angeles`, and 71 zones have an underscore. `America/New York`, with a space, works.

### Bug 3: searching the covers for a day, as it's shown, finds nothing
- **Input:** Lee covers March 2 and March 6 for Bo. On Balances, under "Who has covered for whom", search for `Tue, Mar 2, 2027`, or for `Sat`.
- **Right answer:** the row that reads "Tue, Mar 2, 2027", or the Saturdays. The search does look at days, since `Mar` and `2027-03` find both.
- **What it did:** "No results", as if nobody had covered them. `Upcoming`, which those rows also show, finds nothing either.

### For the owner to decide
Each of these was seen, and may be deliberate. The worst is first.
1. **Canceling a day off that's inside a trip leaves you on call in the middle of the trip.** Ann posts January 8 to 28 as "trip", and then January 16 as "dentist". The list shows three stretches. She cancels "dentist", and her turn on the 16th is no longer open. Should the trip still hold?
2. **A cover that's passed on drops the person in the middle.** Bo takes Ann's January 16, posts it, and Lee takes it. The points are right. But Balances gives Bo 0 days covered and 0 handed off, his row on Time off doesn't say who has the day, and Ann isn't mailed that it's now Lee.
3. **Disabling and then enabling an invitee ends their link, and nobody is told.** They're mailed "Lee enabled Flo. See your days on call", but can't sign in, and "Get a new link" sends nothing. A lead has to invite them again. People also says just "invited" a year after a link has expired.
4. **Inviting an address again can change its role or name without saying so.** The form starts at "engineer", so an admin who sends a lead's invitation again can demote them. A new name replaces the old one in the order and the history too.

### What was tried
- **Upgrades:** data from the first release, and from the one before the handover, each killed with mail still queued and a page left open. The history, balances, sessions, asks and an invitation's link carried over, and a queued notice was sent. Going back was refused, and lost nothing.
- **The data folder:** reached through a link, missing with DATA_THERE=1, and with its journal cut short. An empty journal is refused. One that's cut mid-line starts from what's left, with a warning in the log.
- **Accounts:** invitations sent again, disabled, and left for up to a year. A change of password with another session and a reset link outstanding. Being disabled or demoted with a screen open, another person signing in on it, and Back after signing out.
- **The page in Chromium:** a lead posting twice for someone, half-typed and impossible dates, a teammate leaving while an order is being edited, and odd addresses. Also nine tabs at once, taking a day offline, a stopped server, double clicks on rows that move up, 129 entries of history, and dark mode on a narrow phone.
- **Not tried:** out/backup and the Dockerfile, since `stet deploy` needs tools that this kit leaves out, and any browser but Chromium.
