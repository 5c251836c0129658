# On-Call Favors

An on-call rotation for one team, which remembers who has covered for whom. A lead sets the order of daily turns. An engineer posts a day off, or a whole trip, and a teammate takes each day without naming one in return. A weekday moves one point and a weekend day two. Beside each open day is everyone who is free, starting with whoever owes the most, and its poster can ask any of them by email. When a lead disables someone who has left, the team is mailed, their days are open, and a lead can ask for them.

Days change hands at midnight, or at the hour up to noon that a lead sets on Rotation. With a handover of 9:00, it's still Friday at 2:00 on Saturday, and worth one point.

The app asks around too. Each morning at 8:00, or at the handover if that's later, it asks one more teammate for each open day in the next two weeks, and everyone who is free for today and tomorrow. It then sends each person one mail with what they need to know, such as that they're on call tomorrow. A post, a new order or a disabling that opens today or tomorrow asks everyone who is free at once.

    ADMIN_EMAIL=you@example.com ADMIN_PASSWORD=a-long-password stet run --watch

Open http://127.0.0.1:8081, sign in, and follow the three steps there: invite the team, choose the time zone and set the order. `stet run` prints mail in place of sending it, so the invitations' links are in your terminal. That and `stet test` need Node 22.15 or later.

NOTES.md has the rules, and who may do what. Any admin can demote or disable another.

## Limits
- **The machine's clock is trusted.** Setting it back past the handover reopens yesterday, which can then be taken. A date that had its round while the clock was fast doesn't get another.
- **A mail can arrive twice,** if the server doesn't hear that the relay has taken it.
- **Mail is given up after three days.** After a longer outage of the relay, only the history tells of what happened early in it.
- **A day has one post.** So canceling a day that was posted again inside a trip takes it out of the trip.
- **Look-alike letters count as different.** A name with a Cyrillic "а" can pass for a teammate's that has a Latin one.
- **Nothing caps one person's actions.** Someone with a script could bury the history or flood a teammate's mail, until they're disabled.

## What's proved, and what's tested
Here a "lead" includes an admin, and a "round" is the app's asking around each morning. A day is "open" if its person has it off or has left. A teammate is "free" if they're in that day's order, don't have it off and haven't left.

**Proved for every change,** including any that's added later. None may skip its proof.
- Once a day has someone on call, it always does. That person changes only when a free teammate takes the open day themselves, or when a lead's new order moves that turn. A new order never cancels a cover that has begun.
- Nobody changes who was on call, whose turn it was, or who covered, on a day that's over.
- Only a lead sets the order, the time zone or the handover, and only you or a lead change your profile or your days off. Only you, a lead or a round ask someone to take your day. Nobody changes a leaver's days off.
- Nobody is given the app's name or a teammate's, by a rename or an invitation, and a new name has no hidden characters. An admin who is added by the server's settings is called "Admin" regardless. Which names count as the same, and which characters as hidden, is only tested.
- Once there's an order, a new time zone or handover leaves it today or makes it tomorrow, and never brings back a day. Two changes in a row can still skip one.
- A new handover gives no date to someone else, and changes no balance. If it ends today early, tomorrow's person is on call at once.
- A new ask is of a free teammate, for an open day that isn't over, and is saved with who really made it. An ask ends when its day closes or changes hands.
- If a change opens today or tomorrow, or moves such an open day to someone else who is away, everyone who is free that day then has an ask for it. That an order or a disabling makes no other ask is only tested.
- A round changes no order, zone, handover, profile, day off or cover, and no ask that's waiting. So it moves no day and no point.
- No date gets two rounds, and a round is only ever for today. That each day does get its round, and on time, is only tested.
- Nobody who is signed in can make a round, and all that a round records is in the app's name. That nothing else is recorded in that name is checked on every call.
- Only a lead adds or removes a profile, or marks someone as having left or come back.
- Every disabling and enabling has its own entry in the history, and changes neither who is on call on any day nor any balance.
- A new order names only people who are on the team. Someone who leaves later stays in it.
- The history is only added to, with the right time and in the name of whoever acted.
- Each change to the order, the zone, the handover, a day off, a cover or an ask adds at least one entry. That it adds one for each thing that it did, such as each canceled cover, is only tested.
- What an entry records did happen. For example, a day that it records as taken went from that person to that taker. Putting an entry into words is only tested.
- Nothing is added to the history unless something has changed, so posting the same time off again adds nothing. An order is recorded only if it changes whose turn some day is, or who is in some day's order.

**Proved of the saved rows,** and checked on all of them when a new release starts:
- No order names anyone twice, and everyone whom an order or a cover names has a profile.
- Each cover is saved under its own day, and is owed by the person whose turn that is.
- A time zone that's been set is a known one.

**Proved of setting the handover:** a lead's whole hour from midnight to noon is saved, unless there's an order and it would bring back yesterday.

**Proved of setting the order:** one that's accepted is saved exactly when it changes whose turn some day is, or who is in some day's order, however far off that day is. Otherwise it saves, records and mails nothing. Which orders are accepted, and what the page then says, is only tested.

**Proved of taking a day:**
- It's accepted exactly when the day is today or in the next 365, it's open, it's still with the person whom the taker was shown, and the taker is free. "Open" and "free" are proved to mean what's said above.
- The day is then the taker's and no longer open, so a second taker is refused.
- One point for a weekday, or two for a Saturday or a Sunday, moves from that person to the taker, and no other balance changes.

**Proved of asking and posting:**
- An ask is accepted exactly when it comes from the day's person or a lead, the day is open and is today or in the next 365, and the teammate is free and has no such ask waiting. That includes a leaver's days. That the ask is then saved, and reaches the teammate, is only tested.
- A post that's accepted leaves each of its days off, with its note. If it opens today or tomorrow, everyone who is free that day then has an ask for it, and it makes no other ask. Which posts are accepted is only tested.

**Proved of a round:**
- After a round, everyone who could take today or tomorrow has been asked.
- For each later open day, up to 14 days ahead, it picks one free teammate who has no ask waiting for that day, if there is one. That it goes on to ask them is only tested.
- It should pick whoever would owe the most if they took every day that's been asked of them. Choosing the lowest such balance is proved. Working out those balances, settling ties and using that choice are only tested.
- If today or tomorrow is open, a warning is chosen for the morning mail of that day's person, unless they've left, and of each lead. The check before a mail is sent drops any day that's over, and any ask or warning about a day that has closed. The mail's other items, its wording and sending it are only tested.

**Proved of what the server sends to the page.** Drawing it is only tested.
- The calendar, a day's dialog and the summary have the right person on call, whom they cover for, and whether the day is open. Every day from the rotation's start has exactly one person. "Your next day" is your earliest after today in the coming year.
- The open days are just those from today until 365 days ahead, soonest first, up to the limit that the page asks for, with the right total.
- Each lists exactly the teammates who are free, once each, lowest balance first. The order of ties is only tested.
- Ask is offered just to the day's person and to leads. So is Withdraw, unless that person has left.
- The Balances screen has everyone on the team, and anyone else whose balance isn't zero, once each and lowest first. The balances add up to zero, and every cover is listed with its points. The counts of days are only tested.
- A balance is the points that its person has covered, less those covered for them. It's the same figure there, in the summary and beside an open day.

**Checked at each change, and not proved:** every account has a profile and every profile an account, and the profile has left just while the account is disabled. A proof can't see inside Stet's accounts, so this is a `guard_rule`, and a change that breaks it isn't saved.

**Where the proofs stop.** They trust Stet's store and its sign-in, and say nothing of a call that panics. They take as given who is a lead, and which day it is. One function, `State.today`, works out the day from the zone and the handover. That's only tested, including at every handover hour around each change of any zone's clocks in 2027. That the mail and the page go by that day is also only tested.

The rest is only tested: drawing every screen, the asks in your banner, the list of time off and what it would cost, the rest of what posting, asking and setting an order do, the searches, the mail, accounts and roles. So it's only tested that each person's notices come in the history's order, and that none is sent for an ask that has ended. It's also only tested that outsiders see nothing, and that only leads see email addresses.

The tests include people racing for a day, stale screens, lost replies, crashes, midnight and later handovers, faults and changes of zone or handover around a round, a team of 200, random outages of the mail relay, random runs against a plain model that makes rounds and moves the handover too, and a search for a request that panics. That search seldom manages to take or decline a day, delete an invitation or set a password, which the other tests do.

## Finding your way
- src/state.stet has what's saved, and src/rules/ its rules. Who is on call (src/schedule.stet), the balances (src/ledger.stet) and the suggestions (src/suggestions.stet) are worked out from that, and never saved.
- src/rounds.stet is the morning round, and src/morning_mail.stet its mail. Other mail about the schedule is in src/notices.stet, which keeps each person's in order.
- src/access.stet says who may act for whom. No table is private, since only invited people have accounts, and they may read every row.
- site/src/ is the page, starting at app.stet. share/ is what both sides use.
- After a change, run `stet prove` and `stet test --scripts`, and `stet accept` if a saved type has changed.

The page uses Stet's look, data tables, sortable list, combobox, menus, dialogs, toasts, avatars and icons. It leaves the data table in two places. The calendar is a grid of days with nothing to sort, and people, time off and the history are the look's plain lists, since they have no columns. Taking a day asks in an `AlertDialog`, because `dialog.confirm` would close without saying who had taken the day first.

## Putting it online
Stet's pages are experimental, and `stet doc KNOWN.pages` lists their known bugs.

For a hosting service, run `stet release --verify --target x86_64-linux-gnu` and then `stet deploy docker`, which adds a Dockerfile and out/backup. Ship everything in out/, and give it these settings. `stet doc DEPLOY BACKUPS` has the rest.
- HOST=0.0.0.0 serves other machines, and PORT is 8080 by default. HOSTS lists the names that people call it by, separated by commas, such as notes.example.com or a router's nas.lan or nas.fritz.box. The server refuses any other, apart from an address or a local name such as localhost.
- STET_BEHIND_PROXY=https says that a proxy in front of it handles TLS. With no proxy, as on a local network, set it to `none`. Passwords and cookies then travel unencrypted.
- DATA is the folder that it saves in, which has to be on a disk that lasts. After the first start, set DATA_THERE=1, so that it won't start empty if that disk is missing. Back it up with `out/backup --from FOLDER --to NEW_FOLDER`, and never with cp.
- ADMIN_EMAIL and ADMIN_PASSWORD add an admin. Use an address that's yours, since its mail can reset the password. If no admin can sign in, a new address adds another. Each is called "Admin" until they rename themselves.
- SMTP is the mail relay's HOST:PORT, and SMTP_LOGIN is user:password@HOST if it needs a login. MAIL_FROM is the sender's address, and SITE_URL is where a mail's links lead.

An earlier release can't open this one's data, so back up before you upgrade. Mail that it had queued is still sent, and its notices are put in order. The handover stays at midnight until a lead sets it. If that release had no morning round, and it's past 8:00 in the team's zone, the first round runs at once.
