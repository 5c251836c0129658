# On-Call Favors

An on-call rotation for one team, which remembers who has covered for whom. A lead sets the order of daily turns. An engineer posts a day off, or a whole trip, and a teammate takes each day without naming one in return. A weekday moves one point and a weekend day two. Beside each open day is everyone who is free, starting with whoever owes the most, and a button that asks them by email.

    ADMIN_EMAIL=you@example.com ADMIN_PASSWORD=a-long-password stet run --watch

Open http://127.0.0.1:8081, sign in, and follow the three steps there: invite the team, choose the time zone and set the order. `stet run` prints mail in place of sending it, so the invitations' links are in your terminal. That and `stet test` need Node 22.15 or later.

NOTES.md has the rules, who may do what, and the open questions. Any admin can demote or disable another.

## What's proved, and what's tested
These are proved for every mutation, and also checked before each change is saved:
- A cover changes only when a free teammate takes an open day themselves, or when a lead's new order moves that turn and its day hasn't begun.
- Nobody changes whose turn it was, or who covered, on a day that's over. Working out the date in the team's zone is only tested.
- Only a lead sets the order or the time zone, and only you or a lead change your days off or ask in your name.
- The history is only added to, in the name of whoever acted. That each action is recorded is only tested.

These are proved of the functions that decide them. Passing them the saved rows, and showing their answers, is only tested:
- From the day that the rotation starts, every day has exactly one person on call.
- A day is handed over exactly when it's open, its asker still has it and the taker is free. It's then the taker's and no longer open, so a second taker is refused.
- Each balance that's listed is the points that its person has covered, less those covered for them, at one for a weekday and two for a Saturday or a Sunday. They add up to zero. That nobody is left off the list is only tested.
- An open day's suggestions are exactly the teammates who are free, lowest balance first, and never someone who has the day off. The order of ties is only tested.

The rest is only tested: every screen, the mail, accounts, that outsiders see nothing and that only leads see email addresses. The tests include people racing for a day, stale screens, lost replies, crashes, midnight, and random runs against a plain model.

## Finding your way
- src/state.stet has what's saved and its rules. Who is on call (src/schedule.stet), the balances (src/ledger.stet) and the suggestions (src/suggestions.stet) are worked out from that, and never saved.
- src/access.stet says who may act for whom. No table is private, since only invited people have accounts, and they may read every row.
- site/src/ is the page, starting at app.stet. share/ is what both sides use.
- After a change, run `stet prove` and `stet test --scripts`, and `stet accept` if a saved type has changed.

The page uses Stet's look, data tables, sortable list, combobox, menus, dialogs, toasts, avatars and icons. It leaves the data table in two places. The calendar is a grid of days with nothing to sort, and people, time off and the history are the look's plain lists, since they have no columns. Taking a day asks in an `AlertDialog`, because `dialog.confirm` would close without saying who had taken the day first.

## Putting it online
Stet's pages are experimental, and `stet doc KNOWN.pages` lists their known bugs.

For a hosting service, run `stet release --verify --target x86_64-linux-gnu` and then `stet deploy docker`, which adds a Dockerfile and out/backup. Ship everything in out/, and give it these settings. `stet doc DEPLOY BACKUPS` has the rest.
- HOST=0.0.0.0 serves other machines, and PORT is 8080 by default. HOSTS lists the names that people call it by, separated by commas, such as notes.example.com or a router's nas.lan or nas.fritz.box. The server refuses any other, apart from an address or a local name such as localhost.
- STET_BEHIND_PROXY=https says that a proxy in front of it handles TLS. With no proxy, as on a local network, set it to `none`. Passwords and cookies then travel unencrypted.
- DATA is the folder that it saves in, which has to be on a disk that lasts. After the first start, set DATA_THERE=1, so that it won't start empty if that disk is missing. Back it up with `out/backup --from FOLDER --to NEW_FOLDER`, and never with cp.
- ADMIN_EMAIL and ADMIN_PASSWORD add an admin. Use an address that's yours, since its mail can reset the password. If no admin can sign in, a new address adds another.
- SMTP is the mail relay's HOST:PORT, and SMTP_LOGIN is user:password@HOST if it needs a login. MAIL_FROM is the sender's address, and SITE_URL is where a mail's links lead.
