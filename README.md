# On-Call Favors

This is a web app for one team's on-call rotation, which remembers who has covered for whom. A team lead sets the order in which engineers take daily turns. Someone who needs a day off posts it, and a teammate takes it without naming a day in return. A weekday moves one point to the taker, and a weekend day two. Beside each day that needs cover, the app lists who could take it, starting with whoever owes the most.

The app, its code and its notes use these words:
- A day is **open** if its **holder**, the person on call, has it off or has left the team. A lead disables the account of someone who has left.
- A teammate is **free** on a day if they're in that day's order, don't have it off and haven't left.
- The **handover** is the hour at which days change hands. It's midnight, unless a lead sets an hour up to noon. With a handover of 9:00, it's still Friday at 2:00 on Saturday.
- The **round** is the app's asking around each morning, at 8:00 in the team's zone, or at the handover if that's later. It asks teammates to take the open days of the next two weeks, and mails each person what they need to know.
- A **lead** includes an admin.

## Running it
You need Stet, and Node 22.15 or later. From the project's folder, this starts a server with no data and one admin. It prints mail instead of sending it.

```sh
DATA=$(mktemp -d) ADMIN_EMAIL=admin@example.com ADMIN_PASSWORD=a-long-password stet run 2>&1 | tee server.log
```

Once it says `ready 8080`, open http://127.0.0.1:8080 and sign in. The page leads you through inviting the team, choosing the time zone and setting the order, and each invitation's link is in your terminal. Then click one of your days on Schedule to post it, and a teammate can press "Take this day". To keep your data between runs, leave out `DATA`.

### An example
This does the same job through the calls that the page makes. With that server freshly started, run it from the same folder in another terminal. It needs bash, curl and jq.

```bash
cookies=$(mktemp -d)
call() {  # who, which call, and its arguments
  curl -sS "http://127.0.0.1:8080/_calls/$2" -b "$cookies/$1" -c "$cookies/$1" -d "$3" \
    -H 'Content-Type: application/json' -H "Idempotency-Key: example-$RANDOM-$RANDOM-$RANDOM" |
    jq -c 'objects, arrays'
}

# The admin invites Bo, who chooses a password with the code in his mail.
call admin account/sign_in '{"email": "admin@example.com", "password": "a-long-password"}'
call admin people/invite '{"name": "Bo", "email": "bo@example.com", "role": "engineer"}'
until code=$(grep -o 'reset#[0-9a-z]*' server.log); do sleep 1; done
call bo reset/set_password '{"code": "'${code:6}'", "password": "another-password"}'
call bo account/sign_in '{"email": "bo@example.com", "password": "another-password"}'

# They take turns from next week's Saturday, starting with the admin.
admin=$(call admin team/viewer '{}' | jq .me.id)
bo=$(call bo team/viewer '{}' | jq .me.id)
day=$(jq -n 'now | . + 86400 * (13 - gmtime[6]) | strftime("%Y-%m-%d")')
call admin orders/set '{"order": {"starts": '$day', "people": ['$admin', '$bo']}, "order_count": 0, "canceling": []}'

# The admin posts that Saturday, and Bo takes it.
call admin time_off/post '{"person_id": '$admin', "first": '$day', "last": '$day', "note": "Wedding"}'
call bo covers/take_day '{"day": '$day', "asker_id": '$admin'}'
call bo balances/standings '{}' | jq -r '.[] | "\(.person.name) \(.balance)"'
```

It prints the balances. A Saturday is worth two points, so the admin now owes two, and Bo is owed two.

```text
Admin -2
Bo 2
```

## Limits
- **The machine's clock is trusted.** Setting it back past the handover reopens yesterday, which can then be taken. A date that had its round while the clock was fast doesn't get another.
- **A mail can arrive twice,** if the server doesn't hear that the relay has taken it.
- **Mail is given up after three days.** After a longer outage of the relay, only the history tells of what happened early in it.
- **A day has one post.** So canceling a day that was posted again inside a trip takes it out of the trip.
- **Look-alike letters count as different.** A name with a Cyrillic "а" can pass for a teammate's that has a Latin one.
- **Nothing caps one person's actions.** Someone with a script could bury the history or flood a teammate's mail, until they're disabled.

## What's proved, and what's only tested
`stet prove` checks the proofs, and `stet test --scripts` runs the tests.

### Proved
These hold for every change to the data, including any that's added later.
- Once a day has someone on call, it always does. That person changes only when a free teammate takes the open day, or a lead's new order moves the turn, and never once the day is over.
- Only a lead sets the order, the time zone or the handover, or changes who is on the team. Only you or a lead change your name or your days off.
- A round, a disabling, an enabling or a new handover changes no balance, and gives no date to someone else. No date gets two rounds.
- Only a free teammate is asked, and only for an open day. If a change opens today or tomorrow, everyone who is free then has an ask for it.
- The history is only added to, in the name of whoever acted, and what it records did happen. Each change to the schedule adds at least one entry.

These hold for the server's answers.
- A day can be taken exactly when it's open, it's today or in the next 365, it's still with the person whom the taker was shown, and the taker is free. It's then no longer open, so a second taker is refused. Its one or two points move to the taker, and no other balance changes.
- A balance is the points that its person has covered, less those covered for them, and the team's add up to zero.
- The calendar has the right person on each day, and an open day lists exactly the teammates who are free, lowest balance first.

The proofs trust Stet's store and its sign-in, take as given who is a lead and which day it is, and say nothing of a call that panics.

### Checked as the server runs
A change isn't saved if an account and its profile would disagree, or if it would record a person's act in the app's name.

### Only tested
- Which day it is, in each time zone and with each handover.
- Everything that the page draws, and the wording of the history.
- Who is mailed what, and in which order.
- That each day gets its round on time, and whom it asks for the days after tomorrow.
- Which posts and orders are accepted, which names count as the same, and the order of teammates who owe the same.
- Accounts and roles, including that outsiders see nothing, and that only leads see email addresses.

The tests include races for a day, crashes, outages of the mail relay, a team of 200, random runs against a plain model, and the example above.

## Finding your way
- NOTES.md has the rules and who may do what, and says where each rule that must always hold is kept.
- src/state.stet has what's saved, and src/rules/ the rules that every change has to pass. Who is on call (src/schedule.stet), the balances (src/ledger.stet), the suggestions (src/suggestions.stet) and which day it is (src/team_clock.stet) are worked out from that, and never saved.
- src/rounds.stet is the round, and src/morning_mail.stet its mail. Other mail about the schedule is in src/notices.stet, and invitations are in src/account_mail.stet.
- src/access.stet says who may act for whom. No table is private, since only invited people have accounts, and they may read every row.
- site/src/ is the page, starting at app.stet, and share/ is what both sides use.
- Tests are beside the code that they test, and src/helpers.tests has what they share.

The page uses Stet's look, data tables, sortable list, combobox, menus, dialogs, toasts, avatars and icons. It leaves the data table in two places. The calendar is a grid of days with nothing to sort, and people, time off and the history are the look's plain lists, since they have no columns. Taking a day asks in an `AlertDialog`, because `dialog.confirm` would close without saying who had taken the day first.

## Putting it online
Stet's web pages and its `deploy` command are experimental, and this project's tests don't cover the steps below.

For a hosting service, run `stet release --verify --target x86_64-linux-gnu` and then `stet deploy docker`, which adds a Dockerfile and out/backup. Ship everything in out/, run just one copy of the server, and give it these settings.
- HOST=0.0.0.0 serves other machines, and PORT is 8080 by default. HOSTS lists the names that people call it by, separated by commas, such as oncall.example.com. The server refuses any other, apart from an address or a local name such as localhost.
- STET_BEHIND_PROXY=https says that a proxy in front of it handles TLS. With no proxy, as on a local network, set it to `none`. Passwords and cookies then travel unencrypted.
- DATA is the folder that it saves in, which has to be on a disk that lasts. After the first start, set DATA_THERE=1, so that it won't start empty if that disk is missing.
- ADMIN_EMAIL and ADMIN_PASSWORD add an admin. Use an address that's yours, since its mail can reset the password. If no admin can sign in, a new address adds another. Each is called "Admin" until they rename themselves, even if a teammate is too.
- SMTP is the mail relay's HOST:PORT, and SMTP_LOGIN is user:password@HOST if it needs a login. MAIL_FROM is the sender's address, and SITE_URL is where a mail's links lead. If one is missing or wrong, the server logs that and runs without mail, so nobody can be invited.

The server answers at /healthz, for your host's health check.

The data is on that one disk, so back it up with `out/backup --from FOLDER --to NEW_FOLDER`, and never with cp, and keep the copy on another machine. Back up before you upgrade too. This release opens an earlier one's data, and sends the mail that it had queued, but an earlier release may refuse this one's.
