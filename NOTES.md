# Notes

## Open questions
None.

## Rules that must always hold
Each heading names the file that keeps its rules, whose comments give these numbers. Where other code keeps a rule, or helps to, the rule says so.

### Rounds: src/rules/round_rules.stet
1. A round only asks and mails, and no date gets two, through restarts, crashes and changes of zone or handover.

### People: src/rules/people_rules.stet
2. Only people who were invited see anything, and only leads see email addresses. (Kept by the `User` or `Staff` that an export takes.)
3. Only a team lead changes who is on the team, and someone has left just while their account is disabled.
4. Nobody is given the app's name, or that of a teammate, past, present or invited, by a rename or by an invitation, whatever its case, its spacing, or its kind of dash or apostrophe. A new name is one line, with no hidden characters.

### The order and the date: src/rules/order_rules.stet
5. Only a team lead sets the order, the time zone or the handover.
6. Every day has exactly one person on call, from the day that the rotation starts, and nobody can change who that was on a day that's over. (Also kept by src/schedule.stet and src/rules/cover_rules.stet.)
7. An order names nobody twice, and only people who are on the team when it's set. Everyone whom an order or a cover names keeps a profile. (Also kept by src/rules/row_rules.stet.)
8. The screens, the mail, the round and what may be posted or taken all agree on which day it is. (Kept by `State.today`.)

### Days off, covers and points: src/rules/cover_rules.stet
9. Only you or a team lead can change your days off, and nobody can once you've left.
10. A posted day stays with its person until someone takes it. Only an open day can be taken, nobody is given a cover that they didn't take themselves, and if two people take the same day, only the first gets it. (Also kept by `take_day` in src/covers.stet.)
11. A covered weekday moves one point, and a weekend day two, from the person who was covered to the person who covers, so the team's balances add up to zero. Nothing else moves points, except that a canceled cover's go back. A round, a disabling, an enabling or a new handover changes no balance, and gives no date to someone else. (Also kept by src/ledger.stet.)

### The history: src/rules/history_rules.stet
12. The history has every change to the order, the time zone, the handover, a day off, a cover or an ask, and every disabling and enabling. It says only what happened, and is never rewritten. Nothing is added to it, or mailed from it, unless something has changed. Nobody acts in another's name, whether that's a person's or the app's. (Also kept by src/rules/ask_rules.stet.)
13. A notice never reaches someone after one about something that happened later, unless it's a repeat. (Kept by src/notices.stet.)

### Asks: src/rules/ask_rules.stet
14. An open day lists just the teammates who are free, starting with whoever owes the most. (Kept by src/suggestions.stet.)
15. Only a free teammate is asked, and only for an open day. Whatever opens today or tomorrow, everyone who is free that day is asked at once.

## Other rules
README.md says what an open day, a free teammate, the handover and a round are, and lists the limits.

### Who may do what
- An **engineer** sees the whole team's schedule, days off, notes, balances and history. They post their own days, ask teammates to take those, and take others'.
- A **team lead** also sets the order, the time zone and the handover, invites and disables engineers, and posts days for someone who can't.
- An **admin** is a lead who also gives out roles, and can demote or disable another admin. Nobody is on call unless they're put in the order.
- Saving what's already so succeeds, as with the same zone, handover or days off and note, or disabling someone who is disabled.

### People
- An invitation that's refused for its name makes no account and sends no mail, and an earlier link to that address still works.
- An invitation can be sent again to the same address under the same name.
- A name that's already saved may be kept, even if it would now be refused. If it's "On-Call Favors", what its person does is shown as done by "On-Call Favors (a teammate)".
- When names are compared, all hyphens and dashes count as one, and so do straight and curly apostrophes. A missing space makes a different name. Names are shown as they were typed.
- A character that's drawn as nothing, such as U+FFFC, is a hidden one. A saved name that has one is compared without it.
- The history shows each person's current name, and doesn't list renames.

### The date
- The handover is a whole hour in the team's one time zone. It's written as "midnight", "9:00" or "12:00".
- A day runs from the handover on its own date until the next one, and keeps that date's name and points. "Today" and "tomorrow" mean these days. The weekend is Saturday and Sunday, and holidays are ordinary days.
- If the clocks skip the hour, the day begins as they jump, though the screens and the mail still give the usual hour. If the hour comes twice, the day begins at the first.

### Searching
- A time zone is found by any part of its name, with underscores or spaces, and the list spells it as it was typed.
- A cover is found by any words that its row shows, and by its date as 2027-03-02. The covers sort by date.

### Days off and covers
- Days off that a new order lands on open by themselves.
- Whenever today or tomorrow is open, the "On call today" card marks that day "Needs cover", for every viewer. On a phone, the card shows tomorrow only then.
- On a phone, that card is above the asks, and the other two cards are below them.
- Unless the handover is midnight, the card gives the date and hour that today ends, and the form for time off says when a day off begins.
- "Your next day" is your first day on call after today.
- Among those who owe the same, anyone who is on call the day before or after comes last, and the rest go by name.
- Days can be posted and taken from today until 365 days ahead, and up to 92 at a time.
- Time off lists a person's days in a row together if they have the same note, up to 92 to a row.
- Canceling a day off closes it if it's open, and leaves a cover that's been agreed.
- Points move when a day is taken, and not when it's worked.
- Nobody backs out of a cover alone. They post the day and stay on call until it's taken, and its points pass to whoever takes it. If that's the person whose turn it was, the favor is undone.
- A teammate can't be asked again while an ask is waiting. It ends when they answer, or the day closes or changes hands, as when its person is enabled and doesn't have it off. Answering "I can't" gives them that day off.
- The days of someone who has left stay theirs, and open, until they're taken or a new order moves them. Only leads can ask teammates to take those, and nobody can withdraw one.

### Asking around
- A round that's missed is made within a minute, until its day ends, and not after. A round that finds nothing, even for want of an order, is still that date's round.
- A round goes through the open days from today until 14 days ahead, soonest first, including leavers' days. For each, it considers the free teammates who have no ask waiting for that day.
- For today and tomorrow it asks them all. For a later day it asks the one with the lowest sum of their balance and the points of all the asks in their banner, counting those just made. Ties go by the day's list.
- A round's asks are in the history in the name "On-Call Favors", and are shown, answered and ended like any other.
- A post, a new order or a disabling that opens today or tomorrow asks as if whoever made it had pressed Ask for each free teammate. So a lead who makes it, and is free, is asked too, with no mail. An order that moves such an open day to someone else who has it off asks afresh.
- A day that stays open with the same person waits for the round, even if someone has become free for it, or a new zone or handover has made it tomorrow. So does any later day.
- The banner names who really asked, and whose day it is if that's someone else. An ask that was saved before the app kept this names the day's person.

### The order
- A new order starts today or later, with its first person, and replaces any that was to start on or after that day.
- An order that changes neither whose turn any day is, nor who is in any day's order, succeeds, and saves, records and mails nothing. The page says so. It's still refused as any other would be, as when another lead has changed the order since it was shown.
- A new order cancels the covers whose turns it moves, and their points go back. The lead confirms that first.
- A cover whose turn doesn't move stays, even if its taker is left out of the new order.
- An invitation can't be deleted once its person has been in an order. They can be disabled. If one is deleted, the history calls its person "Someone".
- A lead's new order, zone or handover may change a day that has begun. An order that starts today gives the whole day to its first person. A zone or a handover by which it's already tomorrow ends today at once, and today's cover keeps its points.
- A new order is refused if it would cancel a cover that's being worked today.
- Once there's an order, the time zone or the handover can't be changed to one by which it's still yesterday, or already the day after tomorrow. So going from midnight to 9:00 is refused at 7:00, and the lead is told to try again after 9:00.

### Mail
- You're mailed when a teammate asks you to take a day, when someone takes or declines yours, when a lead changes your days off, when your cover is canceled, and when the order, the time zone or the handover changes. Posting a day mails nobody else, unless it asks them.
- Those mails are **notices**. Each person's are sent one at a time, in the history's order, and never wait for another person's. Morning mail and invitations don't wait for them, or hold them up.
- A notice is given up if the relay refuses it for good, or if it fails three days or more after what it tells of. The next is then tried. A new notice has its person's earlier ones tried again at once.
- An ask's notice is sent only while that ask is in its teammate's banner. So it's dropped if the ask has ended, its day is over, or they're no longer free, even if they've been asked for that day again.
- A round sends each person on the team one **morning mail**, or none if there's nothing to tell them. It gives these, soonest day first:
  - each day that the round asked of them, and any ask in their banner for today or tomorrow, with whose day it is and its points;
  - that they're on call tomorrow, for whom if it's a cover, and from what hour unless that's midnight;
  - that their own open day today or tomorrow is untaken and still theirs;
  - for leads and admins, today or tomorrow if it's open, and each of the round's open days for which nobody is free.
- A morning mail that's held up leaves out what's no longer true, gains nothing, and isn't sent if nothing is left. It goes by the day, the handover and the reader's role when it's sent, so after the next handover it no longer says that they're on call tomorrow.
- An "I can't" on a leaver's day mails the leads and admins, other than whoever said it.
- Disabling or enabling someone mails everyone who is on the team afterward, except whoever did it.
- The mail about a disabling gives the leaver's next day on call, counting today, if there's one in the coming year. A mail that's held up goes by the date and the schedule when it's sent.
- Someone who has left gets no notices, even ones that were held up from before.
