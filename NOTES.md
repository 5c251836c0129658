# Notes

## Open questions
The brief is silent on these. Each says what the app does until the owner decides otherwise.

- **Who answers on the day of someone who has left?** They stay "on call" until a teammate takes it, so really nobody may. Their days are shown as open, but nobody is mailed, and those days have no Ask button. The alternative is to refuse to disable someone until a new order leaves them out, which would delay locking them out.
- **Should disabling someone be in the history?** It isn't, and they aren't told. So a lead can disable an engineer, take their weekend and enable them again, and the history shows only the take. Recording it adds a kind of entry that earlier releases can't read.
- **What if the machine's clock is set back past midnight?** Yesterday is today again, and can be taken, despite rule 7. Never letting the date go back would stop that, but a clock that once ran a year fast would then lock a year of days.
- **May a lead change a day that has begun?** Yes. An order that starts today gives the whole day to its first person, unless it's covered. A zone where it's already tomorrow ends today at once, and today's cover keeps its points. The alternative is that both wait for midnight.
- **Should there be a limit on what one person can do in a day?** There's none. An engineer with a script could bury the history, or flood a teammate's mail by posting, asking and withdrawing, until a lead disables them.
- **What happens to a cover when a new order gives its day to someone else?** The favor is no longer needed, so it's canceled and its points go back. The lead confirms that first, and both people are told.
- **Do points move when a day is taken, or once it's been worked?** When it's taken, so that the next request goes to someone else.
- **Can someone back out of a cover?** Not alone. They post the day, and stay on call until a teammate takes it.
- **When does a day begin?** At midnight in the team's one time zone. The weekend is Saturday and Sunday, and holidays count as ordinary days.
- **What becomes of the balance of someone who leaves?** It stays on the list, since the total has to stay zero.
- **May two people have the same name?** Only if a lead invites the second under it. The history shows each person's current name and doesn't list renames, and a look-alike such as a Cyrillic "а" counts as a different letter. Letting only leads change names would close that too.

## Rules that must always hold
1. Every day has exactly one person on call, from the day that the rotation starts. A posted day stays with its person until someone takes it.
2. If two people take the same day, only the first gets it.
3. A covered weekday moves one point, and a weekend day two, from the person who was covered to the person who covers. Nothing else moves points, except that a canceled cover's go back.
4. The team's balances add up to zero.
5. Nobody is given a cover that they didn't take themselves, and nobody's day is taken unless it's open.
6. An open day lists just the teammates who are free, starting with whoever owes the most.
7. Nobody can change who was on call on a day that's over.
8. Only a team lead sets the order or the time zone.
9. Only you or a team lead can change your days off.
10. The history says only what happened and is never rewritten, and nobody acts in another's name.
11. Only people who were invited see anything, and only leads see email addresses.
12. An order names nobody twice, and only people who are on the team when it's set. Everyone whom an order or a cover names keeps a profile.
13. Only a team lead changes who is on the team, and someone has left just while their account is disabled.
14. Every change to the order, the time zone, a day off, a cover or an ask is in the history.
15. Nobody gives themselves the name of a teammate, past or present, whatever its case or spacing. A new name is one line, with no hidden characters.

## Other rules

### Who may do what
- An **engineer** sees the whole team's schedule, days off, notes, balances and history. They post their own days, ask teammates to take those, and take others'.
- A **team lead** also sets the order and the time zone, invites and disables engineers, and posts days for someone who can't.
- An **admin** is a lead who also gives out roles. Nobody is on call unless they're put in the order.

### Days off and covers
- A day is **open** when the person on call has it off, or their account is disabled. So days off that a new order lands on open by themselves.
- Someone is **free** on a day if they're in that day's order, don't have it off, and aren't disabled. Only they can take it.
- Among those who owe the same, anyone who is on call the day before or after comes last, and the rest go by name.
- Days can be posted and taken from today until 365 days ahead, and up to 92 at a time.
- Canceling a day off closes it if it's open, and leaves a cover that's been agreed.
- A cover can be posted again, and its points pass to whoever takes it. If that's the person whose turn it was, the favor is undone.
- A teammate can't be asked again while an ask is waiting. It ends when they answer, or the day closes or changes hands. Answering "I can't" gives them that day off.

### The order
- A new order starts today or later, with its first person, and replaces any that was to start on or after that day.
- A cover whose turn doesn't move stays, even if its taker is left out of the new order.
- An invitation can't be deleted once its person has been in an order. They can be disabled. If one is deleted, the history calls its person "Someone".
- A new order can't cancel a cover that's being worked today.
- Once there's an order, the time zone can't be changed to one where it's still yesterday, or already the day after tomorrow.

### Mail
- You're mailed when you're asked to take a day, when someone takes or declines yours, when a lead changes your days off, when your cover is canceled, and when the order or the time zone changes. Posting a day mails nobody else.
- Someone who has left gets no notices, even ones that were held up from before.
