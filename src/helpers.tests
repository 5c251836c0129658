// What the scenes share. They start the server with `play`, from main.tests. A day is a day of
// March 2027, so 32 is April 1.
import calls { Edit, ExportCall, Seen }
import test_tabs { BrowserTab }
import time
import server/scenarios {
  Checkpoint, Reply, TestClient, anonymous, as_user, becomes_true, checkpoint, last_as_reply, wait,
}
import ../share/days { Handover, march }
import ../share/rotation { Order }
import ../share/words
import ./account { UserName }
import ./asks
import ./balances
import ./calendar
import ./covers
import ./history
import ./open_days
import ./orders
import ./people
import ./reset
import ./roles { Role }
import ./team
import ./time_off { Note }

// ## Time

pub fn utc(time_in_2027: Str) -> Moment { time.parse("2027-{time_in_2027}:00Z") else never }

pub fn wait_until(time_in_2027: Str) { wait(utc(time_in_2027) - Clock.now()) }

// ## People

// Someone who is signed in, whatever their role.
pub data Caller { client: TestClient, id: Text }

// `Server.FILE.NAME(…)` makes the call that the page would. This sends it and returns the result,
// or fails as it would on the page.
pub fn Caller.send<T: Owned>(self, call: ExportCall<T>) -> T { @client.send(call) }

// The same, but it returns the whole reply, even of a refusal.
pub fn Caller.post_call<T: Owned>(self, call: ExportCall<T>) -> Reply { @client.post_call(call) }

pub fn Caller.open_tab(self, address: Str) -> BrowserTab { @client.open_tab(address) }

// The settings in `play` add an admin, who is `signed_in("admin")`.
pub fn signed_in(name: Str) -> Caller {
  signing_in = Server.account.sign_in("{name}@example.com", "a-password")
  client = as_user(name).with_login(anonymous().post_call(signing_in))
  Caller { id: client.send(Server.team.viewer()).me.id, client }
}

pub fn sign_in_by_form(tab: BrowserTab, name: Str, password: Str) {
  tab.type("Email", "{name}@example.com")
  tab.type("Password", password)
  tab.click("Sign in")
}

// The admin invites them, and they choose a password and sign in.
pub fn invited(name: Str, role: Role = :engineer) -> Caller {
  (admin, since) = (signed_in("admin"), checkpoint())
  admin.send(Server.people.invite(name, "{name}@example.com", role))
  anonymous().send(Server.reset.set_password(mailed_code(name, since), "a-password"))
  signed_in(name)
}

// This finds an account by its address, even if its invitation hasn't been accepted.
pub fn id_of(lead: Caller, name: Str) -> Text {
  everyone = lead.send(Server.people.list())
  copy (everyone.first_where(it => it.email == "{name}@example.com") else panic("not listed")).id
}

pub data Crew { admin: Caller, ann: Caller, bo: Caller, cy: Caller, lee: Caller }

// The team that most scenes use, just after 9:00 on Monday, March 1, whose round is over. Lee is a
// lead, and the admin isn't in the order, which gives these turns:
//
//     Mon     Tue     Wed     Thu     Fri     Sat     Sun
//     1 ann   2 bo    3 cy    4 lee   5 ann   6 bo    7 cy
//     8 lee   9 ann   10 bo   11 cy   12 lee  13 ann  14 bo
pub fn crew() -> Crew {
  (ann, bo, cy) = (invited("ann"), invited("bo"), invited("cy"))
  (lee, admin) = (invited("lee", :lead), signed_in("admin"))
  set_order(admin, 1, [ann.id, bo.id, cy.id, lee.id])
  Crew { admin, ann, bo, cy, lee }
}

// The crew at 13:00 that Monday, just after Lee has set the handover.
pub fn crew_handing_over_at(hour: Handover) -> Crew {
  everyone = crew()
  wait_until("03-01T13:00")
  move_handover(everyone.lee, hour)
  everyone
}

// ## What they do

pub fn rename_to(person: Caller, name: UserName) -> Text {
  person.send(Server.account.rename(Edit.of(person.send(Server.account.my_name()), name)))
}

pub fn disable(lead: Caller, person: Caller) {
  lead.send(Server.people.set_disabled(person.id, true))
}

pub fn enable(lead: Caller, person: Caller) {
  lead.send(Server.people.set_disabled(person.id, false))
}

pub fn set_order(lead: Caller, starts: Int, people: List<Text>, canceling: [Int] = []) {
  order_count: Int = lead.send(Server.orders.plan()).rotation.orders.size
  _ = lead.send(
    Server.orders.set(
      Order { starts: march(starts), people },
      Seen.of(order_count),
      canceling.map(march),
    )
  )
}

pub fn move_to_zone(lead: Caller, zone: Str) { lead.send(Server.team.set_zone(zone)) }

pub fn move_handover(lead: Caller, hour: Handover) { lead.send(Server.team.set_handover(hour)) }

// Here and below, `by` is someone who does it for them.
pub fn post_days(
  person: Caller,
  first: Int,
  last: Int? = none,
  note: Note = "",
  by: Caller? = none,
) {
  (by else person).send(Server.time_off.post(person.id, march(first), march(last else first), note))
}

pub fn cancel_days(person: Caller, first: Int, last: Int? = none, by: Caller? = none) {
  (by else person).send(Server.time_off.cancel(person.id, march(first), march(last else first)))
}

pub fn withdraw_day(holder: Caller, day: Int, by: Caller? = none) {
  (by else holder).send(Server.time_off.withdraw(holder.id, march(day)))
}

pub fn ask_for(holder: Caller, teammate: Caller, day: Int, by: Caller? = none) {
  (by else holder).send(Server.asks.ask(march(day), holder.id, teammate.id))
}

pub fn decline_from(teammate: Caller, holder: Caller, day: Int) {
  teammate.send(Server.asks.decline(march(day), holder.id))
}

pub fn take_from(taker: Caller, holder: Caller, day: Int) {
  taker.send(Server.covers.take_day(march(day), holder.id))
}

pub fn cover_for(taker: Caller, holder: Caller, day: Int) {
  post_days(holder, day)
  take_from(taker, holder, day)
}

// ## What they see

// Gives the team's day and who is on call, as in "Mon, Mar 1: ann".
pub fn on_call_now(viewer: Caller) -> Text {
  today = viewer.send(Server.calendar.summary()).today
  "{words.day(today.date)}: {today.on_call?.name else "nobody"}"
}

// Describes each absence as "ann 4-9 open 5 bo:9", if Bo covers the 9th.
pub fn absences(viewer: Caller) -> List<Text> {
  viewer.send(Server.time_off.upcoming()).map(absence => {
    open = absence.open.map(day => "{day.day}").join(",")
    covered = absence.covered.map(it => " {it.taker.name}:{it.day.day}").join("")
    "{absence.person.name} {absence.first.day}-{absence.last.day} open {open}{covered}"
  })
}

// Describes each open day as "9: cy, lee", with its free teammates in order.
pub fn suggested(viewer: Caller) -> List<Text> {
  viewer.send(Server.open_days.list(9)).soonest.map(open => {
    "{open.day.day}: {open.free.map(it => it.person.name).join(", ")}"
  })
}

// The days of March that are in their banner.
pub fn banner(person: Caller) -> List<Int> {
  person.send(Server.asks.waiting()).map(request => Int(request.day.day))
}

// Lists the balances that aren't zero, as "ann -1, bo 1".
pub fn owing(viewer: Caller) -> Text {
  uneven = viewer.send(Server.balances.standings()).filter(it => it.balance != 0)
  uneven.map(it => "{it.person.name} {it.balance}").join(", ")
}

// What has happened since the crew's order was set, oldest first.
pub fn story(viewer: Caller) -> List<Text> {
  viewer.send(Server.history.newest(none)).happenings.reversed()[1..].map(it => it.sentence)
}

// ## Mail

// Long enough for all that's queued to be sent, if the relay is up.
pub fn wait_for_mail() { wait(1m) }

// A point from which to read mail, with nothing from before it still to come.
pub fn after_quiet() -> Checkpoint {
  wait_for_mail()
  checkpoint()
}

// The mail that they've been sent so far, oldest first. Each is given as its first paragraph, on
// one line, which leaves out the closing link.
pub fn inbox(name: Str, since: Checkpoint) -> List<Text> {
  since.outgoing_calls("MAIL {name}@example.com").map(sent => {
    last_as_reply([sent]).body.cut_text("\n\n").0.replace("\n", " ")
  })
}

// The crew's inboxes one after another, with each mail as "bo: One line. Another."
pub fn all_mail(since: Checkpoint) -> List<Text> {
  ["admin", "ann", "bo", "cy", "lee"].flat_map(name => {
    inbox(name, since).map(mail => "{name}: {mail}")
  })
}

// Waits for a link to choose a password, and returns the code that the newest one ends in.
pub fn mailed_code(name: Str, since: Checkpoint) -> Text {
  expect becomes_true(20s, () => not inbox(name, since).is_empty())
  link = inbox(name, since).last() else never
  Text(link.cut('#').1 else panic("the mail has no code"))
}

// ## Rounds

// `asked` is what the history gained, with each of the app's asks as "cy Tue, Mar 9 for ann".
pub data Morning { asked: List<Text>, mail: List<Text> }

pub fn watch(viewer: Caller, meanwhile: fn()) -> Morning {
  (earlier, since) = (story(viewer).size, checkpoint())
  meanwhile()
  wait_for_mail()
  Morning {
    asked: story(viewer)[earlier..]
      .map(it => it.replace("On-Call Favors asked ", "").replace(" to take", "")),
    mail: all_mail(since),
  }
}

// Waits for the round on this day of March.
pub fn morning(viewer: Caller, day: Int) -> Morning {
  wait_until("03-{day.zero_pad(2)}T07:59")
  watch(viewer, () => wait(1m))
}
