// What the server saves. Rows are held in memory, and each change is synced to a log on disk before
// the reply is sent.
import time { Date }
import server/members
import server/saved_state
import server/store
import ../share/days { Handover }
import ../share/rotation { Order, Rotation }
import ./roles { Role }
import ./rules/ask_rules
import ./rules/cover_rules
import ./rules/history_rules
import ./rules/order_rules
import ./rules/people_rules
import ./rules/round_rules
import ./rules/row_rules { is_valid }
import ./team_clock

// A form shows the message that follows each `where`.
pub type UserName = Text
  where not it.is_blank() and it.char_count() <= 100, "Enter a name of up to 100 characters."

// `has_left` is true while their account is disabled.
pub data Profile { name: UserName, has_left: Bool = false }

pub type Note = Text where it.char_count() <= 140, "Keep the note to 140 characters."

// A day, and the id of the person who has it off. This and AskKey are saved as tuples, so take one
// apart by a pattern that names its parts.
pub type DayOffKey = (Date, Text)

pub data DayOff { note: Note }

// The taker is on call in place of the owner, whose turn it is. If the day is passed on, only the
// taker changes.
pub data Cover { day: Date, owner_id: Text, taker_id: Text } where owner_id != taker_id

// A day, and the id of the teammate who is asked to take it.
pub type AskKey = (Date, Text)

// Here and in Event, `asker_id` is the saved name for the day's holder, who is the person on call,
// even if they didn't ask. The sender is whoever did, which earlier releases didn't save.
pub data Ask { asker_id: Text, sender_id: Text? = none }

pub data Span { person_id: Text, first: Date, last: Date }

pub type Event =
  | set_order(Order)
  | set_zone(Text)
  | posted(Span)
  | withdrew(Span)
  | asked(day: Date, asker_id: Text, teammate_id: Text)
  | declined(day: Date, asker_id: Text)
  | took(day: Date, asker_id: Text)
  | canceled_cover(Cover)
  | disabled(person_id: Text)
  | enabled(person_id: Text)
  | set_handover(Handover)

pub data Entry { at: Moment, actor_id: Text, event: Event }

// The app as an actor or a sender. It's the `user_id` of a change that nobody called for.
pub const app_id = ""

pub data Round { at: Moment }

// The whole team may see all of this. Email addresses are kept apart, with the accounts.
pub type State {
  pub profiles: store.Table<Text, Profile> = store.Table(),  // by account id
  pub rotation: Rotation = Rotation {},
  pub zone: Text = "UTC",
  pub handover: Handover = 0,
  pub days_off: store.Table<DayOffKey, DayOff> = store.Table(),
  pub covers: store.Table<Date, Cover> = store.Table(),  // by day, so that no day has two
  pub asks: store.Table<AskKey, Ask> = store.Table(),
  pub history: store.Table<Text, Entry> = store.Table(),      // oldest first
  pub rounds: store.Table<Date, Round> = store.Table(),       // by date, so that no date has two
  pub unsent: store.Table<(Text, Text), ()> = store.Table(),  // notices, by account and entry id
}

pub State is store.Tables

// The screens, the mail, the round and the rules all ask this, so they agree on which day it is.
pub fn State.today(self, now: Moment) -> Date { team_clock.day_in(@zone, @handover, now) }

pub const database = saved_state.Database<State>.new()

// Users sign in with an email address that they've shown is theirs. Their session is in a cookie.
pub const store_options: saved_state.Options = saved_state.Options {
  members: members.Options {
    token_transport: :cookie,
    names: :confirmed_emails,
    top_role: Role.admin.rank(),  // so that an admin who leaves can be removed by another
  },
}

pub State is saved_state.Stored {
  keeps_members = true
  keeps_jobs = true
  staff_role = Role.lead.rank()  // The lowest rank for an export that takes `Staff`.

  // This runs after every change, and nothing is saved if a rule is broken. The files in rules/
  // follow the headings in NOTES.md, and give its numbers. A `proved require` there never runs, but
  // has `stet prove` show that no change can break its rule.
  fn rules(before: State, after: State, edit tx: saved_state.Tx) {
    // A new field won't compile until it's listed here, as a reminder to give it rules.
    State {
      profiles: _,
      rotation: _,
      zone: _,
      handover: _,
      days_off: _,
      covers: _,
      asks: _,
      history: _,
      rounds: _,
      unsent: _,
    } = after

    today = before.today(tx.now)
    is_lead = tx.role >= Role.lead.rank()
    is_round = round_rules.makes_round(before, after)

    round_rules.check(before, after, edit tx, today, is_round)
    people_rules.check(before, after, edit tx, is_lead)
    order_rules.check(before, after, edit tx, today, is_lead)
    cover_rules.check_days_off(before, after, edit tx, is_lead)
    cover_rules.check_points(before, after, edit tx, is_round)
    cover_rules.check_covers(before, after, edit tx, today, is_lead)
    history_rules.check(before, after, edit tx, is_round)
    ask_rules.check(before, after, edit tx, today, is_lead, is_round)

    // So no change is ever stopped by the invariants' guards.
    if not tx.skips_proof {
      proved require if is_valid(before) { is_valid(after) }
    }
  }

  // These run after every change too, and on all the rows when a new release starts.
  fn invariants(before: State, after: State, edit checks: saved_state.Checks) {
    row_rules.check(before, after, edit checks)

    // So a release doesn't start on rows that aren't valid.
    proved require if is_valid(before) and checks.have_passed() { is_valid(after) }
  }
}
