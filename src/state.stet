// What the server saves. Rows are held in memory, and each change is synced to a log on disk before
// the reply is sent.
import time { Date }
import tzdata
import server/members
import server/saved_state
import server/store
import ../share/days { Handover }
import ../share/rotation { Order, Rotation }
import ./change_rules
import ./names
import ./roles { Role }
import ./row_rules { is_valid }
import ./team_clock

// A form shows the message that follows each `where`.
pub type UserName = Text
  where not it.is_blank() and it.char_count() <= 100, "Enter a name of up to 100 characters."

// `has_left` is true while their account is disabled.
pub data Profile { name: UserName, has_left: Bool = false }

pub type Note = Text where it.char_count() <= 140, "Keep the note to 140 characters."

pub data DayOff { note: Note }

// The taker is on call in place of the owner, whose turn it is. If the day is passed on, only the
// taker changes.
pub data Cover { day: Date, owner_id: Text, taker_id: Text } where owner_id != taker_id

// The asker is the person whose day it is, and the sender is whoever asked, for them or not.
// Earlier releases didn't save the sender.
pub data Ask { asker_id: Text, sender_id: Text? = none }

pub data Span { person_id: Text, first: Date, last: Date }

pub type Event =
  | set_order(Order)
  | set_zone(Text)
  | posted(Span)
  | withdrew(Span)
  | asked(day: Date, asker_id: Text, teammate_id: Text)
  | declined(day: Date, asker_id: Text)
  | took(day: Date, asker_id: Text)
  | canceled_cover(Cover)
  | disabled(person_id: Text)
  | enabled(person_id: Text)
  | set_handover(Handover)

pub data Entry { at: Moment, actor_id: Text, event: Event }

// The app as an actor or a sender. It's the `user_id` of a change that nobody called for.
pub const app_id = ""

pub data Round { at: Moment }

// The whole team may see all of this. Email addresses are kept apart, with the accounts.
pub type State {
  pub profiles: store.Table<Text, Profile> = store.Table(),  // by account id
  pub rotation: Rotation = Rotation {},
  pub zone: Text = "UTC",
  pub handover: Handover = 0,
  pub days_off: store.Table<(Date, Text), DayOff> = store.Table(),  // by day and account id
  pub covers: store.Table<Date, Cover> = store.Table(),  // by day, so that no day has two
  pub asks: store.Table<(Date, Text), Ask> = store.Table(),  // by day and who was asked
  pub history: store.Table<Text, Entry> = store.Table(),  // oldest first
  pub rounds: store.Table<Date, Round> = store.Table(),  // by date, so that no date has two
  pub unsent: store.Table<(Text, Text), ()> = store.Table(),  // notices, by account and entry id
}

pub State is store.Tables

// The screens, the mail, the round and the rules all ask this, so they agree on which day it is.
pub fn State.today(self, now: Moment) -> Date { team_clock.day_in(@zone, @handover, now) }

pub const database = saved_state.Database<State>.new()

// Users sign in with an email address that they've shown is theirs. Their session is in a cookie.
pub const store_options: saved_state.Options = saved_state.Options {
  members: members.Options {
    token_transport: :cookie,
    names: :confirmed_emails,
    top_role: Role.admin.rank(),  // so that an admin who leaves can be removed by another
  },
}

pub State is saved_state.Stored {
  keeps_members = true
  keeps_jobs = true
  staff_role = Role.lead.rank()  // The lowest rank for an export that takes `Staff`.

  // This runs after every change, and nothing is saved if a rule is broken. Each `proved require`
  // also shows that no mutation can break its rule.
  fn rules(before: State, after: State, edit tx: saved_state.Tx) {
    // A new field won't compile until it's listed here.
    State {
      profiles,
      rotation,
      zone,
      handover,
      days_off,
      covers,
      asks,
      history,
      rounds,
      unsent: _,
    } = after

    is_lead = tx.role >= Role.lead.rank()
    is_round = not rounds.all_changes(before.rounds, (_, _, _) => false)
    today = before.today(tx.now)

    only_due = rounds.all_changes(before.rounds, (date, _, _) => {
      date == today and team_clock.is_round_due(before, tx.now)
    })

    kept_one_round = tx.keeps_rule("a day gets one round, from 8:00 or a later handover", only_due)
    proved require kept_one_round

    kept_only_asking =
      tx.keeps_rule("a round only asks", not is_round or change_rules.only_adds_asks(before, after))
    proved require kept_only_asking

    kept_apps_rounds =
      tx.keeps_rule("only the app makes a round", not is_round or tx.user_id == app_id)
    proved require kept_apps_rounds

    only_people =
      history.all_new_values(before.history, entry => entry.actor_id, id => id != app_id)
    kept_apps_name = tx.keeps_rule("only a round acts in the app's name", is_round or only_people)
    proved require kept_apps_name

    only_own_profile = profiles.all_changes(before.profiles, (id, _, _) => id == tx.user_id)
    kept_own_profile =
      tx.keeps_rule("only a lead changes someone else's profile", is_lead or only_own_profile)
    proved require kept_own_profile

    plain_names = profiles.all_new_values(before.profiles, it => it.name, it => names.is_plain(it))
    kept_plain_names = tx.keeps_rule("a new name has nothing hidden in it", plain_names)
    proved require kept_plain_names

    kept_own_name = tx.keeps_rule(
      "nobody is given a teammate's name",
      change_rules.makes_no_namesake(before, after, tx.user_id),
    )
    proved require kept_own_name

    same_team = profiles.all_changes(before.profiles, (_, old_profile, new_profile) => {
      old_profile?.has_left == new_profile?.has_left
    })

    kept_team = tx.keeps_rule("only a lead changes who is on the team", is_lead or same_team)
    proved require kept_team

    keeps_turns_and_covers =
      rotation == before.rotation and covers.all_changes(before.covers, (_, _, _) => false)
    nobody_left_or_returned = change_rules.nobody_leaves_or_returns(before, after)
    kept_turns_and_covers = tx.keeps_rule(
      "disabling or enabling someone leaves the order and the covers",
      nobody_left_or_returned or keeps_turns_and_covers,
    )
    proved require kept_turns_and_covers

    // This is only guarded, since a proof can't see what the library does to an account.
    tx.guard_rule(
      "each account has a profile, which has left just while it's disabled",
      change_rules.profiles_match_accounts(after, tx.members),
    )

    kept_leads = tx.keeps_rule(
      "only a lead sets the order, the time zone or the handover",
      is_lead
        or (rotation == before.rotation and zone == before.zone and handover == before.handover),
    )
    proved require kept_leads

    kept_past_turns = tx.keeps_rule(
      "a new order leaves the days that are over",
      change_rules.only_adds_order(before.rotation, rotation, today),
    )
    proved require kept_past_turns

    kept_on_team = tx.keeps_rule(
      "a new order names only people who are on the team",
      rotation == before.rotation or change_rules.newest_order_has_no_leavers(after),
    )
    proved require kept_on_team

    kept_date = tx.keeps_rule(
      "by a new time zone or handover it's today or tomorrow",
      (zone == before.zone and handover == before.handover)
        or rotation.orders.is_empty()
        or 0 <= time.days_between(today, after.today(tx.now)) <= 1,
    )
    proved require kept_date

    kept_points = tx.keeps_rule(
      "a new handover leaves the order and the covers",
      handover == before.handover or keeps_turns_and_covers,
    )
    proved require kept_points

    only_own_days =
      days_off.all_changes(before.days_off, (key, _, _) => { is_lead or key.1 == tx.user_id })
    kept_own_days = tx.keeps_rule("only you or a lead can change your days off", only_own_days)
    proved require kept_own_days

    only_teammates_days = days_off.all_changes(before.days_off, (key, _, _) => {
      before.profiles.get(key.1)?.has_left == false
    })

    kept_leavers_days = tx.keeps_rule("nobody changes a leaver's days off", only_teammates_days)
    proved require kept_leavers_days

    only_taken = covers.all_changes(before.covers, (day, _, _) => {
      (day >= today and change_rules.is_taken(before, after, day, tx.user_id))
        or (day > today and is_lead and change_rules.is_needless_cover_removed(before, after, day))
    })

    kept_takers = tx.keeps_rule(
      "a cover changes only if a free teammate takes the open day, or its turn moves",
      only_taken,
    )
    proved require kept_takers

    right_owners = covers.all_changes(before.covers, (day, _, new_cover) => {
      cover = new_cover else return true
      cover.day == day and rotation.turn(day) == cover.owner_id
    })

    kept_owners = tx.keeps_rule("a cover is owed by the person whose turn it is", right_owners)
    proved require kept_owners

    kept_no_strays = tx.keeps_rule(
      "a new order leaves no cover on a turn that has moved",
      rotation == before.rotation or change_rules.covers_match_turns(after, today),
    )
    proved require kept_no_strays

    only_own_asks =
      asks.all_new_values(before.asks, ask => ask.asker_id, id => is_lead or id == tx.user_id)
    kept_own_asks =
      tx.keeps_rule("only you, a lead or a round can ask for you", is_round or only_own_asks)
    proved require kept_own_asks

    signed_asks = asks.all_changes(before.asks, (_, _, new_ask) => {
      ask = new_ask else return true
      ask.sender_id == tx.user_id
    })

    kept_senders = tx.keeps_rule("a new ask names who really asked", signed_asks)
    proved require kept_senders

    live_asks = change_rules.leaves_no_lapsed_ask(before, after)  // It's proved below.
    tx.guard_rule("an ask ends when its day closes or changes hands", live_asks)

    fair_asks = asks.all_changes(before.asks, (key, _, new_ask) => {
      new_ask is none or change_rules.could_take(after, key.1, key.0, today)
    })

    kept_fair_asks = tx.keeps_rule("only a free teammate is asked, for an open day", fair_asks)
    proved require kept_fair_asks

    only_appended = history.all_changes(before.history, (_, old_entry, new_entry) => {
      old_entry is none and new_entry?.actor_id == tx.user_id
    })

    kept_history = tx.keeps_rule("the history is only added to, in your own name", only_appended)
    proved require kept_history

    true_entries = history.all_changes(before.history, (_, _, new_entry) => {
      entry = new_entry else return true
      entry.at == tx.now and change_rules.has_happened(before, after, entry)
    })

    tx.guard_rule("a new entry in the history is true", true_entries)  // It's proved below.

    kept_recorded = tx.keeps_rule(
      "a change to the schedule adds to the history",
      history.size() > before.history.size() or change_rules.leaves_schedule(before, after),
    )
    proved require kept_recorded

    only_news = history.all_changes(before.history, (_, _, new_entry) => {
      entry = new_entry else return true
      change_rules.is_news(before, after, entry.event)
    })

    kept_quiet = tx.keeps_rule("nothing is recorded unless something has changed", only_news)
    proved require kept_quiet

    kept_leavers_recorded = tx.keeps_rule(
      "each disabling and enabling is in the history",
      change_rules.records_leaving_and_returning(before, after),
    )
    proved require kept_leavers_recorded

    all_asked = change_rules.asks_at_short_notice(before, after, today)  // It's proved below.
    tx.guard_rule("whatever opens today or tomorrow asks everyone who is free", all_asked)

    if not tx.skips_proof {
      proved require if is_valid(before) { live_asks }
      proved require if is_valid(before) { true_entries }
      proved require if is_valid(before) { all_asked }
      proved require if is_valid(before) {
        change_rules.does_no_harm(before, after, today, tx.user_id)
      }

      proved require nobody_left_or_returned or change_rules.moves_no_day_or_point(before, after)
      proved require handover == before.handover
        or change_rules.moves_no_day_or_point(before, after)
      proved require not is_round or change_rules.moves_no_day_or_point(before, after)
      proved require not is_round or change_rules.is_first_round_of(before, after, today)

      // So no mutation is ever stopped by the guards below.
      proved require if is_valid(before) { is_valid(after) }
    }
  }

  // These run after every change too, and on all the rows when a new release starts.
  fn invariants(before: State, after: State, edit checks: saved_state.Checks) {
    State { profiles, rotation, zone, covers, .. } = after
    has_same_orders = rotation == before.rotation

    checks.guard_rule(
      "an order names nobody twice, and nobody who has no profile",
      has_same_orders or row_rules.orders_pass(after),
    )

    covers_are_sound = if has_same_orders {
      covers.all_changes(before.covers, (day, _, _) => row_rules.cover_passes(after, day))
    } else {
      row_rules.covers_pass(after)
    }

    checks.guard_rule(
      "a cover is of its day's turn, by someone who has been in an order",
      covers_are_sound,
    )

    checks.guard_rule(
      "everyone who has been in an order keeps a profile",
      profiles.all_changes(
        before.profiles,
        (id, _, _) => profiles.has(id) or not rotation.has_named(id),
      ),
    )

    // Every query and change would panic otherwise, including the one that could put it right.
    kept_zone = checks.keeps_rule(
      "the time zone is a known one",
      zone == before.zone or tzdata.load(zone) is not none,
    )
    proved require kept_zone

    // So a release doesn't start on rows that aren't valid.
    proved require if is_valid(before) and checks.have_passed() { is_valid(after) }
  }
}
