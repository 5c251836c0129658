// Mails people about what others have done that affects their days. A notice is queued in the
// change that causes it, so a crash can't lose one.
//
// Jobs run in any order, so each person's notices wait in line in `State.unsent`, which has them in
// the history's order. Only the first in a line has a job.
import json { Json }
import logging
import server/backend { Tx }
import server/jobs
import server/members { Members }
import ../share/words
import ./access
import ./account
import ./asks
import ./history
import ./mail_settings { Mailer }
import ./schedule
import ./schedule_mail { Letter }
import ./state { database, Event, State }
import ./team

const give_up_after = 72h

pub data Notice { entry_id: Text, to_id: Text }

pub Notice is Json { is_saved = true }

pub data Notices {}

pub Notices is jobs.Queue {
  name = "notices"
  Value = Notice
}

pub fn queue(edit db: State, edit tx: Tx, entry_id: Str, event: Event) {
  for to_id in affected_by(db, tx.members, event) {
    if to_id != tx.user_id and team.is_on_team(db, to_id) {
      db.unsent.put((to_id, entry_id), ())
      if (Notices {}).count_for(tx, to_id) == 0 {
        start_next(db, edit tx, to_id)
      } else {
        Notices {}.retry_now_for(edit tx, to_id)  // The relay may be back since the last try.
      }
    }
  }
}

// Gives a job to the first notice in their line, if there is one.
pub fn start_next(db: State, edit tx: Tx, to_id: Str) {
  (_, entry_id) = db.unsent.all().under(to_id).limit(1).keys().first() else return
  Notices {}.add(edit tx, to_id, Notice { entry_id, to_id })
}

fn affected_by(db: State, members: Members, event: Event) -> List<Text> {
  match event {
    :set_order(_) | :set_zone(_) | :set_handover(_) | :disabled(_) | :enabled(_) =>
      db.profiles.all().keys()
    :posted(span) | :withdrew(span) => [span.person_id]
    :asked(_, _, teammate_id) => [teammate_id]
    :declined(_, holder_id) if not team.is_on_team(db, holder_id) => leads(members)
    :declined(_, holder_id) | :took(_, holder_id) => [holder_id]
    :canceled_cover(cover) => [cover.owner_id, cover.taker_id]
  }
}

fn leads(members: Members) -> List<Text> {
  members.list().items.filter(member => access.is_lead(member.role)).map(member => member.id)
}

table next_step(event: Event) -> Str {
  :asked(_, _, _) => "Take it, or say that you can't"
  :declined(_, _) => "See whom to ask next"
  else            => "See your days on call"
}

// Sends notices until the server stops.
pub fn send_all(mailer: Mailer) {
  // A job that the queue gave up would leave the rest of its line waiting, so `send` decides that.
  options = jobs.Options { give_up: :not_ever, max_concurrent_per_owner: 1 }
  Notices {}.run(
    database,
    :one_peer,
    job => send(mailer, job.value),
    (db, tx, notice, _) => {
      db.unsent.remove((notice.to_id, notice.entry_id))
      start_next(db, edit tx, notice.to_id)
    },
    options,
  )
}

// This fails only if the notice should be tried again.
fn send(mailer: Mailer, notice: Notice) {
  db = database.state()
  if not team.is_on_team(db, notice.to_id) { return }  // They've left since it was queued.
  entry = db.history.get(notice.entry_id) else panic("the history keeps every entry")
  if is_ended_ask(db, notice.entry_id, entry.event, Clock.now()) { return }
  member = database.members().get(notice.to_id) else return  // Their invitation was deleted.
  headline = history.sentence(db, entry)
  news = "{headline}.{next_day_of_leaver(db, entry.event, Clock.now())}"
  letter = Letter { headline, news, next_step: next_step(entry.event) }
  verdict = schedule_mail.try_send(mailer, member.name, letter)
  is_hopeless = verdict is :give_up(_, _) or Clock.now() >= entry.at + give_up_after
  jobs.require_sent(verdict) catch e {
    if not is_hopeless { fail e }
    logging.error("gave up on a notice to {notice.to_id}: {e}")
  }
}

// If they've been asked for that day again, the ask in their banner is the later one.
fn is_ended_ask(db: State, entry_id: Str, event: Event, now: Moment) -> Bool {
  :asked(day, _, id) = event else return false
  if day < db.today(now) or not asks.awaits_answer(db, id, day) { return true }
  for later in db.history.all().after(entry_id) {
    if later.value().event is :asked(later_day, _, later_id)
        and (later_day, later_id) == (day, id) {
      return true
    }
  }

  false
}

// This is worked out as the mail is sent, so that one that was held up doesn't give a day that's
// over or has been taken.
fn next_day_of_leaver(db: State, event: Event, now: Moment) -> Text {
  :disabled(id) = event else return ""
  day = schedule.days_ahead(db, id, db.today(now)).first() else return ""
  " {account.name_of(db, id)}'s next day on call is {words.day(day)}."
}
