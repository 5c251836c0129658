// The one mail that a round sends each person. Its items are chosen in the round's own change, and
// put to the same test again as it's sent, so a mail that's held up says only what's still true.
import json { Json }
import time { Date }
import server/backend { Tx }
import server/jobs
import ../share/days
import ../share/words
import ./access
import ./account { name_of }
import ./asks
import ./mail_settings { Mailer }
import ./schedule { is_open, on_call }
import ./schedule_mail { Letter }
import ./state { AskKey, database, State }
import ./team

type Topic = asked | still_yours | on_call_tomorrow | open | nobody_free

Topic is Json

data Item { day: Date, topic: Topic }

Item is Json

data MorningMail { to_id: Text, items: List<Item> }

MorningMail is Json { is_saved = true }

data MorningMails {}

MorningMails is jobs.Queue {
  name = "morning_mails"
  Value = MorningMail
}

data Reader { id: Text, is_lead: Bool }

// `just_asked` has each ask that this round has made.
pub fn queue(db: State, edit tx: Tx, today: Date, just_asked: [AskKey]) {
  accounts = tx.members.list().items
  for member in accounts {
    reader = Reader { id: member.id, is_lead: access.is_lead(member.role) }
    items = items_for(db, reader, today, just_asked)
    if not items.is_empty() {
      MorningMails {}.add(edit tx, member.id, MorningMail { to_id: member.id, items })
    }
  }
}

fn items_for(db: State, reader: Reader, today: Date, just_asked: [AskKey]) -> List<Item> {
  // No open day comes without a warning to its person and to the leads.
  claim every day: Date {
    if 0 <= time.days_between(today, day) <= 1
        and is_open(db, day)
        and team.is_on_team(db, reader.id) {
      result.has(Item { day, topic: :open }) == reader.is_lead
        and result.has(Item { day, topic: :still_yours }) == (on_call(db, day) == reader.id)
    }
  }

  worth_telling = every_item(days.of_round(today)).filter(item => {
    days.is_today_or_tomorrow(item.day, today)
      or item.topic is :nobody_free
      or (item.topic is :asked and just_asked.has((item.day, reader.id)))
  })

  true_items(db, reader, today, worth_telling)
}

fn every_item(dates: [Date]) -> List<Item> {
  claim every day in dates {
    every topic: Topic { result.has(Item { day, topic }) }
  }

  dates.flat_map(day => Topic.all.map(topic => Item { day, topic }))
}

fn true_items(db: State, reader: Reader, today: Date, items: [Item]) -> List<Item> {
  claim every item: Item {
    result.has(item)
      == (items.has(item)
        and team.is_on_team(db, reader.id)
        and item.day >= today
        and is_true(db, reader, today, item))
  }

  // Nobody is told of a day that's over, or to worry about one that's covered.
  claim every item in result {
    item.day >= today and (is_open(db, item.day) or item.topic is :on_call_tomorrow)
  }

  if not team.is_on_team(db, reader.id) { return [] }
  items.filter(item => item.day >= today and is_true(db, reader, today, item))
}

fn is_true(db: State, reader: Reader, today: Date, item: Item) -> Bool {
  day = item.day
  match item.topic {
    :asked => asks.awaits_answer(db, reader.id, day)
    :still_yours => on_call(db, day) == reader.id and is_open(db, day)
    :on_call_tomorrow => on_call(db, day) == reader.id and time.days_between(today, day) == 1
    :open => reader.is_lead and is_open(db, day)
    :nobody_free => reader.is_lead and is_open(db, day) and schedule.free_on(db, day).is_empty()
  }
}

// Sends these mails until the server stops.
pub fn send_all(mailer: Mailer) {
  MorningMails {}.run_calls(database, :one_peer, job => send(mailer, job.value))
}

fn send(mailer: Mailer, queued: MorningMail) {
  db = database.state()
  member = database.members().get(queued.to_id) else return  // Their invitation was deleted.
  reader = Reader { id: member.id, is_lead: access.is_lead(member.role) }
  today = db.today(Clock.now())
  items = true_items(db, reader, today, queued.items)
  sentences = items.map(item => sentence(db, today, item))
  headline = sentences.first() else return
  letter = Letter { headline, news: "{sentences.join(".\n")}.", next_step: next_step(items) }
  jobs.require_sent(schedule_mail.try_send(mailer, member.name, letter))
}

fn sentence(db: State, today: Date, item: Item) -> Text {
  day = describe_day(item.day, today)
  holder = name_of(db, on_call(db, item.day) else panic("a true item's day is someone's"))
  from_hour = if db.handover == 0 { "" } else { ", from {words.hour(db.handover)}" }
  match item.topic {
    :asked => "You're asked to take {day} for {holder}, for {words.points(days.points(item.day))}"
    :still_yours => "Nobody has taken {day}, so it's still yours"
    :on_call_tomorrow if db.covers.get(item.day) is some(cover) => {
      "You're on call on {day} for {name_of(db, cover.owner_id)}{from_hour}"
    }
    :on_call_tomorrow => "You're on call on {day}{from_hour}"
    :open => "{day} is open, and {holder} needs cover"
    :nobody_free => "Nobody is free to take {day} for {holder}"
  }
}

fn describe_day(day: Date, today: Date) -> Text {
  if not days.is_today_or_tomorrow(day, today) { return words.day(day) }
  "{words.day(day)} ({words.how_soon(day, today)})"
}

fn next_step(items: [Item]) -> Text {
  if items.any(item => item.topic is :asked) {
    "Take a day, or say that you can't"
  } else {
    "See the schedule"
  }
}
