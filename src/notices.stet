// Mails people about what others have done that affects their days. A notice is queued in the
// change that causes it, so a crash can't lose one.
import error
import json { Json }
import smtp
import server/backend { Tx }
import server/jobs
import server/mail
import server/members { Members }
import ../share/words
import ./access
import ./account
import ./history
import ./mail_settings { Mailer }
import ./names
import ./schedule
import ./state { database, Event, State }
import ./team

data Notice { entry_id: Text, to_id: Text }

Notice is Json { is_saved = true }

data Notices {}

Notices is jobs.Queue {
  name = "notices"
  Value = Notice
}

pub fn queue(db: State, edit tx: Tx, entry_id: Str, event: Event) {
  for to_id in affected_by(db, tx.members, event) {
    if to_id != tx.user_id and team.is_on_team(db, to_id) {
      Notices {}.add(edit tx, to_id, Notice { entry_id, to_id })
    }
  }
}

fn affected_by(db: State, members: Members, event: Event) -> List<Text> {
  match event {
    :set_order(_) | :set_zone(_) | :set_handover(_) | :disabled(_) | :enabled(_) =>
      db.profiles.all().keys()
    :posted(span) | :withdrew(span) => [span.person_id]
    :asked(_, _, teammate_id) => [teammate_id]
    :declined(_, asker_id) if not team.is_on_team(db, asker_id) => leads(members)
    :declined(_, asker_id) | :took(_, asker_id) => [asker_id]
    :canceled_cover(cover) => [cover.owner_id, cover.taker_id]
  }
}

fn leads(members: Members) -> List<Text> {
  members.list().items.filter(member => access.is_lead(member.role)).map(member => member.id)
}

table next_step(event: Event) -> Str {
  :asked(_, _, _) => "Take it, or say that you can't"
  :declined(_, _) => "See whom to ask next"
  else            => "See your days on call"
}

// Sends notices until the server stops. account_mail logs what's wrong with the settings.
pub fn send_all() {
  (mailer, site_url) = (mail_settings.mailer(), mail_settings.site_url()) catch _ { return }
  Notices {}.run_calls(database, :one_peer, job => send(mailer, site_url, job.value))
}

fn send(mailer: Mailer, site_url: Href, notice: Notice) {
  db = database.state()
  if not team.is_on_team(db, notice.to_id) { return }  // They've left since it was queued.
  entry = db.history.get(notice.entry_id) else panic("the history keeps every entry")
  member = database.members().get(notice.to_id) else return  // Their invitation was deleted.
  news = history.sentence(db, entry)
  next_day = next_day_of_leaver(db, entry.event, Clock.now())
  deliver(mailer, member.name, news, "{news}.{next_day}\n\n{next_step(entry.event)}: {site_url}\n")
}

// Call this in a job, which is tried again if it fails.
pub fn deliver(mailer: Mailer, email: Str, headline: Str, text: Str) {
  address =
    smtp.Address.parse_international(email) else fail jobs.give_up(error.other("bad address"))
  message = smtp.Mail {
    sender: smtp.Mailbox { name: names.app_name, address: mailer.sender },
    to: [smtp.Mailbox { name: "", address }],
    subject: subject_for(headline),
    text,
  }

  with mail.Transport = mailer.relay { jobs.require_sent(mail.try_send("", message)) }
}

// This is worked out as the mail is sent, so that one that was held up doesn't give a day that's
// over or has been taken.
fn next_day_of_leaver(db: State, event: Event, now: Moment) -> Text {
  :disabled(id) = event else return ""
  day = schedule.days_ahead(db, id, db.today(now)).first() else return ""
  " {account.name_of(db, id)}'s next day on call is {words.day(day)}."
}

// A subject has to be one short line, whatever is in people's names.
fn subject_for(news: Str) -> Text { news.words().list().join(" ").first_bytes(150) }
