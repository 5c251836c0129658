// The record of who did what. It keeps the steps that the covers don't, such as a day that was
// passed on or a cover that was canceled.
import server/backend { Tx, User }
import ../share/days
import ../share/words
import ./access
import ./account { name_of }
import ./notices
import ./state { app_id, Entry, Event, Span, State }
import ./team { Teammate }

// Saves what a person has just done, and tells the people that it affects.
pub fn record(edit db: State, edit tx: Tx, take event: Event) {
  access.confirm_is_person(tx)
  record_by_anyone(edit db, edit tx, event)
}

// The same, for code that a round runs too. What the app does gets no notice, since the morning
// mail tells of it.
pub fn record_by_anyone(edit db: State, edit tx: Tx, take event: Event) {
  id = tx.new_id()
  if tx.user_id != app_id { notices.queue(edit db, edit tx, id, event) }
  db.history.insert(id, Entry { at: tx.now, actor_id: tx.user_id, event })
}

pub type Topic = rotation | time_off | ask | cover | canceled_cover | people

table topic_of(event: Event) -> Topic {
  :set_order(_) or :set_zone(_) or :set_handover(_) => :rotation
  :posted(_) or :withdrew(_)                        => :time_off
  :asked(_, _, _) or :declined(_, _)                => :ask
  :took(_, _)                                       => :cover
  :canceled_cover(_)                                => :canceled_cover
  :disabled(_) or :enabled(_)                       => :people
}

pub data Happening { key id: Text, at: Moment, actor: Teammate, sentence: Text, topic: Topic }

// `older` is what to pass as `before` for the following page, if there is one.
pub data HistoryPage { happenings: List<Happening>, older: Text? }

const page_size = 40

export query newest(_user: User, db: State, before: Text?) -> HistoryPage {
  page = db.history.all().reversed().page(before else "", page_size, (id, entry) => Happening {
    id,
    at: entry.at,
    actor: team.actor(db, entry.actor_id),
    sentence: sentence(db, entry),
    topic: topic_of(entry.event),
  })

  HistoryPage { happenings: page.items, older: page.next }
}

pub fn sentence(db: State, entry: Entry) -> Text {
  deed = match entry.event {
    :set_order(order) => {
      names = order.people.map(id => name_of(db, id))
      "set the order from {words.day(order.starts)}: {names.join(", ")}"
    }
    :set_zone(zone) => "set the time zone to {zone}"
    :set_handover(hour) => "set the handover to {words.hour(hour)}"
    :posted(span) => "posted time off{describe_span(db, entry, span)}"
    :withdrew(span) => "canceled time off{describe_span(db, entry, span)}"
    :asked(day, holder_id, teammate_id) => {
      "asked {name_of(db, teammate_id)} to take {words.day(day)}{on_behalf(db, entry, holder_id)}"
    }
    :declined(day, holder_id) => "can't take {words.day(day)} from {name_of(db, holder_id)}"
    :took(day, holder_id) => {
      "took {words.day(day)} from {name_of(db, holder_id)}, for {words.points(days.points(day))}"
    }
    :canceled_cover(cover) => {
      (taker, owner) = (name_of(db, cover.taker_id), name_of(db, cover.owner_id))
      "changed the order, so {taker} no longer covers {words.day(cover.day)} for {owner}"
    }
    :disabled(id) => "disabled {name_of(db, id)}"
    :enabled(id) => "enabled {name_of(db, id)}"
  }

  "{team.actor(db, entry.actor_id).name} {deed}"
}

fn describe_span(db: State, entry: Entry, span: Span) -> Text {
  "{on_behalf(db, entry, span.person_id)}: {words.days(span.first, span.last)}"
}

fn on_behalf(db: State, entry: Entry, person_id: Str) -> Text {
  if person_id == entry.actor_id { "" } else { " for {name_of(db, person_id)}" }
}
