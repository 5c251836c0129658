// One day of the calendar, where its person can post it and a teammate can take it.
import icons { Icon }
import time { Date }
import widgets/dialog
import ../../share/words
import ../../src/calendar { DayDetail }
import ../../src/team { Teammate }
import ../../src/time_off
import ./layout { Field }
import ./open_day { Helpers, Plea, Worth }
import ./person { Named }

pub view DayDialog(date: Date, me: Teammate, on.close) {
  live detail = Server.calendar.detail(date)

  <dialog.Dialog aria-label={words.day(date)} on.close={on.close()}>
    <div class="stack">
      <div class="row">
        <h2>{words.day(date)}</h2>
        <Worth day={date}/>
        <button class="ghost icon small" aria-label="Close" on.click={on.close()}>
          <Icon name={icons.x}/>
        </button>
      </div>
      if @detail is some(detail) {
        <Details detail={detail} me={me}/>
      } else {
        <div class="skeleton" style.height="6rem"></div>
      }
    </div>
  </dialog.Dialog>
}

view Details(detail: DayDetail, me: Teammate) {
  if detail.day.on_call is some(person) {
    <p class="row on-call">
      <Named person={person}/>
      <span class="muted">
        "on call"
        if detail.day.covering_for is some(owner) { ", covering for {owner.name}" }
      </span>
    </p>
    if not detail.others_off.is_empty() {
      <p class="muted">"Off that day: {detail.others_off.join(", ")}"</p>
    }
    if detail.open is some(open) {
      <Plea open={open}/>
      <Helpers open={open}/>
    } else if detail.may_post {
      <PostForm day={detail.day.date} person={person} is_own={person.id == me.id}/>
    }
  } else {
    <p class="muted">"This is before the rotation starts."</p>
  }
}

view PostForm(day: Date, person: Teammate, is_own: Bool) {
  <form on.submit={await Server.time_off.post(person.id, day, day, form)}>
    <Field label="Note for the team (optional)" name="note" autocomplete="off"/>
    <small class="muted">
      if is_own { "You stay" } else { "{person.name} stays" }
      " on call until a teammate takes it."
    </small>
    <button class="primary wrapping">
      if is_own { "Post this day" } else { "Post it for {person.name}" }
    </button>
  </form>
}
