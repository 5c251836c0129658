// The form for a stretch of days off, which says beforehand what it would cost.
import calls
import time { Date }
import widgets/toasts
import ../../share/days
import ../../share/words
import ../../src/team { Teammate, Viewer }
import ../../src/time_off { Note }
import ./layout { Field }
import ../../src/calendar

pub view TimeOffForm(viewer: Viewer, members: [Teammate]) {
  var person_id = viewer.me.id
  var first: Date? = none
  var last: Date? = none

  fn post(note: Note) {
    from = @first else fail calls.invalid("Choose the first day.")
    to = @last else from
    await Server.time_off.post(@person_id, from, to, note)
    toasts.show("Posted {words.days(from, to)}.", kind: :success)
    (@first, @last) = (none, none)
  }

  <form
    class="card"
    on.submit={
      await post(form)
      form.reset()
    }
  >
    <h2>"Post time off"</h2>
    if viewer.is_lead {
      <label>
        "Who"
        <select value={edit @person_id}>
          for member in members { <option value={member.id}>{member.name}</option> }
        </select>
      </label>
    }
    <Field label="First day" type="date" value={edit @first} min="{viewer.today}" required/>
    <Field label="Last day (if more than one)" type="date" value={edit @last} min="{viewer.today}"/>
    <Field label="Note for the team (optional)" name="note" autocomplete="off"/>
    if @first is some(from) {
      <Cost person_id={@person_id} first={from} last={@last else from}/>
    }
    <small class="muted">
      if viewer.handover != 0 {
        hour = words.hour(viewer.handover)
        "A day off begins at {hour} on its date, and ends at {hour} the next day. "
      }
      "If this opens today or tomorrow, everyone who is free is asked at once. For later days, the "
      "app asks around at {words.hour(days.round_hour(viewer.handover))} each morning, "
      "from {days.round_days_ahead} days before."
    </small>
    <button class="primary">"Post"</button>
  </form>
}

view Cost(person_id: Str, first: Date, last: Date) {
  live duty = Server.calendar.days_on_call(person_id)

  if @duty is some(all) and first <= last {
    affected = all.filter(day => first <= day <= last)
    <p class="alert cost" role="status">
      if affected.is_empty() {
        "No days on call fall in that time, so it costs nothing."
      } else {
        "This posts {affected.map(words.day).join("; ")}. "
        "It costs {words.points(affected.sum(days.points))} once taken."
      }
    </p>
  }
}
