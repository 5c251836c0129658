// Where someone posts a stretch of days off, and sees everyone else's.
import widgets/dialog
import ../../share/words
import ../../src/team
import ../../src/time_off { Absence }
import ./layout { Shell }
import ./person { Face }
import ./time_off_form { TimeOffForm }

view TimeOffScreen() at "/time-off" in Shell {
  live viewer = await Server.team.viewer()
  live members = await Server.team.members()
  live absences = await Server.time_off.upcoming()

  <title>"Time off · On-Call Favors"</title>
  <hgroup>
    <h1>"Time off"</h1>
    <p>"Say when you're away. Your days on call are posted, and you won't be asked to cover."</p>
  </hgroup>
  <div class="form-and-list">
    <TimeOffForm viewer={@viewer} members={@members}/>
    <section>
      <h2>"Who is away"</h2>
      if @absences.is_empty() { <p class="empty">"Nobody has any days off coming up."</p> }
      <ul class="list">
        for absence in @absences key (absence.person.id, absence.first) {
          <AbsenceRow absence={absence}/>
        }
      </ul>
    </section>
  </div>
}

view AbsenceRow(absence: Absence) {
  live dates = words.days(absence.first, absence.last)

  action cancel() {
    skip if running

    Absence { person, first, last, .. } = copy absence
    is_sure = await dialog.confirm(
      "Cancel {person.name}'s time off on {@dates}?",
      detail: "Its open days are withdrawn. Any that a teammate has taken stay with that teammate.",
      accept: "Cancel time off",
      decline: "Keep it",
    )
    if is_sure { await Server.time_off.cancel(person.id, first, last) }
  }

  <li class="absence">
    <Face person={absence.person}/>
    <div>
      <p class="when"><b>{absence.person.name}</b> " · " <span class="dates">{@dates}</span></p>
      if not absence.note.is_blank() { <small>{absence.note}</small> }
      <div class="row turns">
        for day in absence.open key day {
          <span class="badge warning">"{words.day(day)} needs cover"</span>
        }
        for cover in absence.covered {
          <span class="badge success wrapping">
            "{cover.taker.name} has {words.day(cover.day)}"
          </span>
        }
      </div>
    </div>
    if absence.may_cancel {
      <button class="small" aria-label="Cancel {absence.person.name}, {@dates}" on.click={cancel()}>
        "Cancel"
      </button>
    }
  </li>
}
