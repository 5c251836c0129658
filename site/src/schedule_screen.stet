// The first screen: who is on call, and which days need someone.
import ../../src/calendar { WeeksAhead }
import ../../src/team
import ./calendar_grid { CalendarGrid }
import ./layout { Shell }
import ./summary_cards { SummaryCards }

view ScheduleScreen(edit week: WeeksAhead = 0) at "/" in Shell {
  live viewer = await Server.team.viewer()
  live summary = await Server.calendar.summary()
  live days = await Server.calendar.weeks(@week)

  <title>"Schedule · On-Call Favors"</title>
  <h1 class="sr-only">"Schedule"</h1>
  if @summary.has_order {
    <SummaryCards summary={@summary} zone={@viewer.zone}/>
    <div class="board">
      <CalendarGrid days={@days} viewer={@viewer} week={edit @week}/>
    </div>
  } else {
    <FirstSteps is_lead={@viewer.is_lead}/>
  }
}

view FirstSteps(is_lead: Bool) {
  <div class="card stack first-steps">
    <h2>"The rotation hasn't been set up yet"</h2>
    if is_lead {
      <ol>
        <li><a href="/people">"Invite your engineers"</a> ". Each gets a link by email."</li>
        <li><a href="/rotation">"Choose the time zone"</a> " that the team's days run by."</li>
        <li>
          <a href="/rotation">"Put everyone in order"</a> ". They needn't have signed in yet."
        </li>
      </ol>
    } else {
      <p class="muted">"The schedule will appear here as soon as a team lead sets the order."</p>
    }
  </div>
}
