// The first screen: who is on call, and which days need someone.
import time { Date }
import ../../src/asks
import ../../src/calendar { WeeksAhead }
import ../../src/open_days { OpenDays }
import ../../src/team
import ./calendar_grid { CalendarGrid }
import ./day_dialog { DayDialog }
import ./layout { Shell }
import ./open_day { OpenDayCard }
import ./request_banner { RequestBanner }
import ./summary_cards { SummaryCards }
import ./take_dialog { TakeDialog }

const open_days_at_first = 5

view ScheduleScreen(
  edit week: WeeksAhead = 0,
  edit limit: Size = open_days_at_first,
) at "/" in Shell {
  live viewer = await Server.team.viewer()
  live summary = await Server.calendar.summary()
  live days = await Server.calendar.weeks(@week)
  live open = await Server.open_days.list(@limit)
  live requests = await Server.asks.waiting()
  var picked: Date? = none

  <title>"Schedule · On-Call Favors"</title>
  <h1 class="sr-only">"Schedule"</h1>
  if @summary.has_order {
    if @viewer.is_lead and not @summary.leavers.is_empty() {
      <p class="alert warning leavers">
        <span>
          "No longer on the team, but still in the order: {@summary.leavers.join(", ")}. "
          <a href="/rotation">"Set a new order"</a>
        </span>
      </p>
    }
    <SummaryCards summary={@summary} viewer={@viewer}>
      for request in @requests { <RequestBanner request={request}/> }
    </SummaryCards>
    <div class="board">
      <CalendarGrid days={@days} viewer={@viewer} week={edit @week} on.pick={@picked = value}/>
      <OpenDayList open={@open} today={@viewer.today} on.more={@limit = @open.total}/>
    </div>
    if @picked is some(date) {
      <DayDialog date={date} me={@viewer.me} on.close={@picked = none}/>
    }
    <TakeDialog/>
  } else {
    <FirstSteps is_lead={@viewer.is_lead}/>
  }
}

view OpenDayList(open: OpenDays, today: Date, on.more) {
  <section class="stack open-days" aria-label="Open days">
    <hgroup>
      <h2>
        "Open days " if open.total > 0 { <span class="badge warning">"{open.total}"</span> }
      </h2>
      <p>"Each lists who is free, starting with whoever owes the most."</p>
    </hgroup>
    if open.total == 0 {
      <p class="empty">"Nobody needs cover. To get a day off, pick it on the calendar."</p>
    }
    for day in open.soonest { <OpenDayCard open={day} today={today}/> }
    if open.total > open.soonest.size {
      <button on.click={on.more()}>"Show all {open.total}"</button>
    }
  </section>
}

view FirstSteps(is_lead: Bool) {
  <div class="card stack first-steps">
    <h2>"The rotation hasn't been set up yet"</h2>
    if is_lead {
      <ol>
        <li><a href="/people">"Invite your engineers"</a> ". Each gets a link by email."</li>
        <li><a href="/rotation">"Choose the time zone"</a> " that the team's days run by."</li>
        <li>
          <a href="/rotation">"Put everyone in order"</a> ". They needn't have signed in yet."
        </li>
      </ol>
    } else {
      <p class="muted">"The schedule will appear here as soon as a team lead sets the order."</p>
    }
  </div>
}
