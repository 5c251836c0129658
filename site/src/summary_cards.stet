// The three things that an engineer opens the app to find out.
import icons { Icon }
import time { Date }
import ../../share/days { Handover }
import ../../share/words
import ../../src/calendar { Summary }
import ../../src/team { Viewer }
import ./person { Balance, Face }

// The children are the viewer's asks. They share the grid, so that a phone can put a card first.
pub view SummaryCards(summary: Summary, viewer: Viewer, children: view()) {
  <div class="summary">
    children()
    <OnCallNow summary={summary} viewer={viewer}/>
    <div class="card my-next">
      <h2>"Your next day"</h2>
      if summary.my_next is some(next) {
        <p class="figure">{words.day(next.date)}</p>
        <p class="detail">
          {words.how_soon(next.date, summary.today.date)}
          if next.is_open {
            ", unless someone takes it"
          } else if next.covering_for is some(owner) {
            ", covering for {owner.name}"
          }
        </p>
      } else {
        <p class="figure">"None"</p>
        <p class="detail">"in the coming year"</p>
      }
    </div>
    <div class="card my-balance">
      <h2>"Your balance"</h2>
      <p class="figure"><Balance points={summary.my_balance}/></p>
      <p class="detail">{explain(summary.my_balance)}</p>
    </div>
  </div>
}

view OnCallNow(summary: Summary, viewer: Viewer) {
  <div class="card now">
    if summary.today.on_call is some(person) { <Face person={person}/> }
    <div class="who">
      <h2>"On call today, {words.day(summary.today.date)}"</h2>
      if summary.today.on_call is some(person) {
        <p class="figure">{person.name}</p>
        <p class="detail">
          if summary.today.covering_for is some(owner) { "covering for {owner.name}, " }
          "until {start_of(summary.tomorrow.date, viewer.handover)} {viewer.zone.replace("_", " ")}"
        </p>
        if summary.today.is_open { <NeedsCover/> }
      } else {
        <p class="figure">"The rotation hasn't started"</p>
      }
    </div>
    if summary.tomorrow.on_call is some(next) {
      <div class="tomorrow" class.wide-only={not summary.tomorrow.is_open}>
        <h2>"Tomorrow"</h2>
        <p>{next.name}</p>
        if summary.tomorrow.is_open { <NeedsCover/> }
      </div>
    }
  </div>
}

view NeedsCover() {
  <span class="badge needs-cover"><Icon name={icons.hand}/>"Needs cover"</span>
}

fn start_of(day: Date, handover: Handover) -> Text {
  if handover == 0 { "midnight" } else { "{words.day(day)}, {words.hour(handover)}" }
}

fn explain(balance: Int) -> Text {
  if balance > 0 { return "The team owes you {words.points(balance)}" }
  if balance < 0 { return "You owe the team {words.points(-balance)}" }
  "You're all square"
}
