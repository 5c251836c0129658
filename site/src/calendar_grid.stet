// Five weeks of the schedule, with the person who is on call in each day's square.
import icons { Icon }
import time { Date }
import ../../share/days { is_weekend }
import ../../share/words
import ../../src/calendar { Day, WeeksAhead }
import ../../src/team { Teammate, Viewer }
import ./person { Face }

pub view CalendarGrid(days: [Day], viewer: Viewer, edit week: WeeksAhead, on.pick: Date) {
  fn move_by(count: Int) { @week = WeeksAhead.of(@week + count) else @week }

  <section class="stack" aria-label="Calendar">
    <div class="row toolbar">
      <h2 class="months">{months_of(days)}</h2>
      <button class="ghost small end" disabled={@week == 0} on.click={@week = 0}>"Today"</button>
      <button class="icon small" aria-label="Earlier weeks" on.click={move_by(-4)}>
        <Icon name={icons.chevron_left}/>
      </button>
      <button class="icon small" aria-label="Later weeks" on.click={move_by(4)}>
        <Icon name={icons.chevron_right}/>
      </button>
    </div>
    <div class="grid">
      for i, name in words.weekdays key i {
        <div class="weekday">
          {name}
          if i >= 5 { <b>" ×2"</b> }
        </div>
      }
      for day in days {
        <Square day={day} viewer={viewer} on.click={on.pick(day.date)}/>
      }
    </div>
    <p class="row legend">
      <span class="swatch mine">"Your day"</span>
      <span class="swatch open">"Needs cover"</span>
      <span><Icon name={icons.arrow_left_right}/>"Covered"</span>
      <span><b>"×2"</b>"Weekends count double"</span>
    </p>
  </section>
}

view Square(day: Day, viewer: Viewer, ...button) {
  live is_open = day.is_open and day.date >= viewer.today

  <button
    class="plain day"
    class.weekend={is_weekend(day.date)}
    class.past={day.date < viewer.today}
    class.mine={day.on_call?.id == viewer.me.id}
    class.open={@is_open}
    aria-current={if day.date == viewer.today { "date" }}
    aria-label={describe(day, @is_open)}
    ...
  >
    <span class="date">
      if day.date.day == 1 { <span class="wide-only">"{words.month(day.date)} "</span> }
      "{day.date.day}"
    </span>
    if day.on_call is some(person) {
      <span class="holder wide-only color-{person.color}">{short_name(person)}</span>
      <span class="narrow-only"><Face person={person}/></span>
    }
    if @is_open {
      <span class="remark">
        <Icon name={icons.hand}/><span class="wide-only">"Needs cover"</span>
      </span>
    } else if day.covering_for is some(owner) {
      <span class="remark">
        <Icon name={icons.arrow_left_right}/>
        <span class="wide-only">"for {short_name(owner)}"</span>
      </span>
    }
  </button>
}

fn describe(day: Day, is_open: Bool) -> Text {
  var text = "{words.day(day.date)}: {day.on_call?.name else "nobody"}"
  if day.covering_for is some(owner) { text += " for {owner.name}" }
  if is_open { text += ", needs cover" }
  text
}

// Gives "Maya O.", which fits a square and tells most namesakes apart.
fn short_name(person: Teammate) -> Text {
  (first, rest) = person.name.trim().cut(' ')
  for initial in (rest else "").trim().chars { return "{first} {initial}." }
  first
}

fn months_of(days: [Day]) -> Text {
  [first, .., last] = days else return ""
  (from, to) = (first.date, last.date)
  start = if from.year == to.year { month_name(from) } else { "{month_name(from)} {from.year}" }
  "{start} – {month_name(to)} {to.year}"
}

fn month_name(date: Date) -> Text { time.month_names[date.month - 1] }
