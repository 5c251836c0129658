// A day that needs cover, with the teammates who are free to take it.
import time { Date }
import ../../share/days
import ../../share/words
import ../../src/asks
import ../../src/open_days { OpenDay }
import ../../src/suggestions { Suggestion }
import ../../src/time_off
import ./person { Face }
import ./take_dialog { ask_to_take }

pub view OpenDayCard(open: OpenDay, today: Date) {
  <article class="card stack open-day" class.urgent={open.day <= days.plus(today, 1)}>
    <div>
      <div class="row">
        <h3>{words.day(open.day)}</h3>
        <small class="soon">{words.how_soon(open.day, today)}</small>
        <Worth day={open.day}/>
      </div>
      <Plea open={open}/>
    </div>
    <Helpers open={open}/>
  </article>
}

pub view Worth(day: Date) {
  <span class="badge end worth" class.primary={days.is_weekend(day)}>
    {words.points(days.points(day))}
  </span>
}

pub view Plea(open: OpenDay) {
  <p class="plea">
    <b>{open.asker.name}</b>
    if open.asker.has_left { " has left the team" } else { " needs cover" }
    if not open.note.is_blank() { <span class="muted">": “{open.note}”"</span> }
  </p>
}

// Who is free, and what the viewer can do about the day.
pub view Helpers(open: OpenDay) {
  live day_name = words.day(open.day)

  if open.free.is_empty() {
    <p class="alert warning">
      "Nobody in the rotation is free, so {open.asker.name} stays on call."
    </p>
  } else {
    <ol class="free" aria-label="Free on {@day_name}">
      for row in open.free key row.person.id { <FreeTeammate open={open} suggestion={row}/> }
    </ol>
  }
  if open.may_take or open.may_withdraw {
    <div class="row">
      if open.may_take {
        <button
          class="primary small"
          aria-label="Take this day, {@day_name}"
          on.click={ask_to_take(open.day, open.asker)}
        >
          "Take this day"
        </button>
      }
      if open.may_withdraw {
        <button
          class="small"
          aria-label="Withdraw {@day_name}"
          on.click={await Server.time_off.withdraw(open.asker.id, open.day)}
        >
          "Withdraw"
        </button>
      }
    </div>
  }
}

view FreeTeammate(open: OpenDay, suggestion: Suggestion) {
  <li>
    <Face person={suggestion.person}/>
    <div>
      <span class="name">{suggestion.person.name}</span>
      if suggestion.is_back_to_back { <small>"would be on call two days running"</small> }
    </div>
    <span
      class="standing"
      class.owes={suggestion.balance < 0}
      class.muted={suggestion.balance >= 0}
    >
      {words.standing(suggestion.balance)}
    </span>
    if suggestion.was_asked {
      <span class="badge warning ask">"Asked"</span>
    } else if open.may_ask {
      <button
        class="small ask"
        aria-label="Ask {suggestion.person.name} to take {words.day(open.day)}"
        on.click={await Server.asks.ask(open.day, open.asker.id, suggestion.person.id)}
      >
        "Ask"
      </button>
    }
  </li>
}
