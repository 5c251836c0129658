// Where a lead arranges a new order.
import calls
import icons { Icon }
import time { Date }
import extra/sortable { Sortable }
import widgets/dialog
import widgets/toasts
import ../../share/days
import ../../share/rotation { Order }
import ../../share/words
import ../../src/balances { Favor }
import ../../src/orders { Plan }
import ../../src/team { Teammate }
import ./person { Named }

pub view OrderEditor(plan: Plan, favors: [Favor], today: Date, on.close) {
  var starts: Date? = if plan.rotation.turn(today) is none { today } else { days.plus(today, 1) }

  // Until the lead moves someone, the list follows the date, so that every turn stays where it is.
  var arranged: List<Text>? = none
  live ids = @arranged else plan.rotation.lineup_from(@starts else today)
  live available = plan.people.filter(person => not person.has_left)
  live lineup = @ids.filter_map(id => @available.first_where(person => person.id == id))
  live proposal = propose(@starts, @lineup)
  live canceled = @proposal.map(order => canceled_by(order, favors)) else []
  live decision = calls.deciding_on(Int(plan.rotation.orders.size))

  action save() {
    skip if running

    if @lineup.is_empty() { fail calls.invalid("Put at least one person in the order.") }
    order = @proposal else fail calls.invalid("Choose the day that the order starts.")
    canceling = @canceled.map(favor => favor.day)
    if canceling.size > 0 and not await confirm_canceling(canceling.size) { return }

    if await Server.orders.set(order, @decision.seen, canceling) {
      toasts.show("The new order starts on {words.day(order.starts)}.", kind: :success)
    } else {
      toasts.show("Nothing has changed, since that's the order already.")
    }

    await on.close()
  }

  <form class="card editor" on.submit={save()}>
    <h2>"New order"</h2>
    <label>
      "Starts on"
      <input type="date" value={edit @starts} min="{today}" required/>
    </label>
    <Lineup lineup={@lineup} starts={@starts} on.arrange={@arranged = value}/>
    <div class="row">
      for person in @available if not @ids.has(person.id) {
        <button type="button" class="small wrapping" on.click={@arranged = @ids + [person.id]}>
          <Icon name={icons.plus}/>
          "Add {person.name}"
        </button>
      }
    </div>
    for planned in plan.rotation.current_and_planned(today) key planned.starts {
      if planned.starts > today and @starts is some(first_day) and first_day <= planned.starts {
        <p class="alert">
          "This replaces the order that was to start on {words.day(planned.starts)}."
        </p>
      }
    }
    if not @canceled.is_empty() { <Canceled favors={@canceled}/> }
    <footer>
      <button type="button" on.click={on.close()}>"Cancel"</button>
      <button class="primary">"Save order"</button>
    </footer>
  </form>
}

fn propose(starts: Date?, lineup: [Teammate]) -> Order? {
  if lineup.is_empty() { return none }
  Order { starts: try starts, people: lineup.map(person => person.id) }
}

fn canceled_by(order: Order, favors: [Favor]) -> List<Favor> {
  moved = favors.filter(it => it.day >= order.starts and order.turn(it.day) != it.owner.id)
  moved.sorted_by(favor => favor.day)
}

fn confirm_canceling(count: Int) -> Bool {
  covers = count.with_noun("cover", "covers")
  await dialog.confirm(
    "This order cancels {covers}",
    detail: "The points go back, and the people involved are told.",
    accept: "Save and cancel {covers}",
    decline: "Keep editing",
    is_destructive: true,
  )
}

view Canceled(favors: [Favor]) {
  <div class="alert warning canceled">
    <div>
      <p>"These turns would move to someone else, which cancels their covers:"</p>
      <ul>
        for favor in favors {
          <li>
            "{words.day(favor.day)}: {favor.taker.name} for {favor.owner.name} "
            "({words.points(favor.points)})"
          </li>
        }
      </ul>
    </div>
  </div>
}

view Lineup(lineup: [Teammate], starts: Date?, on.arrange: List<Text>) {
  live ids = lineup.map(person => person.id)

  fn rearrange(move: sortable.Move<Text>) {
    var moved = copy @ids
    move.apply(edit moved, id => id)
    on.arrange(moved)
  }

  if lineup.is_empty() {
    <p class="empty">"Add the people who take turns, and then drag them into order."</p>
  }
  <Sortable
    items={lineup}
    id={person => person.id}
    name={person => person.name}
    label="New order"
    on.move={rearrange(value)}
  >
    view row(person) {
      <div class="row place">
        <Named person={person}/>
        <span class="end muted first-turn">
          if starts?.plus_days(@ids.find(person.id) else 0) is some(day) { {words.day(day)} }
        </span>
        <button
          type="button"
          class="ghost icon small"
          aria-label="Remove {person.name}"
          on.click={on.arrange(@ids.filter(id => id != person.id))}
        >
          <Icon name={icons.x}/>
        </button>
      </div>
    }
  </Sortable>
}
