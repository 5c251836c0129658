// Where a lead arranges a new order.
import calls
import icons { Icon }
import time { Date }
import extra/sortable { Sortable }
import widgets/toasts
import ../../share/days
import ../../share/rotation { Order }
import ../../share/words
import ../../src/orders { Plan }
import ../../src/team { Teammate }
import ./person { Named }

pub view OrderEditor(plan: Plan, today: Date, on.close) {
  var starts: Date? = if plan.rotation.turn(today) is none { today } else { days.plus(today, 1) }

  // Until the lead moves someone, the list follows the date, so that every turn stays where it is.
  var arranged: List<Text>? = none
  live ids = @arranged else plan.rotation.lineup_from(@starts else today)
  live available = plan.people.filter(person => not person.has_left)
  live lineup = @ids.filter_map(id => @available.first_where(person => person.id == id))
  live decision = calls.deciding_on(Int(plan.rotation.orders.size))

  action save() {
    skip if running

    first_day = @starts else fail calls.invalid("Choose the day that the order starts.")
    if @lineup.is_empty() { fail calls.invalid("Put at least one person in the order.") }
    order = Order { starts: first_day, people: @lineup.map(person => person.id) }
    await Server.orders.set(order, @decision.seen)
    toasts.show("The new order starts on {words.day(first_day)}.", kind: :success)
    await on.close()
  }

  <form class="card editor" on.submit={save()}>
    <h2>"New order"</h2>
    <label>
      "Starts on"
      <input type="date" value={edit @starts} min="{today}" required/>
    </label>
    <Lineup lineup={@lineup} starts={@starts} on.arrange={@arranged = value}/>
    <div class="row">
      for person in @available if not @ids.has(person.id) {
        <button type="button" class="small" on.click={@arranged = @ids + [person.id]}>
          <Icon name={icons.plus}/>
          "Add {person.name}"
        </button>
      }
    </div>
    <footer>
      <button type="button" on.click={on.close()}>"Cancel"</button>
      <button class="primary">"Save order"</button>
    </footer>
  </form>
}

view Lineup(lineup: [Teammate], starts: Date?, on.arrange: List<Text>) {
  live ids = lineup.map(person => person.id)

  fn rearrange(move: sortable.Move<Text>) {
    var moved = copy @ids
    move.apply(edit moved, id => id)
    on.arrange(moved)
  }

  if lineup.is_empty() {
    <p class="empty">"Add the people who take turns, and then drag them into order."</p>
  }
  <Sortable
    items={lineup}
    id={person => person.id}
    name={person => person.name}
    label="New order"
    on.move={rearrange(value)}
  >
    view row(person) {
      <div class="row place">
        <Named person={person}/>
        <span class="end muted first-turn">
          if starts?.plus_days(@ids.find(person.id) else 0) is some(day) { {words.day(day)} }
        </span>
        <button
          type="button"
          class="ghost icon small"
          aria-label="Remove {person.name}"
          on.click={on.arrange(@ids.filter(id => id != person.id))}
        >
          <Icon name={icons.x}/>
        </button>
      </div>
    }
  </Sortable>
}
