// The order that people take their turns in. Everyone sees it, and a lead can change it.
import time { Date }
import ../../share/days
import ../../share/rotation { Order }
import ../../share/words
import ../../src/balances
import ../../src/orders
import ../../src/team { Teammate }
import ./handover_form { HandoverForm }
import ./layout { Shell }
import ./order_editor { OrderEditor }
import ./person { Named }
import ./zone_form { ZoneForm }

view RotationScreen() at "/rotation" in Shell {
  live viewer = await Server.team.viewer()
  live plan = await Server.orders.plan()
  live favors = await Server.balances.favors()
  live shown = @plan.rotation.current_and_planned(@viewer.today)
  live handover = words.hour(@viewer.handover)
  var is_editing = false

  <title>"Rotation · On-Call Favors"</title>
  <header>
    <hgroup>
      <h1>"Rotation"</h1>
      <p>"Everyone takes a day in turn, and then it goes round again. Covers aren't shown here."</p>
    </hgroup>
    if @viewer.is_lead and not @is_editing {
      <button class="primary" on.click={@is_editing = true}>"Set the order"</button>
    }
  </header>
  if @shown.is_empty() and not @is_editing { <p class="empty">"No order has been set yet."</p> }
  <div class="cards">
    if @is_editing {
      <OrderEditor
        plan={@plan}
        favors={@favors}
        today={@viewer.today}
        on.close={@is_editing = false}
      />
    }
    for i, order in @shown key order.starts {
      <article class="card stack order">
        <h2>
          if order.starts <= @viewer.today {
            "Current order"
          } else {
            "From {words.day(order.starts)}"
          }
        </h2>
        <NextTurns
          order={order}
          from={max(order.starts, @viewer.today)}
          replaced_on={@shown.get(i + 1)?.starts}
          people={@plan.people}
        />
      </article>
    }
    <article class="card stack zone">
      <hgroup>
        <h2>"Time zone and handover"</h2>
        <p>"Each day on call runs from {@handover} to {@handover} in {@viewer.zone}."</p>
      </hgroup>
      if @viewer.is_lead {
        <ZoneForm zone={@viewer.zone}/>
        <HandoverForm handover={@viewer.handover}/>
      }
    </article>
  </div>
}

// Lists one round of the order. A turn has no date if the next order starts before it comes.
view NextTurns(order: Order, from: Date, replaced_on: Date?, people: [Teammate]) {
  <ol class="list">
    for day in from.through(days.plus(from, order.people.size - 1)) key day {
      person = people.first_where(it => it.id == order.turn(day)) else continue
      <li>
        <Named person={person}/>
        if not (replaced_on is some(end) and end <= day) {
          <span class="end muted turn">{words.day(day)}</span>
        }
      </li>
    }
  </ol>
}
