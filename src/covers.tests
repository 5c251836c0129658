import calls { Seen }
import tasks
import server/scenarios { anonymous, kill, start, wait }
import ../share/days { march }
import ../share/rotation { Order }
import ./calendar
import ./helpers {
  Crew, absences, cancel_days, cover_for, crew, disable, enable, owing, post_days, take_from,
  withdraw_day,
}
import ./main { play }
import ./orders
import ./time_off

with scenarios

test "of three people who take a day at once, just one gets it, and the others are told who" {
  play(() => {
    Crew { ann, bo, cy, lee, .. } = crew()
    post_days(ann, 5)
    (takers, names) = ([bo, cy, lee], ["bo", "cy", "lee"])
    taking = Server.covers.take_day(march(5), ann.id)
    simulate(only: [], () => {
      replies = tasks.map_index(3, i => takers[i].post_call(taking))
      winner = names[replies.find_where(reply => reply.status() == 200) else never]
      expect replies.count(reply => reply.contains("{winner} has already taken Fri, Mar 5.")) == 2
      expect absences(ann) == ["ann 5-5 open  {winner}:5"]
    })
  })
}

type Rival = withdrawal | new_order

test "a take that races a withdrawal or a new order either wins or leaves no trace" {
  rival = each(Rival.withdrawal, :new_order)
  play(() => {
    Crew { admin, ann, bo, cy, .. } = crew()
    post_days(ann, 5)
    order = Order { starts: march(5), people: [cy.id, bo.id] }
    simulate(only: [], () => {
      replies = tasks.map_index(2, i => match (i, rival) {
        (0, _) => bo.post_call(Server.covers.take_day(march(5), ann.id))
        (_, :withdrawal) => ann.post_call(Server.time_off.withdraw(ann.id, march(5)))
        (_, :new_order) => admin.post_call(Server.orders.set(order, Seen.of(1), []))
      })

      expect replies.map(reply => reply.status()).sorted() == [200, 400]
      day = admin.send(Server.calendar.detail(march(5))).day
      expect not day.is_open
      if replies[0].status() == 200 {
        expect day.on_call?.name == "bo" and owing(ann) == "ann -1, bo 1"
      } else {
        expect day.on_call?.name == if rival is :withdrawal { "ann" } else { "cy" }
        expect owing(ann) == ""
      }
    })
  })
}

test "a day is taken once, even if the server crashes or its disk fails" {
  play(() => {
    Crew { ann, bo, cy, .. } = crew()
    post_days(ann, 5)
    same_call = bo.client.with_header("idempotency-key", "first-take")
    _ = simulate(() => same_call.post_call(Server.covers.take_day(march(5), ann.id)))
    same_call.send(Server.covers.take_day(march(5), ann.id))
    kill()
    start([])
    expect owing(ann) == "ann -1, bo 1"
    happenings = ann.send(Server.history.newest(none)).happenings
    expect happenings.count(it => it.topic is :cover) == 1
    expect take_from(cy, ann, 5) fails e and e.message == "bo has already taken Fri, Mar 5."
  })
}

test "only a free teammate can take a day" {
  play(() => {
    Crew { admin, ann, bo, .. } = crew()
    post_days(ann, 5)
    post_days(bo, 5)
    expect take_from(ann, ann, 5) fails e and e.message.contains("You have that day off")
    expect take_from(bo, ann, 5) fails e and e.message.contains("You have that day off")
    expect take_from(admin, ann, 5) fails e and e.message.contains("in the rotation that day")
    expect anonymous().send(Server.covers.take_day(march(5), ann.id)) fails e
      and e.kind is :signed_out
  })
}

test "a day can't be taken unless it's open, or once it's over" {
  play(() => {
    Crew { ann, bo, cy, .. } = crew()
    expect take_from(bo, ann, 1) fails e and e.message == "ann doesn't need that day covered."
    post_days(ann, 1)
    expect take_from(bo, cy, 1) fails e and e.message.contains("ann is now on call that day")
    wait(15h)
    expect take_from(bo, ann, 1) fails e and e.message == "That day has already passed."
    cover_for(cy, bo, 2)
  })
}

test "a cover can be passed on, and taken back by the person whose turn it was" {
  play(() => {
    Crew { ann, bo, cy, .. } = crew()
    cover_for(bo, ann, 5)
    cover_for(cy, bo, 5)
    expect absences(ann) == ["ann 5-5 open  cy:5", "bo 5-5 open "]

    cancel_days(ann, 5)
    expect take_from(ann, cy, 5) fails e and e.message == "cy doesn't need that day covered."
    cover_for(ann, cy, 5)
    post_days(ann, 5)
    expect absences(ann).has("ann 5-5 open 5")
  })
}

test "a posted day can be withdrawn until someone takes it" {
  play(() => {
    Crew { ann, bo, .. } = crew()
    post_days(ann, 5)
    expect withdraw_day(ann, 5, by: bo) fails e and e.kind is :forbidden
    withdraw_day(ann, 5)
    expect take_from(bo, ann, 5) fails e and e.message == "ann doesn't need that day covered."
    cover_for(bo, ann, 5)
    expect withdraw_day(ann, 5) fails e and e.message == "bo has already taken Fri, Mar 5."
  })
}

test "the days of someone who has left are open" {
  play(() => {
    Crew { admin, ann, bo, .. } = crew()
    disable(admin, ann)
    take_from(bo, ann, 5)
    enable(admin, ann)
    expect take_from(bo, ann, 9) fails e and e.message == "ann doesn't need that day covered."
  })
}
