import tasks
import server/scenarios { anonymous, kill, start, wait }
import ../share/days { march }
import ./main { play }
import ./people
import ./team { Crew, Engineer, crew }
import ./time_off { absences, post_days }

with scenarios

pub fn take_from(taker: Engineer, asker: Engineer, day: Int) {
  taker.client.send(Server.covers.take_day(march(day), asker.id))
}

pub fn cover_for(taker: Engineer, asker: Engineer, day: Int) {
  post_days(asker, day)
  take_from(taker, asker, day)
}

test "of three people who take a day at once, just one gets it, and the others are told who" {
  play(() => {
    Crew { ann, bo, cy, di, .. } = crew()
    post_days(ann, 5)
    (takers, names) = ([bo, cy, di], ["bo", "cy", "di"])
    taking = Server.covers.take_day(march(5), ann.id)
    simulate(only: [], () => {
      replies = tasks.map_index(3, i => takers[i].client.post_call(taking))
      winner = names[replies.find_where(reply => reply.status() == 200) else never]
      expect replies.count(reply => reply.contains("{winner} has already taken Fri, Mar 5.")) == 2
      expect absences(ann) == ["ann 5-5 open  {winner}:5"]
    })
  })
}

test "a day is taken once, even if the server crashes or its disk fails" {
  play(() => {
    Crew { ann, bo, cy, .. } = crew()
    post_days(ann, 5)
    same_call = bo.client.with_header("idempotency-key", "first-take")
    _ = simulate(() => same_call.post_call(Server.covers.take_day(march(5), ann.id)))
    same_call.send(Server.covers.take_day(march(5), ann.id))
    kill()
    start([])
    expect take_from(cy, ann, 5) fails e and e.message == "bo has already taken Fri, Mar 5."
  })
}

test "only a free teammate can take a day" {
  play(() => {
    Crew { lead, ann, bo, .. } = crew()
    post_days(ann, 5)
    post_days(bo, 5)
    taking = Server.covers.take_day(march(5), ann.id)
    expect ann.client.send(taking) fails e and e.message.contains("You have that day off")
    expect bo.client.send(taking) fails e and e.message.contains("You have that day off")
    expect lead.send(taking) fails e and e.message.contains("in the rotation that day")
    expect anonymous().send(taking) fails e and e.kind is :signed_out
  })
}

test "a day can't be taken unless it's open, or once it's over" {
  play(() => {
    Crew { ann, bo, cy, .. } = crew()
    expect take_from(bo, ann, 1) fails e and e.message == "ann doesn't need that day covered."
    post_days(ann, 1)
    expect take_from(bo, cy, 1) fails e and e.message.contains("ann is now on call that day")
    wait(15h)
    expect take_from(bo, ann, 1) fails e and e.message == "That day has already passed."
    cover_for(cy, bo, 2)
  })
}

test "a cover can be passed on, and taken back by the person whose turn it was" {
  play(() => {
    Crew { ann, bo, cy, .. } = crew()
    cover_for(bo, ann, 5)
    cover_for(cy, bo, 5)
    expect absences(ann) == ["ann 5-5 open  cy:5", "bo 5-5 open "]

    ann.client.send(Server.time_off.cancel(ann.id, march(5), march(5)))
    expect take_from(ann, cy, 5) fails e and e.message == "cy doesn't need that day covered."
    cover_for(ann, cy, 5)
    post_days(ann, 5)
    expect absences(ann).has("ann 5-5 open 5")
  })
}

test "a posted day can be withdrawn until someone takes it" {
  play(() => {
    Crew { ann, bo, .. } = crew()
    withdrawing = Server.time_off.withdraw(ann.id, march(5))
    post_days(ann, 5)
    expect bo.client.send(withdrawing) fails e and e.kind is :forbidden
    ann.client.send(withdrawing)
    expect take_from(bo, ann, 5) fails e and e.message == "ann doesn't need that day covered."
    cover_for(bo, ann, 5)
    expect ann.client.send(withdrawing) fails e and e.message == "bo has already taken Fri, Mar 5."
  })
}

test "the days of someone who has left are open" {
  play(() => {
    Crew { lead, ann, bo, .. } = crew()
    lead.send(Server.people.set_disabled(ann.id, true))
    take_from(bo, ann, 5)
    lead.send(Server.people.set_disabled(ann.id, false))
    expect take_from(bo, ann, 9) fails e and e.message == "ann doesn't need that day covered."
  })
}
