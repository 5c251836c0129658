import test_tabs { css }
import server/scenarios { becomes_true, wait }
import ../share/days { march }
import ./covers { cover_for, take_from }
import ./main { play }
import ./team { Crew, Engineer, crew }
import ./time_off { post_days }

with scenarios

pub fn ask_for(asker: Engineer, teammate: Engineer, day: Int) {
  asker.client.send(Server.asks.ask(march(day), asker.id, teammate.id))
}

test "only a free teammate can be asked, just once, and only for your own open day" {
  play(() => {
    Crew { ann, bo, cy, .. } = crew()
    expect ask_for(ann, bo, 5) fails e and e.message == "ann doesn't need that day covered."
    post_days(ann, 5)
    post_days(cy, 5)
    expect cy.client.send(Server.asks.ask(march(5), ann.id, bo.id)) fails e and e.kind is :forbidden
    expect ask_for(ann, cy, 5) fails e and e.message == "They aren't free that day."
    ask_for(ann, bo, 5)
    expect ask_for(ann, bo, 5) fails e and e.message == "They've already been asked."
  })
}

test "an ask lapses when someone else takes the day, who can then ask afresh" {
  play(() => {
    Crew { ann, bo, cy, .. } = crew()
    post_days(ann, 5)
    ask_for(ann, bo, 5)
    expect cy.client.send(Server.asks.waiting()).is_empty()
    declining = Server.asks.decline(march(5), ann.id)
    expect cy.client.send(declining) fails e and e.message.contains("Nobody is waiting")
    take_from(cy, ann, 5)
    expect bo.client.send(declining) fails e and e.message == "cy has already taken Fri, Mar 5."
    post_days(cy, 5)
    expect bo.client.send(Server.asks.waiting()).is_empty()
    ask_for(cy, bo, 5)
    expect bo.client.send(Server.asks.waiting())[0].asker.name == "cy"
    cy.client.send(Server.time_off.withdraw(cy.id, march(5)))
    expect bo.client.send(Server.asks.waiting()).is_empty()
  })
}

test "an ask that has lapsed doesn't come back when its asker takes the day back" {
  play(() => {
    Crew { ann, bo, cy, .. } = crew()
    post_days(ann, 5)
    ask_for(ann, bo, 5)
    take_from(cy, ann, 5)
    ann.client.send(Server.time_off.cancel(ann.id, march(5), march(5)))
    cover_for(ann, cy, 5)
    post_days(ann, 5)
    expect bo.client.send(Server.asks.waiting()).is_empty()
    ask_for(ann, bo, 5)
  })
}

test "someone who posts a day again can ask the same teammate again" {
  play(() => {
    Crew { ann, bo, .. } = crew()
    post_days(ann, 5)
    ask_for(ann, bo, 5)
    ann.client.send(Server.time_off.withdraw(ann.id, march(5)))
    post_days(ann, 5)
    expect bo.client.send(Server.asks.waiting()).is_empty()
    ask_for(ann, bo, 5)
  })
}

test "an ask waits until the end of its day" {
  play(() => {
    Crew { ann, bo, .. } = crew()
    post_days(ann, 1)
    ask_for(ann, bo, 1)
    expect bo.client.send(Server.asks.waiting()).size == 1
    wait(15h)
    expect bo.client.send(Server.asks.waiting()).is_empty()
  })
}

test "the first who is asked can't, so the next is asked and takes the day" with test_tabs {
  play(() => {
    Crew { ann, bo, cy, .. } = crew()
    post_days(ann, 5)
    asker = ann.client.open_tab("/")
    asker.click("Ask cy to take Fri, Mar 5")
    expect asker.is_visible("Asked")

    first = cy.client.open_tab("/")
    expect first.is_visible("ann asks you to take Fri, Mar 5, for 1 point.")
    expect not first.is_visible("Ask bo to take Fri, Mar 5")
    first.click("I can't, Fri, Mar 5")
    expect first.count(css(".request")) == 0
    expect becomes_true(5s, () => asker.texts(css(".free .name")) == ["bo", "di"])

    wait(1s)
    asker.click("Ask bo to take Fri, Mar 5")
    second = bo.client.open_tab("/")
    second.click("I'll take it, Fri, Mar 5")
    second.click("Take it")
    expect second.is_visible("Fri, Mar 5: bo for ann") and second.count(css(".request")) == 0
  })
}
