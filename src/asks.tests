import random
import test_tabs { css }
import server/scenarios { becomes_true, wait }
import ../share/days { march }
import ./helpers {
  Caller, Crew, after_quiet, all_mail, ask_for, banner, cancel_days, cover_for, crew,
  crew_handing_over_at, decline_from, disable, enable, inbox, owing, post_days, set_order,
  signed_in, story, suggested, take_from, wait_for_mail, wait_until, withdraw_day,
}
import ./main { play }
import ./people
import ./calendar
import ./time_off

with scenarios

test "only a free teammate can be asked, just once, and only for your own open day" {
  play(() => {
    Crew { ann, bo, cy, .. } = crew()
    expect ask_for(ann, bo, 5) fails e and e.message == "ann doesn't need that day covered."
    post_days(ann, 5)
    post_days(cy, 5)
    expect ask_for(ann, bo, 5, by: cy) fails e and e.kind is :forbidden
    expect ask_for(ann, cy, 5) fails e and e.message == "They aren't free that day."
    ask_for(ann, bo, 5)
    expect ask_for(ann, bo, 5) fails e and e.message == "They've already been asked."
  })
}

test "an ask lapses when someone else takes the day, who can then ask afresh" {
  play(() => {
    Crew { ann, bo, cy, .. } = crew()
    post_days(ann, 5)
    ask_for(ann, bo, 5)
    expect cy.send(Server.asks.waiting()).is_empty()
    expect decline_from(cy, ann, 5) fails e and e.message.contains("Nobody is waiting")
    take_from(cy, ann, 5)
    expect decline_from(bo, ann, 5) fails e and e.message == "cy has already taken Fri, Mar 5."
    post_days(cy, 5)
    expect bo.send(Server.asks.waiting()).is_empty()
    ask_for(cy, bo, 5)
    expect bo.send(Server.asks.waiting())[0].asker.name == "cy"
    withdraw_day(cy, 5)
    expect bo.send(Server.asks.waiting()).is_empty()
  })
}

test "an ask that has lapsed doesn't come back when its holder takes the day back" {
  play(() => {
    Crew { ann, bo, cy, .. } = crew()
    post_days(ann, 5)
    ask_for(ann, bo, 5)
    take_from(cy, ann, 5)
    cancel_days(ann, 5)
    cover_for(ann, cy, 5)
    post_days(ann, 5)
    expect bo.send(Server.asks.waiting()).is_empty()
    ask_for(ann, bo, 5)
  })
}

test "someone who posts a day again can ask the same teammate again" {
  play(() => {
    Crew { ann, bo, .. } = crew()
    post_days(ann, 5)
    ask_for(ann, bo, 5)
    withdraw_day(ann, 5)
    post_days(ann, 5)
    expect bo.send(Server.asks.waiting()).is_empty()
    ask_for(ann, bo, 5)
  })
}

type Move = post | withdraw | cancel | ask | decline | take_day | reorder

// Makes a move about March 5, between the person on call and someone who may be the same.
fn make_move(move: Move, lead: Caller, holder: Caller, other: Caller, order: List<Text>) {
  match move {
    :post => post_days(holder, 5)
    :withdraw => withdraw_day(holder, 5)
    :cancel => cancel_days(other, 5)
    :ask => ask_for(holder, other, 5)
    :decline => decline_from(other, holder, 5)
    :take_day => take_from(other, holder, 5)
    :reorder => set_order(lead, 5, order) catch _ { set_order(lead, 5, order, canceling: [5]) }
  }
}

// Disables the person on call, or enables whoever is gone.
fn switch_leaver(lead: Caller, edit people: [Caller; 3], edit leaver: Int?, holder: Int) {
  lead.send(Server.people.set_disabled(people[leaver else holder].id, leaver is none))
  if leaver.take() is some(who) {
    people[who] = signed_in(["ann", "bo", "cy"][who])
  } else {
    leaver = holder
  }
}

test "an ask waits just until it's answered, or its day closes or changes hands" {
  set_time_limit(5m)
  seed = each(1..=5)
  has_leavers = seed > 3
  play(() => {
    Crew { admin, ann, bo, cy, .. } = crew()
    var people = [ann, bo, cy], leaver: Int? = none
    var rng = random.new(seed), order = people.map(it => it.id), holder = 0, asked = Set<Int>()
    for _ in 0..250 {
      move = if rng.below(3) == 0 { Move.ask } else { Move.all[rng.below(Move.all.size)] }
      other = rng.below(3)
      rng.shuffle(edit order)
      if has_leavers and rng.below(4) == 0 {
        switch_leaver(admin, edit people, edit leaver, holder)
      } else {
        present = order.filter(id => leaver.map(who => people[who].id) != id)
        is_refused = make_move(move, admin, people[holder], people[other], present) fails _
        if move is :ask and not is_refused { asked.add(other) }
        if move is :decline and not is_refused { _ = asked.swap_remove(other) }
      }

      day = admin.send(Server.calendar.detail(march(5))).day
      if not day.is_open or day.on_call?.id != people[holder].id { asked = Set() }
      holder = people.find_where(it => day.on_call?.id == it.id) else never
      for who, person in people {
        if leaver == who { continue }
        expect banner(person).has(5) == asked.has(who)
      }
    }
  })
}

test "an ask waits until the end of its day" {
  play(() => {
    Crew { ann, bo, .. } = crew()
    post_days(ann, 1)  // That's today, so it asks Bo.
    expect bo.send(Server.asks.waiting()).size == 1
    wait(15h)
    expect bo.send(Server.asks.waiting()).is_empty()
  })
}

test "the first who is asked can't, so the next is asked and takes the day" with test_tabs {
  play(() => {
    Crew { ann, bo, cy, .. } = crew()
    post_days(ann, 5)
    holder = ann.open_tab("/")
    holder.click("Ask cy to take Fri, Mar 5")
    expect holder.is_visible("Asked")

    first = cy.open_tab("/")
    expect first.is_visible("ann asks you to take Fri, Mar 5, for 1 point.")
    expect not first.is_visible("Ask bo to take Fri, Mar 5")
    first.click("I can't, Fri, Mar 5")
    expect first.count(css(".request")) == 0
    expect becomes_true(5s, () => holder.texts(css(".free .name")) == ["bo", "lee"])

    wait(1s)
    holder.click("Ask bo to take Fri, Mar 5")
    second = bo.open_tab("/")
    second.click("I'll take it, Fri, Mar 5")
    second.click("Take it")
    expect second.is_visible("Fri, Mar 5: bo for ann") and second.count(css(".request")) == 0
  })
}

test "an ask that was saved without its sender reads as coming from the day's person" {
  expect request_for(State {}, march(5), Ask { asker_id: "ann" }).sender.id == "ann"
}

// ## The days of someone who has left

test "a lead asks a teammate to take a leaver's day, and they take it" with test_tabs {
  play(() => {
    Crew { ann, cy, lee, .. } = crew()
    disable(lee, ann)
    since = after_quiet()
    tab = cy.open_tab("/")
    expect tab.is_visible("lee asks you to take Mon, Mar 1 for ann, for 1 point.")
    tab.click("I'll take it, Mon, Mar 1")
    tab.click("Take it")
    expect owing(cy) == "ann -1, cy 1" and tab.count(css(".request")) == 0
    expect tab.texts(css(".now .figure, .now .badge")) == ["cy"]

    office = lee.open_tab("/")
    office.click("Ask cy to take Fri, Mar 5")
    expect office.is_visible("Asked")
    wait_for_mail()
    expect inbox("cy", since) == ["lee asked cy to take Fri, Mar 5 for ann."]
  })
}

test "only a lead asks for a leaver, and nobody changes their days off" with test_tabs {
  play(() => {
    Crew { ann, bo, cy, lee, .. } = crew()
    if each(false, true) { post_days(ann, 5) }
    disable(lee, ann)
    expect ask_for(ann, cy, 5, by: bo) fails e and e.kind is :forbidden
    for change in [
      Server.time_off.withdraw(ann.id, march(5)),
      Server.time_off.cancel(ann.id, march(5), march(5)),
      Server.time_off.post(ann.id, march(5), march(5), ""),
    ] {
      expect lee.send(change) fails e and e.message == "They're no longer on the team."
    }

    for (viewer, may_ask) in [(bo, false), (lee, true)] {
      tab = viewer.open_tab("/")
      expect tab.is_visible("Ask cy to take Fri, Mar 5") == may_ask
      expect not tab.is_visible("Withdraw Fri, Mar 5")
    }
  })
}

test "the leads and admins hear that someone can't take a leaver's day" {
  play(() => {
    Crew { admin, ann, cy, lee, .. } = crew()
    disable(lee, ann)
    ask_for(ann, cy, 5, by: lee)
    since = after_quiet()
    decline_from(cy, ann, 5)
    wait_for_mail()
    for name in ["lee", "admin"] {
      expect inbox(name, since) == ["cy can't take Fri, Mar 5 from ann."]
    }

    for name in ["ann", "bo", "cy"] { expect inbox(name, since).is_empty() }
    day = admin.send(Server.calendar.detail(march(5))).day
    expect day.on_call?.name == "ann" and day.is_open and suggested(lee)[1] == "5: bo, lee"
  })
}

test "a lead isn't mailed their own answer, and no lead hears one unless the day is a leaver's" {
  has_left = each(false, true)
  play(() => {
    Crew { ann, lee, .. } = crew()
    post_days(ann, 5)
    ask_for(ann, lee, 5)
    if has_left { disable(lee, ann) }
    since = after_quiet()
    decline_from(lee, ann, 5)
    wait_for_mail()
    told = ["admin", "ann", "bo", "lee"].filter(name => not inbox(name, since).is_empty())
    expect told == [if has_left { "admin" } else { "ann" }]
  })
}

test "enabling someone ends the asks for the days that it closes, and no others" {
  play(() => {
    Crew { ann, bo, cy, lee, .. } = crew()
    post_days(ann, 5)
    disable(lee, ann)
    ask_for(ann, bo, 9, by: lee)
    ask_for(ann, cy, 5, by: lee)
    enable(lee, ann)
    disable(lee, ann)
    expect banner(bo) == [1] and banner(cy) == [1, 5]  // Disabling her asks for today.
    ask_for(ann, bo, 9, by: lee)
  })
}

// ## A lead's change at short notice

// Each ask in their banner, as "2 for cy, from lee".
fn requests(person: Caller) -> List<Text> {
  waiting = person.send(Server.asks.waiting())
  waiting.map(it => "{it.day.day} for {it.asker.name}, from {it.sender.name}")
}

test "an order that opens tomorrow asks everyone who is free at once, in the lead's name" {
  play(() => {
    Crew { ann, bo, cy, lee, .. } = crew_handing_over_at(9)
    post_days(cy, 2)
    since = after_quiet()
    set_order(lee, 2, [cy.id, ann.id, bo.id, lee.id])
    for person in [ann, bo, lee] { expect requests(person) == ["2 for cy, from lee"] }
    expect requests(cy).is_empty()
    expect story(lee)[2..] == [
      "lee set the order from Tue, Mar 2: cy, ann, bo, lee",
      "lee asked ann to take Tue, Mar 2 for cy",
      "lee asked bo to take Tue, Mar 2 for cy",
      "lee asked lee to take Tue, Mar 2 for cy",
    ]

    wait_for_mail()
    expect all_mail(since).filter(mail => mail.contains("asked"))
      == ["ann", "bo"].map(name => "{name}: lee asked {name} to take Tue, Mar 2 for cy.")
  })
}

test "an order that opens the day after tomorrow leaves it for the round" {
  play(() => {
    Crew { ann, bo, cy, lee, .. } = crew_handing_over_at(9)
    post_days(ann, 3)
    set_order(lee, 3, [ann.id, bo.id, cy.id, lee.id])
    wait_until("03-02T08:59")
    for person in [ann, bo, cy, lee] { expect requests(person).is_empty() }
    wait(2m)
    for person in [bo, cy, lee] {
      expect requests(person) == ["3 for ann, from On-Call Favors"]
    }
  })
}

test "disabling tomorrow's person asks for that day alone, and enabling them ends those asks" {
  play(() => {
    Crew { ann, bo, cy, lee, .. } = crew()
    disable(lee, bo)
    for person in [ann, cy, lee] { expect requests(person) == ["2 for bo, from lee"] }
    enable(lee, bo)
    for person in [ann, cy, lee] { expect requests(person).is_empty() }
  })
}

test "an order that moves an open day to someone else who has it off asks afresh" {
  play(() => {
    Crew { ann, bo, cy, lee, .. } = crew()
    post_days(bo, 2)
    decline_from(cy, bo, 2)
    set_order(lee, 2, [cy.id, ann.id, bo.id, lee.id])
    for person in [ann, lee] { expect requests(person) == ["2 for cy, from lee"] }
    for person in [bo, cy] { expect requests(person).is_empty() }
  })
}

test "an order that cancels a cover can open both today and tomorrow" {
  play(() => {
    Crew { ann, bo, cy, lee, .. } = crew()
    cover_for(ann, bo, 2)
    post_days(cy, 1)
    post_days(lee, 2)
    set_order(lee, 1, [cy.id, lee.id, ann.id, bo.id], canceling: [2])
    expect banner(ann) == [1, 2] and banner(bo) == [1] and banner(cy) == [2] and banner(lee) == [1]
  })
}

test "a day that stays open with the same person waits for the round" {
  play(() => {
    Crew { ann, bo, cy, lee, .. } = crew()
    set_order(lee, 2, [bo.id, ann.id])
    post_days(bo, 2)
    set_order(lee, 2, [bo.id, ann.id, cy.id])
    disable(lee, bo)
    expect requests(ann) == ["2 for bo, from bo"] and requests(cy).is_empty()
    wait_until("03-02T08:01")
    expect requests(cy)[0] == "2 for bo, from On-Call Favors"
  })
}
