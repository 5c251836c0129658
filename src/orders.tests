import test_tabs { css }
import server/scenarios { anonymous }
import ../share/days { march }
import ./calendar
import ./helpers {
  Crew, after_quiet, all_mail, cover_for, crew, disable, invited, move_to_zone, owing, post_days,
  set_order, signed_in, story, suggested, wait_for_mail,
}
import ./main { play }
import ./people

with scenarios

test "only a lead sets the order, and a stranger can't see it" {
  play(() => {
    Crew { ann, .. } = crew()
    expect set_order(ann, 2, [ann.id]) fails e and e.kind is :forbidden
    expect anonymous().send(Server.orders.plan()) fails e and e.kind is :signed_out
  })
}

test "an order that makes no sense is refused, with the reason" {
  play(() => {
    Crew { admin, ann, bo, .. } = crew()
    expect set_order(admin, 0, [ann.id]) fails e and e.message == "That day has already passed."
    expect set_order(admin, 367, [ann.id]) fails e and e.message.contains("up to a year ahead")
    expect set_order(admin, 2, [ann.id, bo.id, ann.id]) fails e and e.message.contains("twice")
    expect set_order(admin, 2, ["nobody"]) fails e and e.message.contains("no longer on the team")
    disable(admin, bo)
    expect set_order(admin, 2, [bo.id]) fails e and e.message.contains("no longer on the team")
  })
}

test "a lead can't replace an order that they haven't seen" {
  play(() => {
    Crew { admin, ann, .. } = crew()
    order = Order { starts: march(2), people: [ann.id] }
    expect admin.send(Server.orders.set(order, Seen.of(0), [])) fails e
      and e.message.contains("Another lead has just changed the order")
  })
}

test "an unseen order can't be saved again, though the same zone can, which changes nothing" {
  play(() => {
    Crew { admin, ann, bo, cy, lee } = crew()
    order = Order { starts: march(8), people: [cy.id, bo.id, ann.id, lee.id] }
    set_order(admin, 8, order.people)
    since = after_quiet()
    expect lee.send(Server.orders.set(order, Seen.of(1), [])) fails e
      and e.message
        == "Another lead has just changed the order. Look at theirs before you save yours."

    move_to_zone(lee, "UTC")
    wait_for_mail()
    expect story(lee) == ["Admin set the order from Mon, Mar 8: cy, bo, ann, lee"]
    expect all_mail(since).is_empty()
  })
}

test "a new order cancels just the covers whose turns it moves, and their points go back" {
  play(() => {
    Crew { admin, ann, bo, cy, lee } = crew()
    cover_for(cy, ann, 5)
    cover_for(lee, bo, 6)
    expect set_order(admin, 5, [ann.id, cy.id]) fails e
      and e.message.contains("covers have just changed")
    expect owing(ann) == "bo -2, ann -1, cy 1, lee 2"
    set_order(admin, 5, [ann.id, cy.id], canceling: [6])
    expect owing(ann) == "ann -1, cy 1"
  })
}

test "a cover stays when its taker is left out of a new order, and can still be passed on" {
  play(() => {
    Crew { ann, bo, cy, lee, .. } = crew()
    cover_for(cy, ann, 5)
    set_order(lee, 5, [ann.id, bo.id, lee.id])
    expect lee.send(Server.calendar.detail(march(5))).day.on_call?.name == "cy"
    expect owing(lee) == "ann -1, cy 1"
    post_days(cy, 5)
    expect suggested(cy) == ["5: bo, lee"]
  })
}

test "a new order can't take away a cover that has begun or is over" {
  play(() => {
    Crew { admin, ann, cy, .. } = crew()
    cover_for(cy, ann, 1)
    expect set_order(admin, 1, [cy.id], canceling: [1]) fails e and e.message.contains("has begun")
    scenarios.wait(24h)
    set_order(admin, 2, [cy.id])
    expect owing(ann) == "ann -1, cy 1"
  })
}

test "an invitation can't be deleted once its person has been in the order" {
  play(() => {
    Crew { admin, .. } = crew()
    admin.send(Server.people.invite("eve", "eve@example.com", :engineer))
    eve = admin.send(Server.people.list()).last() else never
    set_order(admin, 2, [eve.id])
    expect admin.send(Server.people.withdraw(eve.id)) fails e and e.message.contains("Disable them")
  })
}

test "everyone sees the current order from today, and the one that's planned" with test_tabs {
  play(() => {
    Crew { admin, ann, lee, .. } = crew()
    set_order(admin, 4, [ann.id, lee.id])
    scenarios.wait(24h)
    tab = ann.open_tab("/rotation")
    expect tab.texts(css(".order h2")) == ["Current order", "From Thu, Mar 4"]
    expect tab.texts(css(".order .name")) == ["bo", "cy", "lee", "ann", "ann", "lee"]
    expect tab.texts(css(".turn")) == ["Tue, Mar 2", "Wed, Mar 3", "Thu, Mar 4", "Fri, Mar 5"]
    expect not tab.is_visible("Set the order")

    office = admin.open_tab("/rotation")
    office.click("Set the order")
    expect office.is_visible("This replaces the order that was to start on Thu, Mar 4.")
    office.type("Starts on", "2027-03-05")
    expect office.count(css(".editor .alert")) == 0
  })
}

test "a lead sets the first order, which can't be empty" with test_tabs {
  play(() => {
    _ = (invited("ann"), invited("bo"))
    tab = signed_in("admin").open_tab("/rotation")
    tab.click("Set the order")
    tab.click("Save order")
    expect tab.is_visible("Put at least one person in the order.")
    tab.click("Add bo")
    tab.click("Add ann")
    tab.click("Save order")
    expect tab.texts(css(".order .name")) == ["bo", "ann"]
    expect tab.texts(css(".turn")) == ["Mon, Mar 1", "Tue, Mar 2"]
  })
}

test "the editor begins from the turns as they are, and a lead rearranges them" with test_tabs {
  play(() => {
    tab = crew().admin.open_tab("/rotation")
    tab.click("Set the order")
    expect tab.texts(css(".editor .name")) == ["bo", "cy", "lee", "ann"]
    tab.type("Starts on", "2027-03-08")
    expect tab.texts(css(".editor .name")) == ["lee", "ann", "bo", "cy"]
    tab.click("Remove bo")
    tab.press_in("Move lee", "space")
    tab.press("down")
    tab.press("space")
    expect tab.texts(css(".first-turn")) == ["Mon, Mar 8", "Tue, Mar 9", "Wed, Mar 10"]
    tab.click("Save order")
    expect tab.texts(css(".order + .order .name")) == ["ann", "lee", "cy"]
  })
}

test "a lead is shown the covers that an order would cancel, and asked first" with test_tabs {
  play(() => {
    Crew { admin, ann, bo, cy, lee } = crew()
    cover_for(ann, bo, 2)
    cover_for(lee, cy, 7)
    cover_for(bo, lee, 8)
    tab = admin.open_tab("/rotation")
    tab.click("Set the order")
    expect tab.count(css(".canceled")) == 0
    tab.click("Remove bo")
    expect tab.texts(css(".canceled li")).first() == "Tue, Mar 2: ann for bo (1 point)"
    tab.click("Cancel")
    tab.click("Set the order")
    tab.click("Remove ann")
    expect tab.texts(css(".canceled li"))
      == ["Sun, Mar 7: lee for cy (2 points)", "Mon, Mar 8: bo for lee (1 point)"]
    tab.click("Save order")
    tab.click("Save and cancel 2 covers")
    expect owing(ann) == "bo -1, ann 1"
  })
}

test "saving the order untouched changes nothing, unless that undoes one that's planned"
    with test_tabs {
  play(() => {
    Crew { ann, bo, cy, lee, .. } = crew()
    (tab, since) = (lee.open_tab("/rotation"), after_quiet())
    tab.click("Set the order")
    expect tab.texts(css(".editor .name")) == ["bo", "cy", "lee", "ann"]
    tab.click("Save order")
    expect story(lee).is_empty() and lee.send(Server.orders.plan()).rotation.orders.size == 1
    expect tab.is_visible("Nothing has changed, since that's the order already.")
    wait_for_mail()
    expect all_mail(since).is_empty()

    set_order(lee, 8, [cy.id, bo.id, ann.id, lee.id])
    later = after_quiet()
    tab.click("Set the order")
    tab.click("Save order")
    expect tab.is_visible("The new order starts on Tue, Mar 2.")
    wait_for_mail()
    undone = "lee set the order from Tue, Mar 2: bo, cy, lee, ann"
    expect story(lee)[1..] == [undone]
    expect all_mail(later) == ["admin", "ann", "bo", "cy"].map(name => "{name}: {undone}.")
  })
}
