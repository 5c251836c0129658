import test_tabs { css }
import server/scenarios { becomes_true, wait }
import ./helpers { Crew, cover_for, crew, disable, owing, post_days, suggested, take_from }
import ./main { play }

with scenarios

test "whoever owes the most is suggested first" {
  play(() => {
    Crew { ann, bo, cy, lee, .. } = crew()
    cover_for(cy, bo, 2)
    cover_for(cy, lee, 20)
    post_days(ann, 9)
    expect suggested(ann) == ["9: lee, bo, cy"]
  })
}

test "among equals, those on call the day before or after come last" {
  play(() => {
    Crew { ann, bo, .. } = crew()
    post_days(ann, 9)
    post_days(bo, 6)
    expect suggested(ann) == ["6: lee, ann, cy", "9: cy, bo, lee"]
  })
}

test "nobody is suggested who has the day off or has left" {
  play(() => {
    Crew { admin, ann, bo, cy, .. } = crew()
    post_days(ann, 1)
    post_days(cy, 1)
    expect suggested(ann) == ["1: lee, bo"]
    disable(admin, bo)
    expect suggested(ann)[..2] == ["1: lee", "2: lee, ann, cy"]
  })
}

test "a day that nobody took is no longer listed once it's over" {
  play(() => {
    Crew { ann, .. } = crew()
    post_days(ann, 1, last: 9)
    expect ann.send(Server.open_days.list(1)).total == 3
    wait(15h)
    expect suggested(ann) == ["5: cy, bo, lee", "9: cy, bo, lee"]
  })
}

// ## Through the page

test "an engineer posts a day, and a teammate sees it and takes it" with test_tabs {
  play(() => {
    Crew { ann, bo, cy, lee, .. } = crew()
    cover_for(ann, cy, 3)
    (holder, taker) = (bo.open_tab("/"), lee.open_tab("/"))
    holder.click("Sat, Mar 6: bo")
    holder.type("Note for the team (optional)", "Wedding")
    holder.click("Post this day")

    expect becomes_true(5s, () => taker.is_visible("bo needs cover: “Wedding”"))
    expect taker.texts(css(".free .name")) == ["cy", "lee", "ann"]
    expect taker.texts(css(".free .standing")) == ["owes 1", "is even", "is owed 1"]
    expect taker.count(css(".free small")) == 2  // Cy has the day after, and Ann the day before.
    expect taker.count(css(".free li:nth-child(2) small")) == 0
    expect taker.texts(css(".open-days h2")) == ["Open days 1"]
    expect taker.texts(css(".worth")) == ["2 points"] and taker.is_visible("in 5 days")
    wait(1s)
    taker.click("Take this day, Sat, Mar 6")
    taker.click("Take it")
    expect taker.is_visible("Sat, Mar 6: lee for bo") and taker.count(css(".open-day")) == 0
    expect taker.texts(css(".my-balance .figure")) == ["+2"]
    expect becomes_true(5s, () => holder.is_visible("on call, covering for bo"))
  })
}

test "of two people who both press Take, the second is told who got it" with test_tabs {
  play(() => {
    Crew { ann, bo, cy, .. } = crew()
    post_days(ann, 5)
    tab = cy.open_tab("/")
    tab.click("Take this day, Fri, Mar 5")
    take_from(bo, ann, 5)
    wait(each(0s, 5s))  // With the wait, the day leaves Cy's list while the question is up.
    tab.click("Take it")
    expect tab.has_text(css("body"), "bo has already taken Fri, Mar 5.")
    expect owing(ann) == "ann -1, bo 1"
  })
}

test "a day's points move once, whatever the network does" with test_tabs {
  play(() => {
    Crew { ann, bo, .. } = crew()
    post_days(ann, 5)
    tab = bo.open_tab("/")
    tab.click("Take this day, Fri, Mar 5")
    tab.set_network(each(:lost_request(1), :lost_reply(1), :repeat(5s)))
    tab.click("Take it")
    expect becomes_true(45s, () => tab.is_visible("Fri, Mar 5 is yours. You earned 1 point."))
    wait(10s)
    expect owing(ann) == "ann -1, bo 1"
  })
}

test "someone who wakes up ill can post today, and is on call until it's taken" with test_tabs {
  play(() => {
    tab = crew().ann.open_tab("/")
    tab.click("Mon, Mar 1: ann")
    tab.click("Post this day")
    tab.click("Close")
    expect tab.is_visible("Mon, Mar 1: ann, needs cover")
      and tab.texts(css(".now .figure")) == ["ann"]
  })
}

test "people are offered only what they may do" with test_tabs {
  play(() => {
    Crew { admin, ann, cy, .. } = crew()
    post_days(ann, 5, last: 6)
    post_days(cy, 3)
    wait(24h)
    tab = ann.open_tab("/")
    expect tab.is_visible("Take this day, Wed, Mar 3") and not tab.is_visible("Withdraw Wed, Mar 3")
    expect not tab.is_visible("Take this day, Fri, Mar 5")
    tab.click("Withdraw Fri, Mar 5")
    expect tab.texts(css(".open-day h3")) == ["Wed, Mar 3"]
    for square in ["Mon, Mar 1: ann", "Sat, Mar 6: bo"] {
      tab.click(square)
      expect tab.is_visible("on call") and tab.count(css("dialog form")) == 0
      tab.click("Close")
    }

    office = admin.open_tab("/")
    office.click("Sat, Mar 6: bo")
    expect office.is_visible("Off that day: ann")
    office.click("Post it for bo")
    expect office.texts(css("dialog .free .name")) == ["lee", "cy"]
  })
}

test "a long list starts with the soonest days, and says when nobody is free" with test_tabs {
  play(() => {
    Crew { ann, bo, cy, lee, .. } = crew()
    post_days(ann, 1, last: 25)
    for other in [bo, cy, lee] { post_days(other, 1) }
    tab = ann.open_tab("/")
    expect tab.is_visible("Nobody in the rotation is free, so ann stays on call.")
    expect tab.count(css(".open-day")) == 5
    tab.click("Show all 7")
    expect tab.count(css(".open-day")) == 7
  })
}
