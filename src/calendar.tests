import test_tabs { css }
import server/scenarios { becomes_true, wait }
import ../share/days { Handover, march }
import ./helpers {
  Caller, Crew, absences, cover_for, crew, crew_handing_over_at, disable, invited, move_handover,
  post_days, set_order, signed_in, take_from, wait_until,
}
import ./main { play }
import ./people
import ./time_off

with scenarios

test "the calendar lays covers and open days over the rotation" with test_tabs {
  play(() => {
    Crew { ann, bo, cy, .. } = crew()
    cover_for(ann, bo, 6)
    post_days(cy, 3)
    tab = ann.open_tab("/")
    expect tab.texts(css(".holder"))[..9].join(" ") == "ann bo cy lee ann ann cy lee ann"
    expect tab.texts(css(".day.mine .date"))[..4] == ["Mar 1", "5", "6", "9"]
    expect tab.texts(css(".day.weekend .date"))[..3] == ["6", "7", "13"]
    expect tab.texts(css(".day.open .date")) == ["3"]
    expect tab.texts(css(".my-next p")) == ["Fri, Mar 5", "in 4 days"]  // Today is hers too.
    expect bo.open_tab("/").texts(css(".my-next p")) == ["Tue, Mar 2", "tomorrow"]
    expect cy.open_tab("/").is_visible("in 2 days, unless someone takes it")
    expect tab.texts(css(".remark")) == ["Needs cover", "for bo"]

    tab.click("Later weeks")
    expect tab.texts(css(".months")) == ["March – May 2027"]
    expect tab.is_visible("Mon, Mar 29: ann") and tab.is_visible("Sun, May 2: cy")
  })
}

test "the summary has today's person, and the viewer's own next day and balance" with test_tabs {
  play(() => {
    Crew { ann, bo, cy, .. } = crew()
    cover_for(cy, ann, 1)
    cover_for(cy, bo, 6)
    tab = ann.open_tab("/")
    expect tab.texts(css(".now p")) == ["cy", "covering for ann, until midnight UTC", "bo"]
    expect tab.texts(css(".my-next p")) == ["Fri, Mar 5", "in 4 days"]
    expect tab.texts(css(".my-balance p")) == ["−1", "You owe the team 1 point"]
    expect cy.open_tab("/").texts(css(".my-balance p")) == ["+3", "The team owes you 3 points"]
  })
}

test "everyone's card says that today needs cover once its person has left" with test_tabs {
  play(() => {
    Crew { admin, ann, bo, cy, lee } = crew()
    disable(lee, ann)
    for viewer in [admin, bo, cy, lee] {
      tab = viewer.open_tab("/")
      expect tab.texts(css(".who .figure, .who .badge")) == ["ann", "Needs cover"]
      expect tab.texts(css(".tomorrow p, .tomorrow .badge")) == ["bo"]
    }
  })
}

test "the card says that a posted tomorrow needs cover, until it's taken" with test_tabs {
  play(() => {
    Crew { ann, bo, cy, .. } = crew()
    post_days(bo, 2)
    tab = ann.open_tab("/")
    expect tab.texts(css(".who .figure, .who .badge")) == ["ann"]
    expect tab.texts(css(".tomorrow p, .tomorrow .badge")) == ["bo", "Needs cover"]
    take_from(cy, bo, 2)
    expect becomes_true(5s, () => tab.texts(css(".tomorrow p, .now .badge")) == ["cy"])
  })
}

table Plight | needs_cover: Bool {
  working    | false
  off        | true
  left       | true
  covered    | false
  taker_off  | true
}

fn bring_about(plight: Plight, person: Caller, day: Int, lead: Caller) {
  if plight is :off { post_days(person, day) }
  if plight is :left | :covered | :taker_off { disable(lead, person) }
  if plight is :covered | :taker_off { take_from(lead, person, day) }
  if plight is :taker_off { post_days(lead, day) }
}

test "the card marks today and tomorrow just when they're open, even on a phone" with test_tabs {
  set_time_limit(5m)
  today = each(Plight.working, :off, :left, :covered, :taker_off)
  tomorrow = each(Plight.working, :off, :left, :covered, :taker_off)
  play(() => {
    Crew { ann, bo, cy, lee, .. } = crew()
    bring_about(today, ann, 1, lee)
    bring_about(tomorrow, bo, 2, lee)
    tab = cy.open_tab("/")
    for width in [1280, 390] {
      tab.resize(width, 800)
      expect not tab.overflows_horizontally(css(".now"))
      expect tab.is_visible(css(".who .badge", text: "Needs cover")) == today.needs_cover
      expect tab.is_visible(css(".tomorrow .badge", text: "Needs cover")) == tomorrow.needs_cover
    }
  })
}

test "someone with no day in the coming year is told just that" with test_tabs {
  is_in_order = each(true, false)
  play(() => {
    (admin, ann, bo) = (signed_in("admin"), invited("ann"), invited("bo"))
    set_order(admin, 366, if is_in_order { [ann.id, bo.id] } else { [ann.id] })
    expect bo.open_tab("/").texts(css(".my-next p")) == ["None", "in the coming year"]
  })
}

test "a screen that's left open moves on at midnight" with test_tabs {
  play(() => {
    Crew { ann, .. } = crew()
    wait(14h + 58m)
    tab = ann.open_tab("/")
    expect tab.texts(css(".now .figure")) == ["ann"]
    expect becomes_true(3m, () => tab.texts(css(".now .figure")) == ["bo"])
    expect tab.texts(css("[aria-current=date] .date")) == ["2"]
  })
}

// At 6:00 there's no round, so nothing is saved that would refresh the screen.
test "a screen that's left open moves on at the handover" with test_tabs {
  hour: Handover = each(9, 6)
  play(() => {
    Crew { cy, .. } = crew_handing_over_at(hour)
    wait_until("03-02T0{hour - 1}:59")
    tab = cy.open_tab("/")
    expect tab.texts(css(".who > *"))
      == ["On call today, Mon, Mar 1", "ann", "until Tue, Mar 2, {hour}:00 UTC"]
    expect tab.texts(css("[aria-current=date] .date")) == ["Mar 1"]
    expect tab.texts(css(".my-next p")) == ["Wed, Mar 3", "in 2 days"]

    wait(2m)
    expect tab.texts(css(".who > *"))
      == ["On call today, Tue, Mar 2", "bo", "until Wed, Mar 3, {hour}:00 UTC"]
    expect tab.texts(css("[aria-current=date] .date")) == ["2"]
    expect tab.texts(css(".my-next p")) == ["Wed, Mar 3", "tomorrow"]
  })
}

test "the card follows a handover that's set back to midnight" with test_tabs {
  play(() => {
    Crew { ann, cy, lee, .. } = crew_handing_over_at(9)
    cover_for(cy, ann, 1)
    wait_until("03-02T07:00")
    tab = cy.open_tab("/")
    expect tab.texts(css(".who p")) == ["cy", "covering for ann, until Tue, Mar 2, 9:00 UTC"]
    move_handover(lee, 0)
    expect becomes_true(5s, () => tab.texts(css(".who p")) == ["bo", "until midnight UTC"])
  })
}

test "a new team is told what to do, and then that its rotation is yet to start" with test_tabs {
  play(() => {
    (admin, ann) = (signed_in("admin"), invited("ann"))
    expect admin.open_tab("/").is_visible("Invite your engineers")
    tab = ann.open_tab("/")
    expect tab.has_text(css("main"), "as soon as a team lead sets the order")
    set_order(admin, 3, [ann.id])
    expect becomes_true(5s, () => tab.is_visible("The rotation hasn't started"))
    expect tab.is_visible("Tue, Mar 2: nobody") and tab.is_visible("Wed, Mar 3: ann")
  })
}

test "a lead is reminded to take someone who has left out of the order" with test_tabs {
  play(() => {
    Crew { admin, ann, bo, .. } = crew()
    post_days(bo, 6)
    disable(admin, bo)
    expect absences(ann).is_empty()
    tab = admin.open_tab("/")
    expect tab.has_text(css(".leavers"), "still in the order: bo.")
    set_order(admin, 3, [ann.id])
    expect becomes_true(5s, () => tab.count(css(".leavers")) == 0)
    expect tab.texts(css(".plea")) == ["bo has left the team"]
  })
}

test "someone whose invitation was deleted isn't listed as having the day off" {
  play(() => {
    Crew { admin, bo, .. } = crew()
    admin.send(Server.people.invite("eve", "eve@example.com", :engineer))
    eve = admin.send(Server.people.list()).last() else never
    admin.send(Server.time_off.post(eve.id, march(5), march(5), ""))
    post_days(bo, 5)
    expect admin.send(Server.calendar.detail(march(5))).others_off == ["bo", "eve"]
    admin.send(Server.people.withdraw(eve.id))
    expect admin.send(Server.calendar.detail(march(5))).others_off == ["bo"]
  })
}
