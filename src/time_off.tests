import tasks
import test_tabs { css }
import server/scenarios
import ../share/days { march }
import ./calendar
import ./helpers {
  Crew, absences, after_quiet, cancel_days, cover_for, crew, crew_handing_over_at, disable, inbox,
  post_days, set_order, story, take_from, wait_for_mail,
}
import ./main { play }
import ./open_days

with scenarios

test "days off in a row are listed together, with the turns that they open" {
  play(() => {
    Crew { ann, bo, .. } = crew()
    post_days(ann, 4, last: 6)
    post_days(ann, 7, last: 9)
    post_days(ann, 11)
    post_days(bo, 5, last: 6)
    expect absences(bo) == ["ann 4-9 open 5,9", "bo 5-6 open 6", "ann 11-11 open "]

    cancel_days(ann, 4, last: 6)
    expect absences(bo) == ["bo 5-6 open 6", "ann 7-9 open 9", "ann 11-11 open "]
  })
}

test "a day that's posted again splits a trip, and canceling it takes it out of the trip" {
  play(() => {
    Crew { ann, .. } = crew()
    post_days(ann, 3, last: 19, note: "trip")
    post_days(ann, 9, note: "dentist")
    expect absences(ann) == ["ann 3-8 open 5", "ann 9-9 open 9", "ann 10-19 open 13,17"]

    cancel_days(ann, 9)
    day = ann.send(Server.calendar.detail(march(9))).day
    expect day.on_call?.name == "ann" and not day.is_open
    expect ann.send(Server.open_days.list(9)).soonest.map(open => open.day)
      == [5, 13, 17].map(march)
  })
}

test "a row of time off has 92 days at most" {
  play(() => {
    Crew { ann, .. } = crew()
    post_days(ann, 3, last: 94, note: "leave")
    post_days(ann, 95, last: 102, note: "leave")
    expect ann.send(Server.time_off.upcoming()).map(row => "{row.first} to {row.last}")
      == ["2027-03-03 to 2027-06-02", "2027-06-03 to 2027-06-10"]
  })
}

test "time off that has begun is listed from today, so that the rest can be canceled" {
  play(() => {
    Crew { ann, .. } = crew()
    post_days(ann, 1, last: 5)
    scenarios.wait(24h)
    expect absences(ann) == ["ann 2-5 open 5"]
  })
}

test "a new order opens the days off that it lands on, and closes the others" {
  play(() => {
    Crew { admin, ann, bo, .. } = crew()
    post_days(ann, 4, last: 6)
    set_order(admin, 2, [ann.id, bo.id])
    expect absences(bo) == ["ann 4-6 open 4,6"]
  })
}

test "days that are over, too far off or the wrong way round are refused" {
  play(() => {
    Crew { ann, .. } = crew()
    expect post_days(ann, 0, last: 2) fails e and e.message == "That day has already passed."
    expect post_days(ann, 366, last: 367) fails e and e.message.contains("up to a year ahead")
    expect post_days(ann, 3, last: 2) fails e and e.message.contains("can't come before")
    expect post_days(ann, 1, last: 93) fails e and e.message.contains("up to 92 days")
    expect absences(ann).is_empty()
    post_days(ann, 1, last: 92)
    post_days(ann, 366)
  })
}

test "only you or a lead can change your days off" {
  play(() => {
    Crew { admin, ann, bo, .. } = crew()
    expect post_days(ann, 5, by: bo) fails e and e.kind is :forbidden
    post_days(ann, 5, by: admin)
    expect not bo.send(Server.time_off.upcoming())[0].may_cancel
    expect cancel_days(ann, 5, by: bo) fails e and e.kind is :forbidden
    cancel_days(ann, 5, by: admin)
    expect cancel_days(ann, 5) fails e and e.message.contains("already been canceled")
    expect absences(ann).is_empty()
  })
}

// ## Short notice

test "a post that opens tomorrow asks everyone who is free at once, and only for that day" {
  play(() => {
    Crew { bo, .. } = crew()
    since = after_quiet()
    post_days(bo, 2, last: 6)
    post_days(bo, 2, last: 6, note: "Ill")
    expect story(bo) == [
      "bo posted time off: Tue, Mar 2 – Sat, Mar 6",
      "bo asked ann to take Tue, Mar 2",
      "bo asked cy to take Tue, Mar 2",
      "bo asked lee to take Tue, Mar 2",
      "bo posted time off: Tue, Mar 2 – Sat, Mar 6",
    ]
    wait_for_mail()
    for name in ["ann", "cy", "lee"] {
      expect inbox(name, since) == ["bo asked {name} to take Tue, Mar 2."]
    }

    expect inbox("admin", since).is_empty() and inbox("bo", since).is_empty()
  })
}

test "a lead's post for today and tomorrow asks in the lead's name, and only those who are free" {
  play(() => {
    Crew { ann, bo, cy, lee, .. } = crew()
    cover_for(ann, bo, 2)
    disable(lee, cy)
    (earlier, since) = (story(lee).size, after_quiet())
    post_days(ann, 1, last: 2, by: lee)
    expect story(lee)[earlier + 1..] == [
      "lee asked bo to take Mon, Mar 1 for ann",
      "lee asked lee to take Mon, Mar 1 for ann",
      "lee asked lee to take Tue, Mar 2 for ann",
    ]
    wait_for_mail()
    expect inbox("bo", since).size == 1 and inbox("lee", since).is_empty()
  })
}

test "a post asks nobody for a day that was open already, isn't the poster's, or is further off" {
  play(() => {
    Crew { admin, ann, bo, cy, lee } = crew()
    post_days(cy, 1, last: 3)
    set_order(admin, 2, [cy.id])  // This opens tomorrow, with nobody to ask.
    set_order(admin, 2, [cy.id, ann.id, bo.id, lee.id])
    post_days(cy, 2, note: "Ill")
    expect not story(lee).any(sentence => sentence.contains("asked"))
  })
}

test "if someone and their lead post today at once, each teammate is asked once" {
  play(() => {
    Crew { admin, ann, bo, .. } = crew()
    (posters, since) = ([copy admin, copy ann], after_quiet())
    simulate(only: [], () => {
      statuses = tasks.map_index(2, i => {
        posters[i].post_call(Server.time_off.post(ann.id, march(1), march(1), ["Ill", "Flu"][i]))
          .status()
      })

      wait_for_mail()
      expect statuses == [200, 200] and inbox("bo", since).size == 1
      expect story(bo).count(sentence => sentence.contains("asked")) == 3
    })
  })
}

// ## Through the page

test "an engineer sees what a trip would cost, posts it, and cancels it" with test_tabs {
  play(() => {
    Crew { ann, bo, cy, .. } = crew()
    cover_for(ann, bo, 6)
    tab = ann.open_tab("/time-off")
    expect tab.has_text(css("form"), "today or tomorrow, everyone who is free is asked at once.")
    expect tab.has_text(css("form"), "asks around at 8:00 each morning, from 14 days before.")
    tab.type("First day", "2027-03-04")
    expect tab.is_visible("No days on call fall in that time, so it costs nothing.")
    tab.type("First day", "2027-03-05")
    tab.type("Last day (if more than one)", "2027-03-09")
    expect tab.texts(css(".cost"))
      == ["This posts Fri, Mar 5; Sat, Mar 6; Tue, Mar 9. It costs 4 points once taken."]
    tab.type("Note for the team (optional)", "Skiing")
    tab.click("Post")
    expect tab.value("First day") == "" and tab.is_visible("Skiing")

    take_from(cy, ann, 9)
    tab.reload()
    expect tab.texts(css(".when")) == ["ann · Fri, Mar 5 – Tue, Mar 9", "bo · Sat, Mar 6"]
    expect tab.texts(css(".absence:first-child .badge"))
      == ["Fri, Mar 5 needs cover", "Sat, Mar 6 needs cover", "cy has Tue, Mar 9"]
    expect not tab.is_visible("Cancel bo, Sat, Mar 6")

    tab.click("Cancel ann, Fri, Mar 5 – Tue, Mar 9")
    tab.click("Cancel time off")
    tab.click("Schedule")
    expect tab.is_visible("Fri, Mar 5: ann") and tab.is_visible("Tue, Mar 9: cy for ann")
  })
}

test "a lead posts for someone who is ill, after a mistake that's explained" with test_tabs {
  play(() => {
    tab = crew().admin.open_tab("/time-off")
    expect tab.is_visible("Nobody has any days off coming up.")
    tab.type("Who", "cy")
    tab.type("First day", "2027-03-03")
    tab.type("Last day (if more than one)", "2027-03-02")
    tab.click("Post")
    expect tab.is_visible("The last day can't come before the first.")
    tab.type("Last day (if more than one)", "")
    tab.click("Post")
    expect tab.texts(css(".when")) == ["cy · Wed, Mar 3"]
  })
}

test "the form gives the round's hour, and when a day off begins unless that's midnight"
    with test_tabs {
  (handover, begins, round) = each<(days.Handover, Str, Str)>(
    (0, "", "8:00"),
    (6, "A day off begins at 6:00 on its date, and ends at 6:00 the next day. ", "8:00"),
    (9, "A day off begins at 9:00 on its date, and ends at 9:00 the next day. ", "9:00"),
  )
  play(() => {
    tab = crew_handing_over_at(handover).ann.open_tab("/time-off")
    asking =
      "If this opens today or tomorrow, everyone who is free is asked at once. For later days,"
    expect tab.texts(css("form small"))
      == ["{begins}{asking} the app asks around at {round} each morning, from 14 days before."]
  })
}
