import calls
import tasks
import test_tabs { css }
import server/scenarios
import ../share/days { Handover, march }
import ./calendar
import ./helpers {
  Crew, after_quiet, all_mail, banner, cover_for, crew, crew_handing_over_at, invited,
  move_handover, move_to_zone, on_call_now, owing, post_days, set_order, signed_in, story,
  take_from, utc, wait_for_mail, wait_until,
}
import ./main { play }
import ./open_days

test "the day changes at midnight in the zone that a lead picks" with scenarios, test_tabs {
  play(() => {
    Crew { admin, ann, .. } = crew()
    tab = admin.open_tab("/rotation")
    tab.type("Team time zone", "Asia/Tokyo")
    tab.click("Save time zone")
    expect tab.is_visible("Each day on call runs from midnight to midnight in Asia/Tokyo.")
    tab.close()

    scenarios.wait(5h)
    expect ann.send(Server.team.viewer()).today == march(1)
    scenarios.wait(1h)
    expect ann.send(Server.team.viewer()).today == march(2)
  })
}

test "a zone is found and saved with underscores or with spaces" with scenarios, test_tabs {
  play(() => {
    tab = crew().lee.open_tab("/rotation")
    for (typed, saved) in [
      ("America/New_York", "America/New_York"),
      ("America/Los Angeles", "America/Los_Angeles"),
    ] {
      tab.type("Team time zone", typed)
      expect tab.texts(css("[role=option]")) == [typed]
      tab.click("Save time zone")
      expect tab.is_visible("Each day on call runs from midnight to midnight in {saved}.")
    }

    tab.type("Team time zone", "dakota/new_s")
    tab.click(css("[role=option]"))
    for _ in 0..2 {
      tab.click("Save time zone")
      expect tab.has_text(css(".zone"), "in America/North_Dakota/New_Salem.")
      expect not tab.is_visible("Choose one of the options.")
    }
  })
}

test "a day on which the clocks change can be taken until it ends, and not after" with scenarios {
  // The 34th of March is April 3. Each is on a weekend, and is worth two points whatever its
  // length.
  (zone, day, ends) = each(
    ("America/New_York", 14, "03-15T04:00"),
    ("Europe/Berlin", 28, "03-28T22:00"),
    ("America/Santiago", 34, "04-04T04:00"),
  )
  is_over = each(false, true)
  play(() => {
    scenarios.wait(utc(ends) - 36h - Clock.now())
    (admin, ann, bo) = (signed_in("admin"), invited("ann"), invited("bo"))
    move_to_zone(admin, zone)
    set_order(admin, day, [ann.id, bo.id])
    post_days(ann, day)
    scenarios.wait(utc(ends) - 5s - Clock.now())
    if is_over { scenarios.wait(10s) }

    today = admin.send(Server.calendar.summary()).today
    open = admin.send(Server.open_days.list(9)).total
    if is_over {
      expect today.date == march(day + 1) and today.on_call?.name == "bo" and open == 0
      passed = "That day has already passed."
      expect take_from(bo, ann, day) fails e and e.message == passed
      expect set_order(admin, day, [bo.id]) fails e and e.message == passed
      expect owing(ann) == ""
    } else {
      expect today.date == march(day) and today.on_call?.name == "ann" and open == 1
      take_from(bo, ann, day)
      expect owing(ann) == "ann -2, bo 2"
    }
  })
}

test "two zones that agreed in winter can be on different days once one's clocks change"
    with scenarios {
  play(() => {
    Crew { admin, .. } = crew()
    move_to_zone(admin, "America/Denver")
    wait_until("03-15T06:30")
    expect move_to_zone(admin, "America/Phoenix") fails e and e.message.contains("still yesterday")
    scenarios.wait(30m)
    move_to_zone(admin, "America/Phoenix")
    expect admin.send(Server.team.viewer()).today == march(15)
  })
}

test "a zone is refused if it's unknown, or would bring back a day that's over" with scenarios {
  play(() => {
    Crew { admin, ann, .. } = crew()
    expect move_to_zone(ann, "Asia/Tokyo") fails e and e.kind is :forbidden
    expect move_to_zone(admin, "Mars") fails e and e.message.contains("from the list")
    expect move_to_zone(admin, "Pacific/Honolulu") fails e and e.message.contains("still yesterday")
  })
}

test "a zone is refused if it would skip a day" with scenarios {
  play(() => {
    Crew { admin, .. } = crew()
    scenarios.wait(3h)
    move_to_zone(admin, "Pacific/Pago_Pago")
    wait_until("03-02T10:30")  // That's the 1st here, and the 3rd there.
    expect move_to_zone(admin, "Pacific/Kiritimati") fails e and e.kind is :invalid
    expect admin.send(Server.team.viewer()).today == march(1)
  })
}

test "any zone will do until there's an order" with scenarios {
  play(() => {
    admin = signed_in("admin")
    move_to_zone(admin, "Pacific/Honolulu")
    expect admin.send(Server.team.viewer()).today == march(0)
  })
}

// ## The handover

test "a new handover is recorded and mailed once, and outlasts a restart" with scenarios {
  play(() => {
    Crew { admin, bo, lee, .. } = crew()
    wait_until("03-01T13:00")
    since = after_quiet()
    move_handover(lee, 0)
    move_handover(lee, 9)
    move_handover(lee, 9)
    wait_for_mail()
    expect story(bo) == ["lee set the handover to 9:00"]
    expect all_mail(since)
      == ["admin", "ann", "bo", "cy"].map(name => "{name}: lee set the handover to 9:00.")

    scenarios.kill()
    scenarios.start([])
    expect bo.send(Server.team.viewer()).handover == 9
    move_handover(admin, 12)
    move_handover(admin, 0)
    expect story(bo)[1..]
      == ["Admin set the handover to 12:00", "Admin set the handover to midnight"]
  })
}

test "a lead sets the handover on Rotation, and everyone else reads it there"
    with scenarios, test_tabs {
  play(() => {
    Crew { admin, bo, lee, .. } = crew()
    wait_until("03-02T07:00")
    tab = lee.open_tab("/rotation")
    expect tab.texts(css("option")).join(" ")
      == "midnight 1:00 2:00 3:00 4:00 5:00 6:00 7:00 8:00 9:00 10:00 11:00 12:00"
    tab.type("Handover", "9:00")
    tab.click("Save handover")
    expect tab.is_visible("That would bring back yesterday. Try again after 9:00.")
    tab.close()

    wait_until("03-02T13:00")
    later = lee.open_tab("/rotation")
    later.type("Handover", "9:00")
    later.click("Save handover")
    at_nine = "Each day on call runs from 9:00 to 9:00 in UTC."
    expect later.is_visible(at_nine)
    scenarios.kill()
    scenarios.start([])
    engineers_tab = bo.open_tab("/rotation")
    expect engineers_tab.is_visible(at_nine) and not engineers_tab.is_visible("Save handover")

    move_handover(admin, 6)
    expect scenarios.becomes_true(1m, () => later.value("Handover") == "6")
  })
}

test "a handover is refused from an engineer, or if it isn't a whole hour up to noon"
    with scenarios {
  play(() => {
    Crew { bo, lee, .. } = crew_handing_over_at(9)
    expect move_handover(bo, 10) fails e and e.kind is :forbidden
    for (hour, status) in [("13", 400), ("-1", 400), ("9.5", 400), ("9", 200)] {
      expect lee.client.post("/_calls/team/set_handover", "\{\"hour\": {hour}}").status() == status
    }

    expect story(bo).size == 1 and bo.send(Server.team.viewer()).handover == 9
  })
}

test "in the small hours it's still the day before, at that day's points" with scenarios {
  play(() => {
    Crew { ann, bo, cy, lee, .. } = crew_handing_over_at(9)
    wait_until("03-06T02:00")
    post_days(ann, 5)
    for person in [bo, cy, lee] { expect banner(person) == [5] }
    take_from(cy, ann, 5)
    expect owing(lee) == "ann -1, cy 1"

    wait_until("03-08T02:00")
    cover_for(bo, cy, 7)
    expect owing(lee) == "ann -1, cy -1, bo 2"
  })
}

test "a day can be posted, taken and reordered until the next handover, and not after"
    with scenarios {
  play(() => {
    Crew { admin, ann, bo, cy, lee } = crew_handing_over_at(9)
    wait_until("03-02T08:59")
    set_order(admin, 1, [ann.id, bo.id, cy.id, lee.id])
    cover_for(bo, ann, 1)
    post_days(bo, 1)
    expect post_days(ann, 367) fails e and e.message == "You can plan up to a year ahead."

    wait_until("03-02T09:00")
    passed = "That day has already passed."
    expect take_from(cy, bo, 1) fails e and e.message == passed
    expect post_days(cy, 1) fails e and e.message == passed
    expect set_order(admin, 1, [cy.id]) fails e and e.message == passed
    post_days(ann, 367)
  })
}

test "an earlier handover can end today at once, and its cover keeps its points" with scenarios {
  play(() => {
    Crew { ann, cy, lee, .. } = crew_handing_over_at(9)
    cover_for(cy, ann, 1)
    wait_until("03-02T07:00")
    expect on_call_now(lee) == "Mon, Mar 1: cy"
    move_handover(lee, 0)
    expect on_call_now(lee) == "Tue, Mar 2: bo" and owing(lee) == "ann -1, cy 1"
  })
}

test "a later handover is refused while it would bring back a day that's over" with scenarios {
  play(() => {
    Crew { lee, .. } = crew()
    wait_until("03-02T08:59")
    expect move_handover(lee, 9) fails e
      and e.message == "That would bring back yesterday. Try again after 9:00."
    expect story(lee).is_empty()
    wait_until("03-02T09:00")
    move_handover(lee, 9)
    expect on_call_now(lee) == "Tue, Mar 2: bo"

    wait_until("03-03T07:00")
    move_handover(lee, 12)  // Tuesday isn't over, so it can be made longer.
    wait_until("03-03T11:59")
    expect on_call_now(lee) == "Tue, Mar 2: bo"
  })
}

test "any handover will do until there's an order" with scenarios {
  play(() => {
    lee = invited("lee", :lead)
    move_handover(lee, 12)
    expect on_call_now(lee) == "Sun, Feb 28: nobody"
  })
}

test "a new zone is judged by the handover" with scenarios {
  play(() => {
    Crew { lee, .. } = crew_handing_over_at(9)

    // It's 8:00 there.
    expect move_to_zone(lee, "America/New_York") fails e
      and e.message == "It's still yesterday there. Try again after 9:00 in that zone."
    wait_until("03-02T02:00")
    move_to_zone(lee, "America/New_York")
    expect on_call_now(lee) == "Mon, Mar 1: ann"
  })
}

test "of a zone and a handover that together would bring back a day, only the first is saved"
    with scenarios {
  play(() => {
    Crew { admin, lee, .. } = crew()
    wait_until("03-01T13:00")
    simulate(only: [], () => {
      statuses = tasks.map_index(2, i => {
        if i == 0 {
          return admin.post_call(Server.team.set_zone("America/New_York")).status()
        }

        lee.post_call(Server.team.set_handover(9)).status()
      })

      expect statuses.sorted() == [200, 400] and story(lee).size == 1
      expect on_call_now(lee) == "Mon, Mar 1: ann"
    })
  })
}

test "a day whose handover the clocks skip begins as they jump" with scenarios {
  play(() => {
    Crew { lee, .. } = crew_handing_over_at(2)
    move_to_zone(lee, "America/New_York")
    for (at, shown) in [
      ("03-14T06:59", "Sat, Mar 13: ann"),
      ("03-14T07:00", "Sun, Mar 14: bo"),
      ("03-15T05:59", "Sun, Mar 14: bo"),
      ("03-15T06:00", "Mon, Mar 15: cy"),
    ] {
      wait_until(at)
      expect on_call_now(lee) == shown
    }
  })
}

test "a day whose handover comes twice begins at the first" with scenarios {
  play(() => {
    Crew { lee, .. } = crew_handing_over_at(1)
    move_to_zone(lee, "America/New_York")
    scenarios.kill()
    wait_until("11-07T04:59")
    scenarios.start([])
    viewer = signed_in("lee")
    expect on_call_now(viewer) == "Sat, Nov 6: cy"
    for at in ["11-07T05:00", "11-07T05:59", "11-07T06:00"] {
      wait_until(at)
      expect on_call_now(viewer) == "Sun, Nov 7: lee"
    }
  })
}
