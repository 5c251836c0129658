import calls
import tasks
import test_tabs { css }
import server/scenarios
import ../share/days { Handover, march }
import ./calendar
import ./helpers {
  Crew, after_quiet, all_mail, banner, cover_for, crew, crew_handing_over_at, invited,
  move_handover, move_to_zone, on_call_now, owing, post_days, set_order, signed_in, story,
  take_from, utc, wait_for_mail, wait_until,
}
import ./main { play }
import ./open_days
import ./team

// ## The zone

test "the day changes at midnight in the zone that a lead picks" with scenarios, test_tabs {
  play(() => {
    Crew { admin, ann, .. } = crew()
    tab = admin.open_tab("/rotation")
    tab.type("Team time zone", "Asia/Tokyo")
    tab.click("Save time zone")
    expect tab.is_visible("Each day on call runs from midnight to midnight in Asia/Tokyo.")
    tab.close()

    scenarios.wait(5h)
    expect ann.send(Server.team.viewer()).today == march(1)
    scenarios.wait(1h)
    expect ann.send(Server.team.viewer()).today == march(2)
  })
}

test "a zone is found and saved with underscores or with spaces" with scenarios, test_tabs {
  play(() => {
    tab = crew().lee.open_tab("/rotation")
    for (typed, saved) in [
      ("America/New_York", "America/New_York"),
      ("America/Los Angeles", "America/Los_Angeles"),
    ] {
      tab.type("Team time zone", typed)
      expect tab.texts(css("[role=option]")) == [typed]
      tab.click("Save time zone")
      expect tab.is_visible("Each day on call runs from midnight to midnight in {saved}.")
    }

    tab.type("Team time zone", "dakota/new_s")
    tab.click(css("[role=option]"))
    for _ in 0..2 {
      tab.click("Save time zone")
      expect tab.has_text(css(".zone"), "in America/North_Dakota/New_Salem.")
      expect not tab.is_visible("Choose one of the options.")
    }
  })
}

test "a day on which the clocks change can be taken until it ends, and not after" with scenarios {
  // The 34th of March is April 3. Each is on a weekend, and is worth two points whatever its
  // length.
  (zone, day, ends) = each(
    ("America/New_York", 14, "03-15T04:00"),
    ("Europe/Berlin", 28, "03-28T22:00"),
    ("America/Santiago", 34, "04-04T04:00"),
  )
  is_over = each(false, true)
  play(() => {
    scenarios.wait(utc(ends) - 36h - Clock.now())
    (admin, ann, bo) = (signed_in("admin"), invited("ann"), invited("bo"))
    move_to_zone(admin, zone)
    set_order(admin, day, [ann.id, bo.id])
    post_days(ann, day)
    scenarios.wait(utc(ends) - 5s - Clock.now())
    if is_over { scenarios.wait(10s) }

    today = admin.send(Server.calendar.summary()).today
    open = admin.send(Server.open_days.list(9)).total
    if is_over {
      expect today.date == march(day + 1) and today.on_call?.name == "bo" and open == 0
      passed = "That day has already passed."
      expect take_from(bo, ann, day) fails e and e.message == passed
      expect set_order(admin, day, [bo.id]) fails e and e.message == passed
      expect owing(ann) == ""
    } else {
      expect today.date == march(day) and today.on_call?.name == "ann" and open == 1
      take_from(bo, ann, day)
      expect owing(ann) == "ann -2, bo 2"
    }
  })
}

test "two zones that agreed in winter can be on different days once one's clocks change"
    with scenarios {
  play(() => {
    Crew { admin, .. } = crew()
    move_to_zone(admin, "America/Denver")
    wait_until("03-15T06:30")
    expect move_to_zone(admin, "America/Phoenix") fails e and e.message.contains("still yesterday")
    scenarios.wait(30m)
    move_to_zone(admin, "America/Phoenix")
    expect admin.send(Server.team.viewer()).today == march(15)
  })
}

test "a zone is refused if it's unknown, or would bring back a day that's over" with scenarios {
  play(() => {
    Crew { admin, ann, .. } = crew()
    expect move_to_zone(ann, "Asia/Tokyo") fails e and e.kind is :forbidden
    expect move_to_zone(admin, "Mars") fails e and e.message.contains("from the list")
    expect move_to_zone(admin, "Pacific/Honolulu") fails e and e.message.contains("still yesterday")
  })
}

test "a zone is refused if it would skip a day" with scenarios {
  play(() => {
    Crew { admin, .. } = crew()
    scenarios.wait(3h)
    move_to_zone(admin, "Pacific/Pago_Pago")
    wait_until("03-02T10:30")  // That's the 1st here, and the 3rd there.
    expect move_to_zone(admin, "Pacific/Kiritimati") fails e and e.kind is :invalid
    expect admin.send(Server.team.viewer()).today == march(1)
  })
}

test "any zone will do until there's an order" with scenarios {
  play(() => {
    admin = signed_in("admin")
    move_to_zone(admin, "Pacific/Honolulu")
    expect admin.send(Server.team.viewer()).today == march(0)
  })
}

// ## The handover

test "a new handover is recorded and mailed once, and outlasts a restart" with scenarios {
  play(() => {
    Crew { admin, bo, lee, .. } = crew()
    wait_until("03-01T13:00")
    since = after_quiet()
    move_handover(lee, 0)
    move_handover(lee, 9)
    move_handover(lee, 9)
    wait_for_mail()
    expect story(bo) == ["lee set the handover to 9:00"]
    expect all_mail(since)
      == ["admin", "ann", "bo", "cy"].map(name => "{name}: lee set the handover to 9:00.")

    scenarios.kill()
    scenarios.start([])
    expect bo.send(Server.team.viewer()).handover == 9
    move_handover(admin, 12)
    move_handover(admin, 0)
    expect story(bo)[1..]
      == ["Admin set the handover to 12:00", "Admin set the handover to midnight"]
  })
}

test "a lead sets the handover on Rotation, and everyone else reads it there"
    with scenarios, test_tabs {
  play(() => {
    Crew { admin, bo, lee, .. } = crew()
    wait_until("03-02T07:00")
    tab = lee.open_tab("/rotation")
    expect tab.texts(css("option")).join(" ")
      == "midnight 1:00 2:00 3:00 4:00 5:00 6:00 7:00 8:00 9:00 10:00 11:00 12:00"
    tab.type("Handover", "9:00")
    tab.click("Save handover")
    expect tab.is_visible("That would bring back yesterday. Try again after 9:00.")
    tab.close()

    wait_until("03-02T13:00")
    later = lee.open_tab("/rotation")
    later.type("Handover", "9:00")
    later.click("Save handover")
    at_nine = "Each day on call runs from 9:00 to 9:00 in UTC."
    expect later.is_visible(at_nine)
    scenarios.kill()
    scenarios.start([])
    engineers_tab = bo.open_tab("/rotation")
    expect engineers_tab.is_visible(at_nine) and not engineers_tab.is_visible("Save handover")

    move_handover(admin, 6)
    expect scenarios.becomes_true(1m, () => later.value("Handover") == "6")
  })
}

test "a handover is refused from an engineer, or if it isn't a whole hour up to noon"
    with scenarios {
  play(() => {
    Crew { bo, lee, .. } = crew_handing_over_at(9)
    expect move_handover(bo, 10) fails e and e.kind is :forbidden
    for (hour, status) in [("13", 400), ("-1", 400), ("9.5", 400), ("9", 200)] {
      expect lee.client.post("/_calls/team/set_handover", "\{\"hour\": {hour}}").status() == status
    }

    expect story(bo).size == 1 and bo.send(Server.team.viewer()).handover == 9
  })
}

test "in the small hours it's still the day before, at that day's points" with scenarios {
  play(() => {
    Crew { ann, bo, cy, lee, .. } = crew_handing_over_at(9)
    wait_until("03-06T02:00")
    post_days(ann, 5)
    for person in [bo, cy, lee] { expect banner(person) == [5] }
    take_from(cy, ann, 5)
    expect owing(lee) == "ann -1, cy 1"

    wait_until("03-08T02:00")
    cover_for(bo, cy, 7)
    expect owing(lee) == "ann -1, cy -1, bo 2"
  })
}

test "a day can be posted, taken and reordered until the next handover, and not after"
    with scenarios {
  play(() => {
    Crew { admin, ann, bo, cy, lee } = crew_handing_over_at(9)
    wait_until("03-02T08:59")
    set_order(admin, 1, [ann.id, bo.id, cy.id, lee.id])
    cover_for(bo, ann, 1)
    post_days(bo, 1)
    expect post_days(ann, 367) fails e and e.message == "You can plan up to a year ahead."

    wait_until("03-02T09:00")
    passed = "That day has already passed."
    expect take_from(cy, bo, 1) fails e and e.message == passed
    expect post_days(cy, 1) fails e and e.message == passed
    expect set_order(admin, 1, [cy.id]) fails e and e.message == passed
    post_days(ann, 367)
  })
}

test "an earlier handover can end today at once, and its cover keeps its points" with scenarios {
  play(() => {
    Crew { ann, cy, lee, .. } = crew_handing_over_at(9)
    cover_for(cy, ann, 1)
    wait_until("03-02T07:00")
    expect on_call_now(lee) == "Mon, Mar 1: cy"
    move_handover(lee, 0)
    expect on_call_now(lee) == "Tue, Mar 2: bo" and owing(lee) == "ann -1, cy 1"
  })
}

test "a later handover is refused while it would bring back a day that's over" with scenarios {
  play(() => {
    Crew { lee, .. } = crew()
    wait_until("03-02T08:59")
    expect move_handover(lee, 9) fails e
      and e.message == "That would bring back yesterday. Try again after 9:00."
    expect story(lee).is_empty()
    wait_until("03-02T09:00")
    move_handover(lee, 9)
    expect on_call_now(lee) == "Tue, Mar 2: bo"

    wait_until("03-03T07:00")
    move_handover(lee, 12)  // Tuesday isn't over, so it can be made longer.
    wait_until("03-03T11:59")
    expect on_call_now(lee) == "Tue, Mar 2: bo"
  })
}

test "any handover will do until there's an order" with scenarios {
  play(() => {
    lee = invited("lee", :lead)
    move_handover(lee, 12)
    expect on_call_now(lee) == "Sun, Feb 28: nobody"
  })
}

test "a new zone is judged by the handover" with scenarios {
  play(() => {
    Crew { lee, .. } = crew_handing_over_at(9)

    // It's 8:00 there.
    expect move_to_zone(lee, "America/New_York") fails e
      and e.message == "It's still yesterday there. Try again after 9:00 in that zone."
    wait_until("03-02T02:00")
    move_to_zone(lee, "America/New_York")
    expect on_call_now(lee) == "Mon, Mar 1: ann"
  })
}

test "of a zone and a handover that together would bring back a day, only the first is saved"
    with scenarios {
  play(() => {
    Crew { admin, lee, .. } = crew()
    wait_until("03-01T13:00")
    simulate(only: [], () => {
      statuses = tasks.map_index(2, i => {
        if i == 0 {
          return admin.post_call(Server.team.set_zone("America/New_York")).status()
        }

        lee.post_call(Server.team.set_handover(9)).status()
      })

      expect statuses.sorted() == [200, 400] and story(lee).size == 1
      expect on_call_now(lee) == "Mon, Mar 1: ann"
    })
  })
}

test "a day whose handover the clocks skip begins as they jump" with scenarios {
  play(() => {
    Crew { lee, .. } = crew_handing_over_at(2)
    move_to_zone(lee, "America/New_York")
    for (at, shown) in [
      ("03-14T06:59", "Sat, Mar 13: ann"),
      ("03-14T07:00", "Sun, Mar 14: bo"),
      ("03-15T05:59", "Sun, Mar 14: bo"),
      ("03-15T06:00", "Mon, Mar 15: cy"),
    ] {
      wait_until(at)
      expect on_call_now(lee) == shown
    }
  })
}

test "a day whose handover comes twice begins at the first" with scenarios {
  play(() => {
    Crew { lee, .. } = crew_handing_over_at(1)
    move_to_zone(lee, "America/New_York")
    scenarios.kill()
    wait_until("11-07T04:59")
    scenarios.start([])
    viewer = signed_in("lee")
    expect on_call_now(viewer) == "Sat, Nov 6: cy"
    for at in ["11-07T05:00", "11-07T05:59", "11-07T06:00"] {
      wait_until(at)
      expect on_call_now(viewer) == "Sun, Nov 7: lee"
    }
  })
}

// ## Working out the day

test "a day on which the clocks change runs from its own midnight to the next" {
  (zone, date, begins, ends) = each(
    ("America/New_York", "03-14", "03-14T05:00", "03-15T04:00"),     // 23 hours
    ("America/New_York", "11-07", "11-07T04:00", "11-08T05:00"),     // 25 hours
    ("Europe/Berlin", "03-28", "03-27T23:00", "03-28T22:00"),        // ahead of UTC
    ("America/Santiago", "09-05", "09-05T04:00", "09-06T03:00"),     // It starts at 01:00.
    ("America/Havana", "11-07", "11-07T04:00", "11-08T05:00"),       // 00:00 comes twice.
    ("America/Santiago", "04-03", "04-03T03:00", "04-04T04:00"),     // 23:00 comes twice.
    ("America/Nuuk", "03-27", "03-27T02:00", "03-28T01:00"),         // It ends at 23:00.
    ("Australia/Lord_Howe", "04-04", "04-03T13:00", "04-04T13:30"),  // 24 and a half hours
  )
  expect_day(zone, 0, date, begins, ends)
}

test "a day begins as the clocks jump over its handover, or the first time that they show it" {
  (zone, handover, date, begins, ends) = each<(Str, Handover, Str, Str, Str)>(
    ("UTC", 12, "03-06", "03-06T12:00", "03-07T12:00"),
    ("America/New_York", 9, "03-13", "03-13T14:00", "03-14T13:00"),  // 23 hours
    ("America/New_York", 2, "03-14", "03-14T07:00", "03-15T06:00"),  // 2:00 is skipped.
    ("America/New_York", 1, "11-07", "11-07T05:00", "11-08T06:00"),  // 1:00 comes twice.
    ("America/New_York", 2, "11-07", "11-07T07:00", "11-08T07:00"),  // 2:00 comes once, and late.
    ("Pacific/Chatham", 3, "09-26", "09-25T14:00", "09-26T13:15"),   // 2:45 jumps to 3:45.
    ("Pacific/Chatham", 3, "04-04", "04-03T13:15", "04-04T14:15"),   // 3:45 goes back to 2:45.
    ("Antarctica/Troll", 2, "10-31", "10-31T00:00", "11-01T02:00"),  // 3:00 goes back to 1:00.
  )
  expect_day(zone, handover, date, begins, ends)
}

fn expect_day(zone_name: Str, handover: Handover, date: Str, begins: Str, ends: Str) {
  day = Date.parse("2027-{date}") else never
  expect some(day_in(zone_name, handover, utc(begins) - 1ms)) == day.plus_days(-1)
  expect day_in(zone_name, handover, utc(begins)) == day
  expect day_in(zone_name, handover, utc(ends) - 1ms) == day
  expect some(day_in(zone_name, handover, utc(ends))) == day.plus_days(1)
}

// The model goes by the latest time that the clocks have shown, so its day can never go back.
test "around each change of any zone's clocks, the day is that of a watch that never goes back" {
  set_time_limit(5m)
  handover: Handover = each(0..=12)
  for name in tzdata.names() {
    clocks = tzdata.load(name) else never
    var from = utc("01-01T00:00")
    while clocks.next_change(from) is some(change) and change < utc("12-31T00:00") {
      var watch = Moment.epoch()
      for quarter in -12..=52 {
        at = change + 15m * quarter
        for now in [at - 1ms, at] {
          watch = max(watch, now + 1s * clocks.offset_at(now).seconds)
          expect day_in(name, handover, now) == time.date(watch - 1h * handover)
        }
      }

      from = change
    }
  }
}

// A zone that set its clocks back across midnight would reopen a day that's over. Newfoundland did
// until 2011, so this is here for the day that newer zone data has another.
test "no zone's date goes back, or skips a day, when its clocks change" {
  end = utc("01-01T00:00") + 24h * 365 * 20
  var changes = 0
  for name in tzdata.names() {
    zone = tzdata.load(name) else never
    var at = utc("01-01T00:00")
    while zone.next_change(at) is some(change) and change < end {
      expect time.days_between(day_in(name, 0, change - 1ms), day_in(name, 0, change)) is 0 | 1
      (at, changes) = (change, changes + 1)
    }
  }

  expect changes > 1000
}
