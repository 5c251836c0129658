import tasks
import test_tabs { css }
import server/scenarios { checkpoint, kill, move_clock, set_disk_fault, start, stored_rows, wait }
import ../share/days { march }
import ../share/words
import ./calendar
import ./helpers {
  Caller, Crew, Morning, after_quiet, all_mail, ask_for, banner, cancel_days, cover_for, crew,
  crew_handing_over_at, decline_from, disable, enable, inbox, morning, move_handover, move_to_zone,
  on_call_now, owing, post_days, signed_in, story, take_from, utc, wait_for_mail, wait_until, watch,
}
import ./main { play }
import ./team
import ./covers

with scenarios

fn on_call(day: Int) -> Text { "You're on call on {words.day(march(day))} (tomorrow)." }

fn for_ann(day: Int) -> Text {
  "You're asked to take {words.day(march(day))} for ann, for 1 point."
}

test "rounds spread a trip over the team, up to 14 days ahead" {
  play(() => {
    Crew { ann, bo, cy, lee, .. } = crew()
    _ = after_quiet()
    expect watch(lee, () => post_days(ann, 9, last: 19)).mail.is_empty()
    tuesday = morning(lee, 2)
    expect tuesday.asked == ["cy Tue, Mar 9 for ann", "bo Sat, Mar 13 for ann"]
    expect story(lee)[1] == "On-Call Favors asked cy to take Tue, Mar 9 for ann"
    expect tuesday.mail == [
      "bo: You're asked to take Sat, Mar 13 for ann, for 2 points.",
      "cy: {on_call(3)} You're asked to take Tue, Mar 9 for ann, for 1 point.",
    ]

    wednesday = morning(lee, 3)
    expect wednesday.asked
      == ["lee Tue, Mar 9 for ann", "cy Sat, Mar 13 for ann", "lee Wed, Mar 17 for ann"]
    expect wednesday.mail == [
      "cy: You're asked to take Sat, Mar 13 for ann, for 2 points.",
      "lee: {on_call(4)} {for_ann(9)} {for_ann(17)}",
    ]
    expect banner(bo) == [13] and banner(cy) == [9, 13] and banner(lee) == [9, 17]
  })
}

test "someone who owes enough is asked for two days, and answers as for any ask" {
  play(() => {
    Crew { ann, bo, cy, lee, .. } = crew()
    cover_for(bo, cy, 7)
    post_days(ann, 5, last: 9)
    tuesday = morning(lee, 2)
    expect tuesday.asked == ["cy Fri, Mar 5 for ann", "cy Tue, Mar 9 for ann"]
    expect tuesday.mail == ["cy: {on_call(3)} {for_ann(5)} {for_ann(9)}"]

    since = checkpoint()
    take_from(cy, ann, 5)
    decline_from(cy, ann, 9)
    wait_for_mail()
    expect inbox("ann", since)
      == ["cy took Fri, Mar 5 from ann, for 1 point.", "cy can't take Tue, Mar 9 from ann."]
    expect morning(lee, 3).asked == ["lee Tue, Mar 9 for ann"]
    expect owing(lee) == "ann -1, cy -1, bo 2"
    expect morning(lee, 4).mail
      == ["bo: {for_ann(9)}", "cy: You're on call on Fri, Mar 5 (tomorrow) for ann."]
  })
}

test "after a post at short notice, the round reminds everyone of today, and asks for the rest" {
  play(() => {
    Crew { bo, lee, .. } = crew()
    post_days(bo, 2, last: 6)
    tuesday = morning(lee, 2)
    expect tuesday.asked == ["lee Sat, Mar 6 for bo"]
    asked = "You're asked to take Tue, Mar 2 (today) for bo, for 1 point."
    open = "Tue, Mar 2 (today) is open, and bo needs cover."
    expect tuesday.mail == [
      "admin: {open}",
      "ann: {asked}",
      "bo: Nobody has taken Tue, Mar 2 (today), so it's still yours.",
      "cy: {asked} {on_call(3)}",
      "lee: {asked} {open} You're asked to take Sat, Mar 6 for bo, for 2 points.",
    ]
  })
}

test "everyone is asked for tomorrow, just once, and an untaken day stays where it is" {
  play(() => {
    Crew { admin, cy, lee, .. } = crew()
    post_days(cy, 3)
    expect story(lee).size == 1
    tuesday = morning(lee, 2)
    expect tuesday.asked == ["ann", "bo", "lee"].map(name => "{name} Wed, Mar 3 for cy")
    asked = "You're asked to take Wed, Mar 3 (tomorrow) for cy, for 1 point."
    open = "Wed, Mar 3 (tomorrow) is open, and cy needs cover."
    expect tuesday.mail == [
      "admin: {open}",
      "ann: {asked}",
      "bo: {asked}",
      "cy: Nobody has taken Wed, Mar 3 (tomorrow), so it's still yours. {on_call(3)}",
      "lee: {asked} {open}",
    ]

    wednesday = morning(lee, 3)
    expect wednesday.asked.is_empty() and wednesday.mail.size == 5
    expect wednesday.mail.all(mail => mail.contains("Wed, Mar 3 (today)"))
    expect admin.send(Server.calendar.summary()).today.on_call?.name == "cy" and owing(lee) == ""
    expect morning(lee, 4).mail == ["ann: {on_call(5)}"]
  })
}

test "nobody is asked for a day until someone is free" {
  play(() => {
    Crew { ann, bo, cy, lee, .. } = crew()
    for person in [ann, bo, cy, lee] { post_days(person, 9) }
    tuesday = morning(lee, 2)
    expect tuesday.asked.is_empty()
    stuck = "Nobody is free to take Tue, Mar 9 for ann."
    expect tuesday.mail == ["admin: {stuck}", "cy: {on_call(3)}", "lee: {stuck}"]

    cancel_days(bo, 9)
    wednesday = morning(lee, 3)
    expect wednesday.asked == ["bo Tue, Mar 9 for ann"]
    expect wednesday.mail == ["bo: {for_ann(9)}", "lee: {on_call(4)}"]
  })
}

test "a leaver's days are asked for, and each banner says who asked" with test_tabs {
  play(() => {
    Crew { ann, bo, cy, lee, .. } = crew()
    disable(lee, ann)
    expect story(lee)[1..]
      == ["bo", "cy", "lee"].map(name => "lee asked {name} to take Mon, Mar 1 for ann")
    tuesday = morning(lee, 2)
    expect tuesday.asked
      == ["cy Fri, Mar 5 for ann", "bo Tue, Mar 9 for ann", "lee Sat, Mar 13 for ann"]
    expect tuesday.mail.map(mail => Text(mail.cut(':').0)) == ["bo", "cy", "lee"]

    ask_for(ann, bo, 5, by: lee)
    tab = bo.open_tab("/")
    expect tab.texts(css(".request p")) == [
      "lee asks you to take Fri, Mar 5 for ann, for 1 point.",
      "On-Call Favors asks you to take Tue, Mar 9 for ann, for 1 point.",
    ]
    tab.click("History")
    expect tab.is_visible("On-Call Favors asked bo to take Tue, Mar 9 for ann")

    enable(lee, ann)
    for person in [bo, cy, lee] { expect banner(person).is_empty() }
  })
}

test "an ask counts against someone while it's in their banner, however far off its day is" {
  has_it_off = each(false, true)
  play(() => {
    Crew { ann, cy, .. } = crew()
    for day in [9, 365] { post_days(ann, day) }
    ask_for(ann, cy, 365)
    if has_it_off { post_days(cy, 365) }
    expect morning(ann, 2).asked == ["{if has_it_off { "cy" } else { "bo" }} Tue, Mar 9 for ann"]
  })
}

// ## Once a date

const nothing = Morning { asked: [], mail: [] }

test "a restart repeats no round, and an outage is followed by just one" {
  play(() => {
    Crew { ann, lee, .. } = crew()
    expect ann.send(Server.calendar.summary()).my_next?.date == march(5)
    post_days(ann, 9)
    expect morning(lee, 2).asked == ["cy Tue, Mar 9 for ann"]
    wait_until("03-02T08:30")
    expect watch(lee, () => start([])) == nothing

    wait_until("03-02T23:00")
    thursday = watch(lee, () => {
      kill()
      wait_until("03-04T11:00")
      start([])
    })

    expect thursday.asked == ["bo Tue, Mar 9 for ann"]
    expect thursday.mail == ["ann: {on_call(5)}", "bo: {for_ann(9)}"]
    expect watch(lee, () => wait_until("03-05T07:58")) == nothing
    expect watch(lee, () => wait(1m)).asked == ["lee Tue, Mar 9 for ann"]
  })
}

test "the round follows the team's zone and its clocks, and no date gets a second" {
  play(() => {
    Crew { ann, lee, .. } = crew()
    post_days(ann, 9)
    wait_until("03-02T06:00")
    expect watch(lee, () => move_to_zone(lee, "Asia/Tokyo")).asked
      == ["lee set the time zone to Asia/Tokyo", "cy Tue, Mar 9 for ann"]

    wait_until("03-02T07:00")
    move_to_zone(lee, "America/New_York")
    _ = after_quiet()
    expect watch(lee, () => wait_until("03-03T12:58")) == nothing
    expect watch(lee, () => wait(1m)).asked == ["bo Tue, Mar 9 for ann"]

    wait_until("03-13T14:00")
    expect watch(lee, () => wait_until("03-14T11:58")) == nothing
    expect watch(lee, () => wait(1m)).mail == ["cy: {on_call(15)}"]
  })
}

test "a zone that brings back yesterday, as it may before there's an order, gives each date one" {
  play(() => {
    admin = signed_in("admin")
    wait(1m)
    expect stored_rows("rounds").size == 1
    move_to_zone(admin, "Pacific/Honolulu")  // It's 23:00 on February 28 there.
    wait(1m)
    both = stored_rows("rounds")
    expect both.size == 2
    wait_until("03-02T17:59")
    expect stored_rows("rounds") == both
  })
}

test "a clock that was a day fast doesn't give that date a second round, or hold up the others" {
  play(() => {
    Crew { ann, lee, .. } = crew()
    post_days(ann, 9)
    wait_until("03-02T07:00")
    expect watch(lee, () => move_clock(26h)).asked == ["cy Tue, Mar 9 for ann"]
    move_clock(-26h)
    expect watch(lee, () => wait(2h)).asked == ["bo Tue, Mar 9 for ann"]
    expect watch(lee, () => wait(24h)) == nothing
  })
}

test "a round that can't be saved is made once the disk has room" {
  play(() => {
    Crew { ann, lee, .. } = crew()
    post_days(ann, 9)
    wait_until("03-02T07:59")
    late = watch(lee, () => {
      set_disk_fault(:full)
      wait(10m)
      set_disk_fault(:ok)
      wait(1m)
    })

    expect late.asked == ["cy Tue, Mar 9 for ann"]
      and late.mail == ["cy: {on_call(3)} {for_ann(9)}"]
  })
}

test "whatever goes wrong during a round, it's made once and its mail is sent" {
  set_time_limit(5m)
  play(() => {
    Crew { ann, lee, .. } = crew()
    post_days(ann, 9)
    wait_until("03-02T07:59")
    wait(58s)
    since = checkpoint()
    simulate(() => wait(10s))
    wait(15m)
    expect story(lee)[1..] == ["On-Call Favors asked cy to take Tue, Mar 9 for ann"]

    // The relay gets a mail again if the server doesn't hear that it was accepted.
    expect Set.of(all_mail(since)) == Set.of([Text("cy: {on_call(3)} {for_ann(9)}")])
  })
}

test "a day that's taken just as the round is due leaves no ask behind" {
  play(() => {
    Crew { ann, bo, cy, lee, .. } = crew()
    post_days(cy, 3)
    wait_until("03-02T06:00")
    delay = each(0s, 2s, 5s)
    simulate(only: [], () => {
      statuses = tasks.map_index(2, i => {
        if i == 0 {
          return lee.post_call(Server.team.set_zone("Asia/Tokyo")).status()
        }

        wait(delay)
        bo.post_call(Server.covers.take_day(march(3), cy.id)).status()
      })

      wait(1m)
      expect statuses == [200, 200] and owing(ann) == "cy -1, bo 1"
      expect stored_rows("asks").is_empty() and stored_rows("rounds").size == 2
    })
  })
}

// ## With a handover

// Waits for the round at this time, and checks that nothing happens until a minute before it.
fn round_at(viewer: Caller, time_in_2027: Str) -> Morning {
  _ = after_quiet()
  expect watch(viewer, () => wait(utc(time_in_2027) - 2m - Clock.now())) == nothing
  watch(viewer, () => wait(1m))
}

test "the round waits for a later handover, and short notice goes by it too" {
  play(() => {
    Crew { ann, cy, lee, .. } = crew_handing_over_at(9)
    post_days(ann, 9)
    wait_until("03-02T07:00")
    expect watch(lee, () => post_days(cy, 3)).asked == ["cy posted time off: Wed, Mar 3"]
    tuesday = round_at(lee, "03-02T09:00")
    expect tuesday.asked
      == ["ann", "bo", "lee"].map(name => "{name} Wed, Mar 3 for cy") + ["cy Tue, Mar 9 for ann"]
    still_yours = "Nobody has taken Wed, Mar 3 (tomorrow), so it's still yours."
    expect tuesday.mail.has(
      "cy: {still_yours} You're on call on Wed, Mar 3 (tomorrow), from 9:00. {for_ann(9)}"
    )
  })
}

test "after an earlier handover, the round is still at 8:00" {
  play(() => {
    Crew { ann, lee, .. } = crew_handing_over_at(6)
    post_days(ann, 9)
    wait_until("03-02T05:59")
    expect on_call_now(lee) == "Mon, Mar 1: ann"
    expect watch(lee, () => wait(1m)) == nothing and on_call_now(lee) == "Tue, Mar 2: bo"
    expect round_at(lee, "03-02T08:00").asked == ["cy Tue, Mar 9 for ann"]
  })
}

test "the round follows a new handover at once, and no day gets a second" {
  play(() => {
    Crew { ann, lee, .. } = crew_handing_over_at(9)
    post_days(ann, 9)
    wait_until("03-02T07:00")
    expect watch(lee, () => move_handover(lee, 0)).asked == ["lee set the handover to midnight"]
    expect round_at(lee, "03-02T08:00")
      == Morning { asked: ["cy Tue, Mar 9 for ann"], mail: ["cy: {on_call(3)} {for_ann(9)}"] }

    wait_until("03-02T12:00")
    expect watch(lee, () => move_handover(lee, 12)).asked == ["lee set the handover to 12:00"]
    wait_until("03-03T10:00")
    expect watch(lee, () => move_handover(lee, 9)).asked
      == ["lee set the handover to 9:00", "bo Tue, Mar 9 for ann"]
  })
}

test "an open day that a new handover makes tomorrow waits for the round" {
  play(() => {
    Crew { ann, bo, cy, lee, .. } = crew_handing_over_at(9)
    post_days(cy, 3)
    wait_until("03-02T07:00")
    move_handover(lee, 0)
    wait_until("03-02T07:59")
    for person in [ann, bo, lee] { expect banner(person).is_empty() }
    wait(2m)
    expect story(lee)[3..]
      == ["ann", "bo", "lee"].map(name => "On-Call Favors asked {name} to take Wed, Mar 3 for cy")
  })
}

test "a missed round is made up after midnight, until its day ends" {
  play(() => {
    Crew { ann, lee, .. } = crew_handing_over_at(9)
    post_days(ann, 9)
    wait_until("03-02T08:30")
    tuesday = watch(lee, () => {
      kill()
      wait_until("03-03T03:00")
      start([])
    })

    expect tuesday.asked == ["cy Tue, Mar 9 for ann"]
    expect tuesday.mail == ["cy: You're on call on Wed, Mar 3 (tomorrow), from 9:00. {for_ann(9)}"]
    expect round_at(lee, "03-03T09:00").asked == ["bo Tue, Mar 9 for ann"]
  })
}
