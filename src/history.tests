import test_tabs { css }
import server/scenarios
import ../share/days { march }
import ./calendar
import ./helpers {
  Crew, absences, after_quiet, all_mail, cancel_days, cover_for, crew, disable, enable, id_of,
  inbox, owing, post_days, rename_to, set_order, story, take_from, wait_for_mail,
}
import ./main { play }
import ./people
import ./state { app_id, Profile }
import ./time_off

with scenarios

test "the history has each step, even of a cover that's been canceled" with test_tabs {
  play(() => {
    Crew { admin, ann, bo, cy, .. } = crew()
    cover_for(ann, bo, 6)
    cover_for(cy, ann, 6)
    cancel_days(bo, 6, by: admin)
    set_order(admin, 3, [ann.id], canceling: [6])
    tab = bo.open_tab("/history")
    expect tab.texts(css(".badge"))[..4] == ["Cover canceled", "Rotation", "Time off", "Cover"]
    expect tab.texts(css(".sentence")) == [
      "Admin changed the order, so cy no longer covers Sat, Mar 6 for bo",
      "Admin set the order from Wed, Mar 3: ann",
      "Admin canceled time off for bo: Sat, Mar 6",
      "cy took Sat, Mar 6 from ann, for 2 points",
      "ann posted time off: Sat, Mar 6",
      "ann took Sat, Mar 6 from bo, for 2 points",
      "bo posted time off: Sat, Mar 6",
      "Admin set the order from Mon, Mar 1: ann, bo, cy, lee",
    ]
  })
}

test "a lead can't take someone's weekend unnoticed by disabling them for a moment" {
  play(() => {
    Crew { admin, bo, lee, .. } = crew()
    since = after_quiet()
    disable(lee, bo)
    take_from(lee, bo, 6)
    enable(lee, bo)
    expect story(lee) == [
      "lee disabled bo",
      "lee asked ann to take Tue, Mar 2 for bo",
      "lee asked cy to take Tue, Mar 2 for bo",
      "lee asked lee to take Tue, Mar 2 for bo",
      "lee took Sat, Mar 6 from bo, for 2 points",
      "lee enabled bo",
    ]
    expect owing(lee) == "bo -2, lee 2"
    expect admin.send(Server.calendar.detail(march(6))).day.on_call?.name == "lee"
    wait_for_mail()
    expect inbox("bo", since) == ["lee enabled bo."]
  })
}

test "the screen shows who disabled and enabled whom" with test_tabs {
  play(() => {
    Crew { ann, cy, lee, .. } = crew()
    disable(lee, cy)
    enable(lee, cy)
    expect ann.open_tab("/history").texts(css(".sentence, .badge"))[..4]
      == ["lee enabled cy", "People", "lee disabled cy", "People"]
  })
}

test "the older page starts where the first one ends" with test_tabs {
  play(() => {
    Crew { ann, .. } = crew()
    for day in 3..=43 { post_days(ann, day) }
    tab = ann.open_tab("/history")
    expect tab.texts(css(".sentence")).last() == "ann posted time off: Thu, Mar 4"
    tab.click("Older")
    expect tab.texts(css(".sentence")).first() == "ann posted time off: Wed, Mar 3"
  })
}

test "a new name shows in old entries and on the calendar, and isn't recorded or mailed"
    with test_tabs {
  play(() => {
    Crew { ann, bo, .. } = crew()
    cover_for(bo, ann, 5)
    since = after_quiet()
    _ = rename_to(bo, "Bo van Dam")
    wait_for_mail()
    expect story(ann)
      == ["ann posted time off: Fri, Mar 5", "Bo van Dam took Fri, Mar 5 from ann, for 1 point"]
    expect ann.open_tab("/").texts(css(".holder"))[4] == "Bo v."
    expect all_mail(since).is_empty()
  })
}

test "someone whose invitation was deleted is Someone, even once their name is used again" {
  play(() => {
    Crew { lee, .. } = crew()
    lee.send(Server.people.invite("Eve", "eve@example.com", :engineer))
    eve_id = id_of(lee, "eve")
    lee.send(Server.time_off.post(eve_id, march(5), march(5), ""))
    lee.send(Server.people.withdraw(eve_id))
    told = "lee posted time off for Someone: Fri, Mar 5"
    expect story(lee) == [told] and absences(lee).is_empty()
    lee.send(Server.people.invite("Eve", "another@example.com", :engineer))
    expect story(lee) == [told]
  })
}

test "someone who already had the app's name doesn't pass for the app" {
  var db = State {}
  db.profiles.insert("old", Profile { name: "On-Call Favors" })
  (actor_id, shown) = each((app_id, "On-Call Favors"), ("old", "On-Call Favors (a teammate)"))
  entry = Entry { at: Moment.epoch(), actor_id, event: :asked(march(5), "ann", "bo") }
  expect sentence(db, entry) == "{shown} asked Someone to take Fri, Mar 5 for Someone"
}
