import server/scenarios { checkpoint, kill, last_as_reply, set_peer, start, wait }
import ./helpers {
  Crew, all_mail, cancel_days, cover_for, crew, crew_handing_over_at, morning, post_days, take_from,
  wait_until,
}
import ./main { play }
import ./people

with scenarios

fn release_mail() -> List<Text> {
  since = checkpoint()
  set_peer("smtp", :ok)
  wait(30m)
  all_mail(since)
}

test "a morning mail ends with a link to the schedule" {
  play(() => {
    Crew { ann, .. } = crew()
    post_days(ann, 13)
    since = checkpoint()
    _ = morning(ann, 2)
    expect last_as_reply(since.outgoing_calls("MAIL cy@example.com")).body.lines() == [
      "You're on call on Wed, Mar 3 (tomorrow).",
      "You're asked to take Sat, Mar 13 for ann, for 2 points.",
      "",
      "Take a day, or say that you can't: https://app.example",
    ]
  })
}

test "a held-up mail leaves out what's been settled, and isn't sent if that's everything" {
  is_restarted = each(false, true)
  play(() => {
    Crew { ann, bo, cy, lee, .. } = crew()
    post_days(cy, 3)
    post_days(ann, 5)
    for person in [ann, bo, cy, lee] { post_days(person, 9) }
    wait(1m)
    set_peer("smtp", :down)
    expect morning(lee, 2).asked.last() == "cy Fri, Mar 5 for ann"

    take_from(bo, cy, 3)
    cancel_days(bo, 9)
    if is_restarted {
      kill()
      start([])
    }

    expect release_mail().sorted() == [
      "cy: You're asked to take Fri, Mar 5 for ann, for 1 point.",
      "cy: bo took Wed, Mar 3 from cy, for 1 point.",
    ]
  })
}

test "a mail that's held up past midnight goes by the new date" {
  play(() => {
    Crew { bo, cy, lee, .. } = crew()
    post_days(bo, 2, last: 3)
    post_days(cy, 3)
    wait(1m)
    set_peer("smtp", :down)
    _ = morning(lee, 2)
    wait_until("03-03T00:01")
    asked = "You're asked to take Wed, Mar 3 (today) for cy, for 1 point."
    open = "Wed, Mar 3 (today) is open, and cy needs cover."
    expect release_mail() == [
      "admin: {open}",
      "ann: {asked}",
      "cy: Nobody has taken Wed, Mar 3 (today), so it's still yours.",
      "lee: {asked} {open}",
    ]
  })
}

test "a held-up mail says tomorrow until the handover, and gives its hour" {
  (released, mail) = each<(Str, List<Text>)>(
    ("03-03T08:00", ["bo: You're on call on Wed, Mar 3 (tomorrow) for cy, from 9:00."]),
    ("03-03T09:01", ["lee: You're on call on Thu, Mar 4 (tomorrow), from 9:00."]),
  )
  play(() => {
    Crew { bo, cy, .. } = crew_handing_over_at(9)
    cover_for(bo, cy, 3)
    wait(1m)
    set_peer("smtp", :down)
    wait_until(released)
    expect release_mail() == mail
  })
}

test "a held-up mail goes by whether its reader is still a lead, and still on the team" {
  has_left = each(false, true)
  play(() => {
    Crew { admin, cy, lee, .. } = crew()
    post_days(cy, 3)
    wait(1m)
    set_peer("smtp", :down)
    _ = morning(cy, 2)
    admin.send(Server.people.set_role(lee.id, :engineer))
    admin.send(Server.people.set_disabled(lee.id, has_left))
    to_lee = release_mail().filter(mail => mail.starts_with("lee:")).join("")
    expect to_lee
      == if has_left {
        ""
      } else {
        "lee: You're asked to take Wed, Mar 3 (tomorrow) for cy, for 1 point."
      }
  })
}
