import calls
import random
import tasks
import server/saved_state
import server/scenarios { Checkpoint, checkpoint, kill, set_peer, start, wait }
import ../share/days { march }
import ../share/words
import ./helpers {
  Crew, after_quiet, ask_for, cancel_days, cover_for, crew, decline_from, disable, enable, inbox,
  move_to_zone, post_days, rename_to, set_order, story, take_from, wait_for_mail, wait_until,
  withdraw_day,
}
import ./main { play }
import ./people
import ./time_off

with scenarios

test "a teammate hears that they're asked, and the day's holder hears each answer" {
  play(() => {
    Crew { ann, bo, cy, .. } = crew()
    since = after_quiet()
    post_days(ann, 5)
    ask_for(ann, bo, 5)
    decline_from(bo, ann, 5)
    take_from(cy, ann, 5)
    wait_for_mail()
    expect inbox("bo", since) == ["ann asked bo to take Fri, Mar 5."]
    expect inbox("ann", since)
      == ["bo can't take Fri, Mar 5 from ann.", "cy took Fri, Mar 5 from ann, for 1 point."]
    expect inbox("cy", since).is_empty() and inbox("lee", since).is_empty()
  })
}

test "everyone hears of a new order, and both people of a canceled cover" {
  play(() => {
    Crew { admin, ann, bo, cy, .. } = crew()
    cover_for(bo, ann, 5)
    since = after_quiet()
    set_order(admin, 3, [cy.id], canceling: [5])
    order = "Admin set the order from Wed, Mar 3: cy."
    canceled = "Admin changed the order, so bo no longer covers Fri, Mar 5 for ann."
    wait_for_mail()
    expect inbox("lee", since) == [order]
    expect inbox(each("ann", "bo"), since) == [order, canceled]
  })
}

test "someone hears that a lead has posted their day, even if the server is then killed" {
  play(() => {
    Crew { admin, ann, .. } = crew()
    since = after_quiet()
    post_days(ann, 5, by: admin)
    kill()
    start([])
    wait_for_mail()
    expect inbox("ann", since).has("Admin posted time off for ann: Fri, Mar 5.")
  })
}

test "posting the same time off again records and mails nothing, unless it adds a day or a note" {
  play(() => {
    Crew { cy, lee, .. } = crew()
    since = after_quiet()
    for _ in 0..5 { post_days(cy, 3, by: lee) }

    wait_for_mail()
    expect story(lee).size == 1 and inbox("cy", since).size == 1
    post_days(cy, 3, note: "Ill", by: lee)
    wait_for_mail()
    expect story(lee).size == 2 and inbox("cy", since).size == 2
    post_days(cy, 3, last: 4, note: "Ill", by: lee)
    wait_for_mail()
    expect story(lee).size == 3 and inbox("cy", since).size == 3
    post_days(cy, 4, note: "Ill")
    expect story(lee).size == 3
  })
}

test "the rest of the team hears once that someone is disabled, and of their next day" {
  play(() => {
    Crew { ann, lee, .. } = crew()
    since = after_quiet()
    for _ in 0..2 {
      disable(lee, ann)
      disabled = "lee disabled ann. ann's next day on call is Mon, Mar 1."
      wait_for_mail()
      expect inbox("admin", since) == [disabled]
      for name in ["bo", "cy"] {
        expect inbox(name, since) == [disabled, "lee asked {name} to take Mon, Mar 1 for ann."]
      }

      expect inbox("ann", since).is_empty() and inbox("lee", since).is_empty()
      expect story(lee)[0] == "lee disabled ann" and story(lee).size == 4  // Three are asks.
    }
  })
}

test "the whole team hears once that someone is enabled, apart from whoever did it" {
  play(() => {
    Crew { ann, bo, cy, lee, .. } = crew()
    for leaver in [ann, bo] { disable(lee, leaver) }
    (earlier, since) = (story(lee).size, after_quiet())
    for person in [bo, bo, cy] { enable(lee, person) }
    wait_for_mail()
    for name in ["bo", "cy", "admin"] { expect inbox(name, since) == ["lee enabled bo."] }
    expect inbox("ann", since).is_empty() and inbox("lee", since).is_empty()
    expect story(lee)[earlier..] == ["lee enabled bo"]
  })
}

test "if two leads disable someone at once, just one is recorded and mailed" {
  play(() => {
    Crew { admin, ann, lee, .. } = crew()
    (leads, since) = ([copy admin, copy lee], after_quiet())
    disabling = Server.people.set_disabled(ann.id, true)
    simulate(only: [], () => {
      expect tasks.map_index(2, i => leads[i].post_call(disabling).status()) == [200, 200]
      wait_for_mail()
      expect story(lee).size == 4 and inbox("bo", since).size == 2  // Three are asked for today.
    })
  })
}

test "a leaver's next day may be a cover, and isn't a turn that's been taken" {
  play(() => {
    Crew { ann, bo, cy, lee, .. } = crew()
    cover_for(cy, ann, 1)
    cover_for(ann, bo, 2)
    since = after_quiet()
    disable(lee, ann)
    wait_for_mail()
    expect inbox("admin", since) == ["lee disabled ann. ann's next day on call is Tue, Mar 2."]
  })
}

test "a leaver's next day is left out if it's more than a year off" {
  (starts, ending) = each((365, " ann's next day on call is Tue, Feb 29."), (366, ""))
  play(() => {
    Crew { admin, ann, bo, lee, .. } = crew()
    set_order(admin, 1, [bo.id])
    set_order(admin, starts, [bo.id, ann.id])
    since = after_quiet()
    disable(lee, ann)
    wait_for_mail()
    expect inbox("bo", since) == ["lee disabled ann.{ending}"]
  })
}

test "a notice that's held up past midnight doesn't give a leaver's day that's over" {
  play(() => {
    Crew { ann, lee, .. } = crew()
    wait(14h + 55m)
    set_peer("smtp", :down)
    disable(lee, ann)
    wait(10m)
    since = checkpoint()
    set_peer("smtp", :ok)
    wait(20m)
    expect inbox("admin", since) == ["lee disabled ann. ann's next day on call is Fri, Mar 5."]
  })
}

test "a notice that's been held up isn't sent to someone who has left since" {
  play(() => {
    Crew { admin, ann, bo, .. } = crew()
    _ = after_quiet()
    set_peer("smtp", :down)
    set_order(admin, 2, [bo.id])
    disable(admin, ann)
    since = after_quiet()
    set_peer("smtp", :ok)
    wait(20m)
    expect inbox("ann", since).is_empty()
    expect inbox("bo", since) == [
      "Admin set the order from Tue, Mar 2: bo.",
      "Admin disabled ann. ann's next day on call is Mon, Mar 1.",
      "Admin asked bo to take Mon, Mar 1 for ann.",
    ]
  })
}

type Fate = stays | leaves | comes_back

test "held-up notices of every kind reach someone just if they're on the team by then" {
  (fate, is_restarted) = (each(Fate.stays, :leaves, :comes_back), each(false, true))
  play(() => {
    Crew { admin, ann, bo, cy, .. } = crew()
    _ = after_quiet()
    set_peer("smtp", :down)
    post_days(ann, 5, by: admin)
    ask_for(ann, bo, 5)
    decline_from(bo, ann, 5)
    take_from(cy, ann, 5)
    cancel_days(ann, 5, by: admin)
    post_days(bo, 6)
    ask_for(bo, ann, 6)
    set_order(admin, 3, [bo.id, ann.id, cy.id], canceling: [5])  // Ann's ask still waits.
    move_to_zone(admin, "Europe/Berlin")

    if fate is not :stays { disable(admin, ann) }
    if fate is :comes_back { enable(admin, ann) }
    if is_restarted {
      kill()
      start([])
    }

    since = after_quiet()
    set_peer("smtp", :ok)
    wait(20m)
    news = inbox("ann", since)
    expect news.size == match fate {
      :stays => 8
      :leaves => 0
      :comes_back => 9
    }

    expect news.has("Admin enabled ann.") == (fate is :comes_back)
  })
}

test "an odd name doesn't stop a notice" {
  play(() => {
    Crew { ann, bo, .. } = crew()
    name = each("Bø 李", "Bo\r\nBcc: cy@example.com")
    _ = rename_to(bo, name)
    since = after_quiet()
    cover_for(bo, ann, 5)
    wait_for_mail()
    expect inbox("ann", since).size == 1 and inbox("cy", since).is_empty()
  })
}

// ## In the history's order

test "after an outage, a correction comes after the order that it replaces" {
  (outage, is_restarted) = each((70s, false), (1h, true))
  play(() => {
    Crew { ann, bo, cy, lee, .. } = crew()
    since = after_quiet()
    set_peer("smtp", :down)
    set_order(lee, 8, [ann.id, bo.id, cy.id, lee.id])
    wait(outage - 30s)
    if is_restarted {
      kill()
      start([])
    }

    wait(30s)
    set_peer("smtp", :ok)
    set_order(lee, 8, [cy.id, bo.id, ann.id, lee.id])
    wait(15m)
    for name in ["ann", "bo", "cy", "admin"] {
      expect inbox(name, since) == [
        "lee set the order from Mon, Mar 8: ann, bo, cy, lee.",
        "lee set the order from Mon, Mar 8: cy, bo, ann, lee.",
      ]
    }
  })
}

test "after an outage, a take comes before its canceling, and an ask that it ended isn't sent" {
  play(() => {
    Crew { ann, bo, cy, lee, .. } = crew()
    post_days(ann, 5)
    since = after_quiet()
    set_peer("smtp", :down)
    ask_for(ann, cy, 5)
    take_from(bo, ann, 5)
    wait(10m)
    set_order(lee, 3, [bo.id, cy.id, lee.id, ann.id], canceling: [5])
    set_peer("smtp", :ok)
    wait(15m)
    order = "lee set the order from Wed, Mar 3: bo, cy, lee, ann."
    expect inbox("ann", since) == [
      "bo took Fri, Mar 5 from ann, for 1 point.",
      order,
      "lee changed the order, so bo no longer covers Fri, Mar 5 for ann.",
    ]
    expect inbox("cy", since) == [order]
  })
}

fn without_repeats(mails: [Text]) -> List<Text> {
  var seen = Set<Text>(), firsts = List<Text>()
  for mail in mails {
    if seen.add(mail) { firsts.push(mail) }
  }

  firsts
}

fn make_trouble(edit rng: random.Rng) {
  match rng.below(8) {
    0 | 1 => set_peer("smtp", :down, optional: true)
    2 => set_peer("smtp", :status(451), optional: true)  // It puts off each mail for five minutes.
    3 | 4 => set_peer("smtp", :ok, optional: true)
    5 => {
      kill()
      start([])
    }
    else => {}
  }

  wait([1s, 5s, 70s, 10m][rng.below(4)])
}

test "whatever the relay and the server do, notices come in the history's order, and no stale ask" {
  set_time_limit(5m)
  seed = each(1..=8)
  play(() => {
    Crew { ann, bo, cy, lee, .. } = crew()
    since = after_quiet()
    var rng = random.new(seed), open = List<Int>(), taken = List<(Text, Checkpoint)>()
    for step in 0..12 {
      day = 5 + 4 * step  // Ann's
      match rng.below(3) {
        0 => set_order(lee, 100 + step, [if step % 2 == 0 { ann.id } else { bo.id }])
        1 if open.pop() is some(open_day) => {
          take_from(bo, ann, open_day)
          taken.push(("asked cy to take {words.day(march(open_day))} ", checkpoint()))
        }
        else => {
          post_days(ann, day, by: lee)
          ask_for(ann, cy, day, by: lee)
          open.push(day)
        }
      }

      make_trouble(edit rng)
    }

    set_peer("smtp", :ok, optional: true)
    wait(15m)
    told = story(lee).map(sentence => "{sentence}.")
    expect without_repeats(inbox("bo", since)) == told.filter(it => it.contains("set the order"))
    expect without_repeats(inbox("ann", since)) == told.filter(it => not it.contains("asked"))

    // An ask that has ended may have been sent before it did.
    got = without_repeats(inbox("cy", since))
    expect got == told.filter(it => {
      has_ended = taken.any(((ask, _)) => it.contains(ask))
      it.contains("set the order") or (it.contains("asked") and (got.has(it) or not has_ended))
    })

    for (ask, ended) in taken { expect not inbox("cy", ended).any(it => it.contains(ask)) }
  })
}

type Ending = answered | withdrawn | asked_again | over | day_off | none_yet

test "a held-up ask is sent only if it's still in the banner, and isn't mistaken for a later one" {
  ending = each(Ending.all)
  play(() => {
    Crew { ann, cy, lee, .. } = crew()
    since = after_quiet()
    set_peer("smtp", :down)
    post_days(ann, 1)
    wait(1m)
    match ending {
      :answered => decline_from(cy, ann, 1)
      :withdrawn | :asked_again => withdraw_day(ann, 1)
      :over => wait_until("03-02T00:02")
      :day_off => post_days(cy, 1)
      :none_yet => {}
    }

    if ending is :asked_again { post_days(ann, 1, by: lee) }

    set_peer("smtp", :ok)
    wait(15m)
    expect inbox("cy", since).join("") == match ending {
      :none_yet => "ann asked cy to take Mon, Mar 1."
      :asked_again => "lee asked cy to take Mon, Mar 1 for ann."
      else => ""
    }
  })
}

fn posts_mailed(name: Str, since: Checkpoint) -> List<Text> {
  inbox(name, since)
    .filter_map(it => it.strip_prefix("lee posted time off for {name}: ").map(rest => Text(rest)))
}

test "a notice that's refused for good doesn't hold up the next, and isn't sent after it" {
  play(() => {
    Crew { ann, lee, .. } = crew()
    refused = after_quiet()
    set_peer("smtp", :status(550))
    post_days(ann, 20, by: lee)
    since = after_quiet()
    expect refused.was_logged("gave up on a notice")
    set_peer("smtp", :ok)
    post_days(ann, 22, by: lee)
    for pause in [5s, 1h] {
      wait(pause)
      expect posts_mailed("ann", since) == ["Mon, Mar 22."]
    }
  })
}

test "a notice that's put off holds up nobody else's, and goes at once with its person's next" {
  play(() => {
    Crew { ann, bo, lee, .. } = crew()
    _ = after_quiet()
    set_peer("smtp", :status(451))
    for day in [20, 22] { post_days(ann, day, by: lee) }
    since = after_quiet()
    set_peer("smtp", :ok)
    post_days(bo, 20, by: lee)
    wait(5s)
    expect posts_mailed("bo", since) == ["Sat, Mar 20."] and posts_mailed("ann", since).is_empty()
    post_days(ann, 23, by: lee)
    wait(5s)
    expect posts_mailed("ann", since) == ["Sat, Mar 20.", "Mon, Mar 22.", "Tue, Mar 23."]
  })
}

test "a notice that's queued while an earlier one is being tried again doesn't repeat it" {
  play(() => {
    Crew { ann, lee, .. } = crew()
    _ = after_quiet()
    set_peer("smtp", :status(451))
    post_days(ann, 20, by: lee)
    since = after_quiet()
    set_peer("smtp", :slow(5s))
    for day in [22, 23] {
      post_days(ann, day, by: lee)
      wait(2s)
    }

    wait(15m)
    expect posts_mailed("ann", since) == ["Sat, Mar 20.", "Mon, Mar 22.", "Tue, Mar 23."]
  })
}

test "each notice is given up three days after its own entry, and those behind it go on" {
  set_time_limit(5m)
  trouble = each(scenarios.PeerResponse.down, :status(451), :stall)
  play(() => {
    Crew { ann, lee, .. } = crew()
    _ = after_quiet()
    set_peer("smtp", trouble)
    for day in [20, 22, 23] { post_days(ann, day, by: lee) }
    wait(3h)
    for day in [24, 26] { post_days(ann, day, by: lee) }
    wait(71h)
    since = checkpoint()
    set_peer("smtp", :ok)
    wait(30m)
    expect posts_mailed("ann", since) == ["Wed, Mar 24.", "Fri, Mar 26."]
  })
}

test "notices that two people cause at once come in the history's order, whatever goes wrong" {
  set_time_limit(5m)
  play(() => {
    Crew { admin, ann, lee, .. } = crew()
    (leads, since) = ([copy admin, copy lee], after_quiet())
    simulate(() => {
      _ = tasks.map_index(2, i => {
        leads[i].post_call(Server.time_off.post(ann.id, march(20 + 2 * i), march(20 + 2 * i), ""))
      })

      wait(5s)
    })

    wait(15m)
    expect without_repeats(inbox("ann", since)) == story(lee).map(sentence => "{sentence}.")
  })
}
