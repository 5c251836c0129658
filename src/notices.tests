import calls { Edit }
import server/scenarios { Checkpoint, checkpoint, kill, last_as_reply, set_peer, start, wait }
import ../share/days { march }
import ./account
import ./asks { ask_for }
import ./covers { cover_for, take_from }
import ./history { story }
import ./main { play }
import ./people
import ./team { Crew, LeesCrew, crew, disable, lees_crew, set_order }
import ./time_off { post_days }

with scenarios

// Lets the mail that's queued go out first.
pub fn after_quiet() -> Checkpoint {
  wait(1m)
  checkpoint()
}

// The first line of each mail to them, in alphabetical order.
pub fn news_for(name: Str, since: Checkpoint) -> List<Text> {
  wait(1m)
  mails = since.outgoing_calls("MAIL {name}@example.com")
  mails.map(sent => Text(last_as_reply([sent]).body.lines()[0])).sorted()
}

test "a teammate hears that they're asked, and the asker hears each answer" {
  play(() => {
    Crew { ann, bo, cy, .. } = crew()
    since = after_quiet()
    post_days(ann, 5)
    ask_for(ann, bo, 5)
    bo.client.send(Server.asks.decline(march(5), ann.id))
    take_from(cy, ann, 5)
    expect news_for("bo", since) == ["ann asked bo to take Fri, Mar 5."]
    expect news_for("ann", since)
      == ["bo can't take Fri, Mar 5 from ann.", "cy took Fri, Mar 5 from ann, for 1 point."]
    expect news_for("cy", since).is_empty() and news_for("di", since).is_empty()
  })
}

test "everyone hears of a new order, and both people of a canceled cover" {
  play(() => {
    Crew { lead, ann, bo, cy, .. } = crew()
    cover_for(bo, ann, 5)
    since = after_quiet()
    set_order(lead, 3, [cy.id], canceling: [5])
    order = "Admin set the order from Wed, Mar 3: cy."
    canceled = "Admin changed the order, so bo no longer covers Fri, Mar 5 for ann."
    expect news_for("di", since) == [order]
    expect news_for(each("ann", "bo"), since) == [canceled, order]
  })
}

test "someone hears that a lead has posted their day, even if the server is then killed" {
  play(() => {
    Crew { lead, ann, .. } = crew()
    since = after_quiet()
    lead.send(Server.time_off.post(ann.id, march(5), march(5), ""))
    kill()
    start([])
    expect news_for("ann", since).has("Admin posted time off for ann: Fri, Mar 5.")
  })
}

test "the rest of the team hears once that someone is disabled, and of their next day" {
  play(() => {
    LeesCrew { ann, lee, .. } = lees_crew()
    since = after_quiet()
    for _ in 0..2 {
      disable(lee, ann)
      for name in ["bo", "cy", "admin"] {
        expect news_for(name, since) == ["lee disabled ann. ann's next day on call is Mon, Mar 1."]
      }

      expect news_for("ann", since).is_empty() and news_for("lee", since).is_empty()
      expect story(lee) == ["lee disabled ann"]
    }
  })
}

test "a notice that's been held up isn't sent to someone who has left since" {
  play(() => {
    Crew { lead, ann, bo, .. } = crew()
    _ = after_quiet()
    set_peer("smtp", :down)
    set_order(lead, 2, [bo.id])
    lead.send(Server.people.set_disabled(ann.id, true))
    since = after_quiet()
    set_peer("smtp", :ok)
    wait(20m)
    expect news_for("bo", since).size == 1 and news_for("ann", since).is_empty()
  })
}

type Fate = stays | leaves | comes_back

test "held-up notices of every kind reach someone just if they're on the team by then" {
  (fate, is_restarted) = (each(Fate.stays, :leaves, :comes_back), each(false, true))
  play(() => {
    Crew { lead, ann, bo, cy, .. } = crew()
    _ = after_quiet()
    set_peer("smtp", :down)
    lead.send(Server.time_off.post(ann.id, march(5), march(5), ""))
    ask_for(ann, bo, 5)
    bo.client.send(Server.asks.decline(march(5), ann.id))
    take_from(cy, ann, 5)
    lead.send(Server.time_off.cancel(ann.id, march(5), march(5)))
    post_days(bo, 6)
    ask_for(bo, ann, 6)
    set_order(lead, 3, [bo.id], canceling: [5])
    lead.send(Server.team.set_zone("Europe/Berlin"))

    if fate is not :stays { lead.send(Server.people.set_disabled(ann.id, true)) }
    if fate is :comes_back { lead.send(Server.people.set_disabled(ann.id, false)) }
    if is_restarted {
      kill()
      start([])
    }

    since = after_quiet()
    set_peer("smtp", :ok)
    wait(20m)
    expect news_for("ann", since).size == if fate is :leaves { 0 } else { 8 }
  })
}

test "an odd name doesn't stop a notice" {
  play(() => {
    Crew { ann, bo, .. } = crew()
    name = each("Bø 李", "Bo\r\nBcc: cy@example.com")
    _ = bo.client.send(Server.account.rename(Edit.of("bo", name)))
    since = after_quiet()
    cover_for(bo, ann, 5)
    expect news_for("ann", since).size == 1 and news_for("cy", since).is_empty()
  })
}

test "a subject is one line, even with a name from before those were tidied" {
  expect subject_for("Bo\r\nBcc: cy took it") == "Bo Bcc: cy took it"
}
