import calls { Edit }
import tasks
import test_tabs { css }
import server/scenarios { anonymous, checkpoint, kill, start, wait }
import ./helpers {
  Caller, Crew, after_quiet, crew, disable, id_of, inbox, invited, mailed_code, rename_to,
  signed_in, wait_for_mail,
}
import ./main { play }
import ./people
import ./reset

test "an admin invites someone as a lead, demotes them, and disables them"
    with scenarios, test_tabs {
  play(() => {
    (office, since) = (signed_in("admin").open_tab("/account"), checkpoint())
    office.click("People")
    office.type("Their name", "ann")
    office.type("Their email", "ann@example.com")
    office.type("Their role", "lead")
    office.click("Invite")
    anonymous().send(Server.reset.set_password(mailed_code("ann", since), "a-password"))

    ann = signed_in("ann")
    expect ann.send(Server.people.list()).size == 2
    office.click("Manage ann@example.com")
    office.click("Make engineer")
    expect ann.send(Server.people.list()) fails e and e.kind is :forbidden
    office.click("Manage ann@example.com")
    office.click("Disable")
    expect ann.send(Server.people.list()) fails e and e.kind is :signed_out
  })
}

test "a screen that's open when its person is disabled is hidden within a minute"
    with scenarios, test_tabs {
  play(() => {
    Crew { bo, lee, .. } = crew()
    tab = bo.open_tab("/time-off")
    expect tab.is_visible("Who is away")
    disable(lee, bo)
    expect scenarios.becomes_true(1m, () => tab.is_visible("Your session has ended."))
    expect not tab.is_visible("Who is away")
  })
}

test "a lead can't give a role, or change their equals or an admin" with scenarios {
  play(() => {
    (ann, _) = (invited("ann", :lead), invited("bo", :lead))
    inviting = Server.people.invite("cy", "cy@example.com", :lead)
    expect ann.send(inviting) fails e and e.kind is :forbidden
    for person in ann.send(Server.people.list()) {
      expect ann.send(Server.people.set_disabled(person.id, true)) fails e and e.kind is :forbidden
    }
  })
}

test "an admin can disable another, even the first, but not themselves" with scenarios {
  play(() => {
    (ann, first) = (invited("ann", :admin), signed_in("admin"))
    disable(ann, first)
    expect first.send(Server.people.list()) fails e and e.kind is :signed_out
    expect disable(ann, ann) fails e and e.kind is :forbidden
  })
}

test "if two admins remove each other at once, one is left" with scenarios {
  is_demotion = each(true, false)
  play(() => {
    (ann, first) = (invited("ann", :admin), signed_in("admin"))
    simulate(only: [], () => {
      replies = tasks.map_index(2, i => match (i, is_demotion) {
        (0, true) => ann.post_call(Server.people.set_role(first.id, :lead))
        (0, false) => ann.post_call(Server.people.set_disabled(first.id, true))
        else => first.post_call(Server.people.set_disabled(ann.id, true))
      })

      expect replies.count(reply => reply.status() == 200) == 1
    })
  })
}

// Describes each account as "ann" or "ann left", and expects its profile to agree.
fn roster(staff: Caller) -> List<Text> {
  staff.send(Server.people.list()).map(person => {
    expect person.teammate.has_left == person.is_disabled
    "{person.teammate.name}{if person.is_disabled { " left" } else { "" }}"
  })
}

test "a profile follows its account through an invitation's whole life" with scenarios {
  play(() => {
    admin = signed_in("admin")
    admin.send(Server.people.invite("eve", "eve@example.com", :engineer))
    id = id_of(admin, "eve")
    again = Server.people.invite("Eve", "eve@example.com", :engineer)

    admin.send(Server.people.set_disabled(id, true))
    expect admin.post_call(again).status() == 409
    expect roster(admin) == ["Admin", "eve left"]
    admin.send(Server.people.set_disabled(id, false))
    wait(24h * 8)  // The invitation expires.
    admin.send(again)
    expect roster(admin) == ["Admin", "Eve"]

    admin.send(Server.people.set_disabled(id, each(true, false)))
    admin.send(Server.people.withdraw(id))
    expect roster(admin) == ["Admin"]
  })
}

const name_is_taken = "A teammate has that name. Add something to tell them apart."

fn invite_as(lead: Caller, name: UserName) {
  lead.send(Server.people.invite(name, "new@example.com", :engineer))
}

test "an invitation under a teammate's name is refused, and leaves nothing behind" with scenarios {
  play(() => {
    Crew { ann, lee, .. } = crew()
    since = after_quiet()
    for _ in 0..2 {
      expect invite_as(lee, " ANN ") fails e and e.message == name_is_taken
      wait_for_mail()
      expect inbox("new", since).is_empty() and roster(lee).size == 5
      disable(lee, ann)
    }

    for count in 1..=2 {
      invite_as(lee, "Ann B")
      wait_for_mail()
      expect inbox("new", since).size == count
    }

    expect invite_as(lee, "Bo") fails e and e.message == name_is_taken
    wait_for_mail()
    expect inbox("new", since).size == 2 and roster(lee)[5..] == ["Ann B"]
    anonymous().send(Server.reset.set_password(mailed_code("new", since), "a-password"))
  })
}

test "the app's name is refused in a rename or an invitation, as a teammate's is" with scenarios {
  name: UserName = each("On-Call Favors", "on-call FAVORS", " Ｏn-Call\u{a0} Favors ")
  play(() => {
    Crew { bo, lee, .. } = crew()
    expect rename_to(bo, name) fails e and e.message.starts_with("A teammate has that name.")
    expect invite_as(lee, name) fails e and e.message == name_is_taken
    expect roster(lee) == ["Admin", "ann", "bo", "cy", "lee"]
  })
}

test "a hidden character, another hyphen or a curly apostrophe doesn't make a new name"
    with scenarios {
  play(() => {
    Crew { bo, lee, .. } = crew()
    expect rename_to(bo, "Ann\u{fffc}") fails e and e.message.contains("hidden character")
    for hyphen in ["\u{2010}", "\u{2011}", "\u{2013}"] {
      expect invite_as(lee, "On{hyphen}Call Favors") fails e and e.message == name_is_taken
    }

    lee.send(Server.people.invite("Pat O'Neil", "pat@example.com", :engineer))
    expect invite_as(lee, "Pat O\u{2019}Neil") fails e and e.message == name_is_taken
    for name in ["Anne", "Mary-Jane", "Jo\u{2013}Ann O\u{2019}Neil"] {
      invite_as(lee, "{name}")
      expect roster(lee)[5..] == ["Pat O'Neil", name]
    }
  })
}

test "the form says why it can't invite a namesake of an invitee" with scenarios, test_tabs {
  play(() => {
    admin = signed_in("admin")
    invite_as(admin, "Ann")
    office = admin.open_tab("/people")
    office.type("Their name", "ann")
    office.type("Their email", "ann@example.com")
    office.click("Invite")
    expect office.has_text(css("form"), name_is_taken)
    expect office.value("Their email") == "ann@example.com"
  })
}

test "of two invitations and a rename to one name at once, just one gets it" with scenarios {
  play(() => {
    (ann, admin) = (invited("ann"), signed_in("admin"))
    simulate(only: [], () => {
      replies = tasks.map_index(3, i => match i {
        0 => ann.post_call(Server.account.rename(Edit.of("ann", "Sam")))
        else => admin.post_call(Server.people.invite("Sam", "sam{i}@example.com", :engineer))
      })

      expect replies.map(reply => reply.status()).sorted() == [200, 400, 400]
      expect roster(admin).count(name => name == "Sam") == 1
    })
  })
}

test "namesakes who are already saved can keep that name" with scenarios {
  play(() => {
    first = signed_in("admin")
    _ = rename_to(first, "Ruth")
    invite_as(first, "Admin")
    kill()
    start(["ADMIN_EMAIL=next@example.com"])  // This is the one way left to make a namesake.

    next = signed_in("next")
    invite_as(next, "Admin")
    expect rename_to(next, "Admin ") == "Admin" and rename_to(first, "RUTH") == "RUTH"
    expect roster(next) == ["RUTH", "Admin", "Admin"]
  })
}

test "a restart brings nobody back, and an admin that it adds has a profile" with scenarios {
  play(() => {
    ann = invited("ann", :admin)
    ann.send(Server.people.set_disabled(id_of(ann, "admin"), true))
    kill()
    start([])
    expect roster(ann) == ["Admin left", "ann"]
    kill()
    start(["ADMIN_EMAIL=next@example.com"])
    expect roster(signed_in("next")) == ["Admin left", "ann", "Admin"]
  })
}

test "someone who renames themselves just as they're disabled has still left" with scenarios {
  play(() => {
    (ann, admin) = (invited("ann"), signed_in("admin"))
    simulate(only: [], () => {
      statuses = tasks.map_index(2, i => match i {
        0 => ann.post_call(Server.account.rename(Edit.of("ann", "Annie"))).status()
        else => admin.post_call(Server.people.set_disabled(ann.id, true)).status()
      })

      expect roster(admin) == ["Admin", if statuses[0] == 200 { "Annie left" } else { "ann left" }]
    })
  })
}
