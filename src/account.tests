import tasks
import test_tabs { BrowserTab, open_tab }
import server/scenarios {
  Checkpoint, Reply, TestClient, anonymous, as_user, becomes_true, checkpoint, last_as_reply,
}
import ./helpers { invited, mailed_code, rename_to, sign_in_by_form, signed_in }
import ./main { play }
import ./people

fn post_join(name: Str, code: Text?) -> Reply {
  anonymous().post_call(Server.account.join(name, "{name}@example.com", "a-password", code))
}

test "signing in takes the right password, which its owner can change" with scenarios, test_tabs {
  play(() => {
    (_, tab) = (invited("ann"), open_tab("/"))
    sign_in_by_form(tab, "ann", "a-wrong-one")
    expect tab.is_visible("Those details don't match an account.")
    sign_in_by_form(tab, "ann", "a-password")
    tab.visit("/account")
    tab.type("Current password", "a-password")
    tab.type("New password", "another-password")
    tab.click("Change password")
    expect tab.is_visible("Your password has been changed.")
  })
}

test "nobody joins without the code that was mailed to their address" with scenarios {
  play(() => {
    since = checkpoint()
    _ = post_join("ann", none)
    code = if anyone_may_join { mailed_code("ann", since) } else { "" }
    refusal = if anyone_may_join { "That code is wrong" } else { "You need an invitation" }
    expect post_join("bo", code).contains(refusal)
    expect anonymous().send(Server.account.sign_in("bo@example.com", "a-password")) fails _
  })
}

test "the first admin gives themselves a name, but not a blank one" with scenarios, test_tabs {
  play(() => {
    admin = signed_in("admin")
    tab = admin.open_tab("/account")
    tab.type("How the team sees you", " ")
    tab.click("Save name")
    expect tab.is_visible("Enter a name of up to 100 characters.")
    tab.type("How the team sees you", "Ruth")
    tab.click("Save name")
    expect admin.send(Server.account.my_name()) == "Ruth"
  })
}

test "nobody can give themselves a teammate's name" with scenarios {
  play(() => {
    (_, bo) = (invited("ann"), invited("bo"))

    // The last one is drawn from right to left, and so is the rest of any sentence that it's in.
    expect rename_to(bo, each("ann", " ANN ", "ann\u{200b}", "\u{202e}nna")) fails e
      and e.kind is :invalid
    expect bo.send(Server.account.my_name()) == "bo"
  })
}

test "of two people who take one name at once, just one gets it" with scenarios {
  play(() => {
    (old_names, clients) = (["ann", "bo"], [invited("ann"), invited("bo")])
    simulate(only: [], () => {
      replies = tasks.map_index(2, i => {
        clients[i].post_call(Server.account.rename(Edit.of(old_names[i], "Sam")))
      })

      expect replies.map(reply => reply.status()).sorted() == [200, 400]
    })
  })
}

test "a name is saved on one line, and refused if it has a hidden character" with scenarios {
  play(() => {
    admin = signed_in("admin")
    expect rename_to(admin, " Ruth\r\n\u{3000}Bell ") == "Ruth Bell"
    hidden: UserName = each("Ruth\u{7}", "\u{202a}Ruth")
    expect rename_to(admin, hidden) fails e and e.message.contains("hidden character")
    expect admin.send(Server.people.invite(hidden, "ruth@example.com", :engineer)) fails e
      and e.message.contains("hidden character")
  })
}
