import tasks
import test_tabs { open_tab }
import server/scenarios { anonymous, checkpoint }
import ./helpers { inbox, invited, rename_to, sign_in_by_form, signed_in, wait_for_mail }
import ./main { play }
import ./people

test "signing in takes the right password, which its owner can change" with scenarios, test_tabs {
  play(() => {
    (_, tab) = (invited("ann"), open_tab("/"))
    sign_in_by_form(tab, "ann", "a-wrong-one")
    expect tab.is_visible("Those details don't match an account.")
    sign_in_by_form(tab, "ann", "a-password")
    tab.visit("/account")
    tab.type("Current password", "a-password")
    tab.type("New password", "another-password")
    tab.click("Change password")
    expect tab.is_visible("Your password has been changed.")
  })
}

test "a call to join is refused, with or without a code, and makes no account or mail"
    with scenarios {
  play(() => {
    (since, code) = (checkpoint(), each<Text?>(none, "", "k7qm-2x9d-ht4b"))
    expect anonymous().send(Server.account.join("bo", "bo@example.com", "a-password", code)) fails e
      and e.kind is :forbidden
      and e.message == "You need an invitation to join."
    wait_for_mail()
    expect inbox("bo", since).is_empty()
    expect anonymous().send(Server.account.sign_in("bo@example.com", "a-password")) fails _
  })
}

test "the first admin gives themselves a name, but not a blank one" with scenarios, test_tabs {
  play(() => {
    admin = signed_in("admin")
    tab = admin.open_tab("/account")
    tab.type("How the team sees you", " ")
    tab.click("Save name")
    expect tab.is_visible("Enter a name of up to 100 characters.")
    tab.type("How the team sees you", "Ruth")
    tab.click("Save name")
    expect admin.send(Server.account.my_name()) == "Ruth"
  })
}

test "nobody can give themselves a teammate's name" with scenarios {
  play(() => {
    (_, bo) = (invited("ann"), invited("bo"))

    // The last one is drawn from right to left, and so is the rest of any sentence that it's in.
    expect rename_to(bo, each("ann", " ANN ", "ann\u{200b}", "\u{202e}nna")) fails e
      and e.kind is :invalid
    expect bo.send(Server.account.my_name()) == "bo"
  })
}

test "of two people who take one name at once, just one gets it" with scenarios {
  play(() => {
    (old_names, clients) = (["ann", "bo"], [invited("ann"), invited("bo")])
    simulate(only: [], () => {
      replies = tasks.map_index(2, i => {
        clients[i].post_call(Server.account.rename(Edit.of(old_names[i], "Sam")))
      })

      expect replies.map(reply => reply.status()).sorted() == [200, 400]
    })
  })
}

test "a name is saved on one line, and refused if it has a hidden character" with scenarios {
  play(() => {
    admin = signed_in("admin")
    expect rename_to(admin, " Ruth\r\n\u{3000}Bell ") == "Ruth Bell"
    hidden: UserName = each("Ruth\u{7}", "\u{202a}Ruth")
    expect rename_to(admin, hidden) fails e and e.message.contains("hidden character")
    expect admin.send(Server.people.invite(hidden, "ruth@example.com", :engineer)) fails e
      and e.message.contains("hidden character")
  })
}
