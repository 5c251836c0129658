// Scenes run the real main on a simulated network, disk and clock.
import test_tabs { css, open_tab }
import server/scenarios
import ./helpers { Crew, ask_for, cover_for, crew, disable, post_days, rename_to, signed_in }
import ./people

// Starts the server with an admin and a mail relay, and runs a scene. helpers.tests has the rest of
// what scenes share.
pub fn play(scene: fn()) {
  settings: [Str] = [
    "ADMIN_EMAIL=admin@example.com",
    "ADMIN_PASSWORD=a-password",
    "SMTP={scenarios.mail_relay_address("smtp")}",
    "MAIL_FROM=app@example.com",
    "SITE_URL=https://app.example",
  ]

  scenarios.run(main, settings: settings, scene)
}

test "with no settings, the server starts and says how to add an admin" with scenarios, test_tabs {
  scenarios.run(main, () => { expect open_tab("/").has_text(css("main"), "ADMIN_EMAIL") })
}

test "with a wrong mail setting, the server runs, says why, and invites nobody" with scenarios {
  (setting, reason) = each(("MAIL_FROM=nobody", "set MAIL_FROM"), ("SITE_URL=nowhere", "SITE_URL"))
  play(() => {
    since = scenarios.checkpoint()
    scenarios.start([setting])
    expect since.was_logged("mail can't be sent") and since.was_logged(reason)
    expect signed_in("admin")
        .send(Server.people.invite("ann", "ann@example.com", :engineer)) fails e
      and e.message == "This site can't send email yet."
  })
}

test "an ask from someone with a long name fits a phone" with scenarios, test_tabs {
  play(() => {
    Crew { cy, lee, .. } = crew()
    _ = rename_to(lee, "dionysios.papadimitrakopoulos.oncall@example.com")
    post_days(lee, 4)
    ask_for(lee, cy, 4)
    tab = cy.open_tab("/")
    tab.resize(390, 800)
    expect not tab.overflows_horizontally(css("html"))
  })
}

test "who is on call comes before the asks on a phone, and after them elsewhere"
    with scenarios, test_tabs {
  play(() => {
    Crew { ann, cy, .. } = crew()
    post_days(ann, 5, last: 17)
    for day in [5, 9, 13, 17] { ask_for(ann, cy, day) }
    tab = cy.open_tab("/")
    layouts: List<(Int, List<Text>)> = [
      (390, [".now", ".request:first-child", ".request:nth-child(4)", ".my-next"]),
      (1280, [".request:first-child", ".request:nth-child(4)", ".now"]),
    ]
    for (width, from_the_top) in layouts {
      tab.resize(width, 800)
      boxes = from_the_top.map(part => tab.bounding_box(css(part)))
      for i in 1..boxes.size { expect boxes[i - 1].y + boxes[i - 1].height < boxes[i].y }
      expect boxes[1].width == tab.bounding_box(css(".summary")).width
    }
  })
}

test "every screen fits its window, with the longest names and notes" with scenarios, test_tabs {
  set_time_limit(5m)
  width = each(390, 1280)
  play(() => {
    Crew { admin, ann, bo, cy, lee } = crew()
    for i, person in [ann, bo, cy, lee] { _ = rename_to(person, "W".repeat(99) + "{i}") }

    cover_for(lee, ann, 1)
    post_days(lee, 4, note: "W".repeat(140))
    ask_for(lee, cy, 4)
    disable(admin, bo)
    admin.send(Server.people.set_role(cy.id, :lead))
    tab = cy.open_tab("/")
    tab.resize(width, 800)

    screens: List<(Text, List<Text>)> = [
      ("/", []),
      ("/", [css(".day[aria-current]")]),
      ("/", ["I'll take it, Thu, Mar 4"]),
      ("/time-off", []),
      ("/balances", []),
      ("/history", []),
      ("/rotation", ["Set the order", "Remove {"W".repeat(99)}0"]),
      ("/people", []),
      ("/account", []),
    ]
    var too_wide = List<Text>()
    for (path, clicks) in screens {
      tab.visit(path)
      for target in clicks { tab.click(target) }
      if tab.overflows_horizontally(css("html, dialog")) {
        too_wide.push("{path} {clicks.join(", ")}")
      }
    }

    expect too_wide == []
  })
}

test "the banner about a leaver is as wide as the cards below it" with scenarios, test_tabs {
  play(() => {
    Crew { admin, bo, .. } = crew()
    disable(admin, bo)
    tab = admin.open_tab("/")
    for width in [1280, 390] {
      tab.resize(width, 800)
      (banner, cards) = (tab.bounding_box(css(".leavers")), tab.bounding_box(css(".summary")))
      expect (banner.x, banner.width) == (cards.x, cards.width)
    }
  })
}

test "a row of time off that has a Cancel button lines up with the others"
    with scenarios, test_tabs {
  play(() => {
    Crew { ann, bo, .. } = crew()
    post_days(ann, 5)
    post_days(bo, 6)
    tab = ann.open_tab("/time-off")
    for width in [1280, 390] {
      tab.resize(width, 800)
      expect tab.bounding_box(css(".absence:has(button) .when")).x
        == tab.bounding_box(css(".absence:not(:has(button)) .when")).x
    }
  })
}
