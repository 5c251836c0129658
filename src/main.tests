// Scenes run the real main on a simulated network, disk and clock.
import test_tabs { css, open_tab }
import server/scenarios
import ./account { joined, rename_to }  // `joined` is so that stet eval has it.
import ./asks { ask_for }
import ./team { Crew, crew }
import ./time_off { post_days }

// Starts the server and runs a scene. Put any settings that the server needs here, as in "LIMIT=5".
pub fn play(scene: fn()) {
  settings: [Str] = [
    "ADMIN_EMAIL=admin@example.com",
    "ADMIN_PASSWORD=a-password",
    "SMTP={scenarios.mail_relay_address("smtp")}",
    "MAIL_FROM=app@example.com",
    "SITE_URL=https://app.example",
  ]

  scenarios.run(main, settings: settings, scene)
}

test "with no settings, the server starts and says how to add an admin" with scenarios, test_tabs {
  scenarios.run(main, () => { expect open_tab("/").has_text(css("main"), "ADMIN_EMAIL") })
}

test "an ask from someone with a long name fits a phone" with scenarios, test_tabs {
  play(() => {
    Crew { cy, di, .. } = crew()
    _ = rename_to(di.client, "dionysios.papadimitrakopoulos.oncall@example.com")
    post_days(di, 4)
    ask_for(di, cy, 4)
    tab = cy.client.open_tab("/")
    tab.resize(390, 800)
    expect not tab.overflows_horizontally(css("html"))
  })
}
