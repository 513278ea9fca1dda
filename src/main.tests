// Scenes run the real main on a simulated network, disk and clock.
import test_tabs { css, open_tab }
import server/scenarios
import ./account { joined, sign_in_by_form }  // `joined` is here so that stet eval has it.
import ./scenes { list_on }

// Starts the server and runs a scene. Put any settings that the server needs here, as in "LIMIT=5".
pub fn play(scene: fn()) {
  settings: [Str] = [
    "ADMIN_EMAIL=admin@example.com",
    "ADMIN_PASSWORD=a-password",
    "SMTP={scenarios.mail_relay_address("smtp")}",
    "MAIL_FROM=app@example.com",
    "SITE_URL=https://app.example",
  ]

  scenarios.run(main, settings: settings, scene)
}

test "the example in README.md runs as shown" with scenarios, test_tabs {
  play(() => {
    tab = open_tab("/")
    sign_in_by_form(tab, "admin", "a-password")
    for label in ["Roll", "Paste a list"] { tab.click(label) }
    tab.type(css("textarea"), """
      Pat, 021 555 0101
      Quin, 021 555 0102
      Rua, 021 555 0103
      Sam, 021 555 0104
      """)
    for label in ["Add them all", "Board", "Post news"] { tab.click(label) }
    tab.type("Headline", "Trip is off")
    tab.type("Message", "The river is up.")
    tab.click("Post it")
    expect tab.texts(css(".tally")) == ["1 of 5 have heard"]
    expect list_on(tab) == ["Pat", "Quin", "Rua"]

    for name in ["Pat", "Quin", "Rua", "Sam"] {
      tab.click("Reached {name}")
      tab.click("They've heard")
      if name == "Pat" { expect list_on(tab) == ["Quin", "Rua", "Sam"] }
    }

    expect tab.texts(css(".tally")) == ["All 5 have heard"]
    tab.click("See who has heard")
    expect tab.is_visible("Everyone has heard. Ka pai!")
  })
}
