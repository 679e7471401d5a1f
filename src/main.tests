// Scenes run the real main on a simulated network, disk and clock.
import test_tabs { css, open_tab }
import server/scenarios
import ./account { joined, sign_in_by_form }  // `joined` is so that stet eval has it.
import ./helpers { headline }

// Starts the server and runs a scene. Put any settings that the server needs here, as in "LIMIT=5".
pub fn play(scene: fn()) {
  settings: [Str] = [
    "ADMIN_EMAIL=admin@example.com",
    "ADMIN_PASSWORD=a-password",
    "SMTP={scenarios.mail_relay_address("smtp")}",
    "MAIL_FROM=app@example.com",
    "SITE_URL=https://app.example",
  ]

  scenarios.run(main, settings: settings, scene)
}

// The expected figures were worked out separately, from the textbook's formulas.
test "the trial in README.md gives the headlines that it shows" with scenarios, test_tabs {
  set_time_limit(5m)
  farms = [
    ("Zuru", "kebbi", 60, 30),
    ("Mokwa", "niger", 100, 80),
    ("Gboko", "benue", 150, 150),
    ("Agbor", "delta", 190, 220),
    ("Ikom", "cross_river", 240, 310),
  ]
  play(() => {
    tab = open_tab("/")
    sign_in_by_form(tab, "admin", "a-password")
    tab.click("New trial")
    tab.type("Trial name", "First trial")
    tab.type("Variety 1", "Hardy")
    tab.type("Variety 2", "Bounty")
    tab.click("Start trial")

    tab.click("Add farms")
    tab.type("Field officer", "Admin")
    tab.click("Admin admin@example.com")
    for (name, state, _, _) in farms {
      tab.type("Farm name", name)
      tab.type("State", state)
      tab.click("Add farm")
    }

    tab.click("Done")
    for (name, _, hardy, bounty) in farms {
      tab.click("My farms")
      tab.click(name)
      for (variety, kg) in [("Hardy", hardy), ("Bounty", bounty)] {
        tab.click("Report {variety}")
        tab.type("Area (m²)", "100")
        tab.type("Root weight (kg)", "{kg}")
        tab.click("Save")
      }
    }

    tab.click("Trials")
    tab.click("First trial")
    expect tab.texts(css(".coverage")) == ["5 farms are in the chart."]
    expect headline(tab, :poorer) == [
      "Clear lead",
      "Hardy",
      "Highest where farms average under 13.0 t/ha: 2 of 5 farms.",
      "At the poorest farm's average of 4.5 t/ha, its line gives 6.4. That's 3.7 ± 3.2 more than Bounty.",
    ]
    expect headline(tab, :richer) == [
      "Clear lead",
      "Bounty",
      "Highest where farms average over 13.0 t/ha: 3 of 5 farms.",
      "At the richest farm's average of 27.5 t/ha, its line gives 30.7. That's 6.4 ± 4.0 more than Hardy.",
    ]
  })
}
