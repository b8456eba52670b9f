// Scenes run the real main on a simulated network, disk and clock.
import test_tabs { css }
import server/scenarios
import ./account { joined }  // so that stet eval has it
import ./demo { busy_farm }

// Starts the server and runs a scene.
pub fn play(scene: fn()) { play_on(main, scene) }

// Put any settings that the server needs here, as in "LIMIT=5".
pub fn play_on(server: concurrent fn() -> u8, scene: fn()) {
  settings: [Str] = [
    "ADMIN_EMAIL=admin@example.com",
    "ADMIN_PASSWORD=a-password",
    "SMTP={scenarios.mail_relay_address("smtp")}",
    "MAIL_FROM=app@example.com",
    "SITE_URL=https://app.example",
  ]

  scenarios.run(server, settings: settings, scene)
}

test "no screen spills off a phone" with scenarios, test_tabs {
  set_time_limit(3m)
  play(() => {
    demo = busy_farm()
    tab = demo.manager.open_tab("/")
    tab.resize(390, 800)
    for path in [
      "/",
      "/plan",
      "/trials/{demo.at_risk}",
      "/trials",
      "/calendar",
      "/crops",
      "/layout",
      "/people",
    ] {
      tab.visit(path)
      expect tab.count(css("h1")) == 1 and not tab.overflows_horizontally(css("html"))
    }
  })
}

test "pressing and typing at random never breaks a screen" with scenarios, test_tabs {
  set_time_limit(5m)
  play(() => {
    demo = busy_farm()
    path = each("/", "/plan", "/trials/{demo.at_risk}", "/trials/{demo.at_risk}/edit")
    demo.tomas.open_tab(path).run_random_steps(40)
  })
}
