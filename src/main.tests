// Scenes run the real main on a simulated network, disk and clock.
import test_tabs { css }
import server/scenarios { anonymous }

import ./dates { march, wait_until }
import ./food_bank { published_food_bank }
import ./people { invited }

// Starts the server and runs a scene.
pub fn play(scene: fn()) { scenarios.run(main, settings: scene_settings(), scene) }

pub fn scene_settings() -> List<Text> {
  [
    "ADMIN_EMAIL=admin@example.com",
    "ADMIN_PASSWORD=a-password",
    "SMTP={scenarios.mail_relay_address("smtp")}",
    "MAIL_FROM=app@example.com",
    "SITE_URL=https://app.example",
  ]
}

test "the server starts with no settings and no data" with scenarios {
  scenarios.run(main, () => { expect anonymous().get("/").status() == 200 })
}

const screens: List<Text> = [
  "pick", "our-pantry", "rank", "calendar", "visits", "pantries", "times", "people", "account",
]

test "every screen fits a phone, for someone who can open them all" with scenarios, test_tabs {
  set_time_limit(2m)
  play(() => {
    bank = published_food_bank()
    (di, _) = invited("di", :coordinator, bank.east.id)
    wait_until(march(10), 9h)
    tab = di.open_tab("/")
    tab.resize(360, 740)
    for screen in screens {
      tab.visit("/{screen}")
      expect tab.is_visible("Your account") and not tab.overflows_horizontally(css("html"))
    }
  })
}

test "clicking about at random doesn't break the page" with scenarios, test_tabs {
  set_time_limit(2m)
  play(() => {
    bank = published_food_bank()
    invited("di", :coordinator, bank.east.id).0
      .open_tab("/{each("pick", "rank", "calendar", "visits")}")
      .run_random_steps(40)
  })
}
