// Scenes run the real main on a simulated network, disk and clock.
import test_tabs { open_tab }
import server/scenarios
import ./helpers { joined }  // so that stet eval has it

// Starts the server, with an admin and a mail relay, and runs a scene.
pub fn play(scene: fn()) { play_beside(scenarios.no_service, scene) }

pub fn play_beside(service: concurrent fn(), scene: fn()) {
  settings: [Str] = [
    "ADMIN_EMAIL=admin@example.com",
    "ADMIN_PASSWORD=a-password",
    "SMTP={scenarios.mail_relay_address("smtp")}",
    "MAIL_FROM=app@example.com",
    "SITE_URL=https://app.example",
  ]

  scenarios.run(main, settings: settings, beside: service, scene)
}

test "the server starts with no settings and no data" with scenarios, test_tabs {
  scenarios.run(main, () => { expect open_tab("/").is_visible("Create an account") })
}
