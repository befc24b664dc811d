// Scenes run the real main on a simulated network, disk and clock.
import test_tabs
import server/scenarios
import ./demo { demo }

// Starts the server and runs a scene.
pub fn play(scene: fn()) { scenarios.run(main, settings: settings_for_scenes(), scene) }

// Put any settings that the server needs here, as in "LIMIT=5".
pub fn settings_for_scenes() -> List<Text> {
  [
    "ADMIN_EMAIL=admin@example.com",
    "ADMIN_PASSWORD=a-password",
    "SMTP={scenarios.mail_relay_address("smtp")}",
    "MAIL_FROM=app@example.com",
    "SITE_URL=https://app.example",
  ]
}

test "no screen breaks when a keeper clicks and types at random" with scenarios, test_tabs {
  set_time_limit(3m)
  play(
    () => demo().kim.open_tab(each("/", "/charts", "/proposals", "/review")).run_random_steps(40)
  )
}
