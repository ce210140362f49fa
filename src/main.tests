// Scenes run the real main on a simulated network, disk and clock.
import server/scenarios
import ../share/days
import ../share/days { march }
import ./account { joined }  // so that stet eval has it

// Starts the server and runs a scene. Put any settings that the server needs here, as in "LIMIT=5".
pub fn play(scene: fn()) {
  settings: [Str] = [
    "ADMIN_EMAIL=admin@example.com",
    "ADMIN_PASSWORD=a-password",
    "SMTP={scenarios.mail_relay_address("smtp")}",
    "MAIL_FROM=app@example.com",
    "SITE_URL=https://app.example",
  ]

  scenarios.run(main, settings: settings, scene)
}

// Waits until that time on that day of March, in UTC.
pub fn wait_until(day: Int, hour: Int, minute: Int = 0) {
  scenarios.wait(days.date(march(day)).start_of_day() + 1h * hour + 1m * minute - Clock.now())
}
