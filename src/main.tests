// Scenes run the real main on a simulated network, disk and clock. cafe.tests has their helpers.
import server/scenarios { anonymous }
import ./people

// Starts the server and runs a scene, which begins on Monday 2027-03-01, just after 09:00 UTC.
pub fn play(scene: fn()) {
  settings: [Str] = [
    "ADMIN_EMAIL=olive@example.com",
    "ADMIN_PASSWORD=a-password",
    "SMTP={scenarios.mail_relay_address("smtp")}",
    "MAIL_FROM=app@example.com",
    "SITE_URL=https://app.example",
  ]

  scenarios.run(main, settings: settings, scene)
}

test "the server starts with no settings, and shows a stranger nothing" with scenarios {
  scenarios.run(main, () => {
    expect anonymous().send(Server.people.list()) fails e and e.kind is :signed_out
  })
}
