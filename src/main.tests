// Scenes run the real main on a simulated network, disk and clock.
import server/scenarios
import ./helpers/accounts { signed_up }  // so that stet eval has it

// Starts the server and runs a scene.
pub fn play(scene: fn()) {
  install(() => {
    scenarios.start([])
    scene()
  })
}

// Runs a scene that starts the server itself.
pub fn install(scene: fn()) {
  settings: [Str] = [
    "SMTP={scenarios.mail_relay_address("smtp")}",
    "MAIL_FROM=app@example.com",
    "SITE_URL=https://app.example",
  ]

  scenarios.run(main, autostart: false, settings: settings, scene)
}
