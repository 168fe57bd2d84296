// Scenes run the real main on a simulated network, disk and clock.
import server/scenarios { anonymous, kill, start }
import ./directory
import ./village { village }

// Starts the server and runs a scene. Put any settings that the server needs here, as in "LIMIT=5".
pub fn play(scene: fn()) {
  settings: [Str] = [
    "ADMIN_EMAIL=clerk@example.com",
    "ADMIN_PASSWORD=a-password",
    "SMTP={scenarios.mail_relay_address("smtp")}",
    "MAIL_FROM=app@example.com",
    "SITE_URL=https://app.example",
  ]

  scenarios.run(main, settings: settings, scene)
}

test "the directory is the same after the server is killed" with scenarios {
  play(() => {
    _ = village()
    listed = anonymous().send(Server.directory.list())
    kill()
    start([])
    expect anonymous().send(Server.directory.list()) == listed and listed.size == 8
  })
}
