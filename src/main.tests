// Scenes run the real main on a simulated network, disk and clock.
import test_tabs
import server/scenarios { anonymous, kill, start }
import ./directory
import ./village { village }

// Starts the server and runs a scene.
pub fn play(scene: fn()) { play_on(main, scene) }

// The same, on the data that `earlier_release` leaves.
pub fn play_after<E: Shown>(earlier_release: concurrent fn() fails E, scene: fn()) {
  play_on(() => {
    earlier_release() catch e { panic("{e}") }
    main()
  }, scene)
}

// Put any settings that the server needs here, as in "LIMIT=5".
fn play_on(program: concurrent fn() -> u8, scene: fn()) {
  settings: [Str] = [
    "ADMIN_EMAIL=clerk@example.com",
    "ADMIN_PASSWORD=a-password",
    "SMTP={scenarios.mail_relay_address("smtp")}",
    "MAIL_FROM=app@example.com",
    "SITE_URL=https://app.example",
  ]

  scenarios.run(program, settings: settings, scene)
}

test "the directory is the same after the server is killed" with scenarios {
  play(() => {
    _ = village()
    listed = anonymous().send(Server.directory.list())
    kill()
    start([])
    expect anonymous().send(Server.directory.list()) == listed and listed.size == 8
  })
}

// Each is the button that opens a form, if it needs one, and a field of that form.
const places_to_write: List<(Text?, Text)> = [
  (none, "New note"),
  ("Record a reply", "Their words"),
  ("Draft a letter to Silverbridge District Council about Bus shelter", "Letter"),
]

test "wherever a councillor writes at length, a reload gives their words back"
    with scenarios, test_tabs {
  play(() => {
    tab = village().0.open_tab("/things/4")
    (opener, field) = places_to_write[each(0..places_to_write.size)]
    if opener is some(button) { tab.click(button) }
    tab.type(field, "Half an hour's work")
    tab.reload()
    expect tab.screen().contains("Half an hour's work")
  })
}
