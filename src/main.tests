// Scenes run the real main on a simulated network, disk and clock.
import test_tabs { open_tab }
import server/scenarios
import ./account { join_by_form, joined }  // `joined` is for stet eval.

// Starts the server and runs a scene. Put any settings that the server needs here, as in "LIMIT=5".
pub fn play(scene: fn()) {
  settings: [Str] = [
    "ADMIN_EMAIL=admin@example.com",
    "ADMIN_PASSWORD=a-password",
    "SMTP={scenarios.mail_relay_address("smtp")}",
    "MAIL_FROM=app@example.com",
    "SITE_URL=https://app.example",
  ]

  scenarios.run(main, settings: settings, scene)
}

test "a visitor gets the sign-in form at every address, and can join" with scenarios, test_tabs {
  play(() => {
    tab = open_tab("/")
    for address in ["/queue", "/gate", "/book", "/materials", "/piles/1", "/loads"] {
      tab.visit(address)
      expect tab.is_visible("Sign in")
    }

    join_by_form(tab, "ann")
    expect tab.is_visible("The site isn't taking any materials just now.")
    expect tab.is_visible("You have no loads to bring.")
  })
}
