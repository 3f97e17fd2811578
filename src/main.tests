// Scenes run the real main on a simulated network, disk and clock.
import test_tabs { open_tab }
import server/scenarios
import ./account { sign_in_by_form }
import ./people { new_hauler }
import ./yard { offered, Yard }

// Starts the server and runs a scene. Put any settings that the server needs here, as in "LIMIT=5".
pub fn play(scene: fn()) {
  settings: [Str] = [
    "ADMIN_EMAIL=admin@example.com",
    "ADMIN_PASSWORD=a-password",
    "SMTP={scenarios.mail_relay_address("smtp")}",
    "MAIL_FROM=app@example.com",
    "SITE_URL=https://app.example",
  ]

  scenarios.run(main, settings: settings, scene)
}

test "a visitor gets the sign-in form at every address, and is told to ask for an invitation"
    with scenarios, test_tabs {
  play(() => {
    tab = open_tab("/")
    for address in ["/queue", "/gate", "/book", "/materials", "/piles/1", "/loads"] {
      tab.visit(address)
      expect tab.is_visible("Sign in") and not tab.is_visible("Create an account")
      expect tab.is_visible("New here? Ask the site manager for an invitation.")
    }

    _ = new_hauler("ann")
    sign_in_by_form(tab, "ann", "a-password")
    expect tab.is_visible("The site isn't taking any materials just now.")
    expect tab.is_visible("You have no loads to bring.")
  })
}

test "an open form keeps its typing as the day changes, on each screen that lists loads"
    with scenarios, test_tabs {
  set_time_limit(3m)
  day = each(1, 2)
  (address, button, field) = each(
    ("/queue", "Decline 100 kg Grounds", "Reason, for the hauler"),
    ("/book", "Correct 300 kg Grounds", "Weight (kg)"),
    ("/loads", "", "Weight (kg)"),
    ("/", "Open a pile", "Name"),
    ("/gate", "Weigh in 200 kg Grounds", "Weight (kg)"),
  )
  play(() => {
    site = Yard()
    _ = (offered(site.ann, 100, site.grounds, day), site.accepted(200, site.grounds, day))
    site.weigh_in(site.accepted(300, site.grounds, day))
    scenarios.wait(14h + 55m)

    tab = site.manager.open_tab(address)
    if button != "" { tab.click(button) }
    tab.type(field, "417")
    scenarios.wait(10m)
    expect tab.value(field) == "417"
  })
}
