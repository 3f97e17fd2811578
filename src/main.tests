// Scenes run the real main on a simulated network, disk and clock.
import test_tabs { css, open_tab }
import server/scenarios
import ./account { mailed_code, sign_in_by_form, signed_in }
import ./people { new_hauler }
import ./yard { north_card, offered, Yard }

// Starts the server and runs a scene. Put any settings that the server needs here, as in "LIMIT=5".
pub fn play(scene: fn()) {
  settings: [Str] = [
    "ADMIN_EMAIL=admin@example.com",
    "ADMIN_PASSWORD=a-password",
    "SMTP={scenarios.mail_relay_address("smtp")}",
    "MAIL_FROM=app@example.com",
    "SITE_URL=https://app.example",
  ]

  scenarios.run(main, settings: settings, scene)
}

test "a visitor gets the sign-in form at every address, and is told to ask for an invitation"
    with scenarios, test_tabs {
  play(() => {
    tab = open_tab("/")
    for address in ["/queue", "/gate", "/book", "/materials", "/piles/1", "/loads"] {
      tab.visit(address)
      expect tab.is_visible("Sign in") and not tab.is_visible("Create an account")
      expect tab.is_visible("New here? Ask the site manager for an invitation.")
    }

    _ = new_hauler("ann")
    sign_in_by_form(tab, "ann", "a-password")
    expect tab.is_visible("The site isn't taking any materials just now.")
    expect tab.is_visible("You have no loads to bring.")
  })
}

test "an open form keeps its typing as the day changes, on each screen that lists loads"
    with scenarios, test_tabs {
  set_time_limit(3m)
  day = each(1, 2)
  (address, button, field) = each(
    ("/queue", "Decline 100 kg Grounds", "Reason, for the hauler"),
    ("/book", "Correct 300 kg Grounds", "Weight (kg)"),
    ("/loads", "", "Weight (kg)"),
    ("/", "Open a pile", "Name"),
    ("/gate", "Weigh in 200 kg Grounds", "Weight (kg)"),
  )
  play(() => {
    site = Yard()
    _ = (offered(site.ann, 100, site.grounds, day), site.accepted(200, site.grounds, day))
    site.weigh_in(site.accepted(300, site.grounds, day))
    scenarios.wait(14h + 55m)

    tab = site.manager.open_tab(address)
    if button != "" { tab.click(button) }
    tab.type(field, "417")
    scenarios.wait(10m)
    expect tab.value(field) == "417"
  })
}

test "README.md's example runs as it's written" with scenarios, test_tabs {
  play(() => {
    office = open_tab("/", browser: "office")
    sign_in_by_form(office, "admin", "a-password")
    office.click("Materials")
    office.click("Start with common ones")
    office.click("Yard")
    office.click("Open a pile")
    office.type("Name", "North")
    office.type("Capacity (kg)", "2000")
    office.click("Open it")

    since = scenarios.checkpoint()
    office.click("Account")
    office.click("People")
    office.type("Their name", "Ann")
    office.type("Their email", "ann@example.com")
    office.click("Invite")

    cab = open_tab("/reset#{mailed_code("ann", since)}", browser: "cab")
    cab.type("Password", "a-password")
    cab.click("Set password")
    cab.click("Sign in with it")
    sign_in_by_form(cab, "ann", "a-password")
    cab.click("My loads")
    for (material, kg) in [("Food scraps", "400"), ("Wood chips", "300")] {
      cab.type("Material", material)
      cab.type("Weight (kg)", kg)
      cab.click("Offer it")
    }

    office.visit("/queue")
    expect office.texts(css(".verdict"))
      == ["Accept for North ends at 54.3%", "North too wet, 80.0%", "North too dry, 20.0%"]
    office.click(css(".pair .verdict"))

    office.click("Gate")
    office.click("Weigh in 400 kg Food scraps")
    office.type("Weight (kg)", "410")
    office.click("Record it")
    office.click("Yard")
    warning = "North is too wet on the ground, at 80.0%. It should be back in range today."
    expect office.has_text(css(".alert"), warning)

    office.click("Gate")
    office.click("Weigh in 300 kg Wood chips")
    office.click("Record it")
    office.click("Yard")
    expect office.count(css(".alert")) == 0
    expect north_card(signed_in("admin")) == ["In balance", "54.6% moisture", "710 of 2,000 kg"]
  })
}
