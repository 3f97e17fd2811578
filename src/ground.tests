// What's on the ground, while other loads are still on their way.
import test_tabs { css }
import server/scenarios { TestClient, wait }
import ../share/mix { Mix, Portion }
import ./decisions
import ./loads
import ./main { play }
import ./materials { Details }
import ./piles
import ./yard { new_pile, north_card, offered, Yard }

test "a heap of scraps whose chips haven't come is marked wherever its badge is shown"
    with scenarios, test_tabs {
  play(() => {
    site = Yard()
    site.weigh_in(site.accepted_pair(chips_day: 25).0)
    for address in ["/", "/piles/{site.north}", "/queue"] {
      expect site.manager.open_tab(address).texts(css(".card .row > .badge"))
        == ["Too wet on the ground"]
    }
  })
}

test "each pile's ground has only its own delivered loads, at their recorded figures"
    with scenarios {
  play(() => {
    site = Yard()
    (south, other) = (new_pile(site.manager, "South", 500), offered(site.bo, 90, site.grounds))
    site.manager.send(Server.decisions.accept(site.booked(other), south))
    site.weigh_in(other)
    site.weigh_in(site.accepted(400, site.grounds), kg: 410)
    _ = site.accepted(50, site.grounds)
    site.edit_grounds(Details { name: "Grounds", water: 70 })

    expect site.ann.send(Server.piles.list()).map(pile => pile.ground)
      == [Mix { kg: 410, water: 22_550 }, Mix { kg: 90, water: 4_950 }]
  })
}

test "everyone gets the second reading, for as long as a load is on its way"
    with scenarios, test_tabs {
  (is_manager, is_yard) = (each(true, false), each(true, false))
  play(() => {
    site = Yard()
    user = if is_manager { site.manager } else { site.ann }
    address: Text = if is_yard { "/" } else { "/piles/{site.north}" }
    expect north_card(user, address) == ["Not started", "Empty", "0 of 2,000 kg"]

    (scraps, chips) = site.accepted_pair(chips_day: 25)
    expect north_card(user, address)
      == ["In balance", "54.3% moisture", "700 of 2,000 kg", "Nothing on the ground yet"]
    site.weigh_in(scraps)
    expect north_card(user, address) == [
      "Too wet on the ground",
      "54.3% moisture",
      "700 of 2,000 kg",
      "On the ground 400 kg at 80.0%",
    ]
    site.weigh_in(chips)
    expect north_card(user, address) == ["In balance", "54.3% moisture", "700 of 2,000 kg"]
  })
}

test "a marked pile takes just the loads that it did before" with scenarios, test_tabs {
  play(() => {
    site = Yard()
    site.weigh_in(site.accepted_pair(chips_day: 25).1)
    (mark, reading) = ("Too dry on the ground", "On the ground 300 kg at 20.0%")
    expect north_card(site.ann) == [mark, "54.3% moisture", "700 of 2,000 kg", reading]
    expect site.accepted(201, site.scraps) fails e and e.message.contains("too wet")
    _ = site.accepted(200, site.scraps)
    expect north_card(site.ann) == [mark, "60.0% moisture", "900 of 2,000 kg", reading]
  })
}

test "the ground may be at the end of the range, and a kilogram more is marked"
    with scenarios, test_tabs {
  play(() => {
    site = Yard()
    (wet, dry) = (offered(site.ann, 400, site.scraps), offered(site.bo, 200, site.chips))
    site.manager.send(Server.decisions.accept_pair(site.booked(wet), site.booked(dry), site.north))
    _ = site.accepted(100, site.grounds)
    for id in [wet, dry] { site.weigh_in(id) }
    expect north_card(site.ann)
      == ["In balance", "59.3% moisture", "700 of 2,000 kg", "On the ground 600 kg at 60.0%"]

    site.weigh_in(wet, kg: 401)
    expect north_card(site.ann) == [
      "Too wet on the ground",
      "59.3% moisture",
      "701 of 2,000 kg",
      "On the ground 601 kg at 60.1%",
    ]
  })
}

test "a pile shows both its flag and its mark, until nothing is on its way"
    with scenarios, test_tabs {
  play(() => {
    site = Yard()
    (scraps, chips) = site.accepted_pair(chips_day: 25)
    site.weigh_in(scraps, kg: 700)
    expect north_card(site.ann) == [
      "Flagged: too wet",
      "Too wet on the ground",
      "62.0% moisture",
      "1,000 of 2,000 kg",
      "On the ground 700 kg at 80.0%",
    ]

    tab = site.ann.open_tab("/")
    expect tab.texts(css(".alert strong"))
      == ["North is too wet, at 62.0%.", "North is too wet on the ground, at 80.0%."]

    site.bo.send(Server.loads.cancel(site.booked(chips)))
    wait(5s)
    expect tab.texts(css(".alert strong")) == ["North is too wet, at 80.0%."]
    expect north_card(site.ann) == ["Flagged: too wet", "80.0% moisture", "700 of 2,000 kg"]
  })
}

test "a flagged pile isn't marked if what's on the ground is in range" with scenarios, test_tabs {
  play(() => {
    site = Yard()
    site.weigh_in(site.accepted(400, site.grounds))
    site.bo.send(Server.loads.cancel(site.booked(site.accepted_pair(chips_day: 25).1)))
    expect north_card(site.ann)
      == ["Flagged: too wet", "67.5% moisture", "800 of 2,000 kg", "On the ground 400 kg at 55.0%"]
  })
}

test "the mark takes the place of Full" with scenarios, test_tabs {
  play(() => {
    site = Yard()
    (scraps, _) = site.accepted_pair(chips_day: 25)
    _ = site.accepted(1_300, site.grounds)
    expect site.ann.open_tab("/").texts(css(".pile .badge")) == ["Full"]
    site.weigh_in(scraps)
    expect site.ann.open_tab("/").texts(css(".pile .badge")) == ["Too wet on the ground"]
  })
}

test "the yard warns everyone of a marked pile, and tells only a manager whom to chase"
    with scenarios, test_tabs {
  play(() => {
    site = Yard()
    (scraps, chips) = site.accepted_pair(chips_day: 25)
    (office, cab) = (site.manager.open_tab("/"), site.ann.open_tab("/"))
    for tab in [office, cab] { expect tab.count(css(".alert")) == 0 }

    site.weigh_in(scraps)
    wait(5s)
    warning = "North is too wet on the ground, at 80.0%."
    expect office.texts(css(".alert p, .alert .load > *")) == [
      "{warning} It should be back in range on Thu, Mar 25. On the way to it:",
      "300 kg Chips",
      "bo · 20% water · Thu, Mar 25",
    ]
    expect cab.texts(css(".alert")) == [warning]
    expect not cab.screen().contains("bo ·") and not cab.screen().contains("Mar 25")

    site.weigh_in(chips)
    wait(5s)
    for tab in [office, cab] { expect tab.count(css(".alert")) == 0 }
  })
}

test "each warning lists just the loads on their way to its own pile, soonest first"
    with scenarios, test_tabs {
  play(() => {
    site = Yard()
    site.weigh_in(site.accepted_pair(chips_day: 25).0)
    for (kg, day) in [(10, 30), (20, 9), (30, 1)] { _ = site.accepted(kg, site.grounds, day) }
    _ = offered(site.bo, 40, site.grounds)

    south = new_pile(site.manager, "South", 500)
    (wet, dry) = (offered(site.ann, 80, site.scraps), offered(site.bo, 60, site.chips))
    site.manager.send(Server.decisions.accept_pair(site.booked(wet), site.booked(dry), south))
    site.weigh_in(dry)

    expect site.manager.open_tab("/").texts(css(".alert strong")) == [
      "North is too wet on the ground, at 80.0%.",
      "30 kg Grounds",
      "20 kg Grounds",
      "300 kg Chips",
      "10 kg Grounds",
      "South is too dry on the ground, at 20.0%.",
      "80 kg Scraps",
    ]
  })
}

// ## Previews

test "weighing in warns of the mark, until the last load is on the scale"
    with scenarios, test_tabs {
  play(() => {
    site = Yard()
    _ = site.accepted_pair(chips_day: 25)
    tab = site.manager.open_tab("/gate")
    tab.click("Weigh in 300 kg Chips")
    expect tab.texts(css("dialog .warning")) == ["North will be too dry on the ground, at 20.0%."]
    tab.type("Weight (kg)", "1601")
    expect tab.texts(css("dialog .warning")) == ["North has no room for that much."]
    tab.type("Weight (kg)", "300")
    tab.click("Record it")

    tab.click("Weigh in 400 kg Scraps")
    expect tab.texts(css("dialog .alert")) == ["North will be in balance, at 54.3%."]
    expect tab.count(css("dialog .warning")) == 0
    tab.type("Weight (kg)", "700")
    expect tab.texts(css("dialog .warning")) == ["North will be flagged as too wet, at 62.0%."]
  })
}

test "a correction's preview replaces the load's old figures on the ground"
    with scenarios, test_tabs {
  play(() => {
    site = Yard()
    for kg in [100, 300] { site.weigh_in(site.accepted(kg, site.grounds)) }
    _ = site.accepted(400, site.grounds)
    tab = site.manager.open_tab("/book")
    tab.click("Correct 100 kg Grounds")
    for (water, expected) in [
      ("75", "North will be in balance, at 57.5%."),
      ("76", "North will be too wet on the ground, at 60.3%."),
      (
        "11",
        "North will be flagged as too dry, at 49.5%. It will be too dry on the ground, at 44.0%.",
      ),
    ] {
      tab.type("Water content (%)", water)
      expect tab.texts(css("dialog .alert")) == [expected]
    }
  })
}

test "putting back and canceling warn of the mark, if another load is still on its way"
    with scenarios, test_tabs {
  is_manager = each(true, false)
  play(() => {
    site = Yard()
    (wet, dry) = (offered(site.ann, 400, site.scraps), offered(site.ann, 300, site.chips))
    site.manager.send(Server.decisions.accept_pair(site.booked(wet), site.booked(dry), site.north))
    site.weigh_in(wet)
    _ = site.accepted(100, site.grounds)
    (tab, verb, yes, no) = if is_manager {
      (site.manager.open_tab("/gate"), "Put back", "Put it back", "Cancel")
    } else {
      (site.ann.open_tab("/loads"), "Cancel", "Cancel the load", "Keep it")
    }

    tab.click("{verb} 300 kg Chips")
    expect tab.is_visible(
      "North will be flagged as too wet, at 75.0%. It will be too wet on the ground, at 80.0%."
    )
    tab.click(css("dialog button", text: no))

    tab.click("{verb} 100 kg Grounds")
    expect tab.is_visible("North will be too wet on the ground, at 80.0%.")
    tab.click(yes)

    tab.click("{verb} 300 kg Chips")
    expect tab.is_visible("North will be flagged as too wet, at 80.0%.")
  })
}

test "a pile's settings warn of the mark that the typed range would leave"
    with scenarios, test_tabs {
  play(() => {
    site = Yard()
    site.weigh_in(site.accepted_pair(chips_day: 25).0)
    tab = site.manager.open_tab("/piles/{site.north}")
    tab.click("Settings")
    mark = "With this range, the pile will be too wet on the ground, at 80.0%."
    expect tab.texts(css("dialog .alert")) == [mark]
    tab.type("Highest moisture (%)", "54")
    expect tab.texts(css("dialog .alert"))
      == ["With this range, the pile is flagged as too wet.", mark]
    tab.type("Highest moisture (%)", "80")
    expect tab.count(css("dialog .alert")) == 0
  })
}
