import test_tabs { css }
import server/scenarios
import ./account { signed_in }
import ./decisions
import ./gate
import ./loads
import ./main { play }
import ./materials { Details }
import ./people { new_hauler }
import ./yard { new_pile, north_settings, offered, seen, Yard }

test "a manager opens a pile, changes it, closes it and reopens it" with scenarios, test_tabs {
  play(() => {
    tab = signed_in("admin").open_tab("/")
    expect tab.is_visible("No piles are open.")
    tab.click("Open a pile")
    tab.type("Name", "North")
    tab.type("Capacity (kg)", "2000")
    tab.type("Lowest moisture (%)", "70")
    tab.click("Open it")
    expect tab.has_text(css("dialog"), "The lowest moisture can't be above the highest.")
    tab.type("Lowest moisture (%)", "45")
    tab.click("Open it")
    expect tab.is_visible("0 of 2,000 kg") and tab.is_visible("Keep at 45–60%")

    tab.click("North")
    tab.click("Settings")
    tab.type("Capacity (kg)", "3000")
    tab.click("Save")
    expect tab.is_visible("0 of 3,000 kg")

    tab.click("Close the pile")
    tab.click("Yard")
    expect tab.is_visible("No piles are open.") and tab.is_visible("1 closed pile")
    tab.back()
    tab.click("Reopen")
    expect tab.is_visible("Close the pile")
  })
}

test "a name can be used again, but not by two open piles" with scenarios {
  play(() => {
    manager = signed_in("admin")
    id = manager.send(Server.piles.open(north_settings))
    taken = "There's already an open pile called North."
    expect manager.send(Server.piles.open(north_settings)) fails e and e.message == taken
    manager.send(Server.piles.set_open(Seen.of(manager.send(Server.piles.one(id))), false))
    _ = manager.send(Server.piles.open(north_settings))
    closed = Seen.of(manager.send(Server.piles.one(id)))
    expect manager.send(Server.piles.set_open(closed, true)) fails e and e.message == taken
  })
}

test "a Close that arrives late doesn't undo reopening the pile" with scenarios {
  play(() => {
    site = Yard()
    closing = Server.piles.set_open(Seen.of(site.manager.send(Server.piles.one(site.north))), false)
    site.set_open(false)
    site.set_open(true)
    expect site.manager.send(closing) fails e and e.code == "changed_elsewhere"
  })
}

test "a hauler can't open, change or close a pile" with scenarios, test_tabs {
  play(() => {
    (ann, id) = (new_hauler("ann"), signed_in("admin").send(Server.piles.open(north_settings)))
    tab = ann.open_tab("/")
    expect not tab.is_visible("Open a pile")
    tab.click("North")
    expect not tab.is_visible("Settings") and not tab.is_visible("Close the pile")

    seen = Seen.of(ann.send(Server.piles.one(id)))
    expect ann.send(Server.piles.open(north_settings)) fails e and e.kind is :forbidden
    expect ann.send(Server.piles.update(id, Edit.of(north_settings, north_settings))) fails e
      and e.kind is :forbidden
    expect ann.send(Server.piles.set_open(seen, false)) fails e and e.kind is :forbidden
  })
}

test "the yard says what's wanted, and what would mend a flagged pile" with scenarios, test_tabs {
  play(() => {
    site = Yard()
    (_, chips) = site.accepted_pair()
    tab = site.ann.open_tab("/")
    expect tab.texts(css(".wanted li"))
      == ["Scraps up to 200 kg", "Grounds up to 1,300 kg", "Chips up to 100 kg"]
    expect tab.is_visible("One way to fill it: 766 kg Scraps with 534 kg Chips.")
    expect tab.count(css(".flag")) == 0

    site.bo.send(Server.loads.cancel(seen(site.bo, chips)))
    scenarios.wait(5s)
    expect tab.texts(css(".flag"))
      == ["North is too wet, at 80.0%. It can be brought back with 200–400 kg Chips."]
    expect tab.texts(css(".wanted li")) == ["Grounds 1,600 kg", "Chips 200–400 kg"]

    expect site.accepted(199, site.chips) fails e and e.message.contains("too wet")
    _ = site.accepted(200, site.chips)
    scenarios.wait(5s)
    expect tab.count(css(".flag")) == 0 and tab.is_visible("60.0%")
  })
}

test "a closed pile keeps its flag, and the yard warns of it only once it's reopened"
    with scenarios, test_tabs {
  play(() => {
    site = Yard()
    (scraps, chips) = site.accepted_pair()
    site.weigh_in(scraps)
    site.bo.send(Server.loads.cancel(seen(site.bo, chips)))
    site.set_open(false)
    expect site.manager.open_tab("/piles/{site.north}").texts(css(".pile .badge"))
      == ["Closed", "Flagged: too wet"]
    yard = site.manager.open_tab("/")
    expect yard.count(css(".alert")) == 0

    site.set_open(true)
    scenarios.wait(5s)
    expect yard.texts(css(".alert"))
      == ["North is too wet, at 80.0%. It can be brought back with 200–400 kg Chips."]
  })
}

test "an empty pile asks for wet and dry materials together, while both can be offered"
    with scenarios, test_tabs {
  is_yard = each(true, false)
  play(() => {
    site = Yard()
    south = site.only_south()
    address: Text = if is_yard { "/" } else { "/piles/{south}" }
    tab = site.ann.open_tab(address)
    expect tab.texts(css(".wanted li")) == ["Grounds up to 40,000 kg"]
    expect tab.is_visible("Wanted together")
    expect tab.texts(css(".together > *")) == ["Wet", "Scraps", "Dry", "Chips"]

    site.pause_chips()
    scenarios.wait(5s)
    expect not tab.is_visible("Wanted together")

    chips = Details { name: "Chips", water: 20 }
    resuming = Edit.of(Details { ..chips, is_taken: false }, chips)
    _ = site.manager.send(Server.materials.update(site.chips, resuming))
    scenarios.wait(5s)
    expect tab.is_visible("Wanted together")

    grounds = seen(site.ann, offered(site.ann, 500, site.grounds))
    site.manager.send(Server.decisions.accept(grounds, south))
    scenarios.wait(5s)
    expect not tab.is_visible("Wanted together")
  })
}

test "a material at the end of a range is neither wet nor dry, and a closed pile wants nothing"
    with scenarios, test_tabs {
  (driest, wettest, expected) = each(
    (21, 54, "Wet / Scraps, Grounds / Dry / Chips"),
    (56, 79, "Wet / Scraps / Dry / Grounds, Chips"),
    (55, 55, "Wet / Scraps / Dry / Chips"),
    (20, 60, ""),
    (50, 80, ""),
  )
  play(() => {
    site = Yard()
    site.set_open(false)
    _ = new_pile(site.manager, "South", 100, driest: driest, wettest: wettest)
    expect site.ann.open_tab("/").texts(css(".together > *")).join(" / ") == expected
    expect not site.ann.open_tab("/piles/{site.north}").is_visible("Wanted together")
  })
}

test "a new range can flag a pile, and the form warns of that first" with scenarios, test_tabs {
  play(() => {
    site = Yard()
    _ = site.accepted(2_000, site.grounds)
    tab = site.manager.open_tab("/piles/{site.north}")
    tab.click("Settings")
    tab.type("Lowest moisture (%)", "56")
    expect tab.is_visible("With this range, the pile is flagged as too dry.")
    tab.click("Save")
    tab.click("Yard")
    expect tab.texts(css(".flag"))
      == ["North is too dry, at 55.0%. No single load can bring it back."]
  })
}

test "the queue doesn't deny that a load can mend a pile, while one that would is waiting"
    with scenarios, test_tabs {
  play(() => {
    site = Yard()
    (wet, dry) = (offered(site.ann, 500, site.scraps), offered(site.bo, 300, site.chips))
    site.manager.send(Server.decisions.accept_pair(site.booked(wet), site.booked(dry), site.north))
    site.pause_chips()
    site.manager.send(Server.gate.put_back(site.booked(dry)))

    tab = site.manager.open_tab("/queue")
    expect tab.texts(css(".verdict")) == ["Accept for North ends at 57.5%"]
    expect tab.texts(css(".flag"))
      == ["North is too wet, at 80.0%. Only a paused material could bring it back in one load."]
  })
}

test "a pile is said to be past help from one load just when no weight of any material would do"
    with scenarios, test_tabs {
  set_time_limit(3m)
  (kg, water) = (each(400, 500, 1_900), each(20, 55, 80))
  paused = each("", "Chips", "Scraps", "Chips Grounds Scraps")
  play(() => {
    site = Yard()
    id = site.accepted(100, site.grounds)
    site.weigh_in(id, kg: kg, water: water)
    listed = site.manager.send(Server.materials.list())
    for material in listed.filter(it => paused.contains(it.details.name)) {
      pausing = Edit.of(material.details, Details { ..material.details, is_taken: false })
      _ = site.manager.send(Server.materials.update(material.id, pausing))
    }

    weights = List.filled_by(2_000 - kg, i => i + 1)
    can_help = listed.any(material => weights.any(added => {
      50.0 <= F64(kg * water + added * material.details.water) / F64(kg + added) <= 60.0
    }))

    yard = site.ann.open_tab("/").screen()
    expect yard.contains("No load would do by itself.") == not can_help
    expect yard.contains("No single load can bring it back.") == (water != 55 and not can_help)
  })
}
