import test_tabs { css }
import server/scenarios { wait }
import ./decisions
import ./main { play }
import ./materials { Details }
import ./yard { new_pile, offered, seen, Yard }

test "the queue shows what each load would do to each pile, and follows an acceptance"
    with scenarios, test_tabs {
  play(() => {
    site = Yard()
    _ = new_pile(site.manager, "South", 300, driest: 40, wettest: 80)
    _ = site.accepted(1_000, site.grounds)
    _ = (
      offered(site.ann, 200, site.scraps),
      offered(site.bo, 400, site.chips),
      offered(site.bo, 100, site.scraps),
    )
    tab = site.manager.open_tab("/queue")
    expect tab.texts(css("nav .badge")) == ["3"]
    expect tab.texts(css(".waiting .verdict")) == [
      "Accept for North ends at 59.2%", "Accept for South ends at 80.0%",
      "North too dry, 45.0%", "South no room",
      "Accept for North ends at 57.3%", "Accept for South ends at 80.0%",
    ]

    tab.click("Accept 200 kg Scraps for North")
    expect tab.texts(css(".waiting .load strong")) == ["400 kg Chips", "100 kg Scraps"]
    expect tab.texts(css(".waiting .verdict"))[2] == "North too wet, 60.8%"
    expect tab.is_visible("59.2% · room for 800 kg") and tab.is_visible("Empty · room for 300 kg")
  })
}

test "a manager whose screen is behind is told why the load no longer fits"
    with scenarios, test_tabs {
  play(() => {
    site = Yard()
    _ = offered(site.bo, 1_500, site.grounds)
    tab = site.manager.open_tab("/queue")
    tab.set_network(:late_request(2s))
    tab.click("Accept 1,500 kg Grounds for North")
    _ = site.accepted(600, site.grounds)
    wait(5s)
    expect tab.has_text(css("body"), "North has room for 1,400 kg more, and this needs 1,500 kg.")
    expect site.held().kg == 600
  })
}

test "a load is accepted once, even if the reply is lost" with scenarios, test_tabs {
  play(() => {
    site = Yard()
    _ = offered(site.bo, 500, site.grounds)
    tab = site.manager.open_tab("/queue")
    tab.set_network(:lost_reply(1))
    tab.click("Accept 500 kg Grounds for North")
    wait(45s)
    expect tab.is_visible("Nothing is waiting.") and not tab.has_text(css("body"), "already")
    expect site.held().kg == 500
  })
}

test "a hauler sees why a load was declined, until a week after its day" with scenarios, test_tabs {
  play(() => {
    site = Yard()
    _ = offered(site.ann, 200, site.scraps)
    tab = site.manager.open_tab("/queue")
    tab.click("Decline 200 kg Scraps")
    tab.type("Reason, for the hauler", "Too much plastic")
    tab.click("Decline it")
    expect tab.is_visible("Nothing is waiting.")

    cab = site.ann.open_tab("/loads")
    expect cab.is_visible("Declined") and cab.is_visible("The site says: Too much plastic")
    expect not cab.is_visible("Cancel 200 kg Scraps")
    tab.close()
    cab.close()
    wait(24h * 9)
    expect site.ann.send(Server.loads.mine()).is_empty()
  })
}

test "a hauler can't see the queue, or decline a load" with scenarios, test_tabs {
  play(() => {
    site = Yard()
    load = seen(site.ann, offered(site.ann, 200, site.scraps))
    expect not site.bo.open_tab("/").is_visible("Queue")
    expect site.bo.send(Server.queue.waiting()) fails e and e.kind is :forbidden
    expect site.bo.send(Server.decisions.decline(load, "")) fails e and e.kind is :forbidden
  })
}

test "a manager tries loads on a pile, and accepts two of their own choosing"
    with scenarios, test_tabs {
  play(() => {
    site = Yard()
    _ = site.accepted(1_000, site.grounds)
    _ = (
      offered(site.ann, 400, site.scraps),
      offered(site.bo, 100, site.chips),
      offered(site.bo, 700, site.grounds),
    )
    tab = site.manager.open_tab("/piles/{site.north}")
    expect tab.texts(css(".bench li .badge"))
      == ["62.1%, too wet", "51.8%, in range", "55.0%, in range"]
    tab.click("Try 400 kg Scraps")
    expect tab.texts(css(".bench li .badge")) == ["59.3%, in range", "No room"]
    expect tab.is_disabled("Accept it")
    tab.click("Try 100 kg Chips")
    expect not tab.is_disabled("Try 700 kg Grounds")
    expect tab.texts(css(".bench li .badge")) == ["No room"]
    tab.click("Accept both")
    expect tab.is_visible("1,500 of 2,000 kg") and tab.texts(css(".bench .badge")) == ["No room"]
    expect tab.count(css(".bench .alert")) == 0
  })
}

test "a manager can tick thirty loads, and not a 31st" with scenarios, test_tabs {
  play(() => {
    site = Yard()
    south = site.only_south()
    site.offer_forty_one()
    tab = site.manager.open_tab("/piles/{south}")
    for row in 1..=29 { tab.click(css(".bench li:nth-child({row}) input")) }
    expect tab.is_disabled("Accept all 29") and tab.count(css(".bench input:disabled")) == 0
    tab.click("Try 2,500 kg Chips")
    expect tab.count(css(".bench input:disabled")) == 11
    expect tab.texts(css(".bench .badge")) == ["52.2%, in range"]
    tab.click("Accept all 30")
    expect tab.is_visible("5,400 of 40,000 kg") and tab.count(css(".bench li")) == 11
  })
}

test "a change to one ticked load unticks them all, and a change to another load doesn't"
    with scenarios, test_tabs {
  play(() => {
    site = Yard()
    (south, ids) = (site.only_south(), site.offer_five())
    tab = site.manager.open_tab("/piles/{south}")
    for row in [1, 2, 3, 5] { tab.click(css(".bench li:nth-child({row}) input")) }
    site.ann.send(Server.loads.cancel(seen(site.ann, ids[3])))
    wait(5s)
    expect tab.count(css(".bench input:checked")) == 4
    site.ann.send(Server.loads.cancel(seen(site.ann, ids[1])))
    wait(5s)
    expect tab.count(css(".bench input:checked")) == 0 and tab.count(css(".trial")) == 0
    expect tab.has_text(css(".bench .alert"), "A load that you ticked has changed")
  })
}

test "a tried load that has turned out wetter isn't still shown as in range"
    with scenarios, test_tabs {
  play(() => {
    site = Yard()
    _ = offered(site.ann, 400, site.grounds)
    tab = site.manager.open_tab("/piles/{site.north}")
    tab.click("Try 400 kg Grounds")
    site.edit_grounds(Details { name: "Grounds", water: 70 })
    wait(5s)
    expect tab.texts(css(".bench .badge")) == ["70.0%, too wet"]
    expect tab.has_text(css(".bench .alert"), "A load that you ticked has changed")
  })
}

test "a closed pile isn't suggested for a load or a pair" with scenarios, test_tabs {
  play(() => {
    site = Yard()
    for material in [site.scraps, site.chips, site.grounds] { _ = offered(site.ann, 300, material) }
    site.set_open(false)
    tab = site.manager.open_tab("/queue")
    expect tab.count(css(".verdict")) == 0 and tab.count(css(".pair")) == 0
    expect tab.count(css(".hint", text: "No open pile has room for it.")) == 3
  })
}

test "a load whose day has passed is marked, and can still be accepted" with scenarios, test_tabs {
  play(() => {
    site = Yard()
    _ = offered(site.ann, 300, site.grounds)
    wait(72h)
    tab = site.manager.open_tab("/queue")
    expect tab.is_visible("was due Tue, Mar 2")
    tab.click("Accept 300 kg Grounds for North")
    expect site.held().kg == 300
  })
}
