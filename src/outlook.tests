import test_tabs { css }
import server/scenarios { wait }
import ./loads
import ./main { play }
import ./yard { new_pile, offered, seen, Yard }

test "a hauler learns a load's chances while typing it" with scenarios, test_tabs {
  play(() => {
    site = Yard()
    _ = site.accepted(1_000, site.grounds)
    _ = offered(site.ann, 50, site.chips)
    tab = site.bo.open_tab("/loads?material={site.scraps}")
    for (kg, expected) in [
      ("250", "North could take it now."),
      ("350", "North could take it along with the 50 kg Chips in the queue."),
      ("450", "It needs a partner: 100–550 kg Chips."),
      ("1000", "No pile could take it, even with a second load. A lighter one may fit."),
      ("1001", "No open pile has room for it."),
    ] {
      tab.type("Weight (kg)", kg)
      expect tab.texts(css("form .outlook")) == [expected]
    }
  })
}

test "the yard asks for a partner for a stuck load, until another hauler offers one"
    with scenarios, test_tabs {
  play(() => {
    site = Yard()
    _ = offered(site.ann, 400, site.scraps)
    (anns, bos, office) =
      (site.ann.open_tab("/loads"), site.bo.open_tab("/"), site.manager.open_tab("/queue"))
    needs = "It needs a partner: 200–400 kg Chips or 1,600 kg Grounds."
    expect anns.is_visible(needs) and office.is_visible(needs)
    expect bos.texts(css(".unmatched strong")) == ["400 kg Scraps"]

    bos.click("Offer 200–400 kg Chips")
    bos.type("Weight (kg)", "200")
    bos.click("Offer it")
    bos.click("Yard")
    wait(5s)
    expect not bos.is_visible("Waiting for a partner")
    expect anns.is_visible("North could take it along with the 200 kg Chips in the queue.")
  })
}

test "a load isn't taken for its own partner, and another hauler isn't sent its outlook"
    with scenarios {
  play(() => {
    site = Yard()
    (_, chips) = site.accepted_pair()
    site.bo.send(Server.loads.cancel(seen(site.bo, chips)))
    half_enough = offered(site.bo, 100, site.chips)
    expect site.bo.send(Server.outlook.of_waiting()).get(half_enough) is some(:needs(_))
    expect site.ann.send(Server.outlook.of_waiting()).size == 0
  })
}

test "a paused material isn't asked for" with scenarios, test_tabs {
  play(() => {
    site = Yard()
    _ = (site.accepted(1_000, site.grounds), offered(site.bo, 300, site.scraps))
    site.pause_chips()
    tab = site.ann.open_tab("/")
    expect tab.texts(css(".wanted li")) == ["Scraps up to 250 kg", "Grounds up to 1,000 kg"]
    expect tab.texts(css(".unmatched a")) == ["Offer 200–700 kg Grounds"]
    expect not tab.has_text(css("main"), "Chips")
  })
}

test "a partner is sized for the pile that needs the least of it" with scenarios {
  play(() => {
    site = Yard()
    _ = new_pile(site.manager, "South", 1_000, driest: 60, wettest: 70)
    :needs(wishes) =
      site.bo.send(Server.outlook.of_offer(Portion { kg: 400, water: 80 })) else never
    expect wishes.map(it => (it.material, it.amount.least, it.amount.most))
      == [("Chips", 80, 200), ("Grounds", 267, 600)]
  })
}
