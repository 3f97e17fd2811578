import test_tabs { css }
import server/scenarios { wait }
import ../share/mix { Kilograms, Limits, Mix }
import ./decisions
import ./gate
import ./loads
import ./main { play }
import ./people { id_of }
import ./samples { chips, open_pile, scraps }
import ./yard { new_pile, north_card, offered, seen, Yard }

test "loads get different partners while there are enough, and share one when there aren't" {
  empty = open_pile(2_000)
  expect find([empty], scraps([400, 400]) + chips([300, 300])) == [(0, 2), (1, 3)]
  expect find([empty], scraps([400, 400]) + chips([300])) == [(0, 2), (1, 2)]
}

test "two loads aren't a pair if one fits alone, or if both together are too heavy" {
  (empty, half_full) = (open_pile(2_000), open_pile(2_000, Mix { kg: 1_000, water: 55_000 }))
  expect find([half_full], scraps([400]) + chips([100])).is_empty()
  expect find([empty], scraps([1_200]) + chips([801])).is_empty()
  expect find([], scraps([400]) + chips([300])).is_empty() and find([empty], []).is_empty()
}

test "a manager is shown a pair with the piles that it suits, and accepts it"
    with scenarios, test_tabs {
  play(() => {
    site = Yard()
    _ = (new_pile(site.manager, "Small", 699), new_pile(site.manager, "South", 700))
    _ = (
      offered(site.ann, 400, site.scraps),
      offered(site.bo, 50, site.chips),
      offered(site.bo, 300, site.chips),
    )
    tab = site.manager.open_tab("/queue")
    expect tab.texts(css(".pair .load strong")) == ["400 kg Scraps", "300 kg Chips"]
    expect tab.texts(css(".pair .verdict"))
      == ["Accept for North ends at 54.3%", "Accept for South ends at 54.3%"]

    tab.click("Accept 400 kg Scraps and 300 kg Chips for South")
    expect tab.count(css(".pair")) == 0 and tab.texts(css(".load strong")) == ["50 kg Chips"]
    expect tab.is_visible("54.3% · room for 0 kg") and tab.is_visible("Full")
  })
}

test "if half of a pair is canceled at the last moment, the other half stays waiting"
    with scenarios, test_tabs {
  play(() => {
    site = Yard()
    (_, chips) = (offered(site.ann, 400, site.scraps), offered(site.bo, 300, site.chips))
    tab = site.manager.open_tab("/queue")
    tab.set_network(:late_request(2s))
    tab.click("Accept 400 kg Scraps and 300 kg Chips for North")
    site.bo.send(Server.loads.cancel(seen(site.bo, chips)))
    wait(5s)
    expect tab.has_text(css("body"), "That load has been canceled by its hauler.")
    expect tab.texts(css(".load strong")) == ["400 kg Scraps"] and site.held().kg == 0
  })
}

test "a disabled hauler's load is still suggested, until it's put back and declined"
    with scenarios, test_tabs {
  play(() => {
    site = Yard()
    (_, bos) = (offered(site.ann, 400, site.scraps), offered(site.bo, 300, site.chips))
    site.manager.send(Server.people.set_disabled(id_of(site.manager, "bo"), true))
    tab = site.manager.open_tab("/queue")
    expect tab.texts(css(".pair .load strong")) == ["400 kg Scraps", "300 kg Chips"]
    tab.click("Accept 400 kg Scraps and 300 kg Chips for North")
    expect site.held().kg == 700

    site.manager.send(Server.gate.put_back(site.booked(bos)))
    site.manager.send(Server.decisions.decline(site.booked(bos), ""))
    expect north_card(site.manager)
      == ["Flagged: too wet", "80.0% moisture", "400 of 2,000 kg", "Nothing on the ground yet"]
  })
}
