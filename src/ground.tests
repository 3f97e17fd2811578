// What's on the ground, while other loads are still on their way.
import test_tabs { css }
import server/scenarios
import ../share/mix { Mix, Portion }
import ./decisions
import ./gate
import ./main { play }
import ./materials { Details }
import ./piles
import ./yard { new_pile, offered, Yard }

// Ann's 400 kg of scraps for March 2 and Bo's 300 kg of chips for March 25 are accepted for North.
fn accept_pair(site: Yard) -> (Text, Text) {
  (wet, dry) = (offered(site.ann, 400, site.scraps), offered(site.bo, 300, site.chips, day: 25))
  site.manager.send(Server.decisions.accept_pair(site.booked(wet), site.booked(dry), site.north))
  (wet, dry)
}

fn weigh_in(site: Yard, id: Str, kg: Int? = none) {
  load = site.booked(id)
  offered = load.value.portion
  site.manager.send(Server.gate.weigh_in(load, Portion { ..offered, kg: kg else offered.kg }))
}

test "a heap of scraps whose chips haven't come is marked wherever its badge is shown"
    with scenarios, test_tabs {
  play(() => {
    site = Yard()
    weigh_in(site, accept_pair(site).0)
    for address in ["/", "/piles/{site.north}", "/queue"] {
      expect site.manager.open_tab(address).texts(css(".card .row > .badge"))
        == ["Too wet on the ground"]
    }
  })
}

test "each pile's ground has only its own delivered loads, at their recorded figures"
    with scenarios {
  play(() => {
    site = Yard()
    (south, other) = (new_pile(site.manager, "South", 500), offered(site.bo, 90, site.grounds))
    site.manager.send(Server.decisions.accept(site.booked(other), south))
    weigh_in(site, other)
    weigh_in(site, site.accepted(400, site.grounds), kg: 410)
    _ = site.accepted(50, site.grounds)
    site.edit_grounds(Details { name: "Grounds", water: 70 })

    expect site.ann.send(Server.piles.list()).map(pile => pile.ground)
      == [Mix { kg: 410, water: 22_550 }, Mix { kg: 90, water: 4_950 }]
  })
}
