// What's on the ground, while other loads are still on their way.
import test_tabs { css }
import server/scenarios
import ../share/mix { Portion }
import ./decisions
import ./gate
import ./main { play }
import ./yard { offered, Yard }

// Ann's 400 kg of scraps for March 2 and Bo's 300 kg of chips for March 25 are accepted for North.
fn accept_pair(site: Yard) -> (Text, Text) {
  (wet, dry) = (offered(site.ann, 400, site.scraps), offered(site.bo, 300, site.chips, day: 25))
  site.manager.send(Server.decisions.accept_pair(site.booked(wet), site.booked(dry), site.north))
  (wet, dry)
}

fn weigh_in(site: Yard, id: Str, kg: Int? = none) {
  load = site.booked(id)
  offered = load.value.portion
  site.manager.send(Server.gate.weigh_in(load, Portion { ..offered, kg: kg else offered.kg }))
}

test "a heap of scraps whose chips haven't come is marked wherever its badge is shown"
    with scenarios, test_tabs {
  play(() => {
    site = Yard()
    weigh_in(site, accept_pair(site).0)
    for address in ["/", "/piles/{site.north}", "/queue"] {
      expect site.manager.open_tab(address).texts(css(".card .row > .badge"))
        == ["Too wet on the ground"]
    }
  })
}
