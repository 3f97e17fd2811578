import test_tabs { css }
import server/scenarios
import ../share/mix { Portion }
import ./gate
import ./loads
import ./main { play }
import ./yard { new_pile, seen, Yard }

test "a pile's history shows what threw it out of balance" with scenarios, test_tabs {
  play(() => {
    site = Yard()
    _ = new_pile(site.manager, "South", 100)
    (scraps, chips) = site.accepted_pair()
    site.manager.send(Server.gate.weigh_in(seen(site.ann, scraps), Portion { kg: 500, water: 76 }))
    site.bo.send(Server.loads.cancel(seen(site.bo, chips)))

    tab = site.manager.open_tab("/piles/{site.north}")
    expect tab.texts(css("td:nth-child(1)")) == [
      "Canceled by bo 300 kg Chips at 20% from bo",
      "Weighed in by Admin 500 kg Scraps at 76% from ann",
      "Accepted by Admin 400 kg Scraps at 80% from ann, with 300 kg Chips at 20% from bo",
      "Opened by Admin",
    ]
    expect tab.texts(css("td:nth-child(3)")) == ["500 kg", "800 kg", "700 kg", "0 kg"]
    expect tab.texts(css("td:nth-child(4)")) == ["76.0%, too wet", "55.0%", "54.3%", "Empty"]
    expect tab.texts(css(".chart span")) == ["54.3%", "55.0%", "76.0%"]
    expect tab.texts(css(".chart .danger")) == ["76.0%"]
    dots = tab.bounding_boxes(css(".chart span"))
    expect dots[0].y > dots[1].y > dots[2].y
  })
}

test "a hauler can't read a pile's history" with scenarios, test_tabs {
  play(() => {
    site = Yard()
    expect not site.bo.open_tab("/piles/{site.north}").is_visible("History")
    expect site.bo.send(Server.history.of_pile(site.north)) fails e and e.kind is :forbidden
  })
}
