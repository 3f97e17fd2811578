import calls { Edit, Seen }
import test_tabs { css }
import server/scenarios
import ../share/mix { Portion }
import ./gate
import ./loads
import ./main { play }
import ./yard { new_pile, north_settings, seen, Yard }

test "a pile's history shows what threw it out of balance" with scenarios, test_tabs {
  play(() => {
    site = Yard()
    _ = new_pile(site.manager, "South", 100)
    (scraps, chips) = site.accepted_pair()
    site.weigh_in(scraps, kg: 500, water: 76)
    site.bo.send(Server.loads.cancel(seen(site.bo, chips)))

    tab = site.manager.open_tab("/piles/{site.north}")
    expect tab.texts(css("td:nth-child(1)")) == [
      "Canceled by bo 300 kg Chips at 20% from bo",
      "Weighed in by Admin 500 kg Scraps at 76% from ann",
      "Accepted by Admin 400 kg Scraps at 80% from ann, with 300 kg Chips at 20% from bo",
      "Opened by Admin",
    ]
    expect tab.texts(css("td:nth-child(3)")) == ["500 kg", "800 kg", "700 kg", "0 kg"]
    expect tab.texts(css("td:nth-child(4)")) == ["76.0%, too wet", "55.0%", "54.3%", "Empty"]
    expect tab.texts(css(".chart span")) == ["54.3%", "55.0%", "76.0%"]
    expect tab.texts(css(".chart .danger")) == ["76.0%"]
    dots = tab.bounding_boxes(css(".chart span"))
    expect dots[0].y > dots[1].y > dots[2].y
  })
}

test "each line says what was done, and keeps the range that the pile had then" with scenarios {
  play(() => {
    site = Yard()
    (came, stayed_away) = (site.accepted(100, site.grounds), site.accepted(200, site.grounds))
    site.manager.send(Server.gate.put_back(seen(site.ann, stayed_away)))
    for kg in [110, 101] { site.weigh_in(came, kg: kg) }
    site.edit_north(limits: Limits { ..north_settings.limits, wettest: 54 })
    site.set_open(false)
    site.set_open(true)

    lines = site.manager.send(Server.history.of_pile(site.north))
    expect lines.map(line => "{line.what}: {line.held.kg} kg, {words.range(line.limits)}") == [
      "Reopened by Admin: 101 kg, 50–54%",
      "Closed by Admin: 101 kg, 50–54%",
      "Settings changed by Admin: 101 kg, 50–54%",
      "Corrected by Admin: 101 kg, 50–60%",
      "Weighed in by Admin: 110 kg, 50–60%",
      "Put back by Admin: 100 kg, 50–60%",
      "Accepted by Admin: 300 kg, 50–60%",
      "Accepted by Admin: 100 kg, 50–60%",
      "Opened by Admin: 0 kg, 50–60%",
    ]
  })
}

test "a hauler can't read a pile's history" with scenarios, test_tabs {
  play(() => {
    site = Yard()
    expect not site.bo.open_tab("/piles/{site.north}").is_visible("History")
    expect site.bo.send(Server.history.of_pile(site.north)) fails e and e.kind is :forbidden
  })
}
