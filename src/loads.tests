import calls { Edit, Seen }
import test_tabs { css, open_blank_tab }
import server/scenarios { anonymous, wait }
import ./account { sign_in_by_form }
import ./decisions
import ./main { play }
import ./yard { march, offered, seen, Yard }

test "a hauler offers loads, is told of mistakes, and cancels one" with scenarios, test_tabs {
  play(() => {
    site = Yard()
    _ = offered(site.ann, 1_200, site.chips, day: 5)
    _ = offered(site.bo, 77, site.chips)
    tab = site.ann.open_tab("/loads")
    tab.type("Material", "Scraps")
    tab.type("Weight (kg)", "0")
    tab.click("Offer it")
    expect tab.is_visible("Enter a weight in whole kilograms, from 1 to 100,000.")
    tab.type("Weight (kg)", "400")
    tab.type("Day", "2027-02-20")
    tab.click("Offer it")
    expect tab.is_visible("That day has passed.") and tab.value("Weight (kg)") == "400"
    tab.type("Day", "2072-03-01")
    tab.click("Offer it")
    expect tab.is_visible("Choose a day within the next year.")
    tab.type("Day", "2027-03-01")
    tab.click("Offer it")
    expect tab.texts(css(".load strong")) == ["400 kg Scraps", "1,200 kg Chips"]
    expect tab.texts(css(".load small")) == ["80% water · today", "20% water · Fri, Mar 5"]

    tab.click("Cancel 400 kg Scraps")
    tab.click("Keep it")
    tab.click("Cancel 1,200 kg Chips")
    tab.click("Cancel the load")
    expect tab.texts(css(".load strong")) == ["400 kg Scraps"]
  })
}

test "nobody but its hauler can cancel a load, not even a manager" with scenarios {
  play(() => {
    site = Yard()
    canceling = Server.loads.cancel(seen(site.ann, offered(site.ann, 400, site.scraps)))
    expect anonymous().send(canceling) fails e and e.kind is :signed_out
    expect site.bo.send(canceling) fails e and e.kind is :not_found
    expect site.manager.send(canceling) fails e and e.kind is :forbidden
    site.ann.send(canceling)
    expect site.ann.send(canceling) fails e and e.message.contains("has been canceled")
  })
}

test "a paused or unknown material can't be offered" with scenarios {
  play(() => {
    site = Yard()
    site.pause_chips()
    expect offered(site.ann, 10, site.chips) fails e
      and e.message == "The site isn't taking Chips just now."
    expect offered(site.ann, 10, "gravel") fails e and e.kind is :not_found
  })
}

test "each hauler may have 25 loads waiting" with scenarios {
  play(() => {
    site = Yard()
    ids = List.filled_by(25, _ => offered(site.ann, 10, site.chips))
    expect offered(site.ann, 10, site.chips) fails e and e.message.contains("25 loads waiting")
    _ = offered(site.bo, 10, site.chips)
    site.ann.send(Server.loads.cancel(seen(site.ann, ids[0])))
    _ = offered(site.ann, 10, site.chips)
  })
}

test "a hauler can offer 500 loads in a day, and no more, whatever becomes of them" with scenarios {
  set_time_limit(3m)
  is_honest = each(true, false)
  play(() => {
    site = Yard()
    for _ in 0..20 {
      for _ in 0..25 { _ = offered(site.ann, 1, site.grounds, day: 9) }
      for load in site.ann.send(Server.loads.mine()).filter(it => it.stage is :waiting) {
        if is_honest {
          site.manager.send(Server.decisions.accept(Seen.of(load), site.north))
        } else {
          site.ann.send(Server.loads.cancel(Seen.of(load)))
        }
      }
    }

    expect offered(site.ann, 1, site.grounds, day: 9) fails e and e.message.contains("in a day")
    _ = offered(site.bo, 1, site.grounds, day: 9)
    wait(24h)
    _ = offered(site.ann, 1, site.grounds, day: 9)
  })
}

test "a load is offered once, whatever the network does" with scenarios, test_tabs {
  play(() => {
    site = Yard()
    tab = site.ann.open_tab("/loads?material={site.chips}")
    tab.type("Weight (kg)", "300")
    tab.set_network(each(:lost_request(1), :lost_reply(1), :repeat(5s)))
    tab.click("Offer it")
    wait(45s)
    expect tab.texts(css(".load strong")) == ["300 kg Chips"] and tab.value("Weight (kg)") == ""
  })
}

test "canceling half of a pair flags the pile on everyone's screen" with scenarios, test_tabs {
  play(() => {
    site = Yard()
    _ = site.accepted_pair()
    (office, cab) = (site.manager.open_tab("/"), site.bo.open_tab("/loads"))
    expect office.is_visible("In balance") and office.is_visible("54.3%")
    expect cab.is_visible("Accepted for North")

    cab.click("Cancel 300 kg Chips")
    expect cab.is_visible("North will be flagged as too wet, at 80.0%.")
    cab.click("Cancel the load")
    wait(5s)
    expect office.is_visible("Flagged: too wet") and office.is_visible("80.0%")
    expect office.is_visible("400 of 2,000 kg")
    band = office.attribute(css(".track"), "style") else ""
    expect band.contains("--driest: 50%") and band.contains("--wettest: 60%")
    expect office.attribute(css(".needle"), "style")?.contains("left: 80%") == true
    expect office.attribute(css(".heap .held"), "transform")?.starts_with("scale(0.447") == true
  })
}

test "a hauler west of the server can still offer for today in their evening"
    with scenarios, test_tabs {
  play(() => {
    site = Yard()
    wait(18h)
    tab = open_blank_tab()
    tab.set_time_zone("America/Los_Angeles")
    tab.visit("/loads?material={site.chips}")
    sign_in_by_form(tab, "ann", "a-password")
    expect tab.value("Day") == "2027-03-01"
    tab.type("Weight (kg)", "300")
    tab.click("Offer it")
    expect tab.is_visible("20% water · today")
  })
}

test "a day can be offered from a year ahead until it's over in every time zone" {
  midnight_in_the_far_west = time.parse("2027-03-02T12:00:00Z") else never
  expect check_day(march(1), midnight_in_the_far_west - 1s) succeeds
  expect check_day(march(1), midnight_in_the_far_west) fails e and e.message.contains("has passed")

  [last, too_late] = [2, 3].map(day => time.Date.of(2028, 3, day) else never) else never
  expect check_day(last, midnight_in_the_far_west) succeeds
  expect check_day(too_late, midnight_in_the_far_west) fails e and e.message.contains("next year")
}

test "a declined load is still listed a week after its day, and not the day after that"
    with scenarios {
  play(() => {
    site = Yard()
    load = seen(site.ann, offered(site.ann, 10, site.chips, day: 1))
    site.manager.send(Server.decisions.decline(load, ""))
    wait(24h * 7)
    expect site.ann.send(Server.loads.mine()).size == 1
    wait(24h)
    expect site.ann.send(Server.loads.mine()).size == 0
  })
}
