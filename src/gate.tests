import tasks
import test_tabs { css }
import server/scenarios { wait }
import ../share/mix { Mix }
import ./decisions
import ./main { play }
import ./people { invited }
import ./yard { offered, seen, Yard }

test "the gate sorts loads into overdue, today and later, with each group's weight"
    with scenarios, test_tabs {
  play(() => {
    site = Yard()
    for (kg, day) in [(400, 9), (100, 1), (200, 2), (50, 2), (30, 3)] {
      _ = site.accepted(kg, site.grounds, day)
    }

    _ = offered(site.bo, 7, site.grounds)
    wait(24h)
    tab = site.manager.open_tab("/gate")
    expect tab.texts(css("h2")) == ["Overdue · 100 kg", "Today · 250 kg", "Later · 430 kg"]
    expect tab.texts(css(".load strong")) == [100, 200, 50, 30, 400].map(kg => "{kg} kg Grounds")
    expect tab.is_visible("was due Mon, Mar 1")
  })
}

test "a load that comes in heavy flags its pile, and is refused if there's no room"
    with scenarios, test_tabs {
  play(() => {
    site = Yard()
    _ = site.accepted_pair()
    tab = site.manager.open_tab("/gate")
    tab.click("Weigh in 400 kg Scraps")
    expect tab.is_visible("North will be too wet on the ground, at 80.0%.")
    tab.type("Weight (kg)", "1701")
    tab.click("Record it")
    expect tab.is_visible("North has room for only 1,700 kg of it.")
    tab.type("Weight (kg)", "700")
    expect tab.is_visible(
      "North will be flagged as too wet, at 62.0%. It will be too wet on the ground, at 80.0%."
    )
    tab.click("Record it")
    expect tab.texts(css(".load strong")) == ["300 kg Chips"]

    tab.click("Weigh in 300 kg Chips")
    tab.click("Record it")
    expect tab.is_visible("No loads are expected.")
    tab.click("Yard")
    expect tab.is_visible("Flagged: too wet") and tab.is_visible("1,000 of 2,000 kg")
  })
}

test "a weight that's typed just before midnight can be recorded just after"
    with scenarios, test_tabs {
  play(() => {
    site = Yard()
    _ = site.accepted(400, site.grounds)
    wait(14h + 55m)
    tab = site.manager.open_tab("/gate")
    tab.click("Weigh in 400 kg Grounds")
    tab.type("Weight (kg)", "417")
    wait(10m)
    tab.click("Record it")
    expect site.held().kg == 417 and tab.count(css("dialog")) == 0
  })
}

test "putting a load back frees its place, after a warning" with scenarios, test_tabs {
  play(() => {
    site = Yard()
    (scraps, _) = site.accepted_pair()
    tab = site.manager.open_tab("/gate")
    tab.click("Put back 400 kg Scraps")
    expect tab.is_visible("North will be flagged as too dry, at 20.0%.")
    tab.click("Put it back")
    expect site.held() == Mix { kg: 300, water: 6_000 }
    expect seen(site.ann, scraps).value.stage is :waiting
  })
}

test "an acceptance that arrives late doesn't undo putting the load back" with scenarios {
  play(() => {
    site = Yard()
    id = offered(site.ann, 100, site.grounds)
    accepting = Server.decisions.accept(seen(site.ann, id), site.north)
    site.manager.send(accepting)
    site.manager.send(Server.gate.put_back(seen(site.ann, id)))
    expect site.manager.send(accepting) fails e and e.code == "changed_elsewhere"
  })
}

test "only a manager works the gate, and a delivered load can't be canceled" with scenarios {
  play(() => {
    site = Yard()
    load = seen(site.ann, site.accepted(100, site.grounds))
    weighing = Server.gate.weigh_in(load, Portion { kg: 2_000, water: 55 })
    expect site.ann.send(Server.gate.expected()) fails e and e.kind is :forbidden
    expect site.ann.send(Server.gate.one(load.value.id)) fails e and e.kind is :forbidden
    expect site.ann.send(weighing) fails e and e.kind is :forbidden
    expect site.ann.send(Server.gate.put_back(load)) fails e and e.kind is :forbidden

    site.manager.send(weighing)
    too_late = "That load has already been delivered."
    expect site.ann.send(Server.loads.cancel(load)) fails e and e.message == too_late
    expect site.manager.send(Server.gate.put_back(load)) fails e and e.code == "changed_elsewhere"
    expect site.manager.send(weighing) fails e and e.code == "changed_elsewhere"
    site.set_open(false)
  })
}

test "a delivered load is put back only by a manager, as it was shown, and while its pile is open"
    with scenarios {
  play(() => {
    site = Yard()
    (scraps, chips, grounds) = site.accepted_three()
    for id in [scraps, grounds] { site.weigh_in(id) }
    as_shown = Server.gate.put_back(site.booked(grounds))
    expect site.bo.send(as_shown) fails e and e.kind is :forbidden
    site.weigh_in(grounds, kg: 110)
    expect site.manager.send(as_shown) fails e and e.code == "changed_elsewhere"

    site.weigh_in(chips)
    site.set_open(false)
    putting_back = Server.gate.put_back(site.booked(grounds))
    expect site.manager.send(putting_back) fails e and e.message == "North has been closed."
    expect site.held().kg == 810 and site.ground().kg == 810

    site.set_open(true)
    site.manager.send(putting_back)
    expect site.held() == Mix { kg: 700, water: 38_000 } and site.ground() == site.held()
    expect site.waiting().map(it => it.portion) == [Portion { kg: 100, water: 55 }]
  })
}

test "if a delivered load is put back twice and corrected, all at once, only one of those happens"
    with scenarios {
  play(() => {
    (site, (meg, _)) = (Yard(), invited("meg", :manager))
    (scraps, chips) = site.accepted_pair()
    for id in [scraps, chips] { site.weigh_in(id) }
    load = site.booked(chips)
    simulate(only: [], () => {
      replies = tasks.map_index(3, i => match i {
        0 => meg.post_call(Server.gate.weigh_in(load, Portion { kg: 320, water: 20 }))
        1 => meg.post_call(Server.gate.put_back(load))
        else => site.manager.post_call(Server.gate.put_back(load))
      })

      expect replies.count(reply => reply.status() == 200) == 1
      expect site.held().kg == if replies[0].status() == 200 { 720 } else { 400 }
      expect site.ground() == site.held()
    })
  })
}

test "a load is put back once, whatever the network does after its question has gone"
    with scenarios, test_tabs {
  play(() => {
    site = Yard()
    _ = site.accepted_pair()
    tab = site.manager.open_tab("/gate")
    tab.click("Put back 400 kg Scraps")
    tab.set_network(each(:lost_request(1), :lost_reply(1), :repeat(5s)))
    tab.click("Put it back")
    wait(45s)
    expect site.held().kg == 300 and tab.texts(css(".load strong")) == ["300 kg Chips"]
    expect not tab.is_visible("Dismiss")
  })
}

test "Weigh in closes if its load is weighed in elsewhere, and stays closed if that comes back"
    with scenarios, test_tabs {
  play(() => {
    site = Yard()
    (scraps, _) = site.accepted_pair()
    tab = site.manager.open_tab("/gate")
    tab.click("Weigh in 400 kg Scraps")
    tab.type("Weight (kg)", "417")
    site.weigh_in(scraps, kg: 410)
    wait(5s)
    expect tab.count(css("dialog")) == 0 and site.ground().kg == 410

    site.manager.send(Server.gate.put_back(site.booked(scraps)))
    site.manager.send(Server.decisions.accept(site.booked(scraps), site.north))
    wait(5s)
    expect tab.texts(css(".load strong")) == ["400 kg Scraps", "300 kg Chips"]
    expect tab.count(css("dialog")) == 0
    tab.click("Weigh in 400 kg Scraps")
    expect tab.value("Weight (kg)") == "400"
  })
}

test "Weigh in keeps its typing if its pile is renamed, and stops the first press"
    with scenarios, test_tabs {
  play(() => {
    site = Yard()
    _ = site.accepted_pair()
    tab = site.manager.open_tab("/gate")
    tab.click("Weigh in 400 kg Scraps")
    tab.type("Weight (kg)", "417")
    site.edit_north(name: "Bay 1")
    wait(5s)
    expect tab.value("Weight (kg)") == "417"
    expect tab.is_visible("Bay 1 will be too wet on the ground, at 80.0%.")

    tab.click("Record it")
    expect site.ground().kg == 0 and tab.has_text(css("dialog"), "has changed")
    tab.click("Record it")
    expect site.ground().kg == 417
  })
}
