import test_tabs { css }
import server/scenarios { kill, start, wait }
import ../share/mix { Mix, Portion }
import ./decisions
import ./gate
import ./history
import ./main { play }
import ./materials { Details }
import ./yard { new_pile, north_card, offered, seen, Yard }

// Ann's scraps came in at 420 kg, Bo's chips are on their way, and his grounds are waiting.
fn part_way() -> Yard {
  site = Yard()
  _ = offered(site.bo, 1_000, site.grounds, day: 4, note: "=1+1")
  (scraps, _) = site.accepted_pair()
  site.weigh_in(scraps, kg: 420, water: 78)
  site
}

test "a manager reads, sorts and searches the book, and corrects a weight"
    with scenarios, test_tabs {
  play(() => {
    site = part_way()
    tab = site.manager.open_tab("/book")
    expect tab.is_visible("3 loads · 420 kg delivered")
    expect tab.texts(css("td strong")) == ["Grounds", "Chips", "Scraps"]
    tab.click("Weight")
    expect tab.texts(css("td strong")) == ["Chips", "Scraps", "Grounds"]

    tab.type(css("input[type=search]"), "ANN north")
    wait(1s)
    expect tab.texts(css("tbody td"))
      == ["Scraps", "Mar 2, 2027", "ann", "420 kg", "78%", "Delivered", "North", "Correct Put back"]
    tab.click("Correct 420 kg Scraps")
    tab.type("Weight (kg)", "402")
    tab.click("Record it")
    expect tab.is_visible("1 load · 402 kg delivered") and site.held().kg == 702
  })
}

test "one press on a heading sorts the book by that column" with scenarios, test_tabs {
  (heading, expected) = each(
    ("Material", "Chips Grounds Scraps"),
    ("Water", "Chips Grounds Scraps"),
    ("Hauler", "Scraps Grounds Chips"),
    ("Status", "Grounds Chips Scraps"),
    ("Pile", "Grounds Scraps Chips"),
  )
  play(() => {
    site = Yard()
    _ = offered(site.bo, 100, site.grounds, day: 1)
    site.weigh_in(site.accepted_pair(scraps_day: 3, chips_day: 2).0)
    tab = site.manager.open_tab("/book")
    expect tab.texts(css("td strong")) == ["Scraps", "Chips", "Grounds"]
    tab.click(css("th button", text: heading))
    expect tab.texts(css("td strong")).join(" ") == expected
  })
}

test "a material's new name reaches every past load, and its water only those that have no place"
    with scenarios {
  play(() => {
    site = Yard()
    delivered = site.accepted(100, site.grounds)
    site.weigh_in(delivered)
    (canceled, declined) = (site.accepted(200, site.grounds), offered(site.ann, 300, site.grounds))
    site.ann.send(Server.loads.cancel(seen(site.ann, canceled)))
    site.manager.send(Server.decisions.decline(site.booked(declined), ""))
    site.edit_grounds(Details { name: "Coffee", water: 58 })

    rows = [delivered, canceled, declined].map(id => site.booked(id).value)
    expect rows.map(it => "{it.material} {it.portion.water}%")
      == ["Coffee 55%", "Coffee 58%", "Coffee 58%"]
    lines = site.manager.send(Server.history.of_pile(site.north))
    expect lines[..2].map(it => "{it.what}: {it.loads}") == [
      "Canceled by ann: 200 kg Coffee at 55% from ann",
      "Accepted by Admin: 200 kg Coffee at 55% from ann",
    ]
  })
}

test "a hauler's book and its download have only their own loads" with scenarios, test_tabs {
  play(() => {
    tab = part_way().bo.open_tab("/book")
    expect tab.is_visible("2 loads · 0 kg delivered")
    tab.click("Download")
    expect tab.downloads()[0].text().lines()[1..] == [
      `"2027-03-04","bo","Grounds","1000","1000","55","waiting","","'=1+1"`,
      "2027-03-02,bo,Chips,300,300,20,accepted,North,",
    ]
  })
}

test "the book filters by status, and its total covers every page" with scenarios {
  play(() => {
    manager = part_way().manager
    accepted = manager.send(Server.book.page(Query { filter: "stage:accepted" }))
    expect accepted.page.rows.map(load => load.material) == ["Chips"]
    second = manager.send(Server.book.page(Query { page: 2, page_size: 1 }))
    expect second.page.rows.map(load => load.material) == ["Chips"] and second.delivered_kg == 420
  })
}

test "correcting a weight doesn't undo someone else's correction of the water"
    with scenarios, test_tabs {
  play(() => {
    site = Yard()
    id = site.accepted(400, site.grounds)
    site.weigh_in(id)
    tab = site.manager.open_tab("/book")
    tab.click("Correct 400 kg Grounds")
    tab.type("Weight (kg)", "410")

    site.weigh_in(id, water: 70)
    wait(5s)
    tab.click("Record it")
    expect site.booked(id).value.portion == Portion { kg: 400, water: 70 }
    tab.click("Record it")
    expect site.booked(id).value.portion == Portion { kg: 410, water: 70 }
  })
}

test "a whole note can be searched for, but not thousands of words" with scenarios {
  play(() => {
    site = Yard()
    note = "é".repeat(200)
    _ = offered(site.ann, 10, site.chips, note: note)
    stages = "stage:waiting,stage:accepted,stage:delivered,stage:declined,stage:canceled"
    longest = Query { search: "Chips ann {note}", filter: stages, sort: "-portion.water" }
    expect site.ann.send(Server.book.page(longest)).page.rows.size == 1
    expect site.ann.send(Server.book.page(Query { search: "EEE CHÎPS" })).page.rows.size == 1

    search = List.filled_by(2_000, i => "w{i}").join(" ")
    expect site.ann.send(Server.book.page(Query { search })) fails e and e.kind is :invalid
  })
}

test "a correction stays open, and is saved, when new offers push its row onto the next page"
    with scenarios, test_tabs {
  play(() => {
    site = Yard()
    (scraps, _) = site.accepted_pair()
    site.weigh_in(scraps)
    tab = site.manager.open_tab("/book")
    tab.click("Correct 400 kg Scraps")
    tab.type("Weight (kg)", "417")

    for _ in 0..25 { _ = offered(site.ann, 10, site.grounds, day: 9) }
    wait(5s)
    expect tab.texts(css("td strong")) == List.filled(25, "Grounds")
    expect tab.value("Weight (kg)") == "417"
    tab.click("Record it")
    expect tab.count(css("dialog")) == 0

    tab.click("Yard")
    expect tab.texts(css(".reading p, .reading div > small, .ground"))
      == ["54.9% moisture", "717 of 2,000 kg", "On the ground 417 kg at 80.0%"]
  })
}

test "a correction stays open if its pile is closed, and says why it can't be saved"
    with scenarios, test_tabs {
  play(() => {
    site = Yard()
    id = site.accepted(400, site.grounds)
    site.weigh_in(id)
    tab = site.manager.open_tab("/book")
    tab.click("Correct 400 kg Grounds")
    tab.type("Weight (kg)", "417")
    site.set_open(false)
    wait(5s)
    expect tab.is_visible("North is closed, so nothing on it can change.")
    tab.click("Record it")
    expect tab.has_text(css("dialog"), "North has been closed.") and site.held().kg == 400
    tab.click("Cancel")
    expect not tab.is_visible("Correct 400 kg Grounds")
  })
}

test "each correction starts from its own load's figures" with scenarios, test_tabs {
  play(() => {
    site = Yard()
    for kg in [400, 300] { site.weigh_in(site.accepted(kg, site.grounds)) }
    tab = site.manager.open_tab("/book")
    tab.click("Correct 400 kg Grounds")
    tab.type("Weight (kg)", "417")
    tab.click("Cancel")
    tab.click("Correct 300 kg Grounds")
    expect tab.value("Weight (kg)") == "300"
    tab.type("Weight (kg)", "310")
    tab.click("Record it")
    tab.click("Correct 310 kg Grounds")
    expect tab.value("Weight (kg)") == "310" and site.ground().kg == 710
  })
}

test "a load that was weighed in by mistake is put back, and can be accepted again"
    with scenarios, test_tabs {
  play(() => {
    site = Yard()
    (scraps, chips) = site.accepted_pair(scraps_day: 1, chips_day: 4)
    _ = offered(site.ann, 50, site.grounds)
    site.weigh_in(chips, kg: 320)
    site.weigh_in(scraps)
    expect north_card(site.manager) == ["In balance", "53.3% moisture", "720 of 2,000 kg"]
    earlier = site.manager.send(Server.history.of_pile(site.north))

    tab = site.manager.open_tab("/book")
    tab.click("Put back 320 kg Chips")
    expect tab.texts(css("dialog p")) == ["North will be flagged as too wet, at 80.0%."]
    tab.click("Put it back")
    expect tab.is_visible("3 loads · 400 kg delivered") and tab.count(css("dialog")) == 0
    expect north_card(site.manager) == ["Flagged: too wet", "80.0% moisture", "400 of 2,000 kg"]
    lines = site.manager.send(Server.history.of_pile(site.north))
    expect lines[1..] == earlier
    expect (lines[0].what, lines[0].loads) == ("Put back by Admin", "320 kg Chips at 20% from bo")
    expect site.bo.open_tab("/loads").texts(css(".load strong, .loads .badge"))
      == ["300 kg Chips", "Waiting"]

    tab.visit("/queue")
    expect tab.texts(css(".waiting .load strong")) == ["300 kg Chips", "50 kg Grounds"]
    tab.click("Accept 300 kg Chips for North")
    for _ in 0..2 {
      expect north_card(site.manager) == [
        "Too wet on the ground",
        "54.3% moisture",
        "700 of 2,000 kg",
        "On the ground 400 kg at 80.0%",
      ]
      expect site.manager.open_tab("/piles/{site.north}").texts(css(".forecast"))
        == ["It should be back in range on Thu, Mar 4."]
      kill()
      start([])
    }
  })
}

test "a load that's put back waits as it was offered, and is canceled with no preview or line"
    with scenarios, test_tabs {
  play(() => {
    site = Yard()
    id = site.accepted(100, site.grounds)
    site.weigh_in(id, kg: 110, water: 52)
    site.edit_grounds(Details { name: "Grounds", water: 58 })
    office = site.manager.open_tab("/book")
    office.click("Put back 110 kg Grounds")
    expect office.texts(css("dialog p")) == ["North will be empty."]
    office.click("Put it back")
    expect site.waiting().map(it => it.portion) == [Portion { kg: 100, water: 58 }]
    lines = site.manager.send(Server.history.of_pile(site.north))
    expect lines[0].what == "Put back by Admin"
      and lines[0].loads == "110 kg Grounds at 52% from ann"

    cab = site.ann.open_tab("/loads")
    cab.click("Cancel 100 kg Grounds")
    expect cab.texts(css("dialog p")) == []
    cab.click("Cancel the load")
    expect site.booked(id).value.stage is :canceled
    expect site.manager.send(Server.history.of_pile(site.north)) == lines
  })
}

test "the question before putting back a delivered load follows the ground, the load and a closing"
    with scenarios, test_tabs {
  play(() => {
    site = Yard()
    (scraps, chips, grounds) = site.accepted_three()
    for id in [scraps, grounds] { site.weigh_in(id) }
    expect not site.bo.open_tab("/book").screen().contains("Put back")
    tab = site.manager.open_tab("/book")
    expect not tab.is_visible("Put back 300 kg Chips")
    tab.click("Put back 100 kg Grounds")
    expect tab.texts(css("dialog p")) == ["North will be too wet on the ground, at 80.0%."]

    site.weigh_in(grounds, kg: 110)
    wait(5s)
    expect tab.has_text(css("dialog"), "This load has changed since you chose it")
    tab.click("Put it back")
    expect site.held().kg == 810

    tab.click("Put back 110 kg Grounds")
    site.weigh_in(chips)
    site.set_open(false)
    wait(5s)
    expect tab.texts(css("dialog p")) == ["North is closed, so nothing on it can change."]
    tab.click("Put it back")
    expect tab.is_visible("North has been closed.") and site.held().kg == 810
    expect not tab.is_visible("Put back 110 kg Grounds")

    site.set_open(true)
    wait(5s)
    tab.click("Put back 110 kg Grounds")
    for _ in 0..25 { _ = offered(site.ann, 10, site.grounds, day: 9) }
    wait(5s)
    expect tab.texts(css("dialog p")) == ["North will be in balance, at 54.3%."]
    tab.click("Put it back")
    expect north_card(site.manager) == ["In balance", "54.3% moisture", "700 of 2,000 kg"]
  })
}

test "a correction can't weigh in a load that has been put back, and follows it to another pile"
    with scenarios, test_tabs {
  play(() => {
    site = Yard()
    (id, south) = (site.accepted(400, site.grounds), new_pile(site.manager, "South", 500))
    site.weigh_in(id)
    tab = site.manager.open_tab("/book")
    tab.click("Correct 400 kg Grounds")
    tab.type("Weight (kg)", "417")

    notice = "That load has been put back, so it has no figures to correct."
    site.manager.send(Server.gate.put_back(site.booked(id)))
    wait(5s)
    expect tab.is_visible(notice) and not tab.is_visible("Record it")
    site.manager.send(Server.decisions.accept(site.booked(id), south))
    wait(5s)
    expect tab.is_visible(notice) and not tab.is_visible("Record it")

    site.weigh_in(id, kg: 390)
    wait(5s)
    expect tab.is_visible("South will be in balance, at 55.0%.") and site.held() == Mix {}
  })
}
