import test_tabs { css }
import server/scenarios { wait }
import ../share/mix { Portion }
import ./gate
import ./main { play }
import ./yard { offered, seen, Yard }

// Ann's scraps came in at 420 kg, Bo's chips are on their way, and his grounds are waiting.
fn part_way() -> Yard {
  site = Yard()
  _ = offered(site.bo, 1_000, site.grounds, day: 4, note: "=1+1")
  (scraps, _) = site.accepted_pair()
  site.manager.send(Server.gate.weigh_in(seen(site.ann, scraps), Portion { kg: 420, water: 78 }))
  site
}

test "a manager reads, sorts and searches the book, and corrects a weight"
    with scenarios, test_tabs {
  play(() => {
    site = part_way()
    tab = site.manager.open_tab("/book")
    expect tab.is_visible("3 loads · 420 kg delivered")
    expect tab.texts(css("td strong")) == ["Grounds", "Chips", "Scraps"]
    tab.click("Weight")
    expect tab.texts(css("td strong")) == ["Chips", "Scraps", "Grounds"]

    tab.type(css("input[type=search]"), "ANN north")
    wait(1s)
    expect tab.texts(css("tbody td"))
      == ["Scraps", "Mar 2, 2027", "ann", "420 kg", "78%", "Delivered", "North", "Correct"]
    tab.click("Correct 420 kg Scraps")
    tab.type("Weight (kg)", "402")
    tab.click("Record it")
    expect tab.is_visible("1 load · 402 kg delivered") and site.held().kg == 702
  })
}

test "a hauler's book and its download have only their own loads" with scenarios, test_tabs {
  play(() => {
    tab = part_way().bo.open_tab("/book")
    expect tab.is_visible("2 loads · 0 kg delivered")
    tab.click("Download")
    expect tab.downloads()[0].text().lines()[1..] == [
      `"2027-03-04","bo","Grounds","1000","1000","55","waiting","","'=1+1"`,
      "2027-03-02,bo,Chips,300,300,20,accepted,North,",
    ]
  })
}

test "the book filters by status, and its total covers every page" with scenarios {
  play(() => {
    manager = part_way().manager
    accepted = manager.send(Server.book.page(Query { filter: "stage:accepted" }))
    expect accepted.page.rows.map(load => load.material) == ["Chips"]
    second = manager.send(Server.book.page(Query { page: 2, page_size: 1 }))
    expect second.page.rows.map(load => load.material) == ["Chips"] and second.delivered_kg == 420
  })
}

test "correcting a weight doesn't undo someone else's correction of the water"
    with scenarios, test_tabs {
  play(() => {
    site = Yard()
    id = site.accepted(400, site.grounds)
    site.manager.send(Server.gate.weigh_in(site.booked(id), Portion { kg: 400, water: 55 }))
    tab = site.manager.open_tab("/book")
    tab.click("Correct 400 kg Grounds")
    tab.type("Weight (kg)", "410")

    site.manager.send(Server.gate.weigh_in(site.booked(id), Portion { kg: 400, water: 70 }))
    wait(5s)
    tab.click("Record it")
    expect site.booked(id).value.portion == Portion { kg: 400, water: 70 }
    tab.click("Record it")
    expect site.booked(id).value.portion == Portion { kg: 410, water: 70 }
  })
}

test "a whole note can be searched for, but not thousands of words" with scenarios {
  play(() => {
    site = Yard()
    note = "é".repeat(200)
    _ = offered(site.ann, 10, site.chips, note: note)
    stages = "stage:waiting,stage:accepted,stage:delivered,stage:declined,stage:canceled"
    longest = Query { search: "Chips ann {note}", filter: stages, sort: "-portion.water" }
    expect site.ann.send(Server.book.page(longest)).page.rows.size == 1
    expect site.ann.send(Server.book.page(Query { search: "EEE CHÎPS" })).page.rows.size == 1

    search = List.filled_by(2_000, i => "w{i}").join(" ")
    expect site.ann.send(Server.book.page(Query { search })) fails e and e.kind is :invalid
  })
}

test "a correction stays open, and is saved, when new offers push its row onto the next page"
    with scenarios, test_tabs {
  play(() => {
    site = Yard()
    (scraps, _) = site.accepted_pair()
    site.manager.send(Server.gate.weigh_in(site.booked(scraps), Portion { kg: 400, water: 80 }))
    tab = site.manager.open_tab("/book")
    tab.click("Correct 400 kg Scraps")
    tab.type("Weight (kg)", "417")

    for _ in 0..25 { _ = offered(site.ann, 10, site.grounds, day: 9) }
    wait(5s)
    expect tab.texts(css("td strong")) == List.filled(25, "Grounds")
    expect tab.value("Weight (kg)") == "417"
    tab.click("Record it")
    expect tab.count(css("dialog")) == 0

    tab.click("Yard")
    expect tab.texts(css(".reading p, .reading div > small, .ground"))
      == ["54.9% moisture", "717 of 2,000 kg", "On the ground 417 kg at 80.0%"]
  })
}

test "a correction stays open if its pile is closed, and says why it can't be saved"
    with scenarios, test_tabs {
  play(() => {
    site = Yard()
    id = site.accepted(400, site.grounds)
    site.manager.send(Server.gate.weigh_in(site.booked(id), Portion { kg: 400, water: 55 }))
    tab = site.manager.open_tab("/book")
    tab.click("Correct 400 kg Grounds")
    tab.type("Weight (kg)", "417")
    site.set_open(false)
    wait(5s)
    tab.click("Record it")
    expect tab.has_text(css("dialog"), "North has been closed.") and site.held().kg == 400
    tab.click("Cancel")
    expect not tab.is_visible("Correct 400 kg Grounds")
  })
}

test "each correction starts from its own load's figures" with scenarios, test_tabs {
  play(() => {
    site = Yard()
    for kg in [400, 300] {
      load = site.booked(site.accepted(kg, site.grounds))
      site.manager.send(Server.gate.weigh_in(load, load.value.portion))
    }

    tab = site.manager.open_tab("/book")
    tab.click("Correct 400 kg Grounds")
    tab.type("Weight (kg)", "417")
    tab.click("Cancel")
    tab.click("Correct 300 kg Grounds")
    expect tab.value("Weight (kg)") == "300"
    tab.type("Weight (kg)", "310")
    tab.click("Record it")
    tab.click("Correct 310 kg Grounds")
    expect tab.value("Weight (kg)") == "310" and site.ground().kg == 710
  })
}
