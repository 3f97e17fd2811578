// What a manager has on their screen, while another changes the same thing.
import calls { Edit, Seen }
import test_tabs { BrowserTab, css }
import server/scenarios { wait }
import ../share/mix { Limits, Mix, Portion }
import ./decisions
import ./gate
import ./loads
import ./main { play }
import ./materials { Details }
import ./people { invited }
import ./piles { Settings }
import ./yard { accepting_group, new_pile, offered, Yard }

// Every form that changes something that's saved.
table Form   | submit: Str {
  correction | "Record it"
  material   | "Save"
  pile       | "Save"
}

// Each field's label, and a new value for it.
fn Form.fields(self) -> List<(Text, Text)> {
  match self {
    :correction => [("Weight (kg)", "410"), ("Water content (%)", "70")]
    :material => [("Name", "Coffee"), ("Water content (%)", "58")]
    :pile => [
      ("Name", "Bay 1"),
      ("Capacity (kg)", "3000"),
      ("Lowest moisture (%)", "45"),
      ("Highest moisture (%)", "65"),
    ]
  }
}

fn Form.open(self, tab: BrowserTab, site: Yard) {
  match self {
    :correction => {
      tab.visit("/book")
      tab.click(css("button", text: "Correct"))
    }
    :material => {
      tab.visit("/materials")
      tab.click(css("tbody tr:nth-child(2) button"))
    }
    :pile => {
      tab.visit("/piles/{site.north}")
      tab.click("Settings")
    }
  }
}

test "if two managers change different fields of a form, both changes are kept"
    with scenarios, test_tabs {
  set_time_limit(3m)
  form = Form.all[each(0..Form.all.size)]
  fields = form.fields()
  first = each(0..fields.size)
  (mine, theirs) = (fields[first], fields[(first + 1) % fields.size])
  play(() => {
    (site, (meg, _)) = (Yard(), invited("meg", :manager))
    id = site.accepted(400, site.grounds)
    site.weigh_in(id)
    (slow, quick) = (site.manager.open_tab("/"), meg.open_tab("/"))
    for (tab, (label, text)) in [(slow, mine), (quick, theirs)] {
      form.open(tab, site)
      tab.type(label, text)
    }

    quick.click(form.submit)
    wait(5s)

    // The first press is stopped, so that they can look at the other's change.
    slow.click(form.submit)
    expect slow.value(theirs.0) == theirs.1
    slow.click(form.submit)

    form.open(quick, site)
    for (label, text) in [mine, theirs] { expect quick.value(label) == text }
  })
}

test "an open form keeps its typing, whatever others do to the list that it was opened from"
    with scenarios, test_tabs {
  set_time_limit(3m)
  correct = "Correct 300 kg Grounds"
  (address, button, field) = each(
    ("/queue", "Decline 100 kg Grounds", "Reason, for the hauler"),
    ("/gate", "Weigh in 200 kg Grounds", "Weight (kg)"),
    ("/materials", "Edit Chips", "Name"),
    ("/", "Open a pile", "Name"),
    ("/book", correct, "Weight (kg)"),
    ("/book?sort=portion.kg", correct, "Weight (kg)"),
    ("/book?filter=stage:delivered", correct, "Weight (kg)"),
    ("/book?search=north", correct, "Weight (kg)"),
  )
  play(() => {
    site = Yard()
    _ = (offered(site.ann, 100, site.grounds), site.accepted(200, site.grounds))
    site.weigh_in(site.accepted(300, site.grounds))
    tab = site.manager.open_tab(address)
    tab.click(button)
    tab.type(field, "417")

    // Each of these sorts ahead of that correction's row, or takes it out of the search.
    south = new_pile(site.manager, "South", 1_000)
    for _ in 0..25 {
      id = offered(site.bo, 10, site.grounds, day: 9)
      site.manager.send(Server.decisions.accept(site.booked(id), south))
      site.weigh_in(id)
    }

    site.edit_north(name: "Bay 1")
    _ = site.manager.send(Server.materials.add(Details { name: "Bark", water: 30 }))
    wait(5s)
    expect tab.value(field) == "417"
  })
}

test "a correction shows another manager's figures before it replaces them, wherever its row is"
    with scenarios, test_tabs {
  set_time_limit(3m)
  (offers, is_offline) = (each(0, 25), each(false, true))
  theirs = each(Portion { kg: 410, water: 55 }, Portion { kg: 400, water: 70 })
  play(() => {
    site = Yard()
    id = site.accepted(400, site.grounds)
    site.weigh_in(id)
    tab = invited("meg", :manager).0.open_tab("/book")
    tab.click("Correct 400 kg Grounds")
    tab.type("Weight (kg)", "417")
    for _ in 0..offers { _ = offered(site.ann, 10, site.grounds, day: 9) }
    wait(5s)

    // A page that hasn't heard of the change yet is stopped by the server.
    if is_offline { tab.set_network(:offline) }
    site.weigh_in(id, kg: theirs.kg, water: theirs.water)
    wait(5s)
    tab.click("Record it")
    tab.set_network(:ok)
    wait(1m)
    expect site.ground() == Mix {}.plus(theirs)
    expect tab.value("Water content (%)") == "{theirs.water}"
    if theirs.kg == 410 {
      expect tab.has_text(css("dialog"), "This changed to “410”")
      tab.click("Keep mine")
    }

    tab.click("Record it")
    expect site.ground() == Mix {}.plus(Portion { ..theirs, kg: 417 })
  })
}

// What can become of a waiting load of grounds, or go on around it.
type Upset = wetter | renamed | accepted | put_back | declined | canceled | pile_filled

fn Upset.befall(self, site: Yard, id: Str) {
  if self is :accepted | :put_back {
    site.manager.send(Server.decisions.accept(site.booked(id), site.north))
  }

  match self {
    :wetter => site.edit_grounds(Details { name: "Grounds", water: 58 })
    :renamed => site.edit_grounds(Details { name: "Coffee", water: 55 })
    :accepted => {}
    :put_back => site.manager.send(Server.gate.put_back(site.booked(id)))
    :declined => site.manager.send(Server.decisions.decline(site.booked(id), ""))
    :canceled => site.ann.send(Server.loads.cancel(site.booked(id)))
    :pile_filled => _ = site.accepted(100, site.grounds)
  }
}

test "whatever happens during a trial, it reads as a fresh one would, and can be accepted"
    with scenarios, test_tabs {
  set_time_limit(3m)
  upset = Upset.all[each(0..Upset.all.size)]
  play(() => {
    site = Yard()
    _ = site.accepted(1_000, site.grounds)
    (id, _) = (offered(site.ann, 400, site.grounds), offered(site.bo, 50, site.chips))
    tab = site.manager.open_tab("/piles/{site.north}")
    tab.click("Try 400 kg Grounds")
    tab.click("Try 50 kg Chips")
    upset.befall(site, id)
    wait(5s)

    // Half of a pair isn't left under the manager's finger.
    expect not tab.is_visible("Accept it")

    fresh = site.manager.open_tab("/piles/{site.north}")
    boxes = tab.texts(css(".bench li strong")).map(title => "Try {title}")
    for box in boxes {
      if tab.is_checked(box) { fresh.click(box) }
    }

    for part in [css(".bench li"), css(".trial")] { expect tab.texts(part) == fresh.texts(part) }

    for box in boxes {
      if not tab.is_checked(box) { tab.click(box) }
    }

    tab.click(css(".trial .primary"))
    expect tab.is_visible("Nothing is waiting.")
  })
}

// Every mutation that decides on what a screen showed.
type Decision =
  | accept
  | accept_pair
  | accept_group
  | decline
  | cancel
  | weigh_in
  | put_back
  | correct
  | put_back_delivered
  | close
  | reopen

test "a decision that arrives late is refused, even if things are back as they were"
    with scenarios {
  decision = Decision.all[each(0..Decision.all.size)]
  play(() => {
    site = Yard()
    (id, other) = (offered(site.ann, 400, site.grounds), offered(site.bo, 50, site.grounds))
    if decision is :weigh_in | :put_back | :correct | :put_back_delivered {
      Upset.accepted.befall(site, id)
    }

    if decision is :correct | :put_back_delivered { site.weigh_in(id) }
    if decision is :reopen { site.set_open(false) }

    (load, pile) = (site.booked(id), Seen.of(site.manager.send(Server.piles.one(site.north))))
    late = match decision {
      :accept => Server.decisions.accept(load, site.north)
      :accept_pair => Server.decisions.accept_pair(site.booked(other), load, site.north)
      :accept_group => {
        _ = offered(site.bo, 60, site.grounds)
        accepting_group(site.waiting(), site.north)
      }
      :decline => Server.decisions.decline(load, "")
      :cancel => Server.loads.cancel(load)
      :weigh_in | :correct => Server.gate.weigh_in(load, Portion { kg: 410, water: 55 })
      :put_back | :put_back_delivered => Server.gate.put_back(load)
      :close | :reopen => Server.piles.set_open(pile, decision is :reopen)
    }

    // Someone else makes a change, and takes it back.
    match decision {
      :accept | :accept_pair | :accept_group | :decline | :cancel => Upset.put_back.befall(site, id)
      :weigh_in | :put_back => {
        site.manager.send(Server.gate.put_back(load))
        Upset.accepted.befall(site, id)
      }
      :correct => {
        site.weigh_in(id, kg: 410)
        site.weigh_in(id, kg: 400)
      }
      :put_back_delivered => {
        site.manager.send(Server.gate.put_back(load))
        Upset.accepted.befall(site, id)
        site.weigh_in(id)
      }
      :close | :reopen => {
        site.set_open(not pile.value.is_open)
        site.set_open(pile.value.is_open)
      }
    }

    caller = if decision is :cancel { site.ann } else { site.manager }
    expect caller.send(late) fails e and e.code == "changed_elsewhere"
  })
}
