// A question or a preview that's open while its pile changes.
import calls { Edit }
import test_tabs { BrowserTab, css }
import server/scenarios { wait }
import ../share/mix { Limits, Mix, Portion }
import ./decisions
import ./gate
import ./loads
import ./main { play }
import ./people { invited }
import ./yard { north_settings, offered, seen, Yard }

test "the question before Cancel follows another hauler's cancellation" with scenarios, test_tabs {
  play(() => {
    site = Yard()
    _ = (offered(site.ann, 400, site.scraps), offered(site.ann, 200, site.chips))
    bos = offered(site.bo, 200, site.chips)
    site.accept_all()
    tab = site.ann.open_tab("/loads")
    tab.click("Cancel 200 kg Chips")
    expect tab.texts(css("dialog p")) == ["North will be in balance, at 60.0%."]

    site.bo.send(Server.loads.cancel(seen(site.bo, bos)))
    wait(1m)
    expect tab.texts(css("dialog p")) == ["North will be flagged as too wet, at 80.0%."]
    tab.click("Cancel the load")
    expect site.held() == Mix { kg: 400, water: 32_000 } and tab.count(css("dialog")) == 0
    tab.click("Yard")
    expect tab.is_visible("Flagged: too wet")
  })
}

test "the question before Put back follows another manager's weighing" with scenarios, test_tabs {
  play(() => {
    site = Yard()
    (scraps, _, _) = site.accepted_three()
    tab = invited("meg", :manager).0.open_tab("/gate")
    tab.click("Put back 100 kg Grounds")
    expect tab.texts(css("dialog p")) == ["North will be in balance, at 54.3%."]

    site.weigh_in(scraps)
    wait(5s)
    expect tab.texts(css("dialog p")) == ["North will be too wet on the ground, at 80.0%."]
    tab.click("Put it back")
    expect site.held().kg == 700 and tab.count(css("dialog")) == 0
  })
}

// Every dialog that says what a step would do to a pile. `leaves` is the button of one that takes a
// load off it.
table Preview | button: Str               | leaves: Str? {
  cancel      | "Cancel 100 kg Grounds"   | "Cancel the load"
  put_back    | "Put back 100 kg Grounds" | "Put it back"
  delivered   | "Put back 50 kg Grounds"  | "Put it back"
  weigh_in    | "Weigh in 100 kg Grounds" | none
  correct     | "Correct 50 kg Grounds"   | none
  settings    | "Settings"                | none
}

fn Preview.open(self, site: Yard) -> BrowserTab {
  tab = match self {
    :cancel => site.bo.open_tab("/loads")
    :put_back | :weigh_in => site.manager.open_tab("/gate")
    :delivered | :correct => site.manager.open_tab("/book")
    :settings => site.manager.open_tab("/piles/{site.north}")
  }

  tab.click(@button)
  if self is :settings { tab.type("Lowest moisture (%)", "56") }
  tab
}

// Every way in which a pile that expects a load can change.
type PileChange = accepted | canceled | put_back | weighed | corrected | narrowed | renamed

test "whatever happens to a pile, an open preview reads as a fresh one, and a load can still leave"
    with scenarios, test_tabs {
  set_time_limit(5m)
  (preview, change) =
    (Preview.all[each(0..Preview.all.size)], PileChange.all[each(0..PileChange.all.size)])
  play(() => {
    site = Yard()
    (scraps, chips, _) = site.accepted_three()
    heap = site.accepted(500, site.grounds)
    for id in [heap, site.accepted(50, site.grounds)] { site.weigh_in(id) }
    tab = preview.open(site)
    before = tab.texts(css("dialog p"))

    match change {
      :accepted => _ = site.accepted(200, site.scraps)
      :canceled => site.bo.send(Server.loads.cancel(seen(site.bo, chips)))
      :put_back => site.manager.send(Server.gate.put_back(site.booked(chips)))
      :weighed => site.weigh_in(scraps)
      :corrected => site.weigh_in(heap, water: 65)
      :narrowed => site.edit_north(limits: Limits { ..north_settings.limits, driest: 57 })
      :renamed => site.edit_north(name: "Bay 1")
    }

    wait(5s)
    expect tab.texts(css("dialog p")) == preview.open(site).texts(css("dialog p"))

    // The settings' preview has a range of its own, and doesn't name the pile.
    expect tab.texts(css("dialog p")) != before
      or (preview is :settings and change is :narrowed | :renamed)

    button = preview.leaves else return
    held = site.held()
    tab.click(button)
    expect site.held().kg < held.kg and tab.count(css("dialog")) == 0
  })
}

test "a screen that hasn't heard of its pile's new name can still cancel, and put back"
    with scenarios {
  play(() => {
    site = Yard()
    (scraps, chips) = site.accepted_pair()
    (wet, dry) = (site.booked(scraps), seen(site.bo, chips))
    site.edit_north(name: "Bay 1")
    site.manager.send(Server.gate.put_back(wet))
    site.bo.send(Server.loads.cancel(dry))
    expect site.held() == Mix {}
  })
}

test "a question at the gate outlasts midnight, but doesn't put back a load that has changed"
    with scenarios, test_tabs {
  set_time_limit(2m)
  is_weighed = each(true, false)
  play(() => {
    site = Yard()
    (scraps, _) = site.accepted_pair()
    wait(14h + 55m)
    tab = site.manager.open_tab("/gate")
    tab.click("Put back 400 kg Scraps")
    wait(10m)
    expect tab.texts(css("dialog p")) == ["North will be flagged as too dry, at 20.0%."]

    if is_weighed {
      site.weigh_in(scraps)
    } else {
      site.manager.send(Server.gate.put_back(site.booked(scraps)))
      site.manager.send(Server.decisions.accept(site.booked(scraps), site.north))
    }

    wait(5s)
    expect tab.texts(css("dialog p"))
      == ["This load has changed since you chose it, so look at it again first."]
    tab.click("Put it back")
    expect site.held().kg == 700 and tab.screen().contains("has changed since you saw it")
  })
}

test "the question before Cancel gains a preview if its load is accepted, and goes once it has come"
    with scenarios, test_tabs {
  play(() => {
    site = Yard()
    _ = site.accepted(500, site.grounds)
    id = offered(site.bo, 100, site.scraps)
    tab = site.bo.open_tab("/loads")
    tab.click("Cancel 100 kg Scraps")
    expect tab.texts(css("dialog p")) == []

    site.manager.send(Server.decisions.accept(site.booked(id), site.north))
    wait(5s)
    expect tab.texts(css("dialog p")) == ["North will be in balance, at 55.0%."]
    tab.click("Cancel the load")
    expect site.held().kg == 600 and tab.screen().contains("has changed")

    tab.click("Cancel 100 kg Scraps")
    site.weigh_in(id)
    wait(2s)
    expect tab.count(css("dialog")) == 0
    expect tab.is_visible("That load changed before you could answer, and is no longer to come.")
  })
}

test "the first press to cancel is stopped by a change from before the question was asked, too"
    with scenarios, test_tabs {
  play(() => {
    site = Yard()
    id = offered(site.bo, 100, site.grounds)
    tab = site.bo.open_tab("/loads")
    site.manager.send(Server.decisions.accept(site.booked(id), site.north))
    wait(5s)
    for kg in [100, 0] {
      tab.click("Cancel 100 kg Grounds")
      tab.click("Cancel the load")
      expect site.held().kg == kg
    }
  })
}
