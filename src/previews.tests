// A question or a preview that's open while its pile changes.
import test_tabs { css }
import server/scenarios { wait }
import ../share/mix { Mix }
import ./loads
import ./main { play }
import ./people { invited }
import ./yard { offered, seen, Yard }

test "the question before Cancel follows another hauler's cancellation" with scenarios, test_tabs {
  play(() => {
    site = Yard()
    _ = (offered(site.ann, 400, site.scraps), offered(site.ann, 200, site.chips))
    bos = offered(site.bo, 200, site.chips)
    site.accept_all()
    tab = site.ann.open_tab("/loads")
    tab.click("Cancel 200 kg Chips")
    expect tab.texts(css("dialog p")) == ["North will be in balance, at 60.0%."]

    site.bo.send(Server.loads.cancel(seen(site.bo, bos)))
    wait(1m)
    expect tab.texts(css("dialog p")) == ["North will be flagged as too wet, at 80.0%."]
    tab.click("Cancel the load")
    expect site.held() == Mix { kg: 400, water: 32_000 } and tab.count(css("dialog")) == 0
    tab.click("Yard")
    expect tab.is_visible("Flagged: too wet")
  })
}

test "the question before Put back follows another manager's weighing" with scenarios, test_tabs {
  play(() => {
    site = Yard()
    (scraps, _, _) = site.accepted_three()
    tab = invited("meg", :manager).0.open_tab("/gate")
    tab.click("Put back 100 kg Grounds")
    expect tab.texts(css("dialog p")) == ["North will be in balance, at 54.3%."]

    site.weigh_in(scraps)
    wait(5s)
    expect tab.texts(css("dialog p")) == ["North will be too wet on the ground, at 80.0%."]
    tab.click("Put it back")
    expect site.held().kg == 700 and tab.count(css("dialog")) == 0
  })
}
