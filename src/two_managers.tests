// What a manager has on their screen, while another changes the same thing.
import test_tabs { BrowserTab, css }
import server/scenarios { wait }
import ../share/mix { Portion }
import ./gate
import ./main { play }
import ./people { invited }
import ./yard { Yard }

// Every form that changes something that's saved.
table Form   | submit: Str {
  correction | "Record it"
  material   | "Save"
  pile       | "Save"
}

// Each field's label, and a new value for it.
fn Form.fields(self) -> List<(Text, Text)> {
  match self {
    :correction => [("Weight (kg)", "410"), ("Water content (%)", "70")]
    :material => [("Name", "Coffee"), ("Water content (%)", "58")]
    :pile => [
      ("Name", "Bay 1"),
      ("Capacity (kg)", "3000"),
      ("Lowest moisture (%)", "45"),
      ("Highest moisture (%)", "65"),
    ]
  }
}

fn Form.open(self, tab: BrowserTab, site: Yard) {
  match self {
    :correction => {
      tab.visit("/book")
      tab.click(css("button", text: "Correct"))
    }
    :material => {
      tab.visit("/materials")
      tab.click(css("tbody tr:nth-child(2) button"))
    }
    :pile => {
      tab.visit("/piles/{site.north}")
      tab.click("Settings")
    }
  }
}

test "if two managers change different fields of a form, both changes are kept"
    with scenarios, test_tabs {
  set_time_limit(3m)
  form = Form.all[each(0..Form.all.size)]
  fields = form.fields()
  first = each(0..fields.size)
  (mine, theirs) = (fields[first], fields[(first + 1) % fields.size])
  play(() => {
    (site, (meg, _)) = (Yard(), invited("meg", :manager))
    id = site.accepted(400, site.grounds)
    site.manager.send(Server.gate.weigh_in(site.booked(id), Portion { kg: 400, water: 55 }))
    (slow, quick) = (site.manager.open_tab("/"), meg.open_tab("/"))
    for (tab, (label, text)) in [(slow, mine), (quick, theirs)] {
      form.open(tab, site)
      tab.type(label, text)
    }

    quick.click(form.submit)
    wait(5s)

    // The first press is stopped, so that they can look at the other's change.
    slow.click(form.submit)
    expect slow.value(theirs.0) == theirs.1
    slow.click(form.submit)

    form.open(quick, site)
    for (label, text) in [mine, theirs] { expect quick.value(label) == text }
  })
}
