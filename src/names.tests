import calls { Edit }
import test_tabs { css }
import server/scenarios
import ../share/mix { Limits }
import ./main { play }
import ./materials { Details }
import ./piles { Settings }
import ./yard { new_pile, Yard }

test "a name that can't be seen, or told from another, is refused" with scenarios {
  play(() => {
    site = Yard()
    _ = site.manager.send(Server.materials.add(Details { name: "Wood chips", water: 20 }))
    _ = new_pile(site.manager, "Wood chips", 100)
    north = Settings { name: "North", limits: Limits { capacity: 2_000 } }
    for name in [
      "\u{200b}",
      "Wood chips\u{200b}",
      "Wood  chips",
      "Wood\u{a0}chips",
      "Oak\nleaves",
      "Oak\tleaves",
    ] {
      details = Details { name, water: 55 }
      expect site.manager.send(Server.materials.add(details)) fails e and e.field == "name"
      expect site.edit_grounds(details) fails e and e.field == "name"
      expect new_pile(site.manager, name, 100) fails e and e.field == "name"
      renaming = Server.piles.update(site.north, Edit.of(north, Settings { ..north, name }))
      expect site.manager.send(renaming) fails e and e.field == "name"
    }

    for name in ["Woodchips", "Café grounds"] {
      _ = site.manager.send(Server.materials.add(Details { name, water: 55 }))
      _ = new_pile(site.manager, name, 100)
    }
  })
}

test "the form says why a name is refused" with scenarios, test_tabs {
  play(() => {
    tab = Yard().manager.open_tab("/")
    tab.click("Open a pile")
    tab.type("Capacity (kg)", "100")
    for (name, reason) in [
      ("\u{200b}", "A name has to show something."),
      ("Bay\t1", "A name can't have a line break or a tab in it."),
      ("Nor\u{200b}th", "There's already an open pile called"),
    ] {
      tab.type("Name", name)
      tab.click("Open it")
      expect tab.has_text(css("dialog"), reason)
    }
  })
}
