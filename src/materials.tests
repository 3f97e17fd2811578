import test_tabs { css }
import server/scenarios
import ./account { signed_in }
import ./main { play }
import ./people { new_hauler }

test "a manager lists a material, is told of mistakes, and edits it" with scenarios, test_tabs {
  play(() => {
    tab = signed_in("admin").open_tab("/materials")
    tab.click("Add a material")
    tab.type("Name", "Straw")
    tab.type("Water content (%)", "120")
    tab.click("Add")
    expect tab.is_visible("Enter a whole percentage from 0 to 100.")
    tab.type("Water content (%)", "12")
    tab.click("Add")

    tab.click("Edit Straw")
    tab.type("Water content (%)", "15")
    tab.click("Haulers may offer it")
    tab.click("Save")
    expect tab.texts(css("tbody td")) == ["Straw", "15%", "Paused", "Edit"]

    tab.click("Add a material")
    tab.type("Name", " STRAW")
    tab.type("Water content (%)", "10")
    tab.click("Add")
    expect tab.is_visible("There's already a material with that name.")
  })
}

test "the common materials don't replace the site's own figures" with scenarios {
  play(() => {
    manager = signed_in("admin")
    _ = manager.send(Server.materials.add(Details { name: "wood chips", water: 45 }))
    for _ in 0..2 { manager.send(Server.materials.add_common()) }
    listed = manager.send(Server.materials.list())
    expect listed.map(it => Int(it.details.water)) == [80, 75, 70, 60, 45, 35, 12]
  })
}

test "a hauler reads the list, and can't change it" with scenarios, test_tabs {
  play(() => {
    (ann, straw) = (new_hauler("ann"), Details { name: "Straw", water: 12 })
    id = signed_in("admin").send(Server.materials.add(straw))
    tab = ann.open_tab("/materials")
    expect tab.texts(css("tbody td")) == ["Straw", "12%", "Welcome"]
    expect not tab.is_visible("Add a material")

    hay = Details { name: "Hay", water: 15 }
    expect ann.send(Server.materials.add(hay)) fails e and e.kind is :forbidden
    expect ann.send(Server.materials.add_common()) fails e and e.kind is :forbidden
    expect ann.send(Server.materials.update(id, Edit.of(straw, hay))) fails e
      and e.kind is :forbidden
  })
}
