// Scenes on a store that commit ceafd9c saved at 18:04 UTC on 2027-01-08. It has a material at 20%
// water and an empty pile with each of `odd_names`, and Grounds. Al, an admin, had just invited Cy.
import calls { Edit, Seen }
import test_tabs { css }
import time
import server/scenarios { anonymous, checkpoint, kill, move_clock, start, TestClient, write_file }
import ./account { mailed_code, signed_in }
import ./decisions
import ./loads { Offer }
import ./main { play }
import ./materials { Details }
import ./people { id_of, use_link }
import ./piles { Settings }
import ./yard { seen }
import ./reset

const odd_names: List<Text> = ["\u{200b}", "Wood chips", "Wood  chips", "Oak\nleaves"]
const cys_link = "4472664bc9826cf82b08e840170a180n"

const header: [u8] = embed "../test/data/loose_names/state.0"
const journal: [u8] = embed "../test/data/loose_names/state.1"
const journal_end: [u8] = embed "../test/data/loose_names/state.end"

// Restarts the server on that store, on the next morning, and returns the owner.
fn reopen_office() -> TestClient {
  kill()
  write_file("data/state.0", header)
  write_file("data/state.1", journal)
  write_file("data/state.end", journal_end)
  move_clock(24h * -51)
  start([])

  // A scene's quick hashes don't match the real one that was saved.
  since = checkpoint()
  anonymous().send(Server.reset.send_link("admin@example.com"))
  use_link(mailed_code("admin", since))
  signed_in("admin")
}

fn offer_from(user: TestClient, material_id: Str) -> Seen<loads.Load> {
  day = time.Date.of(2027, 1, 10) else never
  seen(user, user.send(Server.loads.offer(Offer { material_id, kg: 100, day })))
}

test "an older material can be offered, changed and renamed, whatever its name" with scenarios {
  play(() => {
    owner = reopen_office()
    listed = owner.send(Server.materials.list())[1..].list()
    expect listed.map(it => Text(it.details.name)) == odd_names
    for i, material in listed {
      _ = offer_from(owner, material.id)
      wetter = Details { ..material.details, water: 25 }
      _ = owner.send(Server.materials.update(material.id, Edit.of(material.details, wetter)))
      copying = Server.materials.update(material.id, Edit.of(wetter, Details {
        ..wetter,
        name: "Grounds\u{200b}",
      }))

      expect owner.send(copying) fails e and e.field == "name"
      _ = owner.send(Server.materials.update(material.id, Edit.of(wetter, Details {
        ..wetter,
        name: "Bark {i}",
      })))
    }
  })
}

test "an older pile can be changed and filled, and its name is judged when it's reopened"
    with scenarios {
  play(() => {
    owner = reopen_office()
    (grounds, listed) = (owner.send(Server.materials.list())[0].id, owner.send(Server.piles.list()))
    expect listed.map(it => Text(it.name)) == odd_names
    for pile in listed {
      saved = Settings { name: pile.name, limits: pile.limits }
      var larger = copy saved
      larger.limits.capacity = 3_000
      _ = owner.send(Server.piles.update(pile.id, Edit.of(saved, larger)))
      load = offer_from(owner, grounds)
      owner.send(Server.decisions.accept(load, pile.id))
      expect owner.send(Server.piles.one(pile.id)).held.kg == 100
      owner.send(Server.loads.cancel(seen(owner, load.value.id)))
    }

    // Only the second "Wood chips" reopens, since the first is closed by then.
    reopens = listed.map(pile => {
      owner.send(Server.piles.set_open(Seen.of(owner.send(Server.piles.one(pile.id))), false))
      closed = Seen.of(owner.send(Server.piles.one(pile.id)))
      owner.post_call(Server.piles.set_open(closed, true)).status()
    })

    expect reopens == [400, 400, 200, 400]
  })
}

test "a form leaves an older name as it is, and the pile can be reached from the yard"
    with scenarios, test_tabs {
  set_time_limit(2m)
  play(() => {
    owner = reopen_office()
    tab = owner.open_tab("/materials")
    for i, name in odd_names {
      // A plain target can't tell these labels apart either.
      tab.visit("/materials")
      tab.click(css("[aria-label='Edit {name.replace("\n", `\a `)}']"))
      tab.type("Water content (%)", "25")
      tab.click("Save")

      tab.click("Yard")
      link = css(".pile:nth-child({i + 1}) h2 a")
      expect tab.bounding_box(link).width >= 24.0
      tab.click(link)
      tab.click("Settings")
      tab.type("Capacity (kg)", "3000")
      tab.click("Save")
    }

    expect owner.send(Server.materials.list())[1..]
        .map(it => (Text(it.details.name), Int(it.details.water)))
      == odd_names.map(name => (name, 25))
    expect owner.send(Server.piles.list()).map(it => (Text(it.name), Int(it.limits.capacity)))
      == odd_names.map(name => (name, 3_000))
  })
}

test "an invitation from before senders were recorded outlasts its sender" with scenarios {
  play(() => {
    owner = reopen_office()
    owner.send(Server.people.set_disabled(id_of(owner, "al"), true))
    use_link(cys_link)
    expect signed_in("cy").send(Server.account.is_admin())
  })
}
