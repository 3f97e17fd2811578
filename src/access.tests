import calls { Edit, Seen }
import server/access_test { Customer }
import server/scenarios { anonymous }
import server/two_worlds
import ./account { joined, signed_in }
import ./decisions
import ./gate
import ./loads
import ./main { play }
import ./materials { Details }
import ./people { invited }
import ./piles { Settings }
import ./yard { march, new_pile, offered, seen, Yard }

// This fails if a user can see or change what's another's, or use what's only for staff. It finds
// each export by itself. If the app is meant to share something, list that here.
test "each route keeps users apart" with scenarios {
  set_time_limit(5m)
  access_test.run(play, set_up_users, [
    :shared("/_calls/account/join"),
    :shared("/_calls/reset/*"),
    :shared("/_calls/materials/list"),
    :shared("/_calls/piles/list /_calls/piles/one"),
    :shared("/_calls/outlook/of_offer /_calls/outlook/unmatched"),
    :shared_reply("/_calls/outlook/of_waiting"),  // It names piles, which are everyone's.
    :shared_input("/_calls/loads/offer", "material_id"),
  ])
}

// The test above lets a `:shared` route send anything. This one plays a scene twice, changing only
// a secret, and fails if any route then sends an outsider something different.
test "only staff can tell what a member's email address is" with scenarios {
  set_time_limit(5m)
  two_worlds.run(play, worlds => {
    (admin, (bo, _)) = (signed_in("admin"), invited("bo"))
    _ = worlds.secretly_either(
      owner: admin,
      outsiders: [bo, anonymous()],
      () => admin.post_call(Server.people.invite("Ann", "ann@example.com", :hauler)),
      () => admin.post_call(Server.people.invite("Ann", "amy@example.com", :hauler)),
    )
  })
}

test "a hauler can't tell who else has offered a load, for which day or with what note"
    with scenarios {
  set_time_limit(5m)
  two_worlds.run(play, worlds => {
    (site, cy) = (Yard(), joined("cy"))
    anns = Offer { material_id: site.scraps, kg: 400, day: march(2), note: "From the school" }
    cys = Offer { ..anns, day: march(9), note: "From the hotel" }
    _ = worlds.secretly_either(
      owner: site.manager,
      outsiders: [site.bo, anonymous()],
      () => site.ann.post_call(Server.loads.offer(anns)),
      () => cy.post_call(Server.loads.offer(cys)),
    )
  })
}

// List what a lower role may use after `except`, so that a route that's added later is refused too.
const only_for_admins = """
  /_calls/people/* except /_calls/people/list /_calls/people/invite /_calls/people/withdraw
  /_calls/people/set_disabled
  """

// This is called for each of two users, on one server. If the test can't make an export work, it
// prints a line to add here, and a release waits for that.
fn set_up_users(name: Str) -> Customer {
  (user, signed_out, admin) = (joined(name), joined("old-{name}"), signed_in("admin"))
  expect signed_out.post("/_calls/sign_out", "").status() == 204
  ((clerk, _), (leaver, leaver_id)) =
    (invited("clerk-{name}", :manager), invited("left-{name}", :manager))

  // Materials and piles are everyone's, so a user's name in one would be taken for a leak.
  material_id = admin.send(Server.materials.add(Details { name: "Grounds {name.size}", water: 55 }))
  pile_id = new_pile(admin, "Bay {name.size}", 1_000)
  loads = List.filled_by(6, _ => seen(user, offered(user, 100, material_id, note: "From {name}")))
  admin.send(Server.decisions.accept(loads[0], pile_id))
  admin.send(Server.decisions.accept_pair(loads[1], loads[2], pile_id))
  admin.send(Server.gate.weigh_in(seen(user, loads[0].value.id), loads[0].value.portion))
  spare = admin.send(Server.piles.one(new_pile(admin, "Spare {name.size}", 1_000)))
  settings = Settings { name: spare.name, limits: spare.limits }
  _ = admin.send(Server.piles.update(spare.id, Edit.of(settings, settings)))
  admin.send(Server.piles.set_open(Seen.of(spare), false))
  Customer {
    people: [user],
    staff: [copy admin, copy clerk],  // They may see every user's data.
    staff_only: [
      "/_calls/history/*",
      "/_calls/gate/*",
      "/_calls/queue/*",
      "/_calls/decisions/*",
      "/_calls/people/*",
      "/_calls/materials/* except /_calls/materials/list",
      "/_calls/piles/* except /_calls/piles/list /_calls/piles/one",
    ],
    refused: [(signed_out, "/_calls/account/my_name"), (clerk, only_for_admins)],
    leavers: [(leaver, admin.new_call(Server.people.set_disabled(leaver_id, true)))],
  }
}
