import calls { Edit, Seen }
import extra/data_table { Query }
import server/access_test { Customer }
import server/scenarios { anonymous, checkpoint, Reply, TestClient }
import server/two_worlds
import ./account { mailed_code, signed_in }
import ./book
import ./decisions
import ./gate
import ./loads
import ./main { play }
import ./materials { Details }
import ./outlook
import ./people { invited, new_hauler }
import ./piles { Settings }
import ./reset
import ./yard { accepting_group, march, new_pile, north_settings, offered, seen, Yard }

// This fails if a user can see or change what's another's, or use what's only for staff. It finds
// each export by itself. If the app is meant to share something, list that here.
test "each route keeps users apart" with scenarios {
  set_time_limit(5m)
  access_test.run(play, set_up_users, [
    :shared("/_calls/account/join"),
    :shared("/_calls/reset/*"),
    :shared("/_calls/materials/list"),
    :shared("/_calls/piles/list /_calls/piles/one"),
    :shared("/_calls/outlook/of_offer /_calls/outlook/unmatched"),
    :shared_reply("/_calls/outlook/of_waiting"),  // It names piles, which are everyone's.
    :shared_reply("/_calls/recovery/forecasts"),  // The two worlds below check its days.
    :shared_input("/_calls/loads/offer", "material_id"),
  ])
}

// The test above lets a `:shared` route send anything. This one plays a scene twice, changing only
// a secret, and fails if any route then sends an outsider something different.
test "only staff can tell what a member's email address is" with scenarios {
  set_time_limit(5m)
  two_worlds.run(play, worlds => {
    (admin, (bo, _)) = (signed_in("admin"), invited("bo"))
    _ = worlds.secretly_either(
      owner: admin,
      outsiders: [bo, anonymous()],
      () => admin.post_call(Server.people.invite("Ann", "ann@example.com", :hauler)),
      () => admin.post_call(Server.people.invite("Ann", "amy@example.com", :hauler)),
    )

    // The test can't make this call up.
    for outsider in [bo, anonymous()] { _ = outsider.post_call(accepting_group([], "")) }
  })
}

// What becomes of the hidden load. The yard asks for a partner for one that's stuck. One that's
// waiting is named as a partner for Bo's load, and one that's paired is accepted with his. One
// that's chased is what North is waiting for, after his has come and left it marked. One that's
// escorted is chased too, while another of his is on its way for the same day in the first world.
// One that's suggested is in a group with two of his, and one that's grouped is accepted with them.
type Fate =
  | stuck
  | waiting
  | suggested
  | accepted
  | paired
  | grouped
  | chased
  | escorted
  | delivered
  | put_back
  | declined
  | canceled

test "a hauler can't tell whose another load is, its day, its note or why it was declined"
    with scenarios {
  set_time_limit(15m)
  fate = Fate.all[each(0..Fate.all.size)]
  two_worlds.run(play, worlds => {
    (site, cy) = (Yard(), new_hauler("cy"))
    _ = site.accepted(1_000, site.grounds)
    bos = seen(site.bo, offered(site.bo, 300, site.chips))

    if fate is :suggested | :grouped { _ = offered(site.bo, 30, site.grounds) }
    if fate is :escorted {
      escort = seen(site.bo, offered(site.bo, 30, site.grounds))
      site.manager.send(Server.decisions.accept(escort, site.north))
    }

    kg = match fate {
      :stuck => 701
      :suggested | :grouped => 130
      else => 250
    }

    anns = Offer { material_id: site.scraps, kg, day: march(2), note: "From the school" }
    cys = Offer { ..anns, day: march(9), note: "From the hotel" }
    secret = worlds.secretly_either(
      owner: site.manager,
      outsiders: [site.bo, anonymous()],
      () => play_out(site, site.ann, anns, fate, partner: bos, reason: "It has plastic in it"),
      () => play_out(site, cy, cys, fate, partner: bos, reason: "The bill is unpaid"),
    )

    // The test can't make these calls up. `guess` is exactly right in the first world.
    rows = Server.book.page(Query {}).result_in(secret.body)?.page.rows else never
    guess = rows.first_where(it => it.material == "Scraps") else never
    for outsider in [site.bo, anonymous()] {
      _ = outsider.post_call(Server.loads.cancel(Seen.of(guess)))
      _ = outsider.post_call(Server.gate.one(guess.id))
      _ = outsider.post_call(Server.decisions.accept_pair(Seen.of(guess), bos, site.north))
      _ = outsider.post_call(accepting_group([guess, bos.value, guess], site.north))
      _ = outsider.post_call(
        Server.piles.update(site.north, Edit.of(north_settings, north_settings))
      )
    }

    // The links are for other people, since using one signs its member out.
    for (outsider, name) in [(site.bo, "dee"), (anonymous(), "eve")] {
      since = checkpoint()
      site.manager.send(Server.people.invite(name, "{name}@example.com", :hauler))
      outsider.send(Server.reset.set_password(mailed_code(name, since), "a-password"))
    }
  })
}

// Offers a load, and takes it to its fate. Returns the manager's book.
fn play_out(
  site: Yard,
  hauler: TestClient,
  offer: Offer,
  fate: Fate,
  partner: Seen<loads.Load>,
  reason: Str,
) -> Reply {
  id = hauler.send(Server.loads.offer(offer))
  if fate is :accepted | :delivered | :put_back | :canceled {
    site.manager.send(Server.decisions.accept(seen(hauler, id), site.north))
  }

  hidden = seen(hauler, id)
  match fate {
    :stuck | :waiting | :accepted => {}
    :suggested => {
      expect site.bo.send(Server.outlook.of_waiting()).get(partner.value.id)
        is some(:fits_in_group(2, _))
    }
    :grouped => site.manager.send(accepting_group(site.waiting(), site.north))
    :paired => site.manager.send(Server.decisions.accept_pair(hidden, partner, site.north))
    :chased | :escorted => {
      site.manager.send(Server.decisions.accept_pair(hidden, partner, site.north))
      site.weigh_in(partner.value.id)
    }
    :delivered => site.weigh_in(id, kg: 400)
    :put_back => {
      site.weigh_in(id)
      site.manager.send(Server.gate.put_back(site.booked(id)))
    }
    :declined => site.manager.send(Server.decisions.decline(hidden, reason))
    :canceled => hauler.send(Server.loads.cancel(hidden))
  }

  site.manager.post_call(Server.book.page(Query {}))
}

// List what a lower role may use after `except`, so that a route that's added later is refused too.
const only_for_admins = """
  /_calls/people/* except /_calls/people/list /_calls/people/invite /_calls/people/withdraw
  /_calls/people/set_disabled
  """

// This is called for each of two users, on one server. If the test can't make an export work, it
// prints a line to add here, and a release waits for that.
fn set_up_users(name: Str) -> Customer {
  (user, signed_out, admin) = (new_hauler(name), new_hauler("old-{name}"), signed_in("admin"))
  expect signed_out.post("/_calls/sign_out", "").status() == 204
  ((clerk, _), (leaver, leaver_id)) =
    (invited("clerk-{name}", :manager), invited("left-{name}", :manager))

  // Materials and piles are everyone's, so a user's name in one would be taken for a leak.
  material_id = admin.send(Server.materials.add(Details { name: "Grounds {name.size}", water: 55 }))
  pile_id = new_pile(admin, "Bay {name.size}", 1_000)
  loads = List.filled_by(9, _ => seen(user, offered(user, 100, material_id, note: "From {name}")))
  admin.send(Server.decisions.accept(loads[0], pile_id))
  admin.send(Server.decisions.accept_pair(loads[1], loads[2], pile_id))
  admin.send(accepting_group(loads[3..6].map(it => it.value), pile_id))
  admin.send(Server.gate.weigh_in(seen(user, loads[0].value.id), loads[0].value.portion))
  spare = admin.send(Server.piles.one(new_pile(admin, "Spare {name.size}", 1_000)))
  settings = Settings { name: spare.name, limits: spare.limits }
  _ = admin.send(Server.piles.update(spare.id, Edit.of(settings, settings)))
  admin.send(Server.piles.set_open(Seen.of(spare), false))
  Customer {
    people: [user],
    staff: [copy admin, copy clerk],  // They may see every user's data.
    staff_only: [
      "/_calls/history/*",
      "/_calls/gate/*",
      "/_calls/queue/*",
      "/_calls/decisions/*",
      "/_calls/people/*",
      "/_calls/materials/* except /_calls/materials/list",
      "/_calls/piles/* except /_calls/piles/list /_calls/piles/one",
    ],
    refused: [(signed_out, "/_calls/account/my_name"), (clerk, only_for_admins)],
    leavers: [(leaver, admin.new_call(Server.people.set_disabled(leaver_id, true)))],
  }
}
