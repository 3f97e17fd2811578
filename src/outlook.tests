import calls { Edit, Seen }
import random
import test_tabs { css }
import server/scenarios { wait }
import ./decisions
import ./grouping { plainly_suggested }
import ./loads
import ./main { play }
import ./materials { Details, Material }
import ./queue
import ./yard { accepting_group, new_pile, offered, seen, Yard }

test "a hauler learns a load's chances while typing it" with scenarios, test_tabs {
  play(() => {
    site = Yard()
    _ = site.accepted(1_000, site.grounds)
    _ = offered(site.ann, 50, site.chips)
    tab = site.bo.open_tab("/loads?material={site.scraps}")
    for (kg, expected) in [
      ("250", "North could take it now."),
      ("350", "North could take it along with the 50 kg Chips in the queue."),
      ("450", "It would fit with a partner: 100–550 kg Chips."),
      ("1000", "No pile could take it, even with a second load. A lighter one may fit."),
      ("1001", "No open pile has room for it."),
    ] {
      tab.type("Weight (kg)", kg)
      expect tab.texts(css("form .outlook")) == [expected]
    }
  })
}

test "the yard asks for a partner for a stuck load, until another hauler offers one"
    with scenarios, test_tabs {
  play(() => {
    site = Yard()
    _ = offered(site.ann, 400, site.scraps)
    (anns, bos, office) =
      (site.ann.open_tab("/loads"), site.bo.open_tab("/"), site.manager.open_tab("/queue"))
    needs = "It would fit with a partner: 200–400 kg Chips or 1,600 kg Grounds."
    expect anns.is_visible(needs) and office.is_visible(needs)
    expect bos.texts(css(".unmatched strong")) == ["400 kg Scraps"]

    bos.click("Offer 200–400 kg Chips")
    bos.type("Weight (kg)", "200")
    bos.click("Offer it")
    bos.click("Yard")
    wait(5s)
    expect not bos.is_visible("Waiting for a partner")
    expect anns.is_visible("North could take it along with the 200 kg Chips in the queue.")
  })
}

test "a load isn't taken for its own partner, and another hauler isn't sent its outlook"
    with scenarios {
  play(() => {
    site = Yard()
    (_, chips) = site.accepted_pair()
    site.bo.send(Server.loads.cancel(seen(site.bo, chips)))
    half_enough = offered(site.bo, 100, site.chips)
    expect site.bo.send(Server.outlook.of_waiting()).get(half_enough) is some(:needs(_))
    expect site.ann.send(Server.outlook.unmatched()).map(load => load.kg) == [100]
    expect site.ann.send(Server.outlook.of_waiting()).size == 0
  })
}

test "a paused material isn't asked for" with scenarios, test_tabs {
  play(() => {
    site = Yard()
    _ = (site.accepted(1_000, site.grounds), offered(site.bo, 300, site.scraps))
    site.pause_chips()
    tab = site.ann.open_tab("/")
    expect tab.texts(css(".wanted li")) == ["Scraps up to 250 kg", "Grounds up to 1,000 kg"]
    expect tab.texts(css(".unmatched a")) == ["Offer 200–700 kg Grounds"]
    expect not tab.has_text(css("main"), "Chips")
  })
}

test "a partner is sized for the pile that needs the least of it" with scenarios {
  play(() => {
    site = Yard()
    _ = new_pile(site.manager, "South", 1_000, driest: 60, wettest: 70)
    :needs(wishes) =
      site.bo.send(Server.outlook.of_offer(Portion { kg: 400, water: 80 })) else never
    expect wishes.map(it => (it.material, it.amount.least, it.amount.most))
      == [("Chips", 80, 200), ("Grounds", 267, 600)]
  })
}

test "a partner at either end of the advised weights is accepted, and one just outside isn't"
    with scenarios {
  (kg, is_accepted) = each((199, false), (200, true), (400, true), (401, false))
  play(() => {
    site = Yard()
    scraps = seen(site.ann, offered(site.ann, 400, site.scraps))
    wish = site.bo.send(Server.outlook.unmatched())[0].one_of[0]
    expect wish.amount == Amount { least: 200, most: 400 }
    partner = seen(site.bo, offered(site.bo, kg, wish.material_id))
    accepting = Server.decisions.accept_pair(scraps, partner, site.north)
    if is_accepted {
      site.manager.send(accepting)
    } else {
      expect site.manager.send(accepting) fails e and e.message.starts_with("North would be too")
    }
  })
}

test "four vans stop waiting for a partner when a truck makes a group of them"
    with scenarios, test_tabs {
  play(() => {
    site = Yard()
    _ = (site.only_south(), site.offer_four())
    (anns, bos) = (site.ann.open_tab("/loads"), site.bo.open_tab("/"))
    expect bos.texts(css(".unmatched strong"))
      == ["1,600 kg Scraps", "1,400 kg Scraps", "1,900 kg Scraps", "900 kg Scraps"]

    in_group: Text = "South could take it along with 4 other loads in the queue."
    bos.click("Chips")
    bos.type("Weight (kg)", "4500")
    bos.type("Day", "2027-03-04")
    expect bos.texts(css("form .outlook")) == [in_group]
    bos.click("Offer it")
    bos.click("Yard")
    wait(5s)
    expect not bos.is_visible("Waiting for a partner")
    expect anns.texts(css(".hint")) == List.filled(4, in_group)
    expect not anns.screen().contains("bo ·") and not anns.screen().contains("Mar 4")
    expect site.manager.open_tab("/queue").texts(css(".hint")) == List.filled(5, in_group)
  })
}

test "a partner is named before a group, and a load that was passed over is told what would fit"
    with scenarios, test_tabs {
  play(() => {
    site = Yard()
    _ = site.only_south()
    for kg in [1_000, 3_000, 600, 400] { _ = offered(site.ann, kg, site.scraps) }
    _ = offered(site.bo, 1_000, site.chips)
    expect site.manager.open_tab("/queue").texts(css(".hint")) == [
      "South could take it along with the 1,000 kg Chips in the queue.",
      "It would fit with a partner: 1,500–3,000 kg Chips or 12,000–37,000 kg Grounds.",
      "South could take it along with 3 other loads in the queue.",
      "South could take it along with 3 other loads in the queue.",
      "South could take it along with the 1,000 kg Scraps in the queue.",
    ]
    expect site.bo.send(Server.outlook.unmatched()).map(load => load.kg) == [3_000]
  })
}

test "a load is told of the oldest pile whose group it's in, and a typed one comes last"
    with scenarios {
  play(() => {
    site = Yard()
    _ = (site.only_south(9_400), new_pile(site.manager, "East", 10_300))
    ids = site.offer_five()
    outlooks = site.ann.send(Server.outlook.of_waiting())
    expect outlooks.get(ids[0]) == :fits_in_group(3, "South")
    expect outlooks.get(ids[3]) == :fits_in_group(4, "East")

    // Ann's own 900 kg has waited longer, and takes the last of East's room.
    expect site.bo.send(Server.outlook.of_offer(Portion { kg: 900, water: 80 })) is :needs(_)
  })
}

// ## Against a plain model, which tries every weight
// The claims don't cover which piles, loads and materials the advice is given, or its order.

fn plainly_takes(pile: Pile, portions: [Portion]) -> Bool {
  kg = pile.held.kg + portions.sum(it => Int(it.kg))
  moisture = F64(pile.held.water + portions.sum(it => it.kg * it.water)) / F64(kg)
  pile.is_open
    and kg <= pile.limits.capacity
    and F64(pile.limits.driest) <= moisture <= F64(pile.limits.wettest)
}

// The site, as its manager sees it.
data Plain { piles: List<Pile>, materials: List<Material>, queue: List<loads.Load> }

fn Plain.new(site: Yard) -> Plain {
  Plain {
    piles: site.manager.send(Server.piles.list()),
    materials: site.manager.send(Server.materials.list()),
    queue: site.manager.send(Server.queue.waiting()),
  }
}

fn Plain.outlook(self, portion: Portion, id: Str) -> Outlook {
  fitting = @piles.filter(pile => plainly_takes(pile, [portion]))
  if not fitting.is_empty() { return :fits(fitting.map(pile => Text(pile.name))) }

  for other in @queue.filter(load => load.id != id) {
    pile = @piles.first_where(it => plainly_takes(it, [portion, other.portion])) else continue
    return :fits_with(other.material, other.portion.kg, pile.name)
  }

  var portions = @queue.map(load => load.portion)
  place = @queue.find_where(load => load.id == id) else portions.size
  if place == portions.size { portions.push(portion) }
  for pile in @piles.filter(it => it.is_open) {
    group = plainly_suggested(pile, portions) else continue
    if group.has(place) { return :fits_in_group(group.size - 1, pile.name) }
  }

  var wishes = @materials.filter_map(material => @wish(portion, material))
  wishes.sort_by(wish => (wish.amount.least, wish.material_id[..]))
  wishes.truncate(3)
  if not wishes.is_empty() { return :needs(wishes) }

  has_room = @piles.any(pile => pile.is_open and pile.held.kg + portion.kg <= pile.limits.capacity)
  if has_room { :no_match } else { :no_room }
}

fn Plain.groups(self) -> List<queue.Group> {
  @piles.filter(it => it.is_open).filter_map(pile => {
    group = try plainly_suggested(pile, @queue.map(load => load.portion))
    some(queue.Group { pile, loads: group.map(i => @queue[i]) })
  })
}

fn Plain.wish(self, portion: Portion, material: Material) -> Wish? {
  Details { name, water, is_taken } = material.details
  if not is_taken { return none }

  var amounts = List<Amount>()
  for pile in @piles {
    weights = List
      .filled_by(pile.limits.capacity, i => i + 1)
      .filter(kg => plainly_takes(pile, [portion, Portion { kg, water }]))
    if (weights.first(), weights.last()) is (some(least), some(most)) {
      amounts.push(Amount { least, most })
    }
  }

  Wish { material_id: material.id, material: name, amount: try amounts.min_by(it => it.least) }
}

// The server may refuse the step, as when a load doesn't fit.
fn take_a_step(site: Yard, plain: Plain, edit dice: random.Rng) {
  (pile, material) =
    (plain.piles[dice.below(plain.piles.size)], plain.materials[dice.below(plain.materials.size)])
  load = Seen.of(plain.queue[dice.below(plain.queue.size)])
  edited = Details { ..material.details, water: dice.below(101), is_taken: dice.below(2) == 0 }
  reply = match dice.below(6) {
    0 => site.ann.post_call(Server.loads.cancel(load))
    1 => site.manager.post_call(Server.decisions.decline(load, ""))
    2 => site.manager.post_call(Server.piles.set_open(Seen.of(pile), not pile.is_open))
    3 => site.manager.post_call(
      Server.materials.update(material.id, Edit.of(material.details, edited))
    )
    else => site.manager.post_call(Server.decisions.accept(load, pile.id))
  }

  expect reply.status() < 500
}

test "haulers get the advice that a plain model gives, as the site changes" with scenarios {
  set_time_limit(3m)
  seed = each(0..12)
  play(() => {
    site = Yard()
    var dice = random.new(seed)
    site.set_open(false)
    _ = (
      new_pile(site.manager, "East", 60),
      new_pile(site.manager, "West", 40, driest: 55, wettest: 70),
    )
    for (name, water) in [("Leaves", 35), ("Straw", 12)] {
      _ = site.manager.send(Server.materials.add(Details { name, water }))
    }

    // Mostly scraps, so that more than eight loads are often stuck.
    for i in 0..18 {
      material = match i {
        3 => site.chips
        5 | 9 => site.grounds
        else => site.scraps
      }

      _ = offered(site.ann, 1 + dice.below(45), material)
    }

    for _ in 0..16 {
      plain = Plain(site)
      typed = Portion { kg: 1 + dice.below(65), water: dice.below(101) }
      expect site.bo.send(Server.outlook.of_offer(typed)) == plain.outlook(typed, "")

      outlooks = Map.of(plain.queue, load => (load.id, plain.outlook(load.portion, load.id)))
      expect site.ann.send(Server.outlook.of_waiting()) == outlooks

      var stuck = plain.queue.filter_map(load => {
        some(:needs(one_of)) = outlooks.get(load.id) else return none
        some(Unmatched { material: load.material, kg: load.portion.kg, one_of })
      })

      stuck.truncate(8)
      expect site.bo.send(Server.outlook.unmatched()) == stuck
      expect site.manager.send(Server.queue.groups()) == plain.groups()
      take_a_step(site, plain, edit dice)
    }
  })
}

test "the yard doesn't deny a group that the suggestion has missed" with scenarios, test_tabs {
  play(() => {
    site = Yard()
    for _ in 0..8 { _ = offered(site.ann, 10, site.grounds) }
    for _ in 0..4 { _ = offered(site.ann, 250, site.scraps) }
    _ = offered(site.ann, 900, site.chips)
    yard = site.bo.open_tab("/")
    expect yard.texts(css(".unmatched strong"))
      == List.filled(4, Text("250 kg Scraps")) + ["900 kg Chips"]
    expect yard.texts(css("section hgroup > *"))
      == ["Waiting for a partner", "No partner or group has been found for these loads yet."]
    advice = "It would fit with a partner: 125–250 kg Chips or 1,000–1,750 kg Grounds."
    expect site.ann.open_tab("/loads").texts(css(".hint")).count(it => it == advice) == 4

    office = site.manager.open_tab("/piles/{site.north}")
    for row in 9..=13 { office.click(css(".bench li:nth-child({row}) input")) }
    office.click("Accept all 5")
    expect office.texts(css(".reading p, .reading div > small"))
      == ["51.6% moisture", "1,900 of 2,000 kg"]
  })
}

// Whether a sentence can be true of a load that some group would get onto a pile. It may say what
// would work, or what has been found, but not what's impossible or needed.
fn leaves_group_open(sentence: Str) -> Bool {
  sentence.starts_with("North could take it ")
    or sentence.starts_with("It would fit with ")
    or sentence.contains(" has been found ")
}

test "no screen rules out a load that's in a group which fits, whether or not that's suggested"
    with scenarios, test_tabs {
  seed = each(0..12)
  play(() => {
    site = Yard()
    var dice = random.new(seed)

    // From eight of these on, the suggestion never gets as far as the chips.
    for _ in 0..(6 + dice.below(5)) { _ = offered(site.bo, 1 + dice.below(20), site.grounds) }
    vans = List.filled_by(2 + dice.below(4), _ => 150 + dice.below(70))
    truck = vans.sum() * (55 + dice.below(25)) / 100
    group =
      vans.map(kg => offered(site.ann, kg, site.scraps)) + [offered(site.ann, truck, site.chips)]

    (anns, office) = (site.ann.open_tab("/loads"), site.manager.open_tab("/queue"))
    expect anns.count(css(".hint")) == group.size
    said = anns.texts(css(".hint"))
      + office.texts(css(".hint"))
      + site.bo.open_tab("/").texts(css("section hgroup p"))
    site.manager.send(accepting_group(site.waiting().filter(it => group.has(it.id)), site.north))
    expect said.filter(sentence => not leaves_group_open(sentence)) == []
  })
}
