import random
import test_tabs { css }
import server/scenarios { wait }
import ../share/mix { Capacity, Kilograms, Limits }
import ./decisions
import ./history
import ./loads
import ./main { play }
import ./samples { chips, open_pile, scraps }
import ./yard { new_pile, offered, seen, Yard }

test "four vans and a truck are suggested, as far as there's room" {
  four = scraps([1_600, 1_400, 1_900, 900])
  five = four + chips([4_500])
  expect suggest(open_pile(), four) is none and suggest(open_pile(), []) is none
  expect suggest(open_pile(), five) == [0, 1, 2, 3, 4]
  expect suggest(open_pile(9_400), five) == [0, 1, 2, 4]
  expect suggest(open_pile(9_399), five) is none
}

test "in a tie, the load that has waited longest wins" {
  queue = chips([9_000, 3_000, 3_000]) + scraps([1_500, 1_500, 1_500])
  expect suggest(open_pile(10_000), queue) == [1, 3, 4, 5]

  // Here that load is a wet one, and the group has the later chips.
  expect suggest(open_pile(1_000), scraps([560, 40, 510]) + chips([450, 400])) == [0, 1, 4]
}

test "a wet load that would leave the pile too wet is passed over" {
  expect suggest(open_pile(), scraps([1_000, 3_000, 600, 400]) + chips([1_000])) == [0, 2, 3, 4]
  expect suggest(open_pile(), scraps([1_000, 3_000, 600, 401]) + chips([1_000])) == [0, 2, 4]
}

test "a flagged pile may be brought back by dry loads alone, or by wet ones" {
  too_wet = open_pile(held: Mix { kg: 1_000, water: 70_000 })
  expect suggest(too_wet, chips([100, 100])) is none
  expect suggest(too_wet, chips([100, 100, 100])) == [0, 1, 2]
  too_dry = open_pile(held: Mix { kg: 1_000, water: 40_000 })
  expect suggest(too_dry, scraps([150, 150, 150])) == [0, 1, 2]
}

test "a group stops at thirty loads" {
  queue = scraps(List.filled(40, 100)) + chips([2_500])
  expect suggest(open_pile(), queue) == List.filled_by(29, i => i) + [40]
}

test "only eight dry loads are tried, not counting any that there's no room for" {
  grounds = List.filled(9, Portion { kg: 10, water: 60 })
  expect suggest(open_pile(1_000), chips([1_001]) + grounds) == [1, 2, 3, 4, 5, 6, 7, 8]
  expect suggest(open_pile(1_000), chips([1_000]) + grounds) == [1, 2, 3, 4, 5, 6, 7]
}

// ## In the queue

const summary = css(".group hgroup > *, .group .verdict")

test "a manager accepts a suggested group, and each of its loads is then on its own"
    with scenarios, test_tabs {
  play(() => {
    site = Yard()
    (south_id, _) = (site.only_south(), site.offer_four())
    tab = site.manager.open_tab("/queue")
    expect not tab.is_visible("Suggested groups")

    truck = offered(site.bo, 4_500, site.chips, day: 4)
    wait(5s)
    expect tab.texts(summary) == [
      "5 loads for South",
      "10,300 kg · Tue, Mar 2 to Thu, Mar 4",
      "Accept for South ends at 53.8%",
    ]
    expect tab.texts(css(".group .load strong")) == [
      "1,600 kg Scraps", "1,400 kg Scraps", "1,900 kg Scraps", "900 kg Scraps", "4,500 kg Chips",
    ]

    tab.click("Accept the group for South")
    expect tab.is_visible("Nothing is waiting.") and tab.is_visible("All 5 accepted for South.")
    lines = site.manager.send(Server.history.of_pile(south_id))
    expect lines.map(line => line.what) == ["Accepted by Admin", "Opened by Admin"]
    expect lines[0].loads.split_text(", with ").list() == [
      "1,600 kg Scraps at 80% from ann",
      "1,400 kg Scraps at 80% from ann",
      "1,900 kg Scraps at 80% from ann",
      "900 kg Scraps at 80% from ann",
      "4,500 kg Chips at 20% from bo",
    ]

    site.bo.send(Server.loads.cancel(seen(site.bo, truck)))
    expect site.ann.send(Server.loads.mine()).count(load => load.stage is :accepted) == 4
    tab.click("Yard")
    expect tab.texts(css(".pile .badge, .reading p, .reading div > small"))
      == ["Flagged: too wet", "80.0% moisture", "5,800 of 40,000 kg"]
  })
}

test "each open pile has its own suggestion, beside the pairs" with scenarios, test_tabs {
  play(() => {
    site = Yard()
    _ = (
      site.only_south(),
      new_pile(site.manager, "Tiny", 900),
      new_pile(site.manager, "West", 2_700),
    )
    for (kg, day) in [(1_000, 5), (3_000, 20), (600, 3), (400, 9)] {
      _ = offered(site.ann, kg, site.scraps, day)
    }

    _ = offered(site.bo, 1_000, site.chips, day: 4)
    tab = site.manager.open_tab("/queue")
    expect tab.texts(summary) == [
      "4 loads for South", "3,000 kg · Wed, Mar 3 to Tue, Mar 9", "Accept for South ends at 60.0%",
      "3 loads for West", "2,600 kg · Wed, Mar 3 to Fri, Mar 5", "Accept for West ends at 56.9%",
    ]
    expect tab.texts(css(".pair .load strong")) == ["1,000 kg Scraps", "1,000 kg Chips"]

    tab.click("Accept the group for West")
    expect tab.count(css(".group")) == 0 and tab.is_visible("56.9% · room for 100 kg")
  })
}

test "a manager adjusts a suggestion, and accepts what's left" with scenarios, test_tabs {
  play(() => {
    site = Yard()
    _ = (site.only_south(), site.offer_five())
    tab = site.manager.open_tab("/queue")
    tab.click("Adjust the group for South")
    expect tab.count(css(".bench input:checked")) == 5
    for kg in ["900", "1,900"] { tab.click("Try {kg} kg Scraps") }
    expect tab.texts(css(".trial .badge")) == ["44.0%, too dry"] and tab.is_disabled("Accept all 3")
    tab.click("Try 1,900 kg Scraps")
    expect tab.texts(css(".trial .badge")) == ["51.3%, in range"]
    tab.click("Accept all 4")
    expect tab.is_visible("9,400 of 40,000 kg")

    tab.visit("/queue")
    expect tab.texts(css(".load strong")) == ["900 kg Scraps"]
    expect tab.texts(css(".verdict")) == ["Accept for South ends at 53.8%"]
  })
}

test "Adjust ticks the suggested loads once, and none if one has just changed"
    with scenarios, test_tabs {
  play(() => {
    site = Yard()
    (_, ids) = (site.only_south(), site.offer_five())
    _ = offered(site.ann, 9_000, site.scraps)
    tab = site.manager.open_tab("/queue")
    tab.click("Adjust the group for South")
    expect tab.count(css(".bench input:checked")) == 5 and not tab.is_checked("Try 9,000 kg Scraps")
    tab.click("Yard")
    tab.click("South")
    expect tab.count(css(".bench input:checked")) == 0

    tab.visit("/queue")
    tab.set_network(:offline)
    site.ann.send(Server.loads.cancel(seen(site.ann, ids[3])))
    tab.click("Adjust the group for South")
    tab.set_network(:ok)
    wait(15s)
    expect tab.count(css(".bench input:checked")) == 0
    expect tab.has_text(css(".bench .alert"), "A load that you ticked has changed")
  })
}

test "loads that were to be adjusted for a pile that has just closed aren't ticked for another"
    with scenarios, test_tabs {
  play(() => {
    site = Yard()
    _ = new_pile(site.manager, "South", 1_000)
    for _ in 0..3 { _ = offered(site.ann, 100, site.grounds) }
    tab = site.manager.open_tab("/queue")
    tab.set_network(:offline)
    site.set_open(false)
    tab.click("Adjust the group for North")
    tab.set_network(:ok)
    wait(15s)
    expect tab.is_visible("Reopen")
    tab.click("Yard")
    tab.click("South")
    expect tab.count(css(".bench input")) == 3 and tab.count(css(".bench input:checked")) == 0
  })
}

test "if a suggestion changes under a manager's finger, the new one isn't accepted unseen"
    with scenarios, test_tabs {
  has_heard = each(true, false)
  play(() => {
    site = Yard()
    (_, ids) = (site.only_south(), site.offer_five())
    tab = site.manager.open_tab("/queue")
    if not has_heard {
      tab.set_network(:late_request(2s))
      tab.click("Accept the group for South")
    }

    site.ann.send(Server.loads.cancel(seen(site.ann, ids[3])))
    wait(15s)
    expect tab.has_text(css("body"), "That load has been canceled by its hauler.") == not has_heard

    // The first press since the card changed is stopped, so that they can look at it.
    tab.click("Accept the group for South")
    wait(15s)
    expect site.waiting().size == 4
    expect tab.texts(summary) == [
      "4 loads for South",
      "9,400 kg · Tue, Mar 2 to Thu, Mar 4",
      "Accept for South ends at 51.3%",
    ]

    tab.click("Accept the group for South")
    wait(15s)
    expect site.waiting().is_empty()
  })
}

test "a group can lift a flag, and its loads' previews then follow the ground"
    with scenarios, test_tabs {
  play(() => {
    site = Yard()
    (south_id, id) = (site.only_south(), offered(site.ann, 1_000, site.grounds))
    site.manager.send(Server.decisions.accept(site.booked(id), south_id))
    site.weigh_in(id, water: 70)
    for _ in 0..2 { _ = offered(site.bo, 100, site.chips) }
    tab = site.manager.open_tab("/queue")
    expect tab.texts(css(".tiles .badge")) == ["Flagged: too wet"] and tab.texts(summary).is_empty()

    _ = offered(site.bo, 100, site.chips)
    wait(5s)
    expect tab.texts(summary)
      == ["3 loads for South", "300 kg · Tue, Mar 2", "Accept for South ends at 58.5%"]
    tab.click("Accept the group for South")
    expect tab.texts(css(".tiles .badge")) == ["Too wet on the ground"]

    tab.click("Gate")
    for preview in [
      "South will be too wet on the ground, at 65.5%.",
      "South will be too wet on the ground, at 61.7%.",
      "South will be in balance, at 58.5%.",
    ] {
      tab.click(css(".loads li:first-child button", text: "Weigh in"))
      expect tab.texts(css("dialog .alert")) == [preview]
      tab.click("Record it")
    }
  })
}

test "a suggestion of thirty has the loads that have waited longest, and can be accepted"
    with scenarios, test_tabs {
  play(() => {
    site = Yard()
    _ = site.only_south()
    site.offer_forty_one()
    (queue, tab) = (site.waiting(), site.manager.open_tab("/queue"))
    expect tab.texts(summary)
      == ["30 loads for South", "5,400 kg · Tue, Mar 2", "Accept for South ends at 52.2%"]
    tab.click("Accept the group for South")
    expect site.waiting() == queue[29..40]
  })
}

// ## Against a plain model, which follows the rule's words and adds each mix up from scratch

fn weight(queue: [Portion], group: [Int]) -> Int { group.sum(i => Int(queue[i].kg)) }

fn moisture(pile: Pile, queue: [Portion], group: [Int]) -> F64 {
  water = pile.held.water + group.sum(i => queue[i].kg * queue[i].water)
  F64(water) / F64(pile.held.kg + weight(queue, group))
}

pub fn plainly_suggested(pile: Pile, queue: [Portion]) -> List<Int>? {
  room = pile.limits.capacity - pile.held.kg
  (driest, wettest) = (F64(pile.limits.driest), F64(pile.limits.wettest))
  everyone = List.filled_by(queue.size, i => Int(i))
  light = everyone.filter(i => queue[i].kg <= room)
  wet = light.filter(i => F64(queue[i].water) > wettest)
  dry = light.filter(i => not wet.has(i))

  var choices: List<List<Int>> = [[]]
  for load in dry[..min(dry.size, 8)] { choices += choices.map(choice => choice + [load]) }

  candidates = choices.map(choice => {
    var group = copy choice
    for load in wet {
      more = group + [load]
      if more.size <= 30
          and weight(queue, more) <= room
          and moisture(pile, queue, more) <= wettest {
        group = more
      }
    }

    group.sorted()
  })

  var left = candidates.filter(group => {
    group.size >= 3
      and weight(queue, group) <= room
      and driest <= moisture(pile, queue, group) <= wettest
  })

  heaviest = try left.map(group => weight(queue, group)).max()
  left.retain(group => weight(queue, group) == heaviest)
  for load in everyone {
    if left.any(group => group.has(load)) { left.retain(group => group.has(load)) }
  }

  left[0]
}

test "the suggestion is the one that a plain model gives" {
  set_time_limit(3m)
  var dice = random.new(each(0..8))
  var sizes = List<Int>()
  for _ in 0..60 {
    // Few weights, so that ties are common, and water contents on both sides of each limit.
    waters: [Int] = [0, 20, 20, 49, 50, 60, 61, 80, 80, 80, 80, 100]
    heaviest = [4, 40][dice.below(2)]
    queue = List.filled_by(dice.below(90), _ => Portion {
      kg: [1, 1, 2, 3, 5, heaviest][dice.below(6)],
      water: waters[dice.below(waters.size)],
    })

    kg = dice.below(2) * dice.below(30)
    pile = open_pile(kg + 1 + dice.below(250), Mix { kg, water: kg * dice.below(101) })
    expected = plainly_suggested(pile, queue)
    expect suggest(pile, queue).map(group => group.map(place => Int(place))) == expected
    sizes.push(expected?.size else 0)
  }

  expect sizes.has(0) and sizes.has(30)
}
