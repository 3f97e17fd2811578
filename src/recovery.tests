import calls { Edit }
import random
import test_tabs { BrowserTab, css }
import server/scenarios { TestClient, wait }
import ../share/mix { Kilograms, Percent }
import ./decisions
import ./gate
import ./main { play }
import ./materials { Details }
import ./yard { accepting_group, march, new_pile, offered, Yard }

const limits = Limits { capacity: 2_000, driest: 50, wettest: 60 }
const scraps = Mix { kg: 400, water: 32_000 }

fn due(day: Int, kg: Kilograms, water: Percent) -> Coming {
  Coming { day: march(day), portion: Portion { kg, water } }
}

test "both ends of the range count, and a hundredth of a kilogram of water more doesn't" {
  (water, day) = each((19_999, 9), (20_000, 4), (24_000, 4), (24_001, 9))
  coming = [due(9, 1_000, 55), due(4, 100, 0)]
  expect forecast(Mix { kg: 300, water }, limits, coming) == :back_on(march(day))
}

test "a day that leaves the heap in range doesn't count if a later one overshoots" {
  coming = [due(2, 300, 20), due(3, 300, 20)]
  expect forecast(scraps, limits, coming) == :stays_out
  expect forecast(scraps, limits, coming + [due(8, 400, 80)]) == :back_on(march(8))
}

test "days are put in order across months and years" {
  (late, early) = (time.Date.of(2028, 1, 2) else never, time.Date.of(2027, 12, 31) else never)
  coming = [late, early].map(day => Coming { day, portion: Portion { kg: 150, water: 20 } })
  expect forecast(scraps, limits, coming) == :back_on(late)
}

test "with nothing on its way, a heap stays as it is" {
  expect forecast(scraps, limits, []) == :stays_out
  expect forecast(Mix {}, limits, []) is none
}

// The ticket's rule, followed through every day of March.
pub fn day_by_day(ground: Mix, coming: [Coming]) -> Forecast {
  var kg = ground.kg, water = ground.water, since: time.Date? = none
  for day in march(1).through(march(31)) {
    for load in coming {
      if load.day != day { continue }
      kg += load.portion.kg
      water += load.portion.kg * load.portion.water
    }

    since = if 50.0 <= F64(water) / F64(kg) <= 60.0 { since else day } else { none }
  }

  if since is some(day) { :back_on(day) } else { :stays_out }
}

// Round weights on few days make ties, and heaps at the very ends of the range.
fn drawn(edit dice: random.Rng) -> Coming {
  due(2 + dice.below(4), 100 * (1 + dice.below(4)), [20, 55, 80][dice.below(3)])
}

test "the day is the one that's found by going through the calendar" {
  var dice = random.new(each(0..20))
  for _ in 0..200 {
    ground = Mix {}.plus(Portion { kg: 100 * (1 + dice.below(4)), water: [20, 80][dice.below(2)] })
    coming = List.filled_by(dice.below(7), _ => drawn(edit dice))
    expect forecast(ground, limits, coming) == day_by_day(ground, coming)
  }
}

// Every answer that the calendar could give, whichever days `hidden` are for.
fn possible(ground: Mix, coming: [Coming], hidden: [Portion]) -> List<Forecast> {
  portion = hidden.first() else return [day_by_day(ground, coming)]
  march(1).through(march(6)).flat_map(day => {
    possible(ground, coming + [Coming { day, portion }], hidden[1..])
  })
}

// Some of `hidden` would leave this heap too wet, and some too dry.
fn could_be_either(heap: Mix, hidden: [Portion]) -> Bool {
  var heaps: List<Mix> = [heap]
  for portion in hidden { heaps = heaps + heaps.map(it => it.plus(portion)) }
  heaps.any(it => it.water > 60 * it.kg) and heaps.any(it => it.water < 50 * it.kg)
}

test "a hauler is told what's true whichever days the other loads are for, and nothing else" {
  var dice = random.new(each(0..10)), days_told = 0
  for _ in 0..500 {
    ground = Mix {}.plus(Portion { kg: 100 * (1 + dice.below(4)), water: [20, 80][dice.below(2)] })
    own = List.filled_by(dice.below(4), _ => drawn(edit dice))
    hidden = List.filled_by(1 + dice.below(2), _ => drawn(edit dice).portion)
    answers = possible(ground, own, hidden)
    if forecast(ground, limits, own, hidden) is some(told) {
      expect answers.all(it => it == told)
      if told is :back_on(_) { days_told += 1 }
    } else if answers.all(it => it == answers[0]) {
      // NOTES.md gives the one case in which a day is held back that could have been told.
      :back_on(day) = answers[0] else panic("everyone is told of a heap that stays out")
      expect could_be_either(
        ground.plus_all(own.filter(it => it.day < day).map(it => it.portion)),
        hidden,
      )
    }
  }

  expect days_told > 0
}

// ## The sentence

const wont = "The loads on their way won't bring it back in range."

// The yard and North's page, which someone keeps open.
data Screens { yard: BrowserTab, north: BrowserTab }

fn Screens.new(site: Yard, user: TestClient) -> Screens {
  Screens { yard: user.open_tab("/"), north: user.open_tab("/piles/{site.north}") }
}

// The sentence under "On the ground", which has to follow the first one of the warning too.
fn Screens.sentence(self) -> Text? {
  wait(2s)
  shown = @north.texts(css(".ground + .forecast")).first()
  if shown is some(sentence) {
    expect @yard.texts(css(".ground-warning p"))[0].contains("%. {sentence}")
    expect @yard.count(css(".forecast")) == 0
  } else {
    for tab in [@yard, @north] { expect not tab.screen().contains("back in range") }
  }

  shown
}

test "a manager and the hauler of the chips read their day, until they have come"
    with scenarios, test_tabs {
  play(() => {
    site = Yard()
    (wet, dry) = site.accepted_pair(scraps_day: 1, chips_day: 4)
    (office, cab) = (Screens(site, site.manager), Screens(site, site.bo))
    for screens in [office, cab] { expect screens.sentence() is none }

    site.weigh_in(wet)
    sentence = "It should be back in range on Thu, Mar 4."
    for screens in [office, cab] { expect screens.sentence() == sentence }
    warning = "North is too wet on the ground, at 80.0%. {sentence}"
    expect office.yard.texts(css(".alert p, .alert .load strong"))
      == ["{warning} On the way to it:", "300 kg Chips"]
    expect cab.yard.texts(css(".alert")) == [warning]

    site.weigh_in(dry)
    for screens in [office, cab] { expect screens.sentence() is none }
  })
}

test "a hauler isn't told the day of someone else's chips, even once it has come or passed"
    with scenarios, test_tabs {
  days = each(0, 3, 4)
  play(() => {
    site = Yard()
    site.weigh_in(site.accepted_pair(scraps_day: 1, chips_day: 4).0)
    wait(24h * days)
    cab = Screens(site, site.ann)
    expect cab.sentence() is none
    expect cab.yard.texts(css(".alert")) == ["North is too wet on the ground, at 80.0%."]
  })
}

test "a hauler reads their own load's day, unless someone else's load could move it"
    with scenarios, test_tabs {
  anns_day = each(2, 4, 9)
  play(() => {
    site = Yard()
    site.weigh_in(site.accepted_pair(scraps_day: 1, chips_day: 4).0)
    (bos, anns) = (Screens(site, site.bo), Screens(site, site.ann))
    sentence = "It should be back in range on Thu, Mar 4."

    // The heap needs the chips, and with them it's at most 60%, whichever of these have come.
    for (kg, material) in [(400, site.grounds), (200, site.scraps)] {
      _ = site.accepted(kg, material, anns_day)
      expect bos.sentence() == sentence and anns.sentence() is none
    }

    // Now it would be too wet if the scraps came before the grounds, and Bo may not know.
    _ = site.accepted(1, site.scraps, anns_day)
    expect bos.sentence() is none
    expect Screens(site, site.manager).sentence() == sentence
  })
}

test "loads count by their days, and a heap at the very end of its range is back"
    with scenarios, test_tabs {
  play(() => {
    site = Yard()
    wet = offered(site.ann, 600, site.scraps, day: 1)
    for (kg, day) in [(100, 5), (200, 2), (100, 3)] { _ = offered(site.bo, kg, site.chips, day) }
    site.manager.send(accepting_group(site.waiting(), site.north))
    office = Screens(site, site.manager)
    site.weigh_in(wet)
    expect office.sentence() == "It should be back in range on Wed, Mar 3."
    site.weigh_in(wet, kg: 601)
    expect office.sentence() == "It should be back in range on Fri, Mar 5."
  })
}

test "the heap has to stay in range, and is judged only at the end of each day"
    with scenarios, test_tabs {
  (last_day, expected) = each((8, "Mon, Mar 8"), (3, "Tue, Mar 2"))
  are_chips_first = each(false, true)
  play(() => {
    site = Yard()
    first = offered(site.ann, 400, site.scraps, day: 1)
    _ = offered(site.bo, 300, site.chips, day: 2)
    if not are_chips_first { _ = offered(site.ann, 400, site.scraps, day: 3) }
    _ = offered(site.bo, 300, site.chips, day: last_day)
    if are_chips_first { _ = offered(site.ann, 400, site.scraps, day: 3) }
    site.manager.send(accepting_group(site.waiting(), site.north))
    site.weigh_in(first)
    expect Screens(site, site.manager).sentence() == "It should be back in range on {expected}."

    // From "Tue, Mar 2", Bo could work out that Ann's scraps come with his second load.
    for hauler in [site.ann, site.bo] { expect Screens(site, hauler).sentence() is none }
  })
}

test "everyone is told if the loads on their way aren't enough" with scenarios, test_tabs {
  play(() => {
    site = Yard()
    (wet, dry) = site.accepted_pair(scraps_day: 1, chips_day: 4)
    (office, cab) = (Screens(site, site.manager), Screens(site, site.ann))
    site.weigh_in(wet, kg: 700)
    for screens in [office, cab] { expect screens.sentence() == wont }

    further = offered(site.bo, 100, site.chips, day: 5)
    site.manager.send(Server.decisions.accept(site.booked(further), site.north))
    expect office.sentence() == "It should be back in range on Fri, Mar 5."
    expect cab.sentence() is none

    site.manager.send(Server.gate.put_back(site.booked(further)))
    for screens in [office, cab] { expect screens.sentence() == wont }

    site.bo.send(Server.loads.cancel(site.booked(dry)))
    for screens in [office, cab] { expect screens.sentence() is none }
    expect office.north.texts(css(".pile .badge")) == ["Flagged: too wet"]
  })
}

test "only the pile's own loads count, at the figures that they were accepted at"
    with scenarios, test_tabs {
  play(() => {
    site = Yard()
    site.weigh_in(site.accepted_pair(scraps_day: 1, chips_day: 4).1)
    office = Screens(site, site.manager)
    today = "It should be back in range today."
    expect office.sentence() == today
    expect office.yard.texts(css(".alert p"))
      == ["North is too dry on the ground, at 20.0%. {today} On the way to it:"]

    _ = offered(site.bo, 500, site.chips, day: 9)
    expect office.sentence() == today

    other = offered(site.bo, 500, site.grounds, day: 9)
    south = new_pile(site.manager, "South", 2_000)
    site.manager.send(Server.decisions.accept(site.booked(other), south))
    expect office.sentence() == today

    listed = Details { name: "Scraps", water: 80 }
    editing = Edit.of(listed, Details { ..listed, water: 95 })
    _ = site.manager.send(Server.materials.update(site.scraps, editing))
    expect office.sentence() == today
  })
}

test "an overdue load keeps its day, on screens that are open at midnight"
    with scenarios, test_tabs {
  set_time_limit(3m)
  today = "It should be back in range today."
  (day, before, after) = each(
    (4, "It should be back in range on Thu, Mar 4.", today),
    (5, today, "It should have been back in range on Thu, Mar 4."),
  )
  play(() => {
    site = Yard()
    site.weigh_in(site.accepted_pair(scraps_day: 1, chips_day: 4).0)
    wait(24h * (day - 2) + 14h + 55m)
    office = Screens(site, site.manager)
    expect office.sentence() == before
    wait(10m)
    expect office.sentence() == after
  })
}

test "each marked pile has its own sentence, which follows its range" with scenarios, test_tabs {
  play(() => {
    site = Yard()
    site.weigh_in(site.accepted_pair(scraps_day: 1, chips_day: 4).0)
    south = new_pile(site.manager, "South", 500)
    (wet, dry) = (offered(site.ann, 80, site.scraps, day: 9), offered(site.bo, 60, site.chips))
    site.manager.send(Server.decisions.accept_pair(site.booked(wet), site.booked(dry), south))
    site.weigh_in(dry)
    office = Screens(site, site.manager)
    expect office.yard.texts(css(".alert p")) == [
      "North is too wet on the ground, at 80.0%. It should be back in range on Thu, Mar 4. On the way to it:",
      "South is too dry on the ground, at 20.0%. It should be back in range on Tue, Mar 9. On the way to it:",
    ]

    for (wettest, expected) in [("54", some(wont)), ("80", none)] {
      office.north.click("Settings")
      office.north.type("Highest moisture (%)", wettest)
      office.north.click("Save")
      expect office.north.texts(css(".forecast")).first() == expected
    }
  })
}
