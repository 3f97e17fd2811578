// Plays random days at the yard against a plain model, which adds each pile up from scratch.
import calls { ExportCall, Seen }
import random
import test_tabs { css }
import extra/data_table { Query }
import server/scenarios
import ../share/mix { Mix, Portion }
import ./book
import ./decisions
import ./gate
import ./loads
import ./main { play }
import ./recovery { Coming, day_by_day, Forecast }
import ./yard { accepting_group, march, offered, Yard }

data Plain {
  id: Text,
  as_offered: (Int, Int),
  kg: Int,
  water: Int,
  day: Int,
  stage: Stage = :waiting,
}

type Step = accept | accept_pair | accept_group | cancel | put_back | weigh_in

fn total(model: [Plain]) -> Mix {
  placed = model.filter(it => it.stage is :accepted | :delivered)
  Mix { kg: placed.sum(it => it.kg), water: placed.sum(it => it.kg * it.water) }
}

fn delivered(model: [Plain]) -> Mix { total(model.filter(it => it.stage is :delivered)) }

// Returns the loads as the step would leave them, or none if it should be refused.
fn predict(before: [Plain], step: Step, picked: [Int], weighed: Portion) -> List<Plain>? {
  (one, other) = (picked[0], picked[1])
  var after: List<Plain> = copy before
  match (step, before[one].stage) {
    (:accept, :waiting) => after[one].stage = :accepted
    (:accept_pair, :waiting) if one != other and before[other].stage is :waiting => {
      after[one].stage = :accepted
      after[other].stage = :accepted
    }
    (:accept_group, _) => {
      for load in picked {
        if after[load].stage is not :waiting { return none }
        after[load].stage = :accepted
      }
    }
    (:cancel, :waiting | :accepted) => after[one].stage = :canceled
    (:put_back, :accepted | :delivered) => {
      (kg, water) = before[one].as_offered
      after[one] = Plain { ..before[one], kg, water, stage: :waiting }
    }
    (:weigh_in, :accepted | :delivered) => {
      after[one] = Plain { ..before[one], kg: weighed.kg, water: weighed.water, stage: :delivered }
    }
    else => return none
  }

  Mix { kg, water } = total(after)
  if kg > 2_000 { return none }
  is_judged = step is :accept | :accept_pair | :accept_group
  if is_judged and not (50.0 <= F64(water) / F64(kg) <= 60.0) { return none }
  after
}

fn call(site: Yard, step: Step, ids: [Text], weighed: Portion) -> ExportCall<()> {
  rows = site.manager.send(Server.book.page(Query {})).page.rows
  seen = ids.map(id => Seen.of(rows.first_where(it => it.id == id) else panic("it's in the book")))
  match step {
    :accept => Server.decisions.accept(seen[0], site.north)
    :accept_pair => Server.decisions.accept_pair(seen[0], seen[1], site.north)
    :accept_group => accepting_group(seen.map(it => it.value), site.north)
    :cancel => Server.loads.cancel(seen[0])
    :put_back => Server.gate.put_back(seen[0])
    :weigh_in => Server.gate.weigh_in(seen[0], weighed)
  }
}

// Offers 21 loads, and tries 120 of these steps on them. `check` is given the model after each.
fn play_days(site: Yard, seed: Int, steps: [Step], check: fn([Plain])) {
  var dice = random.new(seed)
  var model = List<Plain>()
  for (material, water) in [(site.scraps, 80), (site.chips, 20), (site.grounds, 55)] {
    for day in [5, 2, 9, 2, 1, 7, 3] {
      kg = 100 * (1 + dice.below(6))
      id = offered(site.ann, kg, material, day)
      model.push(Plain { id, as_offered: (kg, water), kg, water, day })
    }
  }

  for _ in 0..120 {
    step = steps[dice.below(steps.size)]
    picked = List.filled_by(3 + dice.below(2), _ => dice.below(21))
    weighed = Portion { kg: 100 * (1 + dice.below(9)), water: 40 + dice.below(30) }
    caller = if step is :cancel { site.ann } else { site.manager }
    status = caller.post_call(call(site, step, picked.map(i => model[i].id), weighed)).status()
    if predict(model, step, picked, weighed) is some(after) {
      expect status == 200
      model = after
    } else {
      expect 400 <= status < 500
    }

    check(model)
  }
}

test "the server allows just what a plain model does, and their piles agree" with scenarios {
  set_time_limit(3m)
  seed = each(0..12)
  play(() => {
    site = Yard()
    play_days(site, seed, Step.all, model => {
      expect site.held() == total(model) and site.ground() == delivered(model)
    })
  })
}

// Says which way a mix is out of North's range, if it is.
fn off_range(mix: Mix) -> Str? {
  if mix.kg == 0 { return none }
  percent = F64(mix.water) / F64(mix.kg)
  if percent > 60.0 { "wet" } else if percent < 50.0 { "dry" } else { none }
}

fn badges(model: [Plain]) -> List<Text> {
  var shown = List<Text>()
  if off_range(total(model)) is some(way) { shown.push("Flagged: too {way}") }
  if model.any(it => it.stage is :accepted) and off_range(delivered(model)) is some(way) {
    shown.push("Too {way} on the ground")
  }

  if not shown.is_empty() { return shown }
  match total(model).kg {
    0 => ["Not started"]
    2_000 => ["Full"]
    else => ["In balance"]
  }
}

fn back_in_range(model: [Plain]) -> Forecast? {
  coming = model.filter(it => it.stage is :accepted)
  if coming.is_empty() or off_range(delivered(model)) is none { return none }
  day_by_day(
    delivered(model),
    coming.map(it => Coming {
      day: march(it.day),
      portion: Portion { kg: it.kg, water: it.water },
    }),
  )
}

test "on any day, a heap that's out of range is marked or flagged, and is warned of"
    with scenarios, test_tabs {
  set_time_limit(5m)
  seed = each(0..6)
  play(() => {
    site = Yard()
    tab = site.bo.open_tab("/")

    // A mark needs loads on the ground and on their way at once, so few are canceled.
    steps = Step.all + List.filled(5, Step.accept_pair) + List.filled(5, Step.weigh_in)
    play_days(site, seed, steps, model => {
      scenarios.wait(1s)
      expect site.ground() == delivered(model)
      expect tab.texts(css(".pile .badge")) == badges(model)

      // Every load is Ann's, so Bo is never told a day.
      forecast = back_in_range(model)
      for user in [site.manager, site.ann] {
        expect user.send(Server.recovery.forecasts()).get(site.north) == forecast
      }

      expect tab.screen().contains("back in range") == (forecast == :stays_out)
      if off_range(delivered(model)) is some(way) {
        expect tab.texts(css(".alert strong")).any(it => it.starts_with("North is too {way}"))
      }
    })
  })
}
