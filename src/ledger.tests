// Plays random days at the yard against a plain model, which adds each pile up from scratch.
import calls { ExportCall, Seen }
import random
import extra/data_table { Query }
import server/scenarios
import ../share/mix { Mix, Portion }
import ./book
import ./decisions
import ./gate
import ./loads
import ./main { play }
import ./yard { offered, Yard }

data Plain { id: Text, kg: Int, water: Int, stage: Stage = :waiting }

type Step = accept | accept_pair | cancel | put_back | weigh_in

fn total(model: [Plain]) -> Mix {
  placed = model.filter(it => it.stage is :accepted | :delivered)
  Mix { kg: placed.sum(it => it.kg), water: placed.sum(it => it.kg * it.water) }
}

// Returns the loads as the step would leave them, or none if it should be refused.
fn predict(before: [Plain], step: Step, one: Int, other: Int, weighed: Portion) -> List<Plain>? {
  var after: List<Plain> = copy before
  match (step, before[one].stage) {
    (:accept, :waiting) => after[one].stage = :accepted
    (:accept_pair, :waiting) if one != other and before[other].stage is :waiting => {
      after[one].stage = :accepted
      after[other].stage = :accepted
    }
    (:cancel, :waiting | :accepted) => after[one].stage = :canceled
    (:put_back, :accepted) => after[one].stage = :waiting
    (:weigh_in, :accepted | :delivered) => {
      after[one] = Plain {
        id: before[one].id,
        kg: weighed.kg,
        water: weighed.water,
        stage: :delivered,
      }
    }
    else => return none
  }

  Mix { kg, water } = total(after)
  if kg > 2_000 { return none }
  if step is :accept | :accept_pair and not (50.0 <= F64(water) / F64(kg) <= 60.0) { return none }
  after
}

fn call(site: Yard, step: Step, one: Str, other: Str, weighed: Portion) -> ExportCall<()> {
  rows = site.manager.send(Server.book.page(Query {})).page.rows
  seen = [one, other].map(
    id => Seen.of(rows.first_where(it => it.id == id) else panic("it's in the book"))
  )
  match step {
    :accept => Server.decisions.accept(seen[0], site.north)
    :accept_pair => Server.decisions.accept_pair(seen[0], seen[1], site.north)
    :cancel => Server.loads.cancel(seen[0])
    :put_back => Server.gate.put_back(seen[0])
    :weigh_in => Server.gate.weigh_in(seen[0], weighed)
  }
}

test "the server allows just what a plain model does, and their piles agree" with scenarios {
  set_time_limit(3m)
  seed = each(0..12)
  play(() => {
    site = Yard()
    var dice = random.new(seed)
    var model = List<Plain>()
    for (material, water) in [(site.scraps, 80), (site.chips, 20), (site.grounds, 55)] {
      for _ in 0..7 {
        kg = 100 * (1 + dice.below(6))
        model.push(Plain { id: offered(site.ann, kg, material), kg, water })
      }
    }

    for _ in 0..120 {
      (step, one, other) = (Step.all[dice.below(5)], dice.below(21), dice.below(21))
      weighed = Portion { kg: 100 * (1 + dice.below(9)), water: 40 + dice.below(30) }
      caller = if step is :cancel { site.ann } else { site.manager }
      status = caller.post_call(call(site, step, model[one].id, model[other].id, weighed)).status()
      if predict(model, step, one, other, weighed) is some(after) {
        expect status == 200
        model = after
      } else {
        expect 400 <= status < 500
      }

      expect site.held() == total(model)
    }
  })
}
