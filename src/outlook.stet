// What a load's chances are, and what would improve them. Haulers are told this too, so all that it
// knows of other people's loads is their material and weight.
import server/backend { User }
import ../share/mix { heaviest_load, is_workable, Percent, Portion }
import ../share/wanted { Amount }
import ./access { Anonymous }
import ./grouping
import ./loads
import ./piles { Pile }
import ./state { State }

// Some of a material, which would let a load onto a pile if it came too.
pub data Wish { key material_id: Text, material: Text, amount: Amount }

pub type Outlook =
  | fits(piles: List<Text>)
  | fits_with(material: Text, kg: Int, pile: Text)  // another waiting load
  | fits_in_group(others: Int, pile: Text)          // a suggested one
  | needs(one_of: List<Wish>)
  | no_room
  | no_match

// The group that the queue suggests for a pile.
data Suggestion { pile: Text, load_ids: List<Text> }

// What an outlook depends on.
data Situation {
  open: List<Pile>,
  waiting: List<Anonymous>,
  suggested: List<Suggestion>,  // oldest pile first
  taken: List<(Text, state.Material)>,
}

const typed_id = ""

// A load that's still being `typed` counts as the last in the queue.
fn Situation.new(db: State, typed: Portion? = none) -> Situation {
  open = piles.open_piles(db)
  var waiting = access.anonymous_queue(db)
  if typed is some(portion) {
    waiting.push(Anonymous { id: typed_id, material: "", portion })
  }

  Situation {
    suggested: suggestions(open, waiting),
    open,
    waiting,
    taken: db.materials.all().to_list().filter(((_, material)) => material.is_taken),
  }
}

fn suggestions(open: [Pile], waiting: [Anonymous]) -> List<Suggestion> {
  portions = waiting.map(load => load.portion)
  open.filter_map(pile => {
    places = try grouping.suggest(pile, portions)
    some(Suggestion { pile: pile.name, load_ids: places.map(place => waiting[place].id) })
  })
}

// `id` keeps a load from being its own partner, and finds it in a suggestion.
fn Situation.outlook(self, portion: Portion, id: Str) -> Outlook {
  spec fits_alone = any pile in @open { takes(pile, portion) }
  spec has_partner = any other in @waiting {
    other.id != id and @go_together(portion, other.portion)
  }

  spec is_suggested = any group in @suggested { group.load_ids.has(id) }
  spec has_room = any pile in @open { pile.held.kg + portion.kg <= pile.limits.capacity }

  // A hauler is given the best news that's true.
  claim (result is :fits(_)) == fits_alone
  claim (result is :fits_with(_, _, _)) == (has_partner and not fits_alone)
  claim (result is :fits_in_group(_, _))
    == (is_suggested and has_room and not has_partner and not fits_alone)
  claim (result is :no_room)
    == every pile in @open { pile.held.kg + portion.kg > pile.limits.capacity }
  claim if result is :no_match {
    every listed in @taken { not @could_help(portion, listed.1.water, heaviest_load) }
  }

  // Nobody is told to bring what would be refused.
  claim if result is :fits(names) {
    every name in names {
      any pile in @open { pile.name == name and takes(pile, portion) }
    }
      and every pile in @open {
        if takes(pile, portion) { names.has(pile.name) }
      }
  }

  claim if result is :fits_with(material, kg, name) {
    any other in @waiting {
      other.id != id
        and other.material == material
        and other.portion.kg == kg
        and any pile in @open {
          pile.name == name and takes_with(pile, portion, kg, other.portion.water)
        }
    }
  }

  claim if result is :fits_in_group(others, name) {
    any at in 0..@suggested.size {
      @suggested[at].pile == name
        and @suggested[at].load_ids.has(id)
        and @suggested[at].load_ids.size == others + 1
        and every older in @suggested[..at] { not older.load_ids.has(id) }
    }
  }

  claim if result is :needs(one_of) {
    not one_of.is_empty() and every wish in one_of { @would_work(portion, wish) }
  }

  roomy = @open.filter(pile => pile.held.plus(portion).problem(pile.limits) != :no_room)
  if roomy.is_empty() { return :no_room }

  fitting = roomy.filter(pile => pile.held.plus(portion).problem(pile.limits) is none)
  if not fitting.is_empty() { return :fits(fitting.map(pile => Text(pile.name))) }

  for at, other in @waiting {
    invariant every earlier in @waiting[..at] {
      earlier.id == id or not @go_together(portion, earlier.portion)
    }

    if other.id == id { continue }
    for pile in roomy {
      if pile.held.plus(portion).plus(other.portion).problem(pile.limits) is none {
        return :fits_with(other.material, other.portion.kg, pile.name)
      }
    }
  }

  if @suggested.first_where(it => it.load_ids.has(id)) is some(group) {
    return :fits_in_group(group.load_ids.size - 1, group.pile)
  }

  wishes = @wishes(portion)
  if wishes.is_empty() { :no_match } else { :needs(wishes) }
}

// Gives the three lightest.
fn Situation.wishes(self, portion: Portion) -> List<Wish> {
  claim every wish in result { @would_work(portion, wish) }
  claim if result.is_empty() {
    every listed in @taken { not @could_help(portion, listed.1.water, heaviest_load) }
  }

  var wishes = List<Wish>()
  for at, (material_id, material) in @taken {
    invariant every wish in wishes { @would_work(portion, wish) }
    invariant if wishes.is_empty() {
      every listed in @taken[..at] { not @could_help(portion, listed.1.water, heaviest_load) }
    }

    amount = @least_amount(portion, material.water) else continue
    wishes.push(Wish { material_id, material: material.name, amount })
  }

  wishes.sort_by(wish => wish.amount.least)
  wishes.truncate(3)
  wishes
}

// How much of a material to bring, for the pile that needs the least of it.
fn Situation.least_amount(self, portion: Portion, water: Percent) -> Amount? {
  claim if result is some(amount) {
    any pile in @open { suits(pile, portion, water, amount) }
  }

  claim not @could_help(
    portion,
    water,
    if result is some(amount) { amount.least - 1 } else { heaviest_load },
  )

  var best: Amount? = none
  for pile in @open {
    amount = wanted.amount(pile.held.plus(portion), pile.limits, water) else continue
    if best is some(earlier) and earlier.least <= amount.least { continue }
    best = amount
  }

  best
}

spec fn takes(pile: Pile, load: Portion) -> Bool {
  is_workable(pile.limits, pile.held.kg + load.kg, pile.held.water + load.kg * load.water)
}

// Whether a pile would accept a load, along with `kg` of something that has this water content.
spec fn takes_with(pile: Pile, load: Portion, kg: Int, water: Int) -> Bool {
  is_workable(
    pile.limits,
    pile.held.kg + load.kg + kg,
    pile.held.water + load.kg * load.water + kg * water,
  )
}

spec fn Situation.go_together(self, load: Portion, other: Portion) -> Bool {
  any pile in @open { takes_with(pile, load, other.kg, other.water) }
}

// The material may be offered, and on some pile the wish's weights are exactly those that work.
spec fn Situation.would_work(self, load: Portion, wish: Wish) -> Bool {
  any listed in @taken {
    listed.0 == wish.material_id
      and listed.1.name == wish.material
      and any pile in @open { suits(pile, load, listed.1.water, wish.amount) }
  }
}

spec fn suits(pile: Pile, load: Portion, water: Int, amount: Amount) -> Bool {
  1 <= amount.least <= amount.most <= heaviest_load and every kg in 1..=heaviest_load {
    (amount.least <= kg <= amount.most) == takes_with(pile, load, kg, water)
  }
}

// Whether some pile would take the load with a second one of up to `most` kilograms.
spec fn Situation.could_help(self, load: Portion, water: Int, most: Int) -> Bool {
  any pile in @open {
    any kg in 1..=most { takes_with(pile, load, kg, water) }
  }
}

// For a load that's still being typed.
export query of_offer(_: User, db: State, portion: Portion) -> Outlook {
  Situation(db, typed: portion).outlook(portion, typed_id)
}

// For each waiting load that the user may see, by its id.
export query of_waiting(user: User, db: State) -> Map<Text, Outlook> {
  situation = Situation(db)
  Map.of(
    access.loads_at(db, user, :waiting),
    found => (found.id, situation.outlook(loads.portion_of(db, found), found.id)),
  )
}

// A waiting load for which no partner or group has been found, though a group may fit.
pub data Unmatched { material: Text, kg: Int, one_of: List<Wish> }

const most_unmatched = 8

// Gives those that have waited longest.
export query unmatched(_: User, db: State) -> List<Unmatched> {
  situation = Situation(db)
  var found = List<Unmatched>()
  for load in situation.waiting {
    if found.size == most_unmatched { break }
    if situation.outlook(load.portion, load.id) is :needs(one_of) {
      found.push(Unmatched { material: load.material, kg: load.portion.kg, one_of })
    }
  }

  found
}
