// What a load's chances are, and what would improve them. Haulers are told this too, so all that it
// knows of other people's loads is their material and weight.
import server/backend { User }
import ../share/mix { Portion }
import ../share/wanted { Amount }
import ./access { Anonymous }
import ./loads
import ./piles { Pile }
import ./state { State }

// Some of a material, which would let a load onto a pile if it came too.
pub data Wish { key material_id: Text, material: Text, amount: Amount }

pub type Outlook =
  | fits(piles: List<Text>)
  | fits_with(material: Text, kg: Int, pile: Text)  // another waiting load
  | needs(one_of: List<Wish>)
  | no_room
  | no_match

// What an outlook depends on.
data Situation { open: List<Pile>, waiting: List<Anonymous>, taken: List<(Text, state.Material)> }

fn Situation.new(db: State) -> Situation {
  Situation {
    open: piles.open_piles(db),
    waiting: access.anonymous_queue(db),
    taken: db.materials.all().to_list().filter(((_, material)) => material.is_taken),
  }
}

// `id` keeps a waiting load from being its own partner.
fn Situation.outlook(self, portion: Portion, id: Str = "") -> Outlook {
  roomy = @open.filter(pile => pile.held.plus(portion).problem(pile.limits) != :no_room)
  if roomy.is_empty() { return :no_room }

  fitting = roomy.filter(pile => pile.held.plus(portion).problem(pile.limits) is none)
  if not fitting.is_empty() { return :fits(fitting.map(pile => Text(pile.name))) }

  for other in @waiting {
    if other.id == id { continue }
    for pile in roomy {
      if pile.held.plus(portion).plus(other.portion).problem(pile.limits) is none {
        return :fits_with(other.material, other.portion.kg, pile.name)
      }
    }
  }

  wishes = @wishes(portion)
  if wishes.is_empty() { :no_match } else { :needs(wishes) }
}

// Gives the three lightest. Each amount is for the pile that needs the least of that material.
fn Situation.wishes(self, portion: Portion) -> List<Wish> {
  var wishes = List<Wish>()
  for (material_id, material) in @taken {
    amounts =
      @open.filter_map(pile => wanted.amount(pile.held.plus(portion), pile.limits, material.water))
    amount = amounts.min_by(it => it.least) else continue
    wishes.push(Wish { material_id, material: material.name, amount })
  }

  wishes.sort_by(wish => wish.amount.least)
  wishes.truncate(3)
  wishes
}

// For a load that's still being typed.
export query of_offer(_: User, db: State, portion: Portion) -> Outlook {
  Situation(db).outlook(portion)
}

// For each waiting load that the user may see, by its id.
export query of_waiting(user: User, db: State) -> Map<Text, Outlook> {
  situation = Situation(db)
  Map.of(
    access.loads_at(db, user, :waiting),
    found => (found.id, situation.outlook(loads.portion_of(db, found), found.id)),
  )
}

// A waiting load that no pile can take until someone offers a partner for it.
pub data Unmatched { material: Text, kg: Int, one_of: List<Wish> }

const most_unmatched = 8

// Gives those that have waited longest.
export query unmatched(_: User, db: State) -> List<Unmatched> {
  situation = Situation(db)
  var found = List<Unmatched>()
  for load in situation.waiting {
    if found.size == most_unmatched { break }
    if situation.outlook(load.portion, load.id) is :needs(one_of) {
      found.push(Unmatched { material: load.material, kg: load.portion.kg, one_of })
    }
  }

  found
}
