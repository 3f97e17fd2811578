// Says what a pile still wants.
import ../../share/wanted { Amount }
import ../../share/words
import ../../src/materials { Material }
import ../../src/piles { Pile }

// The materials that a pile could take a load of now, each with the weights that would do.
fn wishes(pile: Pile, materials: [Material]) -> List<(Material, Amount)> {
  materials.filter(it => it.details.is_taken).filter_map(material => {
    wanted.amount(pile.held, pile.limits, material.details.water)
      .map(amount => (copy material, amount))
  })
}

// A paused material isn't asked for, but a load of it that's already waiting can be accepted.
fn paused_would_do(pile: Pile, materials: [Material]) -> Bool {
  materials
    .filter(it => not it.details.is_taken)
    .any(it => wanted.amount(pile.held, pile.limits, it.details.water) is not none)
}

pub view WantedList(pile: Pile, materials: [Material]) {
  live listed = wishes(pile, materials)
  live taken = materials.filter(it => it.details.is_taken)

  <div class="wanted">
    <h3>
      "Wanted now " if @listed.size > 1 { <small>"(any one of these)"</small> }
    </h3>
    if pile.held.kg == pile.limits.capacity {
      <p class="muted">"Nothing. It's full."</p>
    } else if @listed.is_empty() and paused_would_do(pile, materials) {
      <p class="muted">"Only a paused material would do by itself."</p>
    } else if @listed.is_empty() {
      <p class="muted">"No load would do by itself."</p>
    }
    <ul>
      for (material, amount) in @listed key material.id {
        <li>
          <a href="/loads?material={material.id}">{material.details.name}</a>
          " "
          <span class="number">{words.amount(amount)}</span>
        </li>
      }
    </ul>
    <WantedTogether pile={pile} taken={@taken}/>
    <FillingRecipe pile={pile} taken={@taken}/>
  </div>
}

// An empty pile takes nothing wet or dry by itself, so its list above never names those.
view WantedTogether(pile: Pile, taken: [Material]) {
  wet = taken.filter(it => it.details.water > pile.limits.wettest)
  dry = taken.filter(it => it.details.water < pile.limits.driest)

  if pile.held.kg > 0 or wet.is_empty() or dry.is_empty() { return }

  <h3>"Wanted together"</h3>
  <dl class="together">
    <dt class="muted">"Wet"</dt>
    <dd><OfferLinks materials={wet}/></dd>
    <dt class="muted">"Dry"</dt>
    <dd><OfferLinks materials={dry}/></dd>
  </dl>
}

view OfferLinks(materials: [Material]) {
  for i, material in materials {
    if i > 0 { ", " }
    <a href="/loads?material={material.id}">{material.details.name}</a>
  }
}

view FillingRecipe(pile: Pile, taken: [Material]) {
  wet = taken.max_by(it => it.details.water)?.details else return
  dry = taken.min_by(it => it.details.water)?.details else return

  if wanted.recipe(pile.held, pile.limits, wet.water, dry.water) is some(recipe) {
    <small class="muted">
      "One way to fill it: {words.weight(recipe.wet_kg)} {wet.name} "
      "with {words.weight(recipe.dry_kg)} {dry.name}."
    </small>
  }
}

// Names the lightest load that would bring a flagged pile back in range.
pub fn remedy(pile: Pile, materials: [Material]) -> Text {
  if wishes(pile, materials).min_by(wish => wish.1.least) is some((material, amount)) {
    "It can be brought back with {words.amount(amount)} {material.details.name}."
  } else if paused_would_do(pile, materials) {
    "Only a paused material could bring it back in one load."
  } else {
    "No single load can bring it back."
  }
}
