// Says what a load's chances are, and which loads are waiting for a partner.
import locale
import ../../share/mix { Portion }
import ../../share/words
import ../../src/outlook { Outlook, Unmatched, Wish }

fn wish_text(wish: Wish) -> Text { "{words.amount(wish.amount)} {wish.material}" }

pub fn sentence(chances: Outlook) -> Text {
  match chances {
    :fits(piles) => "{locale.list(piles, :disjunction)} could take it now."
    :fits_with(material, kg, pile) =>
      "{pile} could take it along with the {words.weight(kg)} {material} in the queue."
    :fits_in_group(others, pile) =>
      "{pile} could take it along with {others} other loads in the queue."
    :needs(one_of) =>
      "It would fit with a partner: {locale.list(one_of.map(wish_text), :disjunction)}."
    :no_room => "No open pile has room for it."
    :no_match => "No pile could take it, even with a second load. A lighter one may fit."
  }
}

pub view OfferOutlook(portion: Portion) {
  live chances = Server.outlook.of_offer(portion)

  // The box stays while an answer is on its way, so that the form doesn't jump at each digit.
  <p class="alert outlook" class.success={@chances is some(:fits(_))} role="status">
    if @chances is some(known) { {sentence(known)} } else { "Checking the piles…" }
  </p>
}

pub view UnmatchedLoads(unmatched: [Unmatched]) {
  <section>
    <hgroup>
      <h2>"Waiting for a partner"</h2>
      <p>"No partner or group has been found for these loads yet."</p>
    </hgroup>
    <ul class="list loads unmatched">
      for i, load in unmatched key i {
        <li>
          <strong class="load">"{words.weight(load.kg)} {load.material}"</strong>
          <div class="row actions">
            for wish in load.one_of {
              <a class="button small" href="/loads?material={wish.material_id}">
                "Offer {wish_text(wish)}"
              </a>
            }
          </div>
        </li>
      }
    </ul>
  </section>
}
