// Two waiting loads that a pile takes only together.
import calls
import icons { Icon }
import widgets/toasts
import ../../src/decisions
import ../../src/queue { Pair }
import ./load_text { LoadText, title }
import ./verdict { Verdict }

pub view PairCard(pair: Pair) {
  live first = calls.deciding_on(pair.first)
  live second = calls.deciding_on(pair.second)

  <article class="card stack pair">
    <div class="pair-loads">
      <LoadText load={pair.first}/>
      <Icon name={icons.plus}/>
      <LoadText load={pair.second}/>
    </div>
    <div class="verdicts">
      for pile in pair.piles {
        <Verdict
          pile={pile}
          after={pile.held.plus(pair.first.portion).plus(pair.second.portion)}
          aria-label="Accept {title(pair.first)} and {title(pair.second)} for {pile.name}"
          on.click={
            await Server.decisions.accept_pair(@first.seen, @second.seen, pile.id)
            toasts.show("Both accepted for {pile.name}.", kind: :success)
          }
        />
      }
    </div>
  </article>
}
