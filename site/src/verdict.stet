// What one load, a pair or a group would do to a pile, as the queue shows it.
import ../../share/mix { Mix }
import ../../share/words
import ../../src/piles { Pile }

// A button to accept, if the pile can be brought to the mix `after`, or else the reason why not.
pub view Verdict(pile: Pile, after: Mix, ...button) {
  moisture = words.moisture(after, pile.limits)
  match after.problem(pile.limits) {
    none => <button class="verdict fits" ...>
      <span>"Accept for {pile.name}"</span> " " <small>"ends at {moisture}"</small>
    </button>
    some(:no_room) => <div class="verdict">
      <span>{pile.name}</span> " " <small>"no room"</small>
    </div>
    some(problem) => <div class="verdict">
      <span>{pile.name}</span> " " <small>"{problem.words}, {moisture}"</small>
    </div>
  }
}
