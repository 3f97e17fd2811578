// Drawings of how a pile stands.
import icons { Icon }
import ../../share/ground
import ../../share/mix { Limits, Mix, Problem }
import ../../share/words
import ../../src/piles { Pile }
import ./standing

// A scale from 0% to 100% water, with the pile's range and a needle at its moisture.
pub view MoistureGauge(held: Mix, limits: Limits) {
  <div
    class="gauge muted"
    role="img"
    aria-label="Moisture: {words.moisture(held, limits)}. Range: {words.range(limits)}."
  >
    <div class="track" style.--driest="{limits.driest}%" style.--wettest="{limits.wettest}%">
      if held.moisture(limits) is some(tenths) {
        <div class="needle" style.left="{F64(tenths) / 10.0}%"></div>
      }
    </div>
    <small>"Dry"</small>
    <small>"Keep at {words.range(limits)}"</small>
    <small>"Wet"</small>
  </div>
}

// A heap inside the outline of a full one. Its area is the share of the capacity that's used.
pub view Heap(pile: Pile) {
  live scale = (F64(pile.held.kg) / F64(pile.limits.capacity)).sqrt()

  <svg class="heap" viewBox="-52 -52 104 53" aria-hidden="true">
    <path class="full" d={heap_outline}/>
    <path class="held" d={heap_outline} transform="scale({@scale})"/>
  </svg>
}

const heap_outline: Literal = "M-50 0C-36 -8 -26 -50 0 -50S36 -8 50 0Z"

table mark_words(problem: Problem) -> Str {
  :too_wet => "Too wet on the ground"
  else     => "Too dry on the ground"
}

pub view PileBadge(pile: Pile) {
  (flag, mark) = (standing.flag(pile), standing.mark(pile))

  if not pile.is_open { <span class="badge">"Closed"</span> }
  if flag is some(problem) {
    <span class="badge danger"><Icon name={icons.flag}/>"Flagged: {problem.words}"</span>
  }
  if mark is some(problem) {
    <span class="badge warning"><Icon name={icons.triangle_alert}/>{mark_words(problem)}</span>
  }
  if flag is not none or mark is not none { return }

  if pile.held.kg == 0 {
    <span class="badge">"Not started"</span>
  } else if pile.held.kg == pile.limits.capacity {
    <span class="badge success">"Full"</span>
  } else {
    <span class="badge success">"In balance"</span>
  }
}

// A pile's figures, with both drawings.
pub view PileReading(pile: Pile) {
  <div class="reading">
    <div>
      <p>
        <strong>{words.moisture(pile.held, pile.limits)}</strong> if pile.held.kg > 0 {
          <small class="muted">" moisture"</small>
        }
      </p>
      <small>"{pile.held.kg.with_commas()} of {words.weight(pile.limits.capacity)}"</small>
    </div>
    <Heap pile={pile}/>
  </div>
  <MoistureGauge held={pile.held} limits={pile.limits}/>
  if ground.is_expecting(pile.held, pile.ground) { <GroundReading pile={pile}/> }
}

view GroundReading(pile: Pile) {
  <p class="ground">
    if pile.ground.kg == 0 {
      <span class="muted">"Nothing on the ground yet"</span>
    } else {
      <span class="muted">"On the ground"</span>
      " "
      <strong>
        "{words.weight(pile.ground.kg)} at {words.moisture(pile.ground, pile.limits)}"
      </strong>
    }
  </p>
}

// A pile in brief, for the top of a screen.
pub view PileTile(pile: Pile) {
  <div class="card stack" class.flagged={standing.is_flagged(pile)}>
    <div>
      <div class="row spread">
        <a href="/piles/{pile.id}">{pile.name}</a><PileBadge pile={pile}/>
      </div>
      room = words.weight(pile.limits.capacity - pile.held.kg)
      <small>"{words.moisture(pile.held, pile.limits)} · room for {room}"</small>
    </div>
    <MoistureGauge held={pile.held} limits={pile.limits}/>
  </div>
}
