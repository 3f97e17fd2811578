// The warnings of flagged and marked piles, at the top of a screen.
import icons { Icon }
import ../../share/words
import ../../src/gate
import ../../src/loads { Load }
import ../../src/materials { Material }
import ../../src/piles { Pile }
import ../../src/recovery { Forecast }
import ./calendar
import ./load_text { LoadText }
import ./standing
import ./wanted_views { remedy }

// ## Flags

pub view FlagWarnings(open: [Pile], materials: [Material]) {
  for pile in open {
    problem = standing.flag(pile) else continue
    <div class="alert danger flag">
      <Icon name={icons.flag}/>
      <p>
        <strong>
          "{pile.name} is {problem.words}, at {words.moisture(pile.held, pile.limits)}."
        </strong>
        " {remedy(pile, materials)}"
      </p>
    </div>
  }
}

// ## Marks

pub fn forecast_text(forecast: Forecast) -> Text {
  match forecast {
    :stays_out => "The loads on their way won't bring it back in range."
    :back_on(day) if day == calendar.today => "It should be back in range today."
    :back_on(day) if day < calendar.today =>
      "It should have been back in range on {calendar.name(day)}."
    :back_on(day) => "It should be back in range on {calendar.name(day)}."
  }
}

pub view MarkWarnings(open: [Pile], forecasts: Map<Text, Forecast>, is_manager: Bool) {
  marked = open.filter(it => standing.is_marked(it))

  if is_manager and not marked.is_empty() {
    <WarningsWithLoads marked={marked} forecasts={forecasts}/>
  } else {
    <Warnings marked={marked} forecasts={forecasts} expected={[]}/>
  }
}

// The server refuses this query to a hauler.
view WarningsWithLoads(marked: [Pile], forecasts: Map<Text, Forecast>) {
  live expected = Server.gate.expected()

  <Warnings marked={marked} forecasts={forecasts} expected={@expected else []}/>
}

view Warnings(marked: [Pile], forecasts: Map<Text, Forecast>, expected: [Load]) {
  for pile in marked {
    problem = standing.mark(pile) else continue
    to_chase = expected.filter(it => it.pile_id == pile.id)
    <div class="alert warning ground-warning">
      <Icon name={icons.triangle_alert}/>
      <div>
        <p>
          <strong>
            "{pile.name} is {problem.words} on the ground, at {words.moisture(pile.ground, pile.limits)}."
          </strong>
          if forecasts.get(pile.id) is some(forecast) { " {forecast_text(forecast)}" }
          if not to_chase.is_empty() { " On the way to it:" }
        </p>
        if not to_chase.is_empty() {
          <ul tabindex="0" aria-label="Loads on their way to {pile.name}">
            for load in to_chase { <li><LoadText load={load}/></li> }
          </ul>
        }
      </div>
    </div>
  }
}
