// The site that most scenes start from, and short ways to act in it.
import calls { Edit, ExportCall, Seen }
import test_tabs { css }
import time
import extra/data_table { Query }
import server/scenarios { TestClient }
import ../share/mix { Capacity, Kilograms, Limits, Mix, Percent, Portion }
import ./account { signed_in }
import ./book
import ./decisions
import ./gate
import ./loads { Load, Offer }
import ./materials { Details }
import ./people { new_hauler }
import ./piles { Settings }
import ./queue
import ./state { Name }

// North is kept at 50–60%.
pub const north_settings = Settings { name: "North", limits: Limits { capacity: 2_000 } }

// Scraps are 80% water, chips 20% and grounds 55%.
pub data Yard {
  manager: TestClient,
  ann: TestClient,
  bo: TestClient,
  scraps: Text,
  chips: Text,
  grounds: Text,
  north: Text,
}

pub fn Yard.new() -> Yard {
  manager = signed_in("admin")
  Yard {
    scraps: manager.send(Server.materials.add(Details { name: "Scraps", water: 80 })),
    chips: manager.send(Server.materials.add(Details { name: "Chips", water: 20 })),
    grounds: manager.send(Server.materials.add(Details { name: "Grounds", water: 55 })),
    north: manager.send(Server.piles.open(north_settings)),
    manager,
    ann: new_hauler("ann"),
    bo: new_hauler("bo"),
  }
}

pub fn new_pile(
  manager: TestClient,
  name: Str,
  capacity: Capacity,
  driest: Percent = 50,
  wettest: Percent = 60,
) -> Text {
  manager.send(Server.piles.open(Settings { name, limits: Limits { capacity, driest, wettest } }))
}

// A scene starts on the first of March.
pub fn march(day: Int) -> time.Date { time.Date.of(2027, 3, day) else panic("no such day") }

pub fn offered(
  hauler: TestClient,
  kg: Kilograms,
  material_id: Str,
  day: Int = 2,
  note: Str = "",
) -> Text {
  hauler.send(Server.loads.offer(Offer { material_id, kg, day: march(day), note }))
}

// One of a hauler's loads that are still to come, as it is now.
pub fn seen(hauler: TestClient, id: Str) -> Seen<Load> {
  Seen.of(hauler.send(Server.loads.mine()).first_where(it => it.id == id) else panic("not listed"))
}

// Any load, as the manager's book has it now.
pub fn Yard.booked(self, id: Str) -> Seen<Load> {
  rows = @manager.send(Server.book.page(Query { page_size: 50 })).page.rows
  Seen.of(rows.first_where(it => it.id == id) else panic("not on the first page"))
}

// Ann offers a load, and the manager accepts it for North.
pub fn Yard.accepted(self, kg: Kilograms, material_id: Str, day: Int = 2) -> Text {
  id = offered(@ann, kg, material_id, day)
  @manager.send(Server.decisions.accept(seen(@ann, id), @north))
  id
}

// Ann's 400 kg of scraps and Bo's 300 kg of chips are accepted for North, which is then at 54.3%.
pub fn Yard.accepted_pair(self, scraps_day: Int = 2, chips_day: Int = 2) -> (Text, Text) {
  (wet, dry) = (offered(@ann, 400, @scraps, scraps_day), offered(@bo, 300, @chips, chips_day))
  @manager.send(Server.decisions.accept_pair(seen(@ann, wet), seen(@bo, dry), @north))
  (wet, dry)
}

// Accepts every waiting load, as a group for North.
pub fn Yard.accept_all(self) { @manager.send(accepting_group(@waiting(), @north)) }

// Ann's 400 kg of scraps, Bo's 300 kg of chips and Bo's 100 kg of grounds are accepted as a group.
pub fn Yard.accepted_three(self) -> (Text, Text, Text) {
  ids = (offered(@ann, 400, @scraps), offered(@bo, 300, @chips), offered(@bo, 100, @grounds))
  @accept_all()
  ids
}

// Weighs in a load or corrects it. A figure that isn't given stays as the load has it.
pub fn Yard.weigh_in(self, id: Str, kg: Kilograms? = none, water: Percent? = none) {
  load = @booked(id)
  was = load.value.portion
  weighed = Portion { kg: kg else was.kg, water: water else was.water }
  @manager.send(Server.gate.weigh_in(load, weighed))
}

// Ann offers four vans of scraps for March 2.
pub fn Yard.offer_four(self) -> List<Text> {
  [1_600, 1_400, 1_900, 900].map(kg => offered(@ann, kg, @scraps))
}

// Bo adds a truck of chips for March 4, which brings them to 10,300 kg at 53.8%.
pub fn Yard.offer_five(self) -> List<Text> { @offer_four() + [offered(@bo, 4_500, @chips, day: 4)] }

// Ann and Bo each offer 20 small loads of scraps, and then Bo offers 2,500 kg of chips.
pub fn Yard.offer_forty_one(self) {
  for hauler in [@ann, @bo] {
    for _ in 0..20 { _ = offered(hauler, 100, @scraps) }
  }

  _ = offered(@bo, 2_500, @chips)
}

pub fn Yard.waiting(self) -> List<Load> { @manager.send(Server.queue.waiting()) }

pub fn accepting_group(group: List<Load>, pile_id: Str) -> ExportCall<()> {
  Server.decisions.accept_group(Seen.of(group), pile_id)
}

pub fn Yard.held(self) -> Mix { @manager.send(Server.piles.one(@north)).held }

pub fn Yard.ground(self) -> Mix { @manager.send(Server.piles.one(@north)).ground }

// What someone reads of North on a fresh screen, while it's the only open pile.
pub fn north_card(user: TestClient, address: Str = "/") -> List<Text> {
  user.open_tab(address).texts(css(".pile .badge, .reading p, .reading div > small, .ground"))
}

// Changes North from the settings that it was opened with.
pub fn Yard.edit_north(
  self,
  name: Name = north_settings.name,
  limits: Limits = north_settings.limits,
) {
  _ = @manager.send(Server.piles.update(@north, Edit.of(north_settings, Settings { name, limits })))
}

pub fn Yard.set_open(self, is_open: Bool) {
  @manager.send(Server.piles.set_open(Seen.of(@manager.send(Server.piles.one(@north))), is_open))
}

// Leaves a new, empty South as the only open pile, and returns its id.
pub fn Yard.only_south(self, capacity: Capacity = 40_000) -> Text {
  @set_open(false)
  new_pile(@manager, "South", capacity)
}

pub fn Yard.pause_chips(self) {
  chips = Details { name: "Chips", water: 20 }
  pausing = Edit.of(chips, Details { ..chips, is_taken: false })
  _ = @manager.send(Server.materials.update(@chips, pausing))
}

pub fn Yard.edit_grounds(self, details: Details) {
  editing = Edit.of(Details { name: "Grounds", water: 55 }, details)
  _ = @manager.send(Server.materials.update(@grounds, editing))
}
