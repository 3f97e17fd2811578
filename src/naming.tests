import calls { Edit, Seen }
import random
import test_tabs { css }
import unicode
import server/scenarios
import ../share/mix { Limits }
import ./account { signed_in }
import ./main { play }
import ./materials { Details }
import ./piles { Settings }
import ./state { Name }
import ./yard { new_pile, Yard }

test "a name that can't be seen, or told from another, is refused" with scenarios {
  play(() => {
    site = Yard()
    _ = site.manager.send(Server.materials.add(Details { name: "Wood chips", water: 20 }))
    _ = new_pile(site.manager, "Wood chips", 100)
    for name in [
      "\u{200b}",
      "Wood chips\u{200b}",
      "Wood  chips",
      "Wood\u{a0}chips",
      "Oak\nleaves",
      "Oak\tleaves",
    ] {
      details = Details { name, water: 55 }
      expect site.manager.send(Server.materials.add(details)) fails e and e.field == "name"
      expect site.edit_grounds(details) fails e and e.field == "name"
      expect new_pile(site.manager, name, 100) fails e and e.field == "name"
      expect site.edit_north(name: name) fails e and e.field == "name"
    }

    for name in ["Woodchips", "Café grounds"] {
      _ = site.manager.send(Server.materials.add(Details { name, water: 55 }))
      _ = new_pile(site.manager, name, 100)
    }
  })
}

test "the form says why a name is refused" with scenarios, test_tabs {
  play(() => {
    tab = Yard().manager.open_tab("/")
    tab.click("Open a pile")
    tab.type("Capacity (kg)", "100")
    for (name, reason) in [
      ("\u{200b}", "A name has to show something."),
      ("Bay\t1", "A name can't have a line break or a tab in it."),
      ("Nor\u{200b}th", "There's already an open pile called"),
    ] {
      tab.type("Name", name)
      tab.click("Open it")
      expect tab.has_text(css("dialog"), reason)
    }
  })
}

// What a reader sees, and ways to type it. "|" stands for a line break or a tab.
const pieces: List<(Text, List<Text>)> = [
  ("a", ["a", "A"]),
  ("é", ["\u{e9}", "\u{c9}", "e\u{301}", "e\u{200b}\u{301}"]),
  (" ", [" ", "\u{a0}", "\u{2003}", "\u{202f}", "\u{3000}", "\u{2800}"]),
  ("", ["\u{200b}", "\u{feff}", "\u{2060}", "\u{200d}", "\u{200e}", "\u{ad}", "\u{3164}", "\u{1}"]),
  ("|", ["\t", "\n", "\r", "\u{b}", "\u{c}", "\u{85}", "\u{2028}", "\u{2029}"]),
]

// Returns a name, and how it reads, which is none if it shows nothing or is broken.
fn draw_name(edit dice: random.Rng) -> (Text, Text?) {
  var typed = "", seen = ""
  for _ in 0..(1 + dice.below(5)) {
    (look, ways) = pieces[[0, 0, 1, 2, 2, 3, 3, 4][dice.below(8)]]
    typed += ways[dice.below(ways.size)]
    seen += look
  }

  inner = unicode.trim_where(seen, c => c is ' ' | '|')
  (typed, if inner.is_empty() or inner.has('|') { none } else { inner.words().list().join(" ") })
}

data Plain { id: Text, reads: Text, is_open: Bool = true }

fn is_free(rows: [Plain], reads: Text?, id: Str = "") -> Bool {
  reads is not none and rows.all(it => it.id == id or not it.is_open or it.reads != reads)
}

test "a material is given a name just when that shows, is on one line, and reads as no other does"
    with scenarios {
  seed = each(0..8)
  play(() => {
    manager = signed_in("admin")
    var dice = random.new(seed), rows = List<Plain>()
    for _ in 0..100 {
      (typed, reads) = draw_name(edit dice)
      details = Details { name: Name.of(typed) else continue, water: 55 }
      at = dice.below(2 * rows.size + 1)
      if rows.get(at)?.id is some(id) {
        listed = manager.send(Server.materials.list()).first_where(it => it.id == id) else never
        reply = manager.post_call(Server.materials.update(id, Edit.of(listed.details, details)))
        expect reply.status() == if is_free(rows, reads, id) { 200 } else { 400 }
        if reply.status() == 200 { rows[at].reads = reads else never }
      } else if is_free(rows, reads) {
        rows.push(Plain {
          id: manager.send(Server.materials.add(details)),
          reads: reads else never,
        })
      } else {
        expect manager.send(Server.materials.add(details)) fails e and e.field == "name"
      }
    }
  })
}

test "the same goes for an open pile, whether it's opened, renamed or reopened" with scenarios {
  seed = each(0..8)
  play(() => {
    manager = signed_in("admin")
    var dice = random.new(seed), rows = List<Plain>()
    for _ in 0..150 {
      (typed, reads) = draw_name(edit dice)
      settings = Settings { name: Name.of(typed) else continue, limits: Limits { capacity: 100 } }
      at = dice.below(2 * rows.size + 1)
      if at >= rows.size {
        if is_free(rows, reads) {
          rows.push(Plain {
            id: manager.send(Server.piles.open(settings)),
            reads: reads else never,
          })
        } else {
          expect manager.send(Server.piles.open(settings)) fails e and e.field == "name"
        }

        continue
      }

      pile = manager.send(Server.piles.one(rows[at].id))
      if pile.is_open and dice.below(2) == 0 {
        renaming = Edit.of(Settings { ..settings, name: pile.name }, settings)
        status = manager.post_call(Server.piles.update(pile.id, renaming)).status()
        expect status == if is_free(rows, reads, pile.id) { 200 } else { 400 }
        if status == 200 { rows[at].reads = reads else never }
      } else {
        status = manager.post_call(Server.piles.set_open(Seen.of(pile), not pile.is_open)).status()
        expect status == if pile.is_open or is_free(rows, rows[at].reads) { 200 } else { 400 }
        if status == 200 { rows[at].is_open = not pile.is_open }
      }
    }
  })
}
