import calls { Edit }
import tasks
import extra/data_table { Query }
import server/scenarios { kill, start }
import ../share/mix { Limits }
import ./book
import ./history
import ./main { play }
import ./materials { Details }
import ./people { invited }
import ./piles { Settings }
import ./yard { accepting_group, offered, seen, Yard }

test "a load that would leave the range or overfill the pile is refused, with the figures"
    with scenarios {
  play(() => {
    site = Yard()
    _ = site.accepted(1_000, site.grounds)
    expect site.accepted(251, site.scraps) fails e
      and e.message == "North would be too wet, at 60.1%. It has to stay at 50–60%."
    expect site.accepted(400, site.chips) fails e
      and e.message == "North would be too dry, at 45.0%. It has to stay at 50–60%."
    expect site.accepted(1_001, site.grounds) fails e
      and e.message == "North has room for 1,000 kg more, and this needs 1,001 kg."
    _ = site.accepted(250, site.scraps)
    expect site.held() == Mix { kg: 1_250, water: 75_000 }
  })
}

test "a pair is accepted whole or not at all" with scenarios {
  play(() => {
    site = Yard()
    wet = seen(site.ann, offered(site.ann, 400, site.scraps))
    (dry, too_much) = (
      seen(site.bo, offered(site.bo, 300, site.chips)),
      seen(site.bo, offered(site.bo, 401, site.chips)),
    )
    gone = seen(site.bo, offered(site.bo, 300, site.chips))
    site.bo.send(Server.loads.cancel(gone))

    for (second, reason) in [(too_much, "too dry"), (gone, "canceled"), (wet, "two different")] {
      pair = Server.decisions.accept_pair(wet, second, site.north)
      expect site.manager.send(pair) fails e and e.message.contains(reason)
    }

    expect site.held() == Mix {}
    site.manager.send(Server.decisions.accept_pair(wet, dry, site.north))
    expect site.held() == Mix { kg: 700, water: 38_000 }
  })
}

test "a hauler can't accept a load, and a closed pile takes none" with scenarios {
  play(() => {
    site = Yard()
    [one, other] =
      [100, 200].map(kg => seen(site.ann, offered(site.ann, kg, site.grounds))) else never
    accepting = each(
      Server.decisions.accept(one, site.north),
      Server.decisions.accept_pair(one, other, site.north),
    )
    expect site.ann.send(accepting) fails e and e.kind is :forbidden
    site.set_open(false)
    expect site.manager.send(accepting) fails e and e.message == "North has been closed."
  })
}

test "a pile can't be closed with a load on its way, or shrunk below what it holds" with scenarios {
  play(() => {
    site = Yard()
    _ = site.accepted(500, site.grounds)
    expect site.set_open(false) fails e and e.message.contains("North still expects 1 load.")
    expect site.edit_north(limits: Limits { capacity: 499 }) fails e
      and e.message == "It already holds 500 kg."
  })
}

test "a new water content reaches waiting loads, and not accepted ones" with scenarios {
  play(() => {
    site = Yard()
    (accepted, waiting) = (site.accepted(100, site.grounds), offered(site.bo, 100, site.grounds))
    as_it_was = seen(site.bo, waiting)
    was = Details { name: "Grounds", water: 55 }
    _ = site.manager.send(Server.materials.update(site.grounds, Edit.of(was, Details {
      ..was,
      water: 59,
    })))

    expect site.manager.send(Server.decisions.accept(as_it_was, site.north)) fails e
      and e.code == "changed_elsewhere"
    site.manager.send(Server.decisions.accept(seen(site.bo, waiting), site.north))
    expect site.held() == Mix { kg: 200, water: 11_400 }
    site.ann.send(Server.loads.cancel(seen(site.ann, accepted)))
    expect site.held() == Mix { kg: 100, water: 5_900 }
  })
}

test "of two loads that each fit but not both, two managers at once get in just one"
    with scenarios {
  play(() => {
    site = Yard()
    managers = [site.manager, invited("meg", :manager).0]
    _ = site.accepted(1_000, site.grounds)
    (kg, material) = each((200, site.scraps), (600, site.grounds))
    rivals = List.filled_by(2, _ => seen(site.bo, offered(site.bo, kg, material)))
    simulate(only: [], () => {
      replies = tasks.map_index(
        2,
        i => managers[i].post_call(Server.decisions.accept(rivals[i], site.north)),
      )
      expect replies.count(reply => reply.status() == 200) == 1
    })

    expect site.held().kg == 1_000 + kg
  })
}

test "if a load is canceled just as it's accepted, only one of the two happens" with scenarios {
  play(() => {
    site = Yard()
    load = seen(site.ann, offered(site.ann, 500, site.grounds))
    simulate(only: [], () => {
      replies = tasks.map_index(2, i => match i {
        0 => site.manager.post_call(Server.decisions.accept(load, site.north))
        else => site.ann.post_call(Server.loads.cancel(load))
      })

      expect replies.count(reply => reply.status() == 200) == 1
      expect site.held().kg == if replies[0].status() == 200 { 500 } else { 0 }
    })
  })
}

test "if a pile is closed just as a load is accepted for it, only one of the two happens"
    with scenarios {
  play(() => {
    (site, (meg, _)) = (Yard(), invited("meg", :manager))
    load = seen(site.ann, offered(site.ann, 500, site.grounds))
    north = Seen.of(meg.send(Server.piles.one(site.north)))
    simulate(only: [], () => {
      replies = tasks.map_index(2, i => match i {
        0 => site.manager.post_call(Server.decisions.accept(load, site.north))
        else => meg.post_call(Server.piles.set_open(north, false))
      })

      expect replies.count(reply => reply.status() == 200) == 1
      expect meg.send(Server.piles.one(site.north)).is_open == (replies[0].status() == 200)
    })

    site.ann.send(Server.loads.cancel(seen(site.ann, load.value.id)))
    expect site.held() == Mix {}
  })
}

test "a pair is saved once and whole, through a crash or a failing disk" with scenarios {
  set_time_limit(3m)
  play(() => {
    site = Yard()
    wet = seen(site.ann, offered(site.ann, 400, site.scraps))
    dry = seen(site.bo, offered(site.bo, 300, site.chips))
    same_call = site.manager.with_header("idempotency-key", "the-pair")
    _ = simulate(() => same_call.post_call(Server.decisions.accept_pair(wet, dry, site.north)))
    same_call.send(Server.decisions.accept_pair(wet, dry, site.north))
    kill()
    start([])
    expect site.held() == Mix { kg: 700, water: 38_000 }
  })
}

// ## Groups

// Every load and pile, and one pile's history.
fn everything(site: Yard, pile_id: Str) -> (List<Load>, List<piles.Pile>, List<history.Entry>) {
  (
    site.manager.send(Server.book.page(Query { page_size: 50 })).page.rows,
    site.manager.send(Server.piles.list()),
    site.manager.send(Server.history.of_pile(pile_id)),
  )
}

test "a group with a load that has gone or is named twice is refused, and nothing changes"
    with scenarios {
  play(() => {
    site = Yard()
    (south, ids) = (site.only_south(), site.offer_five())
    five = site.waiting()
    site.ann.send(Server.loads.cancel(seen(site.ann, ids[3])))
    (four, before) = (site.waiting(), everything(site, south))

    not_a_group = "A group needs 3 to 30 different loads."
    refused: [(List<Load>, Str)] = [
      (five, "That load has been canceled by its hauler."),
      (four + [four[1]], not_a_group),
      ([four[2], four[3]], not_a_group),
      ([], not_a_group),
      ([four[0], four[1], four[3]], "South would be too dry, at 44.0%. It has to stay at 50–60%."),
      ([four[0], four[1], four[2]], "South would be too wet, at 80.0%. It has to stay at 50–60%."),
    ]
    for (group, reason) in refused {
      expect site.manager.send(accepting_group(group, south)) fails e and e.message == reason
    }

    expect site.ann.send(accepting_group(four, south)) fails e and e.kind is :forbidden
    expect site.manager.send(accepting_group(four, site.north)) fails e
      and e.message == "North has been closed."
    expect everything(site, south) == before

    site.manager.send(accepting_group(four, south))
    expect site.manager.send(Server.piles.one(south)).held == Mix { kg: 9_400, water: 482_000 }
  })
}

test "of several reasons to refuse, one load, a pair and a group each give their own first"
    with scenarios {
  play(() => {
    site = Yard()
    _ = offered(site.ann, 400, site.scraps)
    _ = (offered(site.bo, 300, site.chips), offered(site.bo, 100, site.grounds))
    [scraps, chips, grounds] = site.waiting().map(load => Seen.of(load)) else never
    site.bo.send(Server.loads.cancel(chips))
    site.set_open(false)

    canceled = "That load has been canceled by its hauler."
    for (accepting, reason) in [
      (Server.decisions.accept(chips, site.north), canceled),
      (Server.decisions.accept_pair(chips, chips, site.north), canceled),
      (accepting_group([scraps.value, chips.value, grounds.value], site.north), canceled),
      (
        Server.decisions.accept_pair(scraps, scraps, site.north),
        "A pair needs two different loads.",
      ),
      (
        accepting_group([scraps.value, chips.value, chips.value], site.north),
        "A group needs 3 to 30 different loads.",
      ),
      (Server.decisions.accept_pair(scraps, grounds, site.north), "North has been closed."),
    ] {
      expect site.manager.send(accepting) fails e and e.message == reason
    }
  })
}

test "a group is refused if any of its loads isn't as it was shown" with scenarios {
  changed = each(0..3)
  play(() => {
    site = Yard()
    for kg in [100, 200, 300] { _ = offered(site.ann, kg, site.grounds) }
    var group = site.waiting()
    group[changed].portion.water = 56
    expect site.manager.send(accepting_group(group, site.north)) fails e
      and e.code == "changed_elsewhere"
    expect site.held() == Mix {}
  })
}

test "a group may fill a pile, but not overfill it" with scenarios {
  play(() => {
    site = Yard()
    _ = site.accepted(500, site.grounds)
    for kg in [501, 500, 500, 500] { _ = offered(site.ann, kg, site.grounds) }
    queue = site.waiting()
    expect site.manager.send(accepting_group(queue[..3], site.north)) fails e
      and e.message == "North has room for 1,500 kg more, and this needs 1,501 kg."
    site.manager.send(accepting_group(queue[1..], site.north))
    expect site.held().kg == 2_000
  })
}

test "thirty loads are accepted under one line, which outlasts a restart, and 31 aren't"
    with scenarios {
  play(() => {
    site = Yard()
    south = site.only_south()
    site.offer_forty_one()
    queue = site.waiting()
    expect site.manager.send(accepting_group(queue[..30] + [queue[40]], south)) fails e
      and e.message == "A group needs 3 to 30 different loads."
    site.manager.send(accepting_group(queue[..29] + [queue[40]], south))

    kill()
    start([])
    expect site.manager.send(Server.piles.one(south)).held == Mix { kg: 5_400, water: 282_000 }
    expect site.waiting() == queue[29..40]
    [line, _opened] = site.manager.send(Server.history.of_pile(south)) else never
    named = List.filled(20, "100 kg Scraps at 80% from ann")
      + List.filled(9, "100 kg Scraps at 80% from bo")
      + ["2,500 kg Chips at 20% from bo"]
    expect line.loads == named.join(", with ")
  })
}

test "if two groups share a load that's also being canceled, just one of the three happens"
    with scenarios {
  play(() => {
    (site, (meg, _)) = (Yard(), invited("meg", :manager))
    for kg in [10, 20, 40, 80, 160] { _ = offered(site.ann, kg, site.grounds) }
    queue = site.waiting()
    simulate(only: [], () => {
      replies = tasks.map_index(3, i => match i {
        0 => site.manager.post_call(accepting_group(queue[..3], site.north))
        1 => meg.post_call(accepting_group(queue[2..], site.north))
        else => site.ann.post_call(Server.loads.cancel(Seen.of(queue[2])))
      })

      expect replies.count(reply => reply.status() == 200) == 1
      winner = replies.find_where(reply => reply.status() == 200) else never
      expect (site.held().kg, site.waiting().size) == [(70, 2), (280, 2), (0, 4)][winner]
    })
  })
}

test "a group is saved once and whole, through a crash or a failing disk" with scenarios {
  set_time_limit(3m)
  play(() => {
    site = Yard()
    (south, _) = (site.only_south(), site.offer_five())
    five = site.waiting()
    same_call = site.manager.with_header("idempotency-key", "the-group")
    _ = simulate(() => same_call.post_call(accepting_group(five, south)))
    expect site.waiting().size is 0 | 5
    same_call.send(accepting_group(five, south))
    kill()
    start([])
    expect site.manager.send(Server.piles.one(south)).held == Mix { kg: 10_300, water: 554_000 }
    expect site.manager.send(Server.history.of_pile(south)).size == 2
  })
}
