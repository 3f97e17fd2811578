import calls { Edit }
import tasks
import server/scenarios { kill, start }
import ../share/mix { Limits }
import ./main { play }
import ./materials { Details }
import ./people { invited }
import ./piles { Settings }
import ./yard { offered, seen, Yard }

test "a load that would leave the range or overfill the pile is refused, with the figures"
    with scenarios {
  play(() => {
    site = Yard()
    _ = site.accepted(1_000, site.grounds)
    expect site.accepted(251, site.scraps) fails e
      and e.message == "North would be too wet, at 60.1%. It has to stay at 50–60%."
    expect site.accepted(400, site.chips) fails e
      and e.message == "North would be too dry, at 45.0%. It has to stay at 50–60%."
    expect site.accepted(1_001, site.grounds) fails e
      and e.message == "North has room for 1,000 kg more, and this needs 1,001 kg."
    _ = site.accepted(250, site.scraps)
    expect site.held() == Mix { kg: 1_250, water: 75_000 }
  })
}

test "a pair is accepted whole or not at all" with scenarios {
  play(() => {
    site = Yard()
    wet = seen(site.ann, offered(site.ann, 400, site.scraps))
    (dry, too_much) = (
      seen(site.bo, offered(site.bo, 300, site.chips)),
      seen(site.bo, offered(site.bo, 401, site.chips)),
    )
    gone = seen(site.bo, offered(site.bo, 300, site.chips))
    site.bo.send(Server.loads.cancel(gone))

    for (second, reason) in [(too_much, "too dry"), (gone, "canceled"), (wet, "two different")] {
      pair = Server.decisions.accept_pair(wet, second, site.north)
      expect site.manager.send(pair) fails e and e.message.contains(reason)
    }

    expect site.held() == Mix {}
    site.manager.send(Server.decisions.accept_pair(wet, dry, site.north))
    expect site.held() == Mix { kg: 700, water: 38_000 }
  })
}

test "a hauler can't accept a load, and a closed pile takes none" with scenarios {
  play(() => {
    site = Yard()
    [one, other] =
      [100, 200].map(kg => seen(site.ann, offered(site.ann, kg, site.grounds))) else never
    accepting = each(
      Server.decisions.accept(one, site.north),
      Server.decisions.accept_pair(one, other, site.north),
    )
    expect site.ann.send(accepting) fails e and e.kind is :forbidden
    site.set_open(false)
    expect site.manager.send(accepting) fails e and e.message == "North has been closed."
  })
}

test "a pile can't be closed with a load on its way, or shrunk below what it holds" with scenarios {
  play(() => {
    site = Yard()
    _ = site.accepted(500, site.grounds)
    expect site.set_open(false) fails e and e.message.contains("North still expects 1 load.")
    was = Settings { name: "North", limits: Limits { capacity: 2_000 } }
    shrinking = Edit.of(was, Settings { ..was, limits: Limits { capacity: 499 } })
    expect site.manager.send(Server.piles.update(site.north, shrinking)) fails e
      and e.message == "It already holds 500 kg."
  })
}

test "a new water content reaches waiting loads, and not accepted ones" with scenarios {
  play(() => {
    site = Yard()
    (accepted, waiting) = (site.accepted(100, site.grounds), offered(site.bo, 100, site.grounds))
    as_it_was = seen(site.bo, waiting)
    was = Details { name: "Grounds", water: 55 }
    _ = site.manager.send(Server.materials.update(site.grounds, Edit.of(was, Details {
      ..was,
      water: 59,
    })))

    expect site.manager.send(Server.decisions.accept(as_it_was, site.north)) fails e
      and e.code == "changed_elsewhere"
    site.manager.send(Server.decisions.accept(seen(site.bo, waiting), site.north))
    expect site.held() == Mix { kg: 200, water: 11_400 }
    site.ann.send(Server.loads.cancel(seen(site.ann, accepted)))
    expect site.held() == Mix { kg: 100, water: 5_900 }
  })
}

test "of two loads that each fit but not both, two managers at once get in just one"
    with scenarios {
  play(() => {
    site = Yard()
    managers = [site.manager, invited("meg", :manager).0]
    _ = site.accepted(1_000, site.grounds)
    (kg, material) = each((200, site.scraps), (600, site.grounds))
    rivals = List.filled_by(2, _ => seen(site.bo, offered(site.bo, kg, material)))
    simulate(only: [], () => {
      replies = tasks.map_index(
        2,
        i => managers[i].post_call(Server.decisions.accept(rivals[i], site.north)),
      )
      expect replies.count(reply => reply.status() == 200) == 1
    })

    expect site.held().kg == 1_000 + kg
  })
}

test "if a load is canceled just as it's accepted, only one of the two happens" with scenarios {
  play(() => {
    site = Yard()
    load = seen(site.ann, offered(site.ann, 500, site.grounds))
    simulate(only: [], () => {
      replies = tasks.map_index(2, i => match i {
        0 => site.manager.post_call(Server.decisions.accept(load, site.north))
        else => site.ann.post_call(Server.loads.cancel(load))
      })

      expect replies.count(reply => reply.status() == 200) == 1
      expect site.held().kg == if replies[0].status() == 200 { 500 } else { 0 }
    })
  })
}

test "if a pile is closed just as a load is accepted for it, only one of the two happens"
    with scenarios {
  play(() => {
    (site, (meg, _)) = (Yard(), invited("meg", :manager))
    load = seen(site.ann, offered(site.ann, 500, site.grounds))
    north = Seen.of(meg.send(Server.piles.one(site.north)))
    simulate(only: [], () => {
      replies = tasks.map_index(2, i => match i {
        0 => site.manager.post_call(Server.decisions.accept(load, site.north))
        else => meg.post_call(Server.piles.set_open(north, false))
      })

      expect replies.count(reply => reply.status() == 200) == 1
      expect meg.send(Server.piles.one(site.north)).is_open == (replies[0].status() == 200)
    })

    site.ann.send(Server.loads.cancel(seen(site.ann, load.value.id)))
    expect site.held() == Mix {}
  })
}

test "a pair is saved once and whole, through a crash or a failing disk" with scenarios {
  set_time_limit(3m)
  play(() => {
    site = Yard()
    wet = seen(site.ann, offered(site.ann, 400, site.scraps))
    dry = seen(site.bo, offered(site.bo, 300, site.chips))
    same_call = site.manager.with_header("idempotency-key", "the-pair")
    _ = simulate(() => same_call.post_call(Server.decisions.accept_pair(wet, dry, site.north)))
    same_call.send(Server.decisions.accept_pair(wet, dry, site.north))
    kill()
    start([])
    expect site.held() == Mix { kg: 700, water: 38_000 }
  })
}
