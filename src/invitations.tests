// Plays random comings and goings against a plain model of who has an account or a link to one.
import random
import tasks
import server/scenarios { checkpoint, kill, start, TestClient }
import ./account { mailed_code, signed_in }
import ./main { play }
import ./people { id_of, invited, use_link }
import ./roles { Role }

// `sender` is none once they've accepted.
data Plain { role: Role, sender: Text? = none, is_disabled: Bool = false }

type Step = invite | accept | set_role | disable | enable | delete | restart

type Office {
  people: Map<Text, Plain> = Map(),
  clients: Map<Text, TestClient> = Map(),  // for those who are signed in
  links: Map<Text, Text> = Map(),          // the last that each address was mailed
}

fn Office.new() -> Office {
  var office = Office {}
  for (name, role) in [("admin", Role.admin), ("al", :admin), ("mo", :manager), ("meg", :manager)] {
    office.people[name] = Plain { role }
    office.clients[name] = if name == "admin" { signed_in(name) } else { invited(name, role).0 }
  }

  office
}

// Who may do what has its own tests, so this takes the server's word for that, except that an
// admin is never kept from removing someone else.
fn Office.take_step(edit self, step: Step, actor: Str, name: Str, role: Role) {
  client = copy @clients.get(actor) else panic("not signed in")
  before: Plain? = copy @people.get(name)
  match step {
    :invite => {
      since = checkpoint()
      client.send(Server.people.invite(name, "{name}@example.com", role)) catch _ { return }
      @people[name] = Plain { role, sender: actor }
      @links[name] = mailed_code(name, since)
    }
    :accept => {
      link = @links.swap_remove(name) else return
      if before is some(person) and not person.is_disabled {
        use_link(link)
        @people[name] = Plain { role: person.role }
        @clients[name] = signed_in(name)
      } else {
        expect use_link(link) fails e and e.code == "bad-link"
      }
    }
    :restart => {
      kill()
      start([])
    }
    else => {
      person = before else return
      id = id_of(client, name)
      reply = client.post_call(match step {
        :set_role => Server.people.set_role(id, role)
        :delete => Server.people.withdraw(id)
        else => Server.people.set_disabled(id, step is :disable)
      })

      is_removal = step is :disable or (step is :set_role and role.rank() < person.role.rank())
      if reply.status() != 200 {
        expect not (is_removal and @people.get(actor)?.role == :admin and actor != name)
        return
      }

      if is_removal { @people.retain((_, other) => other.sender != name) }
      @note_change(step, name, person, role)
    }
  }
}

fn Office.note_change(edit self, step: Step, name: Str, person: Plain, role: Role) {
  match step {
    :set_role => @people[name] = Plain { ..person, role }
    :delete => _ = @people.swap_remove(name)
    :disable => {
      @people[name] = Plain { ..person, is_disabled: true }
      _ = @clients.swap_remove(name)
    }
    else => {
      if not person.is_disabled { return }
      @people[name] = Plain { ..person, is_disabled: false }

      // Disabling someone ended their own link too.
      _ = @links.swap_remove(name)
      if person.sender is none { @clients[name] = signed_in(name) }
    }
  }
}

fn Office.staff(self) -> List<Text> {
  @clients.keys().filter(name => @people.get(name)?.role != :hauler)
}

test "an invitation lasts just as long as its last sender is neither disabled nor demoted"
    with scenarios {
  set_time_limit(3m)
  seed = each(0..16)
  play(() => {
    var dice = random.new(seed), office = Office()
    names = ["admin", "al", "mo", "meg", "cy", "di", "ed", "flo", "gus"]
    steps = Step.all + List.filled(5, Step.invite) + [:set_role, :set_role, :disable, :enable]
    for _ in 0..100 {
      staff = office.staff()
      office.take_step(
        steps[dice.below(steps.size)],
        actor: staff[dice.below(staff.size)],
        name: names[dice.below(names.size)],
        role: Role.all[dice.below(3)],
      )

      reader = office.clients.get(office.staff()[0]) else never
      listed = reader.send(Server.people.list())
      expect listed.map(it => (it.email, it.role.name, it.is_invited, it.is_disabled)).sorted()
        == office.people
          .map(
            (name, it) => (
              Text("{name}@example.com"),
              it.role.name,
              it.sender is not none,
              it.is_disabled,
            )
          )
          .sorted()
    }
  })
}

test "an invitation that's sent just as its sender is removed is refused, or ends with the rest"
    with scenarios {
  is_demoted = each(true, false)
  play(() => {
    (owner, (al, id)) = (signed_in("admin"), invited("al", :admin))
    removal = if is_demoted {
      Server.people.set_role(id, :hauler)
    } else {
      Server.people.set_disabled(id, true)
    }

    simulate(only: [], () => {
      replies = tasks.map_index(3, i => match i {
        1 => owner.post_call(removal)
        else => al.post_call(Server.people.invite("Cy", "cy{i}@example.com", :admin))
      })

      expect replies[1].status() == 200 and replies.all(it => it.status() < 500)
      expect owner.send(Server.people.list()).map(it => it.name) == ["Admin", "al"]
    })
  })
}
