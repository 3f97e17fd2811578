import test_tabs { css, open_tab }
import server/scenarios { TestClient, anonymous, checkpoint, kill, start, wait }
import ./account { mailed_code, sign_in_by_form, signed_in }
import ./main { play }
import ./people
import ./queue
import ./reset
import ./roles { Role }
import ./yard { Yard }

// Returns someone whom the admin has invited, and their account's id.
pub fn invited(name: Str, role: Role = :hauler) -> (TestClient, Text) {
  admin = signed_in("admin")
  use_link(link_from(admin, name, role))
  (signed_in(name), id_of(admin, name))
}

pub fn new_hauler(name: Str) -> TestClient { invited(name).0 }

// Invites someone, and returns the code in their link.
fn link_from(sender: TestClient, name: Str, role: Role = :hauler) -> Text {
  since = checkpoint()
  sender.send(Server.people.invite(name, "{name}@example.com", role))
  mailed_code(name, since)
}

pub fn use_link(code: Str) {
  anonymous().send(Server.reset.set_password(code, "a-password"))
}

pub fn id_of(staff: TestClient, name: Str) -> Text {
  everyone = staff.send(Server.people.list())
  copy (everyone.first_where(it => it.email == "{name}@example.com") else panic("not listed")).id
}

test "an admin invites someone as a manager, demotes them, and disables them"
    with scenarios, test_tabs {
  play(() => {
    (office, since) = (signed_in("admin").open_tab("/account"), checkpoint())
    office.click("Account")
    office.click("People")
    office.type("Their name", "ann")
    office.type("Their email", "ann@example.com")
    office.type("Their role", "manager")
    office.click("Invite")
    anonymous().send(Server.reset.set_password(mailed_code("ann", since), "a-password"))

    ann = signed_in("ann")
    expect ann.send(Server.people.list()).size == 2
    office.click("Make ann@example.com hauler")
    expect ann.send(Server.people.list()) fails e and e.kind is :forbidden
    office.click("Disable ann@example.com")
    expect ann.send(Server.people.list()) fails e and e.kind is :signed_out
  })
}

test "a manager can't give a role, or change their equals or an admin" with scenarios {
  play(() => {
    ((ann, _), _) = (invited("ann", :manager), invited("bo", :manager))
    inviting = Server.people.invite("cy", "cy@example.com", :manager)
    expect ann.send(inviting) fails e and e.kind is :forbidden
    for person in ann.send(Server.people.list()) {
      expect ann.send(Server.people.set_disabled(person.id, true)) fails e and e.kind is :forbidden
    }
  })
}

test "an admin can disable another, even the first, but not themselves" with scenarios {
  play(() => {
    ((ann, ann_id), first) = (invited("ann", :admin), signed_in("admin"))
    ann.send(Server.people.set_disabled(id_of(ann, "admin"), true))
    expect first.send(Server.people.list()) fails e and e.kind is :signed_out
    expect ann.send(Server.people.set_disabled(ann_id, true)) fails e and e.kind is :forbidden
  })
}

test "a manager invites a hauler, who then offers a load, and a hauler can invite nobody"
    with scenarios, test_tabs {
  play(() => {
    (site, (meg, _)) = (Yard(), invited("meg", :manager))
    (office, since) = (meg.open_tab("/people"), checkpoint())
    office.type("Their name", "Cy")
    office.type("Their email", "cy@example.com")
    office.click("Invite")

    cab = open_tab("/reset#{mailed_code("cy", since)}")
    cab.type("Password", "a-password")
    cab.click("Set password")
    cab.click("Sign in with it")
    sign_in_by_form(cab, "cy", "a-password")
    cab.visit("/loads?material={site.chips}")
    cab.type("Weight (kg)", "300")
    cab.click(css("form .primary"))
    expect meg.send(Server.queue.waiting()).map(it => "{it.hauler} {it.portion.kg} {it.material}")
      == ["Cy 300 Chips"]

    inviting = Server.people.invite("Dee", "dee@example.com", :hauler)
    expect site.ann.send(inviting) fails e and e.kind is :forbidden
  })
}

fn still_invited(staff: TestClient) -> List<Text> {
  staff.send(Server.people.list()).filter(it => it.is_invited).map(it => it.name)
}

test "removing an admin ends the links that he sent, and bringing him back revives none"
    with scenarios, test_tabs {
  (removal, comeback) = each(
    ("Disable al@example.com", "Enable al@example.com"),
    ("Make al@example.com manager", "Make al@example.com admin"),
  )
  play(() => {
    (owner, (al, _)) = (signed_in("admin"), invited("al", :admin))
    cys = link_from(al, "cy", :admin)
    use_link(link_from(al, "di"))
    eds = link_from(owner, "ed")
    kill()
    start([])

    office = owner.open_tab("/people")
    expect office.screen().contains("cy@example.com")
    office.click(removal)
    expect use_link(cys) fails e and e.code == "bad-link"
    expect not office.screen().contains("cy@example.com")

    // A reset is only mailed once the last code is ten minutes old.
    wait(11m)
    since = checkpoint()
    anonymous().send(Server.reset.send_link("cy@example.com"))
    wait(1m)
    expect since.outgoing_calls("MAIL").is_empty()

    use_link(eds)
    for name in ["di", "ed"] {
      expect signed_in(name).send(Server.account.my_name()) == name
    }

    office.click(comeback)
    expect use_link(cys) fails e and e.code == "bad-link"
    use_link(link_from(owner, "cy"))
    expect not signed_in("cy").send(Server.account.is_manager())
  })
}

test "a promotion ends no invitation, and a demotion spares one that someone else has sent again"
    with scenarios {
  play(() => {
    (owner, (mo, mo_id)) = (signed_in("admin"), invited("mo", :manager))
    (cys, _) = (link_from(mo, "cy"), link_from(mo, "di"))
    dis = link_from(owner, "di")
    owner.send(Server.people.set_role(mo_id, :admin))
    expect still_invited(owner) == ["cy", "di"]

    owner.send(Server.people.set_role(mo_id, :hauler))
    expect use_link(cys) fails e and e.code == "bad-link"
    use_link(dis)
  })
}
