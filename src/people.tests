import test_tabs { css, open_tab }
import server/scenarios { TestClient, anonymous, becomes_true, checkpoint, wait }
import ./account { joined, mailed_code, signed_in }
import ./main { play }
import ./people
import ./reset
import ./roles { Role }

// Returns someone whom the admin has invited, and their account's id.
pub fn invited(name: Str, role: Role = :reviewer) -> (TestClient, Text) {
  (admin, since) = (signed_in("admin"), checkpoint())
  admin.send(Server.people.invite(name, "{name.lower_ascii()}@example.com", role))
  anonymous().send(Server.reset.set_password(mailed_code(name, since), "a-password"))
  (signed_in(name), id_of(admin, name.lower_ascii()))
}

pub fn id_of(staff: TestClient, name: Str) -> Text {
  everyone = staff.send(Server.people.list())
  copy (everyone.first_where(it => it.email == "{name}@example.com") else panic("not listed")).id
}

test "an admin invites someone as a keeper, demotes them, and disables them"
    with scenarios, test_tabs {
  play(() => {
    (office, since) = (signed_in("admin").open_tab("/people"), checkpoint())
    office.click("Invite someone")
    office.type("Their name", "ann")
    office.type("Their email", "ann@example.com")
    office.type("Their role", "keeper")
    office.click("Invite")
    anonymous().send(Server.reset.set_password(mailed_code("ann", since), "a-password"))

    ann = signed_in("ann")
    expect ann.send(Server.people.list()).size == 2
    office.click("Change ann@example.com")
    office.click("Make reviewer")
    expect ann.send(Server.people.list()) fails e and e.kind is :forbidden
    office.click("Change ann@example.com")
    office.click("Disable")
    expect ann.send(Server.people.list()) fails e and e.kind is :signed_out
  })
}

test "a keeper can't make another keeper, or change their equals or an admin" with scenarios {
  play(() => {
    ((ann, _), _) = (invited("ann", :keeper), invited("bo", :keeper))
    inviting = Server.people.invite("cy", "cy@example.com", :keeper)
    expect ann.send(inviting) fails e and e.kind is :forbidden
    (_, di_id) = invited("di")
    expect ann.send(Server.people.set_role(di_id, :keeper)) fails e and e.kind is :forbidden
    ann.send(Server.people.set_role(di_id, :designer))
    for person in ann.send(Server.people.list()).filter(it => it.id != di_id) {
      expect ann.send(Server.people.set_disabled(person.id, true)) fails e and e.kind is :forbidden
    }
  })
}

test "an admin can disable another, even the first, but not themselves" with scenarios {
  play(() => {
    ((ann, ann_id), first) = (invited("ann", :admin), signed_in("admin"))
    ann.send(Server.people.set_disabled(id_of(ann, "admin"), true))
    expect first.send(Server.people.list()) fails e and e.kind is :signed_out
    expect ann.send(Server.people.set_disabled(ann_id, true)) fails e and e.kind is :forbidden
  })
}

test "a newcomer sees the palette only once a keeper lets them in" with scenarios, test_tabs {
  play(() => {
    tab = joined("new").open_tab("/")
    expect tab.is_visible("A palette keeper has to let you in first.")
    kim = invited("kim", :keeper).0.open_tab("/")
    kim.click("1 person is waiting to be let in")
    kim.click("Let in new@example.com")
    expect becomes_true(20s, () => tab.is_visible("No colors yet"))
    expect not tab.is_visible("Add a color")
  })
}

test "Let in doesn't take away a role that someone else has just given" with scenarios, test_tabs {
  play(() => {
    (newcomer, admin) = (joined("new"), signed_in("admin"))
    tab = invited("kim", :keeper).0.open_tab("/people")
    tab.set_network(:late_request(1s))
    tab.click("Let in new@example.com")
    admin.send(Server.people.set_role(id_of(admin, "new"), :designer))
    wait(5s)
    expect newcomer.send(Server.account.me()).role == :designer
  })
}

test "Let in changes only someone who is still waiting, whatever has become of them"
    with scenarios, test_tabs {
  set_time_limit(2m)
  (role, is_disabled) = (Role.all[each(0..Role.all.size)], each(false, true))
  play(() => {
    (_, admin) = (joined("new"), signed_in("admin"))
    (id, tab) = (id_of(admin, "new"), admin.open_tab("/people"))
    tab.set_network(:late_request(1s))
    tab.click("Let in new@example.com")
    if role != :waiting { admin.send(Server.people.set_role(id, role)) }
    if is_disabled { admin.send(Server.people.set_disabled(id, true)) }
    wait(5s)
    person = admin.send(Server.people.list()).first_where(it => it.id == id) else never
    expect person.is_disabled == is_disabled
    expect person.role == if role == :waiting and not is_disabled { :reviewer } else { role }
  })
}

test "a keeper sees who is disabled, can enable them again, and is offered only what they may do"
    with scenarios, test_tabs {
  play(() => {
    ((kim, _), (_, ray_id), _) = (invited("kim", :keeper), invited("ray"), invited("bo", :keeper))
    _ = joined("new")
    for id in [ray_id, id_of(kim, "new")] { kim.send(Server.people.set_disabled(id, true)) }
    expect kim.send(Server.people.list()).filter(it => it.may_change).map(it => it.name).sorted()
      == ["new", "ray"]
    expect kim.send(Server.people.roles_to_give()) == [:reviewer, :designer]
    tab = kim.open_tab("/")
    expect tab.count(css(".alert")) == 0
    tab.click("Your menu")
    tab.click("People")
    expect tab.texts(css("tbody .badge"))
      == ["waiting, disabled", "reviewer, disabled", "keeper", "keeper", "admin"]
    tab.click("Change ray@example.com")
    tab.click("Enable")
    expect signed_in("ray").send(Server.account.me()).role == :reviewer
  })
}

test "each role is told what it is, and what it may do" with scenarios, test_tabs {
  play(() => {
    (role, may_design, may_keep) =
      each((Role.reviewer, false, false), (Role.designer, true, false), (Role.keeper, true, true))
    (ann, _) = invited("ann", role)
    expect ann.send(Server.account.me()) == account.Me { name: "ann", role, may_design, may_keep }
    expect ann.open_tab("/account").is_visible("Your role: {role.name}")
  })
}

test "a keeper can correct the name in an invitation, but not once it's accepted" with scenarios {
  play(() => {
    (kim, _) = invited("kim", :keeper)
    _ = invited("ray")
    for name in ["Zad", "Zed"] {
      kim.send(Server.people.invite(name, "zed@example.com", :reviewer))
    }

    expect kim.send(Server.people.invite("Roy", "ray@example.com", :reviewer)) fails e
      and e.code == "taken"
    expect kim.send(Server.people.list()).map(it => it.name) == ["Admin", "kim", "ray", "Zed"]
  })
}

test "an invitation that's withdrawn leaves no name behind" with scenarios {
  play(() => {
    admin = signed_in("admin")
    admin.send(Server.people.invite("Zed", "zed@example.com", :reviewer))
    admin.send(Server.people.withdraw(id_of(admin, "zed")))
    expect scenarios.stored_rows("names").size == 1
  })
}
