import test_tabs { open_tab }
import server/scenarios { TestClient, anonymous, checkpoint, consistently }
import ./account { signed_in }
import ./inbox { mailed_code }
import ./main { play }
import ./people
import ./reset
import ./roles { Role }

// Returns someone whom the admin has invited, and their account's id.
pub fn invited(name: Str, role: Role = :member) -> (TestClient, Text) {
  (admin, since) = (signed_in("admin"), checkpoint())
  admin.send(Server.people.invite(name, "{name}@example.com", role))
  anonymous().send(Server.reset.set_password(mailed_code(name, since), "a-password"))
  (signed_in(name), id_of(admin, name))
}

// This goes by their address, since members can change their names.
pub fn id_of(staff: TestClient, name: Str) -> Text {
  staff.send(Server.people.list()).first_where(person => person.email == "{name}@example.com")?.id
    else panic("they're on the roll")
}

pub fn disable(name: Str) {
  admin = signed_in("admin")
  _ = admin.send(Server.people.set_disabled(id_of(admin, name), true))
}

test "an admin invites someone as a facilitator, demotes them, and disables them"
    with scenarios, test_tabs {
  play(() => {
    (office, since) = (signed_in("admin").open_tab("/"), checkpoint())
    office.click("Brigade")
    office.click("Invite someone")
    office.type("Their name", "ann")
    office.type("Their email", "ann@example.com")
    office.type("Their role", "facilitator")
    office.click("Invite")
    anonymous().send(Server.reset.set_password(mailed_code("ann", since), "a-password"))

    ann = signed_in("ann")
    expect ann.send(Server.people.list()).size == 2
    office.click("Change ann@example.com")
    office.click("Make member")
    expect ann.send(Server.people.list()) fails e and e.kind is :forbidden
    office.click("Change ann@example.com")
    office.click("Disable")
    expect ann.send(Server.people.list()) fails e and e.kind is :signed_out
  })
}

test "facilitators can't give a role, or change their equals or an admin" with scenarios {
  play(() => {
    ((ann, _), _) = (invited("ann", :facilitator), invited("bo", :facilitator))
    inviting = Server.people.invite("cy", "cy@example.com", :facilitator)
    expect ann.send(inviting) fails e and e.kind is :forbidden
    for person in ann.send(Server.people.list()) {
      expect ann.send(Server.people.set_disabled(person.id, true)) fails e and e.kind is :forbidden
    }
  })
}

test "only an admin invites, withdraws an invitation, disables or enables" with scenarios {
  play(() => {
    ((fay, _), admin) = (invited("fay", :facilitator), signed_in("admin"))
    ((_, ann_id), (_, bo_id), start) = (invited("ann"), invited("bo"), checkpoint())
    _ = admin.send(Server.people.set_disabled(bo_id, true))
    admin.send(Server.people.invite("cy", "cy@example.com", :member))
    _ = mailed_code("cy", start)
    changes = [
      Server.people.invite("di", "di@example.com", :member),
      Server.people.invite("Cyril", "cy@example.com", :member),
      Server.people.withdraw(id_of(admin, "cy")),
    ]
    switches = [Server.people.set_disabled(ann_id, true), Server.people.set_disabled(bo_id, false)]

    (roll, since) = (admin.send(Server.people.list()), checkpoint())
    for change in changes { expect fay.send(change) fails e and e.kind is :forbidden }
    for switch in switches { expect fay.send(switch) fails e and e.kind is :forbidden }
    expect admin.send(Server.people.list()) == roll
    expect consistently(20s, () => since.outgoing_calls("MAIL").is_empty())

    for change in changes { admin.send(change) }
    for switch in switches { expect admin.send(switch).is_empty() }
    _ = mailed_code("di", since)
    expect admin.send(Server.people.list()).map(it => (Text(it.name), it.is_disabled))
      == [("Admin", false), ("fay", false), ("ann", true), ("bo", false), ("di", false)]
  })
}

test "an invitation that has been accepted can't be withdrawn" with scenarios {
  play(() => {
    ((_, bo_id), admin) = (invited("bo"), signed_in("admin"))
    admin.send(Server.people.set_rank(bo_id, :captain))
    withdrawing = Server.people.withdraw(bo_id)
    expect admin.post_call(withdrawing).status() == 409
    expect admin.send(withdrawing) fails e
      and e.message == "That account may be in use, so it can't be withdrawn."
    expect admin.send(Server.people.list()).first_where(it => it.id == bo_id)?.rank == :captain
    expect signed_in("bo").send(Server.account.my_name()) == "bo"
  })
}

test "an admin can disable another, even the first, but not themselves" with scenarios {
  play(() => {
    ((ann, ann_id), first) = (invited("ann", :admin), signed_in("admin"))
    _ = ann.send(Server.people.set_disabled(id_of(ann, "admin"), true))
    expect first.send(Server.people.list()) fails e and e.kind is :signed_out
    expect ann.send(Server.people.set_disabled(ann_id, true)) fails e and e.kind is :forbidden
  })
}

test "a facilitator records a rank, and a member can't" with scenarios, test_tabs {
  play(() => {
    ((fay, _), (ann, ann_id)) = (invited("fay", :facilitator), invited("ann"))
    tab = fay.open_tab("/people")
    tab.type("Rank of ann", "captain")
    expect ann.send(Server.people.set_rank(ann_id, :recruit)) fails e and e.kind is :forbidden
    tab.reload()
    expect tab.value("Rank of ann") == "captain" and tab.value("Rank of fay") == "firefighter"
  })
}
