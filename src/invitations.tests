// What becomes of an invitation when whoever sent it stops being an admin.
import test_tabs { css }
import server/scenarios { TestClient, anonymous, checkpoint, kill, set_peer, start, wait }
import ./account { mailed_code, signed_in }
import ./barn { id_of }
import ./main { play }
import ./people { invited }
import ./reminding { mailed }
import ./reset
import ./roles { Role }

// Returns the code in their link.
fn invite(admin: TestClient, name: Str, role: Role = :member) -> Text {
  since = checkpoint()
  admin.send(Server.people.invite(name, "{name}@example.com", role))
  mailed_code(name, since)
}

fn joins_by(code: Str) -> Bool {
  anonymous().post_call(Server.reset.set_password(code, "a-password")).status() == 200
}

test "an admin's waiting invitations go when they're disabled or demoted, and don't come back"
    with scenarios, test_tabs {
  (removal, restoral) =
    each(("Disable", "Enable"), ("Make facilitator", "Make admin"), ("Make member", "Make admin"))
  play(() => {
    ((al, _), (bea, _)) = (invited("al", :admin), invited("bea", :admin))
    (zeds, xis, yos_first) = (invite(al, "zed", :admin), invite(al, "xi"), invite(al, "yo"))
    expect joins_by(invite(al, "wes"))
    yos = invite(bea, "yo")
    kill()
    start([])

    tab = bea.open_tab("/people")
    for change in [removal, restoral] {
      tab.click("Change al@example.com")
      tab.click(change)
      expect not joins_by(zeds) and not joins_by(xis)
      wait(1m)
      expect tab.count(css("li"), showing: "withdrawn") == 1
      expect tab.is_visible(
        "The invitations that al sent to xi (xi@example.com) and zed (zed@example.com) were withdrawn."
      )
    }

    expect tab.texts(css("td .row")) == ["Admin", "al", "bea", "wes", "yo Invited"]
    expect not joins_by(yos_first) and joins_by(yos)
    expect signed_in("wes").send(Server.account.my_name()) == "wes"
    expect joins_by(invite(bea, "zed"))
    expect not signed_in("zed").send(Server.account.is_admin())
  })
}

test "an invitation whose mail is still held is withdrawn too, and isn't sent" with scenarios {
  play(() => {
    ((al, _), (bea, _)) = (invited("al", :admin), invited("bea", :admin))
    (al_id, since) = (id_of(bea, "al"), checkpoint())
    set_peer("smtp", :down)
    al.send(Server.people.invite("zed", "zed@example.com", :admin))
    wait(1m)
    _ = bea.post_call(Server.people.set_disabled(al_id, true))
    _ = bea.post_call(Server.people.set_disabled(al_id, false))
    set_peer("smtp", :ok)
    anonymous().send(Server.reset.send_link("zed@example.com"))
    wait(2h)
    expect mailed(since).is_empty()
    expect joins_by(invite(bea, "zed"))
  })
}
