// What becomes of an invitation when whoever sent it stops being an admin.
import tasks
import test_tabs { css }
import server/scenarios { TestClient, anonymous, checkpoint, kill, set_peer, start, wait }
import ./account { signed_in }
import ./brigade
import ./crew
import ./debriefs
import ./inbox { mailed, mailed_code }
import ./main { play }
import ./people { disable, id_of, invited }
import ./reset
import ./roles { Role }

// Returns the code in their link.
fn invite(admin: TestClient, name: Str, role: Role = :member) -> Text {
  since = checkpoint()
  admin.send(Server.people.invite(name, "{name}@example.com", role))
  mailed_code(name, since)
}

fn joins_by(code: Str) -> Bool {
  anonymous().post_call(Server.reset.set_password(code, "a-password")).status() == 200
}

test "an admin's waiting invitations go when they're disabled or demoted, and don't come back"
    with scenarios, test_tabs {
  (removal, restoral) =
    each(("Disable", "Enable"), ("Make facilitator", "Make admin"), ("Make member", "Make admin"))
  play(() => {
    ((al, _), (bea, _)) = (invited("al", :admin), invited("bea", :admin))
    (zeds, xis, yos_first) = (invite(al, "zed", :admin), invite(al, "xi"), invite(al, "yo"))
    expect joins_by(invite(al, "wes"))
    yos = invite(bea, "yo")
    kill()
    start([])

    tab = bea.open_tab("/people")
    for change in [removal, restoral] {
      tab.click("Change al@example.com")
      tab.click(change)
      expect not joins_by(zeds) and not joins_by(xis)
      wait(1m)
      expect tab.count(css("[data-kind]"), showing: "Withdrew") == 1
      expect tab.is_visible(
        "Withdrew the invitations that al sent to xi (xi@example.com) and zed (zed@example.com)."
      )
    }

    expect tab.texts(css("td .row")) == ["Admin", "al", "bea", "wes", "yo Invited"]
    expect not joins_by(yos_first) and joins_by(yos)
    expect signed_in("wes").send(Server.account.my_name()) == "wes"
    expect joins_by(invite(bea, "zed"))
    expect not signed_in("zed").send(Server.account.is_admin())
  })
}

test "an invitation whose mail is still held is withdrawn too, and isn't sent" with scenarios {
  play(() => {
    ((al, _), (bea, _)) = (invited("al", :admin), invited("bea", :admin))
    (al_id, since) = (id_of(bea, "al"), checkpoint())
    set_peer("smtp", :down)
    al.send(Server.people.invite("zed", "zed@example.com", :admin))
    wait(1m)
    expect bea.send(Server.people.set_disabled(al_id, true)).map(it => copy it.name) == ["zed"]
    restore(bea, al_id)
    set_peer("smtp", :ok)
    anonymous().send(Server.reset.send_link("zed@example.com"))
    wait(2h)
    expect mailed(since).is_empty()
    expect joins_by(invite(bea, "zed"))
  })
}

test "an invitation is withdrawn even if it has expired, or its invitee is disabled or on a crew"
    with scenarios, test_tabs {
  play(() => {
    (shed, (al, _), admin) =
      (brigade.with_open_debrief(), invited("al", :admin), signed_in("admin"))
    _ = invite(al, "zed", :admin)
    shed.fay.send(Server.crew.add(shed.id, id_of(admin, "zed")))
    if each(false, true) { disable("zed") } else { wait(200h) }
    tab = signed_in("admin").open_tab("/people")
    tab.click("Change al@example.com")
    tab.click("Disable")
    expect tab.is_visible("Withdrew the invitation that al sent to zed (zed@example.com).")
    expect signed_in("admin").send(Server.debriefs.one(shed.id)).crew.map(it => copy it.name)
      == ["ann", "bo", "cy", "Former member"]
  })
}

test "an invitation that's sent or accepted as its sender is removed doesn't outlast them"
    with scenarios {
  set_time_limit(2m)
  is_disabled = each(false, true)
  play(() => {
    ((al, al_id), bea) = (invited("al", :admin), signed_in("admin"))
    zeds = invite(al, "zed", :admin)
    removing = if is_disabled {
      Server.people.set_disabled(al_id, true)
    } else {
      Server.people.set_role(al_id, :facilitator)
    }

    simulate(only: [], () => {
      replies = tasks.map_index(3, at => match at {
        0 => al.post_call(Server.people.invite("xi", "xi@example.com", :admin))
        1 => anonymous().post_call(Server.reset.set_password(zeds, "a-password"))
        else => bea.post_call(removing)
      })

      (was_invited, has_joined) = (replies[0].status() == 200, replies[1].status() == 200)
      expect replies.all(reply => reply.status() < 500)
      expect replies[2].contains("xi@") == was_invited and replies[2].contains("zed@") != has_joined
      roll = bea.send(Server.people.list())
      expect roll.all(person => not person.is_invited) and roll.size == 2 + Int(has_joined)
    })
  })
}

type Sender = al | bea
type Invitee = xi | zed
type Removal = disabled | made_facilitator | made_member

// Someone who is removed is then restored, so that there's always an admin to take the next step.
type Step =
  | invite(Sender, Invitee, Role)
  | accept(Invitee)
  | ask_for_another_link(Invitee)
  | set_role_of(Invitee, Sender)
  | disable_for_a_while(Invitee)
  | withdraw(Invitee)
  | remove(Sender, Removal)
  | confirm(Sender)
  | restart

type Steps = List<Step> where it.size <= 6

// The model keeps who last invited each of those who are waiting.
test "an invitation waits, and can be accepted, just while its last sender has stayed an admin" (
  earlier: Steps,
  removed: (Sender, Removal),
  later: Steps,
) with scenarios {
  set_time_limit(3m)
  play(() => {
    first = signed_in("admin")
    var admins = Sender.all.map(sender => invited(sender.name, :admin))
    var waiting = Map<Invitee, Sender>(), joined = Set<Invitee>(), links = Map<Invitee, Text>()
    opening: List<Step> = [:invite(:al, :xi, :member), :invite(:bea, :zed, :admin)]
    middle: List<Step> = [:remove(removed.0, removed.1)]
    closing: List<Step> = [:accept(:xi), :accept(:zed)]
    for step in opening + earlier + middle + later + closing {
      match step {
        :invite(sender, invitee, role) => if not joined.has(invitee) {
          links[invitee] = invite(admins[Int(sender)].0, invitee.name, role)
          waiting[invitee] = sender
        }
        :accept(invitee) => {
          link = links.swap_remove(invitee) else continue
          is_waiting = waiting.swap_remove(invitee) is not none
          expect joins_by(link) == is_waiting
          if is_waiting { _ = joined.add(invitee) }
        }
        :ask_for_another_link(invitee) => if not joined.has(invitee) {
          links[invitee] = another_link(invitee.name) else continue
        }
        :set_role_of(invitee, sender) => if waiting.has(invitee) {
          promoting = Server.people.set_role(id_of(first, invitee.name), :admin)
          _ = admins[Int(sender)].0.post_call(promoting)
        }
        :disable_for_a_while(invitee) => if waiting.has(invitee) {
          for is_disabled in [true, false] {
            _ = first.post_call(Server.people.set_disabled(id_of(first, invitee.name), is_disabled))
          }

          // That ends their link, though they stay on the roll.
          if links.swap_remove(invitee) is some(link) { expect not joins_by(link) }
        }
        :withdraw(invitee) => if waiting.swap_remove(invitee) is not none {
          first.send(Server.people.withdraw(id_of(first, invitee.name)))
        }
        :remove(sender, removal) => {
          id = copy admins[Int(sender)].1
          told = first.send(match removal {
            :disabled => Server.people.set_disabled(id, true)
            :made_facilitator => Server.people.set_role(id, :facilitator)
            :made_member => Server.people.set_role(id, :member)
          })

          theirs = Invitee.all.filter(invitee => waiting.get(invitee) == sender)
          expect told.map(it => copy it.name) == theirs.map(invitee => Text(invitee.name))
          waiting.retain((_, last_sender) => last_sender != sender)
          restore(first, id)
          admins[Int(sender)].0 = signed_in(sender.name)
        }
        :confirm(sender) => restore(first, admins[Int(sender)].1)
        :restart => {
          kill()
          start([])
        }
      }

      roll = first.send(Server.people.list())
      for invitee in Invitee.all {
        listed = roll.first_where(person => person.name == invitee.name)
        expect (listed?.is_invited == true) == waiting.has(invitee)
        expect (listed?.is_invited == false) == joined.has(invitee)
      }
    }
  })
}

fn restore(admin: TestClient, id: Str) {
  for call in [Server.people.set_disabled(id, false), Server.people.set_role(id, :admin)] {
    expect admin.send(call).is_empty()
  }
}

// "Forgot your password?" also mails a link to someone who has lost their invitation.
fn another_link(name: Str) -> Text? {
  wait(11m)
  since = checkpoint()
  anonymous().send(Server.reset.send_link("{name}@example.com"))
  if mailed(since).is_empty() { none } else { mailed_code(name, since) }
}
