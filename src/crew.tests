import calls { Edit }
import test_tabs { BrowserTab, css, role }
import server/scenarios { TestClient, becomes_true, wait }
import ../share/callout { takes_an_admin }
import ./account { UserName, signed_in }
import ./brigade { Brigade, in_december, paged, water_on, with_draft, with_open_debrief }
import ./debriefs
import ./main { play }
import ./people { disable, id_of, invited }
import ./recalling

fn pick(tab: BrowserTab, name: Str) {
  tab.type("Add to the crew", name)
  tab.click(role(:option, "{name} {name}@example.com"))
}

test "a facilitator chooses a crew, opens the debrief, and adds a latecomer"
    with scenarios, test_tabs {
  play(() => {
    Brigade { id, fay, .. } = with_draft()
    fay.send(Server.people.set_rank(invited("di").1, :captain))
    tab = fay.open_tab("/")
    tab.click("Shed fire")
    pick(tab, "di")
    tab.click("Remove: bo")
    tab.click("Open for accounts")
    expect tab.address() == "/debriefs/{id}"
    expect tab.texts(css(".crew li > div")) == ["ann", "cy", "di"]
    expect tab.texts(css(".crew small")) == ["Firefighter", "Firefighter", "Captain"]

    tab.click("Setup")
    expect not tab.is_visible("Remove Paged") and not tab.is_visible("Remove: ann")
    pick(tab, "bo")
    tab.click("Add them")
    expect tab.texts(css(".crew li > div")) == ["ann", "bo", "cy", "di"]
  })
}

// Relatives may share a name, and any member may take another's.
test "a facilitator can tell apart members who have the same name" with scenarios, test_tabs {
  play(() => {
    Brigade { id, fay, .. } = with_open_debrief()
    ((di, _), (ed, _)) = (invited("di"), invited("ed"))
    _ = ed.send(Server.account.rename(Edit.of("ed", "di")))
    (wanted, email) = each((copy di, "di@example.com"), (copy ed, "ed@example.com"))
    tab = fay.open_tab("/debriefs/{id}/setup")
    tab.type("Add to the crew", "di")
    expect tab.texts(css(`[role="option"]`)).sorted() == ["di di@example.com", "di ed@example.com"]
    tab.click(role(:option, "di {email}"))
    expect tab.has_text(css("dialog"), "Add di ({email}) to the crew?")
    tab.click("Add them")
    expect wanted.send(Server.debriefs.one(id)).summary.own_part is :not_handed_in
  })
}

test "whatever a member calls themselves, they're offered with their own address"
    with scenarios, test_tabs {
  name: UserName = each("ed", "FAY", "f\u{430}y", "fay fay@example.com")
  play(() => {
    Brigade { id, fay, .. } = with_draft()
    _ = invited("ed").0.send(Server.account.rename(Edit.of("ed", name)))
    tab = fay.open_tab("/debriefs/{id}/setup")
    tab.press_in("Add to the crew", "arrowdown")
    expect Set.of(tab.texts(css(`[role="option"]`)))
      == Set.of<Text>(["Admin admin@example.com", "fay fay@example.com", "{name} ed@example.com"])
  })
}

test "a disabled member isn't offered for a crew, and can't be put on one" with scenarios {
  play(() => {
    Brigade { id, fay, .. } = with_draft()
    (_, di_id) = invited("di")
    disable("di")
    expect fay.send(Server.crew.candidates()).all(member => member.id != di_id)
    expect fay.send(Server.crew.add(id, di_id)) fails e
      and e.message == "They're no longer in the brigade."
  })
}

// With two more accounts that say next to nothing, the timeline would be Cy's.
test "while an account is in, only an admin adds crew" with scenarios {
  play(() => {
    Brigade { id, fay, cy, .. } = in_december()
    ((_, di_id), (_, ed_id)) = (invited("di"), invited("ed"))
    brigade.hand_in(cy, id, [[paged, water_on]])
    for member_id in [id_of(fay, "fay"), copy di_id] {
      expect fay.send(Server.crew.add(id, member_id)) fails e
        and e.kind is :forbidden
        and e.message == takes_an_admin
    }

    expect progress(fay, id) == (1, 3)
    signed_in("admin").send(Server.crew.add(id, di_id))
    expect progress(fay, id) == (1, 4)
    cy.send(Server.recalling.take_back(id))
    fay.send(Server.crew.add(id, ed_id))
    expect progress(fay, id) == (0, 5)
  })
}

test "while an account is in, it takes an admin even to add someone who is already on the crew"
    with scenarios {
  play(() => {
    Brigade { id, fay, cy, .. } = in_december()
    brigade.hand_in(cy, id, [[paged, water_on]])
    adding_ann = Server.crew.add(id, id_of(fay, "ann"))
    expect fay.post_call(adding_ann).status() == 403
    signed_in("admin").send(adding_ann)
    expect progress(fay, id) == (1, 3)
  })
}

fn progress(member: TestClient, id: Str) -> (Int, Int) {
  summary = member.send(Server.debriefs.one(id)).summary
  (summary.account_count, summary.crew_size)
}

test "a facilitator's screen says that it takes an admin, even if an account has only just come in"
    with scenarios, test_tabs {
  play(() => {
    Brigade { id, fay, cy, .. } = in_december()
    _ = invited("di")
    tab = fay.open_tab("/debriefs/{id}/setup")
    pick(tab, "di")
    brigade.hand_in(cy, id, [[paged, water_on]])
    wait(15s)
    tab.click("Add them")
    expect tab.has_text(role(:alert), takes_an_admin) and progress(fay, id) == (1, 3)
    tab.reload()
    expect tab.is_visible(takes_an_admin) and not tab.is_visible("Add to the crew")

    admins_tab = signed_in("admin").open_tab("/debriefs/{id}/setup")
    pick(admins_tab, "di")
    admins_tab.click("Add them")
    expect admins_tab.texts(css(".crew li > div")) == ["ann", "bo", "cy", "di"]
    cy.send(Server.recalling.take_back(id))
    expect becomes_true(15s, () => tab.is_visible("Add to the crew"))
  })
}
