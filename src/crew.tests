import test_tabs { BrowserTab, css, role }
import server/scenarios
import ./brigade { Brigade, with_draft }
import ./main { play }
import ./people { invited }

fn pick(tab: BrowserTab, name: Str) {
  tab.type("Add to the crew", name)
  tab.click(role(:option, name))
}

test "a facilitator chooses a crew, opens the debrief, and adds a latecomer"
    with scenarios, test_tabs {
  play(() => {
    Brigade { id, fay, .. } = with_draft()
    fay.send(Server.people.set_rank(invited("di").1, :captain))
    tab = fay.open_tab("/")
    tab.click("Shed fire")
    pick(tab, "di")
    tab.click("Remove: bo")
    tab.click("Open for accounts")
    expect tab.address() == "/debriefs/{id}"
    expect tab.texts(css(".crew li > div")) == ["ann", "cy", "di"]
    expect tab.texts(css(".crew small")) == ["Firefighter", "Firefighter", "Captain"]

    tab.click("Setup")
    expect not tab.is_visible("Remove Paged") and not tab.is_visible("Remove: ann")
    pick(tab, "bo")
    tab.click("Add them")
    expect tab.texts(css(".crew li > div")) == ["ann", "bo", "cy", "di"]
  })
}

test "a disabled member isn't offered for a crew, and can't be put on one" with scenarios {
  play(() => {
    Brigade { id, fay, .. } = with_draft()
    (_, di_id) = invited("di")
    fay.send(Server.people.set_disabled(di_id, true))
    expect fay.send(Server.crew.candidates()).all(member => member.id != di_id)
    expect fay.send(Server.crew.add(id, di_id)) fails e
      and e.message == "They're no longer in the brigade."
  })
}
