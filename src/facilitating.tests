import test_tabs { css }
import server/scenarios
import ./main { play }
import ./people { invited }
import ./debriefs

pub const shed_fire = Callout {
  title: "Shed fire",
  date: time.Date { year: 2027, month: 2, day: 26 },
  place: "Mill Road",
}

test "a facilitator drafts a debrief, corrects it and discards it" with scenarios, test_tabs {
  play(() => {
    tab = invited("fay", :facilitator).0.open_tab("/")
    tab.click("New debrief")
    tab.type("Callout", "Shed fire")
    tab.type("Date", "2027-03-02")
    tab.click("Create draft")
    expect tab.is_visible("That date is still to come.")
    tab.type("Date", "2027-02-26")
    tab.click("Create draft")

    tab.click("Edit details")
    tab.type("Place", "Mill Road")
    tab.click("Save")
    expect tab.texts(css("h1")) == ["Shed fire"] and tab.is_visible("Feb 26, 2027 · Mill Road")

    tab.click("Discard debrief")
    tab.click("Discard")
    expect tab.address() == "/" and tab.is_visible("No debriefs yet")
  })
}

test "a member can't see a draft, or make one" with scenarios {
  play(() => {
    ((fay, _), (ann, _)) = (invited("fay", :facilitator), invited("ann"))
    id = fay.send(Server.facilitating.create(shed_fire))
    expect ann.send(Server.debriefs.list()).is_empty()
    expect ann.send(Server.debriefs.one(id)) fails e and e.kind is :not_found
    expect ann.send(Server.facilitating.create(shed_fire)) fails e and e.kind is :forbidden
  })
}
