// What the page offers each kind of person. The server refuses the rest, which access.tests checks.
import test_tabs { BrowserTab, css }
import server/scenarios { TestClient }
import ./account { signed_in }
import ./brigade { Brigade, paged, water_on, with_draft, with_open_debrief, with_three_accounts }
import ./lessons
import ./main { play }
import ./people { invited }

fn tabs_of(member: TestClient, id: Str) -> List<Text> {
  member.open_tab("/debriefs/{id}").texts(css(`[role="tab"]`))
}

test "a debrief's tabs go by its stage, and by who is looking" with scenarios, test_tabs {
  play(() => {
    Brigade { id, fay, ann, bo, cy } = with_draft()
    expect tabs_of(fay, id) == ["Setup"]
    brigade.open(fay, id)
    expect tabs_of(fay, id) == ["Overview", "Setup"]
    expect tabs_of(ann, id) == ["Overview", "Your account"]
    expect tabs_of(invited("di").0, id) == ["Overview"]
    brigade.hand_in_all([copy ann, bo, cy], id)
    brigade.close(fay, id)
    expect tabs_of(fay, id) == ["Timeline"] and tabs_of(ann, id) == ["Timeline", "Your account"]
  })
}

test "an open debrief tells each person their own part in it" with scenarios, test_tabs {
  play(() => {
    Brigade { id, fay, ann, bo, .. } = with_open_debrief()
    brigade.hand_in(ann, id, [[paged, water_on]])
    parts = ["Yours is in.", "Give your account", "You aren't listed on this crew."]
    for at, member in [ann, bo, fay] {
      shown = member.open_tab("/debriefs/{id}").screen()
      expect parts.filter(part => shown.contains(part)) == [parts[at]]
    }
  })
}

test "setup offers less once a debrief is open, and nothing once it's closed"
    with scenarios, test_tabs {
  play(() => {
    Brigade { id, fay, .. } = with_three_accounts()
    tab = fay.open_tab("/debriefs/{id}/setup")
    expect not tab.is_visible("Open for accounts")
    tab.click("Edit Paged")
    expect tab.count(css("dialog input")) == 1 and tab.value(css("dialog .clock")) == "23:58"
    tab.click("Cancel")
    admins_tab = signed_in("admin").open_tab("/debriefs/{id}/setup")
    admins_tab.type("Add to the crew", "a")
    expect admins_tab.texts(css(`[role="option"]`))
      == ["Admin admin@example.com", "fay fay@example.com"]

    brigade.close(fay, id)
    tab.reload()
    expect tab.texts(css(".debrief")) == ["This debrief has been closed, so it can't be changed."]
  })
}

test "only a facilitator is offered a facilitator's controls" with scenarios, test_tabs {
  play(() => {
    Brigade { id, fay, ann, .. } = with_three_accounts()
    brigade.close(fay, id)
    fay.send(Server.lessons.add(id, "Do a lap"))
    for (member, is_offered) in [(fay, true), (ann, false), (invited("di").0, false)] {
      tab = member.open_tab("/")
      expect tab.texts(css("td"))
        == ["Shed fire", "Feb 26, 2027", "Mill Road", "Closed", "3 of 3", "0 of 2 talked through"]
      expect tab.is_visible("New debrief") == is_offered
      expect tab.texts(css("nav a")).has("Brigade") == is_offered
      tab.click("Shed fire")
      for control in ["Add lesson", "Remove Do a lap"] {
        expect tab.is_visible(control) == is_offered
      }
    }
  })
}

test "the timeline has a Print button, and a private account doesn't" with scenarios, test_tabs {
  play(() => {
    Brigade { id, fay, ann, .. } = with_three_accounts()
    brigade.close(fay, id)
    tab = ann.open_tab("/debriefs/{id}")
    expect tab.is_visible("Print")
    tab.click("Your account")
    expect not tab.is_visible("Print")
  })
}

fn changes_offered(tab: BrowserTab, name: Str) -> List<Text> {
  if not tab.is_visible("Change {name}@example.com") { return [] }
  tab.click("Change {name}@example.com")
  offered = tab.texts(css(`[role="menuitem"]`))
  tab.press("escape")
  offered
}

test "the roll shows who is invited or disabled, and what may be done about them"
    with scenarios, test_tabs {
  play(() => {
    ((fay, _), (_, ann_id)) = (invited("fay", :facilitator), invited("ann"))
    admin = signed_in("admin")
    _ = admin.send(Server.people.set_disabled(ann_id, true))
    admin.send(Server.people.invite("bo", "bo@example.com", :member))
    (tab, fays_tab) = (admin.open_tab("/people"), fay.open_tab("/people"))
    for roll in [tab.texts(css("td .row")), fays_tab.texts(css("td .row"))] {
      expect roll == ["Admin", "ann Disabled", "bo Invited", "fay"]
    }

    expect changes_offered(tab, "ann") == ["Make facilitator", "Make admin", "Enable"]
    expect changes_offered(tab, "bo")
      == ["Make facilitator", "Make admin", "Disable", "Withdraw invitation"]
    expect changes_offered(tab, "fay") == ["Make member", "Make admin", "Disable"]
    expect changes_offered(tab, "admin").is_empty()

    expect tab.is_visible("Invite someone") and not fays_tab.is_visible("Invite someone")
    for name in ["admin", "ann", "bo", "fay"] { expect changes_offered(fays_tab, name).is_empty() }
  })
}
