// Giving an account through the page, on a good connection. outage.tests has the bad ones.
import test_tabs { BrowserTab, css }
import server/scenarios
import ./account { signed_in }
import ./brigade {
  Brigade, paged, power_off, roof_falls, seen_account, water_on, with_open_debrief,
  with_three_accounts,
}
import ./main { play }
import ./recalling

pub fn placed(tab: BrowserTab) -> List<Text> { tab.texts(css(".placed .label")) }

test "a member picks events, moves one, leaves one out and hands in" with scenarios, test_tabs {
  play(() => {
    Brigade { id, ann, .. } = with_open_debrief()
    tab = ann.open_tab("/debriefs/{id}")
    tab.click("Your account")
    tab.click("Hand in my account")
    expect tab.is_visible("Put at least two events in order first.")

    for label in ["Paged", "Roof falls", "On scene", "Water on", "Power off"] {
      tab.click("Add {label}")
    }

    tab.click("Leave out Roof falls")
    tab.focus(css(".placed li:last-child button:not(.ghost)"))
    for key in ["space", "arrowup", "space"] { tab.press(key) }
    tab.reload()
    expect placed(tab) == ["Paged", "On scene", "Power off", "Water on"]
    expect tab.texts(css(".placed .pin")) == ["1", "2", "3", "4"]
    expect not tab.screen().contains("23:58")

    tab.click("Hand in my account")
    expect tab.texts(css(".recalled .label")) == ["Paged", "On scene", "Power off", "Water on"]
    expect tab.is_visible("You left out “Roof falls”.")
    tab.click("Take it back")
    expect placed(tab).size == 4
  })
}

test "a member is promised only that their account isn't shown, and is warned of the timeline"
    with scenarios, test_tabs {
  play(() => {
    Brigade { id, bo, .. } = with_open_debrief()
    tab = bo.open_tab("/debriefs/{id}/account")
    expect tab.texts(css(".notice p")) == [
      "Use only what you saw or heard yourself, and leave out the rest. It's saved as you go, and counts once you hand it in. Nobody else is shown your account, but others may work out what you said from the timeline, most easily when few accounts are in.",
    ]
    for label in ["Add Paged", "Add Water on", "Hand in my account"] { tab.click(label) }
    expect tab.has_text(css(".notice p"), "Nobody else is shown it. You can take it back")
  })
}

test "a member is shown where their sequences contradict each other" with scenarios, test_tabs {
  play(() => {
    Brigade { id, ann, .. } = with_open_debrief()
    brigade.arrange(ann, id, [[power_off, water_on, roof_falls]])
    tab = ann.open_tab("/debriefs/{id}/account")
    for label in ["Add a sequence", "Add Roof falls", "Add Power off"] { tab.click(label) }
    expect tab.texts(css(".alert")) == [
      "These can't all be true: “Roof falls” before “Power off” before “Water on” before “Roof falls”.",
    ]
    tab.click("Delete sequence 1")
    tab.click("Delete it")
    expect tab.count(css(".alert")) == 0 and placed(tab) == ["Roof falls", "Power off"]
  })
}

test "after closing, each member sees which of their own statements were rejected"
    with scenarios, test_tabs {
  play(() => {
    Brigade { id, fay, ann, bo, cy } = with_three_accounts()
    brigade.close(fay, id)
    address = "/debriefs/{id}/account"
    expect ann.open_tab(address).texts(css(".claimed .label")) == ["Water on", "Power off"]
    expect cy.open_tab(address).texts(css(".claimed .label")) == ["Roof falls", "Paged"]
    expect cy.open_tab(address).texts(css(".counts"))
      == ["1 account says this, 0 say the opposite, 2 say neither"]
    expect bo.open_tab(address).texts(css(".notice h2")) == ["Your account was counted"]
    expect bo.open_tab(address).is_visible("The timeline agrees with everything that you said.")

    timelines = [ann, bo].map(member => member.open_tab("/debriefs/{id}").texts(css("main")))
    expect timelines[0] == timelines[1]
  })
}

test "the events are offered in the member's own order" with scenarios, test_tabs {
  play(() => {
    Brigade { id, ann, bo, cy, .. } = with_open_debrief()
    for member in [ann, bo, cy] {
      drawn = member.send(Server.recalling.mine(id)).events.map(event => Text(event.label))
      expect member.open_tab("/debriefs/{id}/account").texts(css(".choices .label")) == drawn
    }
  })
}

test "an event goes into the sequence that was chosen, and each sequence is read back"
    with scenarios, test_tabs {
  play(() => {
    Brigade { id, ann, .. } = with_open_debrief()
    brigade.arrange(ann, id, [[paged, water_on], [power_off], [roof_falls]])
    tab = ann.open_tab("/debriefs/{id}/account")
    tab.click(css(`[aria-label="Sequence 2"] .choices button`))
    tab.click("Add Water on")
    tab.click("Add On scene")
    tab.click("Hand in my account")
    expect tab.texts(css(".recalled .label"))
      == ["Paged", "Water on", "Power off", "Water on", "On scene"]
    expect tab.texts(css(".recalled .pin")) == ["1", "2", "1", "2", "3"]

    // An event that's alone in its sequence says nothing.
    expect tab.is_visible("You left out “Roof falls”.")
  })
}

test "the chosen sequence stays chosen, whichever other is deleted" with scenarios, test_tabs {
  set_time_limit(2m)
  (chosen, deleted) = each((0, 1), (0, 2), (1, 0), (1, 2), (2, 0), (2, 1))
  play(() => {
    Brigade { id, ann, .. } = with_open_debrief()
    var sequences: List<List<Int>> = [[paged], [power_off], [roof_falls]]
    brigade.arrange(ann, id, sequences)
    tab = ann.open_tab("/debriefs/{id}/account")
    if chosen > 0 {
      tab.click(css("[aria-label='Sequence {chosen + 1}'] .choices button"))
    }

    tab.click("Delete sequence {deleted + 1}")
    tab.click("Add Water on")

    sequences[chosen].push(water_on)
    _ = sequences.remove(deleted)
    expect seen_account(ann, id).value.sequences == sequences
  })
}

test "a twelfth sequence is the last" with scenarios, test_tabs {
  play(() => {
    Brigade { id, ann, .. } = with_open_debrief()
    brigade.arrange(ann, id, List.filled(11, List<Int>()))
    tab = ann.open_tab("/debriefs/{id}/account")
    tab.click("Add a sequence")
    expect tab.is_visible("Sequence 12") and tab.is_disabled("Add a sequence")
  })
}

test "after closing, an account that wasn't handed in is shown as not counted"
    with scenarios, test_tabs {
  play(() => {
    Brigade { id, fay, .. } = with_three_accounts()
    di = brigade.latecomer(signed_in("admin"), id, "di")
    brigade.arrange(di, id, [[water_on, power_off]])
    brigade.close(fay, id)
    tab = di.open_tab("/debriefs/{id}/account")
    expect tab.texts(css("main h2")) == ["You didn't hand in an account"]
    expect tab.texts(css(".recalled .label")) == ["Water on", "Power off"]
  })
}
