// Recording what the meeting concluded.
import test_tabs { BrowserTab, css }
import server/scenarios { becomes_true, wait }
import ../share/agenda { Finding, Standing }
import ./barn { agenda_on, ask, conclude, event_e, event_g, heading_of, seen, with_barn }
import ./brigade { Brigade, with_accounts }
import ./event_list { Entry }
import ./main { play }
import ./people { invited }

const note = "Note (optional)"

fn write(tab: BrowserTab, opener: Str, outcome: Str, text: Str) {
  tab.click(opener)
  tab.click(css("fieldset label", text: outcome))
  tab.type(note, text)
}

fn save(tab: BrowserTab) {
  wait(1s)  // The page drops a click on a button that has only just moved.
  tab.click("Save finding")
}

fn badges(tab: BrowserTab) -> List<Text> { tab.texts(css(".topic .badge")) }

test "a finding sends its topic down the agenda, until someone raises it again"
    with scenarios, test_tabs {
  play(() => {
    Brigade { id, fay, cy, .. } = with_barn()
    tab = fay.open_tab("/debriefs/{id}")
    write(tab, "Record finding for G", "The timeline stands", "")
    save(tab)
    expect agenda_on(tab) == "AEG" and badges(tab) == ["Talked through"]
    expect tab.count(css(".topic form")) == 0 and tab.count(css(".doubt")) == 0

    cys_tab = cy.open_tab("/debriefs/{id}")
    cys_tab.click("Ask to talk about G")
    expect agenda_on(cys_tab) == "GAE" and badges(cys_tab) == ["Raised again", "1 ask"]
    expect cys_tab.texts(css(".finding")) == ["The timeline stands"]
    for control in ["Record finding for A", "Change finding for G", "Remove finding for G"] {
      expect tab.is_visible(control) and not cys_tab.is_visible(control)
    }

    wait(5s)
    tab.click("Change finding for G")
    save(tab)
    expect becomes_true(15s, () => cys_tab.is_visible("Ask to talk about G"))
    expect badges(cys_tab) == ["Talked through"]
    expect cys_tab.texts(css(".finding")) == ["The timeline stands"]
  })
}

test "an ask that comes while a finding is being written stops one save, and the typing stays"
    with scenarios, test_tabs {
  play(() => {
    Brigade { id, fay, cy, .. } = with_barn()
    conclude(fay, id, event_g, :stands)
    tab = fay.open_tab("/debriefs/{id}")
    write(tab, "Change finding for G", "Still unsure", "Nobody had a watch")

    // The ask comes either while her save is on its way, or soon enough to move the topic.
    if each(true, false) {
      tab.set_network(:late_request(2s))
      save(tab)
      ask(cy, id, event_g)
      tab.set_network(:ok)
      expect becomes_true(15s, () => tab.has_text(css(".topic form"), "have just changed"))
    } else {
      ask(cy, id, event_g)
      expect becomes_true(15s, () => agenda_on(tab) == "GAE")
      expect tab.is_focused(note)
      save(tab)
    }

    expect seen(cy, id, event_g).value
      == Standing { finding: Finding { outcome: :stands }, ask_count: 1 }
    expect tab.value(note) == "Nobody had a watch" and tab.is_visible("Saving clears 1 ask.")
    save(tab)
    expect seen(cy, id, event_g).value
      == Standing { finding: Finding { outcome: :unsure, note: "Nobody had a watch" } }
  })
}

test "typing stays when another facilitator saves first, or its topic is folded or left out"
    with scenarios, test_tabs {
  play(() => {
    Brigade { id, fay, .. } = with_barn()
    tab = invited("gus", :facilitator).0.open_tab("/debriefs/{id}")
    write(tab, "Record finding for G", "Still unsure", "Ask the driver")
    for _ in 0..2 { tab.click(heading_of("G")) }
    tab.click(css(".stop button", text: "B"))
    tab.click("Show all")
    conclude(fay, id, event_g, :stands)
    expect becomes_true(15s, () => agenda_on(tab) == "AEG")
    save(tab)
    expect tab.texts(css(".finding")) == ["The timeline stands"]
    expect tab.value(note) == "Ask the driver" and tab.is_checked("Still unsure")
  })
}

test "a doubt marks its event and moves nothing, until it's removed" with scenarios, test_tabs {
  play(() => {
    Brigade { id, fay, .. } = with_barn()
    tab = fay.open_tab("/debriefs/{id}")
    write(tab, "Record finding for E", "We doubt the timeline", "x".repeat(501))
    expect tab.texts(css("fieldset label"))
      == ["The timeline stands", "Still unsure", "We doubt the timeline"]
    save(tab)
    expect tab.is_visible("Keep the note to 500 characters.") and tab.value(note).size == 501
    tab.type(note, "x".repeat(500))
    save(tab)
    expect tab.texts(css(".finding p")) == ["x".repeat(500)]
    expect tab.texts(css(".stop .label, .stop .doubt"))
      == ["A", "B", "C", "D", "E", "We doubt the timeline", "F", "G", "H"]

    wait(1s)
    tab.click("Remove finding for E")
    tab.click("Remove")
    expect tab.count(css(".doubt, .finding")) == 0 and seen(fay, id, event_e).value == Standing {}
  })
}

test "doubting a log time leaves the log's order and its verdict" with scenarios, test_tabs {
  play(() => {
    listed = [Entry { label: "A", clock: "10:00" }, Entry { label: "B", clock: "10:05" }]
    Brigade { id, fay, .. } = with_accounts(listed, ["BA", "BA", "BA"])
    brigade.close(fay, id)
    tab = fay.open_tab("/debriefs/{id}")
    write(tab, "Record finding for A", "We doubt a log time", "")
    expect tab.texts(css("fieldset label"))
      == ["The timeline stands", "Still unsure", "We doubt a log time"]
    save(tab)
    barn.unfold_all(tab)
    expect tab.texts(css(".stop .label, .stop .log-time, .stop .doubt"))
      == ["A", "10:00", "We doubt a log time", "B", "10:05"]
    expect tab.texts(css(".chain h3")) == ["The radio log says otherwise"]
  })
}

// Measuring where it is has this run in Chromium, where moving a field can take the focus from it.
test "a facilitator types on as their topic moves down and up" with scenarios, test_tabs {
  play(() => {
    Brigade { id, fay, cy, .. } = with_barn()
    tab = fay.open_tab("/debriefs/{id}")
    write(tab, "Record finding for G", "Still unsure", "a")
    for (event_id, order, key) in [
      (event_e, "EGA", "b"),
      (barn.event_a, "AEG", "c"),
      (event_g, "GAE", "d"),
    ] {
      ask(cy, id, event_id)
      expect becomes_true(15s, () => agenda_on(tab) == order)
      tab.press(key)
    }

    expect tab.value(note) == "abcd" and 0.0 < tab.bounding_box(note).y
  })
}
