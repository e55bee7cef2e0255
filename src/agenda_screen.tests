// Reading a closed debrief's agenda. The answers were worked out by hand.
import test_tabs { css }
import server/scenarios { TestClient, becomes_true, wait }
import ./barn { agenda_on, ask, cards_on, conclude, event_g, heading_of, with_barn }
import ./brigade { Brigade, lettered, with_accounts }
import ./event_list { Entry }
import ./main { play }

test "topics start folded, with the best supported first" with scenarios, test_tabs {
  play(() => {
    Brigade { id, ann, .. } = with_barn()
    tab = ann.open_tab("/debriefs/{id}")
    expect tab.texts(css(".stop .label")).join("") == "ABCDEFGH"
    expect agenda_on(tab) == "GAE" and cards_on(tab).is_empty()
    expect tab.texts(css(".topic > h3 .pin")) == ["7", "1", "5"]
    expect tab.texts(css(".others .muted, .others .label"))
      == ["Recalled after", "H", "Recalled after", "B", "Recalled before", "B", "C", "D"]

    tab.click(heading_of("E"))
    expect cards_on(tab) == ["EB", "EC", "ED"]
    expect tab.texts(css(".counts"))[0] == "1 account says this, 3 say the opposite, 1 says neither"
    for label in ["G", "A", "E"] { tab.click(heading_of(label)) }
    expect cards_on(tab) == ["HG", "BA"]
  })
}

test "picking an event shows just its statements, within their topics" with scenarios, test_tabs {
  play(() => {
    Brigade { id, ann, .. } = with_barn()
    tab = ann.open_tab("/debriefs/{id}")
    tab.click(css(".stop button", text: "B"))
    expect agenda_on(tab) == "AE" and cards_on(tab) == ["BA", "EB"]
    expect tab.texts(css(".others .label")) == ["B", "B"]
    expect tab.is_visible("Showing 2 of 5, about event 2.")
    tab.click("Show all")
    expect agenda_on(tab) == "GAE"
  })
}

test "an event whose statements are all in other topics has none" with scenarios, test_tabs {
  play(() => {
    Brigade { id, fay, .. } = with_accounts(lettered("ABC"), ["ABC", "ABC", "CBA"])
    brigade.close(fay, id)
    tab = fay.open_tab("/debriefs/{id}")
    barn.unfold_all(tab)
    expect agenda_on(tab) == "AB" and cards_on(tab) == ["BA", "CA", "CB"]
  })
}

test "everyone sees the count of asks, and only I see mine" with scenarios, test_tabs {
  play(() => {
    Brigade { id, fay, ann, .. } = with_barn()
    (tab, fays_tab) = (ann.open_tab("/debriefs/{id}"), fay.open_tab("/debriefs/{id}"))
    tab.click("Ask to talk about E")
    expect becomes_true(15s, () => agenda_on(fays_tab) == "EGA")
    expect fays_tab.texts(css(".topic .badge")) == ["1 ask"]
    expect tab.is_visible("Only your screen shows that you asked.")
    expect not fays_tab.is_visible("Only your screen shows that you asked.")

    wait(1s)
    fays_tab.click("Ask to talk about E")
    expect fays_tab.texts(css(".topic .badge")) == ["2 asks"]
    for it in [copy tab, fays_tab] {
      wait(5s)
      it.click("Take back my ask about E")
    }

    expect becomes_true(15s, () => agenda_on(tab) == "GAE")
    expect tab.count(css(".topic .badge")) == 0
  })
}

fn expect_headway(member: TestClient, id: Str, expected: Str) {
  expect member.open_tab("/debriefs/{id}").texts(css(".headway")) == [expected]
  expect member.open_tab("/").texts(css("td")).last() == expected
}

test "a debrief and its row say how many topics are talked through" with scenarios, test_tabs {
  play(() => {
    Brigade { id, fay, cy, .. } = with_barn()
    expect_headway(cy, id, "0 of 3 talked through")
    conclude(fay, id, event_g, :stands)
    expect_headway(cy, id, "1 of 3 talked through")
    ask(cy, id, event_g)
    expect_headway(cy, id, "0 of 3 talked through")
    conclude(fay, id, event_g, :stands)
    expect_headway(cy, id, "1 of 3 talked through")
  })
}

test "there's nothing to talk through if all agree, which isn't said before closing"
    with scenarios, test_tabs {
  play(() => {
    Brigade { id, fay, .. } = with_accounts(lettered("ABC"), ["ABC", "ABC", "ABC"])
    expect not fay.open_tab("/").screen().contains("talk")
    brigade.close(fay, id)
    expect_headway(fay, id, "Nothing to talk through")
  })
}

test "on a phone, a topic's badges leave its heading its width" with scenarios, test_tabs {
  play(() => {
    label = "Owner says there are gas cylinders inside"
    listed = [Entry { label: Text(label) }, Entry { label: "Water on" }]
    Brigade { id, fay, ann, .. } = with_accounts(listed, ["AB", "AB", "BA"])
    brigade.close(fay, id)
    conclude(fay, id, barn.event_a, :unsure)
    ask(ann, id, barn.event_a)
    tab = fay.open_tab("/debriefs/{id}")
    line_height = tab.bounding_box(heading_of(label)).height
    tab.resize(390, 800)
    heading = tab.bounding_box(heading_of(label))
    expect line_height < 30.0 and heading.height <= 2.0 * line_height + 1.0

    expect tab.texts(css(".topic .badge")) == ["Raised again", "1 ask"]
    for badge in tab.bounding_boxes(css(".topic .badge")) {
      expect 0.0 < badge.x and badge.x + badge.width < 390.0 and not badge.overlaps(heading)
    }
  })
}
