// Printing a closed debrief.
import test_tabs { BrowserTab, css }
import server/scenarios
import ../share/agenda { Finding }
import ./barn { agenda_on, ask, cards_on, event_e, event_g, seen, with_barn }
import ./brigade { Brigade }
import ./lessons
import ./main { play }
import ./meeting

// What's on the paper, and where each card, arc and lesson is.
fn minutes_from(tab: BrowserTab) -> (Text, List<(F64, F64, F64)>) {
  tab.set_printing(true)
  top = tab.bounding_box(css("h1")).y
  (
    tab.texts(css("body")).join(""),
    tab.bounding_boxes(css(".dispute, .arc, .lessons .label"))
      .map(box => (box.x, box.y - top, box.height)),
  )
}

test "the minutes are the same whoever prints, whatever they've asked, picked or typed"
    with scenarios, test_tabs {
  play(() => {
    Brigade { id, fay, ann, .. } = with_barn()
    ask(ann, id, event_e)
    finding = Finding { outcome: :doubt_timeline, note: "Two of us saw it" }
    fay.send(Server.meeting.save_finding(id, event_g, seen(fay, id, event_g), finding))
    fay.send(Server.lessons.add(id, "Call it on the radio", event_id: event_g))
    (tab, fays_tab) = (ann.open_tab("/debriefs/{id}"), fay.open_tab("/debriefs/{id}"))
    fays_tab.click(css(".stop button", text: "B"))
    fays_tab.click("Record finding for A")
    fays_tab.type("Note (optional)", "Half a thought")
    fays_tab.hover(css(".topic:first-of-type .dispute:first-of-type"))

    minutes = minutes_from(tab)
    expect minutes_from(fays_tab) == minutes
    expect tab.texts(css(".stop .label")).join("") == "ABCDEFGH"
      and tab.texts(css(".arc")).size == 5
    expect agenda_on(tab) == "EAG" and cards_on(tab) == ["EB", "EC", "ED", "BA", "HG"]
    expect tab.texts(css(".chain .label")).join("") == "BECEDEABGH"
    expect tab.texts(css(".finding strong, .finding p, .tied-lesson, .lessons span")) == [
      "We doubt the timeline",
      "Two of us saw it",
      "Call it on the radio",
      "Call it on the radio",
    ]
    for words in ["ann", "my ask", "you asked", "Ask to talk"] {
      expect not minutes.0.contains(words)
    }
  })
}
