import test_tabs { css }
import server/scenarios { kill, start }
import ./barn { ask, conclude, event_a, event_e, event_g, with_barn }
import ./brigade { Brigade, shed_fire, with_three_accounts }
import ./facilitating
import ./main { play }
import ./meeting

test "a facilitator notes lessons after closing, and members read them" with scenarios, test_tabs {
  play(() => {
    Brigade { id, fay, ann, .. } = with_three_accounts()
    expect fay.send(Server.lessons.add(id, "Too soon")) fails e
      and e.message.contains("Lessons wait")
    brigade.close(fay, id)
    tab = fay.open_tab("/debriefs/{id}")
    for text in ["Call power off by radio", "A typo", "Do a lap first"] {
      tab.type("New lesson", text)
      tab.click("Add lesson")
    }

    tab.click("Remove A typo")
    tab.click("Remove")
    anns_tab = ann.open_tab("/debriefs/{id}")
    expect anns_tab.texts(css(".lessons li")) == ["Call power off by radio", "Do a lap first"]
    expect not anns_tab.is_visible("Add lesson")
    expect ann.send(Server.lessons.add(id, "Mine")) fails e and e.kind is :forbidden

    other_id = fay.send(Server.facilitating.create(shed_fire))
    expect fay.send(Server.lessons.list(other_id)).is_empty()
  })
}

test "a tied lesson shows with its topic, and outlasts the finding and a restart"
    with scenarios, test_tabs {
  play(() => {
    Brigade { id, fay, ann, .. } = with_barn()
    conclude(fay, id, event_e, :unsure)
    conclude(fay, id, event_g, :stands)
    ask(ann, id, event_a)
    tab = fay.open_tab("/debriefs/{id}")
    expect tab.texts(css("select option")) == ["No topic", "A", "E", "G"]
    tab.type("New lesson", "Call it on the radio")
    tab.type("Topic of the new lesson", "E")
    tab.click("Add lesson")
    tab.type("New lesson", "Do a lap first")
    tab.click("Add lesson")
    barn.remove_finding(fay, id, event_e)

    items = ann.send(Server.meeting.items(id))
    kill()
    start([])
    expect ann.send(Server.meeting.items(id)) == items
    anns_tab = ann.open_tab("/debriefs/{id}")
    expect anns_tab.texts(css(".topic > h3 .label, .topic .badge, .finding, .tied-lesson"))
      == ["A", "1 ask", "E", "Call it on the radio", "G", "Talked through", "The timeline stands"]
    expect anns_tab.texts(css(".lessons span, .lessons small"))
      == ["Call it on the radio", "Topic: E", "Do a lap first"]
  })
}
