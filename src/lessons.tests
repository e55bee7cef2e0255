import test_tabs { css }
import server/scenarios
import ./brigade { Brigade, with_three_accounts }
import ./facilitating { shed_fire }
import ./main { play }

test "a facilitator notes lessons after closing, and members read them" with scenarios, test_tabs {
  play(() => {
    Brigade { id, fay, ann, .. } = with_three_accounts()
    expect fay.send(Server.lessons.add(id, "Too soon")) fails e
      and e.message.contains("Lessons wait")
    brigade.close(fay, id)
    tab = fay.open_tab("/debriefs/{id}")
    for text in ["Call power off by radio", "A typo", "Do a lap first"] {
      tab.type("New lesson", text)
      tab.click("Add lesson")
    }

    tab.click("Remove A typo")
    tab.click("Remove")
    anns_tab = ann.open_tab("/debriefs/{id}")
    expect anns_tab.texts(css(".lessons li")) == ["Call power off by radio", "Do a lap first"]
    expect not anns_tab.is_visible("Add lesson")
    expect ann.send(Server.lessons.add(id, "Mine")) fails e and e.kind is :forbidden

    other_id = fay.send(Server.facilitating.create(shed_fire))
    expect fay.send(Server.lessons.list(other_id)).is_empty()
  })
}
