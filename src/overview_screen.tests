// Following an open debrief, and closing it, through the page.
import test_tabs { css }
import server/scenarios { becomes_true }
import ../share/callout { Callout }
import ./brigade { Brigade, paged, water_on, with_open_debrief, with_three_accounts }
import ./crew
import ./facilitating { shed_fire }
import ./main { play }
import ./people { invited }
import ./recalling

test "the first screen reminds just those who still owe an account" with scenarios, test_tabs {
  play(() => {
    Brigade { id, fay, ann, bo, .. } = with_open_debrief()
    brigade.hand_in(ann, id, [[paged, water_on]])
    for member in [fay, ann] { expect member.open_tab("/").count(css(".reminder")) == 0 }
    tab = bo.open_tab("/")
    expect tab.texts(css("td")) == ["Shed fire", "Feb 26, 2027", "Mill Road", "Open", "1 of 3"]
    expect tab.texts(css(".reminder .handed-in")) == ["1 of 3 handed in"]
    expect ["value", "max"].filter_map(name => tab.attribute(css("progress"), name)) == ["1", "3"]
    tab.click("Give your account")
    expect tab.is_visible("What came first?") and not tab.is_visible("Setup")
  })
}

test "the latest callout is listed first, and a closed one reminds nobody"
    with scenarios, test_tabs {
  play(() => {
    Brigade { id, fay, .. } = with_three_accounts()
    (gus, gus_id) = invited("gus", :facilitator)
    fay.send(Server.crew.add(id, gus_id))
    brigade.close(fay, id)
    for day in [28, 3] {
      callout = Callout { title: "Fire {day}", date: shed_fire.date.with_day(day), place: "" }
      _ = fay.send(Server.facilitating.create(callout))
    }

    tab = gus.open_tab("/")
    expect tab.texts(css(".row-link")) == ["Fire 28", "Shed fire", "Fire 3"]
    expect tab.count(css(".reminder")) == 0
  })
}

test "a facilitator watches accounts come in, and closes" with scenarios, test_tabs {
  play(() => {
    Brigade { id, fay, ann, bo, cy } = with_open_debrief()
    (tab, anns_tab) = (fay.open_tab("/debriefs/{id}"), ann.open_tab("/debriefs/{id}"))
    for member in [ann, bo] { brigade.hand_in(member, id, [[paged, water_on]]) }
    expect becomes_true(15s, () => tab.is_visible("2 of 3 handed in"))
    expect tab.is_disabled("Close and merge") and not anns_tab.is_visible("Close and merge")

    brigade.hand_in(cy, id, [[paged, water_on]])
    expect becomes_true(15s, () => tab.is_enabled("Close and merge"))
    tab.click("Close and merge")
    tab.click("Close it")
    expect becomes_true(15s, () => anns_tab.is_visible("Closed"))
  })
}

test "a debrief isn't closed unawares on someone who has just taken their account back"
    with scenarios, test_tabs {
  play(() => {
    Brigade { id, fay, ann, .. } = with_three_accounts()
    (di, di_id) = invited("di")
    for member_id in [di_id, invited("ed").1] { fay.send(Server.crew.add(id, member_id)) }
    brigade.hand_in(di, id, [[paged, water_on]])
    tab = fay.open_tab("/debriefs/{id}")
    tab.click("Close and merge")
    expect tab.has_text(css("dialog"), "made from 4 of 5 accounts")
    ann.send(Server.recalling.take_back(id))
    scenarios.wait(15s)
    tab.click("Close it")
    expect tab.has_text(css("body"), "The number of accounts has just changed.")
      and tab.is_visible("Open")
  })
}
