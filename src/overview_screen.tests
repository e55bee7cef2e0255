// Following an open debrief, and closing it, through the page.
import calls { Edit }
import test_tabs { BrowserTab, css }
import server/scenarios { becomes_true }
import ../share/callout { Callout }
import ./account { signed_in }
import ./brigade {
  Brigade, hand_in_all, paged, past_midnight, retime, shed_fire, water_on, with_open_debrief,
  with_three_accounts,
}
import ./crew
import ./event_list { Entry }
import ./facilitating
import ./main { play }
import ./people { invited }
import ./recalling

test "the first screen reminds just those who still owe an account" with scenarios, test_tabs {
  play(() => {
    Brigade { id, fay, ann, bo, .. } = with_open_debrief()
    brigade.hand_in(ann, id, [[paged, water_on]])
    for member in [fay, ann] { expect member.open_tab("/").count(css(".reminder")) == 0 }
    tab = bo.open_tab("/")
    expect tab.texts(css("td")) == ["Shed fire", "Feb 26, 2027", "Mill Road", "Open", "1 of 3", ""]
    expect tab.texts(css(".reminder .handed-in")) == ["1 of 3 handed in"]
    expect ["value", "max"].filter_map(name => tab.attribute(css("progress"), name)) == ["1", "3"]
    tab.click("Give your account")
    expect tab.is_visible("What came first?") and not tab.is_visible("Setup")
  })
}

test "the latest callout is listed first, and a closed one reminds nobody"
    with scenarios, test_tabs {
  play(() => {
    Brigade { id, fay, .. } = with_three_accounts()
    (gus, gus_id) = invited("gus", :facilitator)
    signed_in("admin").send(Server.crew.add(id, gus_id))
    brigade.close(fay, id)
    for day in [28, 3] {
      callout = Callout { title: "Fire {day}", date: shed_fire.date.with_day(day), place: "" }
      _ = fay.send(Server.facilitating.create(callout))
    }

    tab = gus.open_tab("/")
    expect tab.texts(css(".row-link")) == ["Fire 28", "Shed fire", "Fire 3"]
    expect tab.count(css(".reminder")) == 0
  })
}

test "a facilitator watches accounts come in, and closes" with scenarios, test_tabs {
  play(() => {
    Brigade { id, fay, ann, bo, cy } = with_open_debrief()
    (tab, anns_tab) = (fay.open_tab("/debriefs/{id}"), ann.open_tab("/debriefs/{id}"))
    hand_in_all([ann, bo], id)
    expect becomes_true(15s, () => tab.is_visible("2 of 3 handed in"))
    expect tab.is_disabled("Close and merge") and not anns_tab.is_visible("Close and merge")

    brigade.hand_in(cy, id, [[paged, water_on]])
    expect becomes_true(15s, () => tab.is_enabled("Close and merge"))
    tab.click("Close and merge")
    tab.click("Close it")
    expect becomes_true(15s, () => anns_tab.is_visible("Closed"))
  })
}

test "a debrief isn't closed unawares on someone who has just taken their account back"
    with scenarios, test_tabs {
  play(() => {
    Brigade { id, fay, ann, .. } = with_three_accounts()
    (di, di_id) = invited("di")
    for member_id in [di_id, invited("ed").1] {
      signed_in("admin").send(Server.crew.add(id, member_id))
    }

    brigade.hand_in(di, id, [[paged, water_on]])
    tab = fay.open_tab("/debriefs/{id}")
    tab.click("Close and merge")
    expect tab.has_text(css("dialog"), "made from 4 of 5 accounts")
    ann.send(Server.recalling.take_back(id))
    scenarios.wait(15s)
    tab.click("Close it")
    expect tab.has_text(css("body"), "The number of accounts has just changed.")
      and tab.is_visible("Open")
  })
}

test "only a facilitator is warned of a time that may be a day out, until it's moved"
    with scenarios, test_tabs {
  play(() => {
    Brigade { id, fay, ann, .. } = brigade.with_log(past_midnight, [[1, 2], [1, 2], [1, 2]])
    warning = "The log has “Water on” (Dec 1, 00:20) more than 12 hours before “Pagers” (Dec 1, 23:58), and nothing in between."
    (tab, anns_tab) = (fay.open_tab("/debriefs/{id}"), ann.open_tab("/debriefs/{id}"))
    expect anns_tab.count(css(".gap")) == 0 and not anns_tab.received_text().contains("Pagers")
    expect tab.texts(css(".gap")) == ["{warning} Is each on the right day?"]
    tab.click("Close and merge")
    expect tab.has_text(css("dialog"), warning)
    tab.click("Cancel")
    expect tab.count(css("dialog")) == 0 and tab.is_visible("Open")

    tab.click("Setup")
    expect tab.texts(css(".gap")) == ["{warning} Is each on the right day?"]
    tab.click("Edit Water on")
    tab.type(css("dialog select"), "1")
    tab.click("Save")
    expect tab.count(css(".gap")) == 0
    tab.click("Overview")
    expect tab.count(css(".gap")) == 0
    tab.click("Close and merge")
    tab.click("Close it")
    expect tab.texts(css(".stop .label")) == ["Pagers", "Water on"]
    expect tab.count(css(".dispute")) == 0
  })
}

test "a facilitator confirms each gap, and again if one moves while they're being asked"
    with scenarios, test_tabs {
  play(() => {
    listed = [
      Entry { label: "A", clock: "08:00" },
      Entry { label: "B", clock: "20:01" },
      Entry { label: "C", clock: "09:00:00", day: 3 },
    ]
    Brigade { id, fay, .. } = brigade.with_log(listed, [[1, 2], [1, 2], [1, 2]])
    tab = fay.open_tab("/debriefs/{id}")
    tab.click("Close and merge")
    retime(invited("gus", :facilitator).0, id, 2, "20:01", day: 1)
    scenarios.wait(15s)
    confirm_gaps(tab, "Dec 1")
    expect tab.has_text(css("body"), "a long gap that you haven't confirmed as it now stands")
    expect tab.is_visible("Open")

    tab.click("Close and merge")
    confirm_gaps(tab, "Dec 2")
    expect tab.is_visible("Closed")
  })
}

fn confirm_gaps(tab: BrowserTab, day_of_b: Str) {
  for question in [
    "“A” (Dec 1, 08:00) more than 12 hours before “B” ({day_of_b}, 20:01)",
    "“B” ({day_of_b}, 20:01) more than 12 hours before “C” (Dec 4, 09:00:00)",
  ] {
    expect tab.has_text(css("dialog"), question)
    tab.click("They're right")
  }

  tab.click("Close it")
}
