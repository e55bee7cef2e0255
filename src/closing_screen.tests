// Closing through the page: the questions that it asks, and what may change while they're open.
import test_tabs { BrowserTab, css, role }
import server/scenarios { TestClient, becomes_true, wait }
import ../share/events { max_events }
import ./account { signed_in }
import ./barn { agenda_on, unfold_all }
import ./brigade {
  Brigade, correct, hand_in_all, lettered, paged, past_midnight, power_off, retime, roof_falls,
  water_on, with_accounts, with_open_debrief, with_three_accounts,
}
import ./closing
import ./crew
import ./event_list { Entry }
import ./main { play }
import ./people { invited }
import ./recalling

// All three say that the power was off before the water was on.
fn with_power_and_water() -> Brigade {
  listed = [
    Entry { label: "Paged" },
    Entry { label: "On scene" },
    Entry { label: "Power off", clock: "10:00" },
    Entry { label: "Water on", clock: "10:05" },
    Entry { label: "Roof falls" },
  ]
  brigade.with_log(listed, [[power_off, water_on], [power_off, water_on], [power_off, water_on]])
}

fn ask_to_close(facilitator: TestClient, id: Str) -> BrowserTab {
  tab = facilitator.open_tab("/debriefs/{id}")
  tab.click("Close and merge")
  tab
}

fn listed_in(tab: BrowserTab) -> List<Text> { tab.texts(css("dialog li")) }

const log_changed = "A log time or the callout's date has just changed. Check it and try again."

test "a facilitator watches accounts come in, and closes" with scenarios, test_tabs {
  play(() => {
    Brigade { id, fay, ann, bo, cy } = with_open_debrief()
    (tab, anns_tab) = (fay.open_tab("/debriefs/{id}"), ann.open_tab("/debriefs/{id}"))
    hand_in_all([ann, bo], id)
    expect becomes_true(15s, () => tab.is_visible("2 of 3 handed in"))
    expect tab.is_disabled("Close and merge") and not anns_tab.is_visible("Close and merge")

    brigade.hand_in(cy, id, [[paged, water_on]])
    expect becomes_true(15s, () => tab.is_enabled("Close and merge"))
    tab.click("Close and merge")
    tab.click("Close it")
    expect becomes_true(15s, () => anns_tab.is_visible("Closed"))
  })
}

test "closing gives a timeline in which two accounts outweigh the third" with scenarios, test_tabs {
  play(() => {
    listed = [
      Entry { label: "Paged", clock: "21:40" },
      Entry { label: "Power off" },
      Entry { label: "Water on" },
      Entry { label: "Roof falls", clock: "22:10" },
    ]
    Brigade { id, fay, .. } = brigade.with_log(listed, [[1, 2, 3, 4], [1, 2, 3, 4], [1, 3, 2, 4]])
    tab = ask_to_close(fay, id)
    tab.click("Close it")
    expect tab.texts(css(".stop .label")) == ["Paged", "Power off", "Water on", "Roof falls"]
    expect tab.texts(css(".stats dt, .stats dd"))[4..]
      == ["Statements accepted", "6", "Statements rejected", "1"]
    expect agenda_on(tab) == "Power off"
    unfold_all(tab)
    expect tab.texts(css(".claimed .label")) == ["Water on", "Power off"]
    expect tab.texts(css(".dispute h3")) == ["Rejected", "Outweighed"]
    expect tab.texts(css(".counts")) == ["1 account says this, 2 say the opposite, 0 say neither"]
  })
}

test "the question keeps times that start together as they're listed, and memory orders them"
    with scenarios, test_tabs {
  play(() => {
    listed = [
      Entry { label: "Mayday", clock: "10:00:00" },
      Entry { label: "Roof falls", clock: "10:00" },
      Entry { label: "Paged", clock: "09:59:59" },
    ]
    Brigade { id, fay, .. } = brigade.with_log(listed, [[2, 1], [2, 1], [2, 1]])
    tab = ask_to_close(fay, id)
    expect listed_in(tab)
      == ["Paged Dec 1, 09:59:59", "Mayday Dec 1, 10:00:00", "Roof falls Dec 1, 10:00"]
    tab.click("Close it")
    expect tab.texts(css(".stop .label")) == ["Paged", "Roof falls", "Mayday"]
    expect tab.texts(css(".headway")) == ["Nothing to talk through"]
  })
}

test "a debrief isn't closed unawares on someone who has just taken their account back"
    with scenarios, test_tabs {
  play(() => {
    Brigade { id, fay, ann, .. } = with_three_accounts()
    (di, di_id) = invited("di")
    for member_id in [di_id, invited("ed").1] {
      signed_in("admin").send(Server.crew.add(id, member_id))
    }

    brigade.hand_in(di, id, [[paged, water_on]])
    tab = ask_to_close(fay, id)
    expect tab.has_text(css("dialog"), "made from 4 of 5 accounts")
    ann.send(Server.recalling.take_back(id))
    wait(15s)
    tab.click("Close it")
    expect tab.has_text(css("body"), "The number of accounts has just changed.")
      and tab.is_visible("Open")
  })
}

test "a debrief doesn't close on a time that was changed while the question was open"
    with scenarios, test_tabs {
  play(() => {
    (Brigade { id, fay, .. }, (gus, _)) = (with_power_and_water(), invited("gus", :facilitator))
    tab = ask_to_close(fay, id)
    shown = listed_in(tab)
    retime(gus, id, power_off, "11:00")
    wait(each(0s, 15s))
    expect listed_in(tab) == shown
    tab.click("Close it")
    expect fay.send(Server.closing.timeline_of(id)) is none
    expect tab.has_text(role(:alert), log_changed) and tab.is_visible("Open")
    expect shown == ["Power off Dec 1, 10:00", "Water on Dec 1, 10:05"]

    wait(1s)
    tab.click("Close and merge")
    expect listed_in(tab) == ["Water on Dec 1, 10:05", "Power off Dec 1, 11:00"]
    tab.click("Close it")
    expect tab.texts(css(".stop .label")) == ["Water on", "Power off"]
  })
}

table Meanwhile    | stops_closing: Bool {
  time_given       | true
  time_cleared     | true
  seconds_added    | true
  day_changed      | true
  callout_moved    | true
  title_corrected  | false
  changed_and_back | false
}

test "closing is stopped by any change to the log, and by nothing else" with scenarios, test_tabs {
  set_time_limit(2m)
  meanwhile = each(Meanwhile.all)
  play(() => {
    (Brigade { id, fay, .. }, (gus, _)) = (with_power_and_water(), invited("gus", :facilitator))
    tab = ask_to_close(fay, id)
    match meanwhile {
      :time_given => retime(gus, id, roof_falls, "10:30")
      :time_cleared => retime(gus, id, water_on, "")
      :seconds_added => retime(gus, id, power_off, "10:00:00")
      :day_changed => retime(gus, id, water_on, "10:05", day: 1)
      :callout_moved => correct(gus, id, callout => { callout.date = callout.date.with_day(2) })
      :title_corrected => correct(gus, id, callout => { callout.title = "Barn fire" })
      :changed_and_back => for clock in ["11:00", "10:00"] {
        retime(gus, id, power_off, clock)
        wait(15s)
      }
    }

    wait(15s)
    tab.click("Close it")
    expect (fay.send(Server.closing.timeline_of(id)) is none) == meanwhile.stops_closing
    expect tab.screen().contains(log_changed) == meanwhile.stops_closing
  })
}

test "only a facilitator is warned of a time that may be a day out, until it's moved"
    with scenarios, test_tabs {
  play(() => {
    Brigade { id, fay, ann, .. } = brigade.with_log(past_midnight, [[1, 2], [1, 2], [1, 2]])
    warning = "The log has “Water on” (Dec 1, 00:20) more than 12 hours before “Pagers” (Dec 1, 23:58), and nothing in between."
    (tab, anns_tab) = (fay.open_tab("/debriefs/{id}"), ann.open_tab("/debriefs/{id}"))
    expect anns_tab.count(css(".gap")) == 0 and not anns_tab.received_text().contains("Pagers")
    expect tab.texts(css(".gap")) == ["{warning} Is each on the right day?"]
    tab.click("Close and merge")
    expect tab.has_text(css("dialog"), warning)
    tab.click("Cancel")
    expect tab.count(css("dialog")) == 0 and tab.is_visible("Open")

    tab.click("Setup")
    expect tab.texts(css(".gap")) == ["{warning} Is each on the right day?"]
    tab.click("Edit Water on")
    tab.type(css("dialog select"), "1")
    tab.click("Save")
    expect tab.count(css(".gap")) == 0
    tab.click("Overview")
    expect tab.count(css(".gap")) == 0
    tab.click("Close and merge")
    tab.click("Close it")
    expect tab.texts(css(".stop .label")) == ["Pagers", "Water on"]
    expect tab.count(css(".dispute")) == 0
  })
}

test "a facilitator confirms each gap, and again if one moves while they're being asked"
    with scenarios, test_tabs {
  play(() => {
    listed = [
      Entry { label: "A", clock: "08:00" },
      Entry { label: "B", clock: "20:01" },
      Entry { label: "C", clock: "09:00:00", day: 3 },
    ]
    Brigade { id, fay, .. } = brigade.with_log(listed, [[1, 2], [1, 2], [1, 2]])
    tab = ask_to_close(fay, id)
    retime(invited("gus", :facilitator).0, id, 2, "20:01", day: 1)
    wait(15s)
    confirm_gaps(tab, "Dec 1")
    expect tab.has_text(css("body"), "a long gap that you haven't confirmed as it now stands")
    expect tab.is_visible("Open")

    tab.click("Close and merge")
    confirm_gaps(tab, "Dec 2")
    expect tab.is_visible("Closed")
  })
}

fn confirm_gaps(tab: BrowserTab, day_of_b: Str) {
  for question in [
    "“A” (Dec 1, 08:00) more than 12 hours before “B” ({day_of_b}, 20:01)",
    "“B” ({day_of_b}, 20:01) more than 12 hours before “C” (Dec 4, 09:00:00)",
  ] {
    expect tab.has_text(css("dialog"), question)
    tab.click("They're right")
  }

  tab.click("Close it")
}

test "the question says if nothing is logged, and can be declined" with scenarios, test_tabs {
  play(() => {
    Brigade { id, fay, .. } = with_accounts(lettered("AB"), ["AB", "AB", "AB"])
    tab = ask_to_close(fay, id)
    expect tab.has_text(css("dialog"), "The callout was on Dec 1, 2026. No event has a log time.")
    expect listed_in(tab).is_empty()
    if each(false, true) { tab.click("Cancel") } else { tab.press("escape") }
    expect tab.count(css("dialog")) == 0 and tab.is_visible("Open")
  })
}

test "on a phone, the question has the longest log from its top, and both buttons can be reached"
    with scenarios, test_tabs {
  set_time_limit(2m)
  play(() => {
    wording: Text = each("W".repeat(118), " Water on")

    // Each is four hours before the one that's listed above it.
    listed = List.filled_by(max_events, at => {
      hour = (max_events - 1 - at) * 4
      label = "{at.zero_pad(2)}{wording}"
      Entry { label, clock: "{(hour % 24).zero_pad(2)}:00:30", day: hour / 24 }
    })

    Brigade { id, fay, .. } = brigade.with_log(listed, [[1, 2], [1, 2], [1, 2]])
    tab = fay.open_tab("/debriefs/{id}")
    tab.resize(390, 700)
    for answer in ["Cancel", "Close it"] {
      tab.click("Close and merge")
      expect listed_in(tab)
        == listed.reversed().map(entry => Text("{entry.label} Dec {entry.day + 1}, {entry.clock}"))
      expect 0.0 < tab.bounding_box(css("dialog h2")).y < 100.0
      expect not tab.overflows_horizontally(css("dialog, dialog li"))
      tab.scroll_by(css("dialog"), 0.0, 20_000.0)
      box = tab.bounding_box(answer)
      expect 0.0 < box.y < 700.0 - box.height and 0.0 < box.x < 390.0 - box.width
      tab.click(answer)
      wait(1s)
    }

    expect tab.is_visible("Closed")
  })
}
