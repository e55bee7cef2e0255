// The question that's asked before closing, and what happens if the log changes while it's open.
import test_tabs { BrowserTab, css, role }
import server/scenarios { TestClient, wait }
import ../share/events { max_events }
import ./brigade {
  Brigade, correct, lettered, power_off, retime, roof_falls, water_on, with_accounts,
}
import ./closing
import ./event_list { Entry }
import ./main { play }
import ./people { invited }

// All three say that the power was off before the water was on.
fn with_power_and_water() -> Brigade {
  listed = [
    Entry { label: "Paged" },
    Entry { label: "On scene" },
    Entry { label: "Power off", clock: "10:00" },
    Entry { label: "Water on", clock: "10:05" },
    Entry { label: "Roof falls" },
  ]
  brigade.with_log(listed, [[power_off, water_on], [power_off, water_on], [power_off, water_on]])
}

fn ask_to_close(facilitator: TestClient, id: Str) -> BrowserTab {
  tab = facilitator.open_tab("/debriefs/{id}")
  tab.click("Close and merge")
  tab
}

fn listed_in(tab: BrowserTab) -> List<Text> { tab.texts(css("dialog li")) }

const log_changed = "A log time or the callout's date has just changed. Check it and try again."

test "a debrief doesn't close on a time that was changed while the question was open"
    with scenarios, test_tabs {
  play(() => {
    (Brigade { id, fay, .. }, (gus, _)) = (with_power_and_water(), invited("gus", :facilitator))
    tab = ask_to_close(fay, id)
    shown = listed_in(tab)
    retime(gus, id, power_off, "11:00")
    wait(each(0s, 15s))
    expect listed_in(tab) == shown
    tab.click("Close it")
    expect fay.send(Server.closing.timeline_of(id)) is none
    expect tab.has_text(role(:alert), log_changed) and tab.is_visible("Open")
    expect shown == ["Power off Dec 1, 10:00", "Water on Dec 1, 10:05"]

    wait(1s)
    tab.click("Close and merge")
    expect listed_in(tab) == ["Water on Dec 1, 10:05", "Power off Dec 1, 11:00"]
    tab.click("Close it")
    expect tab.texts(css(".stop .label")) == ["Water on", "Power off"]
  })
}

table Meanwhile    | stops_closing: Bool {
  time_given       | true
  time_cleared     | true
  seconds_added    | true
  day_changed      | true
  callout_moved    | true
  title_corrected  | false
  changed_and_back | false
}

test "closing is stopped by any change to the log, and by nothing else" with scenarios, test_tabs {
  set_time_limit(2m)
  meanwhile = each(Meanwhile.all)
  play(() => {
    (Brigade { id, fay, .. }, (gus, _)) = (with_power_and_water(), invited("gus", :facilitator))
    tab = ask_to_close(fay, id)
    match meanwhile {
      :time_given => retime(gus, id, roof_falls, "10:30")
      :time_cleared => retime(gus, id, water_on, "")
      :seconds_added => retime(gus, id, power_off, "10:00:00")
      :day_changed => retime(gus, id, water_on, "10:05", day: 1)
      :callout_moved => correct(gus, id, callout => { callout.date = callout.date.with_day(2) })
      :title_corrected => correct(gus, id, callout => { callout.title = "Barn fire" })
      :changed_and_back => for clock in ["11:00", "10:00"] {
        retime(gus, id, power_off, clock)
        wait(15s)
      }
    }

    wait(15s)
    tab.click("Close it")
    expect (fay.send(Server.closing.timeline_of(id)) is none) == meanwhile.stops_closing
    expect tab.screen().contains(log_changed) == meanwhile.stops_closing
  })
}

test "the question says if nothing is logged, and can be declined" with scenarios, test_tabs {
  play(() => {
    Brigade { id, fay, .. } = with_accounts(lettered("AB"), ["AB", "AB", "AB"])
    tab = ask_to_close(fay, id)
    expect tab.has_text(css("dialog"), "The callout was on Dec 1, 2026. No event has a log time.")
    expect listed_in(tab).is_empty()
    if each(false, true) { tab.click("Cancel") } else { tab.press("escape") }
    expect tab.count(css("dialog")) == 0 and tab.is_visible("Open")
  })
}

test "on a phone, the question has the longest log from its top, and both buttons can be reached"
    with scenarios, test_tabs {
  set_time_limit(2m)
  play(() => {
    wording: Text = each("W".repeat(118), " Water on")

    // Each is four hours before the one that's listed above it.
    listed = List.filled_by(max_events, at => {
      hour = (max_events - 1 - at) * 4
      label = "{at.zero_pad(2)}{wording}"
      Entry { label, clock: "{(hour % 24).zero_pad(2)}:00:30", day: hour / 24 }
    })

    Brigade { id, fay, .. } = brigade.with_log(listed, [[1, 2], [1, 2], [1, 2]])
    tab = fay.open_tab("/debriefs/{id}")
    tab.resize(390, 700)
    for answer in ["Cancel", "Close it"] {
      tab.click("Close and merge")
      expect listed_in(tab)
        == listed.reversed().map(entry => Text("{entry.label} Dec {entry.day + 1}, {entry.clock}"))
      expect 0.0 < tab.bounding_box(css("dialog h2")).y < 100.0
      expect not tab.overflows_horizontally(css("dialog, dialog li"))
      tab.scroll_by(css("dialog"), 0.0, 20_000.0)
      box = tab.bounding_box(answer)
      expect 0.0 < box.y < 700.0 - box.height and 0.0 < box.x < 390.0 - box.width
      tab.click(answer)
      wait(1s)
    }

    expect tab.is_visible("Closed")
  })
}
