import test_tabs { css }
import server/scenarios { TestClient, becomes_true }
import ./brigade { Brigade, paged, shed_fire, water_on, with_open_debrief }
import ./facilitating
import ./main { play }
import ./people { invited }
import ./recalling

fn drafted() -> (TestClient, Text) {
  (fay, _) = invited("fay", :facilitator)
  id = fay.send(Server.facilitating.create(shed_fire))
  (fay, id)
}

test "a facilitator lists events, with times on both sides of midnight" with scenarios, test_tabs {
  play(() => {
    (fay, id) = drafted()
    tab = fay.open_tab("/debriefs/{id}/setup")
    for (label, clock, day) in [
      ("Paged", "2358", "0"), ("Water on", "", "0"), ("On scene", "0:06:30", "1"),
    ] {
      tab.type("What happened", label)
      tab.type("Log time", clock)
      tab.type("Day", day)
      tab.click("Add event")
    }

    expect tab.texts(css(".events .label")) == ["Paged", "Water on", "On scene"]
    expect tab.texts(css(".events .log-time")) == ["23:58", "00:06:30 Feb 27"]

    tab.click("Edit Water on")
    tab.type(css("dialog .clock"), "23:59")
    tab.click("Save")
    tab.click("Remove Paged")
    expect tab.texts(css(".events .log-time")) == ["23:59", "00:06:30 Feb 27"]
  })
}

test "Day stays as it was chosen after an event is added" with scenarios, test_tabs {
  play(() => {
    (fay, id) = drafted()
    tab = fay.open_tab("/debriefs/{id}/setup")
    tab.type("Day", "1")
    for (label, clock) in [("On scene", "00:06"), ("Power off", ""), ("Water on", "00:20")] {
      tab.type("What happened", label)
      tab.type("Log time", clock)
      tab.click("Add event")
      expect ["What happened", "Log time", "Day"].map(field => tab.value(field)) == ["", "", "1"]
    }

    tab.type("What happened", "Paged")
    tab.type("Log time", "23:58")
    tab.type("Day", "0")
    tab.click("Add event")
    expect tab.value("Day") == "0"
    expect tab.texts(css(".events .log-time")) == ["00:06 Feb 27", "00:20 Feb 27", "23:58"]
  })
}

test "a time keeps its :00, or its lack of seconds, when its event is edited"
    with scenarios, test_tabs {
  clock = each("23:14", "23:14:00")
  play(() => {
    (fay, id) = drafted()
    fay.send(Server.event_list.add(id, Entry { label: "Mayday", clock }))
    tab = fay.open_tab("/debriefs/{id}/setup")
    tab.click("Edit Mayday")
    tab.type(css("dialog select"), "1")
    tab.click("Save")
    expect tab.texts(css(".events .log-time")) == ["{clock} Feb 27"]
  })
}

test "a bad time or a repeated event is explained" with scenarios, test_tabs {
  play(() => {
    (fay, id) = drafted()
    fay.send(Server.event_list.add(id, Entry { label: "Water on" }))
    tab = fay.open_tab("/debriefs/{id}/setup")
    tab.type("What happened", "water ON ")
    tab.click("Add event")
    expect tab.is_visible("That event is already listed.")
    tab.type("What happened", "Roof falls")
    tab.type("Log time", "11pm")
    tab.click("Add event")
    expect tab.is_visible("Enter a 24-hour time, such as 23:14 or 23:14:05.")
    expect tab.value("What happened") == "Roof falls"
  })
}

test "an event isn't listed again with an extra space in it" with scenarios {
  play(() => {
    (fay, id) = drafted()
    fay.send(Server.event_list.add(id, Entry { label: "Water on" }))
    expect fay.send(Server.event_list.add(id, Entry { label: "Water  on" })) fails e
      and e.message == "That event is already listed."
  })
}

fn listing(labels: [Label]) -> Debrief {
  listed = List.filled_by(labels.size, id => Event { id, label: labels[id] })
  Debrief { callout: shed_fire, events: listed }
}

test "an event is a repeat just if it reads the same, however it's spaced" {
  gap = each(" ", "  ", "\t", "\n", "\u{a0}", "\u{202f}", "\u{3000}", " \u{200b} ")
  unseen = each("", "\u{ad}", "\u{200b}", "\u{200e}")
  listed = listing(["Pump 1 2"])
  expect checked_event(listed, 9, Entry { label: "{gap}Pu{unseen}mp{gap}1{gap}2{unseen}" }) fails _
  expect checked_event(listed, 9, Entry { label: "Pu{unseen}mp{gap}12" }) succeeds
}

// An earlier release may have saved such a pair, and an open debrief can't be reworded.
test "an event that already has a twin can still have its time corrected" {
  listed = listing(["Water on", "Water  on"])
  expect checked_event(listed, 0, Entry { label: "Water on", clock: "23:59" }) succeeds
}

test "one facilitator doesn't undo another's correction unseen" with scenarios {
  play(() => {
    (fay, id) = drafted()
    fay.send(Server.event_list.add(id, Entry { label: "Paged" }))
    seen = copy fay.send(Server.event_list.list(id))[0]
    correction = brigade.retiming(fay, id, seen.id, "2358")
    _ = invited("gus", :facilitator).0.send(correction)
    expect fay.send(correction) fails e and e.code == "changed_elsewhere"
    expect fay.send(Server.event_list.remove(id, Seen.of(seen))) fails e
      and e.code == "changed_elsewhere"
  })
}

test "an event can be added until an account is in, and again if that's taken back"
    with scenarios, test_tabs {
  play(() => {
    Brigade { id, fay, ann, .. } = with_open_debrief()
    brigade.arrange(ann, id, [[paged, water_on]])
    fay.send(Server.event_list.add(id, Entry { label: "Entry ordered" }))
    tab = fay.open_tab("/debriefs/{id}/setup")

    brigade.hand_in(ann, id, [[paged, water_on]])
    adding = Server.event_list.add(id, Entry { label: "Gas reported" })
    expect fay.send(adding) fails e and e.message.starts_with("No event can be added")
    expect becomes_true(15s, () => not tab.is_visible("Add event"))
    expect tab.screen().contains("No event can be added")

    ann.send(Server.recalling.take_back(id))
    expect becomes_true(15s, () => tab.is_visible("Add event"))
    fay.send(adding)
  })
}

test "a debrief has up to 40 events" with scenarios {
  play(() => {
    (fay, id) = drafted()
    for number in 1..=40 {
      fay.send(Server.event_list.add(id, Entry { label: "{number}" }))
    }

    expect fay.send(Server.event_list.add(id, Entry { label: "41" })) fails e
      and e.message == "A debrief can have up to 40 events."
  })
}
