// Reading a closed debrief. The answers were worked out by hand.
import test_tabs { BrowserTab, css }
import server/scenarios { TestClient }
import ../share/recollection { Sequence }
import ./barn { unfold_all }
import ./brigade {
  Brigade, lettered, on_scene, paged, power_off, roof_falls, water_on, with_accounts,
  with_open_debrief, with_three_accounts,
}
import ./event_list { Entry }
import ./main { play }
import ./people { invited }

fn unfolded_tab(member: TestClient, id: Str) -> BrowserTab {
  tab = member.open_tab("/debriefs/{id}")
  unfold_all(tab)
  tab
}

fn closed_tab() -> BrowserTab {
  Brigade { id, fay, .. } = with_three_accounts()
  brigade.close(fay, id)
  unfolded_tab(fay, id)
}

test "the timeline shows the order, what each step rests on, and no names"
    with scenarios, test_tabs {
  play(() => {
    tab = closed_tab()
    expect tab.texts(css(".stats dd")) == ["3", "2", "6", "2"]
    expect tab.texts(css(".stop .label"))
      == ["Paged", "On scene", "Power off", "Water on", "Roof falls"]
    expect tab.texts(css(".stop .log-time")) == ["23:58", "00:06 Feb 27"]
    expect tab.texts(css(".stop .step")) == [
      "then, by the radio log",
      "then, by 3 accounts",
      "then, by 2 accounts (1 against)",
      "then, by 2 accounts",
    ]
    for name in ["ann", "bo", "cy"] { expect not tab.is_visible(name) }
  })
}

test "each rejected statement is beside its chain, and has an arc" with scenarios, test_tabs {
  play(() => {
    tab = closed_tab()
    expect tab.texts(css(".dispute h3")) == ["Rejected", "Outweighed", "Rejected", "Outweighed"]
    expect tab.texts(css(".counts")) == [
      "1 account says this, 0 say the opposite, 2 say neither",
      "1 account says this, 2 say the opposite, 0 say neither",
    ]
    expect tab.texts(css(".claimed .label")) == ["Roof falls", "Paged", "Water on", "Power off"]
    expect tab.texts(css(".chain .label"))
      == ["Paged", "On scene", "Roof falls", "Power off", "Water on"]
    expect tab.texts(css(".chain .step"))
      == ["then, by the radio log", "then, by 2 accounts", "then, by 2 accounts (1 against)"]

    pins = tab.bounding_boxes(css(".stop .pin")).map(pin => pin.y + pin.height / 2.0)
    pin_at = tab.bounding_boxes(css(".arc")).map(
      arc => (
        pins.find_where(y => (y - arc.y).abs() < 2.0) else 99,
        pins.find_where(y => (y - arc.y - arc.height).abs() < 2.0) else 99,
      )
    )
    expect pin_at == [(0, 4), (2, 3)]
  })
}

test "pointing at a statement traces its chain, and picking an event narrows the list"
    with scenarios, test_tabs {
  play(() => {
    tab = closed_tab()
    tab.hover(css(".topic:first-of-type .dispute"))
    expect tab.texts(css(".stop.traced .pin")) == ["1", "2", "5"]
    tab.click(css(".stop button", text: "Water on"))
    expect tab.texts(css(".claimed .label")) == ["Water on", "Power off"]
    expect tab.is_visible("Showing 1 of 2, about event 4.")
    tab.click(css(".stop button", text: "Power off"))
    expect tab.is_visible("Showing 1 of 2, about event 3.")
    tab.click("Show all")
    expect tab.texts(css(".dispute")).size == 2
  })
}

test "the timeline admits what nobody's account settles" with scenarios, test_tabs {
  play(() => {
    Brigade { id, fay, ann, bo, cy } = with_open_debrief()
    brigade.hand_in(ann, id, [[on_scene, power_off]])
    for member in [bo, cy] { brigade.hand_in(member, id, [[on_scene, water_on]]) }
    brigade.close(fay, id)
    tab = ann.open_tab("/debriefs/{id}")
    expect tab.texts(css(".stop .badge")) == ["3rd or 4th", "3rd or 4th"]
    expect tab.texts(css(".stop .step"))[2] == "nothing settles which came first"
    expect tab.texts(css(".stop.unsettled .pin")) == ["3"]
    expect tab.texts(css(".unplaced li")) == ["Roof falls"]
    expect tab.is_visible("No account contradicts another, or the radio log.")
  })
}

// Every total differs. Two go against the log, and the same two lose a vote by three to two.
fn tab_with_five_accounts() -> BrowserTab {
  Brigade { id, fay, ann, bo, cy } = with_open_debrief()
  (di, ed) = (brigade.latecomer(fay, id, "di"), brigade.latecomer(fay, id, "ed"))
  fay.send(Server.event_list.add(id, Entry { label: "Tanker leaves", clock: "06:30", day: 2 }))
  tanker_leaves = 6
  for member in [ann, bo] {
    brigade.hand_in(member, id, [[on_scene, paged], [water_on, power_off]])
  }

  brigade.hand_in(cy, id, [[power_off, water_on], [on_scene, power_off]])
  brigade.hand_in(di, id, [[power_off, water_on], [water_on, roof_falls]])
  brigade.hand_in(ed, id, [[power_off, water_on], [roof_falls, tanker_leaves]])
  brigade.close(fay, id)
  unfolded_tab(fay, id)
}

test "each figure on a timeline of five accounts is its own" with scenarios, test_tabs {
  play(() => {
    tab = tab_with_five_accounts()
    expect tab.texts(css(".stats dt, .stats dd")) == [
      "Accounts merged",
      "5",
      "Times from the log",
      "3",
      "Statements accepted",
      "4",
      "Statements rejected",
      "2",
    ]
    expect tab.texts(css(".stop .log-time")) == ["23:58", "00:06 Feb 27", "06:30 Feb 28"]
    expect tab.texts(css(".stop .pin.logged")) == ["1", "2", "6"]
    expect tab.texts(css(".stop .step")) == [
      "then, by the radio log (2 against)",
      "then, by 1 account",
      "then, by 3 accounts (2 against)",
      "then, by 1 account",
      "then, by 1 account",
    ]
    expect tab.texts(css(".dispute h3"))
      == ["Rejected", "The radio log says otherwise", "Rejected", "Outweighed"]
    expect tab.texts(css(".counts")) == [
      "2 accounts say this, 0 say the opposite, 3 say neither",
      "2 accounts say this, 3 say the opposite, 0 say neither",
    ]
    expect tab.texts(css(".claimed .pin")) == ["2", "1", "4", "3"]
    expect tab.count(css(".stop .badge")) == 0 and not tab.is_visible("Not placed")
  })
}

test "the arcs follow what's traced and what's picked" with scenarios, test_tabs {
  play(() => {
    tab = tab_with_five_accounts()
    tab.hover(css(".topic:first-of-type .dispute"))
    tab.hover(css("h1"))
    expect tab.count(css(".traced")) == 0
    tab.focus(css(".topic:last-of-type .dispute"))
    expect tab.texts(css(".stop.traced .pin")) == ["3", "4"]
    expect tab.count(css(".arc.traced")) == 1 and tab.count(css(".arc.traced:last-child")) == 1

    undisputed = css(".stop button", text: "Roof falls")
    tab.click(undisputed)
    expect tab.is_visible("Showing 0 of 2, about event 5.") and tab.texts(css(".arc")).size == 0
    expect not tab.is_visible("No account contradicts another, or the radio log.")
    tab.click(undisputed)
    expect tab.texts(css(".arc")).size == 2
  })
}

test "a tie is shown as a toss-up, whichever way it fell" with scenarios, test_tabs {
  play(() => {
    Brigade { id, fay, ann, bo, cy } = with_open_debrief()
    di = brigade.latecomer(fay, id, "di")
    for member in [ann, bo] {
      brigade.hand_in(member, id, [[on_scene, power_off, water_on]])
    }

    for member in [cy, di] {
      brigade.hand_in(member, id, [[on_scene, water_on, power_off]])
    }

    brigade.close(fay, id)
    tab = unfolded_tab(fay, id)
    expect tab.texts(css(".dispute h3")) == ["Rejected", "Toss-up, settled by lot"]
    expect tab.texts(css(".counts")) == ["2 accounts say this, 2 say the opposite, 0 say neither"]
    expect tab.texts(css(".stop .step"))
      == ["then, by the radio log", "then, by 4 accounts", "then, by 2 accounts (2 against)"]
    expect tab.texts(css(".claimed .label")) == tab.texts(css(".stop .label"))[2..].reversed()
  })
}

fn tab_with_log(clocks: [(Str, Str)], said: [Sequence]) -> BrowserTab {
  listed = clocks.map(((label, clock)) => Entry { label, clock })
  Brigade { id, fay, ann, .. } = brigade.with_log(listed, said)
  brigade.close(fay, id)
  unfolded_tab(ann, id)
}

test "a time with no seconds leaves the order within its minute to memory"
    with scenarios, test_tabs {
  play(() => {
    tab = tab_with_log([("Mayday", "23:14"), ("Roof falls", "23:14:30")], [[2, 1], [2, 1], [2, 1]])
    expect tab.texts(css(".stop .label")) == ["Roof falls", "Mayday"]
    expect tab.texts(css(".stop .log-time")) == ["23:14:30", "23:14"]
    expect tab.texts(css(".stop .step")) == ["then, by 3 accounts"]
    expect tab.count(css(".dispute")) == 0
  })
}

test "a time that's typed with :00 is exact, and is shown so" with scenarios, test_tabs {
  play(() => {
    tab = tab_with_log(
      [("Mayday", "23:14:00"), ("Roof falls", "23:14:30")],
      [[2, 1], [2, 1], [2, 1]],
    )
    expect tab.texts(css(".stop .label")) == ["Mayday", "Roof falls"]
    expect tab.texts(css(".stop .log-time")) == ["23:14:00", "23:14:30"]
    expect tab.texts(css(".dispute h3")) == ["Rejected", "The radio log says otherwise"]
    expect tab.texts(css(".counts")) == ["3 accounts say this, 0 say the opposite, 0 say neither"]
  })
}

test "memory places a whole minute among the exact times that are within it"
    with scenarios, test_tabs {
  play(() => {
    clocks: [(Str, Str)] = [("A", "23:14"), ("B", "23:14:10"), ("C", "23:14:50"), ("D", "23:15")]
    tab = tab_with_log(clocks, [[3, 1], [3, 1], [1, 2]])
    expect tab.texts(css(".stop .label")) == ["B", "C", "A", "D"]
    expect tab.texts(css(".dispute h3")) == ["Rejected", "Outweighed"]
    expect tab.texts(css(".counts")) == ["1 account says this, 0 say the opposite, 2 say neither"]
    expect tab.texts(css(".claimed .label")) == ["A", "B"]
    expect tab.texts(css(".chain .label")) == ["B", "C", "A"]
    expect tab.texts(css(".chain .step")) == ["then, by the radio log", "then, by 2 accounts"]
  })
}

test "the guide's example has a close call, a longer chain and a clash with the log"
    with scenarios, test_tabs {
  play(() => {
    tab = invited("ann").0.open_tab("/")
    tab.click("See an example")
    unfold_all(tab)
    expect tab.texts(css(".counts")) == [
      "2 accounts say this, 3 say the opposite, 1 says neither",
      "1 account says this, 1 says the opposite, 4 say neither",
      "1 account says this, 1 says the opposite, 4 say neither",
    ]
    expect tab.texts(css(".chain h3"))
      == ["Outweighed", "Outweighed", "The radio log says otherwise"]
    expect tab.texts(css(".chain .pin")) == ["3", "4", "2", "3", "5", "6", "7"]
  })
}

test "a long timeline is shown whole, and a short one stays in view beside the agenda"
    with scenarios, test_tabs {
  play(() => {
    (letters, backward) = each(("ABCDEFGHIJKLMN", "NMLKJIHGFEDCBA"), ("ABCDEF", "FEDCBA"))
    Brigade { id, fay, .. } = with_accounts(lettered(letters), [letters, letters, backward])
    brigade.close(fay, id)
    tab = fay.open_tab("/debriefs/{id}")
    tab.resize(1280, 800)
    tab.click(barn.heading_of("A"))
    (column, events) = (tab.bounding_box(css(".order")), tab.bounding_box(css(".timeline")))
    expect events.y + events.height <= column.y + column.height + 1.0

    tab.hover(barn.heading_of("C"))
    pins = tab.bounding_boxes(css(".stop .pin"))
    expect pins.size == letters.size and 0.0 < pins[pins.size - 1].y < 770.0
    if letters.size == 6 { expect pins[0].y > 64.0 }
  })
}
