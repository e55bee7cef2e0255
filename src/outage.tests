// What becomes of the moves that a member makes while their connection is slow or down.
import test_server { every_time }
import test_tabs { BrowserTab, css, role }
import server/scenarios { becomes_true, kill, program_is_running, start, wait }
import ../share/recollection { Sequence, max_sequences }
import ./account { sign_in_by_form, signed_in }
import ./account_screen { placed }
import ./brigade {
  Brigade, hand_in_all, in_december, lettered, on_scene, paged, power_off, roof_falls, seen_account,
  water_on, with_open_debrief,
}
import ./main { play }
import ./people { id_of }
import ./recalling

const all_five: List<Text> = ["Paged", "On scene", "Power off", "Water on", "Roof falls"]
const in_order: Sequence = [paged, on_scene, power_off, water_on, roof_falls]

fn is_marked(tab: BrowserTab) -> Bool { tab.screen().contains("Not saved yet") }
fn notices(tab: BrowserTab) -> List<Text> { tab.texts(css("#notices > *")) }

// Ann goes offline, and places all five events.
fn place_offline(shed: Brigade) -> BrowserTab {
  tab = shed.ann.open_tab("/debriefs/{shed.id}/account")
  tab.set_network(:offline)
  for label in all_five { tab.click("Add {label}") }
  tab
}

test "quick moves are each saved once on a bad line, and outlast a restart"
    with scenarios, test_tabs {
  play(() => {
    Brigade { id, ann, .. } = with_open_debrief()
    tab = ann.open_tab("/debriefs/{id}/account")
    tab.set_network(each(:lost_reply(1), :lost_request(1), :late_request(5s)))
    for label in ["Add Paged", "Add Water on", "Add Roof falls"] { tab.click(label) }
    expect placed(tab) == ["Paged", "Water on", "Roof falls"]
    wait(45s)
    kill()
    start([])
    expect seen_account(ann, id).value.sequences == [[paged, water_on, roof_falls]]
  })
}

// A call is given up after 30 seconds, so here the first one is.
test "a member who works through an outage keeps their moves" with scenarios, test_tabs {
  play(() => {
    Brigade { id, ann, .. } = with_open_debrief()
    tab = ann.open_tab("/debriefs/{id}/account")
    tab.set_network(:offline)
    tab.click("Add Paged")
    wait(20s)
    for label in ["Add Water on", "Add Roof falls"] { tab.click(label) }
    wait(15s)
    tab.set_network(:ok)
    wait(45s)
    expect seen_account(ann, id).value.sequences == [[paged, water_on, roof_falls]]
    expect placed(tab) == ["Paged", "Water on", "Roof falls"]
    expect not tab.screen().contains("another screen")
  })
}

test "if a member's last move gets through, all that they were looking at is saved"
    with scenarios, test_tabs {
  set_time_limit(2m)
  (outage_starts_at, pause) = (each(0..4), each(6s, 12s, 18s))
  play(() => {
    Brigade { id, ann, .. } = with_open_debrief()
    tab = ann.open_tab("/debriefs/{id}/account")
    moves = ["Add Paged", "Add Water on", "Leave out Paged", "Add a sequence", "Add Roof falls"]
    for at, label in moves {
      if at == outage_starts_at { tab.set_network(:offline) }
      tab.click(label)
      wait(pause)
    }

    tab.set_network(:ok)
    wait(45s)
    expect seen_account(ann, id).value.sequences == [[water_on], [roof_falls]]
    expect placed(tab) == ["Water on", "Roof falls"] and not tab.screen().contains("another screen")
  })
}

test "a move that follows a slow one and a lost one is saved" with scenarios, test_tabs {
  play(() => {
    Brigade { id, ann, .. } = with_open_debrief()
    tab = ann.open_tab("/debriefs/{id}/account")
    tab.set_network(:late_request(1s))
    for label in ["Add Paged", "Add Water on"] { tab.click(label) }
    tab.set_network(:lost_request(99), only: "/_calls/")
    wait(20s)
    expect seen_account(ann, id).value.sequences == [[paged]]
    tab.click("Add Roof falls")
    wait(15s)
    tab.set_network(:ok)
    wait(45s)
    expect seen_account(ann, id).value.sequences == [[paged, water_on, roof_falls]]
  })
}

test "moves stay in view through an outage, and are saved within a minute of its end"
    with scenarios, test_tabs {
  set_time_limit(2m)
  outage = each(45s, 10m, 9h)
  play(() => {
    shed = in_december()
    tab = place_offline(shed)
    wait(outage)
    expect placed(tab) == all_five and is_marked(tab)

    tab.set_network(:ok)
    wait(1m)
    saved = shed.ann.send(Server.recalling.mine(shed.id))
    expect saved.recollection.sequences == [in_order] and not saved.is_handed_in
    expect placed(tab) == all_five and not is_marked(tab) and notices(tab).is_empty()
    tab.click("Hand in my account")
    expect tab.texts(css(".recalled .label")) == all_five
  })
}

test "moves that were made in an outage don't undo what another screen has saved"
    with scenarios, test_tabs {
  play(() => {
    Brigade { id, ann, .. } = with_open_debrief()
    tab = ann.open_tab("/debriefs/{id}/account")
    tab.set_network(:offline)
    for label in ["Add Paged", "Add Water on"] {
      tab.click(label)
      wait(18s)
    }

    brigade.arrange(ann, id, [[power_off, roof_falls]])
    tab.set_network(:ok)
    wait(45s)
    expect placed(tab) == ["Power off", "Roof falls"] and tab.screen().contains("another screen")
  })
}

// The second is also what the first screen showed after two of its moves.
test "held moves don't undo what another screen saved, which is shown in their place"
    with scenarios, test_tabs {
  set_time_limit(2m)
  (elsewhere, shown): (Sequence, List<Text>) = each(
    ([power_off, roof_falls], ["Power off", "Roof falls"]),
    ([paged, on_scene], ["Paged", "On scene"]),
  )
  outage = each(10s, 10m)
  play(() => {
    shed = in_december()
    tab = place_offline(shed)
    wait(outage)
    brigade.arrange(shed.ann, shed.id, [elsewhere])
    tab.set_network(:ok)
    wait(1m)
    expect seen_account(shed.ann, shed.id).value.sequences == [elsewhere]
    expect placed(tab) == shown and not is_marked(tab)
    expect tab.has_text(role(:alert), "You've changed your account on another screen.")

    tab.click("Add Water on")
    expect seen_account(shed.ann, shed.id).value.sequences == [elsewhere + [water_on]]
  })
}

test "held moves don't change a debrief that has closed, and their member is told"
    with scenarios, test_tabs {
  set_time_limit(2m)
  outage = each(10m, 10m + 3s, 10m + 17s)
  play(() => {
    shed = in_december()
    di = brigade.latecomer(shed.fay, shed.id, "di")
    tab = place_offline(shed)
    hand_in_all([copy shed.bo, copy shed.cy, di], shed.id)
    brigade.close(shed.fay, shed.id)
    wait(outage)
    tab.set_network(:ok)
    wait(1m)
    expect seen_account(shed.ann, shed.id).value.sequences == [[]]
    expect tab.has_text(role(:alert), "This debrief has closed, so your account stays as it was.")
    expect tab.is_visible("You didn't hand in an account") and not is_marked(tab)
  })
}

test "a sequence is deleted though a move was saved while the page was asking"
    with scenarios, test_tabs {
  play(() => {
    Brigade { id, ann, .. } = with_open_debrief()
    brigade.arrange(ann, id, [[paged], [power_off, roof_falls]])
    tab = ann.open_tab("/debriefs/{id}/account")
    tab.set_network(:late_request(1s))
    for label in ["Add Water on", "Delete sequence 2"] { tab.click(label) }
    wait(10s)
    tab.click("Delete it")
    expect seen_account(ann, id).value.sequences == [[paged, water_on]]
  })
}

test "a confirmed deletion is saved or else refused out loud, whatever happened meanwhile"
    with scenarios, test_tabs {
  set_time_limit(2m)
  (is_offline, is_changed_elsewhere) = (each(false, true), each(false, true))
  play(() => {
    Brigade { id, ann, .. } = with_open_debrief()
    brigade.arrange(ann, id, [[paged], [power_off, roof_falls]])
    tab = ann.open_tab("/debriefs/{id}/account")
    tab.set_network(if is_offline { :offline } else { :late_request(1s) })
    for label in ["Add Water on", "Delete sequence 2"] { tab.click(label) }
    wait(40s)
    elsewhere: List<List<Int>> = [[roof_falls, paged], [water_on, power_off]]
    if is_changed_elsewhere { brigade.arrange(ann, id, elsewhere) }
    tab.set_network(:ok)
    wait(15s)
    tab.click("Delete it")
    wait(15s)
    expected: List<List<Int>> = if is_changed_elsewhere { elsewhere } else { [[paged, water_on]] }
    expect seen_account(ann, id).value.sequences == expected
    expect tab.screen().contains("another screen") == is_changed_elsewhere
  })
}

test "handing in while moves are still on their way hands in all of them"
    with scenarios, test_tabs {
  play(() => {
    Brigade { id, ann, .. } = with_open_debrief()
    tab = ann.open_tab("/debriefs/{id}/account")
    tab.set_network(each(:late_request(2s), :lost_reply(1)))
    for label in ["Add Paged", "Add Water on", "Hand in my account"] { tab.click(label) }
    expect becomes_true(45s, () => tab.is_visible("Your account is in"))
    expect seen_account(ann, id).value.sequences == [[paged, water_on]]
  })
}

test "an account isn't handed in while its moves are held, nor by itself once they're saved"
    with scenarios, test_tabs {
  pause = each(0s, 1m)
  play(() => {
    shed = in_december()
    tab = place_offline(shed)
    wait(pause)
    tab.click("Hand in my account")
    wait(1m)
    expect tab.has_text(role(:alert), "Your account wasn't handed in")
    tab.set_network(:ok)
    wait(1m)
    saved = shed.ann.send(Server.recalling.mine(shed.id))
    expect saved.recollection.sequences == [in_order] and not saved.is_handed_in
    tab.click("Hand in my account")
    expect tab.is_visible("Your account is in") and notices(tab).is_empty()
  })
}

test "a hand-in that waits for moves isn't of an account that has changed since the press"
    with scenarios, test_tabs {
  is_changed_elsewhere = each(false, true)
  play(() => {
    Brigade { id, ann, .. } = in_december()
    tab = ann.open_tab("/debriefs/{id}/account")
    tab.set_network(:late_request(1s))
    for label in ["Add Paged", "Add Water on", "Hand in my account"] { tab.click(label) }
    if is_changed_elsewhere {
      brigade.arrange(ann, id, [[power_off, roof_falls]])
    } else {
      tab.click("Add Roof falls")
    }

    wait(1m)
    expect not ann.send(Server.recalling.mine(id)).is_handed_in
    expect tab.screen().contains("Your account wasn't handed in") != is_changed_elsewhere
    expect tab.screen().contains("another screen") == is_changed_elsewhere
  })
}

test "held moves don't change an account that was handed in on another screen"
    with scenarios, test_tabs {
  play(() => {
    shed = in_december()
    tab = place_offline(shed)
    wait(2m)
    brigade.hand_in(shed.ann, shed.id, [[power_off, roof_falls]])
    tab.set_network(:ok)
    wait(1m)
    expect tab.texts(css(".recalled .label")) == ["Power off", "Roof falls"]
    expect tab.has_text(role(:alert), "You've handed in your account.")
  })
}

test "moves that are on their way are saved though their member goes elsewhere or signs out"
    with scenarios, test_tabs {
  (way_out, delay) = (each("Overview", "Sign out"), each(1s, 5s))
  play(() => {
    Brigade { id, ann, .. } = in_december()
    tab = ann.open_tab("/debriefs/{id}/account")
    tab.set_network(:late_reply(delay))
    for label in all_five { tab.click("Add {label}") }
    tab.click(way_out)
    wait(1m)
    expect seen_account(signed_in("ann"), id).value.sequences == [in_order]
  })
}

test "if a session ends in an outage, held moves wait for their member, and reach nobody else"
    with scenarios, test_tabs {
  set_time_limit(2m)
  next = each("ann", "bo")
  play(() => {
    shed = in_december()
    tab = place_offline(shed)
    (admin, ann_id) = (signed_in("admin"), id_of(shed.fay, "ann"))
    for is_disabled in [true, false] {
      _ = admin.send(Server.people.set_disabled(ann_id, is_disabled))
    }

    wait(2m)
    tab.set_network(:ok)
    wait(1m)
    expect tab.is_visible("Your session has ended.")
    sign_in_by_form(tab, next, "a-password")
    wait(1m)
    kept: Sequence = if next == "ann" { in_order } else { [] }
    expect seen_account(signed_in("ann"), shed.id).value.sequences == [kept]
    expect seen_account(shed.bo, shed.id).value.sequences == [[]]
    expect placed(tab).size == kept.size and not is_marked(tab) and notices(tab).is_empty()
  })
}

test "held moves don't reach someone who signs in on another tab" with scenarios, test_tabs {
  play(() => {
    Brigade { id, ann, bo, .. } = in_december()
    (tab, other) = (ann.open_tab("/debriefs/{id}/account"), ann.open_tab("/"))
    tab.set_network(:lost_request(every_time), only: "/arrange")
    tab.click("Add Paged")
    wait(2m)
    other.click("Sign out")
    wait(1m)
    sign_in_by_form(other, "bo", "a-password")
    tab.set_network(:ok)
    wait(2m)
    expect seen_account(bo, id).value.sequences == [[]]
    expect not tab.screen().contains("Leave out Paged")
  })
}

test "held moves outlast a visit to another screen" with scenarios, test_tabs {
  play(() => {
    Brigade { id, ann, .. } = in_december()
    tab = ann.open_tab("/debriefs/{id}/account")
    tab.set_network(each(:offline, :lost_request(every_time)))
    for label in all_five { tab.click("Add {label}") }
    wait(2m)
    tab.click(each("Overview", "How it works"))
    wait(5m)
    tab.set_network(:ok)
    wait(1m)
    expect seen_account(ann, id).value.sequences == [in_order]
  })
}

test "moves that are held for two debriefs are each saved to their own" with scenarios, test_tabs {
  play(() => {
    Brigade { id, fay, ann, .. } = in_december()
    other_id = brigade.open_another(fay, id)
    tab = ann.open_tab("/debriefs/{id}/account")
    tab.set_network(:lost_request(every_time), only: "/arrange")
    for label in ["Add Paged", "Add Water on"] { tab.click(label) }
    wait(each(1s, 2m))

    // A screen's queries wait behind a save that's still being tried.
    tab.click("Debriefs")
    expect becomes_true(45s, () => tab.is_visible("Give your account"))
    tab.click(css("a[href='/debriefs/{other_id}/account']"))
    expect becomes_true(45s, () => tab.is_visible("What came first?"))
    expect placed(tab).is_empty() and not is_marked(tab)
    for label in ["Add Roof falls", "Add Power off"] { tab.click(label) }
    expect is_marked(tab)

    tab.set_network(:ok)
    wait(1m)
    expect seen_account(ann, id).value.sequences == [[paged, water_on]]
    expect seen_account(ann, other_id).value.sequences == [[roof_falls, power_off]]
  })
}

test "the browser asks before a reload loses held moves" with scenarios, test_tabs {
  play(() => {
    shed = in_december()
    tab = place_offline(shed)
    wait(each(10m, 10m + 32s))
    tab.reload()
    expect tab.browser_messages() == ["Leave site?"]
  })
}

type Trouble = offline | calls_lost | replies_lost | saves_unanswered | reads_lost | server_down

table Pause | time: Duration {
  moment    | 1s
  short     | 12s
  long      | 50s
  very_long | 4m
}

// Leaving an event out would need Chromium, which is too slow here. A test above has that.
type Step = add_event | add_sequence | delete_sequence | begin(Trouble) | recover | pause(Pause)
type Steps = List<Step> where it.size <= 6

// Stet says this if a reply was lost for long. It isn't a failure.
const saved_after_all = "The change that this page was checking on was saved after all. Dismiss"

fn begin(trouble: Trouble, tab: BrowserTab) {
  match trouble {
    :offline => tab.set_network(:offline)
    :calls_lost => tab.set_network(:lost_request(every_time), only: "/_calls/", optional: true)
    :replies_lost => tab.set_network(:lost_reply(every_time), only: "/_calls/", optional: true)
    :saves_unanswered => tab.set_network(:lost_reply(every_time), optional: true)
    :reads_lost => tab.set_network(:lost_request(every_time), only: "/mine", optional: true)
    :server_down => if program_is_running() { kill() }
  }
}

test "whatever the connection does, a member sees their moves, which are saved unless they're marked" (
  earlier: Steps,
  trouble: Trouble,
  later: Steps,
) with scenarios, test_tabs {
  set_time_limit(3m)
  play(() => {
    listed = lettered("ABCDEFGHIJKLMNOP")
    Brigade { id, ann, .. } = in_december(listed)
    tab = ann.open_tab("/debriefs/{id}/account")
    var wanted: List<Sequence> = [[]]
    middle: List<Step> = [:begin(trouble), :add_event, :add_event, :pause(:long), :add_event]
    for step in earlier + middle + later + [Step.recover] {
      last = wanted.size - 1
      match step {
        :add_event => {
          at = wanted.sum(sequence => sequence.size)
          tab.click("Add {listed[at].label}")
          wanted[last].push(at + 1)
        }
        :add_sequence => if wanted.size < max_sequences {
          tab.click("Add a sequence")
          wanted.push([])
        }
        :delete_sequence => if last > 0 {
          tab.click("Delete sequence {last + 1}")
          if wanted.remove(last).size > 1 { tab.click("Delete it") }
        }
        :begin(next) => begin(next, tab)
        :pause(pause) => wait(pause.time)
        :recover => {
          tab.set_network(:ok)
          if not program_is_running() { start([]) }
          wait(1m)
          expect not is_marked(tab) and notices(tab).all(notice => notice == saved_after_all)
        }
      }

      expect placed(tab)
        == wanted.flat_map(it => it.map(event_id => Text(listed[event_id - 1].label)))
      if program_is_running() and not is_marked(tab) {
        expect seen_account(ann, id).value.sequences == wanted
      }
    }
  })
}
