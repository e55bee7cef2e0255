// What becomes of the moves that a member makes while their connection is down.
import test_server { every_time }
import test_tabs { BrowserTab, css, role }
import server/scenarios { kill, program_is_running, start, wait }
import ../share/recollection { Sequence }
import ./brigade {
  Brigade, in_december, on_scene, paged, power_off, roof_falls, seen_account, water_on,
}
import ./main { play }
import ./recalling
import ./reminding

const all_five: List<Text> = ["Paged", "On scene", "Power off", "Water on", "Roof falls"]
const in_order: Sequence = [paged, on_scene, power_off, water_on, roof_falls]

fn placed(tab: BrowserTab) -> List<Text> { tab.texts(css(".placed .label")) }
fn is_marked(tab: BrowserTab) -> Bool { tab.screen().contains("Not saved yet") }
fn notices(tab: BrowserTab) -> List<Text> { tab.texts(css("#notices > *")) }

// Ann goes offline, and places all five events.
fn place_offline(shed: Brigade) -> BrowserTab {
  tab = shed.ann.open_tab("/debriefs/{shed.id}/account")
  tab.set_network(:offline)
  for label in all_five { tab.click("Add {label}") }
  tab
}

test "moves stay in view through an outage, and are saved within a minute of its end"
    with scenarios, test_tabs {
  set_time_limit(2m)
  outage = each(45s, 10m, 9h)
  play(() => {
    shed = in_december()
    tab = place_offline(shed)
    wait(outage)
    expect placed(tab) == all_five and is_marked(tab)

    tab.set_network(:ok)
    wait(1m)
    saved = shed.ann.send(Server.recalling.mine(shed.id))
    expect saved.recollection.sequences == [in_order] and not saved.is_handed_in
    expect placed(tab) == all_five and not is_marked(tab) and notices(tab).is_empty()
    tab.click("Hand in my account")
    expect tab.texts(css(".recalled .label")) == all_five
  })
}

// The second is also what the first screen showed after two of its moves.
test "held moves don't undo what another screen saved, which is shown in their place"
    with scenarios, test_tabs {
  set_time_limit(2m)
  (elsewhere, shown): (Sequence, List<Text>) = each(
    ([power_off, roof_falls], ["Power off", "Roof falls"]),
    ([paged, on_scene], ["Paged", "On scene"]),
  )
  outage = each(10s, 10m)
  play(() => {
    shed = in_december()
    tab = place_offline(shed)
    wait(outage)
    brigade.arrange(shed.ann, shed.id, [elsewhere])
    tab.set_network(:ok)
    wait(1m)
    expect seen_account(shed.ann, shed.id).value.sequences == [elsewhere]
    expect placed(tab) == shown and not is_marked(tab)
    expect tab.has_text(role(:alert), "You've changed your account on another screen.")

    tab.click("Add Water on")
    expect seen_account(shed.ann, shed.id).value.sequences == [elsewhere + [water_on]]
  })
}

test "held moves don't change a debrief that has closed, and their member is told"
    with scenarios, test_tabs {
  set_time_limit(2m)
  outage = each(10m, 10m + 3s, 10m + 17s)
  play(() => {
    shed = in_december()
    di = brigade.latecomer(shed.fay, shed.id, "di")
    tab = place_offline(shed)
    reminding.hand_in_all([copy shed.bo, copy shed.cy, di], shed.id)
    brigade.close(shed.fay, shed.id)
    wait(outage)
    tab.set_network(:ok)
    wait(1m)
    expect seen_account(shed.ann, shed.id).value.sequences == [[]]
    expect tab.has_text(role(:alert), "This debrief has closed, so your account stays as it was.")
    expect tab.is_visible("You didn't hand in an account") and not is_marked(tab)
  })
}

type Trouble = offline | calls_lost | replies_lost | saves_unanswered | reads_lost | server_down

table Pause | time: Duration {
  moment    | 1s
  short     | 12s
  long      | 50s
  very_long | 4m
}

type Place = Int where 0 <= it < 5

// A move adds an event, or leaves it out if it's there.
type Step = move(Place) | begin(Trouble) | recover | pause(Pause)
type Steps = List<Step> where it.size <= 8

fn begin(trouble: Trouble, tab: BrowserTab) {
  match trouble {
    :offline => tab.set_network(:offline)
    :calls_lost => tab.set_network(:lost_request(every_time), only: "/_calls/", optional: true)
    :replies_lost => tab.set_network(:lost_reply(every_time), only: "/_calls/", optional: true)
    :saves_unanswered => tab.set_network(:lost_reply(every_time), optional: true)
    :reads_lost => tab.set_network(:lost_request(every_time), only: "/mine", optional: true)
    :server_down => if program_is_running() { kill() }
  }
}

test "whatever the connection does, a member sees their moves, which are saved unless they're marked" (
  earlier: Steps,
  trouble: Trouble,
  later: Steps,
) with scenarios, test_tabs {
  set_time_limit(3m)
  play(() => {
    Brigade { id, ann, .. } = in_december()
    tab = ann.open_tab("/debriefs/{id}/account")
    var wanted = List<Int>()
    middle: List<Step> = [:begin(trouble), :move(0), :move(1), :pause(:long), :move(2)]
    for step in earlier + middle + later + [Step.recover] {
      match step {
        :move(at) => if wanted.has(in_order[at]) {
          tab.click("Leave out {all_five[at]}")
          wanted.retain(other => other != in_order[at])
        } else {
          tab.click("Add {all_five[at]}")
          wanted.push(in_order[at])
        }
        :begin(next) => begin(next, tab)
        :pause(pause) => wait(pause.time)
        :recover => {
          tab.set_network(:ok)
          if not program_is_running() { start([]) }
          wait(1m)
          expect not is_marked(tab) and notices(tab).is_empty()
        }
      }

      expect placed(tab) == wanted.map(event_id => copy all_five[event_id - 1])
      if program_is_running() and not is_marked(tab) {
        expect seen_account(ann, id).value.sequences == [wanted]
      }
    }
  })
}
