// The receipt that a press mails to whoever pressed, and the warning while it's held.
import test_tabs { BrowserTab }
import server/scenarios {
  Behavior, Checkpoint, PeerResponse, checkpoint, kill, set_peer, set_peer_behavior, start, wait,
}
import ./brigade { Brigade, hand_in_all, in_december }
import ./crew
import ./inbox { mail_to, mailed }
import ./main { play }
import ./people { id_of, invited }
import ./reminder_screen { on_its_way, told }
import ./reminding { refusal_of, too_soon }

const warning = "Mail isn't going out. Tell an admin."

// A tab that's showing asks for news every two seconds, which makes a long wait slow.
fn wait_unwatched(tabs: [BrowserTab], time: Duration) {
  for tab in tabs { tab.hide() }
  wait(time)
  for tab in tabs { tab.show() }
  wait(3s)
}

fn refuse_only(name: Str, response: PeerResponse = :status(550)) {
  set_peer_behavior("smtp", Behavior { response, path: "{name}@example.com" }, optional: true)
}

test "facilitators are warned once a receipt has been held for ten minutes, and until it goes"
    with scenarios, test_tabs {
  set_time_limit(2m)
  play(() => {
    (Brigade { id, fay, ann, .. }, (gus, _)) = (in_december(), invited("gus", :facilitator))
    hand_in_all([copy ann], id)
    tabs = [copy fay, copy gus, ann].map(member => member.open_tab("/debriefs/{id}"))
    since = checkpoint()
    set_peer("smtp", :status(550))
    tabs[0].click("Send a reminder")
    wait_unwatched(tabs, 9m + 45s)
    expect tabs.map(told) == [[on_its_way], [], []]
    wait(20s)
    expect tabs.map(told) == [[warning], [warning], []]

    kill()
    start([])
    tabs[1].reload()
    wait_unwatched(tabs, 2h)
    expect tabs.map(told) == [[warning], [warning], []]
    expect refusal_of(gus, id) == too_soon

    set_peer("smtp", :ok)
    wait_unwatched(tabs, 15m)
    expect mailed(since) == ["bo", "cy", "fay"]
    expect tabs.map(told) == [[on_its_way], [], []]
  })
}

test "a receipt and its facilitator's screen don't show that a dead mailbox was reminded"
    with scenarios, test_tabs {
  set_time_limit(2m)
  (is_bos_in, response) = (each(false, true), each(PeerResponse.status(550), :status(421)))
  play(() => {
    Brigade { id, fay, ann, bo, .. } = in_december()
    hand_in_all([if is_bos_in { bo } else { ann }], id)
    (tab, since) = (fay.open_tab("/debriefs/{id}"), checkpoint())
    refuse_only("bo", response)
    tab.click("Send a reminder")
    wait(1s)
    receipts = since.outgoing_calls("MAIL fay@example.com")
    expect receipts.map(it => it.header("subject")) == ["You sent a reminder: Shed fire"]
    expect mail_to("fay", since).lines() == [
      "You pressed \"Send a reminder\" for the debrief of this callout:",
      "",
      "Shed fire",
      "",
      "This receipt shows that the site's mail is going out. It doesn't say whether anyone else's arrived.",
    ]

    for pause in [11m, 1h, 23h] {
      wait_unwatched([copy tab], pause)
      expect told(tab) == [on_its_way]
    }

    // A day of failures to Bo doesn't delay the next one.
    expect since.outgoing_calls("MAIL fay@example.com").size == 1
    expect refusal_of(fay, id) is none
    wait(1s)
    expect since.outgoing_calls("MAIL fay@example.com").size == 2
  })
}

test "a presser who is on the crew gets both mails, with the title as it stands when they go"
    with scenarios {
  play(() => {
    Brigade { id, fay, ann, .. } = in_december()
    fay.send(Server.crew.add(id, id_of(fay, "fay")))
    hand_in_all([ann], id)
    since = checkpoint()
    set_peer("smtp", :down)
    expect refusal_of(fay, id) is none
    brigade.correct(fay, id, callout => { callout.title = "Barn fire" })
    wait(11m)
    expect fay.send(Server.reminding.is_mail_stuck(id))

    set_peer("smtp", :ok)
    wait(15m)
    expect mailed(since) == ["bo", "cy", "fay", "fay"]
    expect since.outgoing_calls("MAIL fay@example.com").map(it => it.header("subject")).sorted()
      == ["Please give your account: Barn fire", "You sent a reminder: Barn fire"]
    expect not fay.send(Server.reminding.is_mail_stuck(id))
  })
}

test "a later receipt takes the place of one that's still held, and is itself warned of"
    with scenarios {
  play(() => {
    (Brigade { id, fay, .. }, (gus, _)) = (in_december(), invited("gus", :facilitator))
    since = checkpoint()
    set_peer("smtp", :down)
    expect refusal_of(fay, id) is none
    wait(25h)
    expect refusal_of(gus, id) is none and not fay.send(Server.reminding.is_mail_stuck(id))
    wait(30m)
    expect fay.send(Server.reminding.is_mail_stuck(id))
    set_peer("smtp", :ok)
    wait(15m)
    expect mailed(since) == ["ann", "bo", "cy", "gus"]
    expect not fay.send(Server.reminding.is_mail_stuck(id))
  })
}

type Presser = fay | gus
type Relay = working | down | refusing | deferring | refusing_bo | refusing_fay

table Pause | time: Duration {
  short     | 4m
  long      | 7m
  next_day  | 25h
}

type Step = press(Presser) | set_relay(Relay) | pause(Pause) | restart
type Steps = List<Step> where it.size <= 5

fn set_relay(relay: Relay) {
  set_peer("smtp", :ok, optional: true)
  for name in ["bo", "fay"] { refuse_only(name, :ok) }
  match relay {
    :working => {}
    :down => set_peer("smtp", :down, optional: true)
    :refusing => set_peer("smtp", :status(550), optional: true)
    :deferring => set_peer("smtp", :status(451), optional: true)
    :refusing_bo => refuse_only("bo")
    :refusing_fay => refuse_only("fay")
  }
}

// The model goes by what has reached the last presser's mailbox since their press.
test "whatever the relay does, facilitators are warned just while the last receipt is overdue" (
  earlier: Steps,
  later: Steps,
) with scenarios, test_tabs {
  set_time_limit(3m)
  play(() => {
    shed = in_december()
    pressers = [copy shed.fay, invited("gus", :facilitator).0]
    var last: (Presser, Checkpoint)? = none
    middle: List<Step> = [:press(:fay), :pause(:long), :pause(:short)]
    for step in [Step.set_relay(:refusing)] + earlier + middle + later {
      match step {
        :press(presser) => {
          since = checkpoint()
          if refusal_of(pressers[Int(presser)], shed.id) is none { last = (presser, since) }
        }
        :set_relay(relay) => set_relay(relay)
        :pause(pause) => wait(pause.time)
        :restart => {
          kill()
          start([])
        }
      }

      (presser, pressed) = last else continue
      receipts = pressed.outgoing_calls("MAIL {presser.name}@example.com")
      is_overdue = receipts.is_empty() and checkpoint().at - pressed.at >= 10m.ms()
      tab = pressers[1].open_tab("/debriefs/{shed.id}")
      expect receipts.size <= 1 and told(tab).has(warning) == is_overdue
      tab.close()
    }
  })
}
