// The receipt that a press mails to whoever pressed, and the warning while it's held.
import test_tabs { BrowserTab, css }
import server/scenarios {
  Behavior, PeerResponse, becomes_true, checkpoint, kill, set_peer, set_peer_behavior, start, wait,
}
import ./brigade { Brigade, in_december }
import ./main { play }
import ./people { invited }
import ./reminding { hand_in_all, mail_to, mailed, refusal_of, too_soon }

const on_its_way = "The reminder is on its way."
const warning = "Mail isn't going out. Tell an admin."

fn told(tab: BrowserTab) -> List<Text> { tab.texts(css(`.reminding [role="status"]`)) }

fn refuse_only(name: Str, response: PeerResponse = :status(550)) {
  set_peer_behavior("smtp", Behavior { response, path: "{name}@example.com" }, optional: true)
}

test "facilitators are warned once a receipt has been held for ten minutes, and until it goes"
    with scenarios, test_tabs {
  set_time_limit(2m)
  play(() => {
    (Brigade { id, fay, ann, .. }, (gus, _)) = (in_december(), invited("gus", :facilitator))
    hand_in_all([copy ann], id)
    tabs = [copy fay, copy gus, ann].map(member => member.open_tab("/debriefs/{id}"))
    since = checkpoint()
    set_peer("smtp", :status(550))
    tabs[0].click("Send a reminder")
    wait(9m + 50s)
    expect tabs.map(told) == [[on_its_way], [], []]
    wait(20s)
    expect tabs.map(told) == [[warning], [warning], []]

    kill()
    start([])
    tabs[1].reload()
    wait(2h)
    expect tabs.map(told) == [[warning], [warning], []]
    expect refusal_of(gus, id) == too_soon

    set_peer("smtp", :ok)
    wait(15m)
    expect mailed(since) == ["bo", "cy", "fay"]
    expect tabs.map(told) == [[on_its_way], [], []]
  })
}

test "a receipt and its facilitator's screen don't show that a dead mailbox was reminded"
    with scenarios, test_tabs {
  set_time_limit(2m)
  (is_bos_in, response) = (each(false, true), each(PeerResponse.status(550), :status(421), :stall))
  play(() => {
    Brigade { id, fay, ann, bo, .. } = in_december()
    hand_in_all([if is_bos_in { bo } else { ann }], id)
    (tab, since) = (fay.open_tab("/debriefs/{id}"), checkpoint())
    refuse_only("bo", response)
    tab.click("Send a reminder")
    wait(1s)
    receipts = since.outgoing_calls("MAIL fay@example.com")
    expect receipts.map(it => it.header("subject")) == ["You sent a reminder: Shed fire"]
    expect mail_to("fay", since).lines() == [
      "You pressed \"Send a reminder\" for the debrief of this callout:",
      "",
      "Shed fire",
      "",
      "This receipt shows that the site's mail is going out. It doesn't say whether anyone else's arrived.",
    ]

    for pause in [11m, 1h, 13h] {
      wait(pause)
      expect told(tab) == [on_its_way]
    }

    expect since.outgoing_calls("MAIL fay@example.com").size == 1
  })
}
