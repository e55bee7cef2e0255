// What becomes of a reminder that's held up.
import calls { Seen }
import server/scenarios { checkpoint, kill, last_as_reply, listen_at, set_peer, start, wait, write }
import ./account { signed_in }
import ./brigade { Brigade, hand_in_all, with_crew_of_four }
import ./crew
import ./facilitating
import ./inbox { mailed }
import ./main { play }
import ./people { disable }
import ./recalling
import ./reminding { refusal_of, too_soon }

// Only Di's account is missing.
fn waiting_for_di() -> Brigade {
  (shed, _) = with_crew_of_four()
  hand_in_all([copy shed.ann, copy shed.bo, copy shed.cy], shed.id)
  shed
}

test "a reminder goes once the relay is back, however long that takes" with scenarios {
  play(() => {
    Brigade { id, fay, .. } = waiting_for_di()
    (outage, is_restarted) = each((10m, false), (10m, true), (100h, false))
    since = checkpoint()
    set_peer("smtp", :down)
    expect refusal_of(fay, id) is none
    if is_restarted {
      kill()
      start([])
    }

    wait(outage)
    expect mailed(since).is_empty()
    set_peer("smtp", :ok)
    wait(15m)
    expect mailed(since) == ["di", "fay"]
  })
}

test "a reminder that the relay refuses is tried again, as when a mailbox was full" with scenarios {
  play(() => {
    Brigade { id, fay, .. } = waiting_for_di()
    set_peer("smtp", :status(550))
    expect refusal_of(fay, id) is none
    wait(10m)
    set_peer("smtp", :ok)
    since = checkpoint()
    wait(15m)
    expect mailed(since) == ["di", "fay"]
  })
}

type Meanwhile = closed | discarded | disabled | presser_disabled

fn happen(meanwhile: Meanwhile, shed: Brigade) {
  match meanwhile {
    :closed => brigade.close(shed.fay, shed.id)
    :discarded => shed.fay.send(Server.facilitating.discard(shed.id, Seen.of(:open)))
    :disabled => disable("di")
    :presser_disabled => disable("fay")
  }
}

test "a held mail is dropped if its debrief is no longer open, or its recipient is disabled"
    with scenarios {
  play(() => {
    (shed, since) = (waiting_for_di(), checkpoint())
    set_peer("smtp", :down)
    expect refusal_of(shed.fay, shed.id) is none
    meanwhile = each(Meanwhile.all)
    happen(meanwhile, shed)
    wait(10m)
    set_peer("smtp", :ok)
    wait(15m)
    expect mailed(since) == match meanwhile {
      :closed | :discarded => []
      :disabled => ["fay"]
      :presser_disabled => ["di"]
    }

    expect scenarios.stored_rows("held_receipts").is_empty()
  })
}

// The fake relay takes a mail at once, even when it's slow to say so. So the scene plays this one.
test "a reminder isn't completed if its debrief closes while the relay keeps it waiting"
    with scenarios {
  play(() => {
    (Brigade { id, fay, .. }, is_closed) = (waiting_for_di(), each(false, true))
    connections = ["first", "second"]  // One has the reminder, and the other the receipt.
    for connection in connections { listen_at(connection, 2525) }
    start(["SMTP=127.0.0.1:2525"])
    expect refusal_of(fay, id) is none
    for connection in connections {
      for answer in ["220 ready", "250 hello", "250 sender", "250 recipient"] {
        expect not write(connection, "{answer}\r\n", 1s).is_empty()
      }
    }

    if is_closed { brigade.close(fay, id) }
    for connection in connections {
      sent = scenarios.write_bytes(connection, "354 go on\r\n", 1s)
      expect sent.body.ends_with("\r\n.\r\n") == not is_closed
    }
  })
}

test "a held reminder goes to those who hadn't handed in when it was pressed" with scenarios {
  play(() => {
    Brigade { id, fay, ann, bo, .. } = with_crew_of_four().0
    hand_in_all([copy ann], id)
    (_, ed_id) = people.invited("ed")
    since = checkpoint()
    set_peer("smtp", :down)
    expect refusal_of(fay, id) is none
    ann.send(Server.recalling.take_back(id))
    hand_in_all([bo], id)
    signed_in("admin").send(Server.crew.add(id, ed_id))
    wait(10m)
    set_peer("smtp", :ok)
    wait(15m)
    expect mailed(since) == ["bo", "cy", "di", "fay"]
  })
}

test "a later reminder takes the place of one that's still held" with scenarios {
  play(() => {
    (Brigade { id, fay, .. }, since) = (waiting_for_di(), checkpoint())
    set_peer("smtp", :down)
    expect refusal_of(fay, id) is none
    wait(25h)
    expect refusal_of(fay, id) is none
    set_peer("smtp", :ok)
    wait(15m)
    expect mailed(since) == ["di", "fay"]
  })
}

// A mail that the relay took without confirming goes again, under the same id.
test "a crash or a failing disk neither loses a reminder nor makes a second" with scenarios {
  set_time_limit(2m)
  play(() => {
    (Brigade { id, fay, .. }, since) = (waiting_for_di(), checkpoint())
    same_call = fay.with_header("idempotency-key", "reminding")
    simulate(() => {
      _ = same_call.post_call(Server.reminding.send(id))
      wait(1s)
    })

    expect refusal_of(same_call, id) is none and refusal_of(fay, id) == too_soon
    wait(15m)
    expect Set.of(mailed(since)) == Set.of(["di", "fay"])
    expect not fay.send(Server.reminding.is_mail_stuck(id))
    ids = since.outgoing_calls("MAIL").map(sent => last_as_reply([sent]).header("message-id"))
    expect Set.of(ids).size == 2
  })
}
