// What happens between people: races, screens that are out of date, and crashes.
import calls { Seen }
import tasks
import test_tabs { css }
import server/scenarios { becomes_true, kill, start, wait }
import ../share/agenda { Finding, Standing }
import ./account { signed_in }
import ./barn { event_e, with_barn }
import ./brigade {
  Brigade, paged, seen_account, seen_log, timeline_for, water_on, with_open_debrief,
  with_three_accounts,
}
import ./closing
import ./crew
import ./debriefs
import ./event_list { Entry }
import ./facilitating
import ./main { play }
import ./meeting
import ./people { invited }
import ./recalling

test "an account that races two closings is either counted or refused, and one closing wins"
    with scenarios {
  set_time_limit(2m)
  play(() => {
    Brigade { id, fay, .. } = with_three_accounts()
    di = brigade.latecomer(signed_in("admin"), id, "di")
    (gus, _) = invited("gus", :facilitator)
    brigade.arrange(di, id, [[paged, water_on]])
    closing_it = Server.closing.close(id, Seen.of(3), seen_log(fay, id))
    racers = [
      (copy fay, copy closing_it),
      (copy di, Server.recalling.hand_in(id, seen_account(di, id))),
      (gus, closing_it),
    ]
    simulate(only: [], () => {
      won = tasks.map_index(3, at => racers[at].0.post_call(racers[at].1).status() == 200)
      expect won.count(it => it) == 1
      if won[1] { brigade.close(fay, id) }
      expect timeline_for(fay, id).account_count == 3 + Int(won[1])
    })
  })
}

test "an account that's taken back as its debrief closes is counted, or else stops the closing"
    with scenarios {
  set_time_limit(2m)
  play(() => {
    Brigade { id, fay, ann, .. } = with_three_accounts()
    racers = [
      (copy fay, Server.closing.close(id, Seen.of(3), seen_log(fay, id))),
      (copy ann, Server.recalling.take_back(id)),
    ]
    simulate(only: [], () => {
      won = tasks.map_index(2, at => racers[at].0.post_call(racers[at].1).status() == 200)
      expect won[0] != won[1] and ann.send(Server.recalling.mine(id)).is_handed_in == won[0]
      counted = fay.send(Server.closing.timeline_of(id))?.account_count
      expect counted == if won[0] { some(3) } else { none }
    })
  })
}

test "a facilitator's addition to the crew that races the first account comes first, or is refused"
    with scenarios {
  set_time_limit(2m)
  play(() => {
    (Brigade { id, fay, ann, .. }, (_, di_id)) = (with_open_debrief(), invited("di"))
    brigade.arrange(ann, id, [[paged, water_on]])
    racers = [
      (copy fay, Server.crew.add(id, di_id)),
      (copy ann, Server.recalling.hand_in(id, seen_account(ann, id))),
    ]
    simulate(only: [], () => {
      statuses = tasks.map_index(2, at => racers[at].0.post_call(racers[at].1).status())
      crew_size = fay.send(Server.debriefs.one(id)).summary.crew_size
      expect statuses[1] == 200 and (statuses[0], crew_size) is (200, 4) | (403, 3)
    })
  })
}

test "a time that's moved as its debrief closes either stops the closing, or comes too late"
    with scenarios {
  set_time_limit(2m)
  (clock, moved_to) = each(("20:01", (1, "20:01")), ("08:05", (0, "07:00")))  // with a gap, or none
  play(() => {
    (first, last) = (Entry { label: "A", clock: "08:00" }, Entry { label: "B", clock })
    Brigade { id, fay, .. } = brigade.with_log([first, last], [[1, 2], [1, 2], [1, 2]])
    ((gus, _), shown) = (invited("gus", :facilitator), seen_log(fay, id))
    gaps = fay.send(Server.event_list.gaps(id))
    closing_it = Server.closing.close(id, Seen.of(3), shown, confirmed: gaps)
    moving = brigade.retiming(gus, id, 2, moved_to.1, day: moved_to.0)
    simulate(only: [], () => {
      won = tasks.map_index(2, at => {
        reply = if at == 0 { fay.post_call(closing_it) } else { gus.post_call(moving) }
        reply.status() == 200
      })

      expect won[0] != won[1]
      expect (fay.send(Server.closing.timeline_of(id)) is not none) == won[0]
      expect (seen_log(fay, id).value == shown.value) == won[0]
    })
  })
}

test "closing is all or nothing, even if the server crashes or its disk fails" with scenarios {
  set_time_limit(2m)
  play(() => {
    Brigade { id, fay, .. } = with_three_accounts()
    (same_call, closing_it) = (
      fay.with_header("idempotency-key", "closing"),
      Server.closing.close(id, Seen.of(3), seen_log(fay, id)),
    )
    _ = simulate(() => same_call.post_call(closing_it))
    is_closed = fay.send(Server.debriefs.one(id)).summary.stage is :closed
    expect is_closed == (fay.send(Server.closing.timeline_of(id)) is not none)

    same_call.send(closing_it)
    merged = timeline_for(fay, id)
    kill()
    start([])
    expect timeline_for(fay, id) == merged and merged.account_count == 3
  })
}

test "a member whose account arrives after closing is told that it wasn't counted"
    with scenarios, test_tabs {
  play(() => {
    Brigade { id, fay, .. } = with_three_accounts()
    di = brigade.latecomer(signed_in("admin"), id, "di")
    brigade.arrange(di, id, [[paged, water_on]])
    tab = di.open_tab("/debriefs/{id}/account")
    tab.set_network(:late_request(2s))
    tab.click("Hand in my account")
    brigade.close(fay, id)
    wait(15s)
    expect tab.is_visible("You didn't hand in an account")
    expect tab.has_text(css("body"), "This debrief has closed, so your account stays as it was.")
  })
}

test "a member is told if the debrief that they're working on is discarded"
    with scenarios, test_tabs {
  play(() => {
    Brigade { id, fay, ann, .. } = with_three_accounts()
    tab = ann.open_tab("/debriefs/{id}/account")
    fay.send(Server.facilitating.discard(id, Seen.of(:open)))
    expect becomes_true(15s, () => tab.has_text(css("h1"), "It may have been discarded."))
  })
}

test "no ask is lost to a finding that races it, and at most one finding wins" with scenarios {
  set_time_limit(2m)
  play(() => {
    Brigade { id, fay, ann, bo, .. } = with_barn()
    ((gus, _), blank) = (invited("gus", :facilitator), barn.seen(fay, id, event_e))
    findings = [Finding { outcome: :stands }, Finding { outcome: :unsure }]
    racers = [
      (copy fay, Server.meeting.save_finding(id, event_e, blank, findings[0])),
      (gus, Server.meeting.save_finding(id, event_e, blank, findings[1])),
      (ann, Server.meeting.set_ask(id, event_e, true)),
      (bo, Server.meeting.set_ask(id, event_e, true)),
    ]
    simulate(only: [], () => {
      won = tasks.map_index(4, at => racers[at].0.post_call(racers[at].1).status() == 200)
      expect won[2] and won[3] and not (won[0] and won[1])
      finding = won[..2].find(true).map(at => findings[at])
      expect barn.seen(fay, id, event_e).value == Standing { finding, ask_count: 2 }
    })
  })
}
