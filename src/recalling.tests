import server/scenarios
import ./brigade {
  Brigade, paged, power_off, roof_falls, seen_account, water_on, with_open_debrief,
}
import ./debriefs
import ./main { play }

test "an account counts only while it's handed in" with scenarios {
  play(() => {
    Brigade { id, fay, ann, .. } = with_open_debrief()
    brigade.arrange(ann, id, [[paged, water_on]])
    expect fay.send(Server.debriefs.one(id)).summary.account_count == 0
    brigade.hand_in(ann, id, [[paged, water_on]])
    expect fay.send(Server.debriefs.one(id)).summary.account_count == 1
    expect brigade.arrange(ann, id, [[]]) fails e and e.message.contains("Take it back")
    ann.send(Server.recalling.take_back(id))
    expect fay.send(Server.debriefs.one(id)).summary.account_count == 0
    expect seen_account(ann, id).value.says(paged, water_on)
  })
}

test "an account that says nothing, or can't be true, isn't handed in" with scenarios {
  play(() => {
    Brigade { id, ann, .. } = with_open_debrief()
    expect brigade.hand_in(ann, id, [[paged], [water_on]]) fails e
      and e.message.contains("at least two")
    expect brigade.hand_in(ann, id, [[paged, 99]]) fails e
      and e.message.contains("this debrief's events")
    expect brigade.hand_in(ann, id, [[paged, water_on, paged]]) fails e
      and e.message.contains("once each")
    expect brigade.hand_in(ann, id, [
      [power_off, water_on, roof_falls],
      [roof_falls, power_off],
    ]) fails e and e.message.contains("contradict")
  })
}

test "someone who wasn't on the crew gives no account, even a facilitator" with scenarios {
  play(() => {
    Brigade { id, fay, .. } = with_open_debrief()
    hearsay = Recollection { sequences: [[paged, water_on]] }
    expect fay.send(Server.recalling.arrange(id, Seen.of(Recollection {}), hearsay)) fails e
      and e.kind is :forbidden
  })
}

test "each of the crew gets the events in an order of their own, with no times" with scenarios {
  play(() => {
    Brigade { id, ann, bo, cy, .. } = with_open_debrief()
    lists = [ann, bo, cy].map(member => member.send(Server.recalling.mine(id)).events)
    expect lists[0] != lists[1] or lists[1] != lists[2]
    expect lists.all(events => events.size == 5 and events.all(event => event.logged_at is none))
  })
}

test "a screen that's out of date doesn't overwrite an account, or hand it in" with scenarios {
  play(() => {
    Brigade { id, ann, .. } = with_open_debrief()
    stale = seen_account(ann, id)
    brigade.arrange(ann, id, [[paged, water_on]])
    expect ann.send(Server.recalling.arrange(id, stale, Recollection {})) fails e
      and e.message == changed_elsewhere
    expect ann.send(Server.recalling.hand_in(id, stale)) fails e and e.message == changed_elsewhere
  })
}
