import calls { Edit }
import server/scenarios
import ../share/events { Day }
import ./account { signed_in }
import ./brigade {
  Brigade, correct, on_scene, paged, past_midnight, power_off, retime, retiming, seen_log,
  shed_fire, timeline_for, water_on, with_crew_of_four, with_open_debrief, with_three_accounts,
}
import ./crew
import ./debriefs
import ./event_list { Entry }
import ./facilitating
import ./main { play }
import ./people { disable, invited }
import ./recalling

fn labels_in_order(merged: Timeline) -> List<Text> {
  merged.order.map(placing => Text(merged.events[placing.event].label))
}

test "closing gives the whole brigade one timeline, with no names in it" with scenarios {
  play(() => {
    Brigade { id, fay, ann, .. } = with_three_accounts()
    members = fay.send(Server.debriefs.one(id)).crew
    expect fay.send(Server.closing.timeline_of(id)) is none
    expect ann.send(Server.closing.close(id, Seen.of(3), seen_log(fay, id))) fails e
      and e.kind is :forbidden
    brigade.close(fay, id)
    merged = timeline_for(invited("di").0, id)
    expect labels_in_order(merged) == ["Paged", "On scene", "Power off", "Water on", "Roof falls"]
    expect timeline_for(ann, id) == merged and timeline_for(fay, id) == merged

    expect fay.send(Server.debriefs.one(id)).crew.is_empty()
    reply = fay.post_call(Server.closing.timeline_of(id))
    for member in members {
      expect not reply.contains(member.id) and not reply.contains("\"{member.name}")
    }
  })
}

test "two recruits outweigh a captain who is an admin, and says it three times" with scenarios {
  play(() => {
    ((cap, cap_id), (ann, ann_id), (bo, bo_id)) =
      (invited("cap", :admin), invited("ann"), invited("bo"))
    cap.send(Server.people.set_rank(cap_id, :captain))
    for recruit_id in [copy ann_id, copy bo_id] {
      cap.send(Server.people.set_rank(recruit_id, :recruit))
    }

    id = brigade.draft(
      cap,
      shed_fire,
      [Entry { label: "Water on" }, Entry { label: "Power off" }],
      [cap_id, ann_id, bo_id],
    )
    brigade.open(cap, id)
    brigade.hand_in(cap, id, [[1, 2], [1, 2], [1, 2]])
    for recruit in [ann, bo] { brigade.hand_in(recruit, id, [[2, 1]]) }
    brigade.close(cap, id)
    expect labels_in_order(timeline_for(cap, id)) == ["Power off", "Water on"]
  })
}

test "closing takes three accounts, and one that isn't handed in adds nothing" with scenarios {
  play(() => {
    Brigade { id, fay, ann, bo, cy } = with_open_debrief()
    for member in [ann, bo] { brigade.hand_in(member, id, [[power_off, water_on]]) }
    brigade.arrange(cy, id, [[on_scene, paged]])
    expect brigade.close(fay, id) fails e and e.message.contains("It takes 3 accounts")

    di = brigade.latecomer(signed_in("admin"), id, "di")
    brigade.hand_in(di, id, [[power_off, water_on]])

    // Disabling a member mustn't be a way to silence them.
    disable("di")
    brigade.close(fay, id)
    merged = timeline_for(fay, id)
    expect merged.accepted.map(it => it.support) == [3] and merged.rejected.is_empty()
  })
}

test "an account that was taken back, or is of another callout, adds nothing" with scenarios {
  play(() => {
    (Brigade { id, fay, ann, bo, cy }, di) = with_crew_of_four()
    other_id = brigade.open_another(fay, id)
    for member in [ann, bo, cy] {
      brigade.hand_in(member, id, [[power_off, water_on]])
      brigade.hand_in(member, other_id, [[water_on, power_off]])
    }

    brigade.hand_in(di, id, [[water_on, power_off]])
    di.send(Server.recalling.take_back(id))
    brigade.close(fay, id)
    merged = timeline_for(fay, id)
    expect merged.accepted.map(it => it.support) == [3] and merged.rejected.is_empty()
    expect merged.account_count == 3 and fay.send(Server.closing.timeline_of(other_id)) is none
  })
}

test "a log time that's entered after the accounts are in still overrules them all" with scenarios {
  play(() => {
    Brigade { id, fay, ann, bo, cy } = with_open_debrief()
    for member in [ann, bo, cy] { brigade.hand_in(member, id, [[on_scene, water_on]]) }
    retime(fay, id, water_on, "23:59")
    brigade.close(fay, id)
    merged = timeline_for(fay, id)
    expect merged.accepted.is_empty() and merged.rejected.map(it => it.statement.support) == [3]
    expect merged.rejected[0].chain.map(link => link.basis) == [:radio_log]
  })
}

test "a callout past midnight doesn't close backwards without a word" with scenarios {
  play(() => {
    Brigade { id, fay, .. } = brigade.with_log(past_midnight, [[1, 2], [1, 2], [1, 2]])
    expect fay.send(Server.closing.close(id, Seen.of(3), seen_log(fay, id))) fails e
      and e.kind is :invalid
    expect fay.send(Server.debriefs.one(id)).summary.stage is :open

    retime(fay, id, 2, "00:20", day: 1)
    fay.send(Server.closing.close(id, Seen.of(3), seen_log(fay, id)))
    merged = timeline_for(fay, id)
    expect labels_in_order(merged) == ["Pagers", "Water on"] and merged.rejected.is_empty()
  })
}

fn with_times(clocks: [(Day, Str)]) -> Brigade {
  listed = clocks.map(((day, clock)) => Entry { label: "{day} {clock}", clock, day })
  brigade.with_log(listed, [[1, 2], [1, 2], [1, 2]])
}

test "a debrief closes once each long gap is confirmed" with scenarios {
  play(() => {
    Brigade { id, fay, ann, .. } = with_times([(0, "08:00"), (0, "20:01"), (2, "09:00")])
    expect ann.send(Server.event_list.gaps(id)) fails e and e.kind is :forbidden
    expect ann.send(Server.event_list.log(id)) fails e and e.kind is :forbidden
    gaps = fay.send(Server.event_list.gaps(id))
    expect gaps.map(gap => (gap.earlier.id, gap.later.id)) == [(1, 2), (2, 3)]
    for gap in gaps {
      expect fay.send(Server.closing.close(id, Seen.of(3), seen_log(fay, id), confirmed: [
        gap,
        gap,
      ])) fails e and e.message.contains("long gap")
    }

    fay.send(Server.closing.close(id, Seen.of(3), seen_log(fay, id), confirmed: gaps))
    expect timeline_for(fay, id).rejected.is_empty()
  })
}

type Correction = next_day | later_minute | exact_second | callout_date

test "a confirmation is refused if the gap has changed since it was shown" with scenarios {
  correction = each(Correction.all)
  play(() => {
    Brigade { id, fay, .. } = with_times([(0, "08:00"), (0, "20:01")])
    (gus, _) = invited("gus", :facilitator)
    shown = fay.send(Server.event_list.gaps(id))
    match correction {
      :next_day => retime(gus, id, 2, "20:01", day: 1)
      :later_minute => retime(gus, id, 2, "20:02")
      :exact_second => retime(gus, id, 2, "20:01:00")
      :callout_date => correct(gus, id, callout => { callout.date = shed_fire.date })
    }

    expect fay.send(
      Server.closing.close(id, Seen.of(3), seen_log(fay, id), confirmed: shown)
    ) fails e and e.message.contains("long gap")
    expect fay.send(Server.closing.timeline_of(id)) is none
    brigade.close(fay, id)
  })
}

test "closing is refused for a changed count, then for a changed log, and then for a gap"
    with scenarios {
  play(() => {
    listed = [Entry { label: "A", clock: "08:00" }, Entry { label: "B", clock: "09:00" }]
    Brigade { id, fay, ann, bo, cy } = brigade.in_december(listed)
    (di, (gus, _)) = (brigade.latecomer(fay, id, "di"), invited("gus", :facilitator))
    for member in [ann, bo, cy, copy di] { brigade.hand_in(member, id, [[1, 2]]) }
    as_shown = Server.closing.close(id, Seen.of(4), seen_log(fay, id))
    retime(gus, id, 2, "21:00")
    di.send(Server.recalling.take_back(id))
    expect fay.send(as_shown) fails e and e.message.starts_with("The number of accounts has just")

    brigade.hand_in(di, id, [[1, 2]])
    expect fay.send(as_shown) fails e and e.message.starts_with("A log time or the callout's date")
    expect fay.send(Server.closing.close(id, Seen.of(4), seen_log(fay, id))) fails e
      and e.message.contains("long gap")
    brigade.close(fay, id)
    expect timeline_for(fay, id).account_count == 4
  })
}

test "nothing about a closed debrief can be changed" with scenarios {
  play(() => {
    Brigade { id, fay, ann, .. } = with_three_accounts()
    brigade.close(fay, id)
    for reply in [
      fay.post_call(Server.closing.close(id, Seen.of(3), seen_log(fay, id))),
      fay.post_call(Server.facilitating.open(id, brigade.plan_of(fay, id))),
      fay.post_call(Server.facilitating.correct(id, Edit.of(shed_fire, shed_fire))),
      fay.post_call(Server.facilitating.discard(id, Seen.of(:closed))),
      fay.post_call(Server.event_list.add(id, Entry { label: "More" })),
      fay.post_call(retiming(fay, id, paged, "")),
      fay.post_call(Server.crew.add(id, invited("di").1)),
      ann.post_call(Server.recalling.take_back(id)),
    ] {
      expect reply.status() == 400 and reply.contains("closed")
    }
  })
}

test "a tie doesn't always go the way that the facilitator listed the events" with scenarios {
  play(() => {
    Brigade { id, fay, ann, bo, cy } = with_open_debrief()
    var losers = Set<Int>()
    for _ in 0..16 {
      tied = brigade.open_another(fay, id)
      brigade.hand_in(ann, tied, [[power_off, water_on]])
      brigade.hand_in(bo, tied, [[water_on, power_off]])
      brigade.hand_in(cy, tied, [[paged, on_scene]])
      brigade.close(fay, tied)
      merged = timeline_for(fay, tied)
      _ = losers.add(merged.events[merged.rejected[0].statement.earlier].id)
    }

    expect losers.size == 2
  })
}

// Whatever the timeline said of those two events could only have come from Di.
test "a facilitator can't single out an account by adding events that only its author is shown"
    with scenarios {
  play(() => {
    Brigade { id, fay, .. } = with_three_accounts()
    for label in ["Entry ordered", "Gas reported"] {
      _ = fay.post_call(Server.event_list.add(id, Entry { label }))
    }

    di = brigade.latecomer(signed_in("admin"), id, "di")
    brigade.hand_in(di, id, [di.send(Server.recalling.mine(id)).events.map(event => event.id)])
    brigade.close(fay, id)
    expect labels_in_order(timeline_for(fay, id)).sorted()
      == ["On scene", "Paged", "Power off", "Roof falls", "Water on"]
  })
}
