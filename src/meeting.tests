import server/scenarios { anonymous }
import ./account { signed_in }
import ./barn {
  agenda_for, ask, event_a, event_c, event_e, id_of, lettered, with_accounts, with_barn,
}
import ./brigade { Brigade }
import ./main { play }
import ./people

test "each member's ask counts once, whatever their rank, and even once they're disabled"
    with scenarios {
  play(() => {
    Brigade { id, fay, ann, bo, cy } = with_barn()
    fay.send(Server.people.set_rank(id_of(fay, "bo"), :captain))
    for _ in 0..2 { ask(ann, id, event_e) }
    expect agenda_for(cy, id) == "E1 G0 A0"
    ask(bo, id, event_a)
    expect agenda_for(cy, id) == "A1 E1 G0"
    ask(fay, id, event_e)
    expect agenda_for(cy, id) == "E2 A1 G0"
    signed_in("admin").send(Server.people.set_disabled(id_of(fay, "ann"), true))
    ask(cy, id, event_e, is_asking: false)
    expect agenda_for(cy, id) == "E2 A1 G0"
    ask(bo, id, event_a, is_asking: false)
    expect agenda_for(cy, id) == "E2 G0 A0"

    expect fay.send(Server.meeting.items(id)).map(item => item.has_asked) == [true, false, false]
    expect not bo.send(Server.meeting.items(id)).any(item => item.has_asked)
    expect ask(anonymous(), id, event_e) fails e and e.kind is :signed_out
  })
}

test "only an event that has a topic can be taken up, and only after closing" with scenarios {
  play(() => {
    Brigade { id, fay, ann, .. } =
      with_accounts(lettered("ABC"), ["ABC", "ABC", each("CBA", "ABC")])
    too_soon = "There's nothing to talk through until the debrief has closed."
    expect agenda_for(fay, id) == ""
    for event_id in 0..5 {
      expect ask(ann, id, event_id) fails e and e.message == too_soon
    }

    brigade.close(fay, id)
    for event_id in [event_c, 99] {
      expect ask(ann, id, event_id) fails e and e.message == "That event has no topic."
    }
  })
}
