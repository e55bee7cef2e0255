import server/scenarios { anonymous }
import ../share/agenda { Outcome }
import ./barn { agenda_for, ask, conclude, event_a, event_c, event_e, event_g, seen, with_barn }
import ./brigade { Brigade, lettered, with_accounts }
import ./event_list { Entry }
import ./main { play }
import ./people { disable, id_of, invited }
import ./closing
import ./lessons

test "each member's ask counts once, whatever their rank, and even once they're disabled"
    with scenarios {
  play(() => {
    Brigade { id, fay, ann, bo, cy } = with_barn()
    fay.send(Server.people.set_rank(id_of(fay, "bo"), :captain))
    for _ in 0..2 { ask(ann, id, event_e) }
    expect agenda_for(cy, id) == "E1 G0 A0"
    ask(bo, id, event_a)
    expect agenda_for(cy, id) == "A1 E1 G0"
    ask(fay, id, event_e)
    expect agenda_for(cy, id) == "E2 A1 G0"
    disable("ann")
    ask(cy, id, event_e, is_asking: false)
    expect agenda_for(cy, id) == "E2 A1 G0"
    ask(bo, id, event_a, is_asking: false)
    expect agenda_for(cy, id) == "E2 G0 A0"

    expect fay.send(Server.meeting.items(id)).map(item => item.has_asked) == [true, false, false]
    expect not bo.send(Server.meeting.items(id)).any(item => item.has_asked)
    expect ask(anonymous(), id, event_e) fails e and e.kind is :signed_out
  })
}

test "only an event that has a topic can be taken up, and only after closing" with scenarios {
  play(() => {
    Brigade { id, fay, ann, .. } =
      with_accounts(lettered("ABC"), ["ABC", "ABC", each("CBA", "ABC")])
    too_soon = "There's nothing to talk through until the debrief has closed."
    expect agenda_for(fay, id) == ""
    for event_id in 0..5 {
      expect fay.send(Server.lessons.add(id, "Do a lap", event_id: event_id)) fails e
        and e.message.contains("Lessons wait")
      expect ask(ann, id, event_id) fails e and e.message == too_soon
      expect barn.remove_finding(fay, id, event_id) fails e and e.message == too_soon
      for outcome in Outcome.all {
        expect conclude(fay, id, event_id, outcome) fails e and e.message == too_soon
      }
    }

    brigade.close(fay, id)
    for event_id in [event_c, 99] {
      expect fay.send(Server.lessons.add(id, "Do a lap", event_id: event_id)) fails e
        and e.message == "That event has no topic."
      expect ask(ann, id, event_id) fails e and e.message == "That event has no topic."
      expect conclude(fay, id, event_id, :stands) fails e
        and e.message == "That event has no topic."
    }
  })
}

test "saving a finding clears the asks that the facilitator has seen, and no others"
    with scenarios {
  play(() => {
    Brigade { id, fay, cy, .. } = with_barn()
    stands = Finding { outcome: :stands }
    conclude(fay, id, event_g, :stands)
    expect agenda_for(cy, id) == "A0 E0 G0"
    earlier = seen(fay, id, event_g)
    ask(cy, id, event_g)
    expect fay.send(Server.meeting.save_finding(id, event_g, earlier, stands)) fails e
      and e.message == changed
    expect fay.send(Server.meeting.remove_finding(id, event_g, earlier)) fails e
      and e.message == changed
    expect agenda_for(cy, id) == "G1 A0 E0"
    expect seen(cy, id, event_g).value == Standing { finding: stands, ask_count: 1 }

    ask(cy, id, event_e)
    conclude(fay, id, event_g, :stands)
    expect agenda_for(cy, id) == "E1 A0 G0"
    expect cy.send(Server.meeting.items(id)).map(item => item.has_asked) == [true, false, false]
    barn.remove_finding(fay, id, event_g)
    expect agenda_for(cy, id) == "E1 G0 A0"
  })
}

test "removing a finding leaves the asks that came after it" with scenarios {
  play(() => {
    Brigade { id, fay, cy, .. } = with_barn()
    conclude(fay, id, event_a, :unsure)
    ask(cy, id, event_a)
    barn.remove_finding(fay, id, event_a)
    expect seen(cy, id, event_a).value == Standing { ask_count: 1 }
  })
}

test "a finding is a facilitator's, and replaces only the one that they were shown" with scenarios {
  play(() => {
    Brigade { id, fay, ann, .. } = with_barn()
    ((gus, _), blank) = (invited("gus", :facilitator), seen(fay, id, event_e))
    merged = ann.send(Server.closing.timeline_of(id))
    doubt = Finding { outcome: :doubt_timeline, note: "é".repeat(500) }
    fay.send(Server.meeting.save_finding(id, event_e, blank, doubt))
    expect gus.send(Server.meeting.save_finding(id, event_e, blank, Finding {
      outcome: :stands,
    })) fails e and e.message == changed

    reworded = Seen.of(Standing { finding: Finding { ..doubt, note: "" } })
    expect gus.send(Server.meeting.remove_finding(id, event_e, reworded)) fails e
      and e.message == changed
    expect conclude(ann, id, event_g, :stands) fails e and e.kind is :forbidden
    expect barn.remove_finding(ann, id, event_e) fails e and e.kind is :forbidden
    expect seen(ann, id, event_e).value.finding == doubt
    expect ann.send(Server.closing.timeline_of(id)) == merged
  })
}

test "a note has up to 500 characters" with scenarios {
  play(() => {
    Brigade { id, fay, .. } = with_barn()
    for (size, status) in [(501, 400), (500, 200)] {
      finding = `{"outcome":"unsure","note":"` + "x".repeat(size) + `"}`
      body = `{"id":"` + id + `","event_id":5,"seen":{"ask_count":0},"finding":` + finding + "}"
      expect fay.post("/_calls/meeting/save_finding", body).status() == status
    }
  })
}

fn outcomes_taken(closed: Brigade, event_id: EventId) -> List<Outcome> {
  Brigade { id, fay, .. } = closed
  var taken = List<Outcome>()
  for outcome in Outcome.all {
    conclude(fay, id, event_id, outcome) catch e {
      expect e.kind is :invalid
      continue
    }

    taken.push(outcome)
  }

  taken
}

test "a log time can't be doubted if nothing goes against the log" with scenarios {
  play(() => {
    expect outcomes_taken(with_barn(), event_g) == [:stands, :unsure, :doubt_timeline]
  })
}

test "the timeline can't be doubted if the log settles all of the topic" with scenarios {
  play(() => {
    listed = [Entry { label: "A", clock: "10:00" }, Entry { label: "B", clock: "10:05" }]
    made = with_accounts(listed, ["BA", "BA", "BA"])
    brigade.close(made.fay, made.id)
    expect agenda_for(made.fay, made.id) == "A0"
    expect outcomes_taken(made, event_a) == [:stands, :unsure, :doubt_log]
  })
}

test "either can be doubted if the log settles only part of the topic" with scenarios {
  play(() => {
    listed = [
      Entry { label: "A", clock: "10:00" },
      Entry { label: "B" },
      Entry { label: "C", clock: "10:10" },
    ]
    made = with_accounts(listed, ["ABC", "ABC", "CAB"])
    brigade.close(made.fay, made.id)
    expect agenda_for(made.fay, made.id) == "C0"
    expect outcomes_taken(made, event_c) == [:stands, :unsure, :doubt_timeline, :doubt_log]
  })
}
