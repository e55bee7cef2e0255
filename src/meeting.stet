// The meeting about a closed debrief. No answer or refusal here depends on who else has asked.
import calls { Seen }
import server/backend { Staff, User }
import ../share/agenda { Finding, Item, Standing, in_order }
import ../share/events { EventId }
import ./access
import ./state { State }

// It's empty until the debrief is closed.
export query items(user: User, db: State, id: Text) -> List<Item> {
  claim if succeeds {
    is_permutation(result.map(item => item.topic), db.topics_of(id))
  }

  claim if succeeds { agenda.is_in_order(result) }
  claim if succeeds {
    every item in result {
      is_saved_as(db, id, item.topic.event.id, item.standing)
        and item.has_asked == db.askers(id, item.topic.event.id).has(user.id)
    }
  }

  _ = access.debrief(db, user, id)
  in_order(db.topics_of(id).map(topic => Item {
    topic,
    standing: db.standing(id, topic.event.id),
    has_asked: access.has_asked(db, user, id, topic.event.id),
  }))
}

// Asks to talk about an event's topic, or takes that back. The server's log names the export and
// `id`, so it doesn't say which of the two this was, or for which topic.
export mutation set_ask(user: User, edit db: State, id: Text, event_id: EventId, is_asking: Bool) {
  // Any member may, whatever their rank, and whether or not they were on the crew.
  claim succeeds
    == ((old db).debriefs.row(id)?.stage == :closed and (old db).has_topic(id, event_id))
  claim if succeeds { db.askers(id, event_id).has(user.id) == is_asking }

  // A member counts once.
  claim if succeeds {
    db.standing(id, event_id).ask_count - Int(is_asking)
      == (old db).standing(id, event_id).ask_count - Int((old db).askers(id, event_id).has(user.id))
  }

  _ = access.topic(db, access.debrief(db, user, id), id, event_id)
  var askers = db.askers(id, event_id)
  if is_asking { askers.add(user.id) } else { askers.swap_remove(user.id) }
  db.asks.put((id, event_id), askers)
}

const changed = "This topic's finding or its asks have just changed. Check them and try again."

// `seen` has the count of asks, so that none is cleared before the facilitator has seen it.
// allow(mass-assignment): a facilitator writes all of a finding.
export mutation save_finding(
  staff: Staff,
  edit db: State,
  id: Text,
  event_id: EventId,
  seen: Seen<Standing>,
  finding: Finding,
) {
  claim succeeds
    == (is_as_shown(old db, id, event_id, seen.value)
      and (old db).topics_of(id).first_where(it => it.event.id == event_id) is some(about)
      and finding.outcome.refusal(about) is none)
  claim if succeeds {
    db.findings.row((id, event_id)) == finding and db.askers(id, event_id).size == 0
  }

  claim db.findings.differs_only_at((old db).findings, (id, event_id))
  claim db.asks.differs_only_at((old db).asks, (id, event_id))

  topic = access.topic(db, access.debrief_to(:read, db, staff, id), id, event_id)
  seen.check_unchanged(db.standing(id, event_id), message: changed)
  if finding.outcome.refusal(topic) is some(reason) { fail calls.invalid(reason) }
  db.findings.put((id, event_id), finding)
  db.asks.remove((id, event_id))
}

// allow(mass-assignment): the finding in `seen` is only compared.
export mutation remove_finding(
  staff: Staff,
  edit db: State,
  id: Text,
  event_id: EventId,
  seen: Seen<Standing>,
) {
  claim succeeds == is_as_shown(old db, id, event_id, seen.value)
  claim if succeeds { db.findings.row((id, event_id)) is none }
  claim db.findings.differs_only_at((old db).findings, (id, event_id))
  claim identical(db, State { ..old db, findings: db.findings })

  _ = access.topic(db, access.debrief_to(:read, db, staff, id), id, event_id)
  seen.check_unchanged(db.standing(id, event_id), message: changed)
  db.findings.remove((id, event_id))
}

spec fn is_as_shown(db: State, id: Str, event_id: EventId, shown: Standing) -> Bool {
  db.debriefs.row(id)?.stage == :closed
    and db.has_topic(id, event_id)
    and is_saved_as(db, id, event_id, shown)
}

spec fn is_saved_as(db: State, id: Str, event_id: EventId, standing: Standing) -> Bool {
  standing.finding == db.findings.row((id, event_id))
    and standing.ask_count == (db.asks.row((id, event_id))?.size else 0)
}
