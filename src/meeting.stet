// The meeting about a closed debrief. No answer or refusal here depends on who else has asked.
import server/backend { User }
import ../share/agenda { Item, in_order }
import ../share/events { EventId }
import ./access
import ./state { State }

// It's empty until the debrief is closed.
export query items(user: User, db: State, id: Text) -> List<Item> {
  _ = access.debrief(db, user, id)
  in_order(db.topics_of(id).map(topic => Item {
    topic,
    standing: db.standing(id, topic.event.id),
    has_asked: access.has_asked(db, user, id, topic.event.id),
  }))
}

// Asks to talk about an event's topic, or takes that back. The server's log names the export and
// `id`, so it doesn't say which of the two this was, or for which topic.
export mutation set_ask(user: User, edit db: State, id: Text, event_id: EventId, is_asking: Bool) {
  // Any member may, whatever their rank, and whether or not they were on the crew.
  claim succeeds
    == ((old db).debriefs.row(id)?.stage == :closed and (old db).has_topic(id, event_id))
  claim if succeeds { db.askers(id, event_id).has(user.id) == is_asking }

  // A member counts once.
  claim if succeeds {
    db.standing(id, event_id).ask_count - Int(is_asking)
      == (old db).standing(id, event_id).ask_count - Int((old db).askers(id, event_id).has(user.id))
  }

  _ = access.topic(db, access.debrief(db, user, id), id, event_id)
  var askers = db.askers(id, event_id)
  if is_asking { askers.add(user.id) } else { askers.swap_remove(user.id) }
  db.asks.put((id, event_id), askers)
}
